import ./clock { Shift }
import ./staff { Post }
import ./fixtures {
  ana, ana_post, ken_post, lisbon, mei_post, new_file, privacy, roster, rui_post, tokyo, wording,
}

// The first cases of a day, all at Lisbon. Each needs two opinions on privacy and one on wording.
fn cases(count: Size, staff: Roster) -> List<OpenCase> {
  List.filled_by(count, at => OpenCase(new_file(at), staff))
}

fn survey(staff: Roster) -> Survey {
  Survey { roster: staff, home: lisbon, now: 100, arrivals: List.filled(staff.offices.size, 101) }
}

fn everyone(staff: Roster) -> BitSet { BitSet().complement(staff.posts.size) }

fn Survey.picks(self, count: Size) -> List<(Int, PostId, CheckId)> {
  var pool = @pool(everyone(@roster)), reservations = List<Reservation>()
  for case in cases(count, @roster) { reservations.append(@reserve_for(edit pool, case)) }
  reservations.map(made => (Int(made.app), made.post, made.check))
}

// Ana and Rui are at work on a case that isn't among those above.
fn busy_until(ends_at: Minute) -> List<Work> {
  [ana_post, rui_post].map(post => Work { post, app: AppId(9), check: privacy, ends_at })
}

test "a case reserves at one office, its own if it can, and nobody is reserved twice" {
  expect survey(roster()).picks(3) == [
    (0, ana_post, privacy),
    (0, rui_post, privacy),
    (1, ken_post, privacy),
    (1, mei_post, privacy),
  ]
}

test "someone is ready if their work ends by the arrival time" {
  staff = roster()
  expect Survey { ..survey(staff), work: busy_until(101) }.picks(1)[0].1 == ana_post
  expect Survey { ..survey(staff), work: busy_until(102) }.picks(1)[0].1 == ken_post
}

test "someone is ready for a check only if it fits in their shift from the arrival time" {
  var staff = roster()
  staff.posts[ana_post].shift = Shift { start: 0, length: 130 }
  staff.posts[rui_post].shift = Shift { start: 101, length: 30 }
  expect survey(staff).picks(1) == [(0, rui_post, privacy), (0, ana_post, wording)]
}

test "nobody is ready who has left or is in a silent office, whose cases are skipped" {
  staff = roster()
  expect Survey { ..survey(staff), away: [ana_post], silent: [tokyo] }.picks(2)
    == [(0, rui_post, privacy)]
  expect Survey { ..survey(staff), silent: [lisbon] }.picks(2) == []
}

test "nobody is reserved for work that's under way, or for a second opinion on their own" {
  staff = roster()
  work: List<Work> = [Work { post: ana_post, app: AppId(0), check: privacy, ends_at: 101 }]
  expect Survey { ..survey(staff), work }.picks(1)
    == [(0, rui_post, privacy), (0, ana_post, wording)]
}

// Ana's shift in Lisbon ends, and her visit to Tokyo begins, at minute 110.
fn with_visit() -> Roster {
  var staff = roster()
  staff.posts[ana_post].shift = Shift { start: 0, length: 110 }
  staff.posts.push(Post { reviewer: ana, office: tokyo, shift: Shift { start: 110, length: 480 } })
  staff
}

const ana_visit = PostId(5)

test "nor is a visitor reserved for a second opinion on their work in another office" {
  staff = with_visit()
  var file = new_file()
  file.move_to(tokyo, 90)
  work: List<Work> = [Work { post: ana_post, app: file.app, check: privacy, ends_at: 110 }]
  evening = Survey { ..survey(staff), arrivals: [101, 110], away: [ken_post, mei_post], work }
  var pool = evening.pool(everyone(staff))
  expect evening.reserve_for(edit pool, OpenCase(file, staff))
    == [Reservation { app: file.app, post: ana_visit, check: wording, start: 110 }]
}

test "each of a person's shifts can be reserved" {
  staff = with_visit()
  away: List<PostId> = [rui_post, ken_post, mei_post]
  expect Survey { ..survey(staff), now: 99, arrivals: [100, 110], away }.picks(3)
    == [(0, ana_post, wording), (1, ana_visit, privacy)]
}

test "a case with work under way anywhere reserves nobody at another office" {
  staff = roster()
  work = busy_until(200) + [Work { post: ken_post, app: AppId(0), check: wording, ends_at: 200 }]
  expect Survey { ..survey(staff), work }.picks(2) == [(1, mei_post, privacy)]
}

test "the office with the earliest arrival time is chosen, and then the first on the roster" {
  var staff = roster()
  staff.offices.push("austin")
  staff.posts[ken_post].office = OfficeId(2)
  (at_austin, chosen) = each((104, ken_post), (105, mei_post), (106, mei_post))
  expect Survey { ..survey(staff), arrivals: [101, 105, at_austin], work: busy_until(200) }.picks(1)
    == [(0, chosen, privacy)]
}

test "a slow line is used only if none of the holder's people could begin by the arrival time" {
  (transit, shift_start, has_left, moves) = each(
    (29, 0, false, true),
    (30, 0, false, false),
    (30, 0, true, true),
    (30, 130, false, false),
    (30, 131, false, true),
  )
  var staff = roster()
  staff.posts[ana_post].shift = Shift { start: shift_start, length: 480 }
  away: List<PostId> = if has_left { [ana_post, rui_post] } else { [rui_post] }
  busy = Survey { ..survey(staff), arrivals: [101, 100 + transit], away, work: busy_until(200) }
  expect (busy.picks(1) != []) == moves
}
