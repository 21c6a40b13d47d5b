import random
import ./clock { Shift }
import ./staff { Post }
import ./fixtures {
  all_passed, ana, ana_post, ken_post, lisbon, mei_post, new_file, opinion, privacy, roster,
  rui_post, tokyo, wording,
}

// The first cases of a day, all at Lisbon. Each needs two opinions on privacy and one on wording.
fn cases(count: Size, staff: Roster) -> List<OpenCase> {
  List.filled_by(count, at => OpenCase(new_file(at), staff))
}

fn survey(staff: Roster) -> Survey {
  Survey { roster: staff, home: lisbon, now: 100, arrivals: List.filled(staff.offices.size, 101) }
}

fn everyone(staff: Roster) -> BitSet { BitSet().complement(staff.posts.size) }

// Follows the rules for every case and every post, with no cutoff.
fn Survey.reserve_in_full(self, all: [OpenCase]) -> List<Reservation> {
  var pool = @pool(everyone(@roster)), reservations = List<Reservation>()
  for case in all { reservations.append(@reserve_for(edit pool, case)) }
  reservations
}

fn Survey.picks(self, count: Size) -> List<(Int, PostId, CheckId)> {
  @reserve_in_full(cases(count, @roster)).map(made => (Int(made.app), made.post, made.check))
}

// Ana and Rui are at work on a case that isn't among those above.
fn busy_until(ends_at: Minute) -> List<Work> {
  [ana_post, rui_post].map(post => Work { post, app: AppId(9), check: privacy, ends_at })
}

test "a case reserves at one office, its own if it can, and nobody is reserved twice" {
  expect survey(roster()).picks(3) == [
    (0, ana_post, privacy),
    (0, rui_post, privacy),
    (1, ken_post, privacy),
    (1, mei_post, privacy),
  ]
}

test "someone is ready if their work ends by the arrival time" {
  staff = roster()
  expect Survey { ..survey(staff), work: busy_until(101) }.picks(1)[0].1 == ana_post
  expect Survey { ..survey(staff), work: busy_until(102) }.picks(1)[0].1 == ken_post
}

test "someone is ready for a check only if it fits in their shift from the arrival time" {
  var staff = roster()
  staff.posts[ana_post].shift = Shift { start: 0, length: 130 }
  staff.posts[rui_post].shift = Shift { start: 101, length: 30 }
  expect survey(staff).picks(1) == [(0, rui_post, privacy), (0, ana_post, wording)]
}

test "nobody is ready who has left or is in a silent office, whose cases are skipped" {
  staff = roster()
  expect Survey { ..survey(staff), away: [ana_post], silent: [tokyo] }.picks(2)
    == [(0, rui_post, privacy)]
  expect Survey { ..survey(staff), silent: [lisbon] }.picks(2) == []
}

test "nobody is reserved for work that's under way, or for a second opinion on their own" {
  staff = roster()
  work: List<Work> = [Work { post: ana_post, app: AppId(0), check: privacy, ends_at: 101 }]
  expect Survey { ..survey(staff), work }.picks(1)
    == [(0, rui_post, privacy), (0, ana_post, wording)]
}

// Ana's shift in Lisbon ends, and her visit to Tokyo begins, at minute 110.
fn with_visit() -> Roster {
  var staff = roster()
  staff.posts[ana_post].shift = Shift { start: 0, length: 110 }
  staff.posts.push(Post { reviewer: ana, office: tokyo, shift: Shift { start: 110, length: 480 } })
  staff
}

const ana_visit = PostId(5)

test "nor is a visitor reserved for a second opinion on their work in another office" {
  staff = with_visit()
  var file = new_file()
  file.move_to(tokyo, 90)
  work: List<Work> = [Work { post: ana_post, app: file.app, check: privacy, ends_at: 110 }]
  evening = Survey { ..survey(staff), arrivals: [101, 110], away: [ken_post, mei_post], work }
  var pool = evening.pool(everyone(staff))
  expect evening.reserve_for(edit pool, OpenCase(file, staff))
    == [Reservation { app: file.app, post: ana_visit, check: wording, start: 110 }]
}

test "each of a person's shifts can be reserved" {
  staff = with_visit()
  away: List<PostId> = [rui_post, ken_post, mei_post]
  expect Survey { ..survey(staff), now: 99, arrivals: [100, 110], away }.picks(3)
    == [(0, ana_post, wording), (1, ana_visit, privacy)]
}

test "a case with work under way anywhere reserves nobody at another office" {
  staff = roster()
  work = busy_until(200) + [Work { post: ken_post, app: AppId(0), check: wording, ends_at: 200 }]
  expect Survey { ..survey(staff), work }.picks(2) == [(1, mei_post, privacy)]
}

test "the office with the earliest arrival time is chosen, and then the first on the roster" {
  var staff = roster()
  staff.offices.push("austin")
  staff.posts[ken_post].office = OfficeId(2)
  (at_austin, chosen) = each((104, ken_post), (105, mei_post), (106, mei_post))
  expect Survey { ..survey(staff), arrivals: [101, 105, at_austin], work: busy_until(200) }.picks(1)
    == [(0, chosen, privacy)]
}

test "a slow line is used only if none of the holder's people could begin by the arrival time" {
  (transit, shift_start, has_left, moves) = each(
    (29, 0, false, true),
    (30, 0, false, false),
    (30, 0, true, true),
    (30, 130, false, false),
    (30, 131, false, true),
  )
  var staff = roster()
  staff.posts[ana_post].shift = Shift { start: shift_start, length: 480 }
  away: List<PostId> = if has_left { [ana_post, rui_post] } else { [rui_post] }
  busy = Survey { ..survey(staff), arrivals: [101, 100 + transit], away, work: busy_until(200) }
  expect (busy.picks(1) != []) == moves
}

// Each of six cases is at one of three offices, and some are decided later, which leaves the
// caseload's bounds loose.
fn random_caseload(edit rng: random.Rng, staff: Roster) -> Caseload {
  var caseload = Caseload(lisbon, lists_all: true)
  for app in 0..6 {
    var file = new_file(app, submitted_at: rng.below(3))
    if rng.chance(0.4) { file.move_to(OfficeId(rng.between(1, 2)), 5) }
    caseload.update(file, staff)
    for given in all_passed() {
      if rng.chance(0.5) { file.add_opinion(given) }
    }

    _ = file.decide(staff)
    caseload.update(file, staff)
  }

  caseload
}

// Shifts begin and end around minute 100, and a line may be just slow or just not.
test "the shortcuts leave out only reservations that lead to no transfer" {
  var transfers = 0, left_out = 0
  for seed in 0..5000 {
    var rng = random.new(seed), staff = roster()
    staff.offices.push("austin")
    staff.posts[mei_post].office = OfficeId(2)
    for edit post in staff.posts {
      post.shift = Shift { start: rng.between(80, 110), length: rng.between(10, 90) }
    }

    caseload = random_caseload(edit rng, staff)
    busy = staff.post_ids().filter(_ => rng.chance(0.4))
    minute = Survey {
      ..survey(staff),
      arrivals: [101, rng.between(128, 131), rng.between(101, 140)],
      away: staff.post_ids().filter(_ => rng.chance(0.1)),
      work: busy.map(post => Work {
        post,
        app: AppId(rng.below(12)),
        check: privacy,
        ends_at: rng.between(100, 140),
      }),
    }

    made = minute.reserve(caseload)
    in_full = minute.reserve_in_full(caseload.all.cases)
    expect made == in_full.first_items(made.size)

    for at, one in in_full {
      if staff.office_of(one.post) != lisbon
          and caseload.own.cases.any(case => case.app == one.app) {
        expect at < made.size
        transfers += 1
      }
    }

    left_out += in_full.size - made.size
  }

  expect transfers > 1000 and left_out > 1000
}
