// Which case each reviewer is to start next, as one office sees it in one minute.
import bitset { BitSet }
import ./case_file { AppId }
import ./caseload { Caseload, OpenCase }
import ./clock { Minute }
import ./docket { CheckId }
import ./messages { Work }
import ./queue { Need }
import ./staff { OfficeId, ReviewerId, Roster }

// A line is slow if the latest heartbeat over it took this many minutes or more.
const slow_transit = 30

// What an office knows of all the offices, itself included.
pub data Survey {
  roster: read Roster,
  home: OfficeId,
  now: Minute,
  arrivals: List<Minute>,  // When a case that was sent now would be at each office.
  silent: List<OfficeId> = [],
  away: List<ReviewerId> = [],
  work: List<Work> = [],  // All that's under way.
}

// `start` is the arrival time of the reviewer's office.
pub data Reservation { app: AppId, reviewer: ReviewerId, check: CheckId, start: Minute }

// The people who will be at work, with nothing to do, at their office's arrival time.
type Pool {
  nearest_first: List<ReviewerId>,  // By arrival time, and then by office.
  free: BitSet,                     // Those of them who aren't reserved yet.
}

// Returns the reservations of the oldest case first, and each case's in the order of its checklist.
// It stops once none of the home office's cases could reserve elsewhere, since the rest can't lead
// to a transfer, and a backlog is too long to go through every minute.
pub fn Survey.reserve(self, caseload: Caseload) -> List<Reservation> {
  Caseload { cases, longest_check } = caseload
  var pool = @pool(), reservations = List<Reservation>()
  var end = @end_of_movable(pool, cases, longest_check)
  for at, case in cases {
    if at >= end { break }
    if not case.candidates.has_any(pool.free) { continue }
    made = @reserve_for(edit pool, case)
    if not made.is_empty() { end = @end_of_movable(pool, cases[..end], longest_check) }
    reservations.append(made)
  }

  reservations
}

// Returns the position after the last of the home office's cases that could reserve elsewhere. As
// people are reserved, a case can cease to be one of those, but none can become one.
fn Survey.end_of_movable(self, pool: Pool, cases: [OpenCase], longest_check: Int) -> Size {
  others =
    pool.nearest_first.filter(id => pool.free.has(Int(id)) and @roster.office_of(id) != @home)
  if others.is_empty() { return 0 }
  elsewhere = Pool { free: BitSet.of(others.map(id => Int(id))), nearest_first: others }

  // Slow lines are passed over for a case that has a candidate on hand, so it needs no closer look.
  var near = BitSet(), on_hand = BitSet()
  for id: ReviewerId, reviewer in @roster.reviewers {
    if reviewer.office != @home {
      if pool.free.has(Int(id)) and not @is_slow(reviewer.office) { near.add(Int(id)) }
    } else if reviewer.shift.has_room(@now, longest_check) and not @away.has(id) {
      on_hand.add(Int(id))
    }
  }

  last = cases.find_last_where(case => {
    case.holder == @home
      and case.candidates.has_any(
        if case.candidates.has_any(on_hand) { near } else { elsewhere.free }
      )
      and @destination(elsewhere, case) is not none
  }) else return 0

  last + 1
}

fn Survey.arrival(self, office: OfficeId) -> Minute { @arrivals[Int(office)] }

fn Survey.is_slow(self, office: OfficeId) -> Bool { @arrival(office) - @now >= slow_transit }

fn Survey.pool(self) -> Pool {
  var free = BitSet()
  for at, reviewer in @roster.reviewers {
    if not @silent.has(reviewer.office) and reviewer.shift.has_room(@arrival(reviewer.office), 1) {
      free.add(at)
    }
  }

  for id in @away { free.remove(Int(id)) }
  for work in @work {
    if work.ends_at > @arrival(@roster.office_of(work.reviewer)) { free.remove(Int(work.reviewer)) }
  }

  nearest_first = free.list().map(at => ReviewerId(at)).sorted_by(id => {
    office = @roster.office_of(id)
    (@arrival(office), office)
  })

  Pool { nearest_first, free }
}

// Returns whether one of a need's candidates is still free, and will have the time for it.
fn Survey.can_take(self, pool: Pool, id: ReviewerId, need: Need) -> Bool {
  if not pool.free.has(Int(id)) { return false }
  reviewer = @roster.reviewers[id]
  reviewer.shift.has_room(@arrival(reviewer.office), need.minutes)
}

fn Survey.reserve_for(self, edit pool: Pool, case: OpenCase) -> List<Reservation> {
  if @silent.has(case.holder) { return [] }
  at_holder = @reserve_at(edit pool, case, case.holder)
  if not at_holder.is_empty() { return at_holder }
  office = @destination(pool, case) else return []
  @reserve_at(edit pool, case, office)
}

// Picks people as an office does when it hands out work: check by check, in the roster's order.
fn Survey.reserve_at(self, edit pool: Pool, case: OpenCase, office: OfficeId) -> List<Reservation> {
  var made = List<Reservation>()
  for need in case.needs {
    // They're still candidates, since their opinions aren't in, but none may give a second.
    in_hand = @work.filter(work => work.app == case.app and work.check == need.check)
    for _ in in_hand.size..need.missing {
      reviewer = need.candidates.first_where(id => {
        @can_take(pool, id, need)
          and @roster.office_of(id) == office
          and not in_hand.any(work => work.reviewer == id)
      }) else break

      pool.free.remove(Int(reviewer))
      made.push(Reservation { app: case.app, reviewer, check: need.check, start: @arrival(office) })
    }
  }

  made
}

// Returns the other office that a case would try, if it reserved nobody where it is.
fn Survey.destination(self, pool: Pool, case: OpenCase) -> OfficeId? {
  for id in pool.nearest_first {
    if not case.candidates.has(Int(id)) or not pool.free.has(Int(id)) { continue }
    office = @roster.office_of(id)
    if office == case.holder { continue }

    // The rest would be passed over too, since their lines are no faster.
    if @is_passed_over(case, office) { return none }
    if case.needs.any(need => @can_take(pool, id, need) and need.candidates.has(id)) {
      return if @work.any(work => work.app == case.app) { none } else { office }
    }
  }

  none
}

// Being busy is no reason to use a slow line.
fn Survey.is_passed_over(self, case: OpenCase, office: OfficeId) -> Bool {
  @is_slow(office) and case.needs.any(need => need.candidates.any(id => {
    reviewer = @roster.reviewers[id]
    reviewer.office == case.holder
      and not @away.has(id)
      and reviewer.shift.next_start(@now, need.minutes) is some(start)
      and start <= @arrival(office)
  }))
}
