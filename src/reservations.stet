// Which case each reviewer is to start next, as one office sees it in one minute.
import bitset { BitSet }
import ./case_file { AppId }
import ./caseload { Caseload, OpenCase, is_well_formed }
import ./clock { Minute, Shift, minutes_per_day }
import ./docket { CheckId }
import ./messages { Work }
import ./queue { Need }
import ./staff { OfficeId, ReviewerId, Roster }

// A line is slow if the latest heartbeat over it took this many minutes or more.
const slow_transit = 30

// What an office knows of all the offices, itself included.
pub data Survey {
  roster: read Roster,
  home: OfficeId,
  now: Minute,
  arrivals: List<Minute>,  // When a case that was sent now would be at each office.
  silent: List<OfficeId> = [],
  away: List<ReviewerId> = [],
  work: List<Work> = [],  // All that's under way.
}

// `start` is the arrival time of the reviewer's office.
pub data Reservation { app: AppId, reviewer: ReviewerId, check: CheckId, start: Minute }

// The people who will be at work, with nothing to do, at their office's arrival time.
type Pool {
  nearest_first: List<ReviewerId>,  // By arrival time, and then by office.
  free: BitSet,                     // Those of them who aren't reserved yet.
}

// Returns the reservations of the oldest case first, and each case's in the order of its checklist.
// It stops once none of the home office's cases could reserve elsewhere, since the rest can't lead
// to a transfer, and a backlog is too long to go through every minute.
pub fn Survey.reserve(self, caseload: Caseload) -> List<Reservation> {
  claim every made in result {
    any case in caseload.cases { is_ready_for(self, made, case) }
  }

  claim are_distinct(result)

  // Nobody goes to a case while an older one that they could have begun is left with nobody.
  claim every made in result { waits_its_turn(self, made, caseload.cases, result) }

  Caseload { cases, longest_check } = caseload
  var pool = @pool(), reservations = List<Reservation>()
  var end = @end_of_movable(pool, cases, longest_check)
  for at, case in cases {
    invariant is_sound(self, pool) and are_distinct(reservations)
    invariant every made in reservations {
      not pool.free.has(Int(made.reviewer))
        and any earlier in cases[..at] { is_ready_for(self, made, earlier) }
    }

    invariant is_in_order(self, pool)
    invariant every earlier in cases[..at] {
      (any made in reservations { made.app == earlier.app }) or has_no_use_for(self, earlier, pool)
    }

    if at >= end { break }
    if not case.candidates.has_any(pool.free) { continue }
    made = @reserve_for(edit pool, case)

    prove if made.is_empty() { has_no_use_for(self, case, pool) } else { made[0].app == case.app }
    if not made.is_empty() { end = @end_of_movable(pool, cases[..end], longest_check) }
    reservations.append(made)
  }

  reservations
}

// Returns the position after the last of the home office's cases that could reserve elsewhere. As
// people are reserved, a case can cease to be one of those, but none can become one.
fn Survey.end_of_movable(self, pool: Pool, cases: [OpenCase], longest_check: Int) -> Size {
  others =
    pool.nearest_first.filter(id => pool.free.has(Int(id)) and @roster.office_of(id) != @home)
  if others.is_empty() { return 0 }
  elsewhere = Pool { free: BitSet.of(others.map(id => Int(id))), nearest_first: others }

  // Slow lines are passed over for a case that has a candidate on hand, so it needs no closer look.
  var near = BitSet(), on_hand = BitSet()
  for id: ReviewerId, reviewer in @roster.reviewers {
    if reviewer.office != @home {
      if pool.free.has(Int(id)) and not @is_slow(reviewer.office) { near.add(Int(id)) }
    } else if reviewer.shift.has_room(@now, longest_check) and not @away.has(id) {
      on_hand.add(Int(id))
    }
  }

  last = cases.find_last_where(case => {
    case.holder == @home
      and case.candidates.has_any(
        if case.candidates.has_any(on_hand) { near } else { elsewhere.free }
      )
      and @destination(elsewhere, case) is not none
  }) else return 0

  last + 1
}

fn Survey.arrival(self, office: OfficeId) -> Minute { @arrivals[Int(office)] }

fn Survey.is_slow(self, office: OfficeId) -> Bool { @arrival(office) - @now >= slow_transit }

fn Survey.pool(self) -> Pool {
  claim is_sound(self, result) and is_in_order(self, result)

  var free = BitSet()
  for at, reviewer in @roster.reviewers {
    if not @silent.has(reviewer.office) and reviewer.shift.has_room(@arrival(reviewer.office), 1) {
      free.add(at)
    }
  }

  for id in @away { free.remove(Int(id)) }
  for work in @work {
    if work.ends_at > @arrival(@roster.office_of(work.reviewer)) { free.remove(Int(work.reviewer)) }
  }

  nearest_first = free.list().map(at => ReviewerId(at)).sorted_by(id => {
    office = @roster.office_of(id)
    (@arrival(office), office)
  })

  Pool { nearest_first, free }
}

// Returns whether one of a need's candidates is still free, and will have the time for it.
fn Survey.can_take(self, pool: Pool, id: ReviewerId, need: Need) -> Bool {
  if not pool.free.has(Int(id)) { return false }
  reviewer = @roster.reviewers[id]
  reviewer.shift.has_room(@arrival(reviewer.office), need.minutes)
}

fn Survey.reserve_for(self, edit pool: Pool, case: OpenCase) -> List<Reservation> {
  claim are_drawn_from(old pool, pool, result)
  claim if is_sound(self, old pool) {
    every made in result { is_ready_for(self, made, case) }
  }

  claim pool.nearest_first == old pool.nearest_first
  claim if result.is_empty() and is_in_order(self, old pool) and is_well_formed(case) {
    has_no_use_for(self, case, pool)
  }

  if @silent.has(case.holder) { return [] }
  at_holder = @reserve_at(edit pool, case, case.holder)
  if not at_holder.is_empty() { return at_holder }
  office = @destination(pool, case) else return []
  @reserve_at(edit pool, case, office)
}

// Picks people as an office does when it hands out work: check by check, in the roster's order.
fn Survey.reserve_at(self, edit pool: Pool, case: OpenCase, office: OfficeId) -> List<Reservation> {
  claim are_drawn_from(old pool, pool, result)
  claim if is_sound(self, old pool) {
    every one in result { is_ready_for(self, one, case) }
  }

  claim pool.nearest_first == old pool.nearest_first
  claim if result.is_empty() and not has_work(self, case) and is_well_formed(case) {
    every id: ReviewerId {
      if pool.free.has(Int(id)) and @roster.reviewers.get(Int(id))?.office == office {
        not fits(self, id, case)
      }
    }
  }

  var made = List<Reservation>()
  for need in case.needs {
    // They're still candidates, since their opinions aren't in, but none may give a second.
    in_hand = @work.filter(work => work.app == case.app and work.check == need.check)
    for _ in in_hand.size..need.missing {
      reviewer = need.candidates.first_where(id => {
        @can_take(pool, id, need)
          and @roster.office_of(id) == office
          and not in_hand.any(work => work.reviewer == id)
      }) else break

      pool.free.remove(Int(reviewer))
      made.push(Reservation { app: case.app, reviewer, check: need.check, start: @arrival(office) })
    }
  }

  made
}

// Returns the other office that a case would try, if it reserved nobody where it is.
fn Survey.destination(self, pool: Pool, case: OpenCase) -> OfficeId? {
  claim if result is some(office) {
    not has_work(self, case) and any id in pool.nearest_first {
      pool.free.has(Int(id)) and @roster.office_of(id) == office and fits(self, id, case)
    }
  }

  claim if result is none and is_in_order(self, pool) and is_well_formed(case) {
    every id in pool.nearest_first {
      if pool.free.has(Int(id)) and wants(self, case, id) { @roster.office_of(id) == case.holder }
    }
  }

  for id in pool.nearest_first {
    if not case.candidates.has(Int(id)) or not pool.free.has(Int(id)) { continue }
    office = @roster.office_of(id)
    if office == case.holder { continue }

    // The rest would be passed over too, since their lines are no faster.
    if @is_passed_over(case, office) { return none }
    if case.needs.any(need => @can_take(pool, id, need) and need.candidates.has(id)) {
      return if @work.any(work => work.app == case.app) { none } else { office }
    }
  }

  none
}

// Being busy is no reason to use a slow line.
fn Survey.is_passed_over(self, case: OpenCase, office: OfficeId) -> Bool {
  claim result == is_needless(self, case, @arrival(office))

  @is_slow(office) and case.needs.any(need => need.candidates.any(id => {
    reviewer = @roster.reviewers[id]
    reviewer.office == case.holder
      and not @away.has(id)
      and reviewer.shift.next_start(@now, need.minutes) is some(start)
      and start <= @arrival(office)
  }))
}

// The rest of this file states the rules, for claims to use.

spec fn has_time(shift: Shift, start: Minute, minutes: Int) -> Bool {
  shift.length == minutes_per_day
    or (start - shift.start).floor_mod(minutes_per_day) + minutes <= shift.length
}

// The reviewer hasn't left, isn't in a silent office, and will have ended their work in time.
spec fn is_free(survey: Survey, id: ReviewerId) -> Bool {
  reviewer = survey.roster.reviewers.get(Int(id)) else return false
  arrival = survey.arrivals.get(Int(reviewer.office)) else return false
  not survey.away.has(id) and not survey.silent.has(reviewer.office) and every work in survey.work {
    if work.reviewer == id { work.ends_at <= arrival }
  }
}

spec fn is_sound(survey: Survey, pool: Pool) -> Bool {
  every id: ReviewerId {
    if pool.free.has(Int(id)) { is_free(survey, id) }
  }
}

// At their office's arrival time, the reviewer will be free and could begin a check that the case
// needs. They aren't already working on it.
pub spec fn is_ready_for(survey: Survey, made: Reservation, case: OpenCase) -> Bool {
  reviewer = survey.roster.reviewers.get(Int(made.reviewer)) else return false
  made.app == case.app
    and survey.arrivals.get(Int(reviewer.office)) == made.start
    and is_free(survey, made.reviewer)
    and (every work in survey.work {
      work.reviewer != made.reviewer or work.app != made.app or work.check != made.check
    })
    and any need in case.needs {
      need.check == made.check
        and need.candidates.has(made.reviewer)
        and has_time(reviewer.shift, made.start, need.minutes)
    }
}

// Nobody is reserved twice.
pub spec fn are_distinct(reservations: [Reservation]) -> Bool {
  every later in 0..reservations.size {
    every earlier in 0..later {
      reservations[earlier].reviewer != reservations[later].reviewer
    }
  }
}

// These reservations are for different people, who were free and are now the only ones who aren't.
spec fn are_drawn_from(before: Pool, after: Pool, reservations: [Reservation]) -> Bool {
  are_distinct(reservations)
    and (every made in reservations { before.free.has(Int(made.reviewer)) })
    and every id: ReviewerId {
      after.free.has(Int(id))
        == (before.free.has(Int(id)) and every made in reservations { made.reviewer != id })
    }
}

spec fn has_work(survey: Survey, case: OpenCase) -> Bool {
  any work in survey.work { work.app == case.app }
}

// The reviewer may begin one of the case's needs, and has the time from their office's arrival.
spec fn fits(survey: Survey, id: ReviewerId, case: OpenCase) -> Bool {
  reviewer = survey.roster.reviewers.get(Int(id)) else return false
  arrival = survey.arrivals.get(Int(reviewer.office)) else return false
  any need in case.needs {
    need.candidates.has(id) and has_time(reviewer.shift, arrival, need.minutes)
  }
}

// The line is slow, and by this arrival time one of the holder's people could begin on the case.
spec fn is_needless(survey: Survey, case: OpenCase, arrival: Minute) -> Bool {
  arrival - survey.now >= 30 and any need in case.needs {
    any id in need.candidates {
      survey.roster.reviewers.get(Int(id)) is some(reviewer)
        and reviewer.office == case.holder
        and not survey.away.has(id)
        and (has_time(reviewer.shift, survey.now, need.minutes)
          or (need.minutes <= reviewer.shift.length
            and survey.now + (reviewer.shift.start - survey.now).floor_mod(minutes_per_day)
              <= arrival))
    }
  }
}

// The case has nobody at work on it, and could have this reviewer without a needless slow line.
spec fn wants(survey: Survey, case: OpenCase, id: ReviewerId) -> Bool {
  reviewer = survey.roster.reviewers.get(Int(id)) else return false
  fits(survey, id, case)
    and not survey.silent.has(case.holder)
    and not has_work(survey, case)
    and (reviewer.office == case.holder or not is_needless(survey, case, arrival_of(survey, id)))
}

spec fn has_no_use_for(survey: Survey, case: OpenCase, pool: Pool) -> Bool {
  every id: ReviewerId {
    if pool.free.has(Int(id)) { not wants(survey, case, id) }
  }
}

// Every older case that wants this reviewer has reserved someone.
spec fn waits_its_turn(
  survey: Survey,
  made: Reservation,
  cases: [OpenCase],
  all: [Reservation],
) -> Bool {
  every at, case in cases {
    if case.app == made.app {
      every older in cases[..at] {
        if wants(survey, older, made.reviewer) {
          any other in all { other.app == older.app }
        }
      }
    }
  }
}

spec fn arrival_of(survey: Survey, id: ReviewerId) -> Minute {
  reviewer = survey.roster.reviewers.get(Int(id)) else return 0
  survey.arrivals.get(Int(reviewer.office)) else 0
}

spec fn is_in_order(survey: Survey, pool: Pool) -> Bool {
  (every id: ReviewerId {
    if pool.free.has(Int(id)) { pool.nearest_first.has(id) }
  })
    and every later in 0..pool.nearest_first.size {
      every earlier in 0..later {
        arrival_of(survey, pool.nearest_first[earlier])
          <= arrival_of(survey, pool.nearest_first[later])
      }
    }
}
