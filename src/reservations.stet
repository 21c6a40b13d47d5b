// Which case each reviewer is to start next, as one office sees it in one minute.
import bitset { BitSet }
import ./case_file { AppId }
import ./caseload { OpenCase }
import ./clock { Minute }
import ./docket { CheckId }
import ./messages { Work }
import ./queue { Need }
import ./staff { OfficeId, ReviewerId, Roster }

// A line is slow if the latest heartbeat over it took this many minutes or more.
const slow_transit = 30

// What an office knows of all the offices, itself included.
pub data Survey {
  roster: read Roster,
  now: Minute,
  arrivals: List<Minute>,  // When a case that was sent now would be at each office.
  silent: List<OfficeId> = [],
  away: List<ReviewerId> = [],
  work: List<Work> = [],  // All that's under way.
}

// `start` is the arrival time of the reviewer's office.
pub data Reservation { app: AppId, reviewer: ReviewerId, check: CheckId, start: Minute }

// Returns the reservations of the oldest case first, and each case's in the order of its checklist.
pub fn Survey.reserve(self, cases: [OpenCase]) -> List<Reservation> {
  var free = @free_reviewers(), reservations = List<Reservation>()
  for case in cases {
    if @silent.has(case.holder) { continue }
    var made = @reserve_at(edit free, case, case.holder)
    if made.is_empty() and @destination(free, case) is some(office) {
      made = @reserve_at(edit free, case, office)
    }

    reservations.append(made)
  }

  reservations
}

fn Survey.arrival(self, office: OfficeId) -> Minute { @arrivals[Int(office)] }

// Returns those who will be at work, with nothing to do, at their office's arrival time.
fn Survey.free_reviewers(self) -> BitSet {
  var free = BitSet()
  for at, reviewer in @roster.reviewers {
    if not @silent.has(reviewer.office) and reviewer.shift.has_room(@arrival(reviewer.office), 1) {
      free.add(at)
    }
  }

  for id in @away { free.remove(Int(id)) }
  for work in @work {
    if work.ends_at > @arrival(@roster.office_of(work.reviewer)) { free.remove(Int(work.reviewer)) }
  }

  free
}

// Returns whether one of a need's candidates is still free, and will have the time for it.
fn Survey.can_take(self, free: BitSet, id: ReviewerId, need: Need) -> Bool {
  if not free.has(Int(id)) { return false }
  reviewer = @roster.reviewers[id]
  reviewer.shift.has_room(@arrival(reviewer.office), need.minutes)
}

// Picks people as an office does when it hands out work: check by check, in the roster's order.
fn Survey.reserve_at(
  self,
  edit free: BitSet,
  case: OpenCase,
  office: OfficeId,
) -> List<Reservation> {
  var made = List<Reservation>()
  for need in case.needs {
    // They're still candidates, since their opinions aren't in, but none may give a second.
    in_hand = @work.filter(work => work.app == case.app and work.check == need.check)
    for _ in in_hand.size..need.missing {
      reviewer = need.candidates.first_where(id => {
        @can_take(free, id, need)
          and @roster.office_of(id) == office
          and not in_hand.any(work => work.reviewer == id)
      }) else break

      free.remove(Int(reviewer))
      made.push(Reservation { app: case.app, reviewer, check: need.check, start: @arrival(office) })
    }
  }

  made
}

// Returns the other office that a case would try, if it reserved nobody where it is.
fn Survey.destination(self, free: BitSet, case: OpenCase) -> OfficeId? {
  var nearest: OfficeId? = none
  for need in case.needs {
    for id in need.candidates {
      if not @can_take(free, id, need) { continue }
      office = @roster.office_of(id)
      if office == case.holder { continue }
      if nearest is some(other) and (@arrival(other), other) <= (@arrival(office), office) {
        continue
      }

      nearest = office
    }
  }

  // If the nearest is passed over, so are the rest, whose lines are no faster.
  office = try nearest
  if @is_passed_over(case, office) or @work.any(work => work.app == case.app) {
    none
  } else {
    office
  }
}

// Being busy is no reason to use a slow line.
fn Survey.is_passed_over(self, case: OpenCase, office: OfficeId) -> Bool {
  arrival = @arrival(office)
  arrival - @now >= slow_transit and case.needs.any(need => need.candidates.any(id => {
    reviewer = @roster.reviewers[id]
    reviewer.office == case.holder
      and not @away.has(id)
      and reviewer.shift.next_start(@now, need.minutes) is some(start)
      and start <= arrival
  }))
}
