// Which case is to be started next at each post, as one office sees it in one minute. Someone with
// shifts in two offices can be reserved in each.
//
// The rules are those of "Sharing work" in README.md, and the comments give their numbers. A line
// that's marked as a shortcut only saves time, and no transfer would change without it.
import bitset { BitSet }
import ./case_file { AppId }
import ./caseload { Caseload }
import ./clock { Minute, Shift, minutes_per_day }
import ./docket { CheckId }
import ./messages { Work }
import ./queue { Need, OpenCase, is_well_formed }
import ./staff { OfficeId, PostId, Roster }

part cutoff

// A line is slow if the latest heartbeat over it took this many minutes or more.
const slow_transit = 30

// What an office knows of all the offices, itself included.
pub data Survey {
  roster: read Roster,
  home: OfficeId,
  now: Minute,
  arrivals: List<Minute>,  // When a case that was sent now would be at each office.
  silent: List<OfficeId> = [],
  away: List<PostId> = [],
  work: List<Work> = [],  // All that's under way.
}

// `start` is the arrival time of the post's office.
pub data Reservation { app: AppId, post: PostId, check: CheckId, start: Minute }

// The posts whose reviewers will be at work, with nothing to do, at their office's arrival time.
type Pool {
  nearest_first: List<PostId>,  // By arrival time, and then by office.
  free: BitSet,                 // Those of them that aren't reserved yet.
}

// Rule 3: each case reserves in turn, oldest first. Returns the reservations in that order, and
// each case's in the order of its checklist, at least as far as the last that leads to a transfer.
pub fn Survey.reserve(self, caseload: Caseload) -> List<Reservation> {
  claim every made in result {
    any case in caseload.all.cases { is_ready_for(self, made, case) }
  }

  claim are_distinct(result)

  // No post goes to a case while an older one that could have had it is left with none.
  claim every made in result { waits_its_turn(self, made, caseload.all.cases, result) }

  // Shortcut: no case could reserve any other post.
  var pool = @pool(among: caseload.ever_needed)
  var cutoff = Cutoff(self, caseload, pool)

  cases = caseload.all.cases
  var reservations = List<Reservation>()
  for at, case in cases {
    invariant every made in reservations {
      not pool.free.has(Int(made.post))
        and any earlier in cases[..at] { is_ready_for(self, made, earlier) }
    }

    // The nearest come first, so a case that passes over one slow line passes over the rest.
    invariant is_in_order(self, pool)
    invariant every earlier in cases[..at] {
      (any made in reservations { made.app == earlier.app }) or has_no_use_for(self, earlier, pool)
    }

    // Shortcut: no case from here on can be transferred, or take a post from an older case.
    if at >= cutoff.end { break }

    // Shortcut: a case can only reserve its candidates, and none of them is free.
    if not case.candidates.has_any(pool.free) { continue }

    made = @reserve_for(edit pool, case)

    prove if made.is_empty() { has_no_use_for(self, case, pool) } else { made[0].app == case.app }
    if not made.is_empty() { cutoff.move_up(self, cases, pool) }
    reservations.append(made)
  }

  reservations
}

fn Survey.arrival(self, office: OfficeId) -> Minute { @arrivals[Int(office)] }

fn Survey.is_slow(self, office: OfficeId) -> Bool { @arrival(office) - @now >= slow_transit }

// Rule 2: returns the posts, among these, that are ready for a check if it's short enough.
fn Survey.pool(self, among: BitSet) -> Pool {
  claim is_sound(self, result) and is_in_order(self, result)

  var free = BitSet()
  for at, post in @roster.posts {
    if among.has(at)
        and not @silent.has(post.office)
        and post.shift.has_room(@arrival(post.office), 1) {
      free.add(at)
    }
  }

  for id in @away { free.remove(Int(id)) }
  for work in @work {
    if work.ends_at > @arrival(@roster.office_of(work.post)) { free.remove(Int(work.post)) }
  }

  nearest_first = free.list().map(at => PostId(at)).sorted_by(id => {
    office = @roster.office_of(id)
    (@arrival(office), office)
  })

  Pool { nearest_first, free }
}

// Rule 2: returns whether a post is still free, and will have the time for a need.
fn Survey.can_take(self, pool: Pool, id: PostId, need: Need) -> Bool {
  if not pool.free.has(Int(id)) { return false }
  post = @roster.posts[id]
  post.shift.has_room(@arrival(post.office), need.minutes)
}

// Rules 3 and 4: a case reserves where it's held, or else at one other office.
fn Survey.reserve_for(self, edit pool: Pool, case: OpenCase) -> List<Reservation> {
  claim are_drawn_from(old pool, pool, result)
  claim if is_sound(self, old pool) {
    every made in result { is_ready_for(self, made, case) }
  }

  claim pool.nearest_first == old pool.nearest_first
  claim if result.is_empty() and is_in_order(self, old pool) and is_well_formed(case) {
    has_no_use_for(self, case, pool)
  }

  if @silent.has(case.holder) { return [] }
  at_holder = @reserve_at(edit pool, case, case.holder)
  if not at_holder.is_empty() { return at_holder }
  office = @destination(pool, case) else return []
  @reserve_at(edit pool, case, office)
}

// Rule 3: picks posts as an office does when it hands out work, by check and then by the roster.
fn Survey.reserve_at(self, edit pool: Pool, case: OpenCase, office: OfficeId) -> List<Reservation> {
  claim are_drawn_from(old pool, pool, result)
  claim if is_sound(self, old pool) {
    every one in result { is_ready_for(self, one, case) }
  }

  claim pool.nearest_first == old pool.nearest_first
  claim if result.is_empty() and not has_work(self, case) and is_well_formed(case) {
    every id: PostId {
      if pool.free.has(Int(id)) and @roster.posts.get(Int(id))?.office == office {
        not could_begin_on_arrival(self, id, case)
      }
    }
  }

  var made = List<Reservation>()
  for need in case.needs {
    // They're still candidates, since their opinions aren't in, but none may give a second.
    in_hand = @work.filter(work => work.app == case.app and work.check == need.check)
    for _ in in_hand.size..need.missing {
      post = need.candidates.first_where(id => {
        @can_take(pool, id, need)
          and @roster.office_of(id) == office
          and not in_hand.any(work => @roster.reviewer_of(work.post) == @roster.reviewer_of(id))
      }) else break

      pool.free.remove(Int(post))
      made.push(Reservation { app: case.app, post, check: need.check, start: @arrival(office) })
    }
  }

  made
}

// Rule 4: returns the other office that a case would try, if it reserved nobody where it is.
fn Survey.destination(self, pool: Pool, case: OpenCase) -> OfficeId? {
  claim if result is some(office) {
    not has_work(self, case) and any id in pool.nearest_first {
      pool.free.has(Int(id))
        and @roster.office_of(id) == office
        and could_begin_on_arrival(self, id, case)
    }
  }

  claim if result is none and is_in_order(self, pool) and is_well_formed(case) {
    every id in pool.nearest_first {
      if pool.free.has(Int(id)) and wants(self, case, id) { @roster.office_of(id) == case.holder }
    }
  }

  for id in pool.nearest_first {
    // Shortcut: the last test in this loop would turn such a post down anyway.
    if not case.candidates.has(Int(id)) or not pool.free.has(Int(id)) { continue }
    office = @roster.office_of(id)
    if office == case.holder { continue }

    // Shortcut: the rest would be passed over too, since their lines are no faster.
    if @is_passed_over(case, office) { return none }
    if case.needs.any(need => @can_take(pool, id, need) and need.candidates.has(id)) {
      return if @work.any(work => work.app == case.app) { none } else { office }
    }
  }

  none
}

// Rule 5: being busy is no reason to use a slow line.
fn Survey.is_passed_over(self, case: OpenCase, office: OfficeId) -> Bool {
  claim result == is_needless(self, case, @arrival(office))

  @is_slow(office) and case.needs.any(need => need.candidates.any(id => {
    post = @roster.posts[id]
    post.office == case.holder
      and not @away.has(id)
      and post.shift.next_start(@now, need.minutes) is some(start)
      and start <= @arrival(office)
  }))
}

// The rest of this file states the rules, for claims to use.

spec fn shift_has_time(shift: Shift, start: Minute, minutes: Int) -> Bool {
  shift.length == minutes_per_day
    or (start - shift.start).floor_mod(minutes_per_day) + minutes <= shift.length
}

// The post's reviewer hasn't left, its office isn't silent, and its work will have ended in time.
spec fn is_free_on_arrival(survey: Survey, id: PostId) -> Bool {
  post = survey.roster.posts.get(Int(id)) else return false
  arrival = survey.arrivals.get(Int(post.office)) else return false
  not survey.away.has(id) and not survey.silent.has(post.office) and every work in survey.work {
    if work.post == id { work.ends_at <= arrival }
  }
}

spec fn is_sound(survey: Survey, pool: Pool) -> Bool {
  every id: PostId {
    if pool.free.has(Int(id)) { is_free_on_arrival(survey, id) }
  }
}

// At its office's arrival time, the post will be free and have room for a check that the case
// needs. Its reviewer may begin that check, and isn't already working on it, in any office.
pub spec fn is_ready_for(survey: Survey, made: Reservation, case: OpenCase) -> Bool {
  post = survey.roster.posts.get(Int(made.post)) else return false
  made.app == case.app
    and survey.arrivals.get(Int(post.office)) == made.start
    and is_free_on_arrival(survey, made.post)
    and (every work in survey.work {
      if work.app == made.app and work.check == made.check {
        survey.roster.posts.get(Int(work.post))?.reviewer != post.reviewer
      }
    })
    and any need in case.needs {
      need.check == made.check
        and need.candidates.has(made.post)
        and shift_has_time(post.shift, made.start, need.minutes)
    }
}

// No post is reserved twice.
pub spec fn are_distinct(reservations: [Reservation]) -> Bool {
  every later in 0..reservations.size {
    every earlier in 0..later { reservations[earlier].post != reservations[later].post }
  }
}

// These reservations are for different posts, which were free and are now the only ones that
// aren't.
spec fn are_drawn_from(before: Pool, after: Pool, reservations: [Reservation]) -> Bool {
  are_distinct(reservations)
    and (every made in reservations { before.free.has(Int(made.post)) })
    and every id: PostId {
      after.free.has(Int(id))
        == (before.free.has(Int(id)) and every made in reservations { made.post != id })
    }
}

spec fn has_work(survey: Survey, case: OpenCase) -> Bool {
  any work in survey.work { work.app == case.app }
}

// The post is a candidate for one of the case's needs, and has the time from its office's arrival.
spec fn could_begin_on_arrival(survey: Survey, id: PostId, case: OpenCase) -> Bool {
  post = survey.roster.posts.get(Int(id)) else return false
  arrival = survey.arrivals.get(Int(post.office)) else return false
  any need in case.needs {
    need.candidates.has(id) and shift_has_time(post.shift, arrival, need.minutes)
  }
}

// The line is slow, and by this arrival time one of the holder's people could begin on the case.
spec fn is_needless(survey: Survey, case: OpenCase, arrival: Minute) -> Bool {
  arrival - survey.now >= 30 and any need in case.needs {
    any id in need.candidates {
      survey.roster.posts.get(Int(id)) is some(post)
        and post.office == case.holder
        and not survey.away.has(id)
        and (shift_has_time(post.shift, survey.now, need.minutes)
          or (need.minutes <= post.shift.length
            and survey.now + (post.shift.start - survey.now).floor_mod(minutes_per_day) <= arrival))
    }
  }
}

// The case has nobody at work on it, and could have this post without a needless slow line.
spec fn wants(survey: Survey, case: OpenCase, id: PostId) -> Bool {
  post = survey.roster.posts.get(Int(id)) else return false
  could_begin_on_arrival(survey, id, case)
    and not survey.silent.has(case.holder)
    and not has_work(survey, case)
    and (post.office == case.holder or not is_needless(survey, case, arrival_of(survey, id)))
}

spec fn has_no_use_for(survey: Survey, case: OpenCase, pool: Pool) -> Bool {
  every id: PostId {
    if pool.free.has(Int(id)) { not wants(survey, case, id) }
  }
}

// Every older case that wants this post has reserved one.
spec fn waits_its_turn(
  survey: Survey,
  made: Reservation,
  cases: [OpenCase],
  all: [Reservation],
) -> Bool {
  every at, case in cases {
    if case.app == made.app {
      every older in cases[..at] {
        if wants(survey, older, made.post) {
          any other in all { other.app == older.app }
        }
      }
    }
  }
}

spec fn arrival_of(survey: Survey, id: PostId) -> Minute {
  post = survey.roster.posts.get(Int(id)) else return 0
  survey.arrivals.get(Int(post.office)) else 0
}

spec fn is_in_order(survey: Survey, pool: Pool) -> Bool {
  (every id: PostId {
    if pool.free.has(Int(id)) { pool.nearest_first.has(id) }
  })
    and every later in 0..pool.nearest_first.size {
      every earlier in 0..later {
        arrival_of(survey, pool.nearest_first[earlier])
          <= arrival_of(survey, pool.nearest_first[later])
      }
    }
}
