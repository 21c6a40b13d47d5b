// How an office chooses which of its cases to transfer, without --share.
part of office

// Passes on each case that nobody here is working on, if another office could get to it sooner.
fn Office.transfer_cases(edit self, now: Minute) {
  for (app, opening) in @plan_transfers(now) { @transfer(app, opening, now) }
}

// Returns the cases to transfer, oldest first, each with the opening that it's sent for.
fn Office.plan_transfers(self, now: Minute) -> List<(AppId, Opening)> {
  if @roster.offices.size == 1 { return [] }
  cases = @caseload.own.cases
  if cases.size <= @caseload.demand.size {
    return cases.filter_map(case => (case.app, try @better_opening(case, now)))
  }

  // A backlog is too long to go through every minute, so sift it by its needs, which are fewer.
  movable = @movable_apps(now)
  if movable.is_empty() { return [] }
  cases.filter_map(case => {
    if movable.has(Int(case.app)) { (case.app, try @better_opening(case, now)) } else { none }
  })
}

// Returns the opening in another office that a case should be sent for, or none if it stays.
fn Office.better_opening(self, case: OpenCase, now: Minute) -> Opening? {
  if @is_at_work_on(case.app) { return none }

  // Nobody could be sooner than that.
  could_start_here = case.needs.any(need => need.candidates.any(id => {
    @can_start_now(id, need.minutes, now) and @shut_out_at(id, need.minutes, case) is none
  }))

  if could_start_here { return none }

  opening = try @first_opening(case, now)
  if opening.office == @id { none } else { opening }
}

// Returns the first opening for any of a case's needs, in any office. This one wins a tie.
fn Office.first_opening(self, case: OpenCase, now: Minute) -> Opening? {
  var best: Opening? = none
  for need in case.needs {
    for id in need.candidates {
      // Most posts are ruled out by their hours alone.
      Post { office, shift, .. } = @roster.posts[id]
      opens = shift.next_start(now, need.minutes) else continue
      if not beats(best, office, opens, @id) { continue }

      start = @start_for_post(id, need.minutes, case, now) else continue
      if beats(best, office, start, @id) { best = Opening { office, check: need.check, start } }
    }
  }

  best
}

fn beats(best: Opening?, office: OfficeId, start: Minute, home: OfficeId) -> Bool {
  other = best else return true
  start < other.start or (start == other.start and office == home and other.office != home)
}

// Returns when work on a case could begin at a post in any office, as far as this office can tell.
fn Office.start_for_post(self, id: PostId, minutes: Int, case: OpenCase, now: Minute) -> Minute? {
  shift = @roster.posts[id].shift
  arrival = try @arrival_at(id, now)
  start = try shift.next_start(arrival, minutes)
  if start == arrival and @shut_out_at(id, minutes, case) is some(time) {
    return shift.next_start(max(arrival, time), minutes)
  }

  start
}

// Being busy is the queue's business, unless it's with a younger case that leaves no room for this
// one in the shift. If so, this returns when that work ends.
fn Office.shut_out_at(self, id: PostId, minutes: Int, case: OpenCase) -> Minute? {
  work = try @work_at(id)
  if @roster.posts[id].shift.has_room(work.ends_at, minutes) { return none }
  if @is_younger(work.app, case) { work.ends_at } else { none }
}

// Returns when a case could be in a post's office, or none if its reviewer has left or it's silent.
fn Office.arrival_at(self, id: PostId, now: Minute) -> Minute? {
  office = @roster.office_of(id)
  if office == @id {
    return if @away.has(id) { none } else { now }
  }

  report = @outlook.latest(office)
  if report.status.away.has(id) or @replica.is_silent(:office(office), now) { return none }

  // Without the transit time, a case could keep arriving just too late for a shift, forever.
  now + report.transit
}

// Returns the work in hand at a post. If it's in another office, that's by its latest heartbeat.
fn Office.work_at(self, id: PostId) -> Work? {
  office = @roster.office_of(id)
  if office == @id { return @tasks.first_where(task => task.post == id)?.work() }
  @outlook.latest(office).status.work.first_where(work => work.post == id)
}

// A case that the office hasn't heard of is younger.
fn Office.is_younger(self, app: AppId, case: OpenCase) -> Bool {
  file = @replica.files.get(app) else return true
  Rank(file.value) > case.rank()
}

// The rest of this file only saves time, by sifting a backlog.

// Returns the apps that nobody here is working on, apart from those that surely can't start sooner
// elsewhere. The older a case is, the more work is younger. So with a given need, no case starts
// later here than the oldest would, or sooner elsewhere than the youngest.
fn Office.movable_apps(self, now: Minute) -> BitSet {
  var movable = BitSet(), soonest_elsewhere = Int.max_value()
  oldest = @caseload.own.cases.first_where(case => not @is_at_work_on(case.app)) else return movable
  youngest = @caseload.own.cases[@caseload.own.cases.size - 1]
  for need, demand in @caseload.demand {
    here = @start_here(need, oldest, now)
    if here == now { continue }
    elsewhere = @start_elsewhere(need, youngest, now) else continue
    if here is some(start) and start <= elsewhere { continue }
    movable.add_all(demand.apps)
    soonest_elsewhere = min(soonest_elsewhere, elsewhere)
  }

  for task in @tasks { movable.remove(Int(task.app)) }

  // Any one check that could start here as soon keeps a case here.
  for need, demand in @caseload.demand {
    if demand.apps.has_any(movable)
        and @start_here(need, oldest, now) is some(start)
        and start <= soonest_elsewhere {
      movable.remove_all(demand.apps)
    }
  }

  movable
}

// Returns when one of a case's needs could first be begun in this office.
fn Office.start_here(self, need: Need, case: OpenCase, now: Minute) -> Minute? {
  @start_in_offices(office => office == @id, need, case, now)
}

// Returns when it could first be begun in any other.
fn Office.start_elsewhere(self, need: Need, case: OpenCase, now: Minute) -> Minute? {
  @start_in_offices(office => office != @id, need, case, now)
}

fn Office.start_in_offices(
  self,
  is_chosen: fn(OfficeId) -> Bool,
  need: Need,
  case: OpenCase,
  now: Minute,
) -> Minute? {
  var soonest: Minute? = none
  for id in need.candidates {
    if not is_chosen(@roster.office_of(id)) { continue }
    start = @start_for_post(id, need.minutes, case, now) else continue
    if start == now { return now }
    soonest = min(start, soonest else start)
  }

  soonest
}
