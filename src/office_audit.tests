// Watches one office through a run, and judges the work that it hands out by what it has been told.
import ./case_file { AppId }
import ./clock { Minute, minutes_per_day }
import ./docket { CheckId }
import ./events { Event }
import ./messages { Envelope }
import ./scenario { Scenario }
import ./staff { OfficeId, ReviewerId }
import ./views { View, cues_at }

data Job { app: AppId, check: CheckId }

pub type OfficeAuditor {
  scenario: read Scenario,
  id: OfficeId,
  staff: List<ReviewerId>,
  views: List<View>,
  heard_of: Set<AppId> = Set(),
  away: Set<ReviewerId> = Set(),
  jobs: Map<ReviewerId, Job> = Map(),
}

pub fn OfficeAuditor.new(scenario: Scenario, id: OfficeId) -> OfficeAuditor {
  roster = scenario.roster
  OfficeAuditor {
    scenario,
    id,
    staff: roster.reviewer_ids().filter(reviewer => roster.reviewers[reviewer].office == id),
    views: List.filled_by(scenario.apps.size, app => View(scenario, app)),
  }
}

// Goes through a minute in the order that the office does.
pub fn OfficeAuditor.observe(edit self, now: Minute, arrived: [Envelope], events: [Event]) {
  for event in events {
    if event.what is :finished(opinion) and @staff.has(opinion.reviewer) {
      @views[Int(event.app)].opinions.push(opinion)
      _ = @jobs.swap_remove(opinion.reviewer)
    }

    if event.what is :stopped(reviewer, _, _) { _ = @jobs.swap_remove(reviewer) }
  }

  for cue in cues_at(@scenario, now) {
    if cue.action is :leave(reviewer) { @away.add(reviewer) }
    if cue.action is :come_back(reviewer) { @away.swap_remove(reviewer) }
  }

  for envelope in arrived {
    if envelope.to == :office(@id) and envelope.message is :update(file) {
      @heard_of.add(file.app)
      @views[Int(file.app)].learn(file.value)
    }
  }

  for event in events {
    if event.what is :took_over(by, _, _, _) and by == @id { @views[Int(event.app)].move(@id, now) }
  }

  @audit_assignments(now, events)
  for event in events {
    if event.what is :handed_over(from, to, _, _) and from == @id {
      expect @holds(event.app)
      @views[Int(event.app)].move(to, now)
    }
  }
}

fn OfficeAuditor.holds(self, app: AppId) -> Bool {
  view = @views[Int(app)]
  view.custody.holder == @id and view.is_open() and @heard_of.has(app)
}

fn OfficeAuditor.audit_assignments(edit self, now: Minute, events: [Event]) {
  var begun = List<(ReviewerId, AppId)>()
  for event in events {
    :started(reviewer, check, build) = event.what else continue
    if not @staff.has(reviewer) { continue }

    // Nobody begins a check that the office knows to be finished, or that others have in hand.
    job = Job { app: event.app, check }
    expect @is_free(reviewer) and @holds(job.app) and @could_take(reviewer, job, now)
    expect build == @views[Int(job.app)].build()
    @jobs[reviewer] = job
    begun.push((reviewer, job.app))
  }

  // Nobody is given a case while one that has waited longer could have had them.
  for (reviewer, app) in begun {
    expect @cases_for(reviewer, now).filter(other => @rank(other) < @rank(app)) == []
  }

  // And no case waits while someone who could work on it is free.
  for reviewer in @staff {
    if @is_free(reviewer) { expect @cases_for(reviewer, now) == [] }
  }
}

fn OfficeAuditor.rank(self, app: AppId) -> (Minute, Int) {
  (@views[Int(app)].submitted_at, Int(app))
}

fn OfficeAuditor.is_free(self, reviewer: ReviewerId) -> Bool {
  not @away.has(reviewer) and not @jobs.has(reviewer)
}

fn OfficeAuditor.minutes_left(self, reviewer: ReviewerId, now: Minute) -> Int {
  shift = @scenario.roster.reviewers[reviewer].shift
  if shift.length == minutes_per_day { return Int.max_value() }
  shift.length - (now - shift.start).floor_mod(minutes_per_day)
}

fn OfficeAuditor.could_take(self, reviewer: ReviewerId, job: Job, now: Minute) -> Bool {
  view = @views[Int(job.app)]
  view.checks[Int(job.check)].minutes <= @minutes_left(reviewer, now)
    and view.may_begin(reviewer, job.check)
    and @jobs.count((_, other) => other == job) < view.missing(job.check)
}

// Returns the office's cases that have a check which this reviewer could begin.
fn OfficeAuditor.cases_for(self, reviewer: ReviewerId, now: Minute) -> List<AppId> {
  if @minutes_left(reviewer, now) <= 0 { return [] }
  @heard_of.keys().filter(app => {
    @holds(app)
      and @views[Int(app)].check_ids().any(check => @could_take(reviewer, Job { app, check }, now))
  })
}
