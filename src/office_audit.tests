// Watches one office through a run, and judges what it does by what it has been told.
import ./case_file { AppId, CaseFile, Custody }
import ./clock { Minute }
import ./docket { CheckId, Opinion }
import ./events { Event, Happening, Interruption, Setback }
import ./knowledge { Heard, Knowledge }
import ./messages { Envelope, Node, Status, Work }
import ./scenario { Scenario }
import ./sharing_model
import ./staff { OfficeId, PostId, ReviewerId }
import ./transfer_model
import ./views { View, cues_at, ends_in_shift }

// Work that's in hand, with the version and the build of its case when it began.
data Job { work: Work, version: Size, build: Int }

pub type OfficeAuditor {
  scenario: read Scenario,
  id: OfficeId,
  staff: List<PostId>,
  views: List<View>,
  heard_of: Set<AppId> = Set(),
  moves_here: Set<(AppId, Custody)> = Set(),
  away: Set<ReviewerId> = Set(),
  jobs: Map<PostId, Job> = Map(),
  last_heard: Map<Node, Minute> = Map(),
  heartbeats: List<Heard>,                // The latest from each office.
  statuses: Map<Minute, Status> = Map(),  // What each of its own has to say, by when it's sent.
  expected: List<(AppId, Happening)> = [],
}

pub fn OfficeAuditor.new(scenario: Scenario, id: OfficeId) -> OfficeAuditor {
  roster = scenario.roster
  OfficeAuditor {
    scenario,
    id,
    staff: roster.post_ids().filter(post => roster.posts[post].office == id),
    views: List.filled_by(scenario.apps.size, app => View(scenario, app)),
    heartbeats: roster.offices.map(_ => Heard {}),
  }
}

// Goes through a minute in the order that the office does.
pub fn OfficeAuditor.observe(edit self, now: Minute, arrived: [Envelope], events: [Event]) {
  @finish_work(now)
  for cue in cues_at(@scenario, now) {
    if cue.action is :leave(reviewer) {
      @away.add(reviewer)
      roster = @scenario.roster
      @stop(:left, job => roster.posts[job.work.post].reviewer == reviewer)
    }

    if cue.action is :come_back(reviewer) { @away.swap_remove(reviewer) }
  }

  for envelope in arrived {
    if envelope.to == :office(@id) {
      @last_heard[envelope.from] = now
      if envelope.message is :update(file) { @receive(file.value, now) }
    }

    @note_heartbeat(envelope, now)

    if envelope.from == :office(@id) and envelope.message is :update(file) | :finished(file) {
      @views[Int(file.app)].audit_copy(file.value, envelope.sent_at)
    }
  }

  done = events.filter(event => @is_foreseen(event.what)).map(event => (event.app, event.what))
  expect done == replace(edit @expected, [])

  @audit_takeovers(now, events)
  @audit_assignments(now, events)
  @note_own_status(now)
  @audit_transfers(now, events)
}

fn OfficeAuditor.reviewer_at(self, post: PostId) -> ReviewerId {
  @scenario.roster.posts[post].reviewer
}

// The office has no choice in these, so the auditor works them out for itself.
fn OfficeAuditor.is_foreseen(self, what: Happening) -> Bool {
  match what {
    :finished(opinion) => opinion.office == @id
    :stopped(post, _, _) => @staff.has(post)
    :received(by, _) | :heard_of_build(by, _) | :heard_of_takeover(by, _) => by == @id
    :late_transfer(to, _, _) => to == @id
    else => false
  }
}

fn OfficeAuditor.finish_work(edit self, now: Minute) {
  for post, job in @jobs {
    Work { app, check, ends_at, .. } = job.work
    if ends_at != now { continue }
    reviewer = @reviewer_at(post)
    verdict = @scenario.app(app).verdict(check, reviewer, job.build)
    opinion = Opinion { check, reviewer, office: @id, verdict, version: job.version, given_at: now }

    @views[Int(app)].add(opinion, now)
    @expected.push((app, :finished(opinion)))
  }

  @jobs.retain((_, job) => job.work.ends_at != now)
}

fn OfficeAuditor.stop(edit self, reason: Interruption, is_chosen: fn(Job) -> Bool) {
  for post, job in @jobs {
    if is_chosen(job) {
      @expected.push((job.work.app, :stopped(post, job.work.check, reason)))
    }
  }

  @jobs.retain((_, job) => not is_chosen(job))
}

fn OfficeAuditor.receive(edit self, file: CaseFile, now: Minute) {
  app = file.app
  before = copy @views[Int(app)]
  @views[Int(app)].learn(file, now)
  view = copy @views[Int(app)]

  was_known = not @heard_of.add(app)
  if was_known and before.custody.holder == @id {
    if view.build() > before.build() { @expected.push((app, :heard_of_build(@id, view.build()))) }
    if view.custody.holder != @id {
      @expected.push((app, :heard_of_takeover(@id, view.custody.holder)))
    }
  }

  // Each transfer to this office is traced once, and as an arrival only if it brings an open case.
  sent = file.custody
  if sent.holder == @id and sent.term > 0 and @moves_here.add((app, sent)) {
    if view.custody == sent and view.is_open() {
      @expected.push((app, :received(@id, view.counted())))
    } else {
      lost_to: Setback = if view.custody == sent { :decision } else { :other_move(view.custody) }
      @expected.push((app, :late_transfer(@id, sent.since, lost_to)))
    }
  }

  // Work goes on unless the case is decided, a build or an appeal cancels that very check, or
  // the reviewer turns out to have done it before.
  @stop(:decided, job => job.work.app == app and not view.is_open())
  @stop(:canceled, job => job.work.app == app and not view.is_wanted(job.work.check, job.version))

  posts = @scenario.roster.posts
  @stop(:already_given, job => {
    job.work.app == app and view.has_given(posts[Int(job.work.post)].reviewer, job.work.check)
  })
}

fn OfficeAuditor.heard_at(self, node: Node) -> Minute { @last_heard.get(node) else 0 }

// A case is taken only from its holder, once that's silent, by an office that can hear the store.
fn OfficeAuditor.audit_takeovers(edit self, now: Minute, events: [Event]) {
  for event in events {
    :took_over(by, from, last_heard, finished) = event.what else continue
    if by != @id { continue }
    expect last_heard == @heard_at(:office(from)) and now - last_heard >= 30
    expect now - @heard_at(:store) < 30

    edit view = @views[Int(event.app)]
    expect @heard_of.has(event.app) and view.is_open() and view.custody.holder == from
    expect finished == view.counted()
    view.move(@id, now)
    @moves_here.add((event.app, view.custody))
  }
}

fn OfficeAuditor.note_heartbeat(edit self, envelope: Envelope, now: Minute) {
  (:office(from), :heartbeat(status)) = (envelope.from, envelope.message) else return
  sent_at = envelope.sent_at
  if from == @id {
    expect Set.of(status.away) == Set.of(@statuses[sent_at].away)
    expect Set.of(status.work) == Set.of(@statuses[sent_at].work)
  } else if envelope.to == :office(@id) and sent_at >= @heartbeats[Int(from)].sent_at {
    @heartbeats[Int(from)] = Heard { sent_at, took: now - sent_at, status: status.value }
  }
}

// Works out what a heartbeat would say if the office sent one now.
fn OfficeAuditor.note_own_status(edit self, now: Minute) {
  status = Status {
    away: @staff.filter(id => @away.has(@reviewer_at(id))),
    work: @jobs.map((_, job) => job.work),
  }

  if now % 5 == 0 { @statuses[now] = status }
  @heartbeats[Int(@id)] = Heard { status }
}

// The office has no choice in its transfers, so they have to be just the model's.
fn OfficeAuditor.audit_transfers(edit self, now: Minute, events: [Event]) {
  made = events.filter(event => event.what is :transferred(from, _, _, _) and from == @id)
  expect made.map(event => (event.app, event.what)) == @transfers_due(now)

  for event in made {
    :transferred(_, to, check, start) = event.what else panic("these are all transfers")

    // Whatever a model says, a case isn't sent from under a reviewer, or to a silent office, or
    // where there's nobody for an unfinished check.
    expect @holds(event.app) and @jobs.all((_, job) => job.work.app != event.app)
    expect now - @heard_at(:office(to)) < 30 and start > now

    roster = @scenario.roster
    view = @views[Int(event.app)]
    expect view.missing(check) > 0
    expect roster.post_ids().any(id => {
      roster.posts[id].office == to
        and view.may_begin(@reviewer_at(id), check)
        and @has_room(id, start, view.checks[Int(check)].minutes)
    })

    @views[Int(event.app)].move(to, now)
  }
}

fn OfficeAuditor.transfers_due(self, now: Minute) -> List<(AppId, Happening)> {
  if not @heard_of.any(app => @holds(app)) { return [] }
  roster = @scenario.roster
  known = Knowledge {
    roster,
    home: @id,
    now,
    heard: @heartbeats,
    silent: roster.office_ids().filter(id => id != @id and now - @heard_at(:office(id)) >= 30),
    apps: @heard_of.keys(),
    views: @views,
  }

  if @scenario.is_sharing {
    sharing_model.transfers(known)
  } else {
    transfer_model.transfers(known)
  }
}

fn OfficeAuditor.holds(self, app: AppId) -> Bool {
  view = @views[Int(app)]
  view.custody.holder == @id and view.is_open() and @heard_of.has(app)
}

fn OfficeAuditor.audit_assignments(edit self, now: Minute, events: [Event]) {
  var begun = List<(PostId, AppId)>()
  for event in events {
    :started(post, check, build) = event.what else continue
    if not @staff.has(post) { continue }

    // Nobody begins a check that the office knows to be finished, or that others have in hand.
    app = event.app
    expect @is_free(post) and @holds(app) and @could_take(post, app, check, now)
    view = @views[Int(app)]
    expect build == view.build()
    work = Work { post, app, check, ends_at: now + view.checks[Int(check)].minutes }
    @jobs[post] = Job { work, version: view.history.size, build }
    begun.push((post, app))
  }

  // Whatever the office has heard since, everyone who's at work could still be given that check.
  // So each of them will add an opinion, and none stands in for someone that the check lacks.
  for post, job in @jobs {
    expect @views[Int(job.work.app)].may_begin(@reviewer_at(post), job.work.check)
  }

  // Nobody is given a case while one that has waited longer could have had them.
  for (post, app) in begun {
    expect @cases_for(post, now).filter(other => @rank(other) < @rank(app)) == []
  }

  // And no case waits while someone who could work on it is free.
  for post in @staff {
    if @is_free(post) { expect @cases_for(post, now) == [] }
  }
}

fn OfficeAuditor.rank(self, app: AppId) -> (Minute, Int) {
  (@views[Int(app)].submitted_at, Int(app))
}

fn OfficeAuditor.is_free(self, post: PostId) -> Bool {
  not @away.has(@reviewer_at(post)) and not @jobs.has(post)
}

fn OfficeAuditor.has_room(self, post: PostId, begins: Minute, minutes: Int) -> Bool {
  ends_in_shift(@scenario.roster.posts[post].shift, begins, minutes)
}

fn OfficeAuditor.could_take(self, post: PostId, app: AppId, check: CheckId, now: Minute) -> Bool {
  view = @views[Int(app)]
  @has_room(post, now, view.checks[Int(check)].minutes)
    and view.may_begin(@reviewer_at(post), check)
    and @jobs.count((_, job) => job.work.app == app and job.work.check == check)
      < view.missing(check)
}

// Returns the office's cases that have a check which could be begun at this post.
fn OfficeAuditor.cases_for(self, post: PostId, now: Minute) -> List<AppId> {
  if not @has_room(post, now, 1) { return [] }
  @heard_of.keys().filter(app => {
    @holds(app) and @views[Int(app)].check_ids().any(check => @could_take(post, app, check, now))
  })
}
