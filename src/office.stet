// The rules that each office follows. An office knows the roster, the time, its own people and the
// messages that have reached it, and nothing else. This file keeps that knowledge up to date, and
// each of the choices in `Office.step` has a part of its own.
import bitset { BitSet }
import ./case_file { AppId, CaseFile, Custody }
import ./caseload { Caseload }
import ./clock { Minute, is_on_duty, minutes_per_day }
import ./docket { CheckId, Opinion, Verdict, is_finished, is_new_to, is_wanted }
import ./events { Event, Happening, Interruption }
import ./messages { Envelope, Status, Work }
import ./outlook { Outlook }
import ./queue { Need, OpenCase, Rank, describes, is_candidate, needs_of, valid_opinions }
import ./replica { Replica, is_heartbeat_due, keeps_other_cases }
import ./reservations { Reservation, Survey }
import ./staff { OfficeId, Post, PostId, Roster, has_no_clash }

part takeovers, assignment, transfers, sharing

// An opinion that someone is working on.
pub data Task {
  post: PostId,
  app: AppId,
  check: CheckId,
  version: Size,
  build: Int,
  ends_at: Minute,
}

fn Task.work(self) -> Work {
  Work { post: @post, app: @app, check: @check, ends_at: @ends_at }
}

pub type Office {
  id: OfficeId,
  roster: Roster,
  replica: Replica,
  is_sharing: Bool,    // Whether it follows the rules of --share.
  caseload: Caseload,  // Update it after each change to one of the replica's files.
  pub readonly tasks: List<Task> = [],
  pub readonly away: List<PostId> = [],  // The posts here whose reviewers have left.
  outlook: Outlook,
  arrivals: Set<(AppId, Custody)> = Set(),  // The moves here that are already in the trace.
  events: List<Event> = [],
}
  claim every app, file in @replica.files { file.app == app }

  claim @caseload.home == @id and @caseload.lists_all == @is_sharing

  // The caseload is never out of date. Each case has its holder, the time that it was submitted and
  // what it needs, by all that the office knows.
  claim every case in @caseload.own.cases {
    @replica.files.get(case.app) is some(file)
      and file.custody.holder == @id
      and describes(case, file.value, @roster)
  }
  claim every case in @caseload.all.cases {
    @replica.files.get(case.app) is some(file) and describes(case, file.value, @roster)
  }

  // It has every open case that the office holds, and with --share, every other one too.
  claim every app, file in @replica.files {
    if file.custody.holder == @id and file.docket.is_open() {
      any case in @caseload.own.cases { case.app == app }
    }
  }
  claim every app, file in @replica.files {
    if @is_sharing and file.docket.is_open() {
      any case in @caseload.all.cases { case.app == app }
    }
  }

  // No open case is overlooked when its holder goes silent.
  claim every app: AppId {
    @caseload.held_elsewhere.has(app)
      == (@replica.files.get(app) is some(file)
        and file.custody.holder != @id
        and file.docket.is_open())
  }

  // Whatever an office does or hears, each case keeps its waiting time and its finished checks.
  claim every method {
    every app, before in old @replica.files {
      @replica.files.get(app) is some(after)
        and after.docket.submitted_at == before.docket.submitted_at
        and every opinion in before.opinions { after.opinions.has(opinion) }
    }
  }

pub fn Office.new(id: OfficeId, roster: Roster, is_sharing: Bool = false) -> Office {
  Office {
    id,
    roster,
    replica: Replica(:office(id), roster),
    is_sharing,
    caseload: Caseload(id, lists_all: is_sharing),
    outlook: Outlook(roster),
  }
}

// Records the opinions that are due. `verdict_of` stands for what a reviewer finds.
pub fn Office.finish_work(edit self, now: Minute, verdict_of: fn(Task) -> Verdict) {
  claim every task in old @tasks {
    if task.ends_at <= now { is_on_file(self, task, verdict_of(task)) }
  }

  due = @take_tasks(task => task.ends_at <= now)
  for at, task in due {
    invariant every done in due[..at] { is_on_file(self, done, verdict_of(done)) }

    opinion = Opinion {
      check: task.check,
      reviewer: @roster.reviewer_of(task.post),
      office: @id,
      verdict: verdict_of(task),
      version: task.version,
      given_at: now,
    }

    @replica.change(task.app, now, file => file.add_opinion(opinion))
    @caseload.update(@replica.file(task.app).value, @roster)
    @record(now, task.app, :finished(opinion))
  }
}

// The case has this verdict for the task, dated from the version at which the work began.
spec fn is_on_file(office: Office, task: Task, verdict: Verdict) -> Bool {
  office.replica.files.get(task.app) is some(file) and any opinion in file.opinions {
    opinion.check == task.check
      and office.roster.posts.get(Int(task.post))?.reviewer == opinion.reviewer
      and opinion.office == office.id
      and opinion.verdict == verdict
      and opinion.version == task.version
  }
}

// A post's reviewer has left. Its work goes back to the queue, to be done again from the start.
pub fn Office.vacate_post(edit self, post: PostId, now: Minute) {
  @away.push_unique(post)
  @interrupt(now, :left, task => task.post == post)
}

// A post's reviewer has come back.
pub fn Office.resume_post(edit self, post: PostId) { @away.retain(other => other != post) }

pub fn Office.receive(edit self, envelope: Envelope, now: Minute) {
  // A case that's new here arrives as it was sent, with its original waiting time.
  claim if envelope.message is :update(sent) and not (old @replica).files.has(sent.app) {
    @replica.files.get(sent.app) == sent
  }

  // The finished checks that travel with a case are all taken in.
  claim if envelope.message is :update(sent) {
    @replica.files.get(sent.app) is some(file)
      and every opinion in sent.opinions { file.opinions.has(opinion) }
  }

  // Whatever it hears of a case, nobody goes on with a check that they've given an opinion on.
  claim if envelope.message is :update(_) {
    every task in @tasks {
      (old @tasks).has(task) and if is_fresh(old self, task) { is_fresh(self, task) }
    }
  }

  if envelope.message is :heartbeat(status) and envelope.from is :office(sender) {
    @outlook.note_heartbeat(sender, envelope.sent_at, status, now)
  }

  if envelope.message is :update(file) { @note_news(file.value, now) }
  is_news = @replica.receive(envelope, now)
  if is_news and envelope.message is :update(file) | :finished(file) {
    @caseload.update(@replica.file(file.app).value, @roster)
  }

  if envelope.message is :update(file) {
    @note_arrival(file.app, file.custody, now)
    if is_news { @stop_unwanted_work(file.app, now) }
  }
}

// By all that the office knows, the reviewer hasn't given an opinion on these parts before.
spec fn is_fresh(office: Office, task: Task) -> Bool {
  file = office.replica.files.get(task.app) else return false
  post = office.roster.posts.get(Int(task.post)) else return false
  is_new_to(file.docket, post.reviewer, task.check, file.opinions)
}

// Acts on all that the office knows by the end of this minute, and returns what to send.
pub fn Office.step(edit self, now: Minute) -> List<Envelope> {
  @take_over_cases(now)
  @assign_work(now)
  if @is_sharing { @share_cases(now) } else { @transfer_cases(now) }
  @request_decisions(now)
  @replica.flush(now, () => status_of(@away, @tasks))
}

pub fn Office.opinions_on(self, app: AppId) -> List<Opinion> {
  file = @replica.files.get(app) else return []
  file.opinions
}

pub fn Office.take_events(edit self) -> List<Event> { replace(edit @events, []) }

fn status_of(away: [PostId], tasks: [Task]) -> Status {
  Status { away: copy away, work: tasks.map(task => task.work()) }
}

fn Office.record(edit self, now: Minute, app: AppId, take what: Happening) {
  @events.push(Event { at: now, app, what })
}

// A time at which an office could start a check.
data Opening { office: OfficeId, check: CheckId, start: Minute }

// Sends one of the office's own cases to the office that has this opening for it.
fn Office.transfer(edit self, app: AppId, opening: Opening, now: Minute) {
  claim @replica.files.get(app)?.custody.holder == opening.office
  claim keeps_other_cases(old @replica, @replica, app)

  @move_case(app, opening.office, now)
  @record(now, app, :transferred(@id, opening.office, opening.check, opening.start))
}

// Gives a case a new holder, for a transfer or a takeover.
fn Office.move_case(edit self, app: AppId, to: OfficeId, now: Minute) {
  @replica.change(app, now, file => file.move_to(to, now))
  @caseload.update(@replica.file(app).value, @roster)
}

fn Office.is_at_work_on(self, app: AppId) -> Bool { @tasks.any(task => task.app == app) }

fn Office.take_tasks(edit self, is_chosen: fn(Task) -> Bool) -> List<Task> {
  chosen = @tasks.filter(is_chosen)
  @tasks.retain(task => not is_chosen(task))
  chosen
}

fn Office.interrupt(edit self, now: Minute, reason: Interruption, is_chosen: fn(Task) -> Bool) {
  claim every task: Task {
    @tasks.has(task) == ((old @tasks).has(task) and not is_chosen(task))
  }

  for task in @take_tasks(is_chosen) {
    @record(now, task.app, :stopped(task.post, task.check, reason))
  }
}

// Losing a case isn't a reason to stop, since the opinion will follow it. Otherwise a poor network
// could move a case so often that nothing was ever finished.
fn Office.stop_unwanted_work(edit self, app: AppId, now: Minute) {
  claim @replica.files.get(app) is some(file) and every task: Task {
    @tasks.has(task)
      == ((old @tasks).has(task)
        and (task.app != app
          or (file.docket.is_open()
            and is_wanted(file.docket, task.check, task.version)
            and is_fresh(self, task))))
  }

  file = copy @replica.file(app)
  if not @is_at_work_on(app) { return }
  @interrupt(now, :decided, task => task.app == app and not file.docket.is_open())
  @interrupt(
    now,
    :canceled,
    task => task.app == app and not file.docket.still_applies(task.check, task.version),
  )

  // A visitor may have been given a check before their opinion from another office arrived.
  repeats = @tasks.filter(task => {
    task.app == app
      and file.docket.has_reviewed(@roster.reviewer_of(task.post), task.check, file.opinions)
  })

  @interrupt(now, :already_given, task => repeats.has(task))
}

// A request is repeated until the store's decision comes back and takes the case off the queue.
fn Office.request_decisions(edit self, now: Minute) {
  if not is_heartbeat_due(now) and not @replica.has_news() { return }
  for case in @caseload.own.cases {
    if case.needs.is_empty() and (is_heartbeat_due(now) or @replica.has_just_changed(case.app)) {
      @replica.send(:store, :finished(@replica.file(case.app)))
    }
  }
}

// Traces what a copy that's about to be merged reveals of a case that this office thinks it holds.
fn Office.note_news(edit self, other: CaseFile, now: Minute) {
  if not @replica.has(other.app) { return }
  own = copy @replica.file(other.app)
  if own.custody.holder != @id { return }

  build = other.docket.current_build()
  if build > own.docket.current_build() { @record(now, own.app, :heard_of_build(@id, build)) }
  if other.custody > own.custody and other.custody.holder != @id {
    @record(now, own.app, :heard_of_takeover(@id, other.custody.holder))
  }
}

// Traces the first message that tells of a transfer to this office, once it has been merged.
fn Office.note_arrival(edit self, app: AppId, custody: Custody, now: Minute) {
  if custody.holder != @id or custody.term == 0 or not @arrivals.add((app, custody)) { return }
  file = copy @replica.file(app)
  if file.custody != custody {
    @record(now, app, :late_transfer(@id, custody.since, :other_move(file.custody)))
  } else if not file.docket.is_open() {
    @record(now, app, :late_transfer(@id, custody.since, :decision))
  } else {
    @record(now, app, :received(@id, file.counted_opinions(@roster)))
  }
}
