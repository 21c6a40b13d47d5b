// Turns a simulation's outcome into a trace for each app, and a summary.
import unicode
import ./case_file { AppId, CaseFile }
import ./clock { Minute, format_duration, format_time }
import ./docket { CheckId, Decision, Opinion, is_valid }
import ./events { Event, Fate, Interruption, Staleness }
import ./prospects { Absences, Obstacle }
import ./queue { Need, needs_of }
import ./replica { silence_timeout }
import ./scenario { Scenario }
import ./simulation { Outcome }
import ./staff { OfficeId, PostId, ReviewerId, Roster }

pub fn report(scenario: Scenario, outcome: Outcome, apps: [AppId]) -> Text {
  var events = List.filled(scenario.apps.size, List<Event>())
  for event in outcome.events { events[Int(event.app)].push(event) }

  var text = "", summary: List<List<Text>> = [["app", "status", "build", "decided"]]
  for app in apps {
    name = scenario.app(app).name
    story = Story {
      roster: scenario.roster,
      file: outcome.files[Int(app)],
      events: events[Int(app)],
    }

    text.add(
      "{name}\n{story.trace()}{story.unfinished_work(outcome.absences)}{story.dispute_notice()}\n"
    )
    summary.push([name] + story.summary())
  }

  text + unicode.format_table(summary, [])
}

// All that happened to one app.
type Story { roster: read Roster, file: read CaseFile, events: [Event] }

fn Story.office(self, id: OfficeId) -> Str { @roster.offices[id] }

fn Story.person(self, id: ReviewerId, office: OfficeId) -> Text {
  "{@roster.reviewers[id].name} ({@office(office)})"
}

fn Story.post(self, id: PostId) -> Text { @person(@roster.reviewer_of(id), @roster.office_of(id)) }

fn Story.check(self, id: CheckId) -> Str { @file.docket.checks[id].name }

// Names each of the checks once, in the checklist's order.
fn Story.checks_of(self, opinions: [Opinion]) -> Text {
  var ids = opinions.map(opinion => opinion.check).sorted()
  ids.dedup()
  ids.map(id => @check(id)).join(", ")
}

// Returns every opinion that was finished. Some of them may never have reached the store.
fn Story.all_opinions(self) -> List<Opinion> {
  @events.filter_map(event => if event.what is :finished(opinion) { opinion } else { none })
}

fn Story.trace(self) -> Text {
  var text = ""
  for event in @events {
    margin = "  {format_time(event.at)}  "
    text.add("{margin}{@describe(event)}\n")
    if event.what is :decided(_, _, decision) {
      for line in @grounds(decision) { text.add("{" ".repeat(margin.size + 2)}{line}\n") }
    }
  }

  text
}

fn Story.describe(self, event: Event) -> Text {
  waited = format_duration(event.at - @file.docket.submitted_at)
  match event.what {
    :submitted(office) => "build 1 is submitted to {@office(office)}"
    :uploaded(build, changed, canceled) => {
      parts = if changed.is_empty() { "nothing" } else { changed.join(", ") }
      effect = if canceled.is_empty() { "" } else { ", which cancels {@checks_of(canceled)}" }
      "build {build} changes {parts}{effect}"
    }
    :appealed(rejection) => {
      failed = @checks_of(rejection.opinions.filter(opinion => opinion.verdict == :objection))
      barred = Set.of(rejection.opinions.map(opinion => opinion.reviewer))
      "appeal of {failed}, which can't go to {barred.map(id => @roster.reviewers[id].name[..]).join(", ")}"
    }
    :appeal_refused => "an appeal is refused, since no rejection stands"
    :started(post, check, build) => "{@post(post)} starts {@check(check)} on build {build}"
    :stopped(post, check, reason) =>
      "{@post(post)} stops {@check(check)}: {interruption_text(reason)}"
    :finished(opinion) => {
      verb = if opinion.verdict == :pass { "passes" } else { "objects to" }
      "{@person(opinion.reviewer, opinion.office)} {verb} {@check(opinion.check)}"
    }
    :transferred(from, to, check, start) => {
      "{@office(from)} transfers the case to {@office(to)}, which could start {@check(check)} at {format_time(start)}"
    }
    :received(office, finished) => "{@office(office)} receives it, {baggage(finished, waited)}"
    :took_over(office, from, last_heard, finished) => {
      "{@office(office)} takes the case from {@office(from)} (silent since {format_time(last_heard)}), {baggage(finished, waited)}"
    }
    :decided(office, build, decision) => {
      "build {build} is {status(decision).upper_ascii()}, closed by {@office(office)} after {waited}"
    }
    :heard_of_build(office, build) => @hearing_of_build(office, build, event.at)
    :heard_of_takeover(office, holder) =>
      "late: {@office(office)} hears that the case has moved to {@office(holder)}"
    :late_transfer(office, sent_at, lost_to) => {
      arrival = "late: the transfer of {format_time(sent_at)} reaches {@office(office)}"
      match lost_to {
        :decision => "{arrival} after the decision"
        :other_move(move) =>
          "{arrival}, but the move to {@office(move.holder)} at {format_time(move.since)} stands"
      }
    }
    :late_opinion(opinion, fate) => {
      "late: {@opinion_text(opinion)}, reaches the store {fate_text(fate)}"
    }
    :late_request(office, reason) =>
      "late: {@office(office)} asks for a decision, but {@staleness(reason)}"
  }
}

fn Story.hearing_of_build(self, office: OfficeId, build: Int, now: Minute) -> Text {
  upload = @events.first_where(event => event.what is :uploaded(number, _, _) and number == build)
    else panic("the store traces every build")
  news = "{@office(office)} hears of build {build}"
  delay = now - upload.at
  if delay < silence_timeout { news } else { "late: {news} after {format_duration(delay)}" }
}

table fate_text(fate: Fate) -> Str {
  :counts          => "and still counts"
  :canceled        => "but was canceled meanwhile"
  :missed_decision => "after the decision"
}

fn baggage(finished: [Opinion], waited: Str) -> Text {
  "with {finished.size.with_noun("opinion", "opinions")} and {waited} of waiting"
}

table interruption_text(reason: Interruption) -> Str {
  :left          => "has left"
  :canceled      => "a new build or an appeal canceled it"
  :decided       => "the case is already decided"
  :already_given => "has already given an opinion on it"
}

fn Story.staleness(self, reason: Staleness) -> Text {
  match reason {
    :already_decided => "there already was one"
    :newer_build(build) => "the store has build {build}"
    :moved_to(office) => "the case has moved to {@office(office)}"
  }
}

fn status(decision: Decision?) -> Str {
  match decision?.is_approved {
    some(true) => "approved"
    some(false) => "rejected"
    none => "open"
  }
}

fn Story.opinion_text(self, opinion: Opinion) -> Text {
  build = @file.docket.build_at(opinion.version)
  by = "{opinion.verdict.name} by {@person(opinion.reviewer, opinion.office)}"
  "{@check(opinion.check)}: {by} on build {build}, {format_time(opinion.given_at)}"
}

// Returns a line for each opinion that a decision rests on.
fn Story.grounds(self, decision: Decision) -> List<Text> {
  in_order = decision.opinions.sorted_by(opinion => (Int(opinion.check), opinion.given_at))
  in_order.map(opinion => @opinion_text(opinion))
}

// Says what the store is waiting for at the end, if the case is still open.
fn Story.unfinished_work(self, absences: Absences) -> Text {
  if not @file.docket.is_open() { return "" }
  holder = @file.custody.holder
  var text = "  still OPEN at {@office(holder)}\n"
  needs = needs_of(@file, @roster)
  if needs.is_empty() {
    text.add("    every check is finished, but {@office(holder)} is silent\n")
  }

  given = @all_opinions()
  for need in needs {
    candidates =
      need.candidates.filter_map(id => "{@post(id)} {try @obstacle(id, need, given, absences)}")
    who = if candidates.is_empty() {
      "nobody is qualified and independent"
    } else {
      candidates.join("; ")
    }

    text.add(
      "    {@check(need.check)} needs {need.missing.with_noun("opinion", "opinions")}: {who}\n"
    )
  }

  text
}

// Returns why the store has no opinion from a candidate's post, or none if it can't give one.
fn Story.obstacle(self, id: PostId, need: Need, given: [Opinion], absences: Absences) -> Str? {
  docket = @file.docket
  post = @roster.posts[id]
  own = given.filter(opinion => opinion.reviewer == post.reviewer and opinion.check == need.check)
  stuck = own.filter(opinion => docket.counts(@roster, opinion))
  if stuck.any(opinion => opinion.office == post.office) {
    return "gave one that hasn't reached the store"
  }

  // One that's stuck in another office wouldn't keep them from giving it again in this one.
  if stuck.is_empty() and not docket.may_review(@roster, post.reviewer, need.check, own) {
    return none
  }

  obstacle = absences.obstacle(@roster, id, need.minutes)
    else panic("a run goes on while someone could give a missing opinion")
  obstacle_text(obstacle)
}

table obstacle_text(obstacle: Obstacle) -> Str {
  :short_shift   => "has too short a shift"
  :left          => "has left"
  :silent_office => "is in a silent office"
}

fn Story.disputes(self) -> List<Opinion> { @file.docket.disputes(@roster, @all_opinions()) }

// Lists the objections that the app went out over, if there are any.
fn Story.dispute_notice(self) -> Text {
  objections =
    @disputes().sorted_by(opinion => (Int(opinion.check), opinion.given_at, Int(opinion.reviewer)))
  if objections.is_empty() { return "" }
  "  approved, but DISPUTED\n"
    + objections.map(opinion => "    {@opinion_text(opinion)}\n").join("")
}

fn Story.final_status(self) -> Str {
  // An approval hides no objection, wherever that is, and nothing else is called disputed.
  claim result == match @file.docket.entries.last() {
    some(:decision(decision)) if not decision.is_approved => "rejected"
    some(:decision(_)) => if has_standing_objection(self) { "disputed" } else { "approved" }
    else => "open"
  }

  if @disputes().is_empty() { status(@file.docket.decision()) } else { "disputed" }
}

spec fn has_standing_objection(story: Story) -> Bool {
  any event in story.events {
    event.what is :finished(opinion)
      and opinion.verdict == :objection
      and is_valid(story.file.docket, story.roster, opinion)
  }
}

fn Story.summary(self) -> List<Text> {
  docket = @file.docket
  decided = @events.last_where(event => event.what is :decided(_, _, _))
  when = if not docket.is_open() and decided is some(event) { format_time(event.at) } else { "-" }
  [@final_status(), "{docket.current_build()}", when]
}
