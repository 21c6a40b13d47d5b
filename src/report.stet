// Turns a simulation's outcome into a trace for each app, and a summary.
import unicode
import ./case_file { AppId, CaseFile }
import ./clock { format_duration, format_time }
import ./docket { CheckId, Decision, Opinion }
import ./events { Event, Interruption, Staleness }
import ./queue { Need, needs_of }
import ./scenario { Scenario }
import ./simulation { Outcome }
import ./staff { OfficeId, ReviewerId, Roster }

pub fn report(scenario: Scenario, outcome: Outcome, apps: [AppId]) -> Text {
  var events = List.filled(scenario.apps.size, List<Event>())
  for event in outcome.events { events[Int(event.app)].push(event) }

  var text = "", summary: List<List<Text>> = [["app", "status", "build", "decided"]]
  for app in apps {
    name = scenario.app(app).name
    story = Story {
      roster: scenario.roster,
      file: outcome.files[Int(app)],
      events: events[Int(app)],
    }

    text.add("{name}\n{story.trace()}{story.unfinished_work(outcome)}\n")
    summary.push([name] + story.summary())
  }

  text + unicode.format_table(summary, [])
}

// All that happened to one app.
type Story { roster: read Roster, file: read CaseFile, events: [Event] }

fn Story.office(self, id: OfficeId) -> Str { @roster.offices[id] }

fn Story.person(self, id: ReviewerId) -> Text {
  "{@roster.reviewers[id].name} ({@office(@roster.office_of(id))})"
}

fn Story.check(self, id: CheckId) -> Str { @file.docket.checks[id].name }

fn Story.build_of(self, opinion: Opinion) -> Int { @file.docket.build_at(opinion.version) }

// Names each of the checks once, in the checklist's order.
fn Story.checks_of(self, opinions: [Opinion]) -> Text {
  var ids = opinions.map(opinion => opinion.check).sorted()
  ids.dedup()
  ids.map(id => @check(id)).join(", ")
}

fn Story.trace(self) -> Text {
  var text = ""
  for event in @events {
    margin = "  {format_time(event.at)}  "
    text.add("{margin}{@describe(event)}\n")
    if event.what is :decided(_, _, decision) {
      for line in @grounds(decision) { text.add("{" ".repeat(margin.size + 2)}{line}\n") }
    }
  }

  text
}

fn Story.describe(self, event: Event) -> Text {
  waited = format_duration(event.at - @file.docket.submitted_at)
  match event.what {
    :submitted(office) => "build 1 is submitted to {@office(office)}"
    :uploaded(build, changed, canceled) => {
      parts = if changed.is_empty() { "nothing" } else { changed.join(", ") }
      effect = if canceled.is_empty() { "" } else { ", which cancels {@checks_of(canceled)}" }
      "build {build} changes {parts}{effect}"
    }
    :appealed(rejection) => {
      failed = @checks_of(rejection.opinions.filter(opinion => opinion.verdict == :objection))
      barred = Set.of(rejection.opinions.map(opinion => opinion.reviewer))
      "appeal of {failed}, which can't go to {barred.map(id => @roster.reviewers[id].name[..]).join(", ")}"
    }
    :appeal_refused => "an appeal is refused, since no rejection stands"
    :started(reviewer, check, build) =>
      "{@person(reviewer)} starts {@check(check)} on build {build}"
    :stopped(reviewer, check, reason) =>
      "{@person(reviewer)} stops {@check(check)}: {interruption_text(reason)}"
    :finished(opinion) => {
      verb = if opinion.verdict == :pass { "passes" } else { "objects to" }
      "{@person(opinion.reviewer)} {verb} {@check(opinion.check)}"
    }
    :handed_over(from, to, check, start) => {
      "{@office(from)} transfers the case to {@office(to)}, which could start {@check(check)} at {format_time(start)}"
    }
    :received(office, finished) => "{@office(office)} receives it, {baggage(finished, waited)}"
    :took_over(office, from, last_heard, finished) => {
      "{@office(office)} takes the case from {@office(from)} (silent since {format_time(last_heard)}), {baggage(finished, waited)}"
    }
    :decided(office, build, decision) => {
      "build {build} is {status(decision).upper_ascii()}, closed by {@office(office)} after {waited}"
    }
    :late_request(office, reason) =>
      "late: {@office(office)} asks for a decision, but {@staleness(reason)}"
  }
}

fn baggage(finished: [Opinion], waited: Str) -> Text {
  "with {finished.size.with_noun("opinion", "opinions")} and {waited} of waiting"
}

table interruption_text(reason: Interruption) -> Str {
  :left     => "has left"
  :canceled => "a new build or an appeal canceled it"
  :decided  => "the case is already decided"
}

fn Story.staleness(self, reason: Staleness) -> Text {
  match reason {
    :already_decided => "there already was one"
    :newer_build(build) => "the store has build {build}"
    :moved_to(office) => "the case has moved to {@office(office)}"
  }
}

fn status(decision: Decision?) -> Str {
  match decision?.is_approved {
    some(true) => "approved"
    some(false) => "rejected"
    none => "open"
  }
}

// Returns a line for each opinion that a decision rests on.
fn Story.grounds(self, decision: Decision) -> List<Text> {
  decision.opinions.sorted_by(opinion => (Int(opinion.check), opinion.given_at)).map(opinion => {
    "{@check(opinion.check)}: {opinion.verdict.name} by {@person(opinion.reviewer)} on build {@build_of(opinion)}, {format_time(opinion.given_at)}"
  })
}

// Says what an open case is waiting for at the end, as far as the store knows.
fn Story.unfinished_work(self, outcome: Outcome) -> Text {
  if not @file.docket.is_open() { return "" }
  var text = "  still OPEN at {@office(@file.custody.holder)}\n"
  for need in needs_of(@file, @roster) {
    candidates = need.candidates.map(id => @person(id) + @obstacle(id, need, outcome))
    who = if candidates.is_empty() {
      "nobody is qualified and independent"
    } else {
      candidates.join("; ")
    }

    text.add(
      "    {@check(need.check)} needs {need.missing.with_noun("opinion", "opinions")}: {who}\n"
    )
  }

  text
}

fn Story.obstacle(self, id: ReviewerId, need: Need, outcome: Outcome) -> Str {
  reviewer = @roster.reviewers[id]
  if not reviewer.shift.has_room(reviewer.shift.start, need.minutes) {
    " has too short a shift"
  } else if outcome.away.has(id) {
    " has left"
  } else if outcome.silent.has(reviewer.office) {
    " is in a silent office"
  } else {
    " could give one"
  }
}

fn Story.summary(self) -> List<Text> {
  docket = @file.docket
  decided = @events.last_where(event => event.what is :decided(_, _, _))
  when = if not docket.is_open() and decided is some(event) { format_time(event.at) } else { "-" }
  [status(docket.decision()), "{docket.build_at(docket.version())}", when]
}
