// Checks whole runs against the rules in NOTES.md. The auditor in this file sees the scenario and
// the events, and works from build numbers and times. Three more watch the offices, the store and
// the printed report. None of them calls the nodes' rules.
import ./case_file { AppId }
import ./clock { Minute, minutes_per_day }
import ./docket { CheckId, Decision, Opinion }
import ./events { Event }
import ./network { Conditions }
import ./office_audit { OfficeAuditor }
import ./parse { parse }
import ./random_scenarios {
  crowded_scenario, forgetful_scenario, marathon_scenario, nearly_dead_scenario, random_scenario,
  relay_scenario, stormy_scenario, uniform_scenario, with_visitors,
}
import ./report { report }
import ./scenario { App, Cue, Scenario }
import ./simulation
import ./staff { Check, Post, Reviewer, ReviewerId }
import ./store_audit { StoreAuditor }
import ./trace_audit { audit_report }
import ./views { View, ends_silent, is_away, is_long_enough }

data Start { at: Minute, post: Post, check: CheckId, build: Int }
data Appeal { at: Minute, build: Int, rejection: Decision }

type Auditor {
  scenario: read Scenario,
  app: read App,
  changes: List<List<Text>> = [],  // What builds 2, 3 and so on changed.
  begun: List<Start> = [],
  finished: List<(Start, Opinion)> = [],
  appeals: List<Appeal> = [],
  standing: Decision? = none,
}

fn can_do(reviewer: Reviewer, check: Check) -> Bool {
  reviewer.languages.has(check.language) and reviewer.specialties.has(check.specialty)
}

fn Auditor.check(self, id: CheckId) -> read Check { @app.checks[Int(id)] }

fn Auditor.is_unchanged_since(self, build: Int, id: CheckId) -> Bool {
  @changes[build - 1..].all(changed => changed.all(part => not @check(id).covers.has(part)))
}

// Returns the appeals of this check that no build has made moot.
fn Auditor.appeals_of(self, id: CheckId) -> List<Appeal> {
  @appeals.filter(appeal => {
    @is_unchanged_since(appeal.build, id)
      and appeal.rejection.opinions.any(given => given.check == id and given.verdict == :objection)
  })
}

fn Auditor.observe(edit self, event: Event) {
  match event.what {
    :uploaded(_, changed, _) => {
      @changes.push(changed)
      @standing = none
    }
    :appealed(_) => {
      rejection = @standing.take() else panic("an appeal was allowed without a decision")
      expect not rejection.is_approved
      @appeals.push(Appeal { at: event.at, build: @changes.size + 1, rejection })
    }
    :appeal_refused => expect @standing?.is_approved != false
    :started(id, check, build) =>
      @begun.push(Start { at: event.at, post: @scenario.roster.posts[id], check, build })
    :finished(opinion) => {
      start = @begun.last_where(
        start => (start.post.reviewer, start.post.office) == (opinion.reviewer, opinion.office)
      ) else panic("never begun")
      expect start.check == opinion.check and event.at == start.at + @check(start.check).minutes
      @finished.push((start, opinion))
    }
    :decided(_, build, decision) => {
      expect @standing is none and build == @changes.size + 1
      @audit_decision(decision)
      @standing = decision
    }
    else => {}
  }
}

fn Auditor.audit_decision(self, decision: Decision) {
  for opinion in decision.opinions {
    (start, _) = @finished.first_where(((_, given)) => given == opinion) else panic("never given")
    expect opinion.verdict == @app.verdict(start.check, start.post.reviewer, start.build)
    expect can_do(@scenario.roster.reviewers[start.post.reviewer], @check(start.check))
    expect @is_unchanged_since(start.build, start.check)
    for appeal in @appeals_of(start.check) {
      expect start.at > appeal.at
      expect appeal.rejection.opinions.all(given => given.reviewer != start.post.reviewer)
    }
  }

  // A visitor may repeat a check in an office that hadn't heard of it, but counts only once.
  for at, check in @app.checks {
    opinions = decision.opinions.filter(given => Int(given.check) == at)
    expect Set.of(opinions.map(given => (given.reviewer, given.office))).size == opinions.size
    expect Set.of(opinions.map(given => given.reviewer)).size >= opinions_needed(check)
  }

  expect decision.is_approved == decision.opinions.all(given => given.verdict == :pass)
}

fn opinions_needed(check: Check) -> Int {
  if check.needs_second_opinion { 2 } else { 1 }
}

// For a check under appeal, this counts only people who have never given an opinion on the app.
fn Auditor.has_enough_staff(self) -> Bool {
  roster = @scenario.roster
  every at, check in @app.checks {
    able = roster.posts.filter(post => {
      can_do(roster.reviewers[post.reviewer], check)
        and not ends_silent(@scenario, post.office)
        and not is_away(@scenario, post.reviewer, Int.max_value())
        and is_long_enough(post.shift, check.minutes)
        and (@appeals_of(CheckId(at)).is_empty()
          or @finished.all(((start, _)) => start.post.reviewer != post.reviewer))
    })

    Set.of(able.map(post => post.reviewer)).size >= opinions_needed(check)
  }
}

// People work on one thing at a time, in their shifts, and not while they're away.
fn audit_hours(scenario: Scenario, events: [Event]) {
  var busy_until = Map<ReviewerId, Minute>()
  for event in events {
    if event.what is :stopped(id, _, _) {
      busy_until[scenario.roster.posts[id].reviewer] = event.at
    }

    :started(id, check, _) = event.what else continue
    Post { reviewer, shift, .. } = scenario.roster.posts[id]
    expect (busy_until.get(reviewer) else 0) <= event.at
    end = event.at + scenario.app(event.app).checks[Int(check)].minutes
    busy_until[reviewer] = end

    expect every time in event.at..end {
      (time - shift.start).floor_mod(minutes_per_day) < shift.length
    }

    expect not is_away(scenario, reviewer, event.at)
  }
}

// Runs the scenario with an auditor beside each node, and then has one read the report.
fn run_with_auditors(scenario: Scenario) -> simulation.Outcome {
  var offices = scenario.roster.office_ids().map(id => OfficeAuditor(scenario, id))
  var store = StoreAuditor(scenario)
  outcome = simulation.run_watched(scenario, (now, arrived, events) => {
    store.observe(now, arrived, events)
    for edit office in offices { office.observe(now, arrived, events) }
  })

  for at, view in store.views {
    file = outcome.files[at]
    expect file.docket.entries == view.history and file.opinions == view.opinions
    expect file.custody == view.custody
    if view.is_open() { audit_open_case(scenario, view) }
  }

  apps = List.filled_by(scenario.apps.size, at => AppId(at))
  audit_report(report(scenario, outcome, apps), scenario, outcome.events, store.views)
  outcome
}

// A case that's left open has had all the work that anyone within reach could do, appeals included.
fn audit_open_case(scenario: Scenario, view: View) {
  unfinished = view.check_ids().filter(check => view.missing(check) > 0)

  // It takes no reviewer to close a case.
  if unfinished.is_empty() {
    expect scenario.roster.office_ids().all(id => ends_silent(scenario, id))
  }

  for post in scenario.roster.posts {
    if ends_silent(scenario, post.office) { continue }
    if is_away(scenario, post.reviewer, Int.max_value()) { continue }
    for check in unfinished {
      expect not view.may_begin(post.reviewer, check)
        or not is_long_enough(post.shift, view.checks[Int(check)].minutes)
    }
  }
}

fn audit(scenario: Scenario) {
  outcome = run_with_auditors(scenario)
  audit_hours(scenario, outcome.events)
  for at, app in scenario.apps {
    var auditor = Auditor { scenario, app }
    events = outcome.events.filter(event => event.app == AppId(at))
    for event in events { auditor.observe(event) }

    file = outcome.files[at]
    expect events[0].what is :submitted(_) and file.docket.submitted_at == events[0].at
    expect auditor.finished.all(
      ((_, opinion)) => file.opinions.has(opinion) or ends_silent(scenario, opinion.office)
    )
    if auditor.has_enough_staff() { expect auditor.standing is not none }
    expect report(scenario, outcome, [AppId(at)]).contains("still OPEN")
      == (auditor.standing is none)
  }
}

fn sharing(take scenario: Scenario) -> Scenario { Scenario { ..scenario, is_sharing: true } }

// Half of the seeds share work.
fn visiting(take scenario: Scenario) -> Scenario {
  is_sharing = scenario.network.seed % 2 == 0
  Scenario { ..with_visitors(scenario), is_sharing }
}

// Each kind gets as many seeds as a test of its own would.
test "every rule holds in each kind of random scenario" (seed: Int) {
  set_time_limit(120s)
  audit(
    each(
      random_scenario(seed),
      crowded_scenario(seed),
      uniform_scenario(seed),
      stormy_scenario(seed),
      nearly_dead_scenario(seed),
      marathon_scenario(seed),
      sharing(random_scenario(seed)),
      sharing(crowded_scenario(seed)),
      sharing(stormy_scenario(seed)),
      sharing(nearly_dead_scenario(seed)),
      sharing(marathon_scenario(seed)),
      visiting(random_scenario(seed)),
      visiting(crowded_scenario(seed)),
      visiting(stormy_scenario(seed)),
      visiting(nearly_dead_scenario(seed)),
      Scenario { ..forgetful_scenario(seed), is_sharing: seed % 2 == 0 },
    )
  )
}

// This asks nothing of any one transfer. If the case stayed put, it would be done on the second
// day.
test "younger cases that keep coming don't hold up an old one, if heartbeats are quick" (
  seed: Int,
) {
  set_time_limit(120s)
  outcome = simulation.run(Scenario { ..relay_scenario(seed), is_sharing: each(false, true) })
  decision = outcome.events.first_where(event => {
    event.app == AppId(1) and event.what is :decided(_, _, _)
  }) else panic("the old case is decided")

  expect decision.at < 2 * minutes_per_day
}

test "scenarios in which a decision lists one person's opinions from two offices" {
  scenario = visiting(if each(false, true) { crowded_scenario(953) } else { random_scenario(41) })
  audit(scenario)
  expect simulation.run(scenario).events.any(event => {
    :decided(_, _, decision) = event.what else return false
    Set.of(decision.opinions.map(given => (given.check, given.reviewer))).size
      < decision.opinions.size
  })
}

test "a scenario in which a visitor's stuck opinion repeats one that the store has" {
  audit(visiting(crowded_scenario(7)))
}

test "a scenario in which the only one with time for a 30-hour check leaves" {
  audit(parse("""
    office lisbon
      reviewer ana speaks en knows privacy
      reviewer rui speaks en knows privacy works 09:00-17:00
    app maps
      check policy language en specialty privacy covers sdk takes 30h
    app chess
      check policy language en specialty privacy covers sdk takes 30h
    day 1
      09:00 submit maps to lisbon
      09:00 submit chess to lisbon
    day 3
      09:00 leave ana
    """))
}

// An office then seldom hears the store for long enough to take a case over, as with seed -461.
test "every rule holds when nine messages in ten are lost" {
  set_time_limit(120s)
  var scenario = random_scenario(each(-461, 0, 1, 2, 3, 4, 5, 6))
  scenario.network = Conditions { ..scenario.network, max_delay: 3, loss: 90 }
  audit(scenario)
}

// This needs no model of who could do what. The late cue repeats the last one, to no effect.
test "more time changes no event, and decides no more cases" (seed: Int) {
  set_time_limit(120s)
  var scenario = nearly_dead_scenario(seed)
  outcome = simulation.run(scenario)

  last = copy scenario.timeline.last() else panic("the timeline has submissions")
  expect last.action is :leave(_) | :come_back(_) | :silence(_)
  last_event = outcome.events.last() else panic("the submissions are traced")
  scenario.timeline.push(Cue { ..last, at: last_event.at + 20 * minutes_per_day })
  longer = simulation.run(scenario)
  expect longer.events.first_items(outcome.events.size) == outcome.events
  expect longer.files.map(file => file.docket) == outcome.files.map(file => file.docket)
}

test "a scenario in which an office once took a case over while it couldn't hear the store" {
  audit(crowded_scenario(-8081))
}

// An audit of runs in which nothing much happens would pass too.
test "the random scenarios reach the rare cases" {
  set_time_limit(120s)
  var traces = ""

  // Seed 745 is the first that leaves a case open with every check finished.
  for seed in List.filled_by(200, at => at) + [745] {
    scenario = random_scenario(seed)
    audit(scenario)
    apps = List.filled_by(scenario.apps.size, at => AppId(at))
    traces.add(report(scenario, simulation.run(scenario), apps))
  }

  for phrase in [
    "APPROVED",
    "REJECTED",
    "DISPUTED",
    "appeal of",
    "which cancels",
    "has left",
    "takes the case",
    "but the move to",
    "reaches office1 after the decision",
    "and still counts",
    "canceled meanwhile",
    "after the decision",
    "the store has build",
    "there already was one",
    "but the case has moved",
    "receives it, with 1 opinion",
    "late: office0 hears of build",
    "has too short a shift",
    "is in a silent office",
    "hasn't reached the store",
    "every check is finished",
  ] {
    expect traces.contains(phrase)
  }
}
