// Makes up small, eventful scenarios. Few skills and parts, and a short timeline, make things
// collide.
import random { Rng }
import ./case_file { AppId }
import ./clock { Minute, Shift, minutes_per_day }
import ./docket { CheckId }
import ./network { Conditions }
import ./scenario { Action, App, Cue, Flaw, Scenario }
import ./staff { Check, OfficeId, Post, Reviewer, ReviewerId, Roster }
import ./views { reviewer_ids }

const languages: List<Text> = ["en", "ja"]
const specialties: List<Text> = ["privacy", "payments"]
const parts: List<Text> = ["ui", "sdk", "text"]

pub fn random_scenario(seed: Int) -> Scenario { scenario_with(1, 4, seed) }

// Has enough apps that they queue for the reviewers, and that some are submitted in one minute.
pub fn crowded_scenario(seed: Int) -> Scenario { scenario_with(6, 20, seed) }

// Has a backlog whose apps share one or two checklists, so that there are fewer needs than cases.
pub fn uniform_scenario(seed: Int) -> Scenario {
  var rng = random.new(seed), scenario = scenario_with(15, 30, seed)
  models = copy scenario.apps[..rng.between(1, 2)]
  for edit app in scenario.apps { app = App { ..one_of(edit rng, models), name: app.name } }
  scenario
}

// Has checks that take a day or more, which only a shift around the clock has room for.
pub fn marathon_scenario(seed: Int) -> Scenario {
  var rng = random.new(seed), scenario = scenario_with(1, 2, seed)
  for edit app in scenario.apps {
    app.checks[0].minutes = minutes_per_day + one_of(edit rng, [0, 1, 6 * 60])
  }

  scenario
}

// Has a network that loses most messages, or that takes longer than a shift to deliver them.
pub fn stormy_scenario(seed: Int) -> Scenario {
  var rng = random.new(seed)
  network = one_of(edit rng, [
    Conditions { max_delay: 20, loss: 70, seed },
    Conditions { max_delay: 600, loss: 10, repeats: 50, seed },
    Conditions { min_delay: 800, max_delay: 900, seed },
  ])

  Scenario { ..scenario_with(1, 4, rng.below(1_000_000_000)), network }
}

// Loses so many messages that a takeover can take days. The first app is sent to an office that
// goes silent for good, before or soon after it arrives.
pub fn nearly_dead_scenario(seed: Int) -> Scenario {
  var rng = random.new(seed)
  var scenario = scenario_with(1, 2, rng.below(1_000_000_000))
  scenario.network.loss = one_of(edit rng, [80, 90, 90, 90])

  :submit(_, dead) = copy scenario.timeline[0].action else panic("the submissions come first")
  scenario.timeline.retain(cue => cue.action != :restore(dead))
  scenario.timeline.push(Cue { at: one_of(edit rng, [0, 0, 120]), action: :silence(dead) })
  scenario.timeline.sort_by(cue => cue.at)
  scenario
}

// Has offices of one person each, whose shifts overlap around the clock. For ten days, each gets a
// long check just before its shift, which nobody else can do. Anyone can do the second app's check,
// but it's sent to someone who's busy with the first.
pub fn relay_scenario(seed: Int) -> Scenario {
  var rng = random.new(seed)
  count = one_of(edit rng, [3, 4, 6, 8])
  gap = minutes_per_day / count
  length = gap + 60 * rng.between(1, 4)

  var scenario = Scenario { network: Conditions { max_delay: rng.between(1, 3), seed } }
  for at in 0..count {
    scenario.roster.offices.push("office{at}")
    scenario.roster.reviewers.push(Reviewer {
      name: "reviewer{at}",
      languages: ["en", "local{at}"],
      specialties: ["privacy"],
    })

    shift = Shift { start: at * gap, length }
    scenario.roster.posts.push(Post { reviewer: ReviewerId(at), office: OfficeId(at), shift })
  }

  submit(edit scenario, "local0", length - 30, OfficeId(0), 0)
  submit(edit scenario, "en", rng.between(30, length - gap), OfficeId(0), 10)
  for turn in 1..10 * count {
    minutes = length - rng.below(40)
    submit(edit scenario, "local{turn % count}", minutes, OfficeId(turn % count), turn * gap - 60)
  }

  scenario
}

fn submit(edit scenario: Scenario, language: Str, minutes: Int, office: OfficeId, at: Minute) {
  check = Check { name: "check0", language, specialty: "privacy", covers: ["ui"], minutes }
  scenario.timeline.push(Cue { at, action: :submit(AppId(scenario.apps.size), office) })
  scenario.apps.push(App { name: "app{scenario.apps.size}", checks: [check] })
}

// Has most people go on from their own shift to visit other offices, often without a break.
pub fn with_visitors(take scenario: Scenario) -> Scenario {
  var rng = random.new(scenario.network.seed), roster = copy scenario.roster
  for id in roster.post_ids() {
    if rng.chance(0.3) { continue }
    roster.posts[id].shift.length = one_of(edit rng, [60, 2 * 60, 8 * 60])
    Post { reviewer, office: home, shift } = copy roster.posts[id]

    var elapsed: Int = shift.length
    for office in roster.office_ids() {
      begins = elapsed + one_of(edit rng, [0, 0, 30, 3 * 60])
      length = min(one_of(edit rng, [60, 2 * 60, 16 * 60]), minutes_per_day - begins)
      if office == home or length <= 0 { continue }
      start = (shift.start + begins) % minutes_per_day
      roster.posts.push(Post { reviewer, office, shift: Shift { start, length } })
      elapsed = begins + length
    }
  }

  rng.shuffle(edit roster.posts)
  Scenario { ..scenario, roster }
}

// Has visitors, long checks, and offices that are silent for hours after their first cases arrive.
// So people are given checks that they've done elsewhere, and that comes to light as they work.
pub fn forgetful_scenario(seed: Int) -> Scenario {
  var rng = random.new(seed), scenario = with_visitors(crowded_scenario(seed))
  for edit app in scenario.apps {
    for edit check in app.checks { check.minutes = one_of(edit rng, [30, 60]) }
  }

  for id in scenario.roster.office_ids() {
    if rng.chance(0.4) { continue }
    scenario.timeline.push(Cue { at: rng.between(30, 90), action: :silence(id) })
    scenario.timeline.push(Cue { at: rng.between(2 * 60, 6 * 60 - 1), action: :restore(id) })
  }

  scenario.timeline.sort_by(cue => cue.at)
  scenario
}

// The timeline ends by saying of each office and reviewer whether they're back or gone for good.
fn scenario_with(min_apps: Int, max_apps: Int, seed: Int) -> Scenario {
  var rng = random.new(seed)
  roster = random_roster(edit rng)
  apps =
    List.filled_by(rng.between(min_apps, max_apps), at => random_app(edit rng, "app{at}", roster))
  network = Conditions {
    max_delay: one_of(edit rng, [1, 3, 20, 90]),
    loss: one_of(edit rng, [0, 10, 40]),
    repeats: one_of(edit rng, [0, 20]),
    seed,
  }

  var scenario = Scenario { network, roster, apps }
  for at in 0..apps.size {
    office = OfficeId(rng.below(roster.offices.size))
    scenario.timeline.push(Cue { at: rng.below(60), action: :submit(AppId(at), office) })
  }

  end = one_of(edit rng, [6 * 60, minutes_per_day])
  for _ in 0..rng.below(40) {
    scenario.timeline.push(Cue {
      at: rng.between(60, end),
      action: random_action(edit rng, scenario),
    })
  }

  for id in roster.office_ids() {
    scenario.timeline.push(Cue {
      at: end,
      action: if rng.chance(0.8) { :restore(id) } else { :silence(id) },
    })
  }

  for id in reviewer_ids(roster) {
    scenario.timeline.push(Cue {
      at: end,
      action: if rng.chance(0.9) { :come_back(id) } else { :leave(id) },
    })
  }

  scenario.timeline.sort_by(cue => cue.at)
  scenario
}

fn one_of<T: Copy>(edit rng: Rng, items: [T]) -> T { items[rng.below(items.size)] }

fn some_of(edit rng: Rng, items: [Text]) -> List<Text> {
  count = rng.between(1, 2)
  rng.sample(items, count)
}

fn random_roster(edit rng: Rng) -> Roster {
  var roster = Roster { offices: List.filled_by(rng.between(1, 4), at => "office{at}") }
  for at in 0..rng.between(2, 12) {
    office = OfficeId(rng.below(roster.offices.size))
    roster.reviewers.push(Reviewer {
      name: "reviewer{at}",
      languages: some_of(edit rng, languages),
      specialties: some_of(edit rng, specialties),
    })

    shift = Shift {
      start: 60 * rng.below(24),
      length: one_of(edit rng, [60, 8 * 60, 16 * 60, minutes_per_day]),
    }

    roster.posts.push(Post { reviewer: ReviewerId(at), office, shift })
  }

  roster
}

fn random_app(edit rng: Rng, name: Str, roster: Roster) -> App {
  checks = List.filled_by(rng.between(1, 3), at => Check {
    name: "check{at}",
    language: one_of(edit rng, languages),
    specialty: one_of(edit rng, specialties),
    covers: some_of(edit rng, parts),
    minutes: one_of(edit rng, [1, 15, 60, 90]),
    needs_second_opinion: rng.chance(0.4),
  })

  flaws = List.filled_by(rng.below(3), _ => Flaw {
    check: CheckId(rng.below(checks.size)),
    seen_by: reviewer_ids(roster).filter(_ => rng.chance(0.6)),
    builds: if rng.chance(0.5) { none } else { [rng.between(1, 2)] },
  })

  App { name, checks, flaws }
}

fn random_action(edit rng: Rng, scenario: Scenario) -> Action {
  app = AppId(rng.below(scenario.apps.size))
  office = OfficeId(rng.below(scenario.roster.offices.size))
  reviewer = ReviewerId(rng.below(scenario.roster.reviewers.size))
  match rng.below(12) {
    0 | 1 => :build(app, parts.filter(_ => rng.chance(0.3)))
    2..=4 => :appeal(app)
    5 => :leave(reviewer)
    6 => :come_back(reviewer)
    7 | 8 => :silence(office)
    9 => :slow(office, rng.between(10, 240))
    else => :restore(office)
  }
}
