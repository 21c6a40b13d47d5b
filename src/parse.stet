// Reads a scenario file. README.md describes the format.
import ./case_file { AppId }
import ./clock { Minute, Shift, minutes_per_day }
import ./docket { CheckId }
import ./lines { Line, Mistake, parse_time_of_day }
import ./network { Conditions, max_loss }
import ./scenario { Action, App, Cue, Flaw, Scenario }
import ./staff { Check, OfficeId, Post, Reviewer, ReviewerId, has_no_clash }

pub fn parse(text: Str) -> Scenario {
  claim if succeeds { has_no_clash(result.roster) }

  var parser = Parser {}
  for index, words in text.trim_prefix("\u{feff}").lines() {
    var line = Line(index + 1, words)
    if line.is_empty() { continue }
    parser.read_line(edit line)
    line.finish()
  }

  parser.finish()
}

// The names of one kind of thing, numbered in the order that they were declared.
type Names { kind: Text, declared_on: Map<Text, Int> = Map() }

fn Names.declare(edit self, edit line: Line) -> Text {
  name = line.word("the {@kind}'s name")
  if @declared_on.get(name) is some(earlier) {
    fail line.mistake("the {@kind} '{name}' was already declared on line {earlier}")
  }

  @declared_on[name] = line.number
  name
}

fn Names.find(self, line: Line, name: Str) -> Int {
  @declared_on.position(name) else fail line.mistake("no {@kind} '{name}' is declared above")
}

fn Names.read(self, edit line: Line) -> Int {
  name = line.word("the {@kind}'s name")
  @find(line, name)
}

fn Names.latest(self, line: Line) -> Int {
  if @declared_on.is_empty() {
    fail line.mistake("expected an '{@kind}' line before this one")
  }

  @declared_on.size - 1
}

type Parser {
  scenario: Scenario = Scenario {},
  has_network: Bool = false,
  offices: Names = Names { kind: "office" },
  reviewers: Names = Names { kind: "reviewer" },
  apps: Names = Names { kind: "app" },
  checks: Names = Names { kind: "check" },  // Of the latest app.
  midnight: Minute = 0,                     // The start of the latest day.
  cues: List<(Cue, Line)> = [],
}
  claim has_no_clash(@scenario.roster)
  claim every post in @scenario.roster.posts {
    Int(post.reviewer) < @scenario.roster.reviewers.size
  }

fn Parser.read_line(edit self, edit line: Line) {
  keyword = line.word("a keyword")
  match keyword {
    "network" => @read_network(edit line)
    "office" => @scenario.roster.offices.push(@offices.declare(edit line))
    "reviewer" => @read_reviewer(edit line)
    "visitor" => @read_visitor(edit line)
    "app" => {
      @scenario.apps.push(App { name: @apps.declare(edit line) })
      @checks.declared_on.clear()
    }
    "check" => @read_check(edit line)
    "objection" => @read_flaw(edit line)
    "day" => {
      day = line.word("the day's number")
      @midnight = (line.count(day) - 1) * minutes_per_day
    }
    else => {
      time = parse_time_of_day(keyword)
        else fail line.mistake("expected a keyword or a time such as 09:30 but found '{keyword}'")
      action = @read_action(edit line)
      @cues.push((Cue { at: @midnight + time, action }, line))
    }
  }
}

fn Parser.read_network(edit self, edit line: Line) {
  if @has_network { fail line.mistake("there's already a 'network' line") }
  @has_network = true

  var network = Conditions {}
  if line.optional_field("delay") is some(text) {
    (shortest, longest) = text.cut('-')
    min_delay = line.duration(shortest)
    max_delay = line.duration(longest else shortest)
    if min_delay > max_delay { fail line.mistake("the shorter delay has to come first") }
    network = Conditions { min_delay, max_delay }
  }

  if line.optional_field("loss") is some(text) { network.loss = line.percent(text, max_loss) }
  if line.optional_field("repeats") is some(text) { network.repeats = line.percent(text) }
  if line.optional_field("seed") is some(text) {
    network.seed = text.to_int() else fail line.mistake("expected a number but found '{text}'")
  }

  @scenario.network = network
}

fn Parser.read_reviewer(edit self, edit line: Line) {
  office = OfficeId(@offices.latest(line))
  name = @reviewers.declare(edit line)
  languages = line.list_field("speaks")
  specialties = line.list_field("knows")
  shift = if line.optional_field("works") is some(hours) { line.shift(hours) } else { Shift {} }

  edit roster = @scenario.roster
  roster.posts.push(Post { reviewer: ReviewerId(roster.reviewers.size), office, shift })
  roster.reviewers.push(Reviewer { name, languages, specialties })
}

fn Parser.read_visitor(edit self, edit line: Line) {
  office = OfficeId(@offices.latest(line))
  reviewer = ReviewerId(@reviewers.read(edit line))
  hours = line.field("works")
  post = Post { reviewer, office, shift: line.shift(hours) }

  edit roster = @scenario.roster
  name = roster.reviewers[reviewer].name
  if roster.clash_with(post) is some(clash) {
    fail line.mistake(match clash {
      :overlap(other) =>
        "these hours overlap the shift that '{name}' has in '{roster.offices[other]}'"
      :same_office => "'{name}' already has a shift in '{roster.offices[office]}'"
    })
  }

  roster.posts.push(post)
}

fn Parser.read_check(edit self, edit line: Line) {
  app = @apps.latest(line)
  name = @checks.declare(edit line)
  language = line.field("language")
  specialty = line.field("specialty")
  covers = line.list_field("covers")
  if covers.has("nothing") { fail line.mistake("'nothing' can't be the name of a part") }
  minutes = line.duration_field("takes")
  needs_second_opinion = match line.optional_field("opinions") {
    none | some("1") => false
    some("2") => true
    some(other) => fail line.mistake("expected 1 or 2 opinions but found '{other}'")
  }

  @scenario.apps[app].checks.push(Check {
    name,
    language,
    specialty,
    covers,
    minutes,
    needs_second_opinion,
  })
}

fn Parser.read_flaw(edit self, edit line: Line) {
  app = @apps.latest(line)
  var flaw = Flaw { check: CheckId(@checks.read(edit line)) }
  if line.optional_field("by") is some(names) {
    flaw.seen_by = line.list(names).map(name => ReviewerId(@reviewers.find(line, name)))
  }

  if line.optional_field("builds") is some(numbers) {
    flaw.builds = line.list(numbers).map(number => line.count(number))
  }

  @scenario.apps[app].flaws.push(flaw)
}

fn Parser.read_action(self, edit line: Line) -> Action {
  verb = line.word("an action")
  match verb {
    "submit" => {
      app = AppId(@apps.read(edit line))
      office = line.field("to")
      :submit(app, OfficeId(@offices.find(line, office)))
    }
    "build" => {
      app = AppId(@apps.read(edit line))
      :build(app, read_changes(edit line, @scenario.app(app)))
    }
    "appeal" => :appeal(AppId(@apps.read(edit line)))
    "leave" => :leave(ReviewerId(@reviewers.read(edit line)))
    "return" => :come_back(ReviewerId(@reviewers.read(edit line)))
    "silence" => :silence(OfficeId(@offices.read(edit line)))
    "slow" => {
      office = OfficeId(@offices.read(edit line))
      :slow(office, line.duration_field("by"))
    }
    "restore" => :restore(OfficeId(@offices.read(edit line)))
    else => fail line.mistake(
      "expected submit, build, appeal, leave, return, silence, slow or restore but found '{verb}'"
    )
  }
}

// An unknown part is refused, because a misspelled one would leave its checks standing.
fn read_changes(edit line: Line, app: App) -> List<Text> {
  changed = line.list_field("changes")
  if changed == ["nothing"] { return [] }
  for part in changed {
    if not app.checks.any(check => check.covers.has(part)) {
      fail line.mistake("no check of '{app.name}' covers '{part}'")
    }
  }

  changed
}

fn Parser.finish(edit self) -> Scenario {
  @cues.sort_by(((cue, _)) => cue.at)
  var submitted = Set<AppId>()
  for (cue, line) in @cues {
    if cue.action is :submit(app, _) and not submitted.add(app) {
      fail line.mistake("the app is already submitted, so this should be a 'build'")
    }

    if cue.action is :build(app, _) | :appeal(app) and not submitted.has(app) {
      fail line.mistake("the app hasn't been submitted by then")
    }
  }

  for at, entry in @apps.declared_on.entry_list() {
    (app, name, line_number) = (AppId(at), entry.key, entry.value)
    if @scenario.app(app).checks.is_empty() {
      fail Mistake { line_number, message: "'{name}' has no checks" }
    }

    if not submitted.has(app) {
      fail Mistake { line_number, message: "'{name}' is never submitted" }
    }
  }

  Scenario { ..@scenario, timeline: @cues.map(((cue, _)) => cue) }
}
