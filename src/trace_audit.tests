// Reads the printed report, and checks each line against the scenario and the audited events. It
// reads times and durations back from the text, and calls none of the code that wrote them.
import ./case_file { AppId }
import ./clock { Minute }
import ./docket { CheckId, Opinion }
import ./events { Event }
import ./scenario { Scenario }
import ./staff { OfficeId, Post, PostId, ReviewerId }
import ./views { View, ends_silent, is_away, is_long_enough, reviewer_ids }

// `views` is what the store knows at the end.
pub fn audit_report(text: Str, scenario: Scenario, events: [Event], views: [View]) {
  sections = text.split_text("\n\n").list()
  expect sections.size == scenario.apps.size + 1
  rows = sections[scenario.apps.size].lines().map(row => row.words().list().join(" "))
  expect rows.size == scenario.apps.size + 1

  for at, app in scenario.apps {
    var reader = Reader { scenario, view: views[at], lines: sections[at].lines() }
    expect reader.next() == app.name
    for event in events {
      if event.app == AppId(at) { reader.read_event(event) }
    }

    if reader.view.is_open() { reader.read_unfinished_work() }
    if not reader.view.is_open() and reader.status == "approved" { reader.read_dispute() }
    expect reader.lines == []
    expect rows[at + 1] == "{app.name} {reader.summary()}"
  }
}

type Reader {
  scenario: read Scenario,
  view: read View,
  lines: List<Str>,  // Those of one app that haven't been read yet.
  uploads: Map<Int, Minute> = Map(),
  builds_begun: Map<Text, Int> = Map(),  // By who began, and where.
  moves: List<(Text, Minute)> = [],      // Where and when the case was transferred or taken over.
  // How each opinion is cited, by the lines that told of it.
  citations: Map<Opinion, Text> = Map(),
  status: Text = "open",
  decided_at: Text = "-",
}

fn number(text: Str) -> Int { text.to_int() else panic("expected a number") }

// Reads "day 2 09:05".
fn read_time(text: Str) -> Minute {
  ["day", day, time] = text.words().list()[..] else panic("expected a time")
  expect time.size == 5 and number(time[..2]) < 24 and number(time[3..]) < 60
  ((number(day) - 1) * 24 + number(time[..2])) * 60 + number(time[3..])
}

// Reads "59m" or "25h05m".
fn read_duration(text: Str) -> Int {
  (hours, some(minutes)) = text.trim_suffix("m").cut('h') else return number(text.trim_suffix("m"))
  expect number(minutes) < 60
  number(hours) * 60 + number(minutes)
}

// Returns what's between these two texts, which have to begin and end the sentence.
fn between(start: Str, end: Str, sentence: Str) -> Text {
  expect sentence.starts_with(start) and sentence.ends_with(end)
  sentence[start.size..sentence.size - end.size]
}

fn counted(opinions: Int) -> Text {
  if opinions == 1 { "1 opinion" } else { "{opinions} opinions" }
}

fn Reader.next(edit self) -> Text { @lines.remove(0).trim() }

fn Reader.office(self, id: OfficeId) -> Text { @scenario.roster.offices[id] }

fn Reader.person(self, id: ReviewerId, office: OfficeId) -> Text {
  "{@scenario.roster.reviewers[id].name} ({@office(office)})"
}

fn Reader.post(self, id: PostId) -> Text {
  post = @scenario.roster.posts[id]
  @person(post.reviewer, post.office)
}

fn Reader.author(self, opinion: Opinion) -> Text { @person(opinion.reviewer, opinion.office) }

fn Reader.check(self, id: CheckId) -> Text { @view.checks[Int(id)].name }

fn Reader.checks(self, opinions: [Opinion]) -> Text {
  ids = @view.check_ids().filter(id => opinions.any(opinion => opinion.check == id))
  ids.map(id => @check(id)).join(", ")
}

fn Reader.read_event(edit self, event: Event) {
  line = @next()
  (time, some(sentence)) = line.cut_text("  ") else panic("expected a time and a sentence")
  expect read_time(time) == event.at
  @read_sentence(sentence, event)
  match event.what {
    :started(post, _, build) => @builds_begun[@post(post)] = build
    :finished(opinion) => {
      verdict = if opinion.verdict == :pass { "pass" } else { "objection" }
      by = "{verdict} by {@author(opinion)} on build {@builds_begun[@author(opinion)]}"
      @citations[opinion] = "{@check(opinion.check)}: {by}, {time}"
    }
    :decided(_, _, decision) => {
      grounds = decision.opinions.map(_ => @next())
      expect grounds.sorted() == decision.opinions.map(opinion => copy @citations[opinion]).sorted()
      @status = if decision.is_approved { "approved" } else { "rejected" }
      @decided_at = time
    }
    :uploaded(build, _, _) => @uploads[build] = event.at
    :transferred(_, to, _, _) | :took_over(to, _, _, _) => @moves.push((@office(to), event.at))
    else => {}
  }
}

fn Reader.read_sentence(self, sentence: Str, event: Event) {
  waited = event.at - @view.submitted_at
  match event.what {
    :submitted(to) => expect sentence == "build 1 is submitted to {@office(to)}"
    :uploaded(build, changed, canceled) => {
      parts = if changed == [] { "nothing" } else { changed.join(", ") }
      effect = between("build {build} changes {parts}", "", sentence)
      expect effect == if canceled == [] { "" } else { ", which cancels {@checks(canceled)}" }
    }
    :appealed(rejection) => {
      failed = @checks(rejection.opinions.filter(opinion => opinion.verdict == :objection))
      barred = between("appeal of {failed}, which can't go to ", "", sentence)
      expect Set.of(barred.split_text(", ").map(name => Text(name)))
        == Set.of(rejection.opinions.map(given => copy @view.reviewers[Int(given.reviewer)].name))
    }
    :appeal_refused => expect sentence.starts_with("an appeal is refused")
    :started(post, check, build) =>
      expect sentence == "{@post(post)} starts {@check(check)} on build {build}"
    :stopped(post, check, reason) => expect between(
      "{@post(post)} stops {@check(check)}: ",
      "",
      sentence,
    ).contains(reason.name.replace("_", " "))
    :finished(opinion) => {
      verb = between("{@author(opinion)} ", " {@check(opinion.check)}", sentence)
      expect verb == if opinion.verdict == :objection { "objects to" } else { "passes" }
    }
    :transferred(from, to, check, start) => {
      transfer = "{@office(from)} transfers the case to {@office(to)}"
      expect read_time(between("{transfer}, which could start {@check(check)} at ", "", sentence))
        == start
    }
    :received(by, finished) => {
      start = "{@office(by)} receives it, with {counted(finished.size)} and "
      expect read_duration(between(start, " of waiting", sentence)) == waited
    }
    :took_over(by, from, last_heard, finished) => {
      rest = between(
        "{@office(by)} takes the case from {@office(from)} (silent since ",
        " of waiting",
        sentence,
      )
      (since, some(duration)) = rest.cut_text("), with {counted(finished.size)} and ")
        else panic("expected the number of opinions")
      expect read_time(since) == last_heard and read_duration(duration) == waited
    }
    :decided(by, build, decision) => {
      verdict = if decision.is_approved { "APPROVED" } else { "REJECTED" }
      start = "build {build} is {verdict}, closed by {@office(by)} after "
      expect read_duration(between(start, "", sentence)) == waited
    }
    :heard_of_build(by, build) => {
      news = "{@office(by)} hears of build {build}"
      delay = event.at - @uploads[build]
      if delay >= 30 {
        expect read_duration(between("late: {news} after ", "", sentence)) == delay
      } else {
        expect sentence == news
      }
    }
    :heard_of_takeover(by, holder) =>
      expect sentence == "late: {@office(by)} hears that the case has moved to {@office(holder)}"
    :late_transfer(to, sent_at, lost_to) => {
      (sent, some(why)) = between("late: the transfer of ", "", sentence)
          .cut_text(" reaches {@office(to)}")
        else panic("expected the office")
      expect read_time(sent) == sent_at and @moves.has((@office(to), sent_at))

      // What it lost to is something that the lines above told of.
      if lost_to is :other_move(move) {
        (holder, some(time)) = between(", but the move to ", " stands", why).cut_text(" at ")
          else panic("expected an office and a time")
        expect holder == @office(move.holder) and read_time(time) == move.since
        expect @moves.has((Text(holder), move.since))
      } else {
        expect why == " after the decision" and @decided_at != "-"
      }
    }
    :late_opinion(opinion, fate) => expect between(
      "late: {@citations[opinion]}, reaches the store ",
      "",
      sentence,
    )
      == match fate {
        :counts => "and still counts"
        :canceled => "but was canceled meanwhile"
        :missed_decision => "after the decision"
      }
    :late_request(from, reason) => expect between(
      "late: {@office(from)} asks for a decision, but ",
      "",
      sentence,
    )
      == match reason {
        :already_decided => "there already was one"
        :newer_build(build) => "the store has build {build}"
        :moved_to(holder) => "the case has moved to {@office(holder)}"
      }
  }
}

// Returns what the store would know if all the work that the lines above told of had reached it.
fn Reader.whole_story(self) -> View {
  var view = copy @view
  for opinion, _ in @citations { view.add(opinion, opinion.given_at) }
  view
}

// An approval is followed by each objection that counts, by check, then time, then reviewer.
fn Reader.read_dispute(edit self) {
  objections = @whole_story().counted().filter(given => given.verdict == :objection)
  if objections == [] { return }
  @status = "disputed"
  expect @next() == "approved, but DISPUTED"

  for check in @view.check_ids() {
    for time in Set.of(objections.map(given => given.given_at)).keys().sorted() {
      for id in reviewer_ids(@scenario.roster) {
        for given in objections {
          if (given.check, given.given_at, given.reviewer) == (check, time, id) {
            expect @next() == @citations[given]
          }
        }
      }
    }
  }
}

// There's always a reason, and it agrees with all the work that the lines above told of.
fn Reader.read_unfinished_work(edit self) {
  holder = @view.custody.holder
  expect @next() == "still OPEN at {@office(holder)}"
  expect @lines != []

  unfinished = @view.check_ids().filter(check => @view.missing(check) > 0)
  if unfinished == [] {
    expect ends_silent(@scenario, holder)
    expect @next() == "every check is finished, but {@office(holder)} is silent"
  }

  for check in unfinished {
    line = @next()
    whole_story = @whole_story()
    who = between("{@check(check)} needs {counted(@view.missing(check))}: ", "", line)
    stuck =
      whole_story.counted().filter(given => given.check == check and not @view.opinions.has(given))
    people = @scenario.roster.posts.filter_map(post => {
      // Someone who repeated a check in another office can't be the second opinion that it lacks.
      if not @view.may_begin(post.reviewer, check) { return none }

      name = @person(post.reviewer, post.office)
      offices = stuck.filter(given => given.reviewer == post.reviewer).map(given => given.office)
      if offices.has(post.office) { return "{name} gave one that hasn't reached the store" }

      if offices == [] and not whole_story.may_begin(post.reviewer, check) { return none }
      "{name} {@obstacle(post, check)}"
    })

    expect who
      == if people == [] { "nobody is qualified and independent" } else { people.join("; ") }
  }
}

fn Reader.obstacle(self, post: Post, check: CheckId) -> Text {
  if not is_long_enough(post.shift, @view.checks[Int(check)].minutes) {
    return "has too short a shift"
  }

  if is_away(@scenario, post.reviewer, Int.max_value()) { return "has left" }
  expect ends_silent(@scenario, post.office)
  "is in a silent office"
}

fn Reader.summary(self) -> Text {
  if @view.is_open() { "open {@view.build()} -" } else { "{@status} {@view.build()} {@decided_at}" }
}
