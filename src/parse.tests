const preamble = """
  office lisbon
    reviewer ana speaks pt,en knows privacy works 22:00-06:00
  app maps
    check policy language en specialty privacy covers sdk,text takes 1h opinions 2
  09:00 submit maps to lisbon

  """

// Returns what's wrong with these lines when they follow the preamble, which has five.
fn mistake_in(lines: Str) -> Text {
  _ = parse(preamble + lines) catch e { return "{e.line_number}: {e.message}" }
  "none"
}

test "staff, checks and the network are read" {
  scenario = parse(preamble + "network loss 10% delay 2m-1h seed 7 repeats 5%")
  expect scenario.network
    == Conditions { min_delay: 2, max_delay: 60, loss: 10, repeats: 5, seed: 7 }
  expect scenario.roster.reviewers
    == [Reviewer { name: "ana", languages: ["pt", "en"], specialties: ["privacy"] }]
  expect scenario.roster.posts == [
    Post {
      reviewer: ReviewerId(0),
      office: OfficeId(0),
      shift: Shift { start: 22 * 60, length: 8 * 60 },
    },
  ]
  expect scenario.apps[0].checks == [
    Check {
      name: "policy",
      language: "en",
      specialty: "privacy",
      covers: ["sdk", "text"],
      minutes: 60,
      needs_second_opinion: true,
    },
  ]
}

test "the timeline is put in order, and a tie keeps the file's" {
  scenario = parse(
    preamble
      + "day 2\n00:01 leave ana\n00:01 build maps changes nothing\nday 1\n08:00 slow lisbon by 2h"
  )
  expect scenario.timeline == [
    Cue { at: 480, action: :slow(OfficeId(0), 120) },
    Cue { at: 540, action: :submit(AppId(0), OfficeId(0)) },
    Cue { at: 1441, action: :leave(ReviewerId(0)) },
    Cue { at: 1441, action: :build(AppId(0), []) },
  ]
}

test "an objection can be limited to some reviewers and builds" {
  app = parse(preamble + "objection policy by ana builds 1,3\nobjection policy builds 4").apps[0]
  builds: List<Int> = [1, 2, 3, 4]
  expect builds.filter(build => app.verdict(CheckId(0), ReviewerId(0), build) == :pass) == [2]
  expect builds.filter(build => app.verdict(CheckId(0), ReviewerId(1), build) == :pass) == [1, 2, 3]
}

test "each mistake is reported with its line" {
  expect mistake_in("# just a comment") == "none"
  expect mistake_in("ofice tokyo")
    == "6: expected a keyword or a time such as 09:30 but found 'ofice'"
  expect mistake_in("office lisbon") == "6: the office 'lisbon' was already declared on line 1"
  expect mistake_in("reviewer rui speaks pt") == "6: expected 'knows' and a value"
  expect mistake_in("reviewer rui speaks pt knows ads work 09:00-17:00")
    == "6: didn't expect 'work'"
  expect mistake_in("objection ads") == "6: no check 'ads' is declared above"
  expect mistake_in("network delay 5m-2m") == "6: the shorter delay has to come first"
  expect mistake_in("network\nnetwork") == "7: there's already a 'network' line"
  expect mistake_in("network seed x") == "6: expected a number but found 'x'"
  expect mistake_in("check ads language en specialty ads covers nothing takes 5m")
    == "6: 'nothing' can't be the name of a part"
  expect mistake_in("day 0") == "6: expected a number from 1 to 1000000 but found '0'"
  expect mistake_in("10:00 leave rui") == "6: no reviewer 'rui' is declared above"
  expect mistake_in("10:00 build maps changes skd") == "6: no check of 'maps' covers 'skd'"
  expect mistake_in("08:59 appeal maps") == "6: the app hasn't been submitted by then"
  expect mistake_in("10:00 submit maps to lisbon")
    == "6: the app is already submitted, so this should be a 'build'"
  expect mistake_in("app chess\n10:00 submit chess to lisbon") == "6: 'chess' has no checks"

  check = "check ads language en specialty ads covers ui takes 5m"
  expect mistake_in("app chess\n{check}") == "6: 'chess' is never submitted"
  expect mistake_in("{check} opinions 3") == "6: expected 1 or 2 opinions but found '3'"
  expect parse(check) fails Mistake { message: "expected an 'app' line before this one", .. }
}

test "a visitor is another post for the same reviewer, in the order declared" {
  roster = parse(
    preamble + "office austin\nvisitor ana works 06:00-22:00\nreviewer joe speaks en knows ads"
  ).roster
  expect roster.reviewers.map(reviewer => reviewer.name[..]) == ["ana", "joe"]
  expect roster.posts[1..] == [
    Post {
      reviewer: ReviewerId(0),
      office: OfficeId(1),
      shift: Shift { start: 6 * 60, length: 16 * 60 },
    },
    Post { reviewer: ReviewerId(1), office: OfficeId(1) },
  ]
}

test "a visitor needs a known name, hours, and an office where they have no shift" {
  expect mistake_in("office austin\nvisitor rui works 09:00-10:00")
    == "7: no reviewer 'rui' is declared above"
  expect mistake_in("office austin\nvisitor ana") == "7: expected 'works' and a value"
  expect mistake_in("office austin\nvisitor ana works") == "7: expected a value after 'works'"
  expect mistake_in("office austin\nvisitor ana works 09:00-10:00 speaks ja")
    == "7: didn't expect 'speaks'"
  expect mistake_in("visitor ana works 09:00-10:00") == "6: 'ana' already has a shift in 'lisbon'"
  expect mistake_in("office austin\nvisitor ana works 17:00-19:00\nvisitor ana works 20:00-22:00")
    == "8: 'ana' already has a shift in 'austin'"
  expect mistake_in("office austin\nreviewer ana speaks en knows ads works 09:00-10:00")
    == "7: the reviewer 'ana' was already declared on line 2"
}

test "a visitor's hours may touch their other shifts, but not overlap them" {
  overlap = "these hours overlap the shift that 'ana' has in"
  hours = each("05:59-08:00", "20:00-22:01", "01:00-02:00", "21:00-07:00", "09:00-09:00")
  expect mistake_in("office austin\nvisitor ana works {hours}") == "7: {overlap} 'lisbon'"
  expect mistake_in("visitor ana works {hours}") == "6: {overlap} 'lisbon'"

  visits = "office austin\nvisitor ana works 06:00-12:00\noffice tokyo\nvisitor ana works"
  expect mistake_in("{visits} 12:00-22:00") == "none"
  expect mistake_in("{visits} 11:59-22:00") == "9: {overlap} 'austin'"
}

test "a visit can overlap another across midnight" {
  expect mistake_in("""
    reviewer rui speaks pt knows privacy works 08:00-16:00
    office austin
    visitor rui works 22:00-02:00
    office tokyo
    visitor rui works 01:59-05:00
    """)
    == "10: these hours overlap the shift that 'rui' has in 'austin'"
}

test "someone who is always at work can't visit" {
  expect mistake_in(
    "reviewer rui speaks pt knows ads\noffice austin\nvisitor rui works 17:00-21:00"
  ) == "8: these hours overlap the shift that 'rui' has in 'lisbon'"
}

test "a loss goes up to 90%, and repeats to 100%" {
  expect parse(preamble + "network loss 90% repeats 100%").network
    == Conditions { loss: 90, repeats: 100 }
  expect mistake_in("network repeats 101%") == "6: expected 0% to 100% but found '101%'"

  loss = each("91%", "100%", "101%")
  expect mistake_in("network loss {loss}") == "6: expected 0% to 90% but found '{loss}'"
}

test "a '#' inside a word doesn't drop the rest of the line" {
  expect mistake_in("check ads language en specialty privacy takes 5m covers screen#2 opinions 2")
    == "6: expected a space before the '#' in 'screen#2', or a name without one"
  expect mistake_in("reviewer rui speaks en knows c# works 09:00-17:00")
    == "6: expected a space before the '#' in 'c#', or a name without one"
  expect mistake_in("reviewer rui speaks en knows c #c# isn't a specialty") == "none"
}

test "a carriage return ends a line only before a line feed" {
  expect mistake_in("office tokyo\r\noffice oslo") == "none"
  expect mistake_in("office tokyo\roffice oslo") == "6: didn't expect 'office'"
  expect parse("# a comment\roffice tokyo").roster.offices.is_empty()
}

test "damaged text is read or refused, and never panics" (position: u16, new_byte: u8?) {
  var input = copy (preamble + "network delay 1m-2m loss 5%\nday 2\n10:00 slow lisbon by 1h").bytes
  at = Int(position) % input.size
  if new_byte is some(byte) { input[at] = byte } else { input.truncate(at) }
  _ = parse(input.utf8_lossy()) catch _ { return }
}

// Nothing that's in a word may hide the words after it, and a stray word shows if they were read.
test "a line is read to its end, whatever its words contain" {
  line = each(
    "network delay 1m-2m loss 5%",
    "office tokyo",
    "reviewer rui speaks pt,en knows ads works 09:00-17:00",
    "office tokyo\nvisitor ana works 09:00-17:00",
    "check ads language en takes 5m specialty ads covers ui,text opinions 2",
    "objection policy by ana builds 1,2",
    "day 2",
    "10:00 build maps changes sdk",
  )
  expect mistake_in(line) == "none"

  for at in 1..=line.size {
    if line[at - 1] is ' ' | '\n' { continue }
    for code in 0..256 {
      odd_line = "{line[..at]}{Char(u8(code))}{line[at..]} stray"
      expect (odd_line, mistake_in(odd_line)) != (odd_line, "none")
    }
  }
}
