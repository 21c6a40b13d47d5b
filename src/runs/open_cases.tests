// What the report says of a case that's left open.
import ./one_office { lisbon, tokyo }
import ./run { Run }

// Returns the lines under "still OPEN".
fn reasons(more_lines: Str) -> List<Text> {
  text = Run(lisbon + more_lines).printout()
  (_, some(rest)) = text.cut_text("still OPEN") else panic("the case was decided")
  rest.cut_text("\n\n").0.lines()[1..].map(line => Text(line.trim()))
}

test "a case whose checks are all finished says what it's waiting for" {
  expect reasons("14:00 silence lisbon\n15:00 build maps changes nothing")
    == ["every check is finished, but lisbon is silent"]
}

test "an opinion that's stuck in a silent office isn't blamed on its reviewer" {
  expect reasons("12:10 silence lisbon\n" + each("", "14:00 leave ana"))
    == ["policy needs 1 opinion: ana (lisbon) gave one that hasn't reached the store"]
}

test "an appeal isn't said to wait for someone whose stuck opinion bars them from it" {
  expect reasons(tokyo + "objection policy by ken\n12:10 silence lisbon\n15:00 appeal maps")
    == ["policy needs 1 opinion: nobody is qualified and independent"]
}

// Rui's day in Lisbon is followed by a visit to Austin that's too short for the check.
const short_visit = """
  reviewer rui speaks en knows privacy works 08:00-16:00
  office austin
  visitor rui works 17:00-17:30
  00:00 leave ana

  """

test "a stuck opinion is named for the shift that gave it, and the other shifts have their reasons" {
  expect reasons(short_visit + "12:10 silence lisbon") == [
    "policy needs 1 opinion: ana (lisbon) has left; rui (lisbon) gave one that hasn't reached the store; rui (austin) has too short a shift",
  ]
}

test "someone whose stuck opinion bars them from an appeal isn't waited for in any shift" {
  appeal = "objection policy by ken\n12:10 silence lisbon\n15:00 appeal maps"
  expect reasons(short_visit + tokyo + appeal) == ["policy needs 1 opinion: ana (lisbon) has left"]
}

test "an open case gives a reason for each shift, in the order declared" {
  scenario = """
    network delay 1m-1m
    office lisbon
      reviewer ana speaks pt knows privacy works 08:00-11:00
      reviewer rui speaks pt knows privacy works 08:00-16:00
    office austin
      visitor ana works 11:00-17:00
    app maps
      check policy language pt specialty privacy covers sdk takes 4h
    day 1
      06:00 leave rui
      06:00 silence austin
      07:00 submit maps to lisbon
    """

  expect Run(scenario).printout() == """
    maps
      day 1 07:00  build 1 is submitted to lisbon
      still OPEN at lisbon
        policy needs 1 opinion: ana (lisbon) has too short a shift; rui (lisbon) has left; ana (austin) is in a silent office

    app   status  build  decided
    maps  open    1      -

    """
}

test "a shift around the clock isn't too short for a check of over a day" {
  scenario = """
    office lisbon
      reviewer ana speaks en knows privacy
      reviewer rui speaks en knows privacy works 09:00-17:00
    app maps
      check policy language en specialty privacy covers sdk takes 30h
    app chess
      check policy language en specialty privacy covers sdk takes 30h
    day 1
      09:00 submit maps to lisbon
      09:00 submit chess to lisbon
    day 3
      09:00 leave ana
    """

  expect Run(scenario).printout() == """
    maps
      day 1 09:00  build 1 is submitted to lisbon
      day 1 09:01  ana (lisbon) starts policy on build 1
      day 2 15:01  ana (lisbon) passes policy
      day 2 15:02  build 1 is APPROVED, closed by lisbon after 30h02m
                     policy: pass by ana (lisbon) on build 1, day 2 15:01

    chess
      day 1 09:00  build 1 is submitted to lisbon
      day 2 15:01  ana (lisbon) starts policy on build 1
      day 3 09:00  ana (lisbon) stops policy: has left
      still OPEN at lisbon
        policy needs 1 opinion: ana (lisbon) has left; rui (lisbon) has too short a shift

    app    status    build  decided
    maps   approved  1      day 2 15:02
    chess  open      1      -

    """
}

test "an office that goes silent leaves one case finished, and one with its opinion stuck" {
  scenario = """
    office lisbon
      reviewer ana speaks en knows privacy
    app maps
      check policy language en specialty privacy covers sdk takes 1h
    app chess
      check policy language en specialty privacy covers sdk takes 2h
    day 1
      09:00 submit maps to lisbon
      09:00 submit chess to lisbon
      10:01 build maps changes nothing
      10:02 silence lisbon
    """

  expect Run(scenario).printout_with_totals() == """
    maps
      day 1 09:00  build 1 is submitted to lisbon
      day 1 09:01  ana (lisbon) starts policy on build 1
      day 1 10:01  build 2 changes nothing
      day 1 10:01  ana (lisbon) passes policy
      day 1 10:02  late: lisbon asks for a decision, but the store has build 2
      still OPEN at lisbon
        every check is finished, but lisbon is silent

    chess
      day 1 09:00  build 1 is submitted to lisbon
      day 1 10:01  ana (lisbon) starts policy on build 1
      day 1 12:01  ana (lisbon) passes policy
      still OPEN at lisbon
        policy needs 1 opinion: ana (lisbon) gave one that hasn't reached the store

    app    status  build  decided
    maps   open    2      -
    chess  open    1      -

    office  opinions  transfers
    lisbon  2         0
    first decisions: 0

    """
}
