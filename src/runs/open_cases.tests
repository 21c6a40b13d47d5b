// What the report says of a case that's left open.
import ./one_office { lisbon, tokyo }
import ./run { Run }

// Returns the lines under "still OPEN".
fn reasons(more_lines: Str) -> List<Text> {
  text = Run(lisbon + more_lines).printout()
  (_, some(rest)) = text.cut_text("still OPEN") else panic("the case was decided")
  rest.cut_text("\n\n").0.lines()[1..].map(line => Text(line.trim()))
}

test "a case whose checks are all finished says what it's waiting for" {
  expect reasons("14:00 silence lisbon\n15:00 build maps changes nothing")
    == ["every check is finished, but lisbon is silent"]
}

test "an opinion that's stuck in a silent office isn't blamed on its reviewer" {
  expect reasons("12:10 silence lisbon\n" + each("", "14:00 leave ana"))
    == ["policy needs 1 opinion: ana (lisbon) gave one that hasn't reached the store"]
}

test "an appeal isn't said to wait for someone whose stuck opinion bars them from it" {
  expect reasons(tokyo + "objection policy by ken\n12:10 silence lisbon\n15:00 appeal maps")
    == ["policy needs 1 opinion: nobody is qualified and independent"]
}

// Rui's day in Lisbon is followed by a visit to Austin that's too short for the check.
const short_visit = """
  reviewer rui speaks en knows privacy works 08:00-16:00
  office austin
  visitor rui works 17:00-17:30
  00:00 leave ana

  """

test "a stuck opinion is named for the shift that gave it, and the other shifts have their reasons" {
  expect reasons(short_visit + "12:10 silence lisbon") == [
    "policy needs 1 opinion: ana (lisbon) has left; rui (lisbon) gave one that hasn't reached the store; rui (austin) has too short a shift",
  ]
}

test "someone whose stuck opinion bars them from an appeal isn't waited for in any shift" {
  appeal = "objection policy by ken\n12:10 silence lisbon\n15:00 appeal maps"
  expect reasons(short_visit + tokyo + appeal) == ["policy needs 1 opinion: ana (lisbon) has left"]
}

test "an open case gives a reason for each shift, in the order declared" {
  scenario = """
    network delay 1m-1m
    office lisbon
      reviewer ana speaks pt knows privacy works 08:00-11:00
      reviewer rui speaks pt knows privacy works 08:00-16:00
    office austin
      visitor ana works 11:00-17:00
    app maps
      check policy language pt specialty privacy covers sdk takes 4h
    day 1
      06:00 leave rui
      06:00 silence austin
      07:00 submit maps to lisbon
    """

  expect Run(scenario).printout() == """
    maps
      day 1 07:00  build 1 is submitted to lisbon
      still OPEN at lisbon
        policy needs 1 opinion: ana (lisbon) has too short a shift; rui (lisbon) has left; ana (austin) is in a silent office

    app   status  build  decided
    maps  open    1      -

    """
}
