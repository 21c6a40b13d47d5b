// What the report says of a case that's left open.
import ./parse { parse }
import ./simulation

const lisbon = """
  office lisbon
    reviewer ana speaks en knows privacy
  app maps
    check policy language en specialty privacy covers sdk takes 1h
  12:00 submit maps to lisbon

  """

const tokyo = "office tokyo\nreviewer ken speaks en knows privacy\n"

// Returns the lines under "still OPEN".
fn reasons(more_lines: Str) -> List<Text> {
  scenario = parse(lisbon + more_lines)
  text = report(scenario, simulation.run(scenario), [AppId(0)])
  (_, some(rest)) = text.cut_text("still OPEN") else panic("the case was decided")
  rest.cut_text("\n\n").0.lines()[1..].map(line => Text(line.trim()))
}

test "a case whose checks are all finished says what it's waiting for" {
  expect reasons("14:00 silence lisbon\n15:00 build maps changes nothing")
    == ["every check is finished, but lisbon is silent"]
}

test "an opinion that's stuck in a silent office isn't blamed on its reviewer" {
  expect reasons("12:10 silence lisbon\n" + each("", "14:00 leave ana"))
    == ["policy needs 1 opinion: ana (lisbon) gave one that hasn't reached the store"]
}

test "an appeal isn't said to wait for someone whose stuck opinion bars them from it" {
  expect reasons(tokyo + "objection policy by ken\n12:10 silence lisbon\n15:00 appeal maps")
    == ["policy needs 1 opinion: nobody is qualified and independent"]
}
