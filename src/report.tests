// What the report says of a case that's left open, or that's approved over an objection.
import ./runs/run { Run }

const lisbon = """
  office lisbon
    reviewer ana speaks en knows privacy
  app maps
    check policy language en specialty privacy covers sdk takes 1h
  12:00 submit maps to lisbon

  """

const tokyo = "office tokyo\nreviewer ken speaks en knows privacy\n"

// Returns the lines under "still OPEN".
fn reasons(more_lines: Str) -> List<Text> {
  text = Run(lisbon + more_lines).printout()
  (_, some(rest)) = text.cut_text("still OPEN") else panic("the case was decided")
  rest.cut_text("\n\n").0.lines()[1..].map(line => Text(line.trim()))
}

test "a case whose checks are all finished says what it's waiting for" {
  expect reasons("14:00 silence lisbon\n15:00 build maps changes nothing")
    == ["every check is finished, but lisbon is silent"]
}

test "an opinion that's stuck in a silent office isn't blamed on its reviewer" {
  expect reasons("12:10 silence lisbon\n" + each("", "14:00 leave ana"))
    == ["policy needs 1 opinion: ana (lisbon) gave one that hasn't reached the store"]
}

test "an appeal isn't said to wait for someone whose stuck opinion bars them from it" {
  expect reasons(tokyo + "objection policy by ken\n12:10 silence lisbon\n15:00 appeal maps")
    == ["policy needs 1 opinion: nobody is qualified and independent"]
}

// Rui's day in Lisbon is followed by a visit to Austin that's too short for the check.
const short_visit = """
  reviewer rui speaks en knows privacy works 08:00-16:00
  office austin
  visitor rui works 17:00-17:30
  00:00 leave ana

  """

test "a stuck opinion is named for the shift that gave it, and the other shifts have their reasons" {
  expect reasons(short_visit + "12:10 silence lisbon") == [
    "policy needs 1 opinion: ana (lisbon) has left; rui (lisbon) gave one that hasn't reached the store; rui (austin) has too short a shift",
  ]
}

test "someone whose stuck opinion bars them from an appeal isn't waited for in any shift" {
  appeal = "objection policy by ken\n12:10 silence lisbon\n15:00 appeal maps"
  expect reasons(short_visit + tokyo + appeal) == ["policy needs 1 opinion: ana (lisbon) has left"]
}

// Ana objects at 13:01 in a silent office, and Ken's pass gets the app approved at 13:37.
const overruled = tokyo + "objection policy by ana builds 1\n12:10 silence lisbon\n"

// Returns the lines under "approved, but DISPUTED", and then the app's row in the summary.
fn ending(text: Str) -> List<Text> {
  printed = Run(text).printout()
  (trace, some(summary)) = printed.cut_text("\n\n") else panic("there's always a summary")
  disputes = trace.cut_text("\n  approved, but DISPUTED\n").1 else ""
  (disputes.lines() + summary.lines()[1..]).map(line => line.words().list().join(" "))
}

const anas_objection = "policy: objection by ana (lisbon) on build 1, day 1 13:01"

test "an objection disputes an approval whether or not it reaches the store, and allows no appeal" {
  later = each("", "15:00 restore lisbon", "15:00 restore lisbon\n16:00 appeal maps")
  expect ending(lisbon + overruled + later) == [anas_objection, "maps disputed 1 day 1 13:37"]
}

test "so does one that's begun after the approval, in an office that hasn't heard of it" {
  evenings = lisbon.replace("knows privacy", "knows privacy works 18:00-20:00")
  cues = "00:00 leave ken\n12:40 return ken"
  expect ending(evenings + overruled + cues)
    == ["policy: objection by ana (lisbon) on build 1, day 1 19:00", "maps disputed 1 day 1 13:41"]
}

test "a dispute lasts until a build changes what the objection was about" {
  expect ending(lisbon + overruled + "15:00 build maps changes nothing")
    == [anas_objection, "maps disputed 2 day 1 15:02"]
  expect ending(lisbon + overruled + "15:00 build maps changes sdk")
    == ["maps approved 2 day 1 16:02"]
}

test "an appeal sets aside an objection that came too late for the rejection" {
  appeal = "reviewer yui speaks en knows privacy\nobjection policy by ken\n15:00 appeal maps\n"
  expect ending(lisbon + overruled + appeal + each("", "17:00 restore lisbon"))
    == ["maps approved 1 day 1 16:02"]
}

test "an open or a rejected app isn't disputed" {
  expect ending(lisbon + overruled + "objection policy by ken") == ["maps rejected 1 day 1 13:37"]
  expect ending(lisbon + overruled + "14:00 silence tokyo\n15:00 build maps changes nothing")
    == ["maps open 2 -"]
}

// Lisbon and Tokyo are cut off in turn, and then Oslo approves the app.
test "objections are listed by check, then by time, then by reviewer" {
  expect ending("""
    office tokyo
      reviewer ken speaks en knows privacy
    office oslo
      reviewer ida speaks en knows privacy,payments
      reviewer ola speaks en knows privacy
    office lisbon
      reviewer rui speaks en knows privacy
      reviewer ana speaks en knows privacy
      reviewer eva speaks en knows payments
    app maps
      check policy language en specialty privacy covers sdk takes 1h opinions 2
      check billing language en specialty payments covers checkout takes 20m
      objection policy by ana,rui,ken
      objection billing by eva
    09:00 submit maps to lisbon
    09:10 silence lisbon
    09:40 silence tokyo
    """)
    == [
      "policy: objection by rui (lisbon) on build 1, day 1 10:01",
      "policy: objection by ana (lisbon) on build 1, day 1 10:01",
      "policy: objection by ken (tokyo) on build 1, day 1 10:36",
      "billing: objection by eva (lisbon) on build 1, day 1 09:21",
      "maps disputed 1 day 1 11:32",
    ]
}

test "a visitor's objection is listed by where their own line is" {
  expect ending("""
    office lisbon
      reviewer ana speaks en knows privacy works 20:00-22:00
    office austin
      reviewer joe speaks en knows privacy
      visitor ana works 09:00-12:00
    office oslo
      reviewer ida speaks en knows privacy
      reviewer ola speaks en knows privacy
    app maps
      check policy language en specialty privacy covers sdk takes 1h opinions 2
      objection policy by ana,joe
    09:00 submit maps to austin
    09:10 silence austin
    """)
    == [
      "policy: objection by ana (austin) on build 1, day 1 10:01",
      "policy: objection by joe (austin) on build 1, day 1 10:01",
      "maps disputed 1 day 1 10:37",
    ]
}
