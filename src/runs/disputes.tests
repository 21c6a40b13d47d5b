// Apps that are approved over an objection.
import ./one_office { lisbon, tokyo }
import ./run { Run }

test "an objection that's stuck in a silent office" {
  scenario = """
    office lisbon
      reviewer ana speaks en knows privacy
    office tokyo
      reviewer ken speaks en knows privacy
    app maps
      check policy language en specialty privacy covers sdk takes 1h
      objection policy by ana
    day 1
      09:00 submit maps to lisbon
      09:10 silence lisbon
    """

  expect Run(scenario).printout() == """
    maps
      day 1 09:00  build 1 is submitted to lisbon
      day 1 09:01  ana (lisbon) starts policy on build 1
      day 1 09:36  tokyo takes the case from lisbon (silent since day 1 09:06), with 0 opinions and 36m of waiting
      day 1 09:36  ken (tokyo) starts policy on build 1
      day 1 10:01  ana (lisbon) objects to policy
      day 1 10:36  ken (tokyo) passes policy
      day 1 10:37  build 1 is APPROVED, closed by tokyo after 1h37m
                     policy: pass by ken (tokyo) on build 1, day 1 10:36
      approved, but DISPUTED
        policy: objection by ana (lisbon) on build 1, day 1 10:01

    app   status    build  decided
    maps  disputed  1      day 1 10:37

    """
}

test "two objections that reach the store after the approval" {
  scenario = """
    office lisbon
      reviewer ana speaks en knows privacy
      reviewer rui speaks en knows payments
    office tokyo
      reviewer ken speaks en knows privacy,payments
    app maps
      check policy language en specialty privacy covers sdk takes 1h
      check billing language en specialty payments covers checkout takes 20m
      objection policy by ana
      objection billing by rui
    day 1
      09:00 submit maps to lisbon
      09:10 silence lisbon
      15:00 restore lisbon
    """

  expect Run(scenario).printout() == """
    maps
      day 1 09:00  build 1 is submitted to lisbon
      day 1 09:01  ana (lisbon) starts policy on build 1
      day 1 09:01  rui (lisbon) starts billing on build 1
      day 1 09:21  rui (lisbon) objects to billing
      day 1 09:36  tokyo takes the case from lisbon (silent since day 1 09:06), with 0 opinions and 36m of waiting
      day 1 09:36  ken (tokyo) starts policy on build 1
      day 1 10:01  ana (lisbon) objects to policy
      day 1 10:36  ken (tokyo) passes policy
      day 1 10:36  ken (tokyo) starts billing on build 1
      day 1 10:56  ken (tokyo) passes billing
      day 1 10:57  build 1 is APPROVED, closed by tokyo after 1h57m
                     policy: pass by ken (tokyo) on build 1, day 1 10:36
                     billing: pass by ken (tokyo) on build 1, day 1 10:56
      day 1 15:01  late: billing: objection by rui (lisbon) on build 1, day 1 09:21, reaches the store after the decision
      day 1 15:01  late: policy: objection by ana (lisbon) on build 1, day 1 10:01, reaches the store after the decision
      day 1 15:01  late: lisbon asks for a decision, but there already was one
      day 1 15:02  late: lisbon hears that the case has moved to tokyo
      approved, but DISPUTED
        policy: objection by ana (lisbon) on build 1, day 1 10:01
        billing: objection by rui (lisbon) on build 1, day 1 09:21

    app   status    build  decided
    maps  disputed  1      day 1 10:57

    """
}

test "a build that cancels one of two objections" {
  scenario = """
    office lisbon
      reviewer ana speaks en knows privacy
      reviewer rui speaks en knows payments
    office tokyo
      reviewer ken speaks en knows privacy,payments
    app maps
      check policy language en specialty privacy covers sdk takes 1h
      check billing language en specialty payments covers checkout takes 20m
      objection policy by ana
      objection billing by rui
    day 1
      09:00 submit maps to lisbon
      09:10 silence lisbon
      13:00 build maps changes sdk
    """

  expect Run(scenario).printout() == """
    maps
      day 1 09:00  build 1 is submitted to lisbon
      day 1 09:01  ana (lisbon) starts policy on build 1
      day 1 09:01  rui (lisbon) starts billing on build 1
      day 1 09:21  rui (lisbon) objects to billing
      day 1 09:36  tokyo takes the case from lisbon (silent since day 1 09:06), with 0 opinions and 36m of waiting
      day 1 09:36  ken (tokyo) starts policy on build 1
      day 1 10:01  ana (lisbon) objects to policy
      day 1 10:36  ken (tokyo) passes policy
      day 1 10:36  ken (tokyo) starts billing on build 1
      day 1 10:56  ken (tokyo) passes billing
      day 1 10:57  build 1 is APPROVED, closed by tokyo after 1h57m
                     policy: pass by ken (tokyo) on build 1, day 1 10:36
                     billing: pass by ken (tokyo) on build 1, day 1 10:56
      day 1 13:00  build 2 changes sdk, which cancels policy
      day 1 13:01  tokyo hears of build 2
      day 1 13:01  ken (tokyo) starts policy on build 2
      day 1 14:01  ken (tokyo) passes policy
      day 1 14:02  build 2 is APPROVED, closed by tokyo after 5h02m
                     policy: pass by ken (tokyo) on build 2, day 1 14:01
                     billing: pass by ken (tokyo) on build 1, day 1 10:56
      approved, but DISPUTED
        billing: objection by rui (lisbon) on build 1, day 1 09:21

    app   status    build  decided
    maps  disputed  2      day 1 14:02

    """
}

test "an objection that an appeal has set aside" {
  scenario = """
    office lisbon
      reviewer ana speaks en knows privacy
    office tokyo
      reviewer ken speaks en knows privacy
      reviewer yui speaks en knows privacy
    app maps
      check policy language en specialty privacy covers sdk takes 1h
      objection policy by ana,ken
    day 1
      09:00 submit maps to lisbon
      09:10 silence lisbon
      12:00 appeal maps
      15:00 restore lisbon
    """

  expect Run(scenario).printout() == """
    maps
      day 1 09:00  build 1 is submitted to lisbon
      day 1 09:01  ana (lisbon) starts policy on build 1
      day 1 09:36  tokyo takes the case from lisbon (silent since day 1 09:06), with 0 opinions and 36m of waiting
      day 1 09:36  ken (tokyo) starts policy on build 1
      day 1 10:01  ana (lisbon) objects to policy
      day 1 10:36  ken (tokyo) objects to policy
      day 1 10:37  build 1 is REJECTED, closed by tokyo after 1h37m
                     policy: objection by ken (tokyo) on build 1, day 1 10:36
      day 1 12:00  appeal of policy, which can't go to ken
      day 1 12:01  yui (tokyo) starts policy on build 1
      day 1 13:01  yui (tokyo) passes policy
      day 1 13:02  build 1 is APPROVED, closed by tokyo after 4h02m
                     policy: pass by yui (tokyo) on build 1, day 1 13:01
      day 1 15:01  late: policy: objection by ana (lisbon) on build 1, day 1 10:01, reaches the store but was canceled meanwhile
      day 1 15:01  late: lisbon asks for a decision, but there already was one
      day 1 15:02  late: lisbon hears that the case has moved to tokyo

    app   status    build  decided
    maps  approved  1      day 1 13:02

    """
}

// Ana objects at 13:01 in a silent office, and Ken's pass gets the app approved at 13:37.
const overruled = tokyo + "objection policy by ana builds 1\n12:10 silence lisbon\n"

// Returns the lines under "approved, but DISPUTED", and then the app's row in the summary.
fn ending(text: Str) -> List<Text> {
  printed = Run(text).printout()
  (trace, some(summary)) = printed.cut_text("\n\n") else panic("there's always a summary")
  disputes = trace.cut_text("\n  approved, but DISPUTED\n").1 else ""
  (disputes.lines() + summary.lines()[1..]).map(line => line.words().list().join(" "))
}

const anas_objection = "policy: objection by ana (lisbon) on build 1, day 1 13:01"

test "an objection disputes an approval whether or not it reaches the store, and allows no appeal" {
  later = each("", "15:00 restore lisbon", "15:00 restore lisbon\n16:00 appeal maps")
  expect ending(lisbon + overruled + later) == [anas_objection, "maps disputed 1 day 1 13:37"]
}

test "so does one that's begun after the approval, in an office that hasn't heard of it" {
  evenings = lisbon.replace("knows privacy", "knows privacy works 18:00-20:00")
  cues = "00:00 leave ken\n12:40 return ken"
  expect ending(evenings + overruled + cues)
    == ["policy: objection by ana (lisbon) on build 1, day 1 19:00", "maps disputed 1 day 1 13:41"]
}

test "a dispute lasts until a build changes what the objection was about" {
  expect ending(lisbon + overruled + "15:00 build maps changes nothing")
    == [anas_objection, "maps disputed 2 day 1 15:02"]
  expect ending(lisbon + overruled + "15:00 build maps changes sdk")
    == ["maps approved 2 day 1 16:02"]
}

test "an appeal sets aside an objection that came too late for the rejection" {
  appeal = "reviewer yui speaks en knows privacy\nobjection policy by ken\n15:00 appeal maps\n"
  expect ending(lisbon + overruled + appeal + each("", "17:00 restore lisbon"))
    == ["maps approved 1 day 1 16:02"]
}

test "an open or a rejected app isn't disputed" {
  expect ending(lisbon + overruled + "objection policy by ken") == ["maps rejected 1 day 1 13:37"]
  expect ending(lisbon + overruled + "14:00 silence tokyo\n15:00 build maps changes nothing")
    == ["maps open 2 -"]
}

// Lisbon and Tokyo are cut off in turn, and then Oslo approves the app.
test "objections are listed by check, then by time, then by reviewer" {
  expect ending("""
    office tokyo
      reviewer ken speaks en knows privacy
    office oslo
      reviewer ida speaks en knows privacy,payments
      reviewer ola speaks en knows privacy
    office lisbon
      reviewer rui speaks en knows privacy
      reviewer ana speaks en knows privacy
      reviewer eva speaks en knows payments
    app maps
      check policy language en specialty privacy covers sdk takes 1h opinions 2
      check billing language en specialty payments covers checkout takes 20m
      objection policy by ana,rui,ken
      objection billing by eva
    09:00 submit maps to lisbon
    09:10 silence lisbon
    09:40 silence tokyo
    """)
    == [
      "policy: objection by rui (lisbon) on build 1, day 1 10:01",
      "policy: objection by ana (lisbon) on build 1, day 1 10:01",
      "policy: objection by ken (tokyo) on build 1, day 1 10:36",
      "billing: objection by eva (lisbon) on build 1, day 1 09:21",
      "maps disputed 1 day 1 11:32",
    ]
}

test "a visitor's objection is listed by where their own line is" {
  expect ending("""
    office lisbon
      reviewer ana speaks en knows privacy works 20:00-22:00
    office austin
      reviewer joe speaks en knows privacy
      visitor ana works 09:00-12:00
    office oslo
      reviewer ida speaks en knows privacy
      reviewer ola speaks en knows privacy
    app maps
      check policy language en specialty privacy covers sdk takes 1h opinions 2
      objection policy by ana,joe
    09:00 submit maps to austin
    09:10 silence austin
    """)
    == [
      "policy: objection by ana (austin) on build 1, day 1 10:01",
      "policy: objection by joe (austin) on build 1, day 1 10:01",
      "maps disputed 1 day 1 10:37",
    ]
}
