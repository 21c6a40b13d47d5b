// What becomes of an opinion, a request or a transfer that arrives late.
import ./run { Run }
import ./two_offices { one_check, trace }

// Ana finishes the check at 13:01 in a silent office, and Ken does it again from 12:36 to 13:36.
const split = one_check + "12:00 submit maps to lisbon\n12:10 silence lisbon\n"

test "when two offices both finish a case, there's one decision" {
  expect trace(split + "15:00 restore lisbon") == """
    12:00  build 1 is submitted to lisbon
    12:01  ana (lisbon) starts policy on build 1
    12:36  tokyo takes the case from lisbon (silent since day 1 12:06), with 0 opinions and 36m of waiting
    12:36  ken (tokyo) starts policy on build 1
    13:01  ana (lisbon) passes policy
    13:36  ken (tokyo) passes policy
    13:37  build 1 is APPROVED, closed by tokyo after 1h37m
    15:01  late: policy: pass by ana (lisbon) on build 1, day 1 13:01, reaches the store after the decision
    15:01  late: lisbon asks for a decision, but there already was one
    15:02  late: lisbon hears that the case has moved to tokyo
    """
}

test "a late objection counts if it beats the decision" {
  text = trace(split + "objection policy by ana\n13:30 restore lisbon")
  expect text.contains(
    "13:31  late: policy: objection by ana (lisbon) on build 1, day 1 13:01, reaches the store and still counts"
  )
  expect text.contains("REJECTED") and not text.contains("APPROVED")
}

test "a late pass on an old build approves nothing" {
  text =
    trace(split + "objection policy builds 2\n12:20 build maps changes sdk\n13:10 restore lisbon")
  expect text.contains("reaches the store but was canceled meanwhile")
  expect text.contains("late: lisbon asks for a decision, but the store has build 2")
  expect text.contains("late: lisbon hears of build 2 after")
  expect text.contains("build 2 is REJECTED") and not text.contains("APPROVED")
}

test "a transfer that was overtaken doesn't move the case" {
  third = "office austin\nreviewer joe speaks en knows privacy\n"
  text = trace(
    third + one_check + "09:00 submit maps to lisbon\n09:10 slow lisbon by 3h\n09:10 leave ana"
  )
  expect text.contains(
    "late: the transfer of day 1 09:10 reaches austin, but the move to austin at day 1 09:36 stands"
  )
}

// While Lisbon is cut off, Tokyo takes the case and sends it on. Lisbon then sends it too.
test "a transfer can lose to an earlier one, and the trace says which" {
  third = "office austin\nreviewer joe speaks en knows privacy\n"
  cues = "09:00 submit maps to lisbon\n09:10 silence lisbon\n09:40 leave ana\n10:00 restore lisbon"
  expect trace(third + one_check + cues)
    .lines()
    .has(
      "10:02  late: the transfer of day 1 10:01 reaches austin, but the move to austin at day 1 09:36 stands"
    )
}

test "a transfer that arrives after the decision is late, and adds no waiting" {
  text = trace(split + "12:36 leave ana\n15:00 restore lisbon")
  expect text.contains("13:37  build 1 is APPROVED") and not text.contains("receives it")
  expect text.contains("15:02  late: the transfer of day 1 15:01 reaches tokyo after the decision")
}

test "an objection that missed an approval counts against the next build, unless that cancels it" {
  late = split + "objection policy by ana builds 1\n15:00 restore lisbon\n"
  expect trace(late).contains("build 1 is APPROVED") and not trace(late).contains("REJECTED")
  expect trace(late + "16:00 build maps changes nothing").contains("build 2 is REJECTED")
  expect trace(late + "16:00 build maps changes sdk").contains("build 2 is APPROVED")
}

test "a message that was sent before its office went silent still arrives" {
  scenario = """
    office lisbon
      reviewer ana speaks en knows privacy
    app maps
      check policy language en specialty privacy covers sdk takes 1h
    day 1
      09:00 submit maps to lisbon
      09:30 slow lisbon by 2h
      10:10 silence lisbon
    """

  expect Run(scenario).printout() == """
    maps
      day 1 09:00  build 1 is submitted to lisbon
      day 1 09:01  ana (lisbon) starts policy on build 1
      day 1 10:01  ana (lisbon) passes policy
      day 1 12:02  late: policy: pass by ana (lisbon) on build 1, day 1 10:01, reaches the store and still counts
      day 1 12:02  build 1 is APPROVED, closed by lisbon after 3h02m
                     policy: pass by ana (lisbon) on build 1, day 1 10:01

    app   status    build  decided
    maps  approved  1      day 1 12:02

    """
}

test "a transfer that arrives after a takeover from its destination doesn't move the case" {
  scenario = """
    office lisbon
      reviewer ana speaks en knows privacy works 08:00-10:00
    office austin
      reviewer joe speaks en knows privacy works 10:00-18:00
    office tokyo
      reviewer ken speaks en knows privacy works 11:00-19:00
    app maps
      check policy language en specialty privacy covers sdk takes 1h
    day 1
      09:25 slow austin by 3h
      09:30 submit maps to lisbon
      09:40 restore austin
      09:40 silence austin
      12:20 restore austin
    """

  expect Run(scenario).printout() == """
    maps
      day 1 09:30  build 1 is submitted to lisbon
      day 1 09:31  lisbon transfers the case to austin, which could start policy at day 1 10:00
      day 1 09:51  tokyo takes the case from austin (silent since day 1 09:21), with 0 opinions and 21m of waiting
      day 1 11:00  ken (tokyo) starts policy on build 1
      day 1 12:00  ken (tokyo) passes policy
      day 1 12:01  build 1 is APPROVED, closed by tokyo after 2h31m
                     policy: pass by ken (tokyo) on build 1, day 1 12:00
      day 1 12:32  late: the transfer of day 1 09:31 reaches austin, but the move to tokyo at day 1 09:51 stands

    app   status    build  decided
    maps  approved  1      day 1 12:01

    """
}

test "with --share too, the first holder's late opinion can finish a case that was taken over" {
  scenario = """
    office lisbon
      reviewer ana speaks en knows privacy
    office tokyo
      reviewer ken speaks en knows privacy
    app maps
      check policy language en specialty privacy covers sdk takes 3h
    day 1
      09:00 submit maps to lisbon
      10:00 silence lisbon
      12:30 restore lisbon
    """

  expect Run(scenario, is_sharing: true).printout() == """
    maps
      day 1 09:00  build 1 is submitted to lisbon
      day 1 09:01  ana (lisbon) starts policy on build 1
      day 1 10:26  tokyo takes the case from lisbon (silent since day 1 09:56), with 0 opinions and 1h26m of waiting
      day 1 10:26  ken (tokyo) starts policy on build 1
      day 1 12:01  ana (lisbon) passes policy
      day 1 12:31  late: policy: pass by ana (lisbon) on build 1, day 1 12:01, reaches the store and still counts
      day 1 12:31  late: lisbon asks for a decision, but the case has moved to tokyo
      day 1 12:32  late: lisbon hears that the case has moved to tokyo
      day 1 12:33  build 1 is APPROVED, closed by tokyo after 3h33m
                     policy: pass by ana (lisbon) on build 1, day 1 12:01
      day 1 12:34  ken (tokyo) stops policy: the case is already decided

    app   status    build  decided
    maps  approved  1      day 1 12:33

    """
}
