// Whole scenarios in which cases move between offices, checked by their traces.
import ./runs/run { Run }

const offices = """
  office lisbon
    reviewer ana speaks en knows privacy works 08:00-16:00
  office tokyo
    reviewer ken speaks en,ja knows privacy works 12:00-20:00

  """

const one_check = "app maps\ncheck policy language en specialty privacy covers sdk takes 1h\n"

// Returns the trace of `maps`, without the margin or the lines under a decision.
fn trace(scenario_text: Str) -> Text {
  text = Run(offices + scenario_text).printout_of("maps")
  text.lines()
    .filter_map(line => line.strip_prefix("  day 1 ") else line.strip_prefix("  day "))
    .join("\n")
}

test "a case travels for a second opinion, and takes the first with it" {
  expect trace(one_check.replace("1h", "1h opinions 2") + "09:00 submit maps to lisbon") == """
    09:00  build 1 is submitted to lisbon
    09:01  ana (lisbon) starts policy on build 1
    10:01  ana (lisbon) passes policy
    10:01  lisbon transfers the case to tokyo, which could start policy at day 1 12:00
    10:02  tokyo receives it, with 1 opinion and 1h02m of waiting
    12:00  ken (tokyo) starts policy on build 1
    13:00  ken (tokyo) passes policy
    13:01  build 1 is APPROVED, closed by tokyo after 4h01m
    """
}

test "an unfinished check is transferred when its reviewer leaves" {
  expect trace(one_check + "13:00 submit maps to lisbon\n13:30 leave ana") == """
    13:00  build 1 is submitted to lisbon
    13:01  ana (lisbon) starts policy on build 1
    13:30  ana (lisbon) stops policy: has left
    13:30  lisbon transfers the case to tokyo, which could start policy at day 1 13:31
    13:31  tokyo receives it, with 0 opinions and 31m of waiting
    13:31  ken (tokyo) starts policy on build 1
    14:31  ken (tokyo) passes policy
    14:32  build 1 is APPROVED, closed by tokyo after 1h32m
    """
}

test "a case moves on at the end of a shift, but not to someone who has left or can't be heard" {
  late = one_check + "15:30 submit maps to lisbon\n"
  expect trace(late).contains("15:32  ken (tokyo) starts")
  waits = trace(late + each("12:00 leave ken", "12:00 silence tokyo"))
  expect waits.contains("2 08:00  ana (lisbon) starts") and not waits.contains("transfers")
}

test "a transferred case goes ahead of younger ones that were there first" {
  others = ["first", "second"].map(name => {
    one_check.replace("maps", name).replace(" en ", " ja ") + "13:10 submit {name} to tokyo\n"
  })

  text = trace(one_check + others.join("") + "13:00 submit maps to lisbon\n13:30 leave ana")
  expect text.contains("14:11  ken (tokyo) starts policy")
}

test "an appeal travels to an office that had no part in the rejection" {
  text =
    trace(one_check + "objection policy by ana\n09:00 submit maps to lisbon\n13:00 appeal maps")
  expect text.contains("13:02  ken (tokyo) starts policy") and text.contains("APPROVED")
}

test "a case isn't sent to a shift that it would arrive too late for" {
  text = trace(one_check.replace("1h", "8h") + "network delay 5h\n04:00 submit maps to lisbon")
  expect text.contains("2 08:00  ana (lisbon) starts") and not text.contains("transfers")
}

const two_checks = one_check + "check ads language en specialty privacy covers ui takes 1h\n"

test "a silent office's case is taken over, and only its unfinished check is done again" {
  expect trace(two_checks + "12:00 submit maps to lisbon\n13:10 silence lisbon\n13:10 leave ana")
    == """
      12:00  build 1 is submitted to lisbon
      12:01  ana (lisbon) starts policy on build 1
      13:01  ana (lisbon) passes policy
      13:01  ana (lisbon) starts ads on build 1
      13:10  ana (lisbon) stops ads: has left
      13:10  lisbon transfers the case to tokyo, which could start ads at day 1 13:11
      13:36  tokyo takes the case from lisbon (silent since day 1 13:06), with 1 opinion and 1h36m of waiting
      13:36  ken (tokyo) starts ads on build 1
      14:36  ken (tokyo) passes ads
      14:37  build 1 is APPROVED, closed by tokyo after 2h37m
      """
}

test "a case that's submitted to a silent office is taken over too" {
  text = trace(one_check + "01:00 silence tokyo\n09:00 submit maps to tokyo")
  expect text.contains("09:01  lisbon takes the case")
    and text.contains("10:02  build 1 is APPROVED")
}

test "an office that's cut off takes nothing, then or when it comes back" {
  minutes_out = each(10, 20, 25, 28, 31, 40, 59)
  text = trace(
    one_check.replace("1h", "4h")
      + "network delay 1m-3m\n09:00 submit maps to lisbon\n10:00 silence tokyo\n10:{minutes_out} restore tokyo"
  )
  expect not text.contains("tokyo")
}

test "the last office standing takes over from all the others" {
  third = "office austin\nreviewer joe speaks en knows privacy\n"
  text = trace(
    third + one_check + "01:00 silence lisbon\n01:00 silence tokyo\n09:00 submit maps to lisbon"
  )
  expect text.contains("APPROVED, closed by austin")
}

// Ana finishes the check at 13:01 in a silent office, and Ken does it again from 12:36 to 13:36.
const split = one_check + "12:00 submit maps to lisbon\n12:10 silence lisbon\n"

test "when two offices both finish a case, there's one decision" {
  expect trace(split + "15:00 restore lisbon") == """
    12:00  build 1 is submitted to lisbon
    12:01  ana (lisbon) starts policy on build 1
    12:36  tokyo takes the case from lisbon (silent since day 1 12:06), with 0 opinions and 36m of waiting
    12:36  ken (tokyo) starts policy on build 1
    13:01  ana (lisbon) passes policy
    13:36  ken (tokyo) passes policy
    13:37  build 1 is APPROVED, closed by tokyo after 1h37m
    15:01  late: policy: pass by ana (lisbon) on build 1, day 1 13:01, reaches the store after the decision
    15:01  late: lisbon asks for a decision, but there already was one
    15:02  late: lisbon hears that the case has moved to tokyo
    """
}

test "a late objection counts if it beats the decision" {
  text = trace(split + "objection policy by ana\n13:30 restore lisbon")
  expect text.contains(
    "13:31  late: policy: objection by ana (lisbon) on build 1, day 1 13:01, reaches the store and still counts"
  )
  expect text.contains("REJECTED") and not text.contains("APPROVED")
}

test "a late pass on an old build approves nothing" {
  text =
    trace(split + "objection policy builds 2\n12:20 build maps changes sdk\n13:10 restore lisbon")
  expect text.contains("reaches the store but was canceled meanwhile")
  expect text.contains("late: lisbon asks for a decision, but the store has build 2")
  expect text.contains("late: lisbon hears of build 2 after")
  expect text.contains("build 2 is REJECTED") and not text.contains("APPROVED")
}

test "a transfer that was overtaken doesn't move the case" {
  third = "office austin\nreviewer joe speaks en knows privacy\n"
  text = trace(
    third + one_check + "09:00 submit maps to lisbon\n09:10 slow lisbon by 3h\n09:10 leave ana"
  )
  expect text.contains(
    "late: the transfer of day 1 09:10 reaches austin, but the move to austin at day 1 09:36 stands"
  )
}

// While Lisbon is cut off, Tokyo takes the case and sends it on. Lisbon then sends it too.
test "a transfer can lose to an earlier one, and the trace says which" {
  third = "office austin\nreviewer joe speaks en knows privacy\n"
  cues = "09:00 submit maps to lisbon\n09:10 silence lisbon\n09:40 leave ana\n10:00 restore lisbon"
  expect trace(third + one_check + cues)
    .lines()
    .has(
      "10:02  late: the transfer of day 1 10:01 reaches austin, but the move to austin at day 1 09:36 stands"
    )
}

test "a transfer that arrives after the decision is late, and adds no waiting" {
  text = trace(split + "12:36 leave ana\n15:00 restore lisbon")
  expect text.contains("13:37  build 1 is APPROVED") and not text.contains("receives it")
  expect text.contains("15:02  late: the transfer of day 1 15:01 reaches tokyo after the decision")
}

test "only the next office on the roster takes over" {
  third = "office austin\nreviewer joe speaks en knows privacy\n"
  text = trace(third + one_check + "01:00 silence lisbon\n13:00 submit maps to lisbon")
  expect text.contains("13:01  tokyo takes the case") and not text.contains("austin")
}

test "a case stays where it is if another office could start no sooner" {
  third = "office austin\nreviewer joe speaks en knows privacy works 08:00-16:00\n"
  text = trace(third + one_check + "06:00 submit maps to {each("lisbon", "austin")}")
  expect text.contains("09:01  build 1 is APPROVED") and not text.contains("transfers")
}

test "a case isn't moved just because its office is busy" {
  other = one_check.replace("maps", "chess") + "12:50 submit chess to lisbon\n"
  text = trace(one_check + other + "13:00 submit maps to lisbon")
  expect text.contains("13:51  ana (lisbon) starts") and not text.contains("transfers")
}

test "an objection that missed an approval counts against the next build, unless that cancels it" {
  late = split + "objection policy by ana builds 1\n15:00 restore lisbon\n"
  expect trace(late).contains("build 1 is APPROVED") and not trace(late).contains("REJECTED")
  expect trace(late + "16:00 build maps changes nothing").contains("build 2 is REJECTED")
  expect trace(late + "16:00 build maps changes sdk").contains("build 2 is APPROVED")
}
