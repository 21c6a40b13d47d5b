// Which office takes over a silent office's cases, and when.
import ./two_offices { one_check, trace }

const two_checks = one_check + "check ads language en specialty privacy covers ui takes 1h\n"

test "a silent office's case is taken over, and only its unfinished check is done again" {
  expect trace(two_checks + "12:00 submit maps to lisbon\n13:10 silence lisbon\n13:10 leave ana")
    == """
      12:00  build 1 is submitted to lisbon
      12:01  ana (lisbon) starts policy on build 1
      13:01  ana (lisbon) passes policy
      13:01  ana (lisbon) starts ads on build 1
      13:10  ana (lisbon) stops ads: has left
      13:10  lisbon transfers the case to tokyo, which could start ads at day 1 13:11
      13:36  tokyo takes the case from lisbon (silent since day 1 13:06), with 1 opinion and 1h36m of waiting
      13:36  ken (tokyo) starts ads on build 1
      14:36  ken (tokyo) passes ads
      14:37  build 1 is APPROVED, closed by tokyo after 2h37m
      """
}

test "a case that's submitted to a silent office is taken over too" {
  text = trace(one_check + "01:00 silence tokyo\n09:00 submit maps to tokyo")
  expect text.contains("09:01  lisbon takes the case")
    and text.contains("10:02  build 1 is APPROVED")
}

test "an office that's cut off takes nothing, then or when it comes back" {
  minutes_out = each(10, 20, 25, 28, 31, 40, 59)
  text = trace(
    one_check.replace("1h", "4h")
      + "network delay 1m-3m\n09:00 submit maps to lisbon\n10:00 silence tokyo\n10:{minutes_out} restore tokyo"
  )
  expect not text.contains("tokyo")
}

test "the last office standing takes over from all the others" {
  third = "office austin\nreviewer joe speaks en knows privacy\n"
  text = trace(
    third + one_check + "01:00 silence lisbon\n01:00 silence tokyo\n09:00 submit maps to lisbon"
  )
  expect text.contains("APPROVED, closed by austin")
}

test "only the next office on the roster takes over" {
  third = "office austin\nreviewer joe speaks en knows privacy\n"
  text = trace(third + one_check + "01:00 silence lisbon\n13:00 submit maps to lisbon")
  expect text.contains("13:01  tokyo takes the case") and not text.contains("austin")
}
