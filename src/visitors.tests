// Someone who has shifts in several offices is still one person.
import ./runs/run { Run }

// Ana works on the case from 09:01 to 10:01.
const offices = """
  office lisbon
    reviewer ana speaks en knows privacy works 08:00-16:00
  office austin
    visitor ana works 16:00-20:00
  app maps
    check policy language en specialty privacy covers sdk takes 1h
  09:00 submit maps to lisbon

  """

const joe = "reviewer joe speaks en knows privacy works 18:00-22:00\n"

fn two_opinions(text: Str) -> Text { text.replace("takes 1h", "takes 1h opinions 2") }

// Returns the lines of the trace that name a reviewer, which are the same with or without --share.
fn work_in(text: Str) -> List<Text> {
  printout = Run(text, is_sharing: each(false, true)).printout()
  printout.lines()
    .filter(line => ["ana", "joe", "nobody"].any(name => line.contains(name)))
    .map(line => Text(line.trim().trim_prefix("day 1 ")))
}

test "a visitor isn't offered the second opinion on their own first" {
  expect work_in(two_opinions(offices)) == [
    "09:01  ana (lisbon) starts policy on build 1",
    "10:01  ana (lisbon) passes policy",
    "policy needs 1 opinion: nobody is qualified and independent",
  ]
}

test "a visitor doesn't hear the appeal of a rejection that they made at home" {
  expect work_in(offices + joe + "objection policy by ana\n12:00 appeal maps") == [
    "09:01  ana (lisbon) starts policy on build 1",
    "10:01  ana (lisbon) objects to policy",
    "policy: objection by ana (lisbon) on build 1, day 1 10:01",
    "12:00  appeal of policy, which can't go to ana",
    "18:00  joe (austin) starts policy on build 1",
    "19:00  joe (austin) passes policy",
    "policy: pass by joe (austin) on build 1, day 1 19:00",
  ]
}

test "a check that someone repeats after a takeover still needs a second person" {
  silence = "09:10 silence lisbon\n17:00 restore lisbon\n"
  expect work_in(two_opinions(offices) + each(silence, "09:10 silence lisbon")).last()
    == "policy needs 1 opinion: nobody is qualified and independent"
  expect work_in(two_opinions(offices) + silence + joe).last_items(3) == [
    "policy: pass by ana (lisbon) on build 1, day 1 10:01",
    "policy: pass by ana (austin) on build 1, day 1 17:00",
    "policy: pass by joe (austin) on build 1, day 1 19:00",
  ]
}

test "one that the office hears of in time is stopped, and needs a second person too" {
  silence = "09:10 silence lisbon\n16:30 restore lisbon\n"
  expect work_in(two_opinions(offices) + silence).last()
    == "policy needs 1 opinion: nobody is qualified and independent"
  lines = work_in(two_opinions(offices) + silence + joe)
  expect lines.count(line => line.contains("ana (austin) stops policy: has already given")) == 1
  expect lines.last_items(3) == [
    "19:00  joe (austin) passes policy",
    "policy: pass by ana (lisbon) on build 1, day 1 10:01",
    "policy: pass by joe (austin) on build 1, day 1 19:00",
  ]
}

test "an opinion that's stuck in a silent office doesn't keep its reviewer from the case elsewhere" {
  expect work_in(offices + "09:10 silence lisbon").last()
    == "policy: pass by ana (austin) on build 1, day 1 17:00"
}
