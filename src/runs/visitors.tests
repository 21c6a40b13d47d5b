// Someone who has shifts in several offices works in each, and is still one person.
import ./run { Run }

test "a case follows its reviewer to their evening shift, and is counted there" {
  scenario = """
    network delay 1m-1m
    office lisbon
      reviewer ana speaks pt,en knows privacy works 08:00-16:00
    office austin
      reviewer joe speaks en knows privacy works 14:00-22:00
      visitor ana works 17:00-21:00
    app maps
      check policy language pt specialty privacy covers sdk takes 1h
    app chess
      check policy language pt specialty privacy covers sdk takes 1h
    day 1
      09:00 submit maps to lisbon
      15:30 submit chess to lisbon
    """

  expect Run(scenario).printout_with_totals() == """
    maps
      day 1 09:00  build 1 is submitted to lisbon
      day 1 09:01  ana (lisbon) starts policy on build 1
      day 1 10:01  ana (lisbon) passes policy
      day 1 10:02  build 1 is APPROVED, closed by lisbon after 1h02m
                     policy: pass by ana (lisbon) on build 1, day 1 10:01

    chess
      day 1 15:30  build 1 is submitted to lisbon
      day 1 15:31  lisbon transfers the case to austin, which could start policy at day 1 17:00
      day 1 15:32  austin receives it, with 0 opinions and 2m of waiting
      day 1 17:00  ana (austin) starts policy on build 1
      day 1 18:00  ana (austin) passes policy
      day 1 18:01  build 1 is APPROVED, closed by austin after 2h31m
                     policy: pass by ana (austin) on build 1, day 1 18:00

    app    status    build  decided
    maps   approved  1      day 1 10:02
    chess  approved  1      day 1 18:01

    office  opinions  transfers
    lisbon  1         1
    austin  1         0
    first decisions: 2, median wait 1h02m, longest 2h31m

    """
}

test "a check has to fit in one shift, even if the next begins at once" {
  scenario = """
    network delay 1m-1m
    office lisbon
      reviewer ana speaks pt,en knows privacy works 08:00-16:00
    office austin
      visitor ana works 16:00-20:00
      reviewer joe speaks en knows privacy works 16:00-22:00
    office tokyo
      visitor ana works 23:00-02:00
    app maps
      check policy language pt specialty privacy covers sdk takes 2h
    app chess
      check policy language en specialty privacy covers sdk takes 30m
    app ledger
      check policy language pt specialty privacy covers sdk takes 3h
    day 1
      15:00 submit maps to lisbon
      18:30 submit chess to austin
      19:00 submit ledger to austin
    """

  expect Run(scenario).printout() == """
    maps
      day 1 15:00  build 1 is submitted to lisbon
      day 1 15:01  lisbon transfers the case to austin, which could start policy at day 1 16:00
      day 1 15:02  austin receives it, with 0 opinions and 2m of waiting
      day 1 16:00  ana (austin) starts policy on build 1
      day 1 18:00  ana (austin) passes policy
      day 1 18:01  build 1 is APPROVED, closed by austin after 3h01m
                     policy: pass by ana (austin) on build 1, day 1 18:00

    chess
      day 1 18:30  build 1 is submitted to austin
      day 1 18:31  ana (austin) starts policy on build 1
      day 1 19:01  ana (austin) passes policy
      day 1 19:02  build 1 is APPROVED, closed by austin after 32m
                     policy: pass by ana (austin) on build 1, day 1 19:01

    ledger
      day 1 19:00  build 1 is submitted to austin
      day 1 19:01  austin transfers the case to tokyo, which could start policy at day 1 23:00
      day 1 19:02  tokyo receives it, with 0 opinions and 2m of waiting
      day 1 23:00  ana (tokyo) starts policy on build 1
      day 2 02:00  ana (tokyo) passes policy
      day 2 02:01  build 1 is APPROVED, closed by tokyo after 7h01m
                     policy: pass by ana (tokyo) on build 1, day 2 02:00

    app     status    build  decided
    maps    approved  1      day 1 18:01
    chess   approved  1      day 1 19:02
    ledger  approved  1      day 2 02:01

    """
}

test "leaving and objecting apply everywhere, but an office learns of another only by heartbeats" {
  scenario = """
    network delay 1m-1m
    office lisbon
      reviewer ana speaks pt knows privacy works 08:00-16:00
    office austin
      visitor ana works 17:00-21:00
    app maps
      check policy language pt specialty privacy covers sdk takes 1h
      objection policy by ana
    day 1
      17:10 submit maps to austin
      17:30 leave ana
    day 2
      18:00 return ana
    """

  expect Run(scenario).printout() == """
    maps
      day 1 17:10  build 1 is submitted to austin
      day 1 17:11  ana (austin) starts policy on build 1
      day 1 17:30  ana (austin) stops policy: has left
      day 1 17:30  austin transfers the case to lisbon, which could start policy at day 2 08:00
      day 1 17:31  lisbon receives it, with 0 opinions and 21m of waiting
      day 2 18:01  lisbon transfers the case to austin, which could start policy at day 2 18:02
      day 2 18:02  austin receives it, with 0 opinions and 24h52m of waiting
      day 2 18:02  ana (austin) starts policy on build 1
      day 2 19:02  ana (austin) objects to policy
      day 2 19:03  build 1 is REJECTED, closed by austin after 25h53m
                     policy: objection by ana (austin) on build 1, day 2 19:02

    app   status    build  decided
    maps  rejected  1      day 2 19:03

    """
}

test "a case is shared with a visitor as their shift begins" {
  scenario = """
    network delay 2m-2m
    office lisbon
      reviewer ana speaks en knows privacy works 08:00-12:00
      reviewer rui speaks en knows privacy works 08:00-18:00
    office austin
      visitor ana works 13:00-17:00
    app maps
      check policy language en specialty privacy covers sdk takes 2h
    app chess
      check policy language en specialty privacy covers sdk takes 2h
    app ledger
      check policy language en specialty privacy covers sdk takes 2h
    day 1
      12:30 submit maps to lisbon
      12:31 submit chess to lisbon
      12:32 submit ledger to lisbon
    """

  expect Run(scenario, is_sharing: true).printout_with_totals() == """
    maps
      day 1 12:30  build 1 is submitted to lisbon
      day 1 12:32  rui (lisbon) starts policy on build 1
      day 1 14:32  rui (lisbon) passes policy
      day 1 14:34  build 1 is APPROVED, closed by lisbon after 2h04m
                     policy: pass by rui (lisbon) on build 1, day 1 14:32

    chess
      day 1 12:31  build 1 is submitted to lisbon
      day 1 12:58  lisbon transfers the case to austin, which could start policy at day 1 13:00
      day 1 13:00  austin receives it, with 0 opinions and 29m of waiting
      day 1 13:00  ana (austin) starts policy on build 1
      day 1 15:00  ana (austin) passes policy
      day 1 15:02  build 1 is APPROVED, closed by austin after 2h31m
                     policy: pass by ana (austin) on build 1, day 1 15:00

    ledger
      day 1 12:32  build 1 is submitted to lisbon
      day 1 14:32  rui (lisbon) starts policy on build 1
      day 1 16:32  rui (lisbon) passes policy
      day 1 16:34  build 1 is APPROVED, closed by lisbon after 4h02m
                     policy: pass by rui (lisbon) on build 1, day 1 16:32

    app     status    build  decided
    maps    approved  1      day 1 14:34
    chess   approved  1      day 1 15:02
    ledger  approved  1      day 1 16:34

    office  opinions  transfers
    lisbon  2         1
    austin  1         0
    first decisions: 3, median wait 2h31m, longest 4h02m

    """
}

// Austin gives Ana the appeal before it hears of her objection in Lisbon.
const appeal_after_takeover = """
  office lisbon
    reviewer ana speaks en knows x works 08:00-11:00
  office austin
    visitor ana works 12:00-16:00
    reviewer bob speaks en knows x works 09:00-12:00
  app maps
    check c language en specialty x covers p takes 2h
    objection c by ana,bob
  08:00 submit maps to lisbon
  08:05 silence lisbon
  12:00 appeal maps
  12:05 restore lisbon

  """

const until_ana_stops = """
  maps
    day 1 08:00  build 1 is submitted to lisbon
    day 1 08:01  ana (lisbon) starts c on build 1
    day 1 08:36  austin takes the case from lisbon (silent since day 1 08:03), with 0 opinions and 36m of waiting
    day 1 09:00  bob (austin) starts c on build 1
    day 1 10:01  ana (lisbon) objects to c
    day 1 11:00  bob (austin) objects to c
    day 1 11:01  build 1 is REJECTED, closed by austin after 3h01m
                   c: objection by bob (austin) on build 1, day 1 11:00
    day 1 12:00  appeal of c, which can't go to bob
    day 1 12:01  ana (austin) starts c on build 1
    day 1 12:06  late: c: objection by ana (lisbon) on build 1, day 1 10:01, reaches the store but was canceled meanwhile
    day 1 12:06  late: lisbon asks for a decision, but there already was one
    day 1 12:07  late: lisbon hears that the case has moved to austin
    day 1 12:07  ana (austin) stops c: has already given an opinion on it

  """

test "a visitor gives up an appeal once the office hears of their own objection" {
  eva = "reviewer eva speaks en knows x works 12:00-16:00\n"
  expect Run(appeal_after_takeover + eva, is_sharing: each(false, true)).printout()
    == until_ana_stops + """
          day 1 12:07  eva (austin) starts c on build 1
          day 1 14:07  eva (austin) passes c
          day 1 14:08  build 1 is APPROVED, closed by austin after 6h08m
                         c: pass by eva (austin) on build 1, day 1 14:07

        app   status    build  decided
        maps  approved  1      day 1 14:08

        """
}

test "they give it up even if nobody else can hear it" {
  expect Run(appeal_after_takeover, is_sharing: each(false, true)).printout()
    == until_ana_stops + """
        still OPEN at austin
          c needs 1 opinion: nobody is qualified and independent

      app   status  build  decided
      maps  open    1      -

      """
}

// Austin gives Ana the check before it hears of her pass in Lisbon.
const repeat_after_takeover = """
  office lisbon
    reviewer ana speaks en knows x works 08:00-11:00
  office austin
    visitor ana works 12:00-16:00
    reviewer bob speaks en knows x works 13:00-15:00
  app maps
    check c language en specialty x covers p takes 2h opinions 2
  08:00 submit maps to lisbon
  08:05 silence lisbon
  12:05 restore lisbon
  """

test "a visitor's repeat doesn't keep the second reviewer idle" {
  expect Run(repeat_after_takeover).printout() == """
    maps
      day 1 08:00  build 1 is submitted to lisbon
      day 1 08:01  ana (lisbon) starts c on build 1
      day 1 08:36  austin takes the case from lisbon (silent since day 1 08:03), with 0 opinions and 36m of waiting
      day 1 10:01  ana (lisbon) passes c
      day 1 12:00  ana (austin) starts c on build 1
      day 1 12:06  lisbon transfers the case to austin, which could start c at day 1 13:00
      day 1 12:07  late: c: pass by ana (lisbon) on build 1, day 1 10:01, reaches the store and still counts
      day 1 12:07  austin receives it, with 1 opinion and 4h07m of waiting
      day 1 12:07  ana (austin) stops c: has already given an opinion on it
      day 1 13:00  bob (austin) starts c on build 1
      day 1 15:00  bob (austin) passes c
      day 1 15:01  build 1 is APPROVED, closed by austin after 7h01m
                     c: pass by ana (lisbon) on build 1, day 1 10:01
                     c: pass by bob (austin) on build 1, day 1 15:00

    app   status    build  decided
    maps  approved  1      day 1 15:01

    """
}

test "nor does it when work is shared, and it isn't counted as an opinion" {
  expect Run(repeat_after_takeover, is_sharing: true).printout_with_totals() == """
    maps
      day 1 08:00  build 1 is submitted to lisbon
      day 1 08:01  ana (lisbon) starts c on build 1
      day 1 08:36  austin takes the case from lisbon (silent since day 1 08:03), with 0 opinions and 36m of waiting
      day 1 10:01  ana (lisbon) passes c
      day 1 12:00  ana (austin) starts c on build 1
      day 1 12:11  late: c: pass by ana (lisbon) on build 1, day 1 10:01, reaches the store and still counts
      day 1 12:11  late: lisbon hears that the case has moved to austin
      day 1 12:11  ana (austin) stops c: has already given an opinion on it
      day 1 13:00  bob (austin) starts c on build 1
      day 1 15:00  bob (austin) passes c
      day 1 15:01  build 1 is APPROVED, closed by austin after 7h01m
                     c: pass by ana (lisbon) on build 1, day 1 10:01
                     c: pass by bob (austin) on build 1, day 1 15:00

    app   status    build  decided
    maps  approved  1      day 1 15:01

    office  opinions  transfers
    lisbon  1         0
    austin  1         0
    first decisions: 1, median wait 7h01m, longest 7h01m

    """
}

// Ana works on the case from 09:01 to 10:01.
const offices = """
  office lisbon
    reviewer ana speaks en knows privacy works 08:00-16:00
  office austin
    visitor ana works 16:00-20:00
  app maps
    check policy language en specialty privacy covers sdk takes 1h
  09:00 submit maps to lisbon

  """

const joe = "reviewer joe speaks en knows privacy works 18:00-22:00\n"

fn two_opinions(text: Str) -> Text { text.replace("takes 1h", "takes 1h opinions 2") }

// Returns the lines of the trace that name a reviewer, which are the same with or without --share.
fn work_in(text: Str) -> List<Text> {
  printout = Run(text, is_sharing: each(false, true)).printout()
  printout.lines()
    .filter(line => ["ana", "joe", "nobody"].any(name => line.contains(name)))
    .map(line => Text(line.trim().trim_prefix("day 1 ")))
}

test "a visitor isn't offered the second opinion on their own first" {
  expect work_in(two_opinions(offices)) == [
    "09:01  ana (lisbon) starts policy on build 1",
    "10:01  ana (lisbon) passes policy",
    "policy needs 1 opinion: nobody is qualified and independent",
  ]
}

test "a visitor doesn't hear the appeal of a rejection that they made at home" {
  expect work_in(offices + joe + "objection policy by ana\n12:00 appeal maps") == [
    "09:01  ana (lisbon) starts policy on build 1",
    "10:01  ana (lisbon) objects to policy",
    "policy: objection by ana (lisbon) on build 1, day 1 10:01",
    "12:00  appeal of policy, which can't go to ana",
    "18:00  joe (austin) starts policy on build 1",
    "19:00  joe (austin) passes policy",
    "policy: pass by joe (austin) on build 1, day 1 19:00",
  ]
}

test "a check that someone repeats after a takeover still needs a second person" {
  silence = "09:10 silence lisbon\n17:00 restore lisbon\n"
  expect work_in(two_opinions(offices) + each(silence, "09:10 silence lisbon")).last()
    == "policy needs 1 opinion: nobody is qualified and independent"
  expect work_in(two_opinions(offices) + silence + joe).last_items(3) == [
    "policy: pass by ana (lisbon) on build 1, day 1 10:01",
    "policy: pass by ana (austin) on build 1, day 1 17:00",
    "policy: pass by joe (austin) on build 1, day 1 19:00",
  ]
}

test "one that the office hears of in time is stopped, and needs a second person too" {
  silence = "09:10 silence lisbon\n16:30 restore lisbon\n"
  expect work_in(two_opinions(offices) + silence).last()
    == "policy needs 1 opinion: nobody is qualified and independent"
  lines = work_in(two_opinions(offices) + silence + joe)
  expect lines.count(line => line.contains("ana (austin) stops policy: has already given")) == 1
  expect lines.last_items(3) == [
    "19:00  joe (austin) passes policy",
    "policy: pass by ana (lisbon) on build 1, day 1 10:01",
    "policy: pass by joe (austin) on build 1, day 1 19:00",
  ]
}

test "an opinion that's stuck in a silent office doesn't keep its reviewer from the case elsewhere" {
  expect work_in(offices + "09:10 silence lisbon").last()
    == "policy: pass by ana (austin) on build 1, day 1 17:00"
}
