// The whole printout of runs that go on for longer, or that end with an objection outstanding.
import ./runs/run { Run }

test "a takeover that a lossy network holds up for days" {
  scenario = """
    network loss 90% seed 5
    office lisbon
      reviewer ana speaks en knows privacy
    office tokyo
      reviewer ken speaks en knows privacy
    app maps
      check policy language en specialty privacy covers sdk takes 1h
    day 1
      08:00 silence lisbon
      09:00 submit maps to lisbon
    """

  expect Run(scenario).printout() == """
    maps
      day 1 09:00  build 1 is submitted to lisbon
      day 5 02:21  tokyo takes the case from lisbon (silent since day 1 07:41), with 0 opinions and 89h21m of waiting
      day 5 02:21  ken (tokyo) starts policy on build 1
      day 5 03:21  ken (tokyo) passes policy
      day 5 04:21  build 1 is APPROVED, closed by tokyo after 91h21m
                     policy: pass by ken (tokyo) on build 1, day 5 03:21

    app   status    build  decided
    maps  approved  1      day 5 04:21

    """
}

test "a finished case that's closed days later" {
  scenario = """
    network loss 90% seed 6
    office lisbon
      reviewer ana speaks en knows privacy
    office tokyo
      reviewer ken speaks en knows privacy
    app maps
      check policy language en specialty privacy covers sdk takes 1h
    day 1
      09:00 submit maps to lisbon
    day 2
      09:00 silence lisbon
      10:00 build maps changes nothing
    """

  expect Run(scenario).printout() == """
    maps
      day 1 09:00  build 1 is submitted to lisbon
      day 1 09:01  ana (lisbon) starts policy on build 1
      day 1 10:01  ana (lisbon) passes policy
      day 1 10:06  build 1 is APPROVED, closed by lisbon after 1h06m
                     policy: pass by ana (lisbon) on build 1, day 1 10:01
      day 2 10:00  build 2 changes nothing
      day 4 19:11  tokyo takes the case from lisbon (silent since day 2 08:41), with 1 opinion and 82h11m of waiting
      day 4 19:36  build 2 is APPROVED, closed by tokyo after 82h36m
                     policy: pass by ana (lisbon) on build 1, day 1 10:01

    app   status    build  decided
    maps  approved  2      day 4 19:36

    """
}

test "a case that stays open once the possible work is done" {
  scenario = """
    network loss 90% seed 5
    office lisbon
      reviewer ana speaks en knows privacy
    office tokyo
      reviewer ken speaks en knows privacy
    app maps
      check policy language en specialty privacy covers sdk takes 1h
      check terms language ko specialty privacy covers text takes 1h
    day 1
      08:00 silence lisbon
      09:00 submit maps to lisbon
    """

  expect Run(scenario).printout() == """
    maps
      day 1 09:00  build 1 is submitted to lisbon
      day 5 02:21  tokyo takes the case from lisbon (silent since day 1 07:41), with 0 opinions and 89h21m of waiting
      day 5 02:21  ken (tokyo) starts policy on build 1
      day 5 03:21  ken (tokyo) passes policy
      day 5 04:41  late: policy: pass by ken (tokyo) on build 1, day 5 03:21, reaches the store and still counts
      still OPEN at tokyo
        terms needs 1 opinion: nobody is qualified and independent

    app   status  build  decided
    maps  open    1      -

    """
}

test "an objection that's stuck in a silent office" {
  scenario = """
    office lisbon
      reviewer ana speaks en knows privacy
    office tokyo
      reviewer ken speaks en knows privacy
    app maps
      check policy language en specialty privacy covers sdk takes 1h
      objection policy by ana
    day 1
      09:00 submit maps to lisbon
      09:10 silence lisbon
    """

  expect Run(scenario).printout() == """
    maps
      day 1 09:00  build 1 is submitted to lisbon
      day 1 09:01  ana (lisbon) starts policy on build 1
      day 1 09:36  tokyo takes the case from lisbon (silent since day 1 09:06), with 0 opinions and 36m of waiting
      day 1 09:36  ken (tokyo) starts policy on build 1
      day 1 10:01  ana (lisbon) objects to policy
      day 1 10:36  ken (tokyo) passes policy
      day 1 10:37  build 1 is APPROVED, closed by tokyo after 1h37m
                     policy: pass by ken (tokyo) on build 1, day 1 10:36
      approved, but DISPUTED
        policy: objection by ana (lisbon) on build 1, day 1 10:01

    app   status    build  decided
    maps  disputed  1      day 1 10:37

    """
}

test "two objections that reach the store after the approval" {
  scenario = """
    office lisbon
      reviewer ana speaks en knows privacy
      reviewer rui speaks en knows payments
    office tokyo
      reviewer ken speaks en knows privacy,payments
    app maps
      check policy language en specialty privacy covers sdk takes 1h
      check billing language en specialty payments covers checkout takes 20m
      objection policy by ana
      objection billing by rui
    day 1
      09:00 submit maps to lisbon
      09:10 silence lisbon
      15:00 restore lisbon
    """

  expect Run(scenario).printout() == """
    maps
      day 1 09:00  build 1 is submitted to lisbon
      day 1 09:01  ana (lisbon) starts policy on build 1
      day 1 09:01  rui (lisbon) starts billing on build 1
      day 1 09:21  rui (lisbon) objects to billing
      day 1 09:36  tokyo takes the case from lisbon (silent since day 1 09:06), with 0 opinions and 36m of waiting
      day 1 09:36  ken (tokyo) starts policy on build 1
      day 1 10:01  ana (lisbon) objects to policy
      day 1 10:36  ken (tokyo) passes policy
      day 1 10:36  ken (tokyo) starts billing on build 1
      day 1 10:56  ken (tokyo) passes billing
      day 1 10:57  build 1 is APPROVED, closed by tokyo after 1h57m
                     policy: pass by ken (tokyo) on build 1, day 1 10:36
                     billing: pass by ken (tokyo) on build 1, day 1 10:56
      day 1 15:01  late: billing: objection by rui (lisbon) on build 1, day 1 09:21, reaches the store after the decision
      day 1 15:01  late: policy: objection by ana (lisbon) on build 1, day 1 10:01, reaches the store after the decision
      day 1 15:01  late: lisbon asks for a decision, but there already was one
      day 1 15:02  late: lisbon hears that the case has moved to tokyo
      approved, but DISPUTED
        policy: objection by ana (lisbon) on build 1, day 1 10:01
        billing: objection by rui (lisbon) on build 1, day 1 09:21

    app   status    build  decided
    maps  disputed  1      day 1 10:57

    """
}

test "a build that cancels one of two objections" {
  scenario = """
    office lisbon
      reviewer ana speaks en knows privacy
      reviewer rui speaks en knows payments
    office tokyo
      reviewer ken speaks en knows privacy,payments
    app maps
      check policy language en specialty privacy covers sdk takes 1h
      check billing language en specialty payments covers checkout takes 20m
      objection policy by ana
      objection billing by rui
    day 1
      09:00 submit maps to lisbon
      09:10 silence lisbon
      13:00 build maps changes sdk
    """

  expect Run(scenario).printout() == """
    maps
      day 1 09:00  build 1 is submitted to lisbon
      day 1 09:01  ana (lisbon) starts policy on build 1
      day 1 09:01  rui (lisbon) starts billing on build 1
      day 1 09:21  rui (lisbon) objects to billing
      day 1 09:36  tokyo takes the case from lisbon (silent since day 1 09:06), with 0 opinions and 36m of waiting
      day 1 09:36  ken (tokyo) starts policy on build 1
      day 1 10:01  ana (lisbon) objects to policy
      day 1 10:36  ken (tokyo) passes policy
      day 1 10:36  ken (tokyo) starts billing on build 1
      day 1 10:56  ken (tokyo) passes billing
      day 1 10:57  build 1 is APPROVED, closed by tokyo after 1h57m
                     policy: pass by ken (tokyo) on build 1, day 1 10:36
                     billing: pass by ken (tokyo) on build 1, day 1 10:56
      day 1 13:00  build 2 changes sdk, which cancels policy
      day 1 13:01  tokyo hears of build 2
      day 1 13:01  ken (tokyo) starts policy on build 2
      day 1 14:01  ken (tokyo) passes policy
      day 1 14:02  build 2 is APPROVED, closed by tokyo after 5h02m
                     policy: pass by ken (tokyo) on build 2, day 1 14:01
                     billing: pass by ken (tokyo) on build 1, day 1 10:56
      approved, but DISPUTED
        billing: objection by rui (lisbon) on build 1, day 1 09:21

    app   status    build  decided
    maps  disputed  2      day 1 14:02

    """
}

test "an objection that an appeal has set aside" {
  scenario = """
    office lisbon
      reviewer ana speaks en knows privacy
    office tokyo
      reviewer ken speaks en knows privacy
      reviewer yui speaks en knows privacy
    app maps
      check policy language en specialty privacy covers sdk takes 1h
      objection policy by ana,ken
    day 1
      09:00 submit maps to lisbon
      09:10 silence lisbon
      12:00 appeal maps
      15:00 restore lisbon
    """

  expect Run(scenario).printout() == """
    maps
      day 1 09:00  build 1 is submitted to lisbon
      day 1 09:01  ana (lisbon) starts policy on build 1
      day 1 09:36  tokyo takes the case from lisbon (silent since day 1 09:06), with 0 opinions and 36m of waiting
      day 1 09:36  ken (tokyo) starts policy on build 1
      day 1 10:01  ana (lisbon) objects to policy
      day 1 10:36  ken (tokyo) objects to policy
      day 1 10:37  build 1 is REJECTED, closed by tokyo after 1h37m
                     policy: objection by ken (tokyo) on build 1, day 1 10:36
      day 1 12:00  appeal of policy, which can't go to ken
      day 1 12:01  yui (tokyo) starts policy on build 1
      day 1 13:01  yui (tokyo) passes policy
      day 1 13:02  build 1 is APPROVED, closed by tokyo after 4h02m
                     policy: pass by yui (tokyo) on build 1, day 1 13:01
      day 1 15:01  late: policy: objection by ana (lisbon) on build 1, day 1 10:01, reaches the store but was canceled meanwhile
      day 1 15:01  late: lisbon asks for a decision, but there already was one
      day 1 15:02  late: lisbon hears that the case has moved to tokyo

    app   status    build  decided
    maps  approved  1      day 1 13:02

    """
}
