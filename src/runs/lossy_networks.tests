// Runs that go on for days, because most messages are lost.
import ./run { Run }

test "a takeover that a lossy network holds up for days" {
  scenario = """
    network loss 90% seed 5
    office lisbon
      reviewer ana speaks en knows privacy
    office tokyo
      reviewer ken speaks en knows privacy
    app maps
      check policy language en specialty privacy covers sdk takes 1h
    day 1
      08:00 silence lisbon
      09:00 submit maps to lisbon
    """

  expect Run(scenario).printout() == """
    maps
      day 1 09:00  build 1 is submitted to lisbon
      day 5 02:21  tokyo takes the case from lisbon (silent since day 1 07:41), with 0 opinions and 89h21m of waiting
      day 5 02:21  ken (tokyo) starts policy on build 1
      day 5 03:21  ken (tokyo) passes policy
      day 5 04:21  build 1 is APPROVED, closed by tokyo after 91h21m
                     policy: pass by ken (tokyo) on build 1, day 5 03:21

    app   status    build  decided
    maps  approved  1      day 5 04:21

    """
}

test "a finished case that's closed days later" {
  scenario = """
    network loss 90% seed 6
    office lisbon
      reviewer ana speaks en knows privacy
    office tokyo
      reviewer ken speaks en knows privacy
    app maps
      check policy language en specialty privacy covers sdk takes 1h
    day 1
      09:00 submit maps to lisbon
    day 2
      09:00 silence lisbon
      10:00 build maps changes nothing
    """

  expect Run(scenario).printout() == """
    maps
      day 1 09:00  build 1 is submitted to lisbon
      day 1 09:01  ana (lisbon) starts policy on build 1
      day 1 10:01  ana (lisbon) passes policy
      day 1 10:06  build 1 is APPROVED, closed by lisbon after 1h06m
                     policy: pass by ana (lisbon) on build 1, day 1 10:01
      day 2 10:00  build 2 changes nothing
      day 4 19:11  tokyo takes the case from lisbon (silent since day 2 08:41), with 1 opinion and 82h11m of waiting
      day 4 19:36  build 2 is APPROVED, closed by tokyo after 82h36m
                     policy: pass by ana (lisbon) on build 1, day 1 10:01

    app   status    build  decided
    maps  approved  2      day 4 19:36

    """
}

test "a case that stays open once the possible work is done" {
  scenario = """
    network loss 90% seed 5
    office lisbon
      reviewer ana speaks en knows privacy
    office tokyo
      reviewer ken speaks en knows privacy
    app maps
      check policy language en specialty privacy covers sdk takes 1h
      check terms language ko specialty privacy covers text takes 1h
    day 1
      08:00 silence lisbon
      09:00 submit maps to lisbon
    """

  expect Run(scenario).printout() == """
    maps
      day 1 09:00  build 1 is submitted to lisbon
      day 5 02:21  tokyo takes the case from lisbon (silent since day 1 07:41), with 0 opinions and 89h21m of waiting
      day 5 02:21  ken (tokyo) starts policy on build 1
      day 5 03:21  ken (tokyo) passes policy
      day 5 04:41  late: policy: pass by ken (tokyo) on build 1, day 5 03:21, reaches the store and still counts
      still OPEN at tokyo
        terms needs 1 opinion: nobody is qualified and independent

    app   status  build  decided
    maps  open    1      -

    """
}
