// What a new build or an appeal does to a case.
import ./run { Run }

test "a build stops only the check that it cancels, and an open or approved case can't be appealed" {
  scenario = """
    network seed 12
    office lisbon
      reviewer ana speaks en knows privacy
      reviewer rui speaks en knows content
    app maps
      check policy language en specialty privacy covers sdk takes 2h
      check listing language en specialty content covers text takes 2h
    day 1
      09:00 submit maps to lisbon
      09:30 appeal maps
      10:00 build maps changes sdk
      13:00 appeal maps
    """

  expect Run(scenario).printout() == """
    maps
      day 1 09:00  build 1 is submitted to lisbon
      day 1 09:01  ana (lisbon) starts policy on build 1
      day 1 09:01  rui (lisbon) starts listing on build 1
      day 1 09:30  an appeal is refused, since no rejection stands
      day 1 10:00  build 2 changes sdk
      day 1 10:01  lisbon hears of build 2
      day 1 10:01  ana (lisbon) stops policy: a new build or an appeal canceled it
      day 1 10:01  ana (lisbon) starts policy on build 2
      day 1 11:01  rui (lisbon) passes listing
      day 1 12:01  ana (lisbon) passes policy
      day 1 12:02  build 2 is APPROVED, closed by lisbon after 3h02m
                     policy: pass by ana (lisbon) on build 2, day 1 12:01
                     listing: pass by rui (lisbon) on build 1, day 1 11:01
      day 1 13:00  an appeal is refused, since no rejection stands

    app   status    build  decided
    maps  approved  2      day 1 12:02

    """
}

test "a second appeal names only the people behind the latest rejection, but all stay barred" {
  scenario = """
    office lisbon
      reviewer ana speaks en knows privacy
      reviewer bob speaks en knows privacy
      reviewer eva speaks en knows privacy
    app maps
      check policy language en specialty privacy covers sdk takes 1h
      objection policy by ana,bob
    day 1
      09:00 submit maps to lisbon
      11:00 appeal maps
      13:00 appeal maps
    """

  expect Run(scenario).printout_with_totals() == """
    maps
      day 1 09:00  build 1 is submitted to lisbon
      day 1 09:01  ana (lisbon) starts policy on build 1
      day 1 10:01  ana (lisbon) objects to policy
      day 1 10:02  build 1 is REJECTED, closed by lisbon after 1h02m
                     policy: objection by ana (lisbon) on build 1, day 1 10:01
      day 1 11:00  appeal of policy, which can't go to ana
      day 1 11:01  bob (lisbon) starts policy on build 1
      day 1 12:01  bob (lisbon) objects to policy
      day 1 12:02  build 1 is REJECTED, closed by lisbon after 3h02m
                     policy: objection by bob (lisbon) on build 1, day 1 12:01
      day 1 13:00  appeal of policy, which can't go to bob
      day 1 13:01  eva (lisbon) starts policy on build 1
      day 1 14:01  eva (lisbon) passes policy
      day 1 14:02  build 1 is APPROVED, closed by lisbon after 5h02m
                     policy: pass by eva (lisbon) on build 1, day 1 14:01

    app   status    build  decided
    maps  approved  1      day 1 14:02

    office  opinions  transfers
    lisbon  3         0
    first decisions: 1, median wait 1h02m, longest 1h02m

    """
}
