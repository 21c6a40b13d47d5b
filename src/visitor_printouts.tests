// The whole printout of runs in which someone has shifts in several offices.
import ./case_file { AppId }
import ./parse { parse }
import ./report { report }
import ./scenario { Scenario }
import ./simulation
import ./totals { totals }

fn printout(text: Str, is_sharing: Bool = false, with_totals: Bool = false) -> Text {
  scenario = Scenario { ..parse(text), is_sharing }
  outcome = simulation.run(scenario)
  traces = report(scenario, outcome, List.filled_by(scenario.apps.size, at => AppId(at)))
  if with_totals { "{traces}\n{totals(scenario.roster, outcome)}" } else { traces }
}

test "a case follows its reviewer to their evening shift, and is counted there" {
  scenario = """
    network delay 1m-1m
    office lisbon
      reviewer ana speaks pt,en knows privacy works 08:00-16:00
    office austin
      reviewer joe speaks en knows privacy works 14:00-22:00
      visitor ana works 17:00-21:00
    app maps
      check policy language pt specialty privacy covers sdk takes 1h
    app chess
      check policy language pt specialty privacy covers sdk takes 1h
    day 1
      09:00 submit maps to lisbon
      15:30 submit chess to lisbon
    """

  expect printout(scenario, with_totals: true) == """
    maps
      day 1 09:00  build 1 is submitted to lisbon
      day 1 09:01  ana (lisbon) starts policy on build 1
      day 1 10:01  ana (lisbon) passes policy
      day 1 10:02  build 1 is APPROVED, closed by lisbon after 1h02m
                     policy: pass by ana (lisbon) on build 1, day 1 10:01

    chess
      day 1 15:30  build 1 is submitted to lisbon
      day 1 15:31  lisbon transfers the case to austin, which could start policy at day 1 17:00
      day 1 15:32  austin receives it, with 0 opinions and 2m of waiting
      day 1 17:00  ana (austin) starts policy on build 1
      day 1 18:00  ana (austin) passes policy
      day 1 18:01  build 1 is APPROVED, closed by austin after 2h31m
                     policy: pass by ana (austin) on build 1, day 1 18:00

    app    status    build  decided
    maps   approved  1      day 1 10:02
    chess  approved  1      day 1 18:01

    office  opinions  transfers
    lisbon  1         1
    austin  1         0
    first decisions: 2, median wait 1h02m, longest 2h31m

    """
}

test "a check has to fit in one shift, even if the next begins at once" {
  scenario = """
    network delay 1m-1m
    office lisbon
      reviewer ana speaks pt,en knows privacy works 08:00-16:00
    office austin
      visitor ana works 16:00-20:00
      reviewer joe speaks en knows privacy works 16:00-22:00
    office tokyo
      visitor ana works 23:00-02:00
    app maps
      check policy language pt specialty privacy covers sdk takes 2h
    app chess
      check policy language en specialty privacy covers sdk takes 30m
    app ledger
      check policy language pt specialty privacy covers sdk takes 3h
    day 1
      15:00 submit maps to lisbon
      18:30 submit chess to austin
      19:00 submit ledger to austin
    """

  expect printout(scenario) == """
    maps
      day 1 15:00  build 1 is submitted to lisbon
      day 1 15:01  lisbon transfers the case to austin, which could start policy at day 1 16:00
      day 1 15:02  austin receives it, with 0 opinions and 2m of waiting
      day 1 16:00  ana (austin) starts policy on build 1
      day 1 18:00  ana (austin) passes policy
      day 1 18:01  build 1 is APPROVED, closed by austin after 3h01m
                     policy: pass by ana (austin) on build 1, day 1 18:00

    chess
      day 1 18:30  build 1 is submitted to austin
      day 1 18:31  ana (austin) starts policy on build 1
      day 1 19:01  ana (austin) passes policy
      day 1 19:02  build 1 is APPROVED, closed by austin after 32m
                     policy: pass by ana (austin) on build 1, day 1 19:01

    ledger
      day 1 19:00  build 1 is submitted to austin
      day 1 19:01  austin transfers the case to tokyo, which could start policy at day 1 23:00
      day 1 19:02  tokyo receives it, with 0 opinions and 2m of waiting
      day 1 23:00  ana (tokyo) starts policy on build 1
      day 2 02:00  ana (tokyo) passes policy
      day 2 02:01  build 1 is APPROVED, closed by tokyo after 7h01m
                     policy: pass by ana (tokyo) on build 1, day 2 02:00

    app     status    build  decided
    maps    approved  1      day 1 18:01
    chess   approved  1      day 1 19:02
    ledger  approved  1      day 2 02:01

    """
}

test "leaving and objecting apply everywhere, but an office learns of another only by heartbeats" {
  scenario = """
    network delay 1m-1m
    office lisbon
      reviewer ana speaks pt knows privacy works 08:00-16:00
    office austin
      visitor ana works 17:00-21:00
    app maps
      check policy language pt specialty privacy covers sdk takes 1h
      objection policy by ana
    day 1
      17:10 submit maps to austin
      17:30 leave ana
    day 2
      18:00 return ana
    """

  expect printout(scenario) == """
    maps
      day 1 17:10  build 1 is submitted to austin
      day 1 17:11  ana (austin) starts policy on build 1
      day 1 17:30  ana (austin) stops policy: has left
      day 1 17:30  austin transfers the case to lisbon, which could start policy at day 2 08:00
      day 1 17:31  lisbon receives it, with 0 opinions and 21m of waiting
      day 2 18:01  lisbon transfers the case to austin, which could start policy at day 2 18:02
      day 2 18:02  austin receives it, with 0 opinions and 24h52m of waiting
      day 2 18:02  ana (austin) starts policy on build 1
      day 2 19:02  ana (austin) objects to policy
      day 2 19:03  build 1 is REJECTED, closed by austin after 25h53m
                     policy: objection by ana (austin) on build 1, day 2 19:02

    app   status    build  decided
    maps  rejected  1      day 2 19:03

    """
}

test "a case is shared with a visitor as their shift begins" {
  scenario = """
    network delay 2m-2m
    office lisbon
      reviewer ana speaks en knows privacy works 08:00-12:00
      reviewer rui speaks en knows privacy works 08:00-18:00
    office austin
      visitor ana works 13:00-17:00
    app maps
      check policy language en specialty privacy covers sdk takes 2h
    app chess
      check policy language en specialty privacy covers sdk takes 2h
    app ledger
      check policy language en specialty privacy covers sdk takes 2h
    day 1
      12:30 submit maps to lisbon
      12:31 submit chess to lisbon
      12:32 submit ledger to lisbon
    """

  expect printout(scenario, is_sharing: true, with_totals: true) == """
    maps
      day 1 12:30  build 1 is submitted to lisbon
      day 1 12:32  rui (lisbon) starts policy on build 1
      day 1 14:32  rui (lisbon) passes policy
      day 1 14:34  build 1 is APPROVED, closed by lisbon after 2h04m
                     policy: pass by rui (lisbon) on build 1, day 1 14:32

    chess
      day 1 12:31  build 1 is submitted to lisbon
      day 1 12:58  lisbon transfers the case to austin, which could start policy at day 1 13:00
      day 1 13:00  austin receives it, with 0 opinions and 29m of waiting
      day 1 13:00  ana (austin) starts policy on build 1
      day 1 15:00  ana (austin) passes policy
      day 1 15:02  build 1 is APPROVED, closed by austin after 2h31m
                     policy: pass by ana (austin) on build 1, day 1 15:00

    ledger
      day 1 12:32  build 1 is submitted to lisbon
      day 1 14:32  rui (lisbon) starts policy on build 1
      day 1 16:32  rui (lisbon) passes policy
      day 1 16:34  build 1 is APPROVED, closed by lisbon after 4h02m
                     policy: pass by rui (lisbon) on build 1, day 1 16:32

    app     status    build  decided
    maps    approved  1      day 1 14:34
    chess   approved  1      day 1 15:02
    ledger  approved  1      day 1 16:34

    office  opinions  transfers
    lisbon  2         1
    austin  1         0
    first decisions: 3, median wait 2h31m, longest 4h02m

    """
}

test "an open case gives a reason for each shift, in the order declared" {
  scenario = """
    network delay 1m-1m
    office lisbon
      reviewer ana speaks pt knows privacy works 08:00-11:00
      reviewer rui speaks pt knows privacy works 08:00-16:00
    office austin
      visitor ana works 11:00-17:00
    app maps
      check policy language pt specialty privacy covers sdk takes 4h
    day 1
      06:00 leave rui
      06:00 silence austin
      07:00 submit maps to lisbon
    """

  expect printout(scenario) == """
    maps
      day 1 07:00  build 1 is submitted to lisbon
      still OPEN at lisbon
        policy needs 1 opinion: ana (lisbon) has too short a shift; rui (lisbon) has left; ana (austin) is in a silent office

    app   status  build  decided
    maps  open    1      -

    """
}
