// When and where a case is transferred with --share.
import ../clock { format_time }
import ./run { Run }

test "a busy office sends cases away as someone becomes ready for them" {
  scenario = """
    office lisbon
      reviewer ana speaks en knows privacy works 09:00-17:00
    office tokyo
      reviewer ken speaks en knows privacy works 09:00-17:00
    app maps
      check policy language en specialty privacy covers sdk takes 1h
    app chess
      check policy language en specialty privacy covers sdk takes 1h
    app notes
      check policy language en specialty privacy covers sdk takes 1h
    app radio
      check policy language en specialty privacy covers sdk takes 1h
    day 1
      09:00 submit maps to lisbon
      09:00 submit chess to lisbon
      09:00 submit notes to lisbon
      09:00 submit radio to lisbon
    """

  expect Run(scenario, is_sharing: true).printout_with_totals() == """
    maps
      day 1 09:00  build 1 is submitted to lisbon
      day 1 09:01  ana (lisbon) starts policy on build 1
      day 1 10:01  ana (lisbon) passes policy
      day 1 10:02  build 1 is APPROVED, closed by lisbon after 1h02m
                     policy: pass by ana (lisbon) on build 1, day 1 10:01

    chess
      day 1 09:00  build 1 is submitted to lisbon
      day 1 09:01  lisbon transfers the case to tokyo, which could start policy at day 1 09:02
      day 1 09:02  tokyo receives it, with 0 opinions and 2m of waiting
      day 1 09:02  ken (tokyo) starts policy on build 1
      day 1 10:02  ken (tokyo) passes policy
      day 1 10:03  build 1 is APPROVED, closed by tokyo after 1h03m
                     policy: pass by ken (tokyo) on build 1, day 1 10:02

    notes
      day 1 09:00  build 1 is submitted to lisbon
      day 1 10:01  ana (lisbon) starts policy on build 1
      day 1 11:01  ana (lisbon) passes policy
      day 1 11:02  build 1 is APPROVED, closed by lisbon after 2h02m
                     policy: pass by ana (lisbon) on build 1, day 1 11:01

    radio
      day 1 09:00  build 1 is submitted to lisbon
      day 1 10:01  lisbon transfers the case to tokyo, which could start policy at day 1 10:02
      day 1 10:02  tokyo receives it, with 0 opinions and 1h02m of waiting
      day 1 10:02  ken (tokyo) starts policy on build 1
      day 1 11:02  ken (tokyo) passes policy
      day 1 11:03  build 1 is APPROVED, closed by tokyo after 2h03m
                     policy: pass by ken (tokyo) on build 1, day 1 11:02

    app    status    build  decided
    maps   approved  1      day 1 10:02
    chess  approved  1      day 1 10:03
    notes  approved  1      day 1 11:02
    radio  approved  1      day 1 11:03

    office  opinions  transfers
    lisbon  2         2
    tokyo   2         0
    first decisions: 4, median wait 1h03m, longest 2h03m

    """
}

test "a case waits for a shift where it is, and gives way to an older one that's already there" {
  scenario = """
    office lisbon
      reviewer ana speaks en knows privacy works 20:00-23:00
    office tokyo
      reviewer ken speaks en knows privacy works 09:00-17:00
    app maps
      check policy language en specialty privacy covers sdk takes 1h
    app chess
      check policy language en specialty privacy covers sdk takes 1h
    app notes
      check policy language en specialty privacy covers sdk takes 1h
    day 1
      06:00 submit maps to lisbon
      07:00 submit chess to tokyo
      08:00 submit notes to lisbon
    """

  expect Run(scenario, is_sharing: true).printout() == """
    maps
      day 1 06:00  build 1 is submitted to lisbon
      day 1 08:59  lisbon transfers the case to tokyo, which could start policy at day 1 09:00
      day 1 09:00  tokyo receives it, with 0 opinions and 3h00m of waiting
      day 1 09:00  ken (tokyo) starts policy on build 1
      day 1 10:00  ken (tokyo) passes policy
      day 1 10:01  build 1 is APPROVED, closed by tokyo after 4h01m
                     policy: pass by ken (tokyo) on build 1, day 1 10:00

    chess
      day 1 07:00  build 1 is submitted to tokyo
      day 1 10:00  ken (tokyo) starts policy on build 1
      day 1 11:00  ken (tokyo) passes policy
      day 1 11:01  build 1 is APPROVED, closed by tokyo after 4h01m
                     policy: pass by ken (tokyo) on build 1, day 1 11:00

    notes
      day 1 08:00  build 1 is submitted to lisbon
      day 1 10:59  lisbon transfers the case to tokyo, which could start policy at day 1 11:00
      day 1 11:00  tokyo receives it, with 0 opinions and 3h00m of waiting
      day 1 11:00  ken (tokyo) starts policy on build 1
      day 1 12:00  ken (tokyo) passes policy
      day 1 12:01  build 1 is APPROVED, closed by tokyo after 4h01m
                     policy: pass by ken (tokyo) on build 1, day 1 12:00

    app    status    build  decided
    maps   approved  1      day 1 10:01
    chess  approved  1      day 1 11:01
    notes  approved  1      day 1 12:01

    """
}

test "a case reserves two people for two opinions, and the next tries another office" {
  scenario = """
    office seoul
      reviewer min speaks ko knows privacy works 09:00-17:00
    office lisbon
      reviewer ana speaks en knows privacy works 09:00-17:00
      reviewer rui speaks en knows privacy works 09:00-17:00
    office austin
      reviewer joe speaks en knows privacy works 09:00-17:00
    app maps
      check policy language en specialty privacy covers sdk takes 1h opinions 2
    app chess
      check policy language en specialty privacy covers sdk takes 30m
    app notes
      check policy language en specialty privacy covers sdk takes 1h
    day 1
      01:00 submit maps to seoul
      02:00 submit chess to seoul
      03:00 submit notes to seoul
    """

  expect Run(scenario, is_sharing: true).printout_with_totals() == """
    maps
      day 1 01:00  build 1 is submitted to seoul
      day 1 08:59  seoul transfers the case to lisbon, which could start policy at day 1 09:00
      day 1 09:00  lisbon receives it, with 0 opinions and 8h00m of waiting
      day 1 09:00  ana (lisbon) starts policy on build 1
      day 1 09:00  rui (lisbon) starts policy on build 1
      day 1 10:00  ana (lisbon) passes policy
      day 1 10:00  rui (lisbon) passes policy
      day 1 10:01  build 1 is APPROVED, closed by lisbon after 9h01m
                     policy: pass by ana (lisbon) on build 1, day 1 10:00
                     policy: pass by rui (lisbon) on build 1, day 1 10:00

    chess
      day 1 02:00  build 1 is submitted to seoul
      day 1 08:59  seoul transfers the case to austin, which could start policy at day 1 09:00
      day 1 09:00  austin receives it, with 0 opinions and 7h00m of waiting
      day 1 09:00  joe (austin) starts policy on build 1
      day 1 09:30  joe (austin) passes policy
      day 1 09:31  build 1 is APPROVED, closed by austin after 7h31m
                     policy: pass by joe (austin) on build 1, day 1 09:30

    notes
      day 1 03:00  build 1 is submitted to seoul
      day 1 09:29  seoul transfers the case to austin, which could start policy at day 1 09:30
      day 1 09:30  austin receives it, with 0 opinions and 6h30m of waiting
      day 1 09:30  joe (austin) starts policy on build 1
      day 1 10:30  joe (austin) passes policy
      day 1 10:31  build 1 is APPROVED, closed by austin after 7h31m
                     policy: pass by joe (austin) on build 1, day 1 10:30

    app    status    build  decided
    maps   approved  1      day 1 10:01
    chess  approved  1      day 1 09:31
    notes  approved  1      day 1 10:31

    office  opinions  transfers
    seoul   0         3
    lisbon  2         0
    austin  2         0
    first decisions: 3, median wait 7h31m, longest 9h01m

    """
}

test "an appeal waits for the only one who may hear it, and a newer case goes the other way" {
  scenario = """
    office lisbon
      reviewer ana speaks en knows privacy
    office tokyo
      reviewer ken speaks en knows privacy
    app maps
      check policy language en specialty privacy covers sdk takes 1h
      objection policy by ana
    app chess
      check policy language en specialty privacy covers sdk takes 3h
    app notes
      check policy language en specialty privacy covers sdk takes 1h
    day 1
      09:00 submit maps to lisbon
      09:30 submit chess to tokyo
      11:00 appeal maps
      11:10 submit notes to tokyo
    """

  expect Run(scenario, is_sharing: true).printout() == """
    maps
      day 1 09:00  build 1 is submitted to lisbon
      day 1 09:01  ana (lisbon) starts policy on build 1
      day 1 10:01  ana (lisbon) objects to policy
      day 1 10:02  build 1 is REJECTED, closed by lisbon after 1h02m
                     policy: objection by ana (lisbon) on build 1, day 1 10:01
      day 1 11:00  appeal of policy, which can't go to ana
      day 1 12:30  lisbon transfers the case to tokyo, which could start policy at day 1 12:31
      day 1 12:31  tokyo receives it, with 0 opinions and 3h31m of waiting
      day 1 12:31  ken (tokyo) starts policy on build 1
      day 1 13:31  ken (tokyo) passes policy
      day 1 13:32  build 1 is APPROVED, closed by tokyo after 4h32m
                     policy: pass by ken (tokyo) on build 1, day 1 13:31

    chess
      day 1 09:30  build 1 is submitted to tokyo
      day 1 09:31  ken (tokyo) starts policy on build 1
      day 1 12:31  ken (tokyo) passes policy
      day 1 12:32  build 1 is APPROVED, closed by tokyo after 3h02m
                     policy: pass by ken (tokyo) on build 1, day 1 12:31

    notes
      day 1 11:10  build 1 is submitted to tokyo
      day 1 11:11  tokyo transfers the case to lisbon, which could start policy at day 1 11:12
      day 1 11:12  lisbon receives it, with 0 opinions and 2m of waiting
      day 1 11:12  ana (lisbon) starts policy on build 1
      day 1 12:12  ana (lisbon) passes policy
      day 1 12:13  build 1 is APPROVED, closed by lisbon after 1h03m
                     policy: pass by ana (lisbon) on build 1, day 1 12:12

    app    status    build  decided
    maps   approved  1      day 1 13:32
    chess  approved  1      day 1 12:32
    notes  approved  1      day 1 12:13

    """
}

test "cases that were taken over are shared too" {
  scenario = """
    office lisbon
      reviewer ana speaks en knows privacy works 09:00-17:00
    office austin
      reviewer joe speaks en knows privacy works 09:00-17:00
    office tokyo
      reviewer ken speaks en knows privacy works 09:00-17:00
    app maps
      check policy language en specialty privacy covers sdk takes 1h
    app chess
      check policy language en specialty privacy covers sdk takes 1h
    day 1
      08:02 silence lisbon
      09:00 submit maps to lisbon
      09:00 submit chess to lisbon
    """

  expect Run(scenario, is_sharing: true).printout_with_totals() == """
    maps
      day 1 09:00  build 1 is submitted to lisbon
      day 1 09:01  austin takes the case from lisbon (silent since day 1 08:01), with 0 opinions and 1m of waiting
      day 1 09:01  joe (austin) starts policy on build 1
      day 1 10:01  joe (austin) passes policy
      day 1 10:02  build 1 is APPROVED, closed by austin after 1h02m
                     policy: pass by joe (austin) on build 1, day 1 10:01

    chess
      day 1 09:00  build 1 is submitted to lisbon
      day 1 09:01  austin takes the case from lisbon (silent since day 1 08:01), with 0 opinions and 1m of waiting
      day 1 09:01  austin transfers the case to tokyo, which could start policy at day 1 09:02
      day 1 09:02  tokyo receives it, with 0 opinions and 2m of waiting
      day 1 09:02  ken (tokyo) starts policy on build 1
      day 1 10:02  ken (tokyo) passes policy
      day 1 10:03  build 1 is APPROVED, closed by tokyo after 1h03m
                     policy: pass by ken (tokyo) on build 1, day 1 10:02

    app    status    build  decided
    maps   approved  1      day 1 10:02
    chess  approved  1      day 1 10:03

    office  opinions  transfers
    lisbon  0         0
    austin  1         1
    tokyo   1         0
    first decisions: 2, median wait 1h02m, longest 1h03m

    """
}

test "a slow line is used for a skill, but not because the holder is busy" {
  scenario = """
    network delay 30m-30m
    office lisbon
      reviewer ana speaks en knows privacy
    office tokyo
      reviewer ken speaks en,ja knows privacy
    app maps
      check policy language en specialty privacy covers sdk takes 2h
    app chess
      check policy language en specialty privacy covers sdk takes 1h
    app notes
      check policy language ja specialty privacy covers sdk takes 1h
    day 1
      09:00 submit maps to lisbon
      09:00 submit chess to lisbon
      09:00 submit notes to lisbon
    """

  expect Run(scenario, is_sharing: true).printout() == """
    maps
      day 1 09:00  build 1 is submitted to lisbon
      day 1 09:30  ana (lisbon) starts policy on build 1
      day 1 11:30  ana (lisbon) passes policy
      day 1 12:00  late: policy: pass by ana (lisbon) on build 1, day 1 11:30, reaches the store and still counts
      day 1 12:00  build 1 is APPROVED, closed by lisbon after 3h00m
                     policy: pass by ana (lisbon) on build 1, day 1 11:30

    chess
      day 1 09:00  build 1 is submitted to lisbon
      day 1 11:30  ana (lisbon) starts policy on build 1
      day 1 12:30  ana (lisbon) passes policy
      day 1 13:00  late: policy: pass by ana (lisbon) on build 1, day 1 12:30, reaches the store and still counts
      day 1 13:00  build 1 is APPROVED, closed by lisbon after 4h00m
                     policy: pass by ana (lisbon) on build 1, day 1 12:30

    notes
      day 1 09:00  build 1 is submitted to lisbon
      day 1 09:30  lisbon transfers the case to tokyo, which could start policy at day 1 10:00
      day 1 10:00  tokyo receives it, with 0 opinions and 1h00m of waiting
      day 1 10:00  ken (tokyo) starts policy on build 1
      day 1 11:00  ken (tokyo) passes policy
      day 1 11:30  late: policy: pass by ken (tokyo) on build 1, day 1 11:00, reaches the store and still counts
      day 1 11:30  build 1 is APPROVED, closed by tokyo after 2h30m
                     policy: pass by ken (tokyo) on build 1, day 1 11:00

    app    status    build  decided
    maps   approved  1      day 1 12:00
    chess  approved  1      day 1 13:00
    notes  approved  1      day 1 11:30

    """
}

// Ana has the only case from 09:01 to 12:01. Austin is next on the roster, and can't review it.
const offices = """
  office lisbon
    reviewer ana speaks en knows privacy
  office austin
    reviewer joe speaks es knows privacy
  office tokyo
    reviewer ken speaks en knows privacy
  app maps
    check policy language en specialty privacy covers sdk takes 3h
  09:00 submit maps to lisbon

  """

fn transfers(text: Str) -> List<Text> {
  Run { scenario, outcome } = Run(text, is_sharing: true)
  expect outcome.files.all(file => not file.docket.is_open())

  roster = scenario.roster
  outcome.events.filter_map(event => {
    :transferred(from, to, _, _) = event.what else return none
    "{format_time(event.at)} {scenario.app(event.app).name} from {roster.offices[from]} to {roster.offices[to]}"
  })
}

test "work in an office that has gone silent doesn't strand a case that was taken over" {
  expect transfers(offices + "09:10 silence lisbon") == ["day 1 09:36 maps from austin to tokyo"]
}

test "a case moves on when its reviewer leaves, and not to someone who has left" {
  expect transfers(offices + "10:02 leave ana") == ["day 1 10:02 maps from lisbon to tokyo"]
  expect transfers(offices + "09:30 leave ken\n10:02 leave ana\n11:02 return ken")
    == ["day 1 11:06 maps from lisbon to tokyo"]
}
