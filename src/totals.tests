import ./runs/run { Run }

const offices = """
  office lisbon
    reviewer ana speaks en knows privacy
  office tokyo
    reviewer ken speaks en knows privacy
  office unstaffed
  app maps
    check policy language en specialty privacy covers sdk takes 1h
  09:00 submit maps to lisbon

  """

fn totals_after(cues: Str) -> Text { Run(offices + cues).totals() }

test "an opinion that never reached the store is counted, and a takeover isn't" {
  expect totals_after("09:02 silence lisbon") == """
    office     opinions  transfers
    lisbon     1         0
    tokyo      1         0
    unstaffed  0         0
    first decisions: 1, median wait 1h37m, longest 1h37m

    """
}

test "a wait ends at the first decision, even if the case is open again at the end" {
  expect totals_after("11:00 leave ana\n11:00 leave ken\n12:00 build maps changes sdk")
    .ends_with("first decisions: 1, median wait 1h02m, longest 1h02m\n")
}

test "interrupted work isn't an opinion, and a run may have no decision" {
  expect totals_after("08:00 leave ken\n09:30 leave ana") == """
    office     opinions  transfers
    lisbon     0         0
    tokyo      0         0
    unstaffed  0         0
    first decisions: 0

    """
}

test "the median is the middle wait, or the lower of the middle two" {
  expect describe_waits([70, 5, 20]) == "first decisions: 3, median wait 20m, longest 1h10m\n"
  expect describe_waits([30, 70, 5, 20]) == "first decisions: 4, median wait 20m, longest 1h10m\n"
}
