import ./parse { parse }

const one_office = """
  office lisbon
    reviewer ana speaks en knows privacy works 09:00-17:00
    reviewer rui speaks en knows privacy works 09:00-17:00
  app maps
    check policy language en specialty privacy covers sdk takes 30m
  08:00 submit maps to lisbon

  """

// Returns the time of each decision, and whether it's an approval.
fn decisions(text: Str) -> List<(Minute, Bool)> {
  run(parse(text)).events.filter_map(event => {
    :decided(_, _, decision) = event.what else return none
    (event.at, decision.is_approved)
  })
}

test "a case is decided a minute after its last check" {
  expect decisions(one_office) == [(9 * 60 + 31, true)]
}

test "someone who leaves as they finish has still finished" {
  expect decisions(one_office + "09:30 leave ana") == [(9 * 60 + 31, true)]
  expect decisions(one_office + "09:29 leave ana") == [(10 * 60, true)]
}

test "a rejection is overturned on appeal" {
  expect decisions(one_office + "objection policy by ana\n12:00 appeal maps")
    == [(9 * 60 + 31, false), (12 * 60 + 32, true)]
}

test "the run waits for the next shift, a slow message or a far-off cue" {
  expect decisions(one_office + "08:30 leave ana\n08:30 leave rui\nday 20\n16:45 return rui")
    == [(20 * minutes_per_day + 9 * 60 + 31, true)]
  expect decisions(one_office + "network delay 100h").size == 1
}

test "the run ends even if a case can't be decided" {
  expect decisions(one_office + "network loss 100%").is_empty()
}
