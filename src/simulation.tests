import ./parse { parse }

const one_office = """
  office lisbon
    reviewer ana speaks en knows privacy works 09:00-17:00
    reviewer rui speaks en knows privacy works 09:00-17:00
  app maps
    check policy language en specialty privacy covers sdk takes 30m
  08:00 submit maps to lisbon

  """

// Returns the time of each decision, and whether it's an approval.
fn decisions(text: Str) -> List<(Minute, Bool)> {
  run(parse(text)).events.filter_map(event => {
    :decided(_, _, decision) = event.what else return none
    (event.at, decision.is_approved)
  })
}

test "a case is decided a minute after its last check" {
  expect decisions(one_office) == [(9 * 60 + 31, true)]
}

test "someone who leaves as they finish has still finished" {
  expect decisions(one_office + "09:30 leave ana") == [(9 * 60 + 31, true)]
  expect decisions(one_office + "09:29 leave ana") == [(10 * 60, true)]
}

test "a rejection is overturned on appeal" {
  expect decisions(one_office + "objection policy by ana\n12:00 appeal maps")
    == [(9 * 60 + 31, false), (12 * 60 + 32, true)]
}

test "the run waits for the next shift, a slow message or a far-off cue" {
  expect decisions(one_office + "08:30 leave ana\n08:30 leave rui\nday 20\n16:45 return rui")
    == [(20 * minutes_per_day + 9 * 60 + 31, true)]
  expect decisions(one_office + "network delay 100h").size == 1
}

const lossy_pair = """
  office lisbon
    reviewer ana speaks en knows privacy
  office tokyo
    reviewer ken speaks en knows privacy
  app maps
    check policy language en specialty privacy covers sdk takes 1h
  09:00 submit maps to lisbon
  network loss 90%
  """

fn at(day: Int, hour: Int, minute: Int) -> Minute {
  (day - 1) * minutes_per_day + 60 * hour + minute
}

test "the run waits for a takeover that a lossy network holds up for days" {
  expect decisions(lossy_pair + " seed 5\n08:00 silence lisbon") == [(at(5, 4, 21), true)]
}

test "the run waits for a finished case to be closed" {
  cues = "day 2\n09:00 silence lisbon\n10:00 build maps changes nothing"
  expect decisions(lossy_pair + " seed 6\n{cues}") == [(at(1, 10, 6), true), (at(4, 19, 36), true)]
}

test "the run waits for an opinion even if another check will keep the case open" {
  korean = "check terms language ko specialty privacy covers text takes 1h"
  outcome = run(parse(lossy_pair + " seed 5\n08:00 silence lisbon\n{korean}"))
  expect outcome.files[0].docket.is_open()
  expect outcome.files[0].opinions.map(opinion => opinion.given_at) == [at(5, 3, 21)]
}

fn last_minute(text: Str) -> Minute {
  var last = 0
  _ = run_watched(parse(text), (now, _, _) => { last = now })
  last
}

test "a run with nothing left to wait for ends two days and eight delays after the last work" {
  hopeless = each("", "check terms language ko specialty privacy covers text takes 1h")
  expect last_minute(one_office + hopeless) == at(3, 9, 29) + 8
}

test "the run ends even if a case can't be decided" {
  obstacle = each(
    "08:00 silence lisbon\n08:00 silence tokyo",
    "08:00 silence lisbon\n08:00 leave ken",
    "08:00 leave ana\n08:00 leave ken",
    "check terms language ko specialty privacy covers text takes 1h",
  )
  expect decisions(lossy_pair + "\n" + obstacle).is_empty()
}
