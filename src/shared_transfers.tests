// Whole scenarios in which the offices share work, and what they hear is late or stops coming.
import ./clock { format_time }
import ./runs/run { Run }

// Ana has the only case from 09:01 to 12:01. Austin is next on the roster, and can't review it.
const offices = """
  office lisbon
    reviewer ana speaks en knows privacy
  office austin
    reviewer joe speaks es knows privacy
  office tokyo
    reviewer ken speaks en knows privacy
  app maps
    check policy language en specialty privacy covers sdk takes 3h
  09:00 submit maps to lisbon

  """

fn transfers(text: Str) -> List<Text> {
  Run { scenario, outcome } = Run(text, is_sharing: true)
  expect outcome.files.all(file => not file.docket.is_open())

  roster = scenario.roster
  outcome.events.filter_map(event => {
    :transferred(from, to, _, _) = event.what else return none
    "{format_time(event.at)} {scenario.app(event.app).name} from {roster.offices[from]} to {roster.offices[to]}"
  })
}

test "work in an office that has gone silent doesn't strand a case that was taken over" {
  expect transfers(offices + "09:10 silence lisbon") == ["day 1 09:36 maps from austin to tokyo"]
}

test "a case moves on when its reviewer leaves, and not to someone who has left" {
  expect transfers(offices + "10:02 leave ana") == ["day 1 10:02 maps from lisbon to tokyo"]
  expect transfers(offices + "09:30 leave ken\n10:02 leave ana\n11:02 return ken")
    == ["day 1 11:06 maps from lisbon to tokyo"]
}
