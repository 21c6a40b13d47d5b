// Adds up a whole run, so that it can be compared with another.
import unicode
import ./case_file { AppId }
import ./clock { format_duration }
import ./events { Event }
import ./simulation { Outcome }
import ./staff { Roster }

pub fn totals(roster: Roster, outcome: Outcome) -> Text {
  office_table(roster, outcome.events) + describe_waits(first_waits(outcome))
}

fn office_table(roster: Roster, events: [Event]) -> Text {
  var rows: List<List<Text>> = [["office", "opinions", "transfers"]]
  for id in roster.office_ids() {
    opinions = events.count(event => event.what is :finished(opinion) and opinion.office == id)
    transfers = events.count(event => event.what is :transferred(from, _, _, _) and from == id)
    rows.push([roster.offices[id], "{opinions}", "{transfers}"])
  }

  unicode.format_table(rows, [])
}

// Returns the minutes from submission to first decision, for each app that had one.
fn first_waits(outcome: Outcome) -> List<Int> {
  var decided = Set<AppId>(), waits = List<Int>()
  for event in outcome.events {
    if event.what is :decided(_, _, _) and decided.add(event.app) {
      waits.push(event.at - outcome.files[Int(event.app)].docket.submitted_at)
    }
  }

  waits
}

fn describe_waits(waits: [Int]) -> Text {
  in_order = waits.sorted()
  longest = in_order.last() else return "first decisions: 0\n"
  median = format_duration(in_order[(in_order.size - 1) / 2])
  "first decisions: {waits.size}, median wait {median}, longest {format_duration(longest)}\n"
}
