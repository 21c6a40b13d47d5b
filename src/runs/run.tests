// Runs a scenario from its text, for the tests of whole runs. Each file in this folder has one
// subject, and a test goes with the rule that it shows, whatever else its scenario has in it.
import ../case_file { AppId }
import ../parse { parse }
import ../report { report }
import ../scenario { Scenario }
import ../simulation { Outcome }
import ../totals { totals }

pub data Run { scenario: Scenario, outcome: Outcome }

pub fn Run.new(text: Str, is_sharing: Bool = false) -> Run {
  scenario = Scenario { ..parse(text), is_sharing }
  Run { scenario, outcome: simulation.run(scenario) }
}

// Returns every app's trace, and the summary.
pub fn Run.printout(self) -> Text {
  report(@scenario, @outcome, List.filled_by(@scenario.apps.size, at => AppId(at)))
}

// Returns what --app prints.
pub fn Run.printout_of(self, name: Str) -> Text {
  app = @scenario.apps.find_where(app => app.name == name) else panic("the scenario has that app")
  report(@scenario, @outcome, [AppId(app)])
}

// Returns what --totals adds.
pub fn Run.totals(self) -> Text { totals(@scenario.roster, @outcome) }

pub fn Run.printout_with_totals(self) -> Text { "{@printout()}\n{@totals()}" }
