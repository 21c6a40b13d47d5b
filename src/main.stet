// reviews [FILE] [--app NAME] [--seed N] [--share] [--totals]
import cli
import io
import system
import ./case_file { AppId }
import ./parse { parse }
import ./report { report }
import ./simulation
import ./totals { totals }

// Simulates app review offices, and traces each decision. Reads standard input if there's no FILE.
data Options {
  file: cli.File?,
  app: Text?,    // trace only this app
  seed: Int?,    // use this seed for the network, in place of the scenario's
  share: Bool,   // move a case just when someone in another office can start it
  totals: Bool,  // add up each office's work, and the waits of all the apps
}

Options is cli.Cli { file as "FILE", app as "--app NAME" }

// Why a run printed no trace, or only a part of one.
data Failure { exit_code: u8, message: Text }

fn read_text(file: cli.File?) -> Text {
  bytes = io.reader_or_stdin(file?.path()).read_all() catch e {
    fail Failure { exit_code: 2, message: "{e}" }
  }

  bytes.into_text() else fail Failure { exit_code: 1, message: "the scenario isn't UTF-8" }
}

fn run(options: Options) {
  text = read_text(options.file)
  var scenario = parse(text) catch e {
    fail Failure { exit_code: 1, message: "line {e.line_number}: {e.message}" }
  }

  if options.seed is some(seed) { scenario.network.seed = seed }
  scenario.is_sharing = options.share
  var apps = List.filled_by(scenario.apps.size, at => AppId(at))
  if options.app is some(name) {
    apps.retain(id => scenario.app(id).name == name)
    if apps.is_empty() {
      fail Failure { exit_code: 2, message: "the scenario has no app '{name}'" }
    }
  }

  outcome = simulation.run(scenario)
  var output = report(scenario, outcome, apps)
  if options.totals { output.add("\n{totals(scenario.roster, outcome)}") }
  io.with_stdout(add => add(output)) catch e {
    fail Failure { exit_code: 3, message: "the output is incomplete: {e.text()}" }
  }
}

fn main() -> u8 {
  options = cli.read<Options>("reviews") catch e { return cli.report(e) }
  run(options) catch failure {
    return io.report(failure.exit_code, "reviews: {system.unquoted_line(failure.message)}")
  }

  0
}
