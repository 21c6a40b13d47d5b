// These tests run the real main on a simulated machine.
import server/scenarios { CommandResult, run_command }

const two_apps = """
  office lisbon
    reviewer ana speaks en knows privacy
    reviewer rui speaks en knows privacy
  app maps
    check policy language en specialty privacy covers sdk takes 30m
    objection policy by ana
  app chess
    check menus language ja specialty privacy covers ui takes 30m opinions 2
  09:00 submit maps to lisbon
  09:00 submit chess to lisbon
  12:00 appeal maps

  """

fn with_tool(scene: fn()) {
  scenarios.run(main, autostart: false, files: [("two_apps", two_apps)], scene)
}

test "each app is traced, and then summed up" with scenarios {
  expected = """
    maps
      day 1 09:00  build 1 is submitted to lisbon
      day 1 09:01  ana (lisbon) starts policy on build 1
      day 1 09:31  ana (lisbon) objects to policy
      day 1 09:32  build 1 is REJECTED, closed by lisbon after 32m
                     policy: objection by ana (lisbon) on build 1, day 1 09:31
      day 1 12:00  appeal of policy, which can't go to ana
      day 1 12:01  rui (lisbon) starts policy on build 1
      day 1 12:31  rui (lisbon) passes policy
      day 1 12:32  build 1 is APPROVED, closed by lisbon after 3h32m
                     policy: pass by rui (lisbon) on build 1, day 1 12:31

    chess
      day 1 09:00  build 1 is submitted to lisbon
      still OPEN at lisbon
        menus needs 2 opinions: nobody is qualified and independent

    app    status    build  decided
    maps   approved  1      day 1 12:32
    chess  open      1      -

    """

  with_tool(() => {
    expect run_command("two_apps") == CommandResult { stdout: expected }
    expect run_command("", input: two_apps) == CommandResult { stdout: expected }
  })
}

const readme: [u8] = embed "../README.md"
const first_example: [u8] = embed "../examples/second-opinion.txt"

fn indented(text: Str) -> Text {
  text.lines().map(line => if line.is_empty() { "\n" } else { "    {line}\n" }).join("")
}

test "README.md's first scenario prints what it shows" with scenarios {
  with_tool(() => {
    run = run_command("", input: first_example)
    expect run.exit_code == 0
    expect readme.contains("\n\n{indented(first_example.utf8_lossy())}\n")
    expect readme.contains("\n\n{indented(run.stdout)}\n")
  })
}

const example: [u8] = embed "../examples/three-offices.txt"

test "the example ends as its comment says, whatever the network does" with scenarios {
  seed = each(0..20)
  with_tool(() => {
    output = run_command("--seed {seed}", input: example).stdout
    for row in ["maps    approved  2", "chess   approved  1", "ledger  open      1"] {
      expect output.contains(row)
    }
  })
}

test "--app picks one trace" with scenarios {
  with_tool(() => {
    output = run_command("two_apps --app chess").stdout
    expect output.starts_with("chess\n") and not output.contains("maps")
  })
}

test "--app leaves the other apps to compete for the reviewers" with scenarios {
  with_tool(() => {
    rivals = two_apps.replace("language ja", "language en")
    output = run_command("--app chess", input: rivals).stdout
    expect output.contains("day 1 09:31  ana (lisbon) starts menus")
  })
}

test "--totals follows the summary, and covers every app even with --app" with scenarios {
  input = """
    office lisbon
      reviewer ana speaks en knows privacy works 09:00-17:00
    office tokyo
      reviewer ken speaks en knows privacy works 09:00-17:00
    app maps
      check policy language en specialty privacy covers sdk takes 1h
      objection policy by ana
    app chess
      check policy language en specialty privacy covers sdk takes 1h
    app ledger
      check policy language ko specialty privacy covers sdk takes 1h
    day 1
      09:00 submit maps to lisbon
      09:00 submit chess to lisbon
      09:00 submit ledger to tokyo
      12:00 appeal maps
    """

  expected = """
    maps
      day 1 09:00  build 1 is submitted to lisbon
      day 1 09:01  ana (lisbon) starts policy on build 1
      day 1 10:01  ana (lisbon) objects to policy
      day 1 10:02  build 1 is REJECTED, closed by lisbon after 1h02m
                     policy: objection by ana (lisbon) on build 1, day 1 10:01
      day 1 12:00  appeal of policy, which can't go to ana
      day 1 12:01  lisbon transfers the case to tokyo, which could start policy at day 1 12:02
      day 1 12:02  tokyo receives it, with 0 opinions and 3h02m of waiting
      day 1 12:02  ken (tokyo) starts policy on build 1
      day 1 13:02  ken (tokyo) passes policy
      day 1 13:03  build 1 is APPROVED, closed by tokyo after 4h03m
                     policy: pass by ken (tokyo) on build 1, day 1 13:02

    chess
      day 1 09:00  build 1 is submitted to lisbon
      day 1 10:01  ana (lisbon) starts policy on build 1
      day 1 11:01  ana (lisbon) passes policy
      day 1 11:02  build 1 is APPROVED, closed by lisbon after 2h02m
                     policy: pass by ana (lisbon) on build 1, day 1 11:01

    ledger
      day 1 09:00  build 1 is submitted to tokyo
      still OPEN at tokyo
        policy needs 1 opinion: nobody is qualified and independent

    app     status    build  decided
    maps    approved  1      day 1 13:03
    chess   approved  1      day 1 11:02
    ledger  open      1      -

    office  opinions  transfers
    lisbon  2         1
    tokyo   1         0
    first decisions: 2, median wait 1h02m, longest 2h02m

    """

  with_tool(() => {
    expect run_command("--totals", input: input) == CommandResult { stdout: expected }
    (_, some(ending)) = expected.cut_text("\n\noffice") else panic("the totals are there")
    expect run_command("--totals --app ledger", input: input).stdout.ends_with(ending)
  })
}

test "--share spreads forty cases over twelve people, and one trace shows it" with scenarios {
  person = "speaks en knows privacy works 09:00-17:00"
  var input = "office lisbon\nreviewer ana {person}\nreviewer rui {person}\noffice austin\n"
  for number in 1..=10 { input.add("reviewer r{number} {person}\n") }
  for number in 1..=40 {
    input.add("app a{number}\ncheck policy language en specialty privacy covers sdk takes 1h\n")
    input.add("09:00 submit a{number} to lisbon\n")
  }

  expected = """
    a40
      day 1 09:00  build 1 is submitted to lisbon
      day 1 12:01  lisbon transfers the case to austin, which could start policy at day 1 12:02
      day 1 12:02  austin receives it, with 0 opinions and 3h02m of waiting
      day 1 12:02  r2 (austin) starts policy on build 1
      day 1 13:02  r2 (austin) passes policy
      day 1 13:03  build 1 is APPROVED, closed by austin after 4h03m
                     policy: pass by r2 (austin) on build 1, day 1 13:02

    app  status    build  decided
    a40  approved  1      day 1 13:03

    office  opinions  transfers
    lisbon  8         32
    austin  32        0
    first decisions: 40, median wait 2h03m, longest 4h03m

    """

  with_tool(() => {
    expect run_command("--share --totals --app a40", input: input)
      == CommandResult { stdout: expected }
  })
}

test "a seed repeats a run, and --seed replaces the scenario's" with scenarios {
  with_tool(() => {
    noisy = two_apps + "network delay 1m-20m loss 30%"
    seeded = run_command("", input: noisy + " seed 5")
    expect run_command("--seed 5", input: noisy + " seed 6") == seeded
    expect run_command("", input: noisy + " seed 6") != seeded
  })
}

test "each failure has its message and exit code" with scenarios {
  with_tool(() => {
    expect run_command("", input: "\noffice")
      == CommandResult { exit_code: 1, stderr: "reviews: line 2: expected the office's name\n" }
    expect run_command("", input: "network loss 91%\n" + two_apps) == CommandResult {
      exit_code: 1,
      stderr: "reviews: line 1: expected 0% to 90% but found '91%'\n",
    }

    expect run_command("x")
      == CommandResult { exit_code: 2, stderr: "reviews: \"x\": no such file or folder\n" }
    expect run_command("two_apps --app x")
      == CommandResult { exit_code: 2, stderr: "reviews: the scenario has no app 'x'\n" }
  })
}

test "--app is refused before anything is printed if it names no app" with scenarios {
  input = """
    office lisbon
      reviewer ana speaks en knows privacy
    app maps
      check policy language en specialty privacy covers sdk takes 1h
    day 1
      09:00 submit maps to lisbon
    """

  with_tool(() => {
    expect run_command("--app chess", input: input)
      == CommandResult { exit_code: 2, stderr: "reviews: the scenario has no app 'chess'\n" }
  })
}
