import ./fixtures { all_passed, lisbon, new_file, roster, tokyo }

test "cases line up by when they were submitted, whatever order they come in" {
  var caseload = Caseload()
  for (app, submitted_at) in [(3, 20), (1, 30), (4, 10), (2, 20), (3, 20)] {
    caseload.update(new_file(app, submitted_at), roster())
  }

  expect caseload.cases.map(case => Int(case.app)) == [4, 2, 3, 1]
}

test "a case is listed wherever it goes, until it's decided and again once it's reopened" {
  var caseload = Caseload(), file = new_file(app: 1)
  for app in 0..3 { caseload.update(new_file(app), roster()) }

  file.move_to(tokyo, 5)
  for opinion in all_passed() { file.add_opinion(opinion) }
  caseload.update(file, roster())
  expect caseload.cases.map(case => (case.holder, case.needs.size))
    == [(lisbon, 2), (tokyo, 0), (lisbon, 2)]

  _ = file.decide(roster())
  for _ in 0..2 { caseload.update(file, roster()) }
  expect caseload.cases.map(case => Int(case.app)) == [0, 2]

  file.add_build(["ui"])
  caseload.update(file, roster())
  expect caseload.cases.map(case => case.needs.size) == [2, 1, 2]
}
