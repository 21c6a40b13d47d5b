import ./fixtures { all_passed, ana, lisbon, new_file, opinion, privacy, roster, tokyo, wording }
import ./queue { needs_of }

test "cases line up by when they were submitted, whatever order they come in" {
  var caseload = Caseload(lisbon, lists_all: true)
  for (app, submitted_at) in [(3, 20), (1, 30), (4, 10), (2, 20), (3, 20)] {
    caseload.update(new_file(app, submitted_at), roster())
  }

  expect caseload.all.cases.map(case => Int(case.app)) == [4, 2, 3, 1]
  expect caseload.own.cases == caseload.all.cases
}

test "a case is listed wherever it goes, until it's decided and again once it's reopened" {
  var caseload = Caseload(lisbon, lists_all: true), file = new_file(app: 1)
  for app in 0..3 { caseload.update(new_file(app), roster()) }

  file.move_to(tokyo, 5)
  for opinion in all_passed() { file.add_opinion(opinion) }
  caseload.update(file, roster())
  expect caseload.all.cases.map(case => (case.holder, case.needs.size))
    == [(lisbon, 2), (tokyo, 0), (lisbon, 2)]

  _ = file.decide(roster())
  for _ in 0..2 { caseload.update(file, roster()) }
  expect caseload.all.cases.map(case => Int(case.app)) == [0, 2]

  file.add_build(["ui"])
  caseload.update(file, roster())
  expect caseload.all.cases.map(case => case.needs.size) == [2, 1, 2]
}

fn at_tokyo(take file: CaseFile) -> CaseFile {
  file.move_to(tokyo, 5)
  file
}

test "a need is listed just as long as one of the office's own cases has it" {
  var caseload = Caseload(lisbon, lists_all: each(false, true)), file = new_file(app: 1)
  caseload.update(new_file(app: 0), roster())
  caseload.update(file, roster())
  file.add_opinion(opinion(ana, privacy))
  caseload.update(file, roster())
  listed = caseload.demand.map((need, demand) => (need.check, need.missing, demand.apps.list()))
  expect listed.sorted() == [(privacy, 1, [1]), (privacy, 2, [0]), (wording, 1, [0, 1])]

  caseload.update(at_tokyo(new_file(app: 0)), roster())
  expect Set.of(caseload.demand.keys()) == Set.of(needs_of(file, roster()))
  caseload.update(at_tokyo(file), roster())
  expect caseload.demand.is_empty()
}

// No rule asks for this order, but a seed's run depends on it.
test "other offices' cases are kept in the order they came, and the last fills a gap" {
  var caseload = Caseload(lisbon, lists_all: each(false, true))
  for app in [2, 0, 1, 3] { caseload.update(at_tokyo(new_file(app)), roster()) }
  caseload.update(new_file(app: 0), roster())
  expect caseload.held_elsewhere.map(app => Int(app)) == [2, 3, 1]
}
