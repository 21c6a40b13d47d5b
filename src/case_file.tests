import ./fixtures { ana, ken, lisbon, new_file, opinion, privacy, tokyo, wording }

test "a transfer keeps the finished checks and the waiting time" {
  var sent = new_file(submitted_at: 100), received = new_file(submitted_at: 100)
  sent.add_opinion(opinion(ana, wording))
  sent.move_to(tokyo, 500)
  expect received.merge(sent)
  expect received.custody.holder == tokyo
  expect received.opinions == [opinion(ana, wording)]
  expect received.docket.submitted_at == 100
}

test "an old or repeated copy changes nothing" {
  var file = new_file()
  file.add_build(["ui"])
  file.add_opinion(opinion(ana, privacy))
  file.move_to(tokyo, 5)
  before = copy file
  expect not file.merge(new_file())
  expect not file.merge(before)
  expect file == before
}

test "copies that went separate ways agree once they're merged" {
  var first = new_file(), second = new_file()
  first.add_opinion(opinion(ana, privacy))
  first.move_to(tokyo, 10)
  second.add_opinion(opinion(ken, privacy))
  second.add_build([])
  second.move_to(lisbon, each(9, 10, 11))

  first_before = copy first
  expect first.merge(second) and second.merge(first_before)
  expect first.custody == second.custody and first.docket == second.docket
  expect first.opinions.size == 2 and first.opinions == second.opinions.reversed()
}
