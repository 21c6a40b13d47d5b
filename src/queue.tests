import ./fixtures { ana, ken_post, mei_post, new_file, opinion, privacy, roster, rui_post, wording }

test "cases line up by when they were submitted, whatever order they come in" {
  var queue = Queue()
  for (app, submitted_at) in [(3, 20), (1, 30), (4, 10), (2, 20), (3, 20)] {
    queue.put(new_file(app, submitted_at), roster())
  }

  expect queue.cases.map(waiting => Int(waiting.app)) == [4, 2, 3, 1]
  queue.remove(AppId(2))
  expect queue.cases.map(waiting => Int(waiting.app)) == [4, 3, 1]
}

test "a case needs only what's unfinished, from those who may do it" {
  var file = new_file()
  file.add_opinion(opinion(ana, privacy))
  file.add_opinion(opinion(ana, wording))
  expect needs_of(file, roster()) == [
    Need { check: privacy, minutes: 30, missing: 1, candidates: [rui_post, ken_post, mei_post] },
  ]
}

test "a need is listed just as long as some case has it" {
  var queue = Queue(), file = new_file(app: 1)
  queue.put(new_file(app: 0), roster())
  queue.put(file, roster())
  file.add_opinion(opinion(ana, privacy))
  queue.put(file, roster())
  expect queue.demand.map((need, demand) => (need.check, need.missing, demand.apps.list())).sorted()
    == [(privacy, 1, [1]), (privacy, 2, [0]), (wording, 1, [0, 1])]

  queue.remove(AppId(0))
  expect Set.of(queue.demand.keys()) == Set.of(needs_of(file, roster()))
  queue.remove(AppId(1))
  expect queue.demand.is_empty()
}
