import ./fixtures { ana, ken_post, mei_post, new_file, opinion, privacy, roster, rui_post, wording }

test "cases line up by when they were submitted, whatever order they come in" {
  var queue = Queue()
  for (app, submitted_at) in [(3, 20), (1, 30), (4, 10), (2, 20), (3, 20)] {
    queue.put(OpenCase(new_file(app, submitted_at), roster()))
  }

  expect queue.cases.map(case => Int(case.app)) == [4, 2, 3, 1]
  queue.remove(Rank { since: 20, app: AppId(2) })
  expect queue.cases.map(case => Int(case.app)) == [4, 3, 1]
}

test "a case needs only what's unfinished, from those who may do it" {
  var file = new_file()
  file.add_opinion(opinion(ana, privacy))
  file.add_opinion(opinion(ana, wording))
  expect needs_of(file, roster()) == [
    Need { check: privacy, minutes: 30, missing: 1, candidates: [rui_post, ken_post, mei_post] },
  ]
}
