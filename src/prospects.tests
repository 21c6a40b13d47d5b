import ./fixtures {
  all_passed, ana, ken, ken_post, lisbon, mei_post, new_file, opinion, privacy, roster, rui,
  rui_post, tokyo, wording,
}

fn file_with(opinions: [Opinion]) -> CaseFile {
  var file = new_file()
  for given in opinions { file.add_opinion(given) }
  file
}

// It lacks only a second opinion on privacy.
fn nearly_finished() -> CaseFile { file_with([opinion(ana, privacy), opinion(ana, wording)]) }

test "a missing opinion is waited for only if someone independent is left to give it" {
  expect can_advance(nearly_finished(), [], roster(), Absences { silent: [tokyo] })
  expect not can_advance(nearly_finished(), [], roster(), Absences {
    away: [rui_post],
    silent: [tokyo],
  })
}

// A run hardly ever gets to its last minute with one of these still unsent.
test "an opinion that an office has is waited for, even if its reviewer is gone" {
  gone = Absences { away: [ken_post, mei_post], silent: [lisbon] }
  file = nearly_finished()
  expect can_advance(file, [opinion(each(rui, ken), privacy)], roster(), gone)
  expect not can_advance(file, file.opinions + [opinion(ken, wording)], roster(), gone)

  var rebuilt = nearly_finished()
  rebuilt.add_build(["sdk"])
  expect not can_advance(rebuilt, [opinion(ken, privacy)], roster(), gone)
}

test "a finished case is waited for until it's decided, unless every office is silent" {
  var file = file_with(all_passed())
  expect can_advance(file, [], roster(), Absences { away: [ken_post, mei_post], silent: [lisbon] })
  expect not can_advance(file, [], roster(), Absences { silent: [lisbon, tokyo] })
  _ = file.decide(roster())
  expect not can_advance(file, [], roster(), Absences {})
}
