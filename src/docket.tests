import ./fixtures {
  all_passed, ana, ken, mei, new_docket, opinion, privacy, roster, rui, sho, wording,
}

fn is_approved(docket: Docket, opinions: [Opinion]) -> Bool? {
  docket.judge(roster(), opinions)?.is_approved
}

test "every check has to be finished" {
  expect is_approved(new_docket(), all_passed()) == true
  var opinions = all_passed()
  _ = opinions.remove(each(0..3))
  expect is_approved(new_docket(), opinions) is none
}

test "one person can't supply both opinions" {
  again = Opinion { ..opinion(ana, privacy), given_at: 99 }
  expect is_approved(new_docket(), [opinion(ana, privacy), again, opinion(rui, wording)]) is none
}

test "an unqualified opinion neither passes a check nor fails it" {
  two = [opinion(ana, privacy), opinion(rui, privacy)]
  expect is_approved(new_docket(), two + [opinion(sho, wording)]) is none
  expect is_approved(new_docket(), all_passed() + [opinion(sho, wording, :objection)]) == true
}

test "an objection isn't outvoted" {
  expect is_approved(new_docket(), all_passed() + [opinion(ken, privacy, :objection)]) == false
}

test "a build cancels just the checks that cover what it changed" {
  var docket = new_docket()
  docket.add_build(["text"])
  docket.add_build([])
  expect docket.current_build() == 3
  expect all_passed().map(given => docket.counts(roster(), given)) == [true, true, false]
  expect is_approved(docket, all_passed()) is none
  expect is_approved(docket, all_passed() + [opinion(ana, wording, version: 1)]) == true
}

test "an objection lasts until a build changes what it was about" {
  var docket = new_docket()
  opinions = all_passed() + [opinion(ken, wording, :objection)]
  docket.add_build([])
  expect is_approved(docket, opinions) == false
  docket.add_build(["ui"])
  expect is_approved(docket, opinions + [opinion(ken, wording, version: 2)]) == true
}

test "a build is decided once, and a new one reopens the case" {
  var docket = new_docket()
  expect docket.decide(roster(), all_passed()) is not none
  expect docket.decide(roster(), all_passed()) is none
  docket.add_build(["sdk"])
  expect docket.is_open() and docket.decision() is none
}

// Ana and Rui passed the privacy check, and Ken objected to the wording.
fn rejected() -> List<Opinion> {
  [opinion(ana, privacy), opinion(rui, privacy), opinion(ken, wording, :objection)]
}

fn appealed() -> Docket {
  var docket = new_docket()
  expect docket.decide(roster(), rejected())?.is_approved == false
  expect docket.appeal()
  docket
}

test "only a rejection can be appealed" {
  var docket = new_docket()
  expect not docket.appeal()
  _ = docket.decide(roster(), all_passed())
  expect not docket.appeal()

  var already = appealed()
  expect not already.appeal()
}

test "an appeal reopens just the checks that failed" {
  expect is_approved(appealed(), rejected()) is none
  expect is_approved(appealed(), rejected() + [opinion(mei, wording, version: 2)]) == true
}

test "nobody who had a part in a rejection hears its appeal" {
  insider = each(ana, rui, ken)
  expect not appealed().may_review(roster(), insider, wording, rejected())
  expect is_approved(appealed(), rejected() + [opinion(insider, wording, version: 2)]) is none
  expect appealed().may_review(roster(), mei, wording, rejected())
}

test "nor does someone whose opinion came too late for it" {
  late = opinion(mei, wording, :objection)
  expect not appealed().may_review(roster(), mei, wording, rejected() + [late])
}

test "a second appeal can't go back to the first reviewers" {
  var docket = appealed()
  opinions = rejected() + [opinion(mei, wording, :objection, version: 2)]
  expect docket.decide(roster(), opinions)?.is_approved == false
  expect docket.appeal()
  expect not docket.may_review(roster(), each(ken, mei), wording, opinions)
}

test "only a build that changes the appealed part makes it a fresh review" {
  var docket = appealed()
  docket.add_build(["sdk"])
  expect not docket.may_review(roster(), ken, wording, rejected())
  expect docket.may_review(roster(), ana, privacy, rejected())
  docket.add_build(["ui"])
  expect docket.may_review(roster(), ken, wording, rejected())
}

test "the first reviewer isn't offered the second opinion" {
  expect not new_docket().may_review(roster(), ana, privacy, [opinion(ana, privacy)])
  expect new_docket().may_review(roster(), rui, privacy, [opinion(ana, privacy)])
}
