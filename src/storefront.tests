import ./events { Happening }
import ./fixtures {
  all_passed, ana, checklist, ken, lisbon, new_file, opinion, roster, tokyo, wording,
}
import ./messages { Message }

const app = AppId(0)

fn new_store() -> Storefront {
  var store = Storefront(roster())
  store.submit(app, checklist(), lisbon, 0)
  expect store.happenings() == [:submitted(lisbon)]
  store
}

fn Storefront.happenings(edit self) -> List<Happening> { @take_events().map(event => event.what) }

fn Storefront.hear(edit self, from: OfficeId, take message: Message) {
  @receive(Envelope { from: :office(from), to: :store, sent_at: 1, message }, 2)
}

fn finished_file() -> Frozen<CaseFile> {
  var file = new_file()
  for given in all_passed() { file.add_opinion(given) }
  Frozen.of(file)
}

test "a request that's repeated gets one decision" {
  var store = new_store()
  for _ in 0..2 { store.hear(lisbon, :finished(finished_file())) }
  expect store.happenings() is [:decided(_, 1, decision)] and decision.is_approved
}

test "a request that crossed a new build is turned down" {
  var store = new_store()
  store.upload(app, ["ui"], 1)
  for _ in 0..2 { store.hear(lisbon, :finished(finished_file())) }
  expect store.happenings() == [
    :uploaded(2, ["ui"], []),
    :late_opinion(opinion(ana, wording), :canceled),
    :late_request(lisbon, :newer_build(2)),
  ]
}

test "an office that has lost the case can't close it" {
  var store = new_store(), taken = new_file()
  taken.move_to(tokyo, 1)
  store.hear(tokyo, :update(Frozen.of(taken)))
  store.hear(lisbon, :finished(finished_file()))
  expect store.happenings() == [:late_request(lisbon, :moved_to(tokyo))]
}

test "an objection counts even if the holder hasn't heard of it" {
  var store = new_store(), other = new_file()
  other.add_opinion(opinion(ken, wording, :objection))
  store.hear(tokyo, :update(Frozen.of(other)))
  store.hear(lisbon, :finished(finished_file()))
  expect store.happenings() is [:decided(_, 1, decision)] and not decision.is_approved
  store.appeal(app, 3)
  expect store.happenings() is [:appealed(_)]
}

test "a new build names the opinions that it cancels" {
  var store = new_store()
  store.hear(lisbon, :update(finished_file()))
  store.upload(app, ["text"], 3)
  store.appeal(app, 3)
  expect store.happenings() == [:uploaded(2, ["text"], [opinion(ana, wording)]), :appeal_refused]
}
