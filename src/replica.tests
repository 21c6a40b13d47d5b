import ./fixtures { ana, lisbon, new_file, opinion, roster, tokyo, wording }

const app = AppId(0)

fn new_replica(office: OfficeId) -> Replica { Replica(:office(office), roster()) }

fn Replica.updates(edit self, now: Minute) -> List<Envelope> {
  @flush(now, () => Status {}).filter(envelope => envelope.message is :update(_))
}

fn recipients(envelopes: [Envelope]) -> List<Node> { envelopes.map(envelope => envelope.to) }

fn receipt(sent_at: Minute) -> Envelope {
  Envelope { from: :office(tokyo), to: :office(lisbon), sent_at, message: :receipt(app, sent_at) }
}

test "a change is sent at once, and then with each heartbeat until it's confirmed" {
  var replica = new_replica(lisbon)
  replica.add(new_file(), 1)
  expect recipients(replica.updates(1)) == [:store, :office(tokyo)]
  expect replica.updates(2).is_empty()
  expect recipients(replica.updates(5)) == [:store, :office(tokyo)]
  _ = replica.receive(receipt(sent_at: 1), 6)
  expect recipients(replica.updates(10)) == [:store]
}

test "a late receipt doesn't confirm a newer change" {
  var replica = new_replica(lisbon)
  replica.add(new_file(), 1)
  replica.change(app, 2, file => file.add_opinion(opinion(ana, wording)))
  _ = replica.receive(receipt(sent_at: 1), 3)
  expect recipients(replica.updates(5)) == [:store, :office(tokyo)]
}

test "news is confirmed and passed on, and a repeat is only confirmed" {
  var replica = new_replica(lisbon)
  message: Message = :update(Frozen.of(new_file()))
  update = Envelope { from: :office(tokyo), to: :office(lisbon), sent_at: 1, message }
  expect replica.receive(update, 2)
  sent = replica.flush(2, () => Status {})
  expect recipients(sent) == [:office(tokyo), :store]
  expect sent[0].message == :receipt(app, 1) and sent[1].message == message

  expect not replica.receive(update, 3)
  expect replica.flush(3, () => Status {}).map(envelope => envelope.message) == [:receipt(app, 1)]
}

test "updates for a silent node wait until it's heard again" {
  var replica = new_replica(lisbon)
  expect not replica.is_silent(:office(tokyo), 29) and replica.is_silent(:office(tokyo), 30)
  replica.add(new_file(), 30)
  expect replica.updates(30).is_empty()
  _ = replica.receive(receipt(sent_at: 0), 33)
  expect recipients(replica.updates(35)) == [:office(tokyo)]
}

test "an office is lost only after 30 minutes in which the store was never quiet for over 15" {
  (heard_at, is_lost) =
    each(([15, 30], true), ([15, 29], false), ([16, 30], false), ([14, 30], false))
  var replica = new_replica(lisbon)
  for now in heard_at {
    _ = replica.receive(
      Envelope {
        from: :store,
        to: :office(lisbon),
        sent_at: 0,
        message: :heartbeat(Frozen.of(Status {})),
      },
      now,
    )
  }

  expect replica.is_lost(tokyo, 30) == is_lost
}
