import ./fixtures { lisbon, tokyo }
import ./messages { Status }

fn ping(from: OfficeId, to: OfficeId, sent_at: Minute = 0) -> Envelope {
  Envelope {
    from: :office(from),
    to: :office(to),
    sent_at,
    message: :heartbeat(Frozen.of(Status {})),
  }
}

// Returns how many messages arrive in each of the first six minutes.
fn Network.arrivals(edit self) -> List<Int> { List.filled_by(6, now => @deliver(now).size) }

fn after_many_pings(conditions: Conditions) -> List<Int> {
  var network = Network(conditions)
  for _ in 0..1000 { network.send(ping(lisbon, tokyo)) }
  network.arrivals()
}

test "delays fill their range, and no more" {
  arrivals = after_many_pings(Conditions { min_delay: 2, max_delay: 4 })
  expect arrivals.map(count => count > 0) == [false, false, true, true, true, false]
  expect arrivals.sum() == 1000
}

test "messages are lost and repeated about as often as asked" {
  expect 650 < after_many_pings(Conditions { loss: 30 }).sum() < 750
  expect 1250 < after_many_pings(Conditions { repeats: 30 }).sum() < 1350
  expect 70 < after_many_pings(Conditions { loss: 90 }).sum() < 130
}

test "a silent office neither sends nor receives until it's restored" {
  var network = Network(Conditions {})
  network.silence(lisbon)
  network.send(ping(lisbon, tokyo))
  network.send(ping(tokyo, lisbon))
  expect network.deliver(1).is_empty()
  network.restore(lisbon)
  network.send(ping(lisbon, tokyo, sent_at: 1))
  expect network.deliver(2).size == 1
}

test "a slow office's messages are overtaken by those that it sends once it's restored" {
  var network = Network(Conditions {})
  network.slow(lisbon, 4)
  network.send(ping(lisbon, tokyo))
  network.restore(lisbon)
  network.send(ping(lisbon, tokyo, sent_at: 1))
  expect network.arrivals() == [0, 0, 1, 0, 0, 1]
}
