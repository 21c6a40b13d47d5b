// The simulated network. It delays, reorders, loses and repeats messages, as its seed dictates.
import random
import ./clock { Minute }
import ./messages { Envelope, Node }
import ./staff { OfficeId }

pub type Percent = Int where 0 <= it <= 100

// A run waits for the messages that a case needs, which above this could take practically forever.
pub const max_loss = 90

pub type Loss = Percent where it <= max_loss

pub data Conditions {
  min_delay: Int = 1,
  max_delay: Int = 1,
  loss: Loss = 0,
  repeats: Percent = 0,
  seed: Int = 1,
} where 1 <= min_delay <= max_delay

pub type Network {
  conditions: Conditions,
  rng: random.Rng,
  in_flight: Map<Minute, List<Envelope>> = Map(),  // By the time of arrival.
  silent: Set<Node> = Set(),
  extra_delays: Map<Node, Int> = Map(),
}

pub fn Network.new(conditions: Conditions) -> Network {
  Network { conditions, rng: random.new(conditions.seed) }
}

// Loses everything that the office sends from now on, and everything that arrives for it.
pub fn Network.silence(edit self, office: OfficeId) { @silent.add(:office(office)) }

pub fn Network.is_silent(self, office: OfficeId) -> Bool { @silent.has(:office(office)) }

// Adds a delay to everything that's sent to or from the office from now on.
pub fn Network.slow(edit self, office: OfficeId, minutes: Int) {
  @extra_delays[:office(office)] = minutes
}

pub fn Network.restore(edit self, office: OfficeId) {
  @silent.swap_remove(:office(office))
  _ = @extra_delays.swap_remove(:office(office))
}

pub fn Network.send(edit self, take envelope: Envelope) {
  if @silent.has(envelope.from) or @happens(@conditions.loss) { return }
  if @happens(@conditions.repeats) { @schedule(envelope) }
  @schedule(envelope)
}

// Removes and returns what arrives in this minute. Call it for every minute.
pub fn Network.deliver(edit self, now: Minute) -> List<Envelope> {
  var arrived = @in_flight.swap_remove(now) else return []
  arrived.retain(envelope => not @silent.has(envelope.to))
  arrived
}

fn Network.happens(edit self, chance: Percent) -> Bool { @rng.below(100) < chance }

fn Network.extra_delay(self, node: Node) -> Int { @extra_delays.get(node) else 0 }

fn Network.schedule(edit self, take envelope: Envelope) {
  delay = @rng.between(@conditions.min_delay, @conditions.max_delay)
  arrival = envelope.sent_at + delay + @extra_delay(envelope.from) + @extra_delay(envelope.to)
  @in_flight.get_or_insert(arrival, []).push(envelope)
}
