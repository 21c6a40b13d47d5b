// What every node does, whether it's an office or the store: it keeps a copy of each case, passes
// on each change until every other node has confirmed it, and notices who has gone silent.
import ./case_file { AppId, CaseFile }
import ./clock { Minute }
import ./messages { Envelope, Message, Node, Status }
import ./staff { OfficeId, Roster }

// The minutes between heartbeats, and between tries of a message that hasn't been confirmed.
const heartbeat_interval = 5

// A node is silent once nothing has come from it for this many minutes.
pub const silence_timeout = 30

// A longer gap than this between a node's messages breaks the contact with it.
const longest_gap = 3 * heartbeat_interval

pub fn is_heartbeat_due(now: Minute) -> Bool { now % heartbeat_interval == 0 }

type Peer {
  last_heard: Minute = 0,
  in_contact_since: Minute = 0,
  unconfirmed: Map<AppId, Minute> = Map(),  // When each case that it may lack last changed.
}

fn Peer.is_silent(self, now: Minute) -> Bool { now - @last_heard >= silence_timeout }

pub type Replica {
  node: Node,
  peers: Map<Node, Peer>,
  pub readonly files: Map<AppId, Frozen<CaseFile>> = Map(),
  just_changed: Set<AppId> = Set(),
  outbox: List<(Node, Message)> = [],
}

pub fn Replica.new(node: Node, roster: Roster) -> Replica {
  var peers = Map<Node, Peer>()
  peers[:store] = Peer {}
  for id: OfficeId, _ in roster.offices { peers[:office(id)] = Peer {} }
  peers.retain((other, _) => other != node)
  Replica { node, peers }
}

pub fn Replica.has(self, app: AppId) -> Bool { @files.has(app) }

pub fn Replica.file(self, app: AppId) -> read Frozen<CaseFile> {
  @files.get(app) else panic("a case is only named after it has arrived")
}

pub fn Replica.add(edit self, take file: CaseFile, now: Minute) {
  require not @files.has(file.app)

  @spread(file.app, now)
  @files[file.app] = Frozen.of(file)
}

// Changes this node's copy of a case, and lets the others know.
pub fn Replica.change<R: Owned>(
  edit self,
  app: AppId,
  now: Minute,
  change: nonblocking fn(edit CaseFile) -> R,
) -> R {
  @spread(app, now)
  edit file = @files.get(app) else panic("a case is only changed after it has arrived")
  file.edit_value(change)
}

// Takes in a message, and returns whether it had news of a case. News is passed on too, since its
// sender may go silent before it has reached everyone.
pub fn Replica.receive(edit self, envelope: Envelope, now: Minute) -> Bool {
  edit sender = @peers.get(envelope.from) else panic("messages come from the other nodes")
  if now - sender.last_heard > longest_gap { sender.in_contact_since = now }
  sender.last_heard = now
  match envelope.message {
    :heartbeat(_) => false
    :receipt(app, sent_at) => {
      // A receipt for an older copy doesn't confirm a change that was made since.
      if sender.unconfirmed.get(app) is some(changed_at) and changed_at <= sent_at {
        _ = sender.unconfirmed.swap_remove(app)
      }

      false
    }
    :update(file) | :finished(file) => {
      @send(envelope.from, :receipt(file.app, envelope.sent_at))
      is_news = @merge(file)
      if is_news { @spread(file.app, now, except: envelope.from) }
      is_news
    }
  }
}

pub fn Replica.has_just_changed(self, app: AppId) -> Bool { @just_changed.has(app) }

// Returns whether any case has changed in this minute.
pub fn Replica.has_news(self) -> Bool { not @just_changed.is_empty() }

pub fn Replica.is_silent(self, node: Node, now: Minute) -> Bool { @peer(node).is_silent(now) }

// Returns whether another office has been silent while the store could be heard throughout, and
// still can. An office that's cut off hears nobody, and mustn't conclude that the others are gone.
pub fn Replica.is_lost(self, office: OfficeId, now: Minute) -> Bool {
  store = @peer(:store)
  if store.is_silent(now) { return false }
  store.last_heard - max(store.in_contact_since, @peer(:office(office)).last_heard)
    >= silence_timeout
}

pub fn Replica.last_heard(self, office: OfficeId) -> Minute { @peer(:office(office)).last_heard }

pub fn Replica.send(edit self, to: Node, take message: Message) { @outbox.push((to, message)) }

// Returns what to send in this minute. Call it once, after the minute's last change. Only a
// heartbeat carries a status, so `status` isn't called in the minutes between them.
pub fn Replica.flush(edit self, now: Minute, status: fn() -> Status) -> List<Envelope> {
  heartbeat: Message? = if is_heartbeat_due(now) { :heartbeat(Frozen.of(status())) } else { none }
  for node, peer in @peers {
    if heartbeat is some(message) { @outbox.push((node, message)) }
    if peer.is_silent(now) { continue }

    due = if is_heartbeat_due(now) {
      peer.unconfirmed.keys()
    } else {
      @just_changed.keys().filter(app => peer.unconfirmed.has(app))
    }

    for app in due { @outbox.push((node, :update(@file(app)))) }
  }

  @just_changed.clear()
  replace(edit @outbox, [])
    .map(((to, message)) => Envelope { from: @node, to, sent_at: now, message })
}

fn Replica.peer(self, node: Node) -> read Peer {
  @peers.get(node) else panic("a node only asks about the others")
}

fn Replica.merge(edit self, other: Frozen<CaseFile>) -> Bool {
  if edit @files.get(other.app) is some(file) {
    return file.edit_value(own => own.merge(other.value))
  }

  @files[other.app] = other
  true
}

fn Replica.spread(edit self, app: AppId, now: Minute, except: Node? = none) {
  @just_changed.add(app)
  for node, edit peer in @peers {
    if node != except { peer.unconfirmed[app] = now }
  }
}

pub spec fn keeps_other_cases(before: Replica, after: Replica, app: AppId) -> Bool {
  every other: AppId {
    other == app or after.files.get(other) == before.files.get(other)
  }
}
