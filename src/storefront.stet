// The store's node. Developers send it their builds and appeals, and it publishes the decisions.
// It has no say in who reviews what, which the offices settle among themselves.
import ./case_file { AppId, CaseFile }
import ./clock { Minute }
import ./docket { Docket, Opinion }
import ./events { Event, Fate, Staleness }
import ./messages { Envelope }
import ./replica { Replica, silence_timeout }
import ./staff { Check, OfficeId, Roster }

pub type Storefront {
  roster: Roster,
  pub readonly replica: Replica,
  answered: Set<(AppId, OfficeId, Size)> = Set(),  // By version, to keep repeats out of the trace.
  events: List<Event> = [],
}

pub fn Storefront.new(roster: Roster) -> Storefront {
  Storefront { roster, replica: Replica(:store, roster) }
}

pub fn Storefront.submit(edit self, app: AppId, checks: [Check], office: OfficeId, now: Minute) {
  @replica.add(CaseFile(app, Docket(now, copy checks), office), now)
  @events.push(Event { at: now, app, what: :submitted(office) })
}

pub fn Storefront.upload(edit self, app: AppId, changed: [Text], now: Minute) {
  counted = @replica.file(app).counted_opinions(@roster)
  @replica.change(app, now, file => file.add_build(copy changed))
  docket = @replica.file(app).docket
  canceled = counted.filter(opinion => not docket.counts(@roster, opinion))
  build = docket.current_build()
  @events.push(Event { at: now, app, what: :uploaded(build, copy changed, canceled) })
}

pub fn Storefront.appeal(edit self, app: AppId, now: Minute) {
  is_allowed = @replica.change(app, now, file => file.appeal())
  if is_allowed and @replica.file(app).docket.entries.last() is some(:appeal(rejection)) {
    @events.push(Event { at: now, app, what: :appealed(rejection) })
  } else {
    @events.push(Event { at: now, app, what: :appeal_refused })
  }
}

pub fn Storefront.receive(edit self, envelope: Envelope, now: Minute) {
  if envelope.message is :update(file) | :finished(file) {
    for opinion in file.opinions { @note_if_late(file.app, opinion, now) }
  }

  _ = @replica.receive(envelope, now)
  if envelope.message is :finished(file) and envelope.from is :office(office) {
    @answer(office, file.app, file.docket.version(), now)
  }
}

// Returns what to send in this minute.
pub fn Storefront.flush(edit self, now: Minute) -> List<Envelope> { @replica.flush(now, []) }

pub fn Storefront.take_events(edit self) -> List<Event> { replace(edit @events, []) }

// An opinion is late if it took as long as a silence does, or if events have overtaken it.
fn Storefront.note_if_late(edit self, app: AppId, opinion: Opinion, now: Minute) {
  file = @replica.file(app)
  if file.opinions.has(opinion) { return }
  fate: Fate = if not file.docket.counts(@roster, opinion) {
    :canceled
  } else if file.docket.is_open() {
    :counts
  } else {
    :missed_decision
  }

  if fate != :counts or now - opinion.given_at >= silence_timeout {
    @events.push(Event { at: now, app, what: :late_opinion(opinion, fate) })
  }
}

// Returns why a request that an office made at this version can't be granted, if it can't.
fn staleness(file: CaseFile, office: OfficeId, version: Size) -> Staleness? {
  docket = file.docket
  if docket.build_at(version) != docket.current_build() {
    :newer_build(docket.current_build())
  } else if version != docket.version() {
    :already_decided
  } else if file.custody.holder != office {
    :moved_to(file.custody.holder)
  } else {
    none
  }
}

// The decision rests on every opinion that the store has heard of, and not just on the holder's.
fn Storefront.answer(edit self, office: OfficeId, app: AppId, version: Size, now: Minute) {
  is_first = @answered.add((app, office, version))
  if staleness(@replica.file(app).value, office, version) is some(reason) {
    if is_first {
      @events.push(Event { at: now, app, what: :late_request(office, reason) })
    }

    return
  }

  decision = @replica.change(app, now, file => file.decide(@roster))
    else panic("an office asks only when the case is open and every check is finished")
  build = @replica.file(app).docket.build_at(version)
  @events.push(Event { at: now, app, what: :decided(office, build, decision) })
}
