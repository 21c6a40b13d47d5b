// The store's node. Developers send it their builds and appeals, and it publishes the decisions.
// It has no say in who reviews what, which the offices settle among themselves.
import ./case_file { AppId, CaseFile }
import ./clock { Minute }
import ./docket { Docket, Opinion, is_fair }
import ./events { Event, Fate, Staleness }
import ./messages { Envelope, Status }
import ./replica { Replica, keeps_other_cases, silence_timeout }
import ./staff { Check, OfficeId, Roster }

pub type Storefront {
  roster: Roster,
  pub readonly replica: Replica,
  answered: Set<(AppId, OfficeId, Size)> = Set(),  // By version, to keep repeats out of the trace.
  events: List<Event> = [],
}
  claim every method { @roster == old @roster }

  // Whatever the store does, each case keeps its waiting time and its finished checks.
  claim every method {
    every app, before in old @replica.files {
      @replica.files.get(app) is some(after)
        and after.docket.submitted_at == before.docket.submitted_at
        and every opinion in before.opinions { after.opinions.has(opinion) }
    }
  }

pub fn Storefront.new(roster: Roster) -> Storefront {
  Storefront { roster, replica: Replica(:store, roster) }
}

pub fn Storefront.submit(edit self, app: AppId, checks: [Check], office: OfficeId, now: Minute) {
  // The waiting time starts now, and the case has the app's whole checklist.
  claim @replica.files.get(app) is some(file)
    and file.app == app
    and file.custody.holder == office
    and file.docket.submitted_at == now
    and file.docket.checks == checks
    and file.docket.entries.is_empty()
    and file.opinions.is_empty()
  claim keeps_other_cases(old @replica, @replica, app)

  @replica.add(CaseFile(app, Docket(now, copy checks), office), now)
  @events.push(Event { at: now, app, what: :submitted(office) })
}

pub fn Storefront.upload(edit self, app: AppId, changed: [Text], now: Minute) {
  claim (old @replica).files.get(app) is some(before)
    and @replica.files.get(app) is some(after)
    and after.docket.entries == before.docket.entries + [:build(copy changed)]
    and is_same_case(before.value, after.value)
    and after.opinions == before.opinions
  claim keeps_other_cases(old @replica, @replica, app)

  counted = @replica.file(app).counted_opinions(@roster)
  @replica.change(app, now, file => file.add_build(copy changed))
  docket = @replica.file(app).docket
  canceled = counted.filter(opinion => not docket.counts(@roster, opinion))
  build = docket.current_build()
  @events.push(Event { at: now, app, what: :uploaded(build, copy changed, canceled) })
}

pub fn Storefront.appeal(edit self, app: AppId, now: Minute) {
  claim (old @replica).files.get(app) is some(before)
    and @replica.files.get(app) is some(after)
    and is_same_case(before.value, after.value)
    and after.opinions == before.opinions
    and if before.docket.entries.last() is some(:decision(rejection))
        and not rejection.is_approved {
          after.docket.entries == before.docket.entries + [:appeal(rejection)]
        } else {
          after.docket.entries == before.docket.entries
        }

  claim keeps_other_cases(old @replica, @replica, app)

  is_allowed = @replica.change(app, now, file => file.appeal())
  if is_allowed and @replica.file(app).docket.entries.last() is some(:appeal(rejection)) {
    @events.push(Event { at: now, app, what: :appealed(rejection) })
  } else {
    @events.push(Event { at: now, app, what: :appeal_refused })
  }
}

pub fn Storefront.receive(edit self, envelope: Envelope, now: Minute) {
  claim if envelope.message is :update(file) | :finished(file) {
    keeps_other_cases(old @replica, @replica, file.app)
  } else {
    identical(@replica.files, (old @replica).files)
  }

  // The store keeps every opinion that it has been sent, and makes none up.
  claim if envelope.message is :update(file) | :finished(file)
      and (old @replica).files.get(file.app) is some(before) {
    @replica.files.get(file.app) is some(after)
      and is_same_case(before.value, after.value)
      and after.custody == max(before.custody, file.custody)
      and every opinion: Opinion {
        after.opinions.has(opinion) == (before.opinions.has(opinion) or file.opinions.has(opinion))
      }
  }

  // It decides a case exactly if the holder asks, and has seen the whole docket. A copy is never
  // ahead of the store's, which is the only writer.
  claim if envelope.message is :update(file) | :finished(file)
      and (old @replica).files.get(file.app) is some(before)
      and file.docket.entries.size <= before.docket.entries.size
      and @replica.files.get(file.app) is some(after) {
    if envelope.message is :finished(_)
        and envelope.from == :office(after.custody.holder)
        and file.docket.entries.size == before.docket.entries.size {
      was_decided(before.docket, after.value, @roster)
    } else {
      after.docket == before.docket
    }
  }

  if envelope.message is :update(file) | :finished(file) {
    for opinion in @replica.file(file.app).opinions_new_in(file.value) {
      @note_if_late(file.app, opinion, now)
    }
  }

  _ = @replica.receive(envelope, now)
  if envelope.message is :finished(file) and envelope.from is :office(office) {
    @answer(office, file.app, file.docket.version(), now)
  }
}

// Returns what to send in this minute. The store has no staff for its heartbeats to tell of.
pub fn Storefront.flush(edit self, now: Minute) -> List<Envelope> {
  @replica.flush(now, () => Status {})
}

pub fn Storefront.take_events(edit self) -> List<Event> { replace(edit @events, []) }

// An opinion is late if it took as long as a silence does, or if events have overtaken it.
fn Storefront.note_if_late(edit self, app: AppId, opinion: Opinion, now: Minute) {
  file = @replica.file(app)
  fate: Fate = if not file.docket.counts(@roster, opinion) {
    :canceled
  } else if file.docket.is_open() {
    :counts
  } else {
    :missed_decision
  }

  if fate != :counts or now - opinion.given_at >= silence_timeout {
    @events.push(Event { at: now, app, what: :late_opinion(opinion, fate) })
  }
}

// Returns why a request that an office made at this version can't be granted, if it can't.
fn staleness(file: CaseFile, office: OfficeId, version: Size) -> Staleness? {
  claim (result is none) == (version == file.docket.entries.size and file.custody.holder == office)

  docket = file.docket
  if docket.build_at(version) != docket.current_build() {
    :newer_build(docket.current_build())
  } else if version != docket.version() {
    :already_decided
  } else if file.custody.holder != office {
    :moved_to(file.custody.holder)
  } else {
    none
  }
}

// The decision rests on every opinion that the store has heard of, and not just on the holder's.
fn Storefront.answer(edit self, office: OfficeId, app: AppId, version: Size, now: Minute) {
  // The trace tells of a decision exactly if one was recorded, and it's that one.
  claim (old @replica).files.get(app) is some(before)
    and @replica.files.get(app) is some(after)
    and is_same_case(before.value, after.value)
    and after.opinions == before.opinions
    and after.custody == before.custody
    and if version == before.docket.entries.size and before.custody.holder == office {
      was_decided(before.docket, after.value, @roster)
        and @events.size == (old @events).size + 1
        and @events.last()?.what is some(:decided(_, _, decision))
        and after.docket.entries.last() == :decision(decision)
    } else {
      after.docket == before.docket and every event in @events {
        event.what is not :decided(_, _, _) or (old @events).has(event)
      }
    }

  claim keeps_other_cases(old @replica, @replica, app)

  is_first = @answered.add((app, office, version))
  if staleness(@replica.file(app).value, office, version) is some(reason) {
    if is_first {
      @events.push(Event { at: now, app, what: :late_request(office, reason) })
    }

    return
  }

  decision = @replica.change(app, now, file => file.decide(@roster))
    else panic("an office asks only when the case is open and every check is finished")
  build = @replica.file(app).docket.build_at(version)
  @events.push(Event { at: now, app, what: :decided(office, build, decision) })
}

spec fn is_same_case(before: CaseFile, after: CaseFile) -> Bool {
  after.app == before.app
    and after.docket.submitted_at == before.docket.submitted_at
    and after.docket.checks == before.docket.checks
}

// The docket was open, and has gained one decision, which is fair by all the opinions in the file.
spec fn was_decided(before: Docket, after: CaseFile, roster: Roster) -> Bool {
  before.entries.last() is not some(:decision(_))
    and after.docket.entries.last() is some(:decision(decision))
    and after.docket.entries == before.entries + [:decision(decision)]
    and is_fair(before, roster, after.opinions, decision)
}
