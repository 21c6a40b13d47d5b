// A plain model of the store. From the timeline and the messages that arrive, it works out all that
// the store should do in each minute, and compares that with what it did.
import ./case_file { AppId, CaseFile }
import ./clock { Minute }
import ./docket { Decision }
import ./events { Event, Happening, Staleness }
import ./messages { Envelope }
import ./scenario { Action, Scenario }
import ./staff { OfficeId }
import ./views { View, cues_at }

pub type StoreAuditor {
  scenario: read Scenario,
  pub readonly views: List<View>,
  requests: Set<(AppId, OfficeId, Int)> = Set(),
  expected: List<(AppId, Happening)> = [],
}

pub fn StoreAuditor.new(scenario: Scenario) -> StoreAuditor {
  StoreAuditor { scenario, views: List.filled_by(scenario.apps.size, app => View(scenario, app)) }
}

pub fn StoreAuditor.observe(edit self, now: Minute, arrived: [Envelope], events: [Event]) {
  for cue in cues_at(@scenario, now) { @perform(cue.action) }
  for envelope in arrived {
    :update(file) | :finished(file) = envelope.message else continue

    // No node has a docket that the store didn't write, or another submission time.
    view = @views[Int(file.app)]
    expect file.docket.entries == view.history.first_items(file.docket.entries.size)
    expect file.docket.submitted_at == view.submitted_at and file.docket.checks == view.checks
    if envelope.from == :store { view.audit_copy(file.value, envelope.sent_at) }

    if envelope.to != :store { continue }
    @receive(file.value, now)
    if envelope.message is :finished(_) and envelope.from is :office(office) {
      @answer(file.app, office, file.docket.entries.size)
    }
  }

  done = events.filter(event => is_by_store(event.what)).map(event => (event.app, event.what))
  expect done == replace(edit @expected, [])
}

fn is_by_store(what: Happening) -> Bool {
  what is :submitted(_)
    | :uploaded(_, _, _)
    | :appealed(_)
    | :appeal_refused
    | :decided(_, _, _)
    | :late_opinion(_, _)
    | :late_request(_, _)
}

fn StoreAuditor.perform(edit self, action: Action) {
  match action {
    :submit(app, office) => @expected.push((app, :submitted(office)))
    :build(app, changed) => {
      edit view = @views[Int(app)]
      canceled = view.counted().filter(opinion => {
        view.checks[Int(opinion.check)].covers.any(part => changed.has(part))
      })

      view.history.push(:build(changed))
      @expected.push((app, :uploaded(view.build(), changed, canceled)))
    }
    :appeal(app) => {
      edit view = @views[Int(app)]
      if view.history.last() is some(:decision(rejection)) and not rejection.is_approved {
        @expected.push((app, :appealed(rejection)))
        view.history.push(:appeal(rejection))
      } else {
        @expected.push((app, :appeal_refused))
      }
    }
    else => {}
  }
}

fn StoreAuditor.receive(edit self, file: CaseFile, now: Minute) {
  edit view = @views[Int(file.app)]
  for opinion in file.opinions {
    if view.opinions.has(opinion) { continue }
    if not view.counts(opinion) {
      @expected.push((file.app, :late_opinion(opinion, :canceled)))
    } else if not view.is_open() {
      @expected.push((file.app, :late_opinion(opinion, :missed_decision)))
    } else if now >= opinion.given_at + 30 {
      @expected.push((file.app, :late_opinion(opinion, :counts)))
    }
  }

  view.learn(file, now)
}

// A request that isn't out of date is granted at once, on every valid opinion that has arrived.
fn StoreAuditor.answer(edit self, app: AppId, office: OfficeId, version: Int) {
  is_first = @requests.add((app, office, version))
  edit view = @views[Int(app)]
  if refusal(view, office, version) is some(reason) {
    if is_first { @expected.push((app, :late_request(office, reason))) }
    return
  }

  expect view.is_open() and view.check_ids().all(id => view.missing(id) == 0)
  opinions = view.counted()
  decision = Decision {
    is_approved: not opinions.any(given => given.verdict == :objection),
    opinions,
  }

  @expected.push((app, :decided(office, view.build(), decision)))
  view.history.push(:decision(decision))
}

fn refusal(view: View, office: OfficeId, version: Int) -> Staleness? {
  unseen = view.history[version..]
  if unseen.any(entry => entry is :build(_)) { return :newer_build(view.build()) }
  if unseen.any(entry => entry is :decision(_)) { return :already_decided }
  if view.custody.holder != office { return :moved_to(view.custody.holder) }
  none
}
