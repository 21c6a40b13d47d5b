// Drives the nodes and the network through a scenario, a minute at a time.
import ./case_file { AppId, CaseFile }
import ./clock { Minute, minutes_per_day }
import ./events { Event }
import ./messages { Envelope }
import ./network { Network }
import ./office { Office }
import ./prospects { Absences, can_advance }
import ./scenario { Action, Scenario }
import ./staff { OfficeId, PostId, ReviewerId, Roster }
import ./storefront { Storefront }

pub data Outcome {
  events: List<Event>,
  files: List<CaseFile>,  // The store's copies at the end, in the order of the scenario's apps.
  absences: Absences,
}

type World {
  network: Network,
  store: Storefront,
  offices: List<Office>,
  posts: Map<ReviewerId, List<PostId>>,  // Someone who leaves or returns does so in all of theirs.
  events: List<Event> = [],
}

// Runs until the timeline is over, nobody has had work for a while, and no case can advance.
pub fn run(scenario: Scenario) -> Outcome {
  run_watched(scenario, (_, _, _) => {})
}

// The same, and after each minute it shows `watch` the messages that arrived and what happened.
pub fn run_watched(scenario: Scenario, watch: fn(Minute, [Envelope], [Event])) -> Outcome {
  roster = scenario.roster
  var world = World {
    network: Network(scenario.network),
    store: Storefront(roster),
    offices: roster.office_ids().map(id => Office(id, roster, scenario.is_sharing)),
    posts: roster.post_ids().group_by(id => roster.reviewer_of(id)),
  }

  quiet_period = quiet_period(scenario)
  var now = 0, next_cue = 0, last_active = scenario.timeline.last()?.at else 0
  while now <= last_active + quiet_period {
    world.finish_work(scenario, now)
    while scenario.timeline.get(next_cue) is some(cue) and cue.at == now {
      world.perform(scenario, cue.action, now)
      next_cue += 1
    }

    arrived = world.network.deliver(now)
    first_event = world.events.size
    world.exchange_messages(arrived, now)
    watch(now, arrived, world.events[first_event..])
    if world.offices.any(office => not office.tasks.is_empty()) {
      last_active = max(last_active, now)
    }

    // Lost messages can hold a case up for any length of time, so it may need another quiet period.
    if now == last_active + quiet_period and world.has_work_left(roster) { last_active = now }

    now += 1
  }

  Outcome {
    files: List.filled_by(scenario.apps.size, at => copy world.store.replica.file(AppId(at)).value),
    absences: world.absences(roster),
    events: take world.events,
  }
}

// Every shift comes round twice in this time, and there's room for a chain of the slowest messages.
fn quiet_period(scenario: Scenario) -> Int {
  extra_delays =
    scenario.timeline.map(cue => if cue.action is :slow(_, minutes) { minutes } else { 0 })
  slowest_message = scenario.network.max_delay + 2 * (extra_delays.max() else 0)
  2 * minutes_per_day + 8 * slowest_message
}

fn World.office(self, id: OfficeId) -> edit Office { @offices[Int(id)] }

fn World.absences(self, roster: Roster) -> Absences {
  Absences {
    away: @offices.flat_map(office => office.away),
    silent: roster.office_ids().filter(id => @network.is_silent(id)),
  }
}

fn World.has_work_left(self, roster: Roster) -> Bool {
  absences = @absences(roster)
  reachable = roster.office_ids().filter(id => not absences.silent.has(id))
  @store.replica.files.any((app, file) => {
    on_hand = reachable.flat_map(id => @office(id).opinions_on(app))
    can_advance(file.value, on_hand, roster, absences)
  })
}

// This comes first in a minute, so that someone who leaves just as they finish has still finished.
fn World.finish_work(edit self, scenario: Scenario, now: Minute) {
  for edit office in @offices {
    office.finish_work(now, task => {
      scenario.app(task.app).verdict(task.check, scenario.roster.reviewer_of(task.post), task.build)
    })
  }
}

fn World.perform(edit self, scenario: Scenario, action: Action, now: Minute) {
  match action {
    :submit(app, office) => @store.submit(app, scenario.app(app).checks, office, now)
    :build(app, changed) => @store.upload(app, changed, now)
    :appeal(app) => @store.appeal(app, now)
    :leave(id) => for post in @posts[id] {
      @office(scenario.roster.office_of(post)).vacate_post(post, now)
    }
    :come_back(id) => for post in @posts[id] {
      @office(scenario.roster.office_of(post)).resume_post(post)
    }
    :silence(office) => @network.silence(office)
    :slow(office, minutes) => @network.slow(office, minutes)
    :restore(office) => @network.restore(office)
  }
}

fn World.exchange_messages(edit self, arrived: [Envelope], now: Minute) {
  for envelope in arrived {
    match envelope.to {
      :store => @store.receive(envelope, now)
      :office(id) => @office(id).receive(envelope, now)
    }
  }

  for envelope in take @store.flush(now) { @network.send(envelope) }
  @events.append(@store.take_events())
  for edit office in @offices {
    for envelope in take office.step(now) { @network.send(envelope) }
    @events.append(office.take_events())
  }
}
