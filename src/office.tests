import random
import ./case_file { CaseFile }
import ./clock { Shift }
import ./fixtures {
  ana, ana_post, ken, ken_post, mei_post, lisbon, new_file, opinion, privacy, roster, rui, rui_post,
  tokyo, wording,
}
import ./messages { Message }

fn Office.hear(edit self, file: CaseFile, now: Minute) {
  @receive(
    Envelope { from: :store, to: :office(@id), sent_at: now, message: :update(Frozen.of(file)) },
    now,
  )
}

fn Office.happenings(edit self) -> List<Happening> { @take_events().map(event => event.what) }

// Runs one minute in which every opinion is a pass, and returns whether a decision was requested.
fn Office.run(edit self, now: Minute) -> Bool {
  @finish_work(now, _ => :pass)
  @step(now).any(envelope => envelope.message is :finished(_))
}

// Ana and Rui are both at work on the privacy check.
fn busy_office() -> Office {
  var office = Office(lisbon, roster())
  office.hear(new_file(), 0)
  _ = office.run(0)
  expect office.happenings() == [:started(ana_post, privacy, 1), :started(rui_post, privacy, 1)]
  office
}

test "an office finishes a case, and asks for a decision until it gets one" {
  var office = Office(lisbon, roster())
  office.hear(new_file(), 1)
  var requests = List<Minute>()
  for now in 1..=50 {
    if office.run(now) { requests.push(now) }
  }

  expect requests == [41, 45, 50]
  var decided = copy office.replica.file(AppId(0)).value
  expect decided.decide(roster())?.is_approved == true
  office.hear(decided, 51)
  expect not office.run(55)
}

test "an office leaves alone a case that it doesn't hold" {
  var office = Office(tokyo, roster())
  office.hear(new_file(), 0)
  _ = office.run(0)
  expect office.tasks.is_empty()
}

test "the case that has waited longest goes first, even if it came last" {
  var office = Office(lisbon, roster())
  office.hear(new_file(app: 0, submitted_at: 9), 10)
  office.hear(new_file(app: 1, submitted_at: 2), 10)
  _ = office.run(10)
  expect office.tasks.map(task => Int(task.app)) == [1, 1]
}

test "a check goes to a colleague when its reviewer leaves" {
  var office = Office(lisbon, roster()), file = new_file()
  for reviewer in [ana, rui] { file.add_opinion(opinion(reviewer, privacy)) }
  office.hear(file, 0)
  _ = office.run(0)
  office.vacate_post(ana_post, 5)
  _ = office.run(5)
  expect office.happenings() == [
    :started(ana_post, wording, 1),
    :stopped(ana_post, wording, :left),
    :started(rui_post, wording, 1),
  ]
  expect office.tasks[0].ends_at == 15
}

test "a build stops work only if it changes what's being examined" {
  var office = busy_office(), file = new_file()
  file.add_build(["ui"])
  office.hear(file, 5)
  expect office.happenings() == [:heard_of_build(lisbon, 2)]
  file.add_build(["sdk"])
  office.hear(file, 6)
  _ = office.run(6)
  expect office.happenings() == [
    :heard_of_build(lisbon, 3),
    :stopped(ana_post, privacy, :canceled),
    :stopped(rui_post, privacy, :canceled),
    :started(ana_post, privacy, 3),
    :started(rui_post, privacy, 3),
  ]
}

test "a reviewer's earlier opinion stops their work, unless there's a better reason" {
  reason: Interruption = each(:already_given, :canceled, :decided)
  var office = busy_office(), file = new_file()
  file.add_opinion(Opinion { ..opinion(ana, privacy), office: tokyo })
  if reason != :already_given {
    file.add_opinion(opinion(ken, privacy, :objection))
    file.add_opinion(opinion(ken, wording))
    _ = file.decide(roster())
  }

  if reason == :canceled { _ = file.appeal() }
  office.hear(file, 5)
  stopped: List<PostId> = if reason == :already_given { [ana_post] } else { [ana_post, rui_post] }
  expect office.happenings() == stopped.map(post => Happening.stopped(post, privacy, reason))
}

test "an opinion on another check, or on parts that have since changed, stops nobody" {
  var office = Office(lisbon, roster()), file = new_file()
  file.add_build(["sdk"])
  office.hear(file, 0)
  _ = office.run(0)
  file.add_opinion(opinion(ana, privacy, version: 0))
  file.add_opinion(opinion(rui, wording, version: 1))
  office.hear(file, 5)
  expect office.happenings() == [:started(ana_post, privacy, 2), :started(rui_post, privacy, 2)]
}

test "nobody begins what they can't finish in their shift" {
  var staff = roster()
  staff.posts[ana_post].shift = Shift { start: 0, length: 29 }
  var office = Office(lisbon, staff)
  office.hear(new_file(), 0)
  _ = office.run(0)
  expect office.happenings() == [:started(rui_post, privacy, 1), :started(ana_post, wording, 1)]
}

test "an office that no longer hears the store takes nothing, even from one that it knew was lost" {
  var staff = roster()
  staff.offices.push("austin")
  var office = Office(tokyo, staff)
  for now in 0..=40 by 5 {
    office.receive(
      Envelope {
        from: :store,
        to: :office(tokyo),
        sent_at: now,
        message: :heartbeat(Frozen.of(Status {})),
      },
      now,
    )
  }

  // Austin passes on a case that Lisbon holds, 29 or 30 minutes after the store's last heartbeat.
  now = each(69, 70)
  message: Message = :update(Frozen.of(new_file()))
  office.receive(
    Envelope { from: :office(OfficeId(2)), to: :office(tokyo), sent_at: now, message },
    now,
  )
  _ = office.run(now)
  expect office.happenings().any(what => what is :took_over(_, _, _, _)) == (now == 69)
}

test "a heartbeat tells of the work in hand, including what has just begun" {
  var office = Office(lisbon, roster(), is_sharing: each(false, true))
  office.hear(new_file(), 5)
  office.vacate_post(ana_post, 5)
  work: List<Work> = [Work { post: rui_post, app: AppId(0), check: privacy, ends_at: 35 }]
  status = Status { away: [ana_post], work }
  expect office.step(5).has(Envelope {
    from: :office(lisbon),
    to: :office(tokyo),
    sent_at: 5,
    message: :heartbeat(Frozen.of(status)),
  })
}

test "reported work is under way until its own opinion or a newer heartbeat comes" {
  var office = Office(lisbon, roster(), is_sharing: true), file = new_file()
  work = Work { post: ken_post, app: file.app, check: wording, ends_at: 20 }
  office.outlook.note_heartbeat(tokyo, 15, Frozen.of(Status { work: [work] }), 16)
  file.add_opinion(Opinion { ..opinion(ken, wording), given_at: 10 })
  file.add_build(["ui"])
  office.hear(file, 16)
  expect office.survey(25).work == [work]

  if each(false, true) {
    file.add_opinion(Opinion { ..opinion(ken, wording, version: 1), given_at: 20 })
    office.hear(file, 25)
  } else {
    office.outlook.note_heartbeat(tokyo, 20, Frozen.of(Status {}), 25)
  }

  expect office.survey(25).work == []
}

test "work on a case that the office hasn't heard of is younger, and holds for that shift alone" {
  var staff = roster()
  staff.posts[ken_post].shift = Shift { start: 0, length: 100 }
  var office = Office(lisbon, staff)
  office.hear(new_file(app: 1), 10)
  work = Work { post: ken_post, app: AppId(0), check: privacy, ends_at: 71 }
  status = Frozen.of(Status { work: [work] })
  now = each(11, minutes_per_day + 11)
  heartbeat = Envelope {
    from: :office(tokyo),
    to: :office(lisbon),
    sent_at: now - 1,
    message: :heartbeat(status),
  }

  office.receive(heartbeat, now)

  case = office.caseload.own.cases[0]
  expect office.start_for_post(ken_post, 30, case, now) == max(now + 1, minutes_per_day)
  expect office.start_for_post(ken_post, 29, case, now) == now + 1
  expect office.start_for_post(mei_post, 30, case, now) == now + 1
}

// Lisbon has six cases at minute 100. Shifts begin and end around then, and most people are busy
// with one of those cases or with one that it hasn't heard of.
fn office_near_a_change_of_shift(seed: Int) -> Office {
  var rng = random.new(seed), staff = roster(), theirs = List<Work>()
  for edit post in staff.posts {
    post.shift = Shift { start: rng.between(98, 102), length: rng.between(10, 45) }
  }

  var office = Office(lisbon, staff)
  for app in 0..6 {
    var file = new_file(app, submitted_at: rng.below(3))
    if rng.chance(0.5) { file.add_opinion(opinion(ana, wording)) }
    if rng.chance(0.5) { file.add_opinion(opinion(ana, privacy)) }
    office.hear(file, 99)
  }

  for id: PostId, post in staff.posts {
    if not post.shift.has_room(100, 1) or rng.chance(0.2) { continue }
    ends_at = rng.between(101, post.shift.start + post.shift.length)
    task = Task {
      post: id,
      app: AppId(rng.below(7)),
      check: privacy,
      version: 0,
      build: 1,
      ends_at,
    }

    if post.office == lisbon { office.tasks.push(task) } else { theirs.push(task.work()) }
  }

  message: Message = :heartbeat(Frozen.of(Status { work: theirs }))
  office.receive(Envelope { from: :office(tokyo), to: :office(lisbon), sent_at: 99, message }, 100)
  office
}

test "sifting a backlog leaves in every case that could start sooner elsewhere" {
  for seed in 0..5000 {
    office = office_near_a_change_of_shift(seed)
    movable = office.movable_apps(100)
    for case in office.caseload.own.cases {
      starts = case.needs.flat_map(need => need.candidates.filter_map(id => {
        (try office.start_for_post(id, need.minutes, case, 100), office.roster.office_of(id))
      }))

      if starts.min()?.1 == tokyo and not office.is_at_work_on(case.app) {
        expect movable.has(Int(case.app))
      }
    }
  }
}
