// How an office chooses who works on what.
part of office

fn Office.is_idle(self, id: PostId, now: Minute) -> Bool {
  @can_start_now(id, 1, now) and not @tasks.any(task => task.post == id)
}

// Returns whether this is one of the office's own posts, staffed and with that much time left.
fn Office.can_start_now(self, id: PostId, minutes: Int, now: Minute) -> Bool {
  post = @roster.posts[id]
  post.office == @id and post.shift.has_room(now, minutes) and not @away.has(id)
}

// Returns whether any check that's short of people could be begun at this post.
fn Office.has_work_for(self, id: PostId, now: Minute) -> Bool {
  claim if is_needed_now(self, id, now) { result }

  @caseload.has_need_for(
    id,
    need => @can_start_now(id, need.minutes, now),
    (app, need) => @in_hand(app, need) < need.missing,
  )
}

fn Office.in_hand(self, app: AppId, need: Need) -> Int {
  @tasks.count(task => task.app == app and task.check == need.check)
}

fn Office.assign_work(edit self, now: Minute) {
  claim @tasks == old @tasks + (old self).plan_work(now)

  plan = @plan_work(now)
  for task in plan {
    @record(now, task.app, :started(task.post, task.check, task.build))
  }

  @tasks.extend(plan)
}

// Goes through the queue in order, so the case that has waited longest gets the first pick.
fn Office.plan_work(self, now: Minute) -> List<Task> {
  claim every task in result {
    is_free_now(self, task.post, now)
      and any case in @caseload.own.cases { is_for(self, task, case, now) }
  }

  claim every case in @caseload.own.cases { has_its_turn(self, case, result, now) }

  // By all that the office knows, nobody's time is wasted on a finished check or a decided case,
  // and nobody is unqualified, barred or asked for a second opinion on their own work.
  claim every task in result {
    @replica.files.get(task.app) is some(file)
      and file.docket.is_open()
      and file.docket.checks.get(Int(task.check)) is some(check)
      and not is_finished(check, Int(task.check), valid_opinions(file.value, @roster))
      and is_candidate(file.value, @roster, task.post, task.check)
  }

  // Nobody is given two checks at once, or one that would run past their hours in this office.
  claim have_distinct_posts(result)
  claim every task in result { is_within_hours(self, task, now) }

  if @caseload.own.cases.is_empty() { return [] }

  // A post with nothing to begin is left out, or it would be tried on the whole queue every minute.
  var plan = List<Task>()
  var idle = @roster.post_ids().filter(id => @is_idle(id, now) and @has_work_for(id, now))
  for at, case in @caseload.own.cases {
    invariant every id in idle { is_free_now(self, id, now) }
    invariant are_apart(idle, plan)
    invariant every id: PostId {
      if is_free_now(self, id, now) and is_needed_now(self, id, now) {
        idle.has(id) or any task in plan { task.post == id }
      }
    }

    invariant every task in plan {
      is_free_now(self, task.post, now)
        and any earlier in @caseload.own.cases[..at] { is_for(self, task, earlier, now) }
    }

    invariant every later in @caseload.own.cases[at..] {
      every task in plan { not is_behind(self, task.app, later) }
    }

    invariant every earlier in @caseload.own.cases[..at] { has_its_turn(self, earlier, plan, now) }

    if idle.is_empty() { break }
    plan.append(@staff_case(edit idle, case, now))
  }

  plan
}

// Takes posts off the idle list for each of a case's needs, and returns their tasks.
fn Office.staff_case(self, edit idle: List<PostId>, case: OpenCase, now: Minute) -> List<Task> {
  claim are_taken_from(old idle, idle, result)
  claim if are_apart(old idle, []) { are_apart(idle, result) }
  claim every task in result { is_for(self, task, case, now) }
  claim every need in case.needs { is_staffed(self, case.app, need, result, idle, now) }

  var tasks = List<Task>()
  for need in case.needs { tasks.append(@staff_need(edit idle, case.app, need, now)) }

  tasks
}

fn Office.staff_need(
  self,
  edit idle: List<PostId>,
  app: AppId,
  need: Need,
  now: Minute,
) -> List<Task> {
  claim are_taken_from(old idle, idle, result)
  claim if are_apart(old idle, []) { are_apart(idle, result) }
  claim every task in result { meets(self, task, app, need, now) }

  claim is_staffed(self, app, need, result, idle, now)

  // No more people are put on a check than it lacks.
  claim result.is_empty() or under_way(@tasks, app, need) + result.size <= need.missing

  var tasks = List<Task>()
  in_hand = @in_hand(app, need)
  for count in in_hand..need.missing {
    invariant are_taken_from(old idle, idle, tasks) and tasks.size == count - in_hand
    invariant every task in tasks { meets(self, task, app, need, now) }

    at = idle.find_where(id => need.candidates.has(id) and @can_start_now(id, need.minutes, now))
      else break
    tasks.push(@new_task(idle.remove(at), app, need, now))
  }

  tasks
}

fn Office.new_task(self, post: PostId, app: AppId, need: Need, now: Minute) -> Task {
  claim result.post == post and result.app == app and result.check == need.check

  // Its opinion will be judged by the builds and appeals that came after this version.
  claim @replica.files.get(app) is some(file) and result.version == file.docket.entries.size

  file = @replica.file(app)
  if not file.docket.may_review(@roster, @roster.reviewer_of(post), need.check, file.opinions) {
    panic("the queue is brought up to date whenever a file changes")
  }

  version = file.docket.version()
  build = file.docket.build_at(version)
  Task { post, app, check: need.check, version, build, ends_at: now + need.minutes }
}

// Whatever two offices know, one never starts someone who's still on a check for the other.
pub proof fn nobody_works_in_two_offices(here: Office, there: Office, now: Minute, later: Minute) {
  require here.roster == there.roster and has_no_clash(here.roster)
  require here.id != there.id and now <= later
  claim every first in here.plan_work(now) {
    every second in there.plan_work(later) {
      if here.roster.reviewer_of(first.post) == here.roster.reviewer_of(second.post) {
        first.ends_at <= later
      }
    }
  }
}

// The rest of this file states the rules, for claims to use.

// The post is one of the office's own, its reviewer hasn't left, and its shift has that long to go.
spec fn has_time_now(office: Office, id: PostId, minutes: Int, now: Minute) -> Bool {
  post = office.roster.posts.get(Int(id)) else return false
  shift = post.shift
  minutes_gone = (now - shift.start).floor_mod(minutes_per_day)
  post.office == office.id
    and not office.away.has(id)
    and (shift.length == minutes_per_day or minutes_gone + minutes <= shift.length)
}

spec fn is_free_now(office: Office, id: PostId, now: Minute) -> Bool {
  has_time_now(office, id, 1, now) and every task in office.tasks { task.post != id }
}

spec fn could_begin_now(office: Office, id: PostId, need: Need, now: Minute) -> Bool {
  need.candidates.has(id) and has_time_now(office, id, need.minutes, now)
}

// The task is for this need, by someone who may do it and has the time, on the latest known build.
spec fn meets(office: Office, task: Task, app: AppId, need: Need, now: Minute) -> Bool {
  file = office.replica.files.get(app) else return false
  task.app == app
    and task.check == need.check
    and task.version == file.docket.entries.size
    and task.ends_at == now + need.minutes
    and could_begin_now(office, task.post, need, now)
}

spec fn is_for(office: Office, task: Task, case: OpenCase, now: Minute) -> Bool {
  any need in case.needs { meets(office, task, case.app, need, now) }
}

spec fn under_way(tasks: [Task], app: AppId, need: Need) -> Int {
  tasks.count(task => task.app == app and task.check == need.check)
}

// Even with these new tasks, fewer people are on the check than it lacks.
spec fn is_short(office: Office, app: AppId, need: Need, new: [Task]) -> Bool {
  under_way(office.tasks, app, need) + under_way(new, app, need) < need.missing
}

// One of the checks that are short of people could be begun at this post.
spec fn is_needed_now(office: Office, id: PostId, now: Minute) -> Bool {
  any case in office.caseload.own.cases {
    any need in case.needs {
      is_short(office, case.app, need, []) and could_begin_now(office, id, need, now)
    }
  }
}

// The app was submitted after this case, or in the same minute and was declared later.
spec fn is_behind(office: Office, app: AppId, case: OpenCase) -> Bool {
  file = office.replica.files.get(app) else return true
  file.docket.submitted_at > case.since
    or (file.docket.submitted_at == case.since and app > case.app)
}

// If the plan leaves one of this case's checks short, then everyone who was free and could have
// begun it has been given a case that has waited at least as long.
spec fn has_its_turn(office: Office, case: OpenCase, plan: [Task], now: Minute) -> Bool {
  every need in case.needs {
    every id: PostId {
      if is_short(office, case.app, need, plan)
          and is_free_now(office, id, now)
          and could_begin_now(office, id, need, now) {
        any task in plan { task.post == id and not is_behind(office, task.app, case) }
      }
    }
  }
}

// The check has all the people that it lacks, or couldn't be begun at any post that's still idle.
spec fn is_staffed(
  office: Office,
  app: AppId,
  need: Need,
  new: [Task],
  idle: [PostId],
  now: Minute,
) -> Bool {
  not is_short(office, app, need, new)
    or every id in idle { not could_begin_now(office, id, need, now) }
}

// The posts that were idle before are those that still are, and those that have these tasks.
spec fn are_taken_from(before: [PostId], after: [PostId], tasks: [Task]) -> Bool {
  (every id in after { before.has(id) })
    and (every task in tasks { before.has(task.post) })
    and every id in before {
      after.has(id) or any task in tasks { task.post == id }
    }
}

spec fn is_within_hours(office: Office, task: Task, now: Minute) -> Bool {
  post = office.roster.posts.get(Int(task.post)) else return false
  post.office == office.id and every time in now..task.ends_at { is_on_duty(post.shift, time) }
}

spec fn have_distinct_posts(tasks: [Task]) -> Bool {
  every later in 0..tasks.size {
    every earlier in 0..later { tasks[earlier].post != tasks[later].post }
  }
}

// No post comes up twice among the idle ones and the tasks.
spec fn are_apart(idle: [PostId], tasks: [Task]) -> Bool {
  have_distinct_posts(tasks)
    and (every task in tasks { not idle.has(task.post) })
    and every later in 0..idle.size {
      every earlier in 0..later { idle[earlier] != idle[later] }
    }
}
