// How an office that shares work chooses which of its cases to transfer.
part of office

// Passes on each of its own cases that reserves a post in another office.
fn Office.share_cases(edit self, now: Minute) {
  // No other case moves, and none goes to any other office.
  claim every app, before in old @replica.files {
    @replica.files.get(app) is some(after)
      and is_as_planned(before.value, after.value, (old self).plan_reservations(now), @id, @roster)
  }

  for reservation in @plan_reservations(now) {
    Reservation { app, post, check, start } = reservation
    to = @roster.office_of(post)

    // A case leaves with its first reservation, so that's the one in the trace.
    if to != @id and @replica.file(app).custody.holder == @id {
      @transfer(app, Opening { office: to, check, start }, now)
    }
  }
}

fn Office.plan_reservations(self, now: Minute) -> List<Reservation> {
  // By all that the office knows, the check is unfinished and the reviewer may begin it.
  claim every made in result {
    @replica.files.get(made.app) is some(file)
      and file.docket.is_open()
      and file.docket.checks.get(Int(made.check)) is some(check)
      and not is_finished(check, Int(made.check), valid_opinions(file.value, @roster))
      and is_candidate(file.value, @roster, made.post, made.check)
      and @roster.posts.get(Int(made.post)) is some(post)
      and post.shift.has_room(made.start, check.minutes)
      and if post.office != @id { is_reported_free(self, made, post.office, now) }
  }

  if @caseload.own.cases.is_empty() { return [] }
  @survey(now).reserve(@caseload)
}

fn Office.survey(self, now: Minute) -> Survey {
  claim result.roster == @roster and result.arrivals.size == @roster.offices.size
  claim every at in 0..@roster.offices.size { is_surveyed(self, result, OfficeId(at), now) }

  // No work in a silent office is under way.
  claim every work in result.work {
    status_of(@away, @tasks).work.has(work) or any at in 0..@roster.offices.size {
      OfficeId(at) != @id
        and not @replica.is_silent(:office(OfficeId(at)), now)
        and @outlook.latest(OfficeId(at)).status.work.has(work)
    }
  }

  own = status_of(@away, @tasks)
  var survey = Survey {
    roster: @roster,
    home: @id,
    now,
    arrivals: [],
    away: own.away,
    work: own.work,
  }

  for office in @roster.office_ids() {
    if office == @id {
      survey.arrivals.push(now + 1)
      continue
    }

    report = @outlook.latest(office)
    survey.arrivals.push(now + report.transit)

    // A silent office's work isn't under way. No opinion or heartbeat may ever come to say so, and
    // a case that was taken over would then never move on.
    if @replica.is_silent(:office(office), now) {
      survey.silent.push(office)
    } else {
      survey.away.extend(report.status.away)
      survey.work.append(report.status.work.filter(work => not @has_opinion_from(work, now)))
    }
  }

  survey
}

// An opinion from before the work's end is on an earlier build. A later one means that the work was
// begun again, and is over too.
fn Office.has_opinion_from(self, work: Work, now: Minute) -> Bool {
  work.ends_at <= now
    and @replica.files.get(work.app) is some(file)
    and file.opinions.any(opinion => {
      opinion.reviewer == @roster.reviewer_of(work.post)
        and opinion.check == work.check
        and opinion.given_at >= work.ends_at
    })
}

// The rest of this file states the rules, for claims to use.

// The case stayed where it was, or it left its holder for the office of a post that it reserved.
spec fn is_as_planned(
  before: CaseFile,
  after: CaseFile,
  plan: [Reservation],
  home: OfficeId,
  roster: Roster,
) -> Bool {
  after.custody == before.custody
    or (before.custody.holder == home and any made in plan {
      made.app == before.app and roster.posts.get(Int(made.post))?.office == after.custody.holder
    })
}

// The post's office isn't silent. By its latest heartbeat the reviewer hasn't left, and their work
// is over or will be by the start, which is as far off as that heartbeat took.
spec fn is_reported_free(office: Office, made: Reservation, other: OfficeId, now: Minute) -> Bool {
  report = office.outlook.latest(other)
  not office.replica.is_silent(:office(other), now)
    and made.start == now + report.transit
    and not report.status.away.has(made.post)
    and every work in report.status.work {
      if work.post == made.post { work.ends_at <= max(now, made.start) }
    }
}

// The survey leaves out nothing that could keep a post in another office from being ready.
spec fn is_surveyed(office: Office, survey: Survey, other: OfficeId, now: Minute) -> Bool {
  if other == office.id { return true }
  report = office.outlook.latest(other)
  survey.arrivals.get(Int(other)) == now + report.transit
    and (survey.silent.has(other)
      or (not office.replica.is_silent(:office(other), now)
        and (every id in report.status.away { survey.away.has(id) })
        and every work in report.status.work { work.ends_at <= now or survey.work.has(work) }))
}
