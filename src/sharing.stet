// How an office that shares work chooses which of its cases to transfer.
part of office

// Passes on each of its own cases that reserves someone in another office.
fn Office.share_cases(edit self, now: Minute) {
  for reservation in @plan_reservations(now) {
    Reservation { app, reviewer, check, start } = reservation
    to = @roster.office_of(reviewer)

    // A case leaves with its first reservation, so that's the one in the trace.
    if to != @id and @replica.file(app).custody.holder == @id {
      @transfer(app, to, now)
      @record(now, app, :handed_over(@id, to, check, start))
    }
  }
}

fn Office.plan_reservations(self, now: Minute) -> List<Reservation> {
  caseload = @caseload else panic("an office that shares work keeps a caseload")
  if @queue.cases.is_empty() { return [] }
  @survey(now).reserve(caseload)
}

fn Office.survey(self, now: Minute) -> Survey {
  own = @status()
  var survey = Survey {
    roster: @roster,
    home: @id,
    now,
    arrivals: [],
    away: own.away,
    work: own.work,
  }

  for office in @roster.office_ids() {
    if office == @id {
      survey.arrivals.push(now + 1)
      continue
    }

    report = @outlook.latest(office)
    survey.arrivals.push(now + report.transit)

    // A silent office's work isn't under way. No opinion or heartbeat may ever come to say so, and
    // a case that was taken over would then never move on.
    if @replica.is_silent(:office(office), now) {
      survey.silent.push(office)
    } else {
      survey.away.extend(report.status.away)
      survey.work.append(report.status.work.filter(work => not @has_opinion_from(work, now)))
    }
  }

  survey
}

// An opinion from before the work's end is on an earlier build. A later one means that the work was
// begun again, and is over too.
fn Office.has_opinion_from(self, work: Work, now: Minute) -> Bool {
  work.ends_at <= now
    and @replica.files.get(work.app) is some(file)
    and file.opinions.any(opinion => {
      opinion.reviewer == work.reviewer
        and opinion.check == work.check
        and opinion.given_at >= work.ends_at
    })
}
