// All the open cases that an office knows of, oldest first, whoever holds them.
import ./case_file { AppId, CaseFile }
import ./clock { Minute }
import ./queue { Need, needs_of }
import ./staff { OfficeId, Roster }

pub data OpenCase { app: AppId, since: Minute, holder: OfficeId, needs: List<Need> }

// Cases that were submitted in the same minute go in the order of their ids, as in a queue.
fn OpenCase.is_ahead_of(self, since: Minute, app: AppId) -> Bool {
  @since < since or (@since == since and @app < app)
}

pub type Caseload { pub readonly cases: List<OpenCase> = [] }

pub fn Caseload.new() -> Caseload { Caseload {} }

// Adds a case, brings it up to date, or drops it if it's decided. Every office does this for every
// change to any case, so it mustn't go through the whole list.
pub fn Caseload.update(edit self, file: CaseFile, roster: Roster) {
  (app, since) = (file.app, file.docket.submitted_at)
  place = @cases.partition_point(other => other.is_ahead_of(since, app))
  is_listed = @cases.get(place)?.app == app
  if not file.docket.is_open() {
    if is_listed { _ = @cases.remove(place) }
    return
  }

  case = OpenCase { app, since, holder: file.custody.holder, needs: needs_of(file, roster) }
  if is_listed { @cases[place] = case } else { @cases.insert(place, case) }
}
