// All the open cases that an office knows of, oldest first, whoever holds them.
import bitset { BitSet }
import ./case_file { AppId, CaseFile }
import ./clock { Minute }
import ./queue { Need, needs_of }
import ./staff { OfficeId, Roster }

pub data OpenCase {
  app: AppId,
  since: Minute,
  holder: OfficeId,
  needs: List<Need>,
  candidates: BitSet,  // Those of all its needs, so that most cases can be ruled out at a glance.
}

pub fn OpenCase.new(file: CaseFile, roster: Roster) -> OpenCase {
  claim is_well_formed(result)

  needs = needs_of(file, roster)
  var candidates = BitSet()
  for need in needs {
    for id in need.candidates { candidates.add(Int(id)) }
  }

  OpenCase {
    app: file.app,
    since: file.docket.submitted_at,
    holder: file.custody.holder,
    needs,
    candidates,
  }
}

// Cases that were submitted in the same minute go in the order of their ids, as in a queue.
fn OpenCase.is_ahead_of(self, since: Minute, app: AppId) -> Bool {
  @since < since or (@since == since and @app < app)
}

pub type Caseload {
  pub readonly cases: List<OpenCase> = [],
  pub readonly longest_check: Int = 0,          // No need of any case takes more minutes.
  pub readonly ever_needed: BitSet = BitSet(),  // Nobody else is a candidate for any case.
}
  claim every case in @cases { is_well_formed(case) }
  claim every case in @cases { @ever_needed.has_all(case.candidates) }

  // The oldest case is first, and no case is there twice.
  claim every later in 0..@cases.size {
    every earlier in 0..later {
      @cases[earlier].app != @cases[later].app
        and @cases[earlier].is_ahead_of(@cases[later].since, @cases[later].app)
    }
  }

pub fn Caseload.new() -> Caseload { Caseload {} }

// Adds a case, brings it up to date, or drops it if it's decided. Every office does this for every
// change to any case, so it mustn't go through the whole list.
pub fn Caseload.update(edit self, file: CaseFile, roster: Roster) {
  proved require every case in @cases {
    if case.app == file.app { case.since == file.docket.submitted_at }
  }

  claim file.docket.is_open() == any case in @cases { case.app == file.app }
  claim every case in @cases {
    if case.app == file.app { describes(case, file, roster) } else { (old @cases).has(case) }
  }

  claim every case in old @cases { case.app == file.app or @cases.has(case) }

  (app, since) = (file.app, file.docket.submitted_at)
  place = @cases.partition_point(other => other.is_ahead_of(since, app))
  is_listed = @cases.get(place)?.app == app
  if not file.docket.is_open() {
    if is_listed { _ = @cases.remove(place) }
    return
  }

  case = OpenCase(file, roster)
  for need in case.needs { @longest_check = max(@longest_check, need.minutes) }
  @ever_needed.add_all(case.candidates)
  if is_listed { @cases[place] = case } else { @cases.insert(place, case) }
}

pub spec fn describes(case: OpenCase, file: CaseFile, roster: Roster) -> Bool {
  file.docket.is_open()
    and case.since == file.docket.submitted_at
    and case.holder == file.custody.holder
    and case.needs == needs_of(file, roster)
}

// Each need lacks someone, and the case's candidates include those of every need.
pub spec fn is_well_formed(case: OpenCase) -> Bool {
  every need in case.needs {
    need.missing > 0 and every id in need.candidates { case.candidates.has(Int(id)) }
  }
}
