// All the open cases that an office knows of, oldest first, whoever holds them.
import bitset { BitSet }
import ./case_file { CaseFile }
import ./queue { OpenCase, Rank, describes, is_well_formed }
import ./staff { Roster }

pub type Caseload {
  pub readonly cases: List<OpenCase> = [],
  pub readonly longest_check: Int = 0,          // No need of any case takes more minutes.
  pub readonly ever_needed: BitSet = BitSet(),  // Nobody else is a candidate for any case.
}
  claim every case in @cases { is_well_formed(case) }
  claim every case in @cases { @ever_needed.has_all(case.candidates) }

  // The oldest case is first, and no case is there twice.
  claim every later in 0..@cases.size {
    every earlier in 0..later {
      @cases[earlier].app != @cases[later].app and @cases[earlier].rank() < @cases[later].rank()
    }
  }

pub fn Caseload.new() -> Caseload { Caseload {} }

// Adds a case, brings it up to date, or drops it if it's decided. Every office does this for every
// change to any case, so it mustn't go through the whole list.
pub fn Caseload.update(edit self, file: CaseFile, roster: Roster) {
  proved require every case in @cases {
    if case.app == file.app { case.since == file.docket.submitted_at }
  }

  claim file.docket.is_open() == any case in @cases { case.app == file.app }
  claim every case in @cases {
    if case.app == file.app { describes(case, file, roster) } else { (old @cases).has(case) }
  }

  claim every case in old @cases { case.app == file.app or @cases.has(case) }

  rank = Rank(file)
  place = @cases.partition_point(other => other.rank() < rank)
  is_listed = @cases.get(place)?.app == file.app
  if not file.docket.is_open() {
    if is_listed { _ = @cases.remove(place) }
    return
  }

  case = OpenCase(file, roster)
  for need in case.needs { @longest_check = max(@longest_check, need.minutes) }
  @ever_needed.add_all(case.candidates)
  if is_listed { @cases[place] = case } else { @cases.insert(place, case) }
}
