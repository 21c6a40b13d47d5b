// The open cases that an office knows of. Only `update` changes them, so all its lists stay in
// step.
import bitset { BitSet }
import ./case_file { AppId, CaseFile }
import ./demand { Demand, has_its_candidates, is_listed, relist }
import ./queue {
  Need, OpenCase, Queue, Rank, agrees_with, describes, is_in_checklist_order, is_well_formed,
}
import ./staff { OfficeId, PostId, Roster }

pub type Caseload {
  pub readonly home: OfficeId,

  // The cases that the office holds, and the same again by what they need.
  pub readonly own: Queue = Queue(),
  pub readonly demand: Map<Need, Demand> = Map(),

  // The other offices' apps. They're taken over in this set's order, which decides the order of the
  // messages, and so the delays and losses that a seed gives them. A queue would change those runs.
  pub readonly held_elsewhere: Set<AppId> = Set(),

  // Every case, whoever holds it. Working out the needs of other offices' cases takes time, and
  // only --share asks for them, so this stays empty unless `lists_all` is set.
  pub readonly lists_all: Bool,
  pub readonly all: Queue = Queue(),

  // Bounds on `all`, for the shortcuts in `Survey.reserve`. They don't shrink when a case goes,
  // since that would take a look at every other. That's safe because a shortcut only skips what's
  // outside a bound, so a loose one skips less.
  pub readonly longest_check: Int = 0,          // No need takes more minutes.
  pub readonly ever_needed: BitSet = BitSet(),  // No other post is a candidate for any need.
}
  // The list of needs is never out of date.
  claim every need: Need, app: AppId {
    is_listed(@demand, need, app)
      == any case in @own.cases { case.app == app and case.needs.has(need) }
  }
  claim has_its_candidates(@demand)

  claim @lists_all or @all.cases.is_empty()
  claim every case in @all.cases { @ever_needed.has_all(case.candidates) }
  claim every case in @all.cases {
    every need in case.needs { need.minutes <= @longest_check }
  }

pub fn Caseload.new(home: OfficeId, lists_all: Bool) -> Caseload { Caseload { home, lists_all } }

// Files a case where it now belongs, or drops it if it's decided. Call it after each change to it.
pub fn Caseload.update(edit self, file: CaseFile, roster: Roster) {
  proved require agrees_with(@own, Rank(file)) and agrees_with(@all, Rank(file))
  claim @home == old @home and @lists_all == old @lists_all
  claim is_refiled(
    old @own,
    @own,
    file,
    roster,
    file.docket.is_open() and file.custody.holder == @home,
  )
  claim is_refiled(old @all, @all, file, roster, file.docket.is_open() and @lists_all)
  claim every app: AppId {
    @held_elsewhere.has(app)
      == if app == file.app {
        file.docket.is_open() and file.custody.holder != @home
      } else {
        (old @held_elsewhere).has(app)
      }
  }

  if not file.docket.is_open() {
    @held_elsewhere.swap_remove(file.app)
    @remove_own(Rank(file))
    @all.remove(Rank(file))
  } else if file.custody.holder == @home {
    case = OpenCase(file, roster)
    @held_elsewhere.swap_remove(file.app)
    if @lists_all { @put_in_all(case) }
    @put_own(case)
  } else {
    @held_elsewhere.add(file.app)
    @remove_own(Rank(file))
    if @lists_all { @put_in_all(OpenCase(file, roster)) }
  }
}

fn Caseload.put_own(edit self, take case: OpenCase) {
  proved require is_well_formed(case) and is_in_checklist_order(case.needs)
  proved require agrees_with(@own, case.rank())

  relist(edit @demand, case.app, @own.needs_at(case.rank()), case.needs)
  @own.put(case)
}

fn Caseload.remove_own(edit self, rank: Rank) {
  proved require agrees_with(@own, rank)

  relist(edit @demand, rank.app, @own.needs_at(rank), [])
  @own.remove(rank)
}

fn Caseload.put_in_all(edit self, take case: OpenCase) {
  proved require is_well_formed(case) and is_in_checklist_order(case.needs)
  proved require @lists_all and agrees_with(@all, case.rank())

  for need in case.needs { @longest_check = max(@longest_check, need.minutes) }
  @ever_needed.add_all(case.candidates)
  @all.put(case)
}

// Returns whether a post is a candidate for a need that fits, and that's unmet in one of the
// office's own cases.
pub fn Caseload.has_need_for(
  self,
  id: PostId,
  fits: fn(Need) -> Bool,
  is_unmet: fn(AppId, Need) -> Bool,
) -> Bool {
  @demand.any((need, demand) => {
    demand.candidates.has(Int(id)) and fits(need) and demand.any_app(app => is_unmet(app, need))
  })
}

// The rest of this file states the rules, for claims to use.

// The queue has the file's case exactly if it belongs there, and up to date. No other has changed.
spec fn is_refiled(
  before: Queue,
  after: Queue,
  file: CaseFile,
  roster: Roster,
  belongs: Bool,
) -> Bool {
  belongs == (any case in after.cases { case.app == file.app })
    and (every case in after.cases {
      if case.app == file.app { describes(case, file, roster) } else { before.cases.has(case) }
    })
    and every case in before.cases { case.app == file.app or after.cases.has(case) }
}
