// An office's open cases, longest waiting first, each with the work that it still needs.
import bitset { BitSet }
import ./case_file { AppId, CaseFile }
import ./clock { Minute }
import ./docket { CheckId, Opinion, is_finished, is_valid, may_begin }
import ./staff { OfficeId, PostId, Roster }

// An unfinished check, and the posts of everyone who may work on it, in any office.
pub data Need { check: CheckId, minutes: Int, missing: Int, candidates: List<PostId> }

pub spec fn valid_opinions(file: CaseFile, roster: Roster) -> [Opinion] {
  file.opinions.filter(opinion => is_valid(file.docket, roster, opinion))
}

// The reviewer who has this post may begin the check, given their opinions from every office.
pub spec fn is_candidate(file: CaseFile, roster: Roster, id: PostId, check: CheckId) -> Bool {
  post = roster.posts.get(Int(id)) else return false
  may_begin(file.docket, roster, post.reviewer, check, file.opinions)
}

// The check is unfinished, and the need has its length, what it lacks and all who may begin it.
pub spec fn is_needed(need: Need, file: CaseFile, roster: Roster) -> Bool {
  check = file.docket.checks.get(Int(need.check)) else return false
  valid = valid_opinions(file, roster)
  lacks_both = check.needs_second_opinion and every opinion in valid { opinion.check != need.check }
  not is_finished(check, Int(need.check), valid)
    and need.minutes == check.minutes
    and need.missing == (if lacks_both { 2 } else { 1 })
    and every id: PostId {
      need.candidates.has(id) == is_candidate(file, roster, id, need.check)
    }
}

pub fn needs_of(file: CaseFile, roster: Roster) -> List<Need> {
  claim every need in result { is_needed(need, file, roster) }
  claim is_in_checklist_order(result)
  claim every at, check in file.docket.checks {
    is_finished(check, at, valid_opinions(file, roster))
      or any need in result { Int(need.check) == at }
  }

  counted = file.counted_opinions(roster)
  var needs = List<Need>()
  for id: CheckId, check in file.docket.checks {
    missing = file.docket.opinions_missing(id, counted)
    if missing == 0 { continue }
    given = file.opinions.filter(opinion => opinion.check == id)
    var candidates = List<PostId>()
    for at: PostId, post in roster.posts {
      invariant every other: PostId {
        candidates.has(other) == (Int(other) < Int(at) and is_candidate(file, roster, other, id))
      }

      if file.docket.may_review(roster, post.reviewer, id, given) { candidates.push(at) }
    }

    needs.push(Need { check: id, minutes: check.minutes, missing, candidates })
  }

  needs
}

// Returns the posts that are candidates for any of these needs.
fn candidates_of(needs: [Need]) -> BitSet {
  claim every need in needs {
    every id in need.candidates { result.has(Int(id)) }
  }

  var candidates = BitSet()
  for need in needs {
    for id in need.candidates { candidates.add(Int(id)) }
  }

  candidates
}

// A case's place in every queue. The lower rank is the older case: the one that was submitted
// first, or that was declared first if they came in the same minute.
pub data Rank { since: Minute, app: AppId }

pub Rank is Ordered

pub fn Rank.new(file: CaseFile) -> Rank { Rank { since: file.docket.submitted_at, app: file.app } }

pub data OpenCase {
  app: AppId,
  since: Minute,
  holder: OfficeId,
  needs: List<Need>,
  candidates: BitSet,  // Those of all its needs, so that most cases can be ruled out at a glance.
}

pub fn OpenCase.new(file: CaseFile, roster: Roster) -> OpenCase {
  claim is_well_formed(result)

  needs = needs_of(file, roster)
  candidates = candidates_of(needs)
  OpenCase {
    app: file.app,
    since: file.docket.submitted_at,
    holder: file.custody.holder,
    needs,
    candidates,
  }
}

pub fn OpenCase.rank(self) -> Rank { Rank { since: @since, app: @app } }

// The apps that have one need, and its candidates again, so that people are ruled out at a glance.
pub data Demand { apps: BitSet, candidates: BitSet }

fn Demand.new(need: Need) -> Demand {
  claim every id in need.candidates { result.candidates.has(Int(id)) }
  claim every app: Int { not result.apps.has(app) }

  Demand { apps: BitSet(), candidates: candidates_of([need]) }
}

fn Demand.any_app(self, is_chosen: fn(AppId) -> Bool) -> Bool {
  claim result or every app: AppId {
    if @apps.has(Int(app)) { not is_chosen(app) }
  }

  var next = 0
  while @apps.first_from(next) is some(app) {
    invariant every done: AppId {
      if Int(done) < next and @apps.has(Int(done)) { not is_chosen(done) }
    }

    if is_chosen(AppId(app)) { return true }
    next = app + 1
  }

  false
}

pub type Queue {
  pub readonly cases: List<OpenCase> = [],
  // A backlog has far fewer different needs than cases, so an office looks at these first.
  pub readonly demand: Map<Need, Demand> = Map(),
}
  // No case is behind one that has waited less.
  claim every later in 0..@cases.size {
    every earlier in 0..later { @cases[earlier].since <= @cases[later].since }
  }
  // A tie goes to the app that was declared first, and no case is there twice.
  claim every later in 0..@cases.size {
    every earlier in 0..later {
      @cases[earlier].app != @cases[later].app
        and if @cases[earlier].since == @cases[later].since {
          @cases[earlier].app < @cases[later].app
        }
    }
  }

  // The list of needs is never out of date.
  claim every waiting in @cases { is_in_checklist_order(waiting.needs) }
  claim every need: Need, app: AppId {
    is_listed(@demand, need, app)
      == any waiting in @cases { waiting.app == app and waiting.needs.has(need) }
  }
  claim has_its_candidates(@demand)

pub fn Queue.new() -> Queue { Queue {} }

// Adds a case, or brings its needs up to date.
pub fn Queue.put(edit self, file: CaseFile, roster: Roster) {
  // Its place depends on when it was submitted, and not on when it came to this office.
  claim any waiting in @cases { waiting.app == file.app }
  claim every waiting in @cases {
    if waiting.app == file.app {
      waiting.since == file.docket.submitted_at and waiting.needs == needs_of(file, roster)
    }
  }

  claim every waiting in @cases { waiting.app == file.app or (old @cases).has(waiting) }
  claim every waiting in old @cases { waiting.app == file.app or @cases.has(waiting) }

  new = OpenCase(file, roster)
  relist(edit @demand, file.app, take_needs(edit @cases, file.app), new.needs)
  place = @cases.find_where(other => new.rank() < other.rank()) else @cases.size
  @cases.insert(place, new)
}

pub fn Queue.remove(edit self, app: AppId) {
  claim @cases == (old @cases).filter(waiting => waiting.app != app)

  relist(edit @demand, app, take_needs(edit @cases, app), [])
}

// Removes a case if it's there, and returns its needs.
fn take_needs(edit cases: List<OpenCase>, app: AppId) -> List<Need> {
  place = cases.find_where(waiting => waiting.app == app) else return []
  cases.remove(place).needs
}

// Most changes to a case touch one of its needs, so this leaves the others alone.
fn relist(edit demand: Map<Need, Demand>, app: AppId, before: [Need], after: [Need]) {
  proved require is_in_checklist_order(before) and is_in_checklist_order(after)
  proved require every need: Need { is_listed(demand, need, app) == before.has(need) }
  proved require has_its_candidates(demand)
  claim every need: Need, other: AppId {
    is_listed(demand, need, other)
      == if other == app { after.has(need) } else { is_listed(old demand, need, other) }
  }

  claim has_its_candidates(demand)

  for at, need in before {
    invariant has_its_candidates(demand)
    invariant every one: Need, other: AppId {
      is_listed(demand, one, other)
        == (is_listed(old demand, one, other)
          and (other != app or after.has(one) or not before[..at].has(one)))
    }

    if includes(after, need) { continue }
    edit listed = demand.get(need) else panic("a case's needs are listed while it's in the queue")
    listed.apps.remove(Int(app))
    if listed.apps.is_empty() { demand.swap_remove(need) }
  }

  for at, need in after {
    invariant has_its_candidates(demand)
    invariant every one: Need, other: AppId {
      is_listed(demand, one, other)
        == if other == app {
          after[..at].has(one) or (after.has(one) and before.has(one))
        } else {
          is_listed(old demand, one, other)
        }
    }

    if not includes(before, need) {
      demand.get_or_insert_by(need, () => Demand(need)).apps.add(Int(app))
    }
  }
}

// A case's needs are in the order of its checklist, which may be long.
fn includes(needs: [Need], need: Need) -> Bool {
  claim if is_in_checklist_order(needs) { result == needs.has(need) }

  needs.get(needs.partition_point(other => other.check < need.check)) == need
}

// Returns whether a reviewer is a candidate for a need that fits, and that's unmet in some case.
pub fn Queue.has_need_for(
  self,
  id: PostId,
  fits: fn(Need) -> Bool,
  is_unmet: fn(AppId, Need) -> Bool,
) -> Bool {
  @demand.any((need, demand) => {
    demand.candidates.has(Int(id)) and fits(need) and demand.any_app(app => is_unmet(app, need))
  })
}

// The rest of this file states the rules, for claims to use.

pub spec fn describes(case: OpenCase, file: CaseFile, roster: Roster) -> Bool {
  file.docket.is_open()
    and case.since == file.docket.submitted_at
    and case.holder == file.custody.holder
    and case.needs == needs_of(file, roster)
}

// Each need lacks someone, and the case's candidates include those of every need.
pub spec fn is_well_formed(case: OpenCase) -> Bool {
  every need in case.needs {
    need.missing > 0 and every id in need.candidates { case.candidates.has(Int(id)) }
  }
}

spec fn is_in_checklist_order(needs: [Need]) -> Bool {
  every later in 0..needs.size {
    every earlier in 0..later { needs[earlier].check < needs[later].check }
  }
}

spec fn is_listed(demand: Map<Need, Demand>, need: Need, app: AppId) -> Bool {
  demand.get(need) is some(listed) and listed.apps.has(Int(app))
}

spec fn has_its_candidates(demand: Map<Need, Demand>) -> Bool {
  every need, listed in demand {
    every id in need.candidates { listed.candidates.has(Int(id)) }
  }
}
