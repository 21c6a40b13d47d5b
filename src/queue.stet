// Open cases in the order of their turns, each with the work that it still needs.
import bitset { BitSet }
import ./case_file { AppId, CaseFile }
import ./clock { Minute }
import ./docket { CheckId, Opinion, is_finished, is_valid, may_begin }
import ./staff { OfficeId, PostId, Roster }

// An unfinished check, and the posts of everyone who may work on it, in any office.
pub data Need { check: CheckId, minutes: Int, missing: Int, candidates: List<PostId> }

pub spec fn valid_opinions(file: CaseFile, roster: Roster) -> [Opinion] {
  file.opinions.filter(opinion => is_valid(file.docket, roster, opinion))
}

// The reviewer who has this post may begin the check, given their opinions from every office.
pub spec fn is_candidate(file: CaseFile, roster: Roster, id: PostId, check: CheckId) -> Bool {
  post = roster.posts.get(Int(id)) else return false
  may_begin(file.docket, roster, post.reviewer, check, file.opinions)
}

// The check is unfinished, and the need has its length, what it lacks and all who may begin it.
pub spec fn is_needed(need: Need, file: CaseFile, roster: Roster) -> Bool {
  check = file.docket.checks.get(Int(need.check)) else return false
  valid = valid_opinions(file, roster)
  lacks_both = check.needs_second_opinion and every opinion in valid { opinion.check != need.check }
  not is_finished(check, Int(need.check), valid)
    and need.minutes == check.minutes
    and need.missing == (if lacks_both { 2 } else { 1 })
    and every id: PostId {
      need.candidates.has(id) == is_candidate(file, roster, id, need.check)
    }
}

pub fn needs_of(file: CaseFile, roster: Roster) -> List<Need> {
  claim every need in result { is_needed(need, file, roster) }
  claim is_in_checklist_order(result)
  claim every at, check in file.docket.checks {
    is_finished(check, at, valid_opinions(file, roster))
      or any need in result { Int(need.check) == at }
  }

  counted = file.counted_opinions(roster)
  var needs = List<Need>()
  for id: CheckId, check in file.docket.checks {
    missing = file.docket.opinions_missing(id, counted)
    if missing == 0 { continue }
    given = file.opinions.filter(opinion => opinion.check == id)
    var candidates = List<PostId>()
    for at: PostId, post in roster.posts {
      invariant every other: PostId {
        candidates.has(other) == (Int(other) < Int(at) and is_candidate(file, roster, other, id))
      }

      if file.docket.may_review(roster, post.reviewer, id, given) { candidates.push(at) }
    }

    needs.push(Need { check: id, minutes: check.minutes, missing, candidates })
  }

  needs
}

// Returns the posts that are candidates for any of these needs.
pub fn candidates_of(needs: [Need]) -> BitSet {
  claim every need in needs {
    every id in need.candidates { result.has(Int(id)) }
  }

  var candidates = BitSet()
  for at, need in needs {
    // A long checklist tends to ask for the same posts again and again.
    if at > 0 and need.candidates == needs[at - 1].candidates { continue }
    for id in need.candidates { candidates.add(Int(id)) }
  }

  candidates
}

// A case's place in every queue. The lower rank is the older case: the one that was submitted
// first, or that was declared first if they came in the same minute.
pub data Rank { since: Minute, app: AppId }

pub Rank is Ordered

pub fn Rank.new(file: CaseFile) -> Rank { Rank { since: file.docket.submitted_at, app: file.app } }

pub data OpenCase {
  app: AppId,
  since: Minute,
  holder: OfficeId,
  needs: List<Need>,
  candidates: BitSet,  // Those of all its needs, so that most cases can be ruled out at a glance.
}

pub fn OpenCase.new(file: CaseFile, roster: Roster) -> OpenCase {
  claim is_well_formed(result) and is_in_checklist_order(result.needs)

  needs = needs_of(file, roster)
  candidates = candidates_of(needs)
  OpenCase {
    app: file.app,
    since: file.docket.submitted_at,
    holder: file.custody.holder,
    needs,
    candidates,
  }
}

pub fn OpenCase.rank(self) -> Rank { Rank { since: @since, app: @app } }

pub type Queue { pub readonly cases: List<OpenCase> = [] }
  claim every case in @cases { is_well_formed(case) and is_in_checklist_order(case.needs) }

  // No case is behind one that has waited less.
  claim every later in 0..@cases.size {
    every earlier in 0..later { @cases[earlier].since <= @cases[later].since }
  }
  // A tie goes to the app that was declared first, and no case is there twice.
  claim every later in 0..@cases.size {
    every earlier in 0..later {
      @cases[earlier].app != @cases[later].app
        and if @cases[earlier].since == @cases[later].since {
          @cases[earlier].app < @cases[later].app
        }
    }
  }

pub fn Queue.new() -> Queue { Queue {} }

// Adds a case, or brings it up to date.
pub fn Queue.put(edit self, take new: OpenCase) {
  proved require is_well_formed(new) and is_in_checklist_order(new.needs)
  proved require agrees_with(self, new.rank())

  // Its place depends on when it was submitted, and not on when it came to this office.
  claim @cases.has(old new)
  claim every case in @cases {
    if case.app == (old new).app { case == old new } else { (old @cases).has(case) }
  }

  claim every case in old @cases { case.app == (old new).app or @cases.has(case) }

  place = @place_for(new.rank())
  if @cases.get(place)?.app == new.app { @cases[place] = new } else { @cases.insert(place, new) }
}

// Drops a case, if it's there.
pub fn Queue.remove(edit self, rank: Rank) {
  proved require agrees_with(self, rank)
  claim @cases == (old @cases).filter(case => case.app != rank.app)

  place = @place_for(rank)
  if @cases.get(place)?.app != rank.app { return }

  // The cases on either side of it all stay.
  spec ahead = @cases[..place]
  spec behind = @cases[place + 1..]
  prove @cases == ahead + [@cases[place]] + behind
  proof filter_join(ahead + [@cases[place]], behind, case => case.app != rank.app)
  proof filter_join(ahead, [@cases[place]], case => case.app != rank.app)
  proof filter_all(ahead, case => case.app != rank.app)
  proof filter_all(behind, case => case.app != rank.app)
  _ = @cases.remove(place)
}

// Returns a case's needs, which are none at all if it isn't there.
pub fn Queue.needs_at(self, rank: Rank) -> [Need] {
  proved require agrees_with(self, rank)
  claim is_in_checklist_order(result)
  claim every need: Need {
    result.has(need) == any case in @cases { case.app == rank.app and case.needs.has(need) }
  }

  case = @cases.get(@place_for(rank)) else return []
  if case.app == rank.app { case.needs } else { [] }
}

// Every office does this for every change to any case, so it mustn't go through the whole list.
fn Queue.place_for(self, rank: Rank) -> Size {
  claim if agrees_with(self, rank) {
    every at, case in @cases {
      if case.app == rank.app { at == result }
    }
  }

  @cases.partition_point(case => case.rank() < rank)
}

// The rest of this file states the rules, for claims to use.

pub spec fn describes(case: OpenCase, file: CaseFile, roster: Roster) -> Bool {
  file.docket.is_open()
    and case.since == file.docket.submitted_at
    and case.holder == file.custody.holder
    and case.needs == needs_of(file, roster)
}

// Each need lacks someone, and the case's candidates include those of every need.
pub spec fn is_well_formed(case: OpenCase) -> Bool {
  every need in case.needs {
    need.missing > 0 and every id in need.candidates { case.candidates.has(Int(id)) }
  }
}

// If the queue has this app, it has it at this rank, since a submission time never changes.
pub spec fn agrees_with(queue: Queue, rank: Rank) -> Bool {
  every case in queue.cases {
    if case.app == rank.app { case.since == rank.since }
  }
}

pub spec fn is_in_checklist_order(needs: [Need]) -> Bool {
  every later in 0..needs.size {
    every earlier in 0..later { needs[earlier].check < needs[later].check }
  }
}
