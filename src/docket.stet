// An app's official record, and the rules that say which opinions count and what they add up to.
// Only the store adds to a docket. The offices hold copies, which may be behind.
import ./clock { Minute }
import ./staff { Check, OfficeId, ReviewerId, Roster }

pub type CheckId = index of Docket.checks
pub type Verdict = pass | objection

// One reviewer's finished work on one check.
pub data Opinion {
  check: CheckId,
  reviewer: ReviewerId,
  office: OfficeId,  // Where the work was done, which has no bearing on whether it counts.
  verdict: Verdict,
  version: Size,  // The docket's version when the work began, which says what build was examined.
  given_at: Minute = 0,
}

pub data Decision { is_approved: Bool, opinions: List<Opinion> }

fn Decision.objected_to(self, id: CheckId) -> Bool {
  @opinions.any(opinion => opinion.check == id and opinion.verdict == :objection)
}

fn Decision.involved(self, reviewer: ReviewerId) -> Bool {
  @opinions.any(opinion => opinion.reviewer == reviewer)
}

// Something that happened after the first build was submitted.
pub type Entry = build(changed: List<Text>) | decision(Decision) | appeal(against: Decision)

pub type Docket {
  pub readonly submitted_at: Minute,
  pub readonly checks: List<Check>,
  pub readonly entries: List<Entry> = [],
}
  // Nothing resets the waiting time, changes the checklist or rewrites history.
  claim every method {
    @submitted_at == old @submitted_at and @checks == old @checks
  }
  claim every method {
    @entries.size >= (old @entries).size and @entries[..(old @entries).size] == old @entries
  }

pub fn Docket.new(submitted_at: Minute, take checks: List<Check>) -> Docket {
  claim result.submitted_at == submitted_at and result.checks == old checks
  claim result.entries.is_empty()

  Docket { submitted_at, checks }
}

pub fn Docket.version(self) -> Size { @entries.size }

// Returns the number of the build that was current at a version. The first build is 1.
pub fn Docket.build_at(self, version: Size) -> Int {
  1 + @entries[..version].count(entry => entry is :build(_))
}

pub fn Docket.current_build(self) -> Int { @build_at(@version()) }

// Returns the decision on the current build, or none while the case is open.
pub fn Docket.decision(self) -> read Decision? {
  :decision(decision) = try @entries.last() else return none
  decision
}

pub fn Docket.is_open(self) -> Bool {
  claim result == (@entries.last() is not some(:decision(_)))

  @decision() is none
}

fn Entry.changes(self, check: Check) -> Bool {
  self is :build(changed) and changed.any(part => check.covers.has(part))
}

fn Entry.appeals(self, id: CheckId) -> Bool {
  self is :appeal(rejection) and rejection.objected_to(id)
}

// Returns whether work on a check that began at `version` is still wanted. A build cancels the
// checks that cover what it changed, and an appeal sets aside the ones that failed.
pub fn Docket.still_applies(self, id: CheckId, version: Size) -> Bool {
  claim result == is_wanted(self, id, version)

  check = @checks.get(Int(id)) else return false
  version <= @entries.size
    and not @entries[version..].any(entry => entry.changes(check) or entry.appeals(id))
}

// Returns whether a build has changed a part that this check covers since `version`.
fn Docket.has_changed(self, id: CheckId, version: Size) -> Bool {
  @entries[version..].any(entry => entry.changes(@checks[id]))
}

// Returns whether this check is under appeal from a rejection that this reviewer had a part in.
fn Docket.is_barred(self, reviewer: ReviewerId, id: CheckId) -> Bool {
  any at, entry in @entries {
    entry is :appeal(rejection)
      and rejection.objected_to(id)
      and rejection.involved(reviewer)
      and not @has_changed(id, at)
  }
}

pub fn Docket.counts(self, roster: Roster, opinion: Opinion) -> Bool {
  claim result == is_valid(self, roster, opinion)

  @still_applies(opinion.check, opinion.version)
    and roster.is_qualified(opinion.reviewer, @checks[opinion.check])
    and not @is_barred(opinion.reviewer, opinion.check)
}

// Returns whether a reviewer may begin a check, given all the opinions so far. Nobody looks at the
// same work twice, even on appeal when their first opinion came too late for the decision.
pub fn Docket.may_review(
  self,
  roster: Roster,
  reviewer: ReviewerId,
  id: CheckId,
  opinions: [Opinion],
) -> Bool {
  // Whatever they find will count, and it won't be their second opinion that does.
  claim if result {
    would_be_valid(self, roster, reviewer, id) and every given in opinions {
      if given.check == id and given.reviewer == reviewer { not is_valid(self, roster, given) }
    }
  }

  // And nobody is turned away without a reason.
  claim result == may_begin(self, roster, reviewer, id, opinions)

  roster.is_qualified(reviewer, @checks[id])
    and not @is_barred(reviewer, id)
    and not @has_reviewed(reviewer, id, opinions)
}

// Returns whether the reviewer has given an opinion on a check since its parts last changed.
pub fn Docket.has_reviewed(self, reviewer: ReviewerId, id: CheckId, opinions: [Opinion]) -> Bool {
  claim if Int(id) < @checks.size { result == not is_new_to(self, reviewer, id, opinions) }

  opinions.any(given => {
    given.check == id and given.reviewer == reviewer and not @has_changed(id, given.version)
  })
}

// Returns how many more people have to give an opinion on a check, given the opinions that count.
pub fn Docket.opinions_missing(self, id: CheckId, counted: [Opinion]) -> Int {
  claim (result == 0) == is_finished(@checks[id], Int(id), counted)
  claim 0 <= result <= 2
  claim (result == 2)
    == (@checks[id].needs_second_opinion and every opinion in counted { opinion.check != id })

  needs_second = @checks[id].needs_second_opinion
  first = counted.first_where(opinion => opinion.check == id)
    else return if needs_second { 2 } else { 1 }
  if not needs_second { return 0 }
  has_second = counted.any(opinion => opinion.check == id and opinion.reviewer != first.reviewer)
  if has_second { 0 } else { 1 }
}

// Returns what these opinions add up to, or none if some check is unfinished.
pub fn Docket.judge(self, roster: Roster, opinions: [Opinion]) -> Decision? {
  claim if result is some(decision) { is_fair(self, roster, opinions, decision) }
  claim (result is not none) == is_ready(self, roster, opinions)

  counted = opinions.filter(opinion => @counts(roster, opinion))
  for id: CheckId, _ in @checks {
    if @opinions_missing(id, counted) > 0 { return none }
  }

  Decision { is_approved: counted.all(opinion => opinion.verdict == :pass), opinions: counted }
}

// Records a decision, if the case is open and every check is finished.
pub fn Docket.decide(edit self, roster: Roster, opinions: [Opinion]) -> Decision? {
  claim if result is some(decision) {
    (old self).is_open()
      and is_fair(old self, roster, opinions, decision)
      and @entries == old @entries + [:decision(decision)]
      and not @is_open()
  } else {
    @entries == old @entries
  }

  claim (result is not none) == ((old self).is_open() and is_ready(old self, roster, opinions))

  if not @is_open() { return none }
  decision = try @judge(roster, opinions)
  @entries.push(:decision(decision))
  decision
}

// Returns the objections among these opinions that stand against an approval of the current build.
pub fn Docket.disputes(self, roster: Roster, opinions: [Opinion]) -> List<Opinion> {
  claim every opinion: Opinion {
    result.has(opinion)
      == (@entries.last() is some(:decision(decision))
        and decision.is_approved
        and opinions.has(opinion)
        and opinion.verdict == :objection
        and is_valid(self, roster, opinion))
  }

  if @decision()?.is_approved != true { return [] }
  opinions.filter(opinion => opinion.verdict == :objection and @counts(roster, opinion))
}

pub fn Docket.add_build(edit self, take changed: List<Text>) {
  claim @entries == old @entries + [:build(old changed)]

  // It cancels the finished checks that cover what it changed, keeps the rest and revives none.
  claim every roster: Roster, opinion: Opinion {
    if opinion.version <= (old @entries).size and @checks.get(Int(opinion.check)) is some(check) {
      is_valid(self, roster, opinion)
        == (is_valid(old self, roster, opinion)
          and every part in old changed { not check.covers.has(part) })
    }
  }

  @entries.push(:build(changed))
}

// Reopens a rejected case, and returns false if it isn't one.
pub fn Docket.appeal(edit self) -> Bool {
  claim if (old @entries).last() is some(:decision(rejection)) and not rejection.is_approved {
    result and @entries == old @entries + [:appeal(rejection)]
  } else {
    not result and @entries == old @entries
  }

  // Nothing that anyone behind the rejection says of a failed check counts now, whenever they say
  // it, and the checks that passed aren't reopened.
  claim if result and (old @entries).last() is some(:decision(rejection)) {
    every roster: Roster, opinion: Opinion {
      if rejection.objected_to(opinion.check) {
        if rejection.involved(opinion.reviewer) { not is_valid(self, roster, opinion) }
      } else if is_valid(old self, roster, opinion) {
        is_valid(self, roster, opinion)
      }
    }
  }

  rejection = @decision() else return false
  if rejection.is_approved { return false }
  @entries.push(:appeal(rejection))
  true
}

// Adds the entries that a newer copy of the same docket has, and returns whether there were any.
pub fn Docket.catch_up(edit self, other: Docket) -> Bool {
  claim @entries.size == max((old @entries).size, other.entries.size)
  claim result == (@entries.size > (old @entries).size)
  claim if result {
    @entries == old @entries + other.entries[(old @entries).size..]
  }

  if other.version() <= @version() { return false }
  @entries.extend(other.entries[@version()..])
  true
}

// The rest of this file states the rules, for claims to use. It calls none of the code.

// None of these entries is a build that changed a part that the check covers.
spec fn is_untouched(check: Check, entries: [Entry]) -> Bool {
  every entry in entries {
    if entry is :build(changed) {
      every part in changed { not check.covers.has(part) }
    }
  }
}

// The opinion is from someone qualified, and is about the current build. If its check has been
// appealed, it was begun after the appeal, by someone who had no part in the rejection.
pub spec fn is_valid(docket: Docket, roster: Roster, opinion: Opinion) -> Bool {
  check = docket.checks.get(Int(opinion.check)) else return false
  reviewer = roster.reviewers.get(Int(opinion.reviewer)) else return false
  reviewer.languages.has(check.language)
    and reviewer.specialties.has(check.specialty)
    and opinion.version <= docket.entries.size
    and is_untouched(check, docket.entries[opinion.version..])
    and every at, entry in docket.entries {
      if entry is :appeal(rejection)
          and (any failed in rejection.opinions {
            failed.check == opinion.check and failed.verdict == :objection
          })
          and is_untouched(check, docket.entries[at..]) {
        opinion.version > at
          and every earlier in rejection.opinions { earlier.reviewer != opinion.reviewer }
      }
    }
}

// Since this version, no build has changed what the check covers, and the check hasn't been
// appealed.
pub spec fn is_wanted(docket: Docket, id: CheckId, version: Size) -> Bool {
  check = docket.checks.get(Int(id)) else return false
  version <= docket.entries.size
    and is_untouched(check, docket.entries[version..])
    and every entry in docket.entries[version..] {
      if entry is :appeal(rejection) {
        every given in rejection.opinions { given.check != id or given.verdict == :pass }
      }
    }
}

// An opinion that the reviewer began now would be valid. It makes no difference in which office.
spec fn would_be_valid(docket: Docket, roster: Roster, reviewer: ReviewerId, id: CheckId) -> Bool {
  is_valid(docket, roster, Opinion {
    check: id,
    reviewer,
    office: OfficeId(0),
    verdict: :pass,
    version: docket.entries.size,
  })
}

// An opinion that the reviewer began now would be valid, and wouldn't repeat one of theirs.
pub spec fn may_begin(
  docket: Docket,
  roster: Roster,
  reviewer: ReviewerId,
  id: CheckId,
  opinions: [Opinion],
) -> Bool {
  would_be_valid(docket, roster, reviewer, id) and is_new_to(docket, reviewer, id, opinions)
}

// A build has changed the check's parts since any opinion that the reviewer gave on it.
pub spec fn is_new_to(
  docket: Docket,
  reviewer: ReviewerId,
  id: CheckId,
  opinions: [Opinion],
) -> Bool {
  check = docket.checks.get(Int(id)) else return false
  every given in opinions {
    if given.check == id and given.reviewer == reviewer {
      given.version <= docket.entries.size
        and not is_untouched(check, docket.entries[given.version..])
    }
  }
}

// The check at this position has an opinion, and if it needs two, they're from different people.
pub spec fn is_finished(check: Check, at: Int, opinions: [Opinion]) -> Bool {
  any first in opinions {
    Int(first.check) == at
      and if check.needs_second_opinion {
        any second in opinions {
          Int(second.check) == at and second.reviewer != first.reviewer
        }
      }
  }
}

// The valid ones among these opinions finish every check.
pub spec fn is_ready(docket: Docket, roster: Roster, opinions: [Opinion]) -> Bool {
  every at, check in docket.checks {
    is_finished(check, at, opinions.filter(opinion => is_valid(docket, roster, opinion)))
  }
}

// The decision rests on all the valid opinions and no others, they finish every check, and it's an
// approval exactly if none of them objects.
pub spec fn is_fair(
  docket: Docket,
  roster: Roster,
  opinions: [Opinion],
  decision: Decision,
) -> Bool {
  (every opinion in decision.opinions {
    opinions.has(opinion) and is_valid(docket, roster, opinion)
  })
    and (every opinion in opinions {
      if is_valid(docket, roster, opinion) { decision.opinions.has(opinion) }
    })
    and (every at, check in docket.checks { is_finished(check, at, decision.opinions) })
    and decision.is_approved == every opinion in decision.opinions { opinion.verdict == :pass }
}
