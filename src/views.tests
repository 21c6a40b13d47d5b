// A plain model of what one node knows of one case, for the auditors. It's built from the messages
// that reached the node, and calls none of the nodes' rules. Nor do the helpers below it, which
// tell all the auditors about shifts and the timeline.
import ./case_file { CaseFile, Custody }
import ./clock { Minute, Shift, minutes_per_day }
import ./docket { CheckId, Entry, Opinion }
import ./scenario { Cue, Scenario }
import ./staff { Check, OfficeId, Reviewer, ReviewerId, Roster }

pub data View {
  reviewers: [Reviewer],
  checks: [Check],
  submitted_at: Minute,
  custody: Custody,
  history: List<Entry> = [],
  opinions: List<Opinion> = [],
  learned_at: Map<Opinion, Minute> = Map(),
}

// Returns the case as the scenario submits it.
pub fn View.new(scenario: Scenario, app: Int) -> View {
  for cue in scenario.timeline {
    if cue.action is :submit(id, office) and Int(id) == app {
      return View {
        reviewers: scenario.roster.reviewers,
        checks: scenario.apps[app].checks,
        submitted_at: cue.at,
        custody: Custody { term: 0, since: cue.at, holder: office },
      }
    }
  }

  panic("every app is submitted")
}

pub fn View.add(edit self, opinion: Opinion, now: Minute) {
  if @learned_at.has(opinion) { return }
  @opinions.push(opinion)
  @learned_at[opinion] = now
}

// A copy that the node sends has every opinion that it knew of by then, and no other.
pub fn View.audit_copy(self, file: CaseFile, sent_at: Minute) {
  expect file.opinions == @opinions.filter(opinion => @learned_at[opinion] <= sent_at)
}

pub fn View.learn(edit self, file: CaseFile, now: Minute) {
  if file.docket.entries.size > @history.size { @history = file.docket.entries }
  for opinion in file.opinions { @add(opinion, now) }
  if file.custody > @custody { @custody = file.custody }
}

pub fn View.move(edit self, to: OfficeId, now: Minute) {
  @custody = Custody { term: @custody.term + 1, since: now, holder: to }
}

pub fn View.build(self) -> Int { 1 + @history.count(entry => entry is :build(_)) }

pub fn View.is_open(self) -> Bool { @history.last() is not some(:decision(_)) }

pub fn View.check_ids(self) -> List<CheckId> { List.filled_by(@checks.size, at => CheckId(at)) }

// The versions at which a check's parts last changed and at which it last had to be begun again,
// and the people who mayn't hear its appeal.
data Standing { changed_at: Int = 0, reopened_at: Int = 0, barred: List<ReviewerId> = [] }

fn View.standing(self, id: CheckId) -> Standing {
  var standing = Standing {}
  for at, entry in @history {
    if entry is :build(changed) and @checks[Int(id)].covers.any(part => changed.has(part)) {
      standing = Standing { changed_at: at + 1, reopened_at: at + 1 }
    }

    if entry is :appeal(rejection)
        and rejection.opinions.any(given => given.check == id and given.verdict == :objection) {
      standing.reopened_at = at + 1
      standing.barred.extend(rejection.opinions.map(given => given.reviewer))
    }
  }

  standing
}

fn View.is_eligible(self, reviewer: ReviewerId, id: CheckId) -> Bool {
  (person, check) = (@reviewers[Int(reviewer)], @checks[Int(id)])
  person.languages.has(check.language)
    and person.specialties.has(check.specialty)
    and not @standing(id).barred.has(reviewer)
}

pub fn View.is_wanted(self, id: CheckId, version: Int) -> Bool {
  version >= @standing(id).reopened_at
}

pub fn View.counts(self, opinion: Opinion) -> Bool {
  @is_wanted(opinion.check, opinion.version) and @is_eligible(opinion.reviewer, opinion.check)
}

pub fn View.counted(self) -> List<Opinion> { @opinions.filter(opinion => @counts(opinion)) }

pub fn View.may_begin(self, reviewer: ReviewerId, id: CheckId) -> Bool {
  @is_eligible(reviewer, id) and not @has_given(reviewer, id)
}

pub fn View.has_given(self, reviewer: ReviewerId, id: CheckId) -> Bool {
  @opinions.any(given => {
    given.reviewer == reviewer and given.check == id and given.version >= @standing(id).changed_at
  })
}

// Returns how many more people have to give an opinion on a check.
pub fn View.missing(self, id: CheckId) -> Int {
  given = @opinions.filter(opinion => opinion.check == id and @counts(opinion))
  needed = if @checks[Int(id)].needs_second_opinion { 2 } else { 1 }
  max(0, needed - Set.of(given.map(opinion => opinion.reviewer)).size)
}

// A shift around the clock has no end, so it has room for a check of any length at any time.
pub fn is_endless(shift: Shift) -> Bool { shift.length == minutes_per_day }

// Returns whether work that begins at this time would be over by the end of the shift.
pub fn ends_in_shift(shift: Shift, begins: Minute, minutes: Int) -> Bool {
  is_endless(shift) or (begins - shift.start).floor_mod(minutes_per_day) + minutes <= shift.length
}

pub fn is_long_enough(shift: Shift, minutes: Int) -> Bool {
  is_endless(shift) or minutes <= shift.length
}

pub fn cues_at(scenario: Scenario, now: Minute) -> [Cue] {
  timeline = scenario.timeline
  timeline[
    timeline.partition_point(cue => cue.at < now)..timeline.partition_point(cue => cue.at <= now)
  ]
}

pub fn is_away(scenario: Scenario, id: ReviewerId, time: Minute) -> Bool {
  last_move = scenario.timeline.last_where(cue => {
    cue.at <= time and (cue.action == :leave(id) or cue.action == :come_back(id))
  })

  last_move?.action == :leave(id)
}

pub fn reviewer_ids(roster: Roster) -> List<ReviewerId> {
  List.filled_by(roster.reviewers.size, at => ReviewerId(at))
}

pub fn ends_silent(scenario: Scenario, office: OfficeId) -> Bool {
  last_change = scenario.timeline.last_where(
    cue => cue.action == :silence(office) or cue.action == :restore(office)
  )
  last_change?.action == :silence(office)
}
