// What can still become of a case once the timeline is over. This takes a view of every node at
// once, so it's for ending a run and for explaining the end, and no node uses it.
import ./case_file { CaseFile }
import ./clock { minutes_per_day }
import ./docket { CheckId, Opinion, is_finished, is_ready, is_valid }
import ./queue { is_candidate, needs_of, valid_opinions }
import ./staff { OfficeId, PostId, Roster }

// The posts whose reviewers have left, and the silent offices, once no cue will bring them back.
pub data Absences { away: List<PostId> = [], silent: List<OfficeId> = [] }

pub type Obstacle = short_shift | left | silent_office

// Returns why work of this length can never get from a post to the store, if it can't.
pub fn Absences.obstacle(self, roster: Roster, id: PostId, minutes: Int) -> Obstacle? {
  claim (result is none) == is_available(self, roster, id, minutes)

  post = roster.posts[id]
  if not post.shift.has_room(post.shift.start, minutes) {
    :short_shift
  } else if @away.has(id) {
    :left
  } else if @silent.has(post.office) {
    :silent_office
  } else {
    none
  }
}

// Returns whether the offices that aren't silent could still get the store an opinion that its copy
// of a case is missing, or get the case closed. `on_hand` has the opinions in their own copies.
pub fn can_advance(file: CaseFile, on_hand: [Opinion], roster: Roster, absences: Absences) -> Bool {
  // No case is given up on while something can be done for it, and no other is waited for.
  claim result
    == (file.docket.is_open()
      and if is_ready(file.docket, roster, file.opinions) {
        any at in 0..roster.offices.size { not absences.silent.has(OfficeId(at)) }
      } else {
        any at, check in file.docket.checks {
          not is_finished(check, at, valid_opinions(file, roster))
            and is_obtainable(CheckId(at), file, on_hand, roster, absences)
        }
      })

  if not file.docket.is_open() { return false }

  // Any office can take a finished case over and close it, even if it has no reviewers.
  needs = needs_of(file, roster)
  if needs.is_empty() {
    return roster.office_ids().any(id => not absences.silent.has(id))
  }

  unsent = on_hand.filter(
    opinion => not file.opinions.has(opinion) and file.docket.counts(roster, opinion)
  )
  needs.any(need => {
    unsent.any(opinion => opinion.check == need.check)
      or need.candidates.any(id => absences.obstacle(roster, id, need.minutes) is none)
  })
}

// The rest of this file states the rules, for claims to use.

// The post's reviewer hasn't left, its office isn't silent, and its shift is long enough.
spec fn is_available(absences: Absences, roster: Roster, id: PostId, minutes: Int) -> Bool {
  post = roster.posts.get(Int(id)) else return false
  not absences.away.has(id)
    and not absences.silent.has(post.office)
    and (post.shift.length == minutes_per_day or minutes <= post.shift.length)
}

// An office has a valid opinion on the check that the file lacks, or someone could yet give one.
spec fn is_obtainable(
  id: CheckId,
  file: CaseFile,
  on_hand: [Opinion],
  roster: Roster,
  absences: Absences,
) -> Bool {
  check = file.docket.checks.get(Int(id)) else return false
  (any opinion in on_hand {
    opinion.check == id
      and not file.opinions.has(opinion)
      and is_valid(file.docket, roster, opinion)
  })
    or any post: PostId {
      is_candidate(file, roster, post, id) and is_available(absences, roster, post, check.minutes)
    }
}
