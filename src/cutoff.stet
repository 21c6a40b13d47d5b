// A shortcut for `Survey.reserve`, which has none of the rules. A backlog is too long to go through
// every minute, so this finds the last of the home office's cases that could still leave.
//
// Stopping there changes no transfer. An office transfers only its own cases, and what a case
// reserves depends only on the older ones. A cutoff that's too late just costs time, so each step
// here has only to be sure of the cases that it rules out.
part of reservations

type Cutoff {
  end: Size,  // None of the home office's cases from this position on can reserve elsewhere.
  takers: List<PostId>,  // The free posts elsewhere that one of them might reserve, nearest first.
  on_hand: BitSet,  // The home office's posts at which any check would fit if it began now.
}

fn Cutoff.new(survey: Survey, caseload: Caseload, pool: Pool) -> Cutoff {
  takers = pool.nearest_first.filter(id => survey.is_taker(caseload, pool, id))
  if takers.is_empty() { return Cutoff { end: 0, takers, on_hand: BitSet() } }

  on_hand = survey.posts_on_hand(caseload.longest_check)
  var cutoff = Cutoff { end: caseload.all.cases.size, takers, on_hand }
  cutoff.move_up(survey, caseload.all.cases, pool)
  cutoff
}

// Catches up with the pool. As posts are reserved, a case can lose its chance to leave, but none
// can gain one, so the cases that were ruled out need no second look.
fn Cutoff.move_up(edit self, survey: Survey, cases: [OpenCase], pool: Pool) {
  @takers.retain(id => pool.free.has(Int(id)))
  if @takers.is_empty() {
    @end = 0
    return
  }

  var elsewhere = Pool { nearest_first: @takers, free: BitSet() }, on_quick_lines = BitSet()
  for id in @takers {
    elsewhere.free.add(Int(id))
    if not survey.is_slow(survey.roster.office_of(id)) { on_quick_lines.add(Int(id)) }
  }

  last = cases[..@end].find_last_where(case => {
    if case.holder != survey.home { return false }

    // By rule 5, a case with a candidate on hand passes over every slow line. So these sets rule
    // out most cases at a glance, and only cases for which rule 4 would find no office.
    in_reach = if case.candidates.has_any(@on_hand) { on_quick_lines } else { elsewhere.free }
    case.candidates.has_any(in_reach) and survey.destination(elsewhere, case) is not none
  })

  @end = if last is some(at) { at + 1 } else { 0 }
}

// Returns whether this is a post in another office that's ready for one of the home office's cases
// with no work under way. Rule 4 can't send a case to any other.
fn Survey.is_taker(self, caseload: Caseload, pool: Pool, id: PostId) -> Bool {
  @roster.office_of(id) != @home
    and caseload.has_need_for(
      id,
      need => @can_take(pool, id, need),
      (app, _) => not @work.any(work => work.app == app),
    )
}

// If no check takes as long as this any more, fewer posts are on hand than might be, and so fewer
// cases are ruled out at a glance.
fn Survey.posts_on_hand(self, longest_check: Int) -> BitSet {
  var on_hand = BitSet()
  for id: PostId, post in @roster.posts {
    if post.office == @home and post.shift.has_room(@now, longest_check) and not @away.has(id) {
      on_hand.add(Int(id))
    }
  }

  on_hand
}
