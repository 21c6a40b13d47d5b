// How an office takes over the cases of offices that have gone silent.
part of office

// Returns the lost offices whose cases fall to this one. Those go to the next office on the roster
// that isn't lost, so that offices which agree on who's lost don't compete for them.
fn Office.lost_predecessors(self, now: Minute) -> List<OfficeId> {
  var lost = List<OfficeId>()
  for distance in 1..@roster.offices.size {
    office = OfficeId((Int(@id) - distance).floor_mod(@roster.offices.size))
    if not @replica.is_lost(office, now) { break }
    lost.push(office)
  }

  lost
}

// The old holder isn't asked, and may still be at work. That can waste effort, but what it finishes
// is merged in later, and the store won't let it close the case.
fn Office.take_over_cases(edit self, now: Minute) {
  lost = @lost_predecessors(now)
  if lost.is_empty() { return }
  for app in @caseload.held_elsewhere.keys() {
    from = @replica.file(app).custody.holder
    if not lost.has(from) { continue }
    @move_case(app, @id, now)
    file = copy @replica.file(app)
    @arrivals.add((app, file.custody))
    @record(
      now,
      app,
      :took_over(@id, from, @replica.last_heard(from), file.counted_opinions(@roster)),
    )
  }
}
