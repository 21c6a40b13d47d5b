// Everything that travels with a case. Each node has its own copy. Copies can be merged in any
// order and any number of times, which is why a late or repeated message can't do harm.
import ./clock { Minute }
import ./docket { Decision, Docket, Entry, Opinion, is_fair, is_ready, is_valid }
import ./staff { OfficeId, Roster }

pub type AppId = distinct Int

// Says which office holds a case. The term goes up with each move, by a transfer or a takeover.
pub data Custody { term: Int, since: Minute, holder: OfficeId }

// If two offices each move a case without hearing of the other, every node has to pick the same
// winner. So this compares every field, in the order above.
pub Custody is Ordered

pub type CaseFile {
  pub readonly app: AppId,
  pub readonly docket: Docket,
  pub readonly custody: Custody,
  pub readonly opinions: List<Opinion> = [],
}
  // Whatever happens to a case, it keeps its waiting time and every finished check.
  claim every method {
    @app == old @app and @docket.submitted_at == old @docket.submitted_at
  }
  // Its checklist stays as it is, and its docket is only added to.
  claim every method {
    @docket.checks == old @docket.checks and is_prefix(old @docket.entries, @docket.entries)
  }
  claim every method {
    every opinion in old @opinions { @opinions.has(opinion) }
  }

pub spec fn is_prefix(start: [Entry], whole: [Entry]) -> Bool {
  start.size <= whole.size and whole[..start.size] == start
}

pub fn CaseFile.new(app: AppId, take docket: Docket, first_office: OfficeId) -> CaseFile {
  claim result.app == app and result.docket == old docket and result.custody.holder == first_office
  claim result.opinions.is_empty()

  custody = Custody { term: 0, since: docket.submitted_at, holder: first_office }
  CaseFile { app, docket, custody }
}

pub fn CaseFile.counted_opinions(self, roster: Roster) -> List<Opinion> {
  claim result == @opinions.filter(opinion => is_valid(@docket, roster, opinion))

  @opinions.filter(opinion => @docket.counts(roster, opinion))
}

pub fn CaseFile.add_opinion(edit self, opinion: Opinion) {
  claim @opinions == old @opinions + [opinion]
  claim @docket == old @docket and @custody == old @custody

  @opinions.push(opinion)
}

pub fn CaseFile.move_to(edit self, to: OfficeId, now: Minute) {
  claim @custody.holder == to and @custody > old @custody
  claim @opinions == old @opinions and @docket == old @docket

  @custody = Custody { term: @custody.term + 1, since: now, holder: to }
}

// Returns the opinions that another copy has and this one lacks.
pub fn CaseFile.opinions_new_in(self, other: CaseFile) -> List<Opinion> {
  claim result == other.opinions.filter(opinion => not @opinions.has(opinion))

  var new = List<Opinion>()
  for at, opinion in other.opinions {
    if not has_near(@opinions, opinion, at) { new.push(opinion) }
  }

  new
}

// Searches outward from a position. Every copy of a case has its opinions in nearly the same order,
// and searching from the start for each one, in every message, would make a long case take minutes.
fn has_near(opinions: [Opinion], wanted: Opinion, at: Size) -> Bool {
  claim result == opinions.has(wanted)

  if opinions.get(at) == wanted { return true }
  for distance in 1..=max(at, opinions.size) {
    if opinions.get(at + distance) == wanted or opinions.get(at - distance) == wanted {
      return true
    }
  }

  false
}

// Takes in what another copy knows, and returns whether any of it was news.
pub fn CaseFile.merge(edit self, other: CaseFile) -> Bool {
  require other.app == @app
  claim every opinion in other.opinions { @opinions.has(opinion) }
  claim every opinion in @opinions { (old @opinions).has(opinion) or other.opinions.has(opinion) }
  claim @custody == if other.custody > old @custody { other.custody } else { old @custody }

  // Newer builds, decisions and appeals arrive, and an older copy undoes none.
  claim if is_prefix(old @docket.entries, other.docket.entries) {
    @docket.entries == other.docket.entries
  }

  claim if other.docket.entries.size <= (old @docket.entries).size { @docket == old @docket }

  // A node passes on only news, so no change may go unreported.
  claim result == (self != old self)

  has_new_entries = @docket.catch_up(other.docket)
  new_opinions = @opinions_new_in(other)
  @opinions.extend(new_opinions)
  has_moved = other.custody > @custody
  if has_moved { @custody = other.custody }
  has_new_entries or has_moved or not new_opinions.is_empty()
}

// The rest are for the store alone, since `merge` relies on a docket having one writer.

pub fn CaseFile.add_build(edit self, take changed: List<Text>) {
  claim @docket.entries == old @docket.entries + [:build(old changed)]
  claim @opinions == old @opinions and @custody == old @custody

  @docket.add_build(changed)
}

pub fn CaseFile.appeal(edit self) -> Bool {
  claim if (old @docket.entries).last() is some(:decision(rejection))
      and not rejection.is_approved {
    result and @docket.entries == old @docket.entries + [:appeal(rejection)]
  } else {
    not result and @docket == old @docket
  }

  claim @opinions == old @opinions and @custody == old @custody

  @docket.appeal()
}

// Decides the case on all the opinions in this copy, if it's open and they finish every check.
pub fn CaseFile.decide(edit self, roster: Roster) -> Decision? {
  claim (result is not none)
    == ((old @docket).is_open() and is_ready(old @docket, roster, @opinions))
  claim if result is some(decision) {
    is_fair(old @docket, roster, @opinions, decision)
      and @docket.entries == old @docket.entries + [:decision(decision)]
  } else {
    @docket == old @docket
  }

  claim @opinions == old @opinions and @custody == old @custody

  @docket.decide(roster, @opinions)
}
