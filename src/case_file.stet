// Everything that travels with a case. Each node has its own copy. Copies can be merged in any
// order and any number of times, which is why a late or repeated message can't do harm.
import ./clock { Minute }
import ./docket { Decision, Docket, Opinion }
import ./staff { OfficeId, Roster }

pub type AppId = distinct Int

// Says which office holds a case. The term goes up with each transfer.
pub data Custody { term: Int, since: Minute, holder: OfficeId }

// If two offices each transfer a case without hearing of the other, every node has to pick the same
// winner. So this compares every field, in the order above.
pub Custody is Ordered

pub type CaseFile {
  pub readonly app: AppId,
  pub readonly docket: Docket,
  pub readonly custody: Custody,
  pub readonly opinions: List<Opinion> = [],
}
  // Whatever happens to a case, it keeps its waiting time and every finished check.
  claim every method {
    @app == old @app and @docket.submitted_at == old @docket.submitted_at
  }
  claim every method {
    every opinion in old @opinions { @opinions.has(opinion) }
  }

pub fn CaseFile.new(app: AppId, take docket: Docket, first_office: OfficeId) -> CaseFile {
  custody = Custody { term: 0, since: docket.submitted_at, holder: first_office }
  CaseFile { app, docket, custody }
}

pub fn CaseFile.counted_opinions(self, roster: Roster) -> List<Opinion> {
  @opinions.filter(opinion => @docket.counts(roster, opinion))
}

pub fn CaseFile.add_opinion(edit self, opinion: Opinion) {
  claim @opinions == old @opinions + [opinion]

  @opinions.push(opinion)
}

pub fn CaseFile.transfer(edit self, to: OfficeId, now: Minute) {
  claim @custody.holder == to and @custody > old @custody
  claim @opinions == old @opinions and @docket == old @docket

  @custody = Custody { term: @custody.term + 1, since: now, holder: to }
}

// Takes in what another copy knows, and returns whether any of it was news.
pub fn CaseFile.merge(edit self, other: CaseFile) -> Bool {
  require other.app == @app
  claim every opinion in other.opinions { @opinions.has(opinion) }
  claim every opinion in @opinions { (old @opinions).has(opinion) or other.opinions.has(opinion) }
  claim @custody == if other.custody > old @custody { other.custody } else { old @custody }

  has_new_entries = @docket.catch_up(other.docket)
  new_opinions = other.opinions.filter(opinion => not @opinions.has(opinion))
  @opinions.extend(new_opinions)
  has_moved = other.custody > @custody
  if has_moved { @custody = other.custody }
  has_new_entries or has_moved or not new_opinions.is_empty()
}

// The rest are for the store alone, since `merge` relies on a docket having one writer.

pub fn CaseFile.add_build(edit self, take changed: List<Text>) { @docket.add_build(changed) }

pub fn CaseFile.appeal(edit self) -> Bool { @docket.appeal() }

pub fn CaseFile.decide(edit self, roster: Roster) -> Decision? { @docket.decide(roster, @opinions) }
