// What the nodes record for the trace. No node reads any of it.
import ./case_file { AppId, Custody }
import ./clock { Minute }
import ./docket { CheckId, Decision, Opinion }
import ./staff { OfficeId, PostId }

pub data Event { at: Minute, app: AppId, what: Happening }

pub type Happening =
  | submitted(to: OfficeId)
  | uploaded(build: Int, changed: List<Text>, canceled: List<Opinion>)
  | appealed(against: Decision)
  | appeal_refused
  | started(post: PostId, check: CheckId, build: Int)
  | stopped(post: PostId, check: CheckId, reason: Interruption)
  | finished(Opinion)
  | transferred(from: OfficeId, to: OfficeId, check: CheckId, start: Minute)
  | received(by: OfficeId, finished: List<Opinion>)
  | took_over(by: OfficeId, from: OfficeId, last_heard: Minute, finished: List<Opinion>)
  | decided(by: OfficeId, build: Int, decision: Decision)
  | heard_of_build(by: OfficeId, build: Int)
  | heard_of_takeover(by: OfficeId, holder: OfficeId)
  | late_transfer(to: OfficeId, sent_at: Minute, lost_to: Setback)
  | late_opinion(Opinion, Fate)
  | late_request(from: OfficeId, reason: Staleness)

// Why a reviewer didn't finish a check.
pub type Interruption = left | canceled | decided | already_given

// What made a transfer pointless by the time that it arrived. The other move may be an earlier one.
pub type Setback = other_move(Custody) | decision

// What became of an opinion that reached the store late.
pub type Fate = counts | canceled | missed_decision

// Why the store turned down an office's request for a decision.
pub type Staleness = already_decided | newer_build(Int) | moved_to(OfficeId)
