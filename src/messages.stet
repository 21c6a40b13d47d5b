// What the nodes say to each other.
import ./case_file { AppId, CaseFile }
import ./clock { Minute }
import ./docket { CheckId }
import ./staff { OfficeId, PostId }

pub type Node = store | office(OfficeId)

// A check that someone is working on.
pub data Work { post: PostId, app: AppId, check: CheckId, ends_at: Minute }

// The posts in an office whose reviewers have left, and the work at the others.
pub data Status { away: List<PostId> = [], work: List<Work> = [] }

pub type Message =
  | heartbeat(Frozen<Status>)             // The sender is alive.
  | update(Frozen<CaseFile>)              // The sender's whole copy of a case.
  | receipt(app: AppId, sent_at: Minute)  // The update that was sent at that time has arrived.
  | finished(Frozen<CaseFile>)            // The holder asks the store for a decision.

pub data Envelope { from: Node, to: Node, sent_at: Minute, message: Message }
