// What the nodes say to each other.
import ./case_file { AppId, CaseFile }
import ./clock { Minute }
import ./staff { OfficeId, ReviewerId }

pub type Node = store | office(OfficeId)

pub type Message =
  | heartbeat(away: List<ReviewerId>)     // The sender is alive, and these of its people have left.
  | update(Frozen<CaseFile>)              // The sender's whole copy of a case.
  | receipt(app: AppId, sent_at: Minute)  // The update that was sent at that time has arrived.
  | finished(Frozen<CaseFile>)            // The holder asks the store for a decision.

pub data Envelope { from: Node, to: Node, sent_at: Minute, message: Message }
