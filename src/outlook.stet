// What an office has heard of the other offices.
import ./clock { Minute }
import ./messages { Status }
import ./staff { OfficeId, PostId, Roster }

// What a heartbeat said, and how many minutes it took to arrive.
pub data Report {
  sent_at: Minute = 0,
  transit: Int = 1,
  status: Frozen<Status> = Frozen.of(Status {}),
}

pub type Outlook { reports: List<Report> }

pub fn Outlook.new(roster: Roster) -> Outlook {
  Outlook { reports: roster.offices.map(_ => Report {}) }
}

pub fn Outlook.latest(self, office: OfficeId) -> read Report { @reports[Int(office)] }

pub fn Outlook.note_heartbeat(
  edit self,
  from: OfficeId,
  sent_at: Minute,
  status: Frozen<Status>,
  now: Minute,
) {
  edit report = @reports[Int(from)]
  if sent_at >= report.sent_at { report = Report { sent_at, transit: now - sent_at, status } }
}

test "a heartbeat that was overtaken is ignored" {
  tokyo = OfficeId(0)
  var outlook = Outlook(Roster { offices: ["tokyo"] })
  status = Frozen.of(Status { away: [PostId(3)] })
  outlook.note_heartbeat(tokyo, 10, status, 12)
  outlook.note_heartbeat(tokyo, 5, Frozen.of(Status {}), 13)
  expect outlook.latest(tokyo) == Report { sent_at: 10, transit: 2, status }
}
