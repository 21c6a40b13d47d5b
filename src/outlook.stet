// What an office has heard of the other offices, and where a case would be worked on soonest.
import ./clock { Minute }
import ./docket { CheckId }
import ./messages { Status }
import ./queue { Need }
import ./staff { OfficeId, Post, PostId, Roster }

// What a heartbeat said, and how many minutes it took to arrive.
pub data Report {
  sent_at: Minute = 0,
  transit: Int = 1,
  status: Frozen<Status> = Frozen.of(Status {}),
}

pub type Outlook { reports: List<Report> }

pub fn Outlook.new(roster: Roster) -> Outlook {
  Outlook { reports: roster.offices.map(_ => Report {}) }
}

pub fn Outlook.latest(self, office: OfficeId) -> read Report { @reports[Int(office)] }

pub fn Outlook.note_heartbeat(
  edit self,
  from: OfficeId,
  sent_at: Minute,
  status: Frozen<Status>,
  now: Minute,
) {
  edit report = @reports[Int(from)]
  if sent_at >= report.sent_at { report = Report { sent_at, transit: now - sent_at, status } }
}

// A time at which an office could start a check.
pub data Opening { office: OfficeId, check: CheckId, start: Minute }

// Returns the first opening for any of a case's needs. The case's home wins a tie.
pub fn soonest_opening(
  needs: [Need],
  earliest_start: fn(PostId, Int) -> Minute?,
  roster: Roster,
  home: OfficeId,
  now: Minute,
) -> Opening? {
  var best: Opening? = none
  for need in needs {
    for id in need.candidates {
      // Most people are ruled out by their hours alone.
      Post { office, shift, .. } = roster.posts[id]
      opens = shift.next_start(now, need.minutes) else continue
      if not beats(best, office, opens, home) { continue }

      start = earliest_start(id, need.minutes) else continue
      if beats(best, office, start, home) { best = Opening { office, check: need.check, start } }
    }
  }

  best
}

fn beats(best: Opening?, office: OfficeId, start: Minute, home: OfficeId) -> Bool {
  other = best else return true
  start < other.start or (start == other.start and office == home and other.office != home)
}

test "a heartbeat that was overtaken is ignored" {
  tokyo = OfficeId(0)
  var outlook = Outlook(Roster { offices: ["tokyo"] })
  status = Frozen.of(Status { away: [PostId(3)] })
  outlook.note_heartbeat(tokyo, 10, status, 12)
  outlook.note_heartbeat(tokyo, 5, Frozen.of(Status {}), 13)
  expect outlook.latest(tokyo) == Report { sent_at: 10, transit: 2, status }
}
