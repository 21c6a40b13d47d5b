// All that one office knows in one minute, as its auditor has pieced it together. Both models of
// the rules for transfers work from this alone.
import ./case_file { AppId }
import ./clock { Minute }
import ./messages { Status }
import ./staff { OfficeId, Roster }
import ./views { View }

// An office's latest heartbeat. The office that's being audited has its own, which took a minute.
pub data Heard { sent_at: Minute = 0, took: Int = 1, status: Status = Status {} }

pub data Knowledge {
  roster: read Roster,
  home: OfficeId,
  now: Minute,
  heard: [Heard],  // By office.
  silent: List<OfficeId>,
  apps: List<AppId>,  // Those that it has heard of.
  views: [View],      // By app.
}
