// A slow, plain model of the rules for --share, written from the ticket's words. It knows only what
// one office's auditor does, and calls none of the nodes' rules.
import ./case_file { AppId }
import ./clock { Minute, minutes_per_day }
import ./docket { CheckId }
import ./events { Happening }
import ./messages { Status, Work }
import ./staff { OfficeId, PostId, Roster }
import ./views { View }

// An office's latest heartbeat. The office that's being audited has its own, which took a minute.
pub data Heard { sent_at: Minute = 0, took: Int = 1, status: Status = Status {} }

pub data Model {
  roster: read Roster,
  home: OfficeId,
  now: Minute,
  heard: [Heard],  // By office.
  silent: List<OfficeId>,
  views: [View],  // By app.
}

data Pick { post: PostId, check: CheckId }

// Returns the transfers that the office has to make in this minute, given the apps that it knows.
pub fn Model.transfers(self, known: [AppId]) -> List<(AppId, Happening)> {
  var reserved = List<PostId>(), transfers = List<(AppId, Happening)>()
  for app in known.sorted_by(app => (@views[Int(app)].submitted_at, Int(app))) {
    view = @views[Int(app)]
    holder = view.custody.holder
    if not view.is_open() or @silent.has(holder) { continue }

    var offices: List<OfficeId> = [holder]
    if @under_way(app) == [] {
      others = @roster.office_ids().filter(id => id != holder and not @is_passed_over(id, view))
      offices.append(others.sorted_by(id => (@arrival(id), Int(id))))
    }

    for office in offices {
      picks = @picks(app, office, reserved)
      first = picks.first() else continue
      reserved.extend(picks.map(pick => pick.post))
      if holder == @home and office != @home {
        transfers.push((app, :transferred(@home, office, first.check, @arrival(office))))
      }

      break
    }
  }

  transfers
}

fn Model.arrival(self, office: OfficeId) -> Minute { @now + @heard[Int(office)].took }

fn Model.under_way(self, app: AppId) -> List<Work> {
  @roster.office_ids().filter(id => not @silent.has(id)).flat_map(id => {
    @heard[Int(id)].status.work.filter(work => {
      work.app == app and not @views[Int(app)].opinions.any(given => {
        (given.reviewer, given.check) == (@roster.posts[work.post].reviewer, work.check)
          and given.given_at >= work.ends_at
      })
    })
  })
}

fn Model.could_begin(self, id: PostId, view: View, check: CheckId, time: Minute) -> Bool {
  post = @roster.posts[id]
  end = (time - post.shift.start).floor_mod(minutes_per_day) + view.checks[Int(check)].minutes
  (post.shift.length == minutes_per_day or end <= post.shift.length)
    and not @heard[Int(post.office)].status.away.has(id)
    and view.may_begin(post.reviewer, check)
}

fn Model.staff(self, office: OfficeId) -> List<PostId> {
  @roster.post_ids().filter(id => @roster.posts[id].office == office)
}

fn Model.picks(self, app: AppId, office: OfficeId, reserved: [PostId]) -> List<Pick> {
  if @silent.has(office) { return [] }
  (view, arrival) = (@views[Int(app)], @arrival(office))
  var picks = List<Pick>()
  for check in view.check_ids() {
    on_it = @under_way(app)
      .filter(work => work.check == check)
      .map(work => @roster.posts[work.post].reviewer)
    ready = @staff(office).filter(id => {
      not reserved.has(id)
        and picks.all(pick => pick.post != id)
        and not on_it.has(@roster.posts[id].reviewer)
        and @heard[Int(office)].status.work.all(work => work.post != id or work.ends_at <= arrival)
        and @could_begin(id, view, check, arrival)
    })

    for post in ready.first_items(max(view.missing(check) - on_it.size, 0)) {
      picks.push(Pick { post, check })
    }
  }

  picks
}

fn Model.is_passed_over(self, office: OfficeId, view: View) -> Bool {
  @heard[Int(office)].took >= 30 and view.check_ids().any(check => {
    view.missing(check) > 0 and @staff(view.custody.holder).any(id => {
      view.may_begin(@roster.posts[id].reviewer, check)
        and any time in @now..=@arrival(office) { @could_begin(id, view, check, time) }
    })
  })
}
