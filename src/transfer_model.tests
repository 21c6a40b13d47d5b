// A slow, plain model of the rule for transfers without --share, written from README.md's words. It
// calls none of the nodes' rules.
import ./case_file { AppId }
import ./clock { Minute, minutes_per_day }
import ./docket { CheckId }
import ./events { Happening }
import ./knowledge { Knowledge }
import ./staff { OfficeId, PostId }
import ./views { is_endless }

data Offer { office: OfficeId, check: CheckId, start: Minute }

// Returns the transfers that the office has to make in this minute.
pub fn transfers(known: Knowledge) -> List<(AppId, Happening)> {
  home = known.home
  unattended = known.apps.filter(app => {
    view = known.views[Int(app)]
    view.custody.holder == home
      and view.is_open()
      and known.heard[Int(home)].status.work.all(work => work.app != app)
  })

  var due = List<(AppId, Happening)>()
  for app in unattended.sorted_by(app => rank(known, app)) {
    all_offers = offers(known, app)
    best = all_offers.min_by(offer => offer.start) else continue
    if all_offers.all(offer => offer.office != home or offer.start > best.start) {
      due.push((app, :transferred(home, best.office, best.check, best.start)))
    }
  }

  due
}

fn rank(known: Knowledge, app: AppId) -> (Minute, Int) {
  (known.views[Int(app)].submitted_at, Int(app))
}

// Returns when each unfinished check could start at each post, in the order that they were
// declared.
fn offers(known: Knowledge, app: AppId) -> List<Offer> {
  view = known.views[Int(app)]
  var found = List<Offer>()
  for check in view.check_ids() {
    if view.missing(check) == 0 { continue }
    for id: PostId, post in known.roster.posts {
      status = known.heard[Int(post.office)].status
      if known.silent.has(post.office) or status.away.has(id) { continue }
      if not view.may_begin(post.reviewer, check) { continue }

      younger = status.work.first_where(work => {
        work.post == id
          and (not known.apps.has(work.app) or rank(known, work.app) > rank(known, app))
      })

      start =
        first_start(known, id, view.checks[Int(check)].minutes, younger?.ends_at) else continue
      found.push(Offer { office: post.office, check, start })
    }
  }

  found
}

// Tries three shifts in turn, beginning with the last to begin by the time that the case is there.
fn first_start(known: Knowledge, id: PostId, minutes: Int, younger_ends_at: Minute?) -> Minute? {
  post = known.roster.posts[id]
  arrival = known.now
    + if post.office == known.home { 0 } else { known.heard[Int(post.office)].took }
  if is_endless(post.shift) { return arrival }

  for day in 0..3 {
    opens =
      arrival - (arrival - post.shift.start).floor_mod(minutes_per_day) + day * minutes_per_day
    closes = opens + post.shift.length
    if younger_ends_at is some(end) and opens < end <= closes and end + minutes > closes {
      continue
    }

    if max(arrival, opens) + minutes <= closes { return max(arrival, opens) }
  }

  none
}
