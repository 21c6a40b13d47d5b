// A slow, plain model of the rules for transfers with --share, written from README.md's words. It
// calls none of the nodes' rules.
import ./case_file { AppId }
import ./clock { Minute }
import ./docket { CheckId }
import ./events { Happening }
import ./knowledge { Knowledge }
import ./messages { Work }
import ./staff { OfficeId, PostId }
import ./views { View, ends_in_shift }

data Pick { post: PostId, check: CheckId }

// Returns the transfers that the office has to make in this minute.
pub fn transfers(known: Knowledge) -> List<(AppId, Happening)> {
  var reserved = List<PostId>(), due = List<(AppId, Happening)>()
  for app in known.apps.sorted_by(app => (known.views[Int(app)].submitted_at, Int(app))) {
    view = known.views[Int(app)]
    holder = view.custody.holder
    if not view.is_open() or known.silent.has(holder) { continue }

    var offices: List<OfficeId> = [holder]
    if under_way(known, app) == [] {
      others =
        known.roster.office_ids().filter(id => id != holder and not is_passed_over(known, id, view))
      offices.append(others.sorted_by(id => (arrival(known, id), Int(id))))
    }

    for office in offices {
      picks = picks_at(known, app, office, reserved)
      first = picks.first() else continue
      reserved.extend(picks.map(pick => pick.post))
      if holder == known.home and office != known.home {
        due.push((app, :transferred(known.home, office, first.check, arrival(known, office))))
      }

      break
    }
  }

  due
}

fn arrival(known: Knowledge, office: OfficeId) -> Minute {
  known.now + known.heard[Int(office)].took
}

fn under_way(known: Knowledge, app: AppId) -> List<Work> {
  known.roster.office_ids().filter(id => not known.silent.has(id)).flat_map(id => {
    known.heard[Int(id)].status.work.filter(work => {
      work.app == app and not known.views[Int(app)].opinions.any(given => {
        (given.reviewer, given.check) == (known.roster.posts[work.post].reviewer, work.check)
          and given.given_at >= work.ends_at
      })
    })
  })
}

fn could_begin(known: Knowledge, id: PostId, view: View, check: CheckId, time: Minute) -> Bool {
  post = known.roster.posts[id]
  ends_in_shift(post.shift, time, view.checks[Int(check)].minutes)
    and not known.heard[Int(post.office)].status.away.has(id)
    and view.may_begin(post.reviewer, check)
}

fn posts_in(known: Knowledge, office: OfficeId) -> List<PostId> {
  known.roster.post_ids().filter(id => known.roster.posts[id].office == office)
}

fn picks_at(known: Knowledge, app: AppId, office: OfficeId, reserved: [PostId]) -> List<Pick> {
  if known.silent.has(office) { return [] }
  (view, start) = (known.views[Int(app)], arrival(known, office))
  var picks = List<Pick>()
  for check in view.check_ids() {
    on_it = under_way(known, app)
      .filter(work => work.check == check)
      .map(work => known.roster.posts[work.post].reviewer)
    ready = posts_in(known, office).filter(id => {
      not reserved.has(id)
        and picks.all(pick => pick.post != id)
        and not on_it.has(known.roster.posts[id].reviewer)
        and known.heard[Int(office)].status.work.all(
          work => work.post != id or work.ends_at <= start
        )
        and could_begin(known, id, view, check, start)
    })

    for post in ready.first_items(max(view.missing(check) - on_it.size, 0)) {
      picks.push(Pick { post, check })
    }
  }

  picks
}

fn is_passed_over(known: Knowledge, office: OfficeId, view: View) -> Bool {
  known.heard[Int(office)].took >= 30 and view.check_ids().any(check => {
    view.missing(check) > 0 and posts_in(known, view.custody.holder).any(id => {
      view.may_begin(known.roster.posts[id].reviewer, check)
        and any time in known.now..=arrival(known, office) {
          could_begin(known, id, view, check, time)
        }
    })
  })
}
