// An index of a queue by what its cases need. A backlog has far fewer different needs than cases,
// so an office looks at these first.
import bitset { BitSet }
import ./case_file { AppId }
import ./queue { Need, candidates_of, is_in_checklist_order }

// The apps that have one need, and its candidates again, so that posts are ruled out at a glance.
pub data Demand { apps: BitSet, candidates: BitSet }

fn Demand.new(need: Need) -> Demand {
  claim every id in need.candidates { result.candidates.has(Int(id)) }
  claim every app: Int { not result.apps.has(app) }

  Demand { apps: BitSet(), candidates: candidates_of([need]) }
}

pub fn Demand.any_app(self, is_chosen: fn(AppId) -> Bool) -> Bool {
  claim result or every app: AppId {
    if @apps.has(Int(app)) { not is_chosen(app) }
  }

  var next = 0
  while @apps.first_from(next) is some(app) {
    invariant every done: AppId {
      if Int(done) < next and @apps.has(Int(done)) { not is_chosen(done) }
    }

    if is_chosen(AppId(app)) { return true }
    next = app + 1
  }

  false
}

// Lists an app under its new needs. Most changes to a case touch one, so this leaves the others
// alone.
pub fn relist(edit demand: Map<Need, Demand>, app: AppId, before: [Need], after: [Need]) {
  proved require is_in_checklist_order(before) and is_in_checklist_order(after)
  proved require every need: Need { is_listed(demand, need, app) == before.has(need) }
  proved require has_its_candidates(demand)
  claim every need: Need, other: AppId {
    is_listed(demand, need, other)
      == if other == app { after.has(need) } else { is_listed(old demand, need, other) }
  }

  claim has_its_candidates(demand)

  for at, need in before {
    invariant has_its_candidates(demand)
    invariant every one: Need, other: AppId {
      is_listed(demand, one, other)
        == (is_listed(old demand, one, other)
          and (other != app or after.has(one) or not before[..at].has(one)))
    }

    if includes(after, need) { continue }
    edit listed = demand.get(need) else panic("a case's needs are listed while it's in the queue")
    listed.apps.remove(Int(app))
    if listed.apps.is_empty() { demand.swap_remove(need) }
  }

  for at, need in after {
    invariant has_its_candidates(demand)
    invariant every one: Need, other: AppId {
      is_listed(demand, one, other)
        == if other == app {
          after[..at].has(one) or (after.has(one) and before.has(one))
        } else {
          is_listed(old demand, one, other)
        }
    }

    if not includes(before, need) {
      demand.get_or_insert_by(need, () => Demand(need)).apps.add(Int(app))
    }
  }
}

// A case's needs are in the order of its checklist, which may be long.
fn includes(needs: [Need], need: Need) -> Bool {
  claim if is_in_checklist_order(needs) { result == needs.has(need) }

  needs.get(needs.partition_point(other => other.check < need.check)) == need
}

// The rest of this file states the rules, for claims to use.

pub spec fn is_listed(demand: Map<Need, Demand>, need: Need, app: AppId) -> Bool {
  demand.get(need) is some(listed) and listed.apps.has(Int(app))
}

pub spec fn has_its_candidates(demand: Map<Need, Demand>) -> Bool {
  every need, listed in demand {
    every id in need.candidates { listed.candidates.has(Int(id)) }
  }
}
