// Removes the positions that no caribou could have reached.
import ./geo { Fix }

const gps_error_km = 0.1
const sprint_km_per_hour = 60.0
const longest_sprint_km = 15.0
const trek_km_per_hour = 5.0

// One speed wouldn't do. It would either reject a short sprint, or let a collar that reports daily
// jump by hundreds of kilometres.
fn reach_km(elapsed: Duration) -> F64 {
  hours = elapsed.float_seconds() / 3600.0
  gps_error_km + min(sprint_km_per_hour * hours, longest_sprint_km + trek_km_per_hour * hours)
}

pub fn is_possible(from: Fix, to: Fix) -> Bool {
  from.time < to.time and from.point.km_to(to.point) <= reach_km(to.time - from.time)
}

// Whether an animal that had followed `route` so far could have gone on to `fix`.
pub fn leads_to(route: [Fix], fix: Fix) -> Bool {
  previous = route.last_where(each => each.time < fix.time) else return true
  is_possible(previous, fix)
}

// The fixes are in order of time, and a caribou could have gone from each to the next.
pub spec fn has_no_jump(fixes: [Fix]) -> Bool {
  (every at in 1..fixes.size { is_possible(fixes[at - 1], fixes[at]) })
    and every later in 0..fixes.size {
      every earlier in 0..later { fixes[earlier].time < fixes[later].time }
    }
}

// The best route that ends at some fix. `previous` is the index of the fix before that one.
data Route { previous: Size?, fix_count: Int, km: F64 }

fn Route.beats(self, other: Route) -> Bool {
  @fix_count > other.fix_count or (@fix_count == other.fix_count and @km < other.km)
}

// Finds the best route to the first fix that `routes` doesn't have yet. `most_fixes[i]` is the
// highest count in `routes[..=i]`, which usually ends the search after a step or two.
fn next_route(fixes: [Fix], routes: [Route], most_fixes: [Int]) -> Route {
  require most_fixes.size == routes.size < fixes.size
  claim if result.previous is some(at) {
    at < routes.size and is_possible(fixes[at], fixes[routes.size])
  }

  end = fixes[routes.size]
  var best = Route { previous: none, fix_count: 1, km: 0.0 }
  for at in reverse 0..routes.size {
    if most_fixes[at] + 1 < best.fix_count { break }
    if not is_possible(fixes[at], end) { continue }
    km = routes[at].km + fixes[at].point.km_to(end.point)
    route = Route { previous: at, fix_count: routes[at].fix_count + 1, km }
    if route.beats(best) { best = route }
  }

  best
}

// Given fixes in order of time, keeps as many as an animal could have visited, by the shortest
// route if there's a choice. Comparing each with the last one kept would be simpler, but then a bad
// first fix would throw out the good ones after it.
pub fn without_jumps(fixes: [Fix]) -> List<Fix> {
  claim every fix in result { fixes.has(fix) }
  claim has_no_jump(result)
  claim result.is_empty() == fixes.is_empty()

  var routes = List<Route>(), most_fixes = List<Int>()
  for done in 0..fixes.size {
    invariant every at in 0..done {
      if routes[at].previous is some(from) { from < at and is_possible(fixes[from], fixes[at]) }
    }

    route = next_route(fixes, routes, most_fixes)
    routes.push(route)
    most_fixes.push(max(most_fixes.last() else 0, route.fix_count))
  }

  var kept = List<Fix>()
  var next = routes.find_min_by(route => (-route.fix_count, route.km))
  while next is some(at) {
    invariant every i in 1..kept.size { is_possible(kept[i], kept[i - 1]) }

    // The route is walked backward, so the next fix leads to the one that was just kept.
    invariant if next is some(i) and kept.last() is some(later) { is_possible(fixes[i], later) }

    kept.push(fixes[at])
    next = routes[at].previous
  }

  kept.reversed()
}

// Joins two routes. It keeps all of `later`, and as much of `earlier` as could have led to it.
pub fn lead_into(earlier: [Fix], later: [Fix]) -> List<Fix> {
  proved require has_no_jump(earlier) and has_no_jump(later)
  claim has_no_jump(result)
  claim every fix in later { result.has(fix) }
  claim every fix in result { earlier.has(fix) or later.has(fix) }
  claim if later.is_empty() { result == earlier }

  next = later.first() else return earlier
  last = earlier.find_last_where(fix => is_possible(fix, next)) else return later
  earlier[..=last] + later
}
