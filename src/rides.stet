// Recognizes a collar that was carried, in steps too short to be jumps.
import ./geo { Fix }
import ./jumps { is_possible }
import ./timeline { daily }

// No step from one day's position to the next that breaks the speed limit began before this fix.
pub spec fn none_before(fix: Fix, route: [Fix]) -> Bool {
  if not (daily(route) returns _) { return false }
  days = daily(route)
  every at in 1..days.size {
    is_possible(days[at - 1], days[at]) or fix.time <= days[at - 1].time
  }
}

// Given a route with its jumps removed, finds the first step from one day's fix to the next that
// breaks the speed limit, and returns the fix where it began.
pub fn find_ride(route: [Fix]) -> Fix? {
  proved require jumps.has_no_jump(route)
  claim if result is some(start) { route.has(start) }
  claim every fix in route {
    none_before(fix, route) != (result is some(start) and start.time < fix.time)
  }

  days = daily(route)
  for at in 1..days.size {
    if not is_possible(days[at - 1], days[at]) { return days[at - 1] }
  }

  none
}
