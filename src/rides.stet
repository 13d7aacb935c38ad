// Recognizes a collar that was carried, in steps too short to be jumps.
import ./geo { Fix }
import ./jumps { is_possible }
import ./movement { daily }

// No step from one day's position to the next that breaks the speed limit began before this fix.
pub spec fn is_before_any_ride(fix: Fix, worn: [Fix]) -> Bool {
  if not (jumps.without_jumps(worn) returns _) { return false }
  route = jumps.without_jumps(worn)
  if not (daily(route) returns _) { return false }
  days = daily(route)
  every at in 1..days.size {
    is_possible(days[at - 1], days[at]) or fix.time <= days[at - 1].time
  }
}
