// Measures how fast an animal went: along one track, over the whole season and in each week.
import time
import ./daily_route { DailyRoute }
import ./geo { Fix }
import ./season { Season }
import ./timeline { daily }

// In kilometres a day, over the time of a route's stretches. `travel` follows each stretch, and the
// others add up the straight lines from each one's start to its end.
pub data Pace { travel: F64, east: F64, north: F64 }

pub fn Pace.net(self) -> F64 { @east.hypot(@north) }

pub fn Pace.heading(self) -> Text { geo.compass_point(@east.atan2(@north)) }

// Returns none for under a day in all, where one sprint would pass for the daily pace.
fn pace_along(stretches: [[Fix]]) -> Pace? {
  var elapsed: Duration = 0s, km = 0.0, east = 0.0, north = 0.0
  for stretch in stretches {
    [first, .., last] = stretch else continue
    elapsed += last.time - first.time
    for at in 1..stretch.size { km += stretch[at - 1].point.km_to(stretch[at].point) }
    (net, bearing) = (first.point.km_to(last.point), first.point.bearing_to(last.point))
    east += net * bearing.sin()
    north += net * bearing.cos()
  }

  if elapsed < 24h { return none }
  days = elapsed.float_seconds() / 86_400.0
  Pace { travel: km / days, east: east / days, north: north / days }
}

// A track is all in one herd, so it's a single stretch.
pub fn track_pace(fixes: [Fix]) -> Pace? {
  days = daily(fixes)
  pace_along([days[..]])
}

pub fn season_pace(route: DailyRoute) -> Pace? { pace_along(route.stretches()) }

// The pace in the week whose own fixes are `route.days[start..end]`.
pub fn week_pace(route: DailyRoute, start: Int, end: Int, season: Season) -> Pace? {
  // It sets out from the last fix of the week before, if that has any. Otherwise the step between
  // the weeks would be in neither.
  follows_on = start > 0 and is_week_before(route.days[start - 1], route.days[start], season)
  first = if follows_on { start - 1 } else { start }
  if pace_along(route.stretches_in(first, end)) is some(pace) { return pace }

  // That can be too short for a pace, if the collar seldom reports. The week's own fixes then take
  // in one more on either side, then two, and so on.
  for extra in 1..route.days.size {
    wider = route.stretches_in(max(start - extra, 0), min(end + extra, route.days.size))
    if pace_along(wider) is some(pace) { return pace }
  }

  none
}

fn is_week_before(earlier: Fix, later: Fix, season: Season) -> Bool {
  time.days_between(season.week_of(earlier.time), season.week_of(later.time)) == 7
}

pub fn mean_pace(paces: [Pace]) -> Pace? {
  if paces.is_empty() { return none }
  count = F64(paces.size)
  Pace {
    travel: paces.sum(pace => pace.travel) / count,
    east: paces.sum(pace => pace.east) / count,
    north: paces.sum(pace => pace.north) / count,
  }
}
