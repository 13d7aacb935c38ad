// Summarizes how herds moved. Every figure is worked out for each animal first, from one fix a day,
// and then averaged over the animals, so a collar gains no weight by reporting more often.
import time { Date }
import ./geo { Fix, Point }
import ./season { Season }
import ./tracks { Animal }

// In kilometres a day. `travel` follows the route, and the others go straight from start to end.
pub data Pace { travel: F64, east: F64, north: F64 }

pub fn Pace.net(self) -> F64 { @east.hypot(@north) }

pub fn Pace.heading(self) -> Text { geo.compass_point(@east.atan2(@north)) }

pub data Movement { animal_count: Int, center: Point, pace: Pace? }
pub data Week { start: Date, movement: Movement }
pub data Herd { name: Text, whole_season: Movement, weeks: List<Week> }

// Keeps the fix nearest to noon UTC on each day. A route through every fix would look longer for a
// collar that reports more often.
pub fn daily(fixes: [Fix]) -> List<Fix> {
  claim every fix in result { fixes.has(fix) }
  claim if tracks.is_in_order(fixes) { tracks.is_in_order(result) }

  proof days_keep_order(fixes)
  fixes.chunks_by(fix => time.date(fix.time)).filter_map(day => {
    day.min_by(fix => (fix.time - fix.time.round_down(24h) - 12h).micros().abs())
  })
}

proof fn days_keep_order(fixes: [Fix]) {
  decreases fixes.size
  claim if tracks.is_in_order(fixes) {
    days = fixes.chunks_by(fix => time.date(fix.time))
    every later in 0..days.size {
      every earlier in 0..later {
        every a in days[earlier] {
          every b in days[later] { a.time <= b.time }
        }
      }
    }
  }

  claim every day in fixes.chunks_by(fix => time.date(fix.time)) {
    every fix in day { fixes.has(fix) }
  }

  if fixes.chunks_by(fix => time.date(fix.time)).first() is some(day) {
    days_keep_order(fixes[day.size..])
  }
}

// Returns none for under a day's fixes, where one sprint would pass for the daily pace.
pub fn pace_of(fixes: [Fix]) -> Pace? { pace_along(daily(fixes)) }

fn pace_along(route: [Fix]) -> Pace? {
  (first, last) = (try route.first(), try route.last())
  if last.time - first.time < 24h { return none }

  days = (last.time - first.time).float_seconds() / 86_400.0
  var km = 0.0
  for at in 1..route.size { km += route[at - 1].point.km_to(route[at].point) }
  net = first.point.km_to(last.point) / days
  bearing = first.point.bearing_to(last.point)
  Pace { travel: km / days, east: net * bearing.sin(), north: net * bearing.cos() }
}

fn mean_pace(paces: [Pace]) -> Pace? {
  if paces.is_empty() { return none }
  count = F64(paces.size)
  Pace {
    travel: paces.sum(pace => pace.travel) / count,
    east: paces.sum(pace => pace.east) / count,
    north: paces.sum(pace => pace.north) / count,
  }
}

// The pace of `route[start..end]`. If that's too short to have one, as a week is for a collar that
// reports every few days, it takes in the fixes on either side.
fn pace_around(route: [Fix], start: Int, end: Int) -> Pace? {
  for extra in 0..route.size {
    pace = pace_along(route[max(start - extra, 0)..min(end + extra, route.size)])
    if pace is not none { return pace }
  }

  none
}

// What one animal adds to a herd's figures for a period. It doesn't say how many fixes it came
// from.
data Contribution { center: Point, pace: Pace? }

// A week's travel sets out from the last fix of the week before, if that has any. Otherwise the
// step between them would be in neither.
fn sets_out_from(route: [Fix], start: Int, season: Season) -> Int {
  previous = route.get(start - 1) else return start
  days_apart = time.days_between(season.week_of(previous.time), season.week_of(route[start].time))
  if days_apart == 7 { start - 1 } else { start }
}

fn contribution(route: [Fix], start: Int, end: Int, season: Season) -> Contribution {
  Contribution {
    center: geo.center(route[start..end].map(fix => fix.point)),
    pace: pace_along(route[sets_out_from(route, start, season)..end])
      else pace_around(route, start, end),
  }
}

// All that one animal adds. The weeks are those in which it reported.
data Contributions { whole_season: Contribution, weeks: List<(Date, Contribution)> }

fn contributions(fixes: [Fix], season: Season) -> Contributions {
  contributions_along(daily(fixes), season)
}

fn contributions_along(route: [Fix], season: Season) -> Contributions {
  var weeks = List<(Date, Contribution)>(), start = 0
  for week in route.chunks_by(fix => season.week_of(fix.time)) {
    weeks.push(
      (season.week_of(week[0].time), contribution(route, start, start + week.size, season))
    )
    start += week.size
  }

  Contributions { whole_season: contribution(route, 0, route.size, season), weeks }
}

// However many other fixes an animal has, only each day's one counts.
pub proof fn other_fixes_add_nothing(few: [Fix], many: [Fix], season: Season) {
  require daily(few) == daily(many)
  claim if contributions(few, season) returns a {
    if contributions(many, season) returns b { identical(a, b) }
  }
}

fn average(animals: [Contribution]) -> Movement {
  Movement {
    animal_count: animals.size,
    center: geo.center(animals.map(animal => animal.center)),
    pace: mean_pace(animals.filter_map(animal => animal.pace)),
  }
}

fn weeks_of(animals: [Contributions]) -> List<Week> {
  var by_week = Map<Date, List<Contribution>>()
  for animal in animals {
    for (start, added) in animal.weeks { by_week.get_or_insert(start, []).push(added) }
  }

  by_week
    .map((start, reporting) => Week { start, movement: average(reporting) })
    .sorted_by(week => week.start)
}

// Herds and weeks in which no animal reported are left out.
pub fn herds(animals: [Animal], season: Season) -> List<Herd> {
  by_herd = animals.filter(animal => not animal.fixes.is_empty()).group_by(animal => animal.herd)
  summaries = by_herd.map((name, members) => {
    added = members.map(animal => contributions(animal.fixes, season))
    Herd {
      name,
      whole_season: average(added.map(each => each.whole_season)),
      weeks: weeks_of(added),
    }
  })

  summaries.sorted_by(herd => herd.name[..])
}
