// Summarizes how herds moved. Every figure is worked out for each animal first, from one fix a day,
// and then averaged over the animals, so a collar gains no weight by reporting more often.
import math { tau }
import time { Date }
import ./geo { Fix, Point }
import ./season { Season }
import ./tracks { Animal }

// In kilometres a day. `travel` follows the route, and the others go straight from start to end.
pub data Pace { travel: F64, east: F64, north: F64 }

pub fn Pace.net(self) -> F64 { @east.hypot(@north) }

const compass: [Str; 8] = ["N", "NE", "E", "SE", "S", "SW", "W", "NW"]

pub fn Pace.heading(self) -> Text {
  eighths = (@east.atan2(@north) / tau * 8.0).round().to_int() else panic("a pace is finite")
  compass[eighths.floor_mod(8)]
}

pub data Movement { animal_count: Int, center: Point, pace: Pace? }
pub data Week { start: Date, movement: Movement }
pub data Herd { name: Text, whole_season: Movement, weeks: List<Week> }

// Keeps the fix nearest to noon UTC on each day. A route through every fix would look longer for a
// collar that reports more often.
pub fn daily(fixes: [Fix]) -> List<Fix> {
  fixes.chunks_by(fix => time.date(fix.time)).filter_map(day => {
    day.min_by(fix => (fix.time - fix.time.round_down(24h) - 12h).micros().abs())
  })
}

// Returns none for under a day's fixes, where one sprint would pass for the daily pace.
pub fn pace_of(fixes: [Fix]) -> Pace? { pace_along(daily(fixes)) }

fn pace_along(route: [Fix]) -> Pace? {
  (first, last) = (try route.first(), try route.last())
  if last.time - first.time < 24h { return none }

  days = (last.time - first.time).float_seconds() / 86_400.0
  var km = 0.0
  for at in 1..route.size { km += route[at - 1].point.km_to(route[at].point) }
  net = first.point.km_to(last.point) / days
  bearing = first.point.bearing_to(last.point)
  Pace { travel: km / days, east: net * bearing.sin(), north: net * bearing.cos() }
}

fn mean_pace(paces: [Pace]) -> Pace? {
  if paces.is_empty() { return none }
  count = F64(paces.size)
  Pace {
    travel: paces.sum(pace => pace.travel) / count,
    east: paces.sum(pace => pace.east) / count,
    north: paces.sum(pace => pace.north) / count,
  }
}

// All that one animal adds to a herd's figures. It doesn't say how many fixes it came from.
data Contribution { center: Point, pace: Pace? }

fn contribution(fixes: [Fix]) -> Contribution {
  route = daily(fixes)
  Contribution { center: geo.center(route.map(fix => fix.point)), pace: pace_along(route) }
}

// However many other fixes an animal has, only each day's one counts.
pub proof fn other_fixes_add_nothing(few: [Fix], many: [Fix]) {
  require daily(few) == daily(many)
  claim if contribution(few) returns a {
    if contribution(many) returns b { identical(a, b) }
  }
}

fn average(animals: [Contribution]) -> Movement {
  Movement {
    animal_count: animals.size,
    center: geo.center(animals.map(animal => animal.center)),
    pace: mean_pace(animals.filter_map(animal => animal.pace)),
  }
}

fn weeks_of(animals: [Animal], season: Season) -> List<Week> {
  var by_week = Map<Date, List<Contribution>>()
  for animal in animals {
    for start, fixes in animal.fixes.group_by(fix => season.week_of(fix.time)) {
      by_week.get_or_insert(start, []).push(contribution(fixes))
    }
  }

  by_week
    .map((start, reporting) => Week { start, movement: average(reporting) })
    .sorted_by(week => week.start)
}

// Herds and weeks in which no animal reported are left out.
pub fn herds(animals: [Animal], season: Season) -> List<Herd> {
  by_herd = animals.filter(animal => not animal.fixes.is_empty()).group_by(animal => animal.herd)
  summaries = by_herd.map((name, members) => Herd {
    name,
    whole_season: average(members.map(animal => contribution(animal.fixes))),
    weeks: weeks_of(members, season),
  })

  summaries.sorted_by(herd => herd.name[..])
}
