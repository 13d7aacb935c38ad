// Summarizes how herds moved. Every figure is worked out for each animal first, from one fix a day,
// and then averaged over the animals, so a collar gains no weight by reporting more often.
import time { Date }
import ./animals { Animal }
import ./geo { Fix, Point }
import ./season { Season }
import ./timeline { daily }

// In kilometres a day, over the time of a route's stretches. `travel` follows each stretch, and the
// others add up the straight lines from each one's start to its end.
pub data Pace { travel: F64, east: F64, north: F64 }

pub fn Pace.net(self) -> F64 { @east.hypot(@north) }

pub fn Pace.heading(self) -> Text { geo.compass_point(@east.atan2(@north)) }

pub data Movement { animal_count: Int, center: Point, pace: Pace? }
pub data Week { start: Date, movement: Movement }
pub data Herd { name: Text, whole_season: Movement, weeks: List<Week> }

// An animal's fix for each day, and the times at which it came back from another herd.
pub data Route { days: List<Fix>, cuts: List<Moment> }

pub fn Route.new(animal: Animal) -> Route { Route { days: daily(animal.fixes), cuts: animal.cuts } }

// Cuts these days at each step that spans time in another herd.
fn Route.stretches_in(self, start: Int, end: Int) -> List<[Fix]> {
  @days[start..end].chunks_by(fix => @cuts.partition_point(time => time <= fix.time))
}

// Only a step within a stretch may be measured, drawn or taken to reach a place.
pub fn Route.stretches(self) -> List<[Fix]> { @stretches_in(0, @days.size) }

pub fn pace_of(fixes: [Fix]) -> Pace? {
  days = daily(fixes)
  pace_along([days[..]])
}

// Returns none for under a day in all, where one sprint would pass for the daily pace.
fn pace_along(stretches: [[Fix]]) -> Pace? {
  var elapsed: Duration = 0s, km = 0.0, east = 0.0, north = 0.0
  for stretch in stretches {
    [first, .., last] = stretch else continue
    elapsed += last.time - first.time
    for at in 1..stretch.size { km += stretch[at - 1].point.km_to(stretch[at].point) }
    (net, bearing) = (first.point.km_to(last.point), first.point.bearing_to(last.point))
    east += net * bearing.sin()
    north += net * bearing.cos()
  }

  if elapsed < 24h { return none }
  days = elapsed.float_seconds() / 86_400.0
  Pace { travel: km / days, east: east / days, north: north / days }
}

fn mean_pace(paces: [Pace]) -> Pace? {
  if paces.is_empty() { return none }
  count = F64(paces.size)
  Pace {
    travel: paces.sum(pace => pace.travel) / count,
    east: paces.sum(pace => pace.east) / count,
    north: paces.sum(pace => pace.north) / count,
  }
}

// The pace of `@days[start..end]`. If that's too short to have one, as a week can be for a collar
// that seldom reports, it takes in the fixes on either side.
fn Route.pace_around(self, start: Int, end: Int) -> Pace? {
  for extra in 0..@days.size {
    pace = pace_along(@stretches_in(max(start - extra, 0), min(end + extra, @days.size)))
    if pace is not none { return pace }
  }

  none
}

// A week's travel sets out from the last fix of the week before, if that has any. Otherwise the
// step between them would be in neither.
fn Route.sets_out_from(self, start: Int, season: Season) -> Int {
  previous = @days.get(start - 1) else return start
  days_apart = time.days_between(season.week_of(previous.time), season.week_of(@days[start].time))
  if days_apart == 7 { start - 1 } else { start }
}

// What one animal adds to a herd's figures for a period. It doesn't say how many fixes it came
// from.
data Contribution { center: Point, pace: Pace? }

fn contribution(route: Route, start: Int, end: Int, season: Season) -> Contribution {
  Contribution {
    center: geo.center(route.days[start..end].map(fix => fix.point)),
    pace: pace_along(route.stretches_in(route.sets_out_from(start, season), end))
      else route.pace_around(start, end),
  }
}

// All that one animal adds. The weeks are those in which it reported.
data Contributions { whole_season: Contribution, weeks: List<(Date, Contribution)> }

fn contributions(animal: Animal, season: Season) -> Contributions {
  contributions_along(Route(animal), season)
}

fn contributions_along(route: Route, season: Season) -> Contributions {
  var weeks = List<(Date, Contribution)>(), start = 0
  for week in route.days.chunks_by(fix => season.week_of(fix.time)) {
    weeks.push(
      (season.week_of(week[0].time), contribution(route, start, start + week.size, season))
    )
    start += week.size
  }

  Contributions { whole_season: contribution(route, 0, route.days.size, season), weeks }
}

// However many other fixes an animal has, only each day's one counts.
pub proof fn other_fixes_add_nothing(few: Animal, many: Animal, season: Season) {
  require daily(few.fixes) == daily(many.fixes) and few.cuts == many.cuts
  claim if contributions(few, season) returns a {
    if contributions(many, season) returns b { identical(a, b) }
  }
}

fn average(animals: [Contribution]) -> Movement {
  Movement {
    animal_count: animals.size,
    center: geo.center(animals.map(animal => animal.center)),
    pace: mean_pace(animals.filter_map(animal => animal.pace)),
  }
}

fn weeks_of(animals: [Contributions]) -> List<Week> {
  var by_week = Map<Date, List<Contribution>>()
  for animal in animals {
    for (start, added) in animal.weeks { by_week.get_or_insert(start, []).push(added) }
  }

  by_week
    .map((start, reporting) => Week { start, movement: average(reporting) })
    .sorted_by(week => week.start)
}

// Herds and weeks in which no animal reported are left out.
pub fn herds(animals: [Animal], season: Season) -> List<Herd> {
  by_herd = animals.filter(animal => not animal.fixes.is_empty()).group_by(animal => animal.herd)
  summaries = by_herd.map((name, members) => {
    added = members.map(animal => contributions(animal, season))
    Herd {
      name,
      whole_season: average(added.map(each => each.whole_season)),
      weeks: weeks_of(added),
    }
  })

  summaries.sorted_by(herd => herd.name[..])
}
