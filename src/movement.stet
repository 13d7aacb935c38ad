// Summarizes how herds moved. Every figure is worked out for each animal first, from one fix a day,
// and then averaged over the animals, so a collar gains no weight by reporting more often.
import time { Date }
import ./animals { Animal }
import ./daily_route { DailyRoute }
import ./geo { Fix, Point }
import ./pace { Pace, mean_pace, season_pace, week_pace }
import ./season { Season }
import ./timeline { daily }

pub data Movement { animal_count: Int, center: Point, pace: Pace? }
pub data Week { start: Date, movement: Movement }
pub data Herd { name: Text, whole_season: Movement, weeks: List<Week> }

// What one animal adds to a herd's figures for a period. It doesn't say how many fixes it came
// from.
data Contribution { center: Point, pace: Pace? }

// All that one animal adds. The weeks are those in which it reported.
data Contributions { whole_season: Contribution, weeks: List<(Date, Contribution)> }

fn center_of(days: [Fix]) -> Point { geo.center(days.map(fix => fix.point)) }

fn contributions(animal: Animal, season: Season) -> Contributions {
  route = DailyRoute(animal)
  var weeks = List<(Date, Contribution)>(), start = 0
  for week in route.days.chunks_by(fix => season.week_of(fix.time)) {
    pace = week_pace(route, start, start + week.size, season)
    weeks.push((season.week_of(week[0].time), Contribution { center: center_of(week), pace }))
    start += week.size
  }

  whole_season = Contribution { center: center_of(route.days), pace: season_pace(route) }
  Contributions { whole_season, weeks }
}

// However many other fixes an animal has, only each day's one counts.
pub proof fn other_fixes_add_nothing(few: Animal, many: Animal, season: Season) {
  require daily(few.fixes) == daily(many.fixes) and few.cuts == many.cuts
  claim if contributions(few, season) returns a {
    if contributions(many, season) returns b { identical(a, b) }
  }
}

fn average(animals: [Contribution]) -> Movement {
  Movement {
    animal_count: animals.size,
    center: geo.center(animals.map(animal => animal.center)),
    pace: mean_pace(animals.filter_map(animal => animal.pace)),
  }
}

fn weeks_of(animals: [Contributions]) -> List<Week> {
  var by_week = Map<Date, List<Contribution>>()
  for animal in animals {
    for (start, added) in animal.weeks { by_week.get_or_insert(start, []).push(added) }
  }

  by_week
    .map((start, reporting) => Week { start, movement: average(reporting) })
    .sorted_by(week => week.start)
}

// Herds and weeks in which no animal reported are left out.
pub fn herds(animals: [Animal], season: Season) -> List<Herd> {
  by_herd = animals.filter(animal => not animal.fixes.is_empty()).group_by(animal => animal.herd)
  summaries = by_herd.map((name, members) => {
    added = members.map(animal => contributions(animal, season))
    Herd {
      name,
      whole_season: average(added.map(each => each.whole_season)),
      weeks: weeks_of(added),
    }
  })

  summaries.sorted_by(herd => herd.name[..])
}
