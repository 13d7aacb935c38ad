import ./pace { describe }
import ./samples { caribou, date, fix, may }

// Walks north from noon on the first day, for ten days.
fn walker(id: Str, km_a_day: F64, report_hours: Int) -> Animal {
  caribou(id, List.filled_by(240 / report_hours + 1, at => {
    fix(12 + at * report_hours, km_a_day * F64(at * report_hours) / 24.0)
  }))
}

test "an hourly collar counts no more than a daily one" {
  season = herds([walker("A", 30.0, 1), walker("B", -10.0, 24)], may())[0].whole_season
  expect season.animal_count == 2
  expect describe(season.pace) == "20.0, net 10.0 N"
  expect season.center.km_to(fix(0, 50.0).point) < 0.01
}

test "a collar that reports every five days counts no less" {
  season = herds([walker("A", 30.0, 1), walker("B", -10.0, 120)], may())[0].whole_season
  expect describe(season.pace) == "20.0, net 10.0 N"
  expect season.center.km_to(fix(0, 50.0).point) < 0.01
}

test "it counts no less in a week when it reports just once" {
  week = herds([walker("A", 30.0, 1), walker("B", -10.0, 120)], may())[0].weeks[1].movement
  expect week.animal_count == 2 and describe(week.pace) == "20.0, net 10.0 N"
}

table Schedule | hours: Int {
  hourly       | 1
  four_a_day   | 6
  daily        | 24
  every_second | 48
}

type Speed = Int where -40 <= it <= 40
type Walkers = List<(Speed, Schedule)> where 1 <= it.size <= 6

test "a herd's pace is the mean of its animals', in each week too" (walkers: Walkers) {
  animals =
    List.filled_by(walkers.size, id => { walker("{id}", F64(walkers[id].0), walkers[id].1.hours) })

  count = F64(walkers.size)
  north = F64(walkers.sum(((speed, _)) => speed)) / count
  travel = F64(walkers.sum(((speed, _)) => speed.abs())) / count
  herd = herds(animals, may())[0]
  expect herd.whole_season.center.km_to(fix(0, 5.0 * north).point) < 0.1
  expect herd.weeks.size == 2
  for moved in [herd.whole_season, herd.weeks[0].movement, herd.weeks[1].movement] {
    pace = moved.pace else panic("each animal has two days in each week")
    expect moved.animal_count == walkers.size
    expect (pace.north - north).abs() < 0.001 and (pace.travel - travel).abs() < 0.001
  }
}

type ReportHours = Int where 1 <= it <= 7 * 24
data Reporter { speed: Speed, report_hours: ReportHours, first_hour: u8 }
type Reporters = List<Reporter> where 1 <= it.size <= 4

fn Reporter.fixes_in_may(self) -> List<Fix> {
  first = Int(@first_hour) % @report_hours
  List.filled_by((31 * 24 - first).ceil_div(@report_hours), at => {
    hours = first + at * @report_hours
    fix(hours, F64(@speed * hours) / 24.0)
  })
}

test "every animal that a week counts is in its pace, whenever it reports" (reporters: Reporters) {
  animals = List.filled_by(reporters.size, id => caribou("{id}", reporters[id].fixes_in_may()))
  for week in herds(animals, may())[0].weeks {
    heard = reporters.filter(reporter => {
      reporter.fixes_in_may().any(each => may().week_of(each.time) == week.start)
    })

    pace = week.movement.pace else panic("each animal has a pace")
    count = F64(heard.size)
    expect week.movement.animal_count == heard.size
    expect (pace.north - F64(heard.sum(each => each.speed)) / count).abs() < 0.001
    expect (pace.travel - F64(heard.sum(each => each.speed.abs())) / count).abs() < 0.001
  }
}

type Hour = Int where 0 <= it < 11 * 24

test "extra fixes on days that have a noon fix change nothing" (extras: List<(Hour, u8)>) {
  plain = walker("A", 30.0, 24)
  more = plain.fixes + extras.map(((hours, km)) => fix(hours, F64(km)))
  other = walker("B", -10.0, 24)
  expect herds([caribou("A", more.sorted_by(each => each.time)), other], may())
    == herds([plain, other], may())
}

test "a pace needs 24 hours in the herd, which may be in several stretches" {
  (last_hour, pace) = each((102, "10.0, net 2.0 N"), (101, "unknown"))
  fixes = [fix(18, 0.0), fix(30, 6.0), fix(90, 200.0), fix(last_hour, 196.0)]
  animal = Animal { ..caribou("A", fixes), cuts: [samples.hour(90)] }
  expect describe(herds([animal], may())[0].whole_season.pace) == pace
}

test "herds and weeks are in order, and have only the animals that reported" {
  late = caribou("A", [fix(700, 0.0)])
  ahiak = Animal { ..walker("C", 5.0, 24), herd: "Ahiak" }
  found = herds([late, walker("B", 5.0, 24), ahiak, caribou("D", [])], may())
  expect found.map(herd => (herd.name, herd.whole_season.animal_count))
    == [("Ahiak", 1), ("Beverly", 2)]
  expect found[1].weeks.map(week => (week.start, week.movement.animal_count))
    == [(date("2026-05-01"), 1), (date("2026-05-08"), 1), (date("2026-05-29"), 1)]
}

// ## Uneven travel

test "a week that's still too short takes in the day on either side" {
  animal = caribou("A", [fix(132, -50.0), fix(156, 0.0), fix(171, 10.0), fix(348, 16.0)])
  expect describe(herds([animal], may())[0].weeks[1].movement.pace) == "2.0, net 2.0 N"
}

type Km = Int where -100 <= it <= 100
type Day = Int where 0 <= it < 31

test "a week has the steps that end in it, unless they began before the week before" (
  sent: List<(Day, Km)>,
) {
  noons = Map.of_pairs(sent).map((day, km) => (Int(day), Int(km))).sorted()
  animal = caribou("A", noons.map(((day, km)) => fix(12 + 24 * day, F64(km))))
  for week in herds([animal], may()).flat_map(herd => herd.weeks) {
    number = time.days_between(may().first, week.start) / 7
    own = noons.filter(((day, _)) => day / 7 == number)
    middle = fix(0, F64(own.sum(((_, km)) => km)) / F64(own.size))
    expect week.movement.animal_count == 1 and week.movement.center.km_to(middle.point) < 0.01

    var days = 0, travel = 0, north = 0
    for at in 1..noons.size {
      ((from_day, from_km), (to_day, to_km)) = (noons[at - 1], noons[at])
      if to_day / 7 == number and from_day / 7 >= number - 1 {
        days += to_day - from_day
        travel += (to_km - from_km).abs()
        north += to_km - from_km
      }
    }

    if days == 0 { continue }
    pace = week.movement.pace else panic("a day is enough for a pace")
    expect (pace.travel - F64(travel) / F64(days)).abs() < 0.001
    expect (pace.north - F64(north) / F64(days)).abs() < 0.001
  }
}

type HourOfDay = Int where 0 <= it < 24

test "an animal's only move shows in some week, unless it spans a silent one" (
  sent: List<(Day, HourOfDay)>,
) {
  hours = Map.of_pairs(sent).map((day, hour) => 24 * Int(day) + hour).sorted()
  for at in 1..hours.size {
    animal = caribou("A", hours.map(hour => fix(hour, if hour < hours[at] { 0.0 } else { 9.0 })))
    herd = herds([animal], may())[0]
    if herd.whole_season.pace is none or hours[at] / 168 - hours[at - 1] / 168 > 1 { continue }
    expect herd.weeks.any(week => week.movement.pace is some(pace) and pace.travel > 0.0)
  }
}
