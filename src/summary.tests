import time
import ./geo { Fix }
import ./register { When }
import ./samples { fitting, fix, may }

fn summarize(fittings: [Fitting], sent: [(Text, List<Fix>)], herd: Text? = none) -> Summary {
  Summary(may(), fittings, Download { positions: Map.of_pairs(copy sent) }, herd)
}

test "an open entry doesn't get the positions of a later wearer whose removal was recorded" {
  fittings = [fitting("C1", "A", 0), fitting("C1", "B", 20, 30)]
  summary = summarize(fittings, [("C1", [fix(5, 0.0), fix(25, 1.0), fix(40, 2.0)])])
  expect summary.animals.is_empty() and summary.tracks.is_empty()
  expect summary.to_correct == fittings
  expect summary.unassigned == [Unassigned { collar: "C1", unworn: 0, disputed: 3 }]
}

fn changes_collars(old_sent: List<Fix>, new_sent: List<Fix>) -> Summary {
  fittings = [fitting("C1", "A", -1000, 10), fitting("C2", "A", 10)]
  summarize(fittings, [("C1", old_sent), ("C2", new_sent)])
}

test "a jump from one collar to the next is removed, whichever of them was wrong" {
  walk = [fix(8, 0.0), fix(9, 1.0)]
  wild_new = changes_collars(walk, [fix(10, 900.0)])
  expect wild_new.animals[0].fixes == walk
  expect wild_new.tracks.map(track => (track.moving.size, track.jump_count)) == [(2, 0), (0, 1)]

  later = [fix(10, 2.0), fix(11, 3.0)]
  wild_old = changes_collars([fix(9, 900.0)], later)
  expect wild_old.animals[0].fixes == later
  expect wild_old.tracks.map(track => (track.moving.size, track.jump_count)) == [(0, 1), (2, 0)]
}

test "a collar that lay still doesn't outvote the one that replaced it" {
  dropped = List.filled_by(20, days => fix(9 - days * 24, 0.0))
  expect changes_collars(dropped, [fix(10, 300.0)]).animals[0].fixes == [fix(10, 300.0)]
}

test "a stop costs nothing to the collar's next fitting, on the same animal far away" {
  sent = List.filled_by(340, hours => fix(hours, 0.4 * F64(min(hours, 240))))
  next = List.filled_by(20, hours => fix(340 + hours, 900.0 + F64(hours)))
  summary = summarize([fitting("C1", "A", 0, 340), fitting("C1", "A", 340)], [("C1", sent + next)])
  expect summary.tracks[1].moving == next

  // The old entry keeps what could have led there: 829.2 km in the 163 hours from hour 177.
  expect summary.tracks[0].moving == sent[..=177]
}

type Place = Int where 0 <= it < 7
type Reports = List<Place?> where it.size <= 12

test "an animal's tracks add up to its route, and what they leave out is counted" (
  reports: Reports,
) {
  var sent = List<Fix>()
  for hour, report in reports {
    if report is some(place) { sent.push(fix(hour, 12.0 * F64(place))) }
  }

  fittings = [fitting("C1", "A", 0, 4), fitting("C2", "A", 4, 8), fitting("C3", "A", 8)]
  summary = summarize(fittings, [("C1", sent), ("C2", sent), ("C3", sent)])
  route = summary.animals[0].fixes
  expect summary.tracks.flat_map(track => track.moving) == route
  expect route.size + summary.tracks.sum(track => track.jump_count) == sent.size
}

type ReportHours = Int where 2 <= it <= 24
type DropDay = Int where -3 <= it <= 33

test "a track ends where its collar dropped, however it reports, and despite wild fixes" (
  step: ReportHours,
  drop_day: DropDay,
  wild_at: u8,
) {
  // It walks for at least a week, lies for five days, and is then carried off.
  dropped_at = 168 / step + (drop_day + 3) * 24 / step
  var sent = List.filled_by(dropped_at + 192 / step, at => {
    steps = min(at, dropped_at) + max(at - dropped_at - 120 / step, 0)
    fix(at * step - 240, F64(steps))
  })

  expected = sent[..dropped_at].filter(each => may().has(each.time))
  for extra in 0..3 {
    at = (Int(wild_at) + extra) % sent.size
    sent.push(Fix { time: sent[at].time + 1m, point: samples.point(40.0, 20.0) })
  }

  summary = summarize([fitting("C1", "A", -1000)], [("C1", sent.reversed())])
  expect summary.animals[0].fixes == expected
  expect summary.tracks[0].stop?.since == sent[dropped_at]
}

type LyingDays = Int where 4 <= it <= 9
type FlightKm = Int where -2000 <= it <= 2000
type CarriedKm = Int where -3 <= it <= 3

test "a stop stays found, however far the collar is then flown and whatever it does there" (
  step: ReportHours,
  lying_days: LyingDays,
  flight_km: FlightKm,
  km_an_hour: CarriedKm,
) {
  walk = List.filled_by(10, at => fix((at - 10) * step + 240, F64(at - 10)))
  lying = List.filled_by(lying_days * 24 / step + 1, at => fix(240 + at * step, 0.0))
  carried = List.filled_by(480 / step, at => {
    fix(240 + (lying.size + at) * step, F64(flight_km + km_an_hour * at * step / 8))
  })

  summary = summarize([fitting("C1", "A", -1000)], [("C1", walk + lying + carried)])
  expect summary.tracks[0].stop?.since == lying[0]
  expect summary.animals[0].fixes.all(each => walk.has(each))
}

// Some hours at one speed, in quarters of the most that isn't a jump from one report to the next.
type LegHours = Int where 1 <= it <= 200
type Quarters = Int where -4 <= it <= 4
type Legs = List<(LegHours, Quarters)> where it.size <= 6
type AnyHours = Int where 1 <= it <= 30
type StartHour = Int where -400 <= it <= 800

// Where a collar was, in hours from the start of May and in kilometres north.
data Spot { hour: Int, km: Int }

fn journey(start: Int, step: Int, legs: Legs) -> List<Spot> {
  var spots = List<Spot>(), hour = start, km = 0
  for (hours, quarters) in legs {
    var stride = (15 + 5 * step) * quarters / 4
    for _ in 0..hours.ceil_div(step) {
      spots.push(Spot { hour, km })
      if (km + stride).abs() > 2500 { stride = -stride }  // It turns back short of the pole.
      hour += step
      km += stride
    }
  }

  spots
}

// The board's rule for a ride, in whole hours and kilometres.
fn carried_after(spots: [Spot]) -> Spot? {
  var previous: Spot? = none
  for day in Set.of(spots.map(spot => spot.hour.floor_div(24))) {
    that_day = spots.filter(spot => spot.hour.floor_div(24) == day)
    noon = that_day.sorted_by(spot => (spot.hour - day * 24 - 12).abs())[0]
    if previous is some(from) and (noon.km - from.km).abs() > 15 + 5 * (noon.hour - from.hour) {
      return from
    }

    previous = noon
  }

  none
}

test "a track has all that came before its first ride or stop, and counts the rest" (
  start: StartHour,
  step: AnyHours,
  legs: Legs,
) {
  spots = journey(start, step, legs)
  route = spots.map(spot => fix(spot.hour, F64(spot.km)))
  track = summarize([fitting("C1", "A", -1000)], [("C1", route)]).tracks[0]

  ride = carried_after(spots).map(spot => fix(spot.hour, F64(spot.km)))
  var used = List<Fix>(), carried = 0, still = 0
  for sent in route.filter(each => may().has(each.time)) {
    if track.stop is some(stop) and stop.since.time <= sent.time {
      still += 1
    } else if ride is some(from) and from.time < sent.time {
      carried += 1
    } else {
      used.push(sent)
    }
  }

  expect (track.moving, track.jump_count, track.still_count) == (used, carried, still)
}

type Mishap = lay_still | carried

test "after a stop or a ride, the next entries get just what they would without the old one" (
  mishap: Mishap,
  flight_km: FlightKm,
  step: AnyHours,
  legs: Legs,
  next_hours: LegHours,
) {
  km_an_hour = match mishap {
    :lay_still => 0
    :carried => 19
  }

  before = List.filled_by(
    280,
    at => fix(at, F64(min(at, 200) + km_an_hour * max(at - 200, 0) - 2000 + flight_km / 2)),
  )
  sent = before + journey(280, step, legs).map(spot => fix(spot.hour, F64(spot.km)))

  animal = each("A", "B")
  later: List<Fitting> = [
    fitting("C1", animal, 280, 280 + next_hours),
    fitting("C1", animal, 280 + next_hours),
  ]
  found = summarize(later + [fitting("C1", "A", 0, 280)], [("C1", sent)])
  expect found.tracks[1..] == summarize(later, [("C1", sent)]).tracks
  expect found.tracks.flat_map(track => track.moving) == found.animals.flat_map(one => one.fixes)

  first = found.tracks[0]
  expect first.moving.size + first.jump_count + first.still_count == 280
}

// A world small enough that entries often meet, repeat and overlap.
type Name = Int where 0 <= it < 3
type Hour = Int where 0 <= it < 8
data Entry { collar: Name, animal: Name, from: Hour, hours: Hour? }
type Entries = List<Entry> where it.size <= 5

fn Entry.worn_hours(self) -> Set<Int> {
  var worn = Set<Int>()
  for hour in @from..=@from + (@hours else 99) { worn.add(hour) }
  worn
}

fn Entry.clashes_with(self, other: Entry) -> Bool {
  self != other
    and (@collar == other.collar or @animal == other.animal)
    and @worn_hours().has_any(other.worn_hours())
}

// Each collar is in a place of its own, so a fix shows which one sent it.
fn sent_by(collar: Int) -> List<Fix> { List.filled_by(16, hour => fix(hour, F64(collar))) }

test "each animal gets just what its collars sent while it wore them" (entries: Entries) {
  fittings = entries.map(entry => {
    removed = entry.hours.map(hours => entry.from + hours + 1)
    fitting("C{entry.collar}", "A{entry.animal}", entry.from, removed)
  })

  summary = summarize(fittings, List.filled_by(3, collar => ("C{collar}", sent_by(collar))))
  trusted = entries.filter(entry => not entries.any(other => entry.clashes_with(other)))
  for id in 0..3 {
    var expected = List<Fix>()
    for hour in 0..16 {
      worn = trusted.first_where(entry => entry.animal == id and entry.worn_hours().has(hour))
      if worn is some(entry) { expected.push(sent_by(entry.collar)[hour]) }
    }

    found = summary.animals.filter(animal => animal.id == "A{id}")
    expect found.flat_map(animal => animal.fixes) == expected
  }

  // Whatever no animal got is counted in the report.
  expect summary.animals.sum(animal => animal.fixes.size)
      + summary.unassigned.sum(collar => collar.unworn + collar.disputed)
    == 3 * 16
}

test "failed fixes are counted for the season and 7 days either side" {
  failed_at = [-169, -168, 0, 744 + 167, 744 + 168].map(samples.hour)
  expect Summary(may(), [], Download { failed_at }, each<Text?>(none, "Beverly")).failed_fixes == 3
}

// ## One herd

fn in_ahiak(entry: Fitting) -> Fitting { Fitting { ..entry, herd: "Ahiak" } }

test "an entry that another herd's contradicts is still disputed" {
  own = fitting("C1", "A", 0)
  other = in_ahiak(each(fitting("C1", "B", 20), fitting("C2", "A", 20)))
  summary = summarize([own, other], [("C1", [fix(5, 0.0), fix(25, 1.0)])], "Beverly")
  expect summary.animals.is_empty() and summary.to_correct == [own]
  expect summary.unassigned == [Unassigned { collar: "C1", unworn: 0, disputed: 2 }]
}

test "an animal's track in another herd doesn't outvote its track in this one" {
  fittings = [in_ahiak(fitting("C1", "A", 0, 10)), fitting("C1", "A", 10)]
  sent: List<Fix> = [fix(8, 0.0), fix(9, 1.0), fix(10, 900.0)]
  expect summarize(fittings, [("C1", sent)]).animals[0].fixes == sent[..2]
  expect summarize(fittings, [("C1", sent)], "Beverly").animals[0].fixes == sent[2..]
}

type HerdEntries = List<(Entry, Bool)> where it.size <= 5

test "a herd gets just what was sent under its own undisputed entries" (entries: HerdEntries) {
  fittings = entries.map(((entry, is_beverly)) => {
    removed = entry.hours.map(hours => entry.from + hours + 1)
    listed = fitting("C{entry.collar}", "A{entry.animal}", entry.from, removed)
    if is_beverly { listed } else { in_ahiak(listed) }
  })

  sent = List.filled_by(3, collar => ("C{collar}", sent_by(collar)))
  summary = summarize(fittings, sent, "Beverly")
  trusted = entries.filter(((entry, _)) => {
    not entries.has((entry, false)) and not entries.any(((other, _)) => entry.clashes_with(other))
  })

  for id in 0..3 {
    var expected = List<Fix>()
    for hour in 0..16 {
      for (entry, _) in Set.of(trusted) {
        if entry.animal == id and entry.worn_hours().has(hour) {
          expected.push(sent_by(entry.collar)[hour])
        }
      }
    }

    found = summary.animals.filter(animal => animal.id == "A{id}")
    expect found.flat_map(animal => animal.fixes) == expected
    expect found.is_empty() == trusted.all(((entry, _)) => entry.animal != id)
  }

  expect summary.unassigned == summarize(fittings, sent).unassigned
}

test "an animal that returns to the herd loses nothing since, whatever it did while away" {
  fittings = [
    fitting("C1", "A", 0, 200),
    in_ahiak(fitting("C1", "A", 200, 280)),
    fitting("C1", "A", 280),
  ]
  before = List.filled_by(200, at => fix(at, F64(at)))
  after = List.filled_by(20, at => fix(280 + at, F64(1200 + at)))

  // It lies still, walks, is carried or is silent.
  (hours, km_an_hour) = each((80, 0), (80, 1), (80, 19), (0, 0))
  away = List.filled_by(hours, at => fix(200 + at, F64(200 + km_an_hour * at)))

  // The first entry keeps what could have led there: 1,147 km in the 227 hours from hour 53.
  summary = summarize(fittings, [("C1", before + away + after)], "Beverly")
  expect summary.animals[0].fixes == before[..=53] + after
}

test "a return on a new collar is joined like any change of collars" {
  fittings = [
    fitting("C1", "A", 0, 10),
    in_ahiak(fitting("C1", "A", 10, 20)),
    fitting("C2", "A", 20),
  ]
  walk: List<Fix> = [fix(8, 0.0), fix(9, 1.0)]
  summary = summarize(fittings, [("C1", walk), ("C2", [fix(20, 900.0)])], "Beverly")
  expect summary.animals[0].fixes == walk
}

fn on_may(day: Int) -> When { :on(samples.date("2026-05-{day.zero_pad(2)}")) }

// A has Beverly's entries until May 11 at 06:00, and from 18:00 that day.
fn cuts_with(others: [Fitting], herd: Text? = "Beverly") -> List<Moment> {
  fittings = others + [fitting("C1", "A", 0, 246), fitting("C1", "A", 258)]
  sent = List.filled_by(744, hour => fix(hour, F64(hour)))
  summarize(fittings, [("C1", sent)], herd).animals[0].cuts
}

test "an animal was away even under an entry that's disputed, or has only dates" {
  away = in_ahiak(fitting("C2", "A", 250, 251))
  others = each<List<Fitting>>(
    [away],
    [away, fitting("C2", "B", 0)],
    [Fitting { ..away, fitted: on_may(11), removed: on_may(11) }],
  )
  expect cuts_with(others) == [samples.hour(258)] and cuts_with(others, none).is_empty()
}

test "it wasn't under an entry that has no time, or is for another time, animal or this herd" {
  other = each(
    in_ahiak(fitting("C2", "A", 250, 250)),
    in_ahiak(fitting("C2", "A", 251, 250)),
    Fitting { ..in_ahiak(fitting("C2", "A", 0)), fitted: on_may(11), removed: on_may(10) },
    in_ahiak(fitting("C2", "A", -50, 0)),
    in_ahiak(fitting("C1", "B", 250, 251)),
    fitting("C2", "A", 250, 251),
  )
  expect cuts_with([other]).is_empty()
}

// One animal's entries, which follow each other. What's sent under each has its own start.
data Spell { is_beverly: Bool, collar: Name, start_km: FlightKm, legs: Legs }
type Spells = List<Spell> where it.size <= 5

test "another herd's positions change nothing in a herd's tracks and routes" (spells: Spells) {
  var fittings = List<Fitting>(), all = Download {}, own = Download {}
  for at, spell in spells {
    (collar, from, to) = ("C{spell.collar}", at * 140, (at + 1) * 140)
    sent = journey(from, 6, spell.legs)
      .filter(spot => spot.hour < to)
      .map(spot => fix(spot.hour, F64(spell.start_km / 2 + spot.km)))
    entry = fitting(collar, "A", from, to)
    fittings.push(if spell.is_beverly { entry } else { in_ahiak(entry) })
    all.positions.get_or_insert(collar, []).extend(sent)
    if spell.is_beverly { own.positions.get_or_insert(collar, []).extend(sent) }
  }

  expect Summary(may(), fittings, all, "Beverly") == Summary(may(), fittings, own, "Beverly")
}

// ## Entries to correct

// A time in hours from the start of May, or just its date.
fn written(hour: Int, is_date: Bool) -> When {
  if is_date { :on(time.date(samples.hour(hour))) } else { :at(samples.hour(hour)) }
}

// The first and last hours that it can mean, in a zone that's this far ahead of UTC.
fn hours_meant(hour: Int, is_date: Bool, zone: Int) -> (Int, Int) {
  midnight = hour.floor_div(24) * 24 - zone
  if is_date { (midnight, midnight + 23) } else { (hour, hour) }
}

test "an entry is listed once if no time zone puts its dates in order, whatever else is wrong" {
  fitted = each(-8999, 241, 263, 9001)
  removed = fitted + 2 * each(-24..=2)
  (is_fitted_on, is_removed_on) = (each(true, false), each(true, false))
  entry = Fitting {
    ..fitting("C1", "A", 0),
    fitted: written(fitted, is_fitted_on),
    removed: written(removed, is_removed_on),
  }

  may_be_right = List.filled_by(27, at => at - 12).any(zone => {
    hours_meant(fitted, is_fitted_on, zone).0 <= hours_meant(removed, is_removed_on, zone).1
  })

  listed = summarize([entry, entry], []).to_correct
  expect listed == if may_be_right { [] } else { [entry] }
  expect summarize([entry], [], "Beverly").to_correct == listed
  expect summarize([entry], [], "Ahiak").to_correct.is_empty()

  overlapping = fitting("C1", "B", -10_000)
  expect may_be_right or summarize([overlapping, entry], []).to_correct == [entry, overlapping]
}
