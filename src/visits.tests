import ./samples { caribou, date, fix, hour }

// It reaches 1.5 km either side of `km`.
fn spot_at(name: Str, km: F64) -> Place {
  Place { name, kind: :spot, near_km: 1.5, points: [fix(0, km).point] }
}

test "the step that leaves a place isn't another day there" {
  expect days_at([fix(12, 0.0), fix(36, 9.0), fix(60, -9.0)], Vicinity(spot_at("Camp", 0.0)))
    == [date("2026-05-01"), date("2026-05-03")]
}

test "a step of 72 hours counts, and one of a second more doesn't" {
  (extra, count) = each((0s, 1), (1s, 0))
  route = [fix(12, -9.0), Fix { ..fix(0, 9.0), time: hour(84) + extra }]
  expect days_at(route, Vicinity(spot_at("Camp", 0.0))).size == count
}

test "only the position nearest noon counts" {
  animal = caribou("A", [fix(3, 0.0), fix(11, 9.0), fix(13, 0.0), fix(36, 9.0)])
  expect find([animal], [spot_at("Camp", 0.0)]).is_empty()
}

// ## A slow model, for animals that keep to one meridian

type Km = Int where -6 <= it <= 6
type HerdName = ahiak | beverly
data Walker { herd: HerdName, noons: [Km?; 10] }

fn Walker.is_at(self, spot: Int, day: Int) -> Bool {
  here = @noons[day] else return false
  if (here - spot).abs() <= 1 { return true }
  for earlier in reverse max(day - 3, 0)..day {
    if @noons[earlier] is some(there) {
      return (there - spot).abs() > 1 and (there < spot) != (here < spot)
    }
  }

  false
}

fn model(spot: Int, herd: HerdName, walkers: [Walker]) -> Visit? {
  members = walkers.filter(walker => walker.herd == herd and walker.noons.any(km => km is not none))
  days = List.filled_by(10, day => day)
  there_by =
    days.map(end => members.count(walker => days[..end + 1].any(day => walker.is_at(spot, day))))
  busy = days.filter(day => members.any(walker => walker.is_at(spot, day)))
  shares = members.map(walker => {
    F64(days.count(day => walker.is_at(spot, day))) / F64(walker.noons.count(km => km is not none))
  })

  Visit {
    place: "{spot}",
    herd: herd.name,
    visitor_count: there_by[9],
    animal_count: members.size,
    first: time.date(hour(24 * try busy.min())),
    half_by: there_by
      .find_where(count => 2 * count >= members.size)
      .map(day => time.date(hour(24 * day))),
    last: time.date(hour(24 * try busy.max())),
    time_share: shares.sum() / F64(members.size),
  }
}

test "every figure and the order of the rows agree with the model" (walkers: List<Walker>) {
  animals = List.filled_by(walkers.size, id => Animal {
    id: "{id}",
    herd: walkers[id].herd.name,
    fixes: List
      .filled_by(10, day => day)
      .filter_map(day => walkers[id].noons[day].map(km => fix(12 + 24 * day, F64(km)))),
  })

  spots: List<Int> = [0, 4]
  expect find(animals, spots.map(km => spot_at("{km}", F64(km))))
    == spots.flat_map(km => HerdName.all.filter_map(herd => model(km, herd, walkers)))
}
