import ./samples { fix }

test "a caribou can cover 20 km in an hour and 135 km in a day, and no more" {
  expect is_possible(fix(0, 0.0), fix(1, 20.0)) and not is_possible(fix(0, 0.0), fix(1, 20.2))
  expect is_possible(fix(0, 0.0), fix(24, 135.0)) and not is_possible(fix(0, 0.0), fix(24, 135.2))
  expect reach_km(5m).to_fixed(1) == "5.1"
}

test "a wild fix is removed wherever it comes, even first or last" {
  var fixes = List.filled_by(5, hours => fix(hours, F64(hours)))
  wild_at = each(0..5)
  fixes[wild_at] = fix(wild_at, 900.0)
  kept = without_jumps(fixes)
  _ = fixes.remove(wild_at)
  expect kept == fixes
}

test "wild fixes that agree with each other are removed too" {
  fixes = [fix(0, 0.0), fix(1, 500.0), fix(2, 501.0), fix(3, 3.0), fix(4, 4.0)]
  expect without_jumps(fixes) == [fix(0, 0.0), fix(3, 3.0), fix(4, 4.0)]
}

test "of two places at one time, the one that's on the way is kept" {
  fixes = [fix(0, 0.0), fix(1, -9.0), fix(1, 1.0), fix(2, 2.0)]
  expect without_jumps(fixes) == [fix(0, 0.0), fix(1, 1.0), fix(2, 2.0)]
}

// rides.stet finds these.
test "the limits apply to each step, so frequent fixes can add up to more than a day's reach" {
  ride = List.filled_by(25, hours => fix(hours, 19.0 * F64(hours)))
  expect without_jumps(ride) == ride
  expect without_jumps([ride[0], ride[24]]).size == 1
}

// Tries every choice of fixes to keep.
fn most_reachable(from: Fix?, rest: [Fix]) -> Int {
  next = rest.first() else return 0
  skipping = most_reachable(from, rest[1..])
  if from is some(last) and not is_possible(last, next) { return skipping }
  max(skipping, 1 + most_reachable(next, rest[1..]))
}

type Small = Int where 0 <= it <= 6
type Reports = List<(Small, Small)> where it.size <= 10

test "no other choice keeps more fixes" (reports: Reports) {
  fixes = reports.sorted().map(((hours, place)) => fix(hours, F64(place) * 12.0))
  expect without_jumps(fixes).size == most_reachable(none, fixes)
}
