// Says, for claims, how much a square was used. sharing.stet is proved to agree with it.
import time { Date }
import ./animals { Animal }
import ./geo { Fix }
import ./grid { Area, Grid }

// All that a square's weight takes from a fix. So it can't depend on where else the animal was.
pub data Sighting { day: Date, is_inside: Bool }

pub spec fn sightings(fixes: [Fix], square: Area, grid: Grid) -> [Sighting] {
  fixes.map(fix => Sighting {
    day: time.date(fix.time),
    is_inside: grid.square_at(fix.point) == square,
  })
}

pub spec fn day_count(seen: [Sighting]) -> Int {
  claim 0 <= result <= seen.size

  last = seen.last() else return 0
  earlier = seen[..seen.size - 1]
  day_count(earlier) + if earlier.any(each => each.day == last.day) { 0 } else { 1 }
}

// What the first `count` of one animal's sightings add to the square. An animal's weight of 1 is
// split equally among its days, and each day's among that day's sightings.
pub spec fn share(seen: [Sighting], count: Int) -> F64 {
  // No list that the program holds is longer, so the counts below fit in floats.
  if seen.size > 1 << 56 { return 0.0 }

  last = seen.get(count - 1) else return 0.0
  if not last.is_inside { return share(seen, count - 1) }
  that_day = seen.count(each => each.day == last.day)
  share(seen, count - 1) + 1.0 / F64(day_count(seen)) / F64(that_day)
}

// Fixes from the cutoff on are left out, and so are animals that were never in the square.
pub spec fn weight(square: Area, animals: [Animal], cutoff: Moment, grid: Grid) -> F64 {
  last = animals.last() else return 0.0
  others = weight(square, animals[..animals.size - 1], cutoff, grid)
  seen = sightings(last.fixes.filter(fix => fix.time < cutoff), square, grid)
  if seen.any(each => each.is_inside) { others + share(seen, seen.size) } else { others }
}
