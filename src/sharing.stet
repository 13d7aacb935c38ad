// Decides which squares and places the public may see.
import time
import ./animals { Animal }
import ./geo { Fix }
import ./grid { Area, Grid }
import ./places { Place }
import ./policy { Policy }
import ./weights { sightings }

// Divides one animal's weight of 1 equally among its days, and each day's among that day's fixes.
fn time_shares(fixes: [Fix], grid: Grid) -> Map<Area, F64> {
  claim every square, _ in result {
    grid.has_square(square) and any fix in fixes { square.contains(fix.point) }
  }

  claim every square: Area {
    seen = sightings(fixes, square, grid)
    result.has(square) == seen.any(each => each.is_inside)
      and identical(result.get(square) else 0.0, weights.share(seen, seen.size))
  }

  var fixes_by_day = Map<time.Date, Int>(), shares = Map<Area, F64>()
  for done, fix in fixes {
    invariant every day: time.Date {
      (fixes_by_day.get(day) else 0) == fixes[..done].count(each => time.date(each.time) == day)
    }

    invariant every day: time.Date {
      fixes_by_day.has(day) == fixes[..done].any(each => time.date(each.time) == day)
    }

    invariant every square: Area {
      fixes_by_day.size == weights.day_count(sightings(fixes, square, grid)[..done])
    }

    fixes_by_day.increment(time.date(fix.time))
  }

  for done, fix in fixes {
    invariant every square: Area {
      seen = sightings(fixes, square, grid)
      shares.has(square) == seen[..done].any(each => each.is_inside)
        and identical(shares.get(square) else 0.0, weights.share(seen, done))
    }

    share = 1.0 / F64(fixes_by_day.size) / F64(fixes_by_day[time.date(fix.time)])
    shares.get_or_insert(grid.square_at(fix.point), 0.0) += share
  }

  shares
}

data Usage { animal_count: Int = 0, weight: F64 = 0.0 }

spec fn has_visited(animal: Animal, square: Area, cutoff: Moment) -> Bool {
  any fix in animal.fixes { fix.time < cutoff and square.contains(fix.point) }
}

spec fn visitors(animals: [Animal], square: Area, cutoff: Moment) -> Int {
  animals.count(animal => has_visited(animal, square, cutoff))
}

fn usage_before(cutoff: Moment, animals: [Animal], grid: Grid) -> Map<Area, Usage> {
  claim every square, usage in result {
    grid.has_square(square) and usage.animal_count <= visitors(animals, square, cutoff)
  }

  claim every square, usage in result {
    identical(usage.weight, weights.weight(square, animals, cutoff, grid))
  }

  var usages = Map<Area, Usage>()
  for at, animal in animals {
    invariant every area, so_far in usages {
      grid.has_square(area) and so_far.animal_count <= visitors(animals[..at], area, cutoff)
    }

    invariant every area: Area {
      identical(
        usages.get(area)?.weight else 0.0,
        weights.weight(area, animals[..at], cutoff, grid),
      )
    }

    shares = time_shares(animal.fixes.filter(fix => fix.time < cutoff), grid)
    prove every area, _ in shares { has_visited(animal, area, cutoff) }
    for square, share in shares {
      invariant every area, so_far in usages {
        added = if shares.has(area) and not _rest.has(area) { 1 } else { 0 }
        grid.has_square(area)
          and so_far.animal_count <= visitors(animals[..at], area, cutoff) + added
      }

      invariant every area: Area {
        done = if shares.has(area) and not _rest.has(area) { at + 1 } else { at }
        identical(
          usages.get(area)?.weight else 0.0,
          weights.weight(area, animals[..done], cutoff, grid),
        )
      }

      edit usage = usages.get_or_insert(square, Usage {})
      usage.animal_count += 1
      usage.weight += share
    }
  }

  usages
}

// The public gets a band and never a number, from which hidden squares could be worked out.
pub type Shade = present | light | moderate | heavy

// Nine ninths add up to just over 1. Without this allowance, a square that's at exactly a third of
// the busiest would get a shade that depends on how often its collars report.
const rounding_allowance = 1e-9

fn intensity(weight: F64, busiest: F64) -> Shade {
  thirds = 3.0 * weight / busiest - rounding_allowance
  if thirds > 2.0 { :heavy } else if thirds > 1.0 { :moderate } else { :light }
}

pub data PublicSquare { area: Area, shade: Shade }

// The counts of withheld squares are for the board.
pub data Decision { shown: List<PublicSquare>, protected_count: Int, too_few_count: Int }

pub spec fn may_show(square: PublicSquare, animals: [Animal], policy: Policy, now: Moment) -> Bool {
  (every ground in policy.protected { ground.is_apart_from(square.area) })
    and visitors(animals, square.area, policy.cutoff(now)) >= policy.min_animals
    and policy.grid.has_square(square.area)
    and (policy.detail is :intensity or square.shade is :present)
}

// Each shade compares its square with the busiest one that's shown, and with none that's withheld.
pub spec fn are_shaded_by_use(
  shown: [PublicSquare],
  animals: [Animal],
  policy: Policy,
  now: Moment,
) -> Bool {
  if shown.is_empty() or policy.detail is :presence { return true }
  any busiest in shown {
    most = weights.weight(busiest.area, animals, policy.cutoff(now), policy.grid)
    every square in shown {
      weight = weights.weight(square.area, animals, policy.cutoff(now), policy.grid)
      not (weight > most) and square.shade == intensity(weight, most)
    }
  }
}

// Their order says nothing about the way that an animal went.
pub spec fn are_in_grid_order(shown: [PublicSquare]) -> Bool {
  every at in 1..shown.size {
    (a, b) = (shown[at - 1].area, shown[at].area)
    a.south < b.south or (a.south == b.south and a.west <= b.west)
  }
}

pub fn decide(animals: [Animal], policy: Policy, now: Moment) -> Decision {
  claim every square in result.shown { may_show(square, animals, policy, now) }
  claim are_shaded_by_use(result.shown, animals, policy, now)
  claim are_in_grid_order(result.shown)

  visited = usage_before(policy.cutoff(now), animals, policy.grid).entry_list()
  open = visited.filter(entry => not policy.protects(entry.key))
  allowed = open.filter(entry => entry.value.animal_count >= policy.min_animals)
  busiest = allowed.max_by(entry => entry.value.weight)?.value.weight else 0.0
  shown = allowed.map(entry => PublicSquare {
    area: entry.key,
    shade: match policy.detail {
      :presence => :present
      :intensity => intensity(entry.value.weight, busiest)
    },
  })

  prove every entry in allowed {
    identical(
      entry.value.weight,
      weights.weight(entry.key, animals, policy.cutoff(now), policy.grid),
    )
  }

  prove every entry in allowed { not (entry.value.weight > busiest) }
  prove are_shaded_by_use(shown, animals, policy, now)

  Decision {
    // Until they're sorted, the squares are in the order that an animal walked through them.
    shown: shown.sorted_by(square => (square.area.south, square.area.west)),
    protected_count: visited.size - open.size,
    too_few_count: open.size - allowed.size,
  }
}

// They're just the places that the policy names, unchanged and in their order.
pub spec fn are_the_named(shown: [Place], places: [Place], policy: Policy) -> Bool {
  identical(shown, places.filter(place => policy.public_places.has(place.name)))
}

pub fn public_places(places: [Place], policy: Policy) -> List<Place> {
  claim are_the_named(result, places, policy)

  named = Set.of(policy.public_places)
  places.filter(place => named.has(place.name))
}
