// Decides which squares the public may see.
import time
import ./geo { Fix }
import ./grid { Area, Grid }
import ./policy { Policy }
import ./tracks { Animal }

// Divides one animal's weight of 1 equally among its days, and each day's among that day's fixes.
fn time_shares(fixes: [Fix], grid: Grid) -> Map<Area, F64> {
  claim every square, _ in result {
    grid.has_square(square) and any fix in fixes { square.contains(fix.point) }
  }

  var fixes_by_day = Map<time.Date, Int>(), shares = Map<Area, F64>()
  for fix in fixes { fixes_by_day.increment(time.date(fix.time)) }
  for fix in fixes {
    share = 1.0 / F64(fixes_by_day.size) / F64(fixes_by_day[time.date(fix.time)])
    shares.get_or_insert(grid.square_at(fix.point), 0.0) += share
  }

  shares
}

data Usage { animal_count: Int = 0, weight: F64 = 0.0 }

spec fn has_visited(animal: Animal, square: Area, cutoff: Moment) -> Bool {
  any fix in animal.fixes { fix.time < cutoff and square.contains(fix.point) }
}

spec fn visitors(animals: [Animal], square: Area, cutoff: Moment) -> Int {
  animals.count(animal => has_visited(animal, square, cutoff))
}

fn usage_before(cutoff: Moment, animals: [Animal], grid: Grid) -> Map<Area, Usage> {
  claim every square, usage in result {
    grid.has_square(square) and usage.animal_count <= visitors(animals, square, cutoff)
  }

  var usages = Map<Area, Usage>()
  for at, animal in animals {
    invariant every area, so_far in usages {
      grid.has_square(area) and so_far.animal_count <= visitors(animals[..at], area, cutoff)
    }

    shares = time_shares(animal.fixes.filter(fix => fix.time < cutoff), grid)
    prove every area, _ in shares { has_visited(animal, area, cutoff) }
    for square, share in shares {
      invariant every area, so_far in usages {
        added = if shares.has(area) and not _rest.has(area) { 1 } else { 0 }
        grid.has_square(area)
          and so_far.animal_count <= visitors(animals[..at], area, cutoff) + added
      }

      edit usage = usages.get_or_insert(square, Usage {})
      usage.animal_count += 1
      usage.weight += share
    }
  }

  usages
}

// The public gets a band and never a number, from which hidden squares could be worked out.
pub type Shade = present | light | moderate | heavy

// Nine ninths add up to just over 1. Without this allowance, a square that's at exactly a third of
// the busiest would get a shade that depends on how often its collars report.
const rounding_allowance = 1e-9

fn intensity(weight: F64, busiest: F64) -> Shade {
  thirds = 3.0 * weight / busiest - rounding_allowance
  if thirds > 2.0 { :heavy } else if thirds > 1.0 { :moderate } else { :light }
}

pub data PublicSquare { area: Area, shade: Shade }

// The counts of withheld squares are for the board.
pub data Decision { shown: List<PublicSquare>, protected_count: Int, too_few_count: Int }

pub spec fn may_show(square: PublicSquare, animals: [Animal], policy: Policy, now: Moment) -> Bool {
  (every ground in policy.protected { ground.is_apart_from(square.area) })
    and visitors(animals, square.area, policy.cutoff(now)) >= policy.min_animals
    and policy.grid.has_square(square.area)
    and (policy.detail is :intensity or square.shade is :present)
}

pub fn decide(animals: [Animal], policy: Policy, now: Moment) -> Decision {
  claim every square in result.shown { may_show(square, animals, policy, now) }

  visited = usage_before(policy.cutoff(now), animals, policy.grid).entry_list()
  open = visited.filter(entry => not policy.protects(entry.key))
  allowed = open.filter(entry => entry.value.animal_count >= policy.min_animals)
  busiest = allowed.max_by(entry => entry.value.weight)?.value.weight else 0.0
  shown = allowed.map(entry => PublicSquare {
    area: entry.key,
    shade: match policy.detail {
      :presence => :present
      :intensity => intensity(entry.value.weight, busiest)
    },
  })

  Decision {
    // Until they're sorted, the squares are in the order that an animal walked through them.
    shown: shown.sorted_by(square => (square.area.south, square.area.west)),
    protected_count: visited.size - open.size,
    too_few_count: open.size - allowed.size,
  }
}
