// The sample policy's squares are 55.6 km high, and the second one north of km 0 is protected.
import ./geo { Fix }
import ./samples { area, caribou, fix, hour, sample_policy }

fn shown_later(animals: [Animal], policy: Policy) -> List<PublicSquare> {
  decide(animals, policy, hour(5000)).shown
}

test "a square needs enough animals, however many fixes one of them has" {
  busy = caribou("A", List.filled_by(50, hours => fix(hours, F64(hours))))
  expect decide([busy], sample_policy(), hour(5000))
    == Decision { shown: [], protected_count: 0, too_few_count: 1 }
  expect shown_later([busy, caribou("B", [fix(0, 1.0)])], sample_policy())
    == [PublicSquare { area: area(64.0, -97.0, 64.5, -96.0), shade: :heavy }]
}

test "a square with protected ground is withheld, even if no animal was on that part" {
  animals = [caribou("A", [fix(0, 100.0)]), caribou("B", [fix(0, 100.0)])]
  expect decide(animals, sample_policy(), hour(5000))
    == Decision { shown: [], protected_count: 1, too_few_count: 0 }
}

test "an animal doesn't count until its whole day is past the delay" {
  animals = [caribou("A", [fix(0, 1.0)]), caribou("B", [fix(24, 1.0)])]
  expect decide(animals, sample_policy(), hour(16 * 24 - 1)).shown.is_empty()
  expect decide(animals, sample_policy(), hour(16 * 24)).shown.size == 1
  expect shown_later(animals, Policy { ..sample_policy(), delay_days: 1 << 56 }).is_empty()
}

test "shades follow the animals, and not their fixes or the squares that are hidden" {
  hourly = List.filled_by(2, n => caribou("H{n}", List.filled_by(99, hours => fix(hours, 1.0))))
  hidden = List.filled_by(30, n => caribou("P{n}", [fix(0, 100.0)]))
  several = List.filled_by(4, n => caribou("S{n}", [fix(0, 120.0)]))
  many = List.filled_by(7, n => caribou("M{n}", [fix(0, 180.0)]))
  animals = many + hidden + hourly + several
  expect shown_later(animals, sample_policy()).map(square => square.shade)
    == [:light, :moderate, :heavy]
  expect shown_later(animals, Policy { ..sample_policy(), detail: :presence })
      .map(square => square.shade)
    == [:present, :present, :present]
}

test "positions that are too new add no weight to a square" {
  old = [fix(0, 1.0), fix(24, 120.0)]
  new = List.filled_by(10, day => fix(48 + day * 24, 120.0))
  animals = [caribou("A", old + new), caribou("B", old + new)]
  expect decide(animals, sample_policy(), hour(16 * 24)).shown.map(square => square.shade)
    == [:heavy, :heavy]
}

test "a day of frequent reports weighs no more than another day" {
  fixes = [fix(0, 1.0), fix(1, 1.0), fix(2, 1.0), fix(3, 1.0), fix(30, 60.0)]
  expect time_shares(fixes, sample_policy().grid).values() == [0.5, 0.5]
}

type Few = Int where 0 <= it <= 3
data Visit { animal: Few, day: Few, row: Few }

test "exactly the squares that the policy allows are shown" (
  visits: List<Visit>,
  days_released: Few,
) {
  animals = List.filled_by(4, id => {
    own = visits.filter(visit => visit.animal == id)
    caribou("{id}", own.map(visit => fix(visit.day * 24, 55.6 * F64(visit.row) + 9.0)))
  })

  rows: List<Int> = [0, 2, 3]
  expected = rows.filter(row => {
    seen = visits.filter(visit => visit.row == row and visit.day < days_released)
    Set.of(seen.map(visit => visit.animal)).size >= 2
  })

  shown = decide(animals, sample_policy(), hour((14 + days_released) * 24 + 5)).shown
  expect shown.map(square => square.area.south) == expected.map(row => 64_000_000 + row * 500_000)
}

// ## Shades

fn row_fix(minutes: Int, row: Int) -> Fix {
  Fix { ..fix(0, 55.6 * F64(row) + 9.0), time: hour(0) + 1m * minutes }
}

test "a square at just a third or two thirds of the busiest has one shade, however collars report" {
  count = each(1..=48)
  animals = List.filled_by(12, id => {
    row = if id < 2 { 0 } else if id < 6 { 2 } else { 3 }
    caribou("{id}", List.filled_by(if row == 3 { 1 } else { count }, at => row_fix(at * 30, row)))
  })

  expect shown_later(animals, sample_policy()).map(square => square.shade)
    == [:light, :moderate, :heavy]
}

// The rows that an animal was in on one day, for an equal time each. Row 1 is protected.
type Row = Int where 0 <= it <= 3
type Day = List<Row> where it.size <= 3
type Days = List<Day> where it.size <= 4
type Rate = Int where 1 <= it <= 24
data Walker { days: Days, reports_per_row: Rate }
type Walkers = [Walker; 7]

fn Walker.fixes(self) -> List<Fix> {
  var fixes = List<Fix>()
  for day, rows in @days {
    for at in 0..rows.size * @reports_per_row {
      fixes.push(row_fix(day * 24 * 60 + at * 20, rows[at / @reports_per_row]))
    }
  }

  fixes
}

fn herd_of(walkers: [Walker]) -> List<Animal> {
  List.filled_by(walkers.size, id => caribou("{id}", walkers[id].fixes()))
}

fn shades_by_row(walkers: [Walker], days_released: Int) -> List<(Int, Shade)> {
  decide(herd_of(walkers), sample_policy(), hour((14 + days_released) * 24)).shown
    .map(square => ((square.area.south - 64_000_000) / 500_000, square.shade))
}

// The animal's time in a row, in 72nds, which need no rounding. It doesn't use `reports_per_row`.
fn Walker.exact_share(self, row: Int, days_released: Int) -> Int {
  days = @days.first_items(days_released).filter(rows => not rows.is_empty())
  days.sum(rows => 72 / days.size / rows.size * rows.count(each => each == row))
}

type Released = Int where 1 <= it <= 4

test "shades are those of exact fractions, however often each collar reports" (
  walkers: Walkers,
  released: Released,
) {
  open_rows: List<Int> = [0, 2, 3]
  weights = open_rows
    .filter(row => walkers.count(walker => walker.exact_share(row, released) > 0) >= 2)
    .map(row => (row, walkers.sum(walker => walker.exact_share(row, released))))
  busiest = weights.map(((_, weight)) => weight).max() else 0
  bands = [Shade.light, :moderate, :heavy]
  expect shades_by_row(walkers, released)
    == weights.map(((row, weight)) => (row, bands[(3 * weight).ceil_div(busiest) - 1]))
}

test "animals that stay in withheld squares change nothing" (walkers: Walkers, crowd: Rate) {
  protected = List.filled_by(crowd, id => caribou("P{id}", [row_fix(0, 1)]))
  alone = caribou("L", [row_fix(0, 9)])
  expect shown_later(protected + [alone] + herd_of(walkers), sample_policy())
    == shown_later(herd_of(walkers), sample_policy())
}

test "it makes no difference which withheld square an animal was in" (walkers: Walkers) {
  // Each animal leaves the protected row for a row of its own, which has too few animals.
  var moved = herd_of(walkers)
  for id in 0..moved.size {
    for edit each in moved[id].fixes {
      if each.point == row_fix(0, 1).point { each.point = row_fix(0, 9 + id).point }
    }
  }

  expect shown_later(moved, sample_policy()) == shown_later(herd_of(walkers), sample_policy())
}

test "a square with too few animals doesn't set the scale, even if it's the busiest" {
  passing = Walker { days: [[0], [1], [1], [1]], reports_per_row: 1 }
  alone = Walker { days: [[2]], reports_per_row: 1 }
  expect shades_by_row([passing, passing, alone], 4) == [(0, :heavy)]
}

// README.md gives this as a limit, since it can hint that the animals were somewhere else.
test "days in a withheld square still take their part of an animal's weight" {
  passing = Walker { days: [[0], [1], [1], [1]], reports_per_row: 1 }
  staying = Walker { days: [[2]], reports_per_row: 1 }
  expect shades_by_row([passing, passing, staying, staying], 4) == [(0, :light), (2, :heavy)]
}
