// Tests collars that lie still.
import time
import server/scenarios { Peers, run_command }
import ./command {
  counts_from, may, outputs, rows_of, saved_report, section, square_count, with_services,
}
import ./fake_services {
  Reading, Services, days_of_may, each_noon, reading, steady_lat, steady_walk,
}
import ./studies { february_pair, february_walks, in_2026, readings_from, still_in_march, wears_c1 }

with scenarios
with Peers = Services {}

// ## Stops outside the season

test "a stop at either edge of the season is found from the days beyond it"
    with Peers = february_pair() {
  with_services(() => {
    (walking_days, row) = each(((9, 28), "| 0 | 0 | 11 |"), ((0, 19), "| 10 | 0 | 1 |"))
    Peers.readings = february_walks(walking_days)
    expect run_command("--from 2027-02-10 --to 2027-02-20 {outputs}").exit_code == 0
    expect saved_report().contains("BV-1 | Beverly | C1 {row}")
  })
}

test "a stop is seen whether or not it's in the week before the season"
    with Peers = february_pair() {
  with_services(() => {
    Peers.readings = february_walks(walking_days: (9, 28))
    (first, row) = each(("2027-02-14", "| 0 | 0 | 15 |"), ("2027-02-15", "| 0 | 0 | 14 |"))
    expect run_command("--from {first} --to 2027-02-28 {outputs}").exit_code == 0
    expect saved_report().contains("BV-1 | Beverly | C1 {row}")
  })
}

test "a collar that lay still in March doesn't count in May" {
  with_services(() => {
    Peers.entries = [wears_c1("A", in_2026("03-01 00:00"))]
    Peers.readings = still_in_march()
    expect run_command(may).exit_code == 0
    expect section("Animals").contains("A | Beverly | C1 | 0 | 0 | 93 |")
    expect section("Collars lying still").contains("A | C1 | 2026-03-01 00:00 | 64°N 96.2°W |")
    expect square_count() == 0
  })
}

type DaysAgo = Int where 3 <= it <= 900
type WalkingDays = Int where 0 <= it <= 30

test "a stop of any age is listed, and nothing since counts" (
  days_ago: DaysAgo,
  walking_days: WalkingDays,
) {
  with_services(() => {
    stopped = in_2026("05-01 00:00") - 24h * days_ago
    fitted = stopped - 24h * walking_days
    Peers.entries = [wears_c1("A", fitted)]
    Peers.readings = readings_from(fitted, 24, hours => {
      since_stop = hours - 24 * walking_days
      0.0001 * F64(min(since_stop, 0) + max(since_stop - 72, 0))
    })

    expect run_command(may).exit_code == 0
    expect section("Animals").contains("A | Beverly | C1 | 0 | 0 | 31 |")
    expect section("Collars lying still").contains("{time.date(stopped)} 00:00 | 64°N 96.2°W |")
    expect square_count() == 0
  })
}

test "a stop costs the collar's next fitting nothing" {
  with_services(() => {
    (next, refitted) = (each("A", "B"), in_2026("04-10 00:00"))
    Peers.entries = [wears_c1("A", in_2026("03-01 00:00"), refitted), wears_c1(next, refitted)]
    Peers.readings = still_in_march()
    expect run_command(may).exit_code == 0
    expect section("Animals").contains("{next} | Beverly | C1 | 93 | 0 | 0 |")
    expect section("Collars lying still").contains("None.")
  })
}

// ## Wild first positions

fn wild_on(days: [Int]) -> List<Reading> {
  var sent = steady_walk()
  for day in days { sent[day - 1].coordinates = :at(45.4, -75.7) }
  sent
}

test "a wild first position isn't a stop, even if it comes again" {
  with_services(() => {
    Peers.readings = wild_on([1, each(3, 2), 4])
    expect counts_from(may) == ["28, 3, 0"] and rows_of("Collars lying still").is_empty()
    expect square_count() == 7
  })
}

test "one that lasts the first 72 hours is a stop" {
  with_services(() => {
    Peers.readings = wild_on([1, 2, 3, 4])
    expect counts_from(may) == ["0, 4, 27"]
    expect section("Collars lying still").contains("A | A | 2026-05-01 12:00 | 45.4°N 75.7°W |")
  })
}

// ## When a still collar was last heard

test "a still collar that was flown away was last heard where it landed" {
  with_services(() => {
    sent = each_noon(days_of_may, day => if day > 20 { 67.0 } else { steady_lat(min(day, 10)) })
    Peers.readings = sent[..23]
    expect counts_from(may) == ["9, 3, 11"]
    expect rows_of("Collars lying still")
      == ["A | A | 2026-05-10 12:00 | 62.45°N 96.2°W | 2026-05-23 12:00 | 505.9"]
  })
}

test "it was last heard at the northernmost of the last positions that are fetched" {
  with_services(() => {
    (june_7, june_8) = (in_2026("06-07 12:00"), in_2026("06-08 12:00"))
    pair = each([63.45, 64.45], [64.45, 63.45]).map(lat => reading("A", june_7, lat))
    in_may = each_noon(days_of_may[..20], day => steady_lat(min(day, 10)))
    Peers.readings = in_may + pair + [reading("A", june_8, 65.45)]
    expect counts_from(may) == ["9, 0, 11"]
    expect rows_of("Collars lying still")
      == ["A | A | 2026-05-10 12:00 | 62.45°N 96.2°W | 2026-06-07 12:00 | 222.4"]
  })
}
