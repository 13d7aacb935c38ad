// Tests collars that lie still.
import server/scenarios { Peers }
import ./command { counts_from, may, rows_of, section, square_count, with_services }
import ./fake_services { Reading, Services, days_of_may, each_noon, steady_lat, steady_walk }

with scenarios
with Peers = Services {}

// ## Wild first positions

fn wild_on(days: [Int]) -> List<Reading> {
  var sent = steady_walk()
  for day in days { sent[day - 1].coordinates = :at(45.4, -75.7) }
  sent
}

test "a wild first position isn't a stop, even if it comes again" {
  with_services(() => {
    Peers.readings = wild_on([1, each(3, 2), 4])
    expect counts_from(may) == ["28, 3, 0"] and rows_of("Collars lying still").is_empty()
    expect square_count() == 7
  })
}

test "one that lasts the first 72 hours is a stop" {
  with_services(() => {
    Peers.readings = wild_on([1, 2, 3, 4])
    expect counts_from(may) == ["0, 4, 27"]
    expect section("Collars lying still").contains("A | A | 2026-05-01 12:00 | 45.4°N 75.7°W |")
  })
}

// ## When a still collar was last heard

test "a still collar that was flown away was last heard where it landed" {
  with_services(() => {
    sent = each_noon(days_of_may, day => if day > 20 { 67.0 } else { steady_lat(min(day, 10)) })
    Peers.readings = sent[..23]
    expect counts_from(may) == ["9, 3, 11"]
    expect rows_of("Collars lying still")
      == ["A | A | 2026-05-10 12:00 | 62.45°N 96.2°W | 2026-05-23 12:00 | 505.9"]
  })
}
