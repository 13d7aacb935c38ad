// Tests --herd.
import server/scenarios { Peers, run_command }
import ../read_back { route_lines }
import ./command { ahiak, beverly, may, paces_from, rows_of, section, with_services }
import ./fake_services { Entry, Reading, Services, days_of_may, each_noon, entry, spot }

with scenarios
with Peers = Services {}

// ## An animal that leaves and comes back

fn in_ahiak_from_may_11(until: Int) -> List<Entry> {
  [
    entry("Beverly", "A", "A", until: 11),
    entry("Ahiak", "A", "A", 11, until),
    entry("Beverly", "A", "A", from: until),
  ]
}

// It goes north 0.02° a day, but 0.5° on each day from May 11 to 20, and `last_pace` after May 21.
fn fast_in_ahiak(last_pace: F64) -> List<Reading> {
  each_noon(days_of_may, day => {
    walked = 0.02 * F64(min(day, 21) - 1) + last_pace * F64(max(day - 21, 0))
    62.0 + walked + 0.48 * F64((day - 10).clamp(0, 10))
  })
}

test "travel in another herd isn't counted or drawn"
    with Peers = Services { entries: in_ahiak_from_may_11(until: 21) } {
  with_services(() => {
    Peers.readings = fast_in_ahiak(last_pace: 0.02)
    expect paces_from(beverly) == List.filled(6, "2.2, 2.2 N")
      and route_lines(section("Herds")) == [10, 11]
    expect paces_from(may).last() == "20.0, 20.0 N" and route_lines(section("Herds")) == [31]

    Peers.readings = fast_in_ahiak(last_pace: -0.02)
    expect paces_from(beverly).last() == "2.2, 0.1 S"
  })
}

test "a place that's passed in another herd is reached only by that one"
    with Peers = Services { entries: in_ahiak_from_may_11(until: 13) } {
  with_services(() => {
    Peers.readings = each_noon(days_of_may, day => 62.0 + 0.2 * F64(day - 1))
    Peers.places = [spot("Camp", 5, 64.0, -96.2)]
    expect run_command("{beverly} --places").exit_code == 0
    expect section("Places reached").contains("<p>None.</p>")

    expect run_command("{ahiak} --places").exit_code == 0
    expect rows_of("Places reached")
      == ["Camp | Ahiak | 1 of 1 | 2026-05-11 | 2026-05-11 | 2026-05-11 | 50.0%"]
  })
}
