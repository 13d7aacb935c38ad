// Tests the travel and net movement of animals and herds.
import server/scenarios { Peers }
import ../read_back { cells_in }
import ./command { may, paces_from, section, with_services }
import ./fake_services { Reading, Services, days_of_may, each_noon, entry, noon, reading }

with scenarios
with Peers = Services {}

fn long_day_to_may_8(days: [Int]) -> List<Reading> {
  each_noon(days, day => 62.0 + 0.01 * F64(day - 1) + if day >= 8 { 0.9 } else { 0.0 })
}

const stroll = "1.1, 1.1 N"

test "a step between two weeks counts in the later week" {
  with_services(() => {
    (days_apart, week, season) =
      each((1, "15.4, 15.4 N", "4.4, 4.4 N"), (4, "13.6, 13.6 N", "4.7, 4.7 N"))
    Peers.readings = long_day_to_may_8(days_of_may.filter(day => (day - 1) % days_apart == 0))
    expect paces_from(may) == [stroll, week, stroll, stroll, stroll, season]
  })
}

test "a step across a silent week is left to the season" {
  with_services(() => {
    Peers.readings = long_day_to_may_8(days_of_may.filter(day => not (8 <= day <= 14)))
    expect paces_from(may) == [stroll, stroll, stroll, stroll, "4.4, 4.4 N"]
    expect not section("Herds").contains("Week of 2026-05-08")
  })
}

test "long trips east and west leave a little net movement that's northward" {
  with_services(() => {
    Peers.entries.push(entry("Beverly", "B", "B"))
    Peers.readings = days_of_may.flat_map(day => {
      walked = 0.4 * F64(day - 1)
      [
        reading("A", noon(day), 65.0, -106.0 + walked),
        reading("B", noon(day), 65.0, -94.0 - walked),
      ]
    })

    expect paces_from(may).last() == "18.8, 1.8 N"
    expect cells_in(section("Animals")).map(row => row[8]) == ["18.8 E", "18.8 W"]
  })
}
