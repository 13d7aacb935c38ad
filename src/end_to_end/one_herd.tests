// Tests --herd.
import server/scenarios { CommandResult, Peers, run_command }
import ../read_back { after_each, all_of, cells_in, route_lines }
import ./command {
  ahiak, beverly, map_from, may, may_with_places, nothing_was_written, paces_from, rows_of,
  saved_map, saved_report, section, with_services,
}
import ./fake_services {
  Entry, Reading, Services, days_of_may, each_noon, entry, moment, noon, reading, spot,
}

with scenarios
with Peers = Services {}

// A, B and C of Beverly go north along 96.2°W, and D of Ahiak creeps north along 100.2°W until
// `d_stops_on`. They report at noon on each day of May.
fn two_herds(d_stops_on: Int = 31) -> Services {
  readings = days_of_may.flat_map(day => {
    walked = 0.2 * F64(day - 1)
    [
      reading("A", noon(day), 62.0 + walked),
      reading("B", noon(day), 61.6 + walked),
      reading("C", noon(day), 61.2 + walked),
      reading("D", noon(day), 66.05 + 0.005 * F64(min(day, d_stops_on) - 1), lon: -100.2),
    ]
  })

  entries = ["A", "B", "C"].map(id => entry("Beverly", id, id)) + [entry("Ahiak", "D", "D")]
  Services { entries, readings }
}

// How many squares are heavy, moderate and light.
fn shade_counts(map: Str) -> List<Int> {
  fills = all_of(map, "square", "fill")
  ["#9c3d1a", "#e08a3c", "#f6d28b"].map(color => Int(fills.count(fill => fill == color)))
}

// Each row of "Animals", as far as "Positions used".
fn positions_used() -> List<Text> {
  cells_in(section("Animals")).map(row => row[..4].join(" | "))
}

fn herds_shown() -> List<Text> {
  after_each(section("Herds"), "<h3>").map(rest => copy rest.cut('<').0)
}

// ## What a herd's files have

test "a herd has its own shades, and both files name no other" with Peers = two_herds() {
  with_services(() => {
    expect shade_counts(map_from(may)) == [1, 0, 29]
    expect saved_map().contains(">2026-05-01 to 2026-05-31<")
    expect saved_report().count(">Caribou season summary, 2026-05-01 to 2026-05-31<") == 2

    expect shade_counts(map_from(beverly)) == [6, 15, 8]
    expect saved_map().contains(">Beverly herd: 2026-05-01 to 2026-05-31<")
    title = "Caribou season summary, Beverly herd, 2026-05-01 to 2026-05-31"
    expect saved_report().count(">{title}<") == 2
    expect positions_used()
      == ["A | Beverly | A | 31", "B | Beverly | B | 31", "C | Beverly | C | 31"]
    expect not saved_map().contains("Ahiak") and not saved_report().contains("Ahiak")
  })
}

test "a herd's square needs enough animals" with Peers = two_herds() {
  with_services(() => {
    expect shade_counts(map_from(ahiak)) == [1, 0, 0]
    Peers.policy.min_animals = 3
    expect map_from(ahiak).contains("There are no squares to show.")
    expect section("Public map").contains("and 1 more for having fewer animals than 3.")
  })
}

test "another herd's animals don't make up the minimum" with Peers = two_herds() {
  with_services(() => {
    Peers.policy.min_animals = 3
    Peers.entries[2] = entry("Ahiak", "C", "C")
    expect map_from(may).contains(`class="square"`)
    expect not map_from(each(beverly, ahiak)).contains(`class="square"`)
  })
}

test "a collar that goes to another herd is unfitted only in between" with Peers = two_herds() {
  with_services(() => {
    Peers.entries[0] = entry("Beverly", "A", "A", until: 11)
    Peers.entries.push(entry("Ahiak", "E", "A", from: 16))
    (command, used) = each<(Str, List<Text>)>(
      (beverly, ["A | Beverly | A | 10", "B | Beverly | B | 31", "C | Beverly | C | 31"]),
      (ahiak, ["D | Ahiak | D | 31", "E | Ahiak | A | 16"]),
    )
    expect run_command(command).exit_code == 0
    expect positions_used() == used
    expect rows_of("Positions given to no animal") == ["A | 5 | 0"]
  })
}

test "a herd has only its own stops and places reached" with Peers = two_herds(d_stops_on: 11) {
  with_services(() => {
    Peers.places = [spot("Camp", 30, 64.0, -96.2), spot("Lake", 30, 66.0, -100.2)]
    expect run_command("{beverly} --places").exit_code == 0
    expect section("Collars lying still").contains("<p>None.</p>")
    expect rows_of("Places reached")
      == ["Camp | Beverly | 3 of 3 | 2026-05-10 | 2026-05-12 | 2026-05-16 | 9.7%"]

    expect run_command("{ahiak} --places").exit_code == 0
    expect section("Collars lying still").contains("D | D | 2026-05-11 12:00 |")
    expect rows_of("Places reached")
      == ["Lake | Ahiak | 1 of 1 | 2026-05-01 | 2026-05-01 | 2026-05-10 | 100.0%"]
  })
}

test "the collar service can't tell which herd was chosen" with Peers = two_herds() {
  with_services(() => {
    Peers.entries[3] = entry("Ahiak", "D", "D", from: -60)
    for command in [may, beverly, ahiak] { expect run_command(command).exit_code == 0 }
    expect Peers.queries[0]["from"] == "2026-03-01T00:00:00.000Z"
    expect Peers.queries == List.filled(3, Peers.queries[0])
  })
}

// ## Herds that can be chosen

test "an unknown herd is refused, with the register's herds in order" with Peers = two_herds() {
  with_services(() => {
    name = each("beverly", "Bev")
    expect run_command("{may} --herd {name}") == CommandResult {
      exit_code: 2,
      stderr: "caribou: no entry in the register has the herd {name}. Its herds are: Ahiak, Beverly\n",
    }

    expect nothing_was_written()
    expect Peers.queries.is_empty()
  })
}

test "a blank name doesn't mean all herds" with Peers = two_herds() {
  with_services(() => {
    run = run_command("{may} --herd=")
    expect run.exit_code == 2 and run.stderr.contains("Ahiak, Beverly")
  })
}

test "an empty register has no herd to choose" with Peers = Services { entries: [] } {
  with_services(() => {
    run = run_command(beverly)
    expect run.exit_code == 2 and run.stderr.ends_with("Beverly. It has no herds\n")
  })
}

test "a herd with no entry in the season has no animals or squares" with Peers = two_herds() {
  with_services(() => {
    Peers.entries.push(Entry {
      ..entry("Bathurst", "F", "F"),
      fitted: :at(moment("2024-04-01T00:00:00Z")),
      removed: :at(moment("2025-04-01T00:00:00Z")),
    })

    expect map_from("{may} --herd Bathurst").contains("There are no squares to show.")
    expect section("Animals").contains("<p>None.</p>")
    expect run_command("{may} --herd bathurst").stderr.ends_with("Ahiak, Bathurst, Beverly\n")
  })
}

// ## An animal that changes herds

test "an animal that changed herds counts in each for its time there" with Peers = two_herds() {
  with_services(() => {
    Peers.entries[2] = entry("Beverly", "C", "C", until: 21)
    Peers.entries.push(entry("Ahiak", "C", "C", from: 21))
    expect shade_counts(map_from(beverly)) == [4, 13, 12]
    expect positions_used()[2..] == ["C | Beverly | C | 20"]
    expect section("Herds").contains("Whole season | 3 |") and not saved_report().contains("Ahiak")

    expect shade_counts(map_from(ahiak)) == [1, 0, 9]
    expect positions_used() == ["C | Ahiak | C | 11", "D | Ahiak | D | 31"]
  })
}

fn in_ahiak_from_may_11(until: Int) -> List<Entry> {
  [
    entry("Beverly", "A", "A", until: 11),
    entry("Ahiak", "A", "A", 11, until),
    entry("Beverly", "A", "A", from: until),
  ]
}

// It goes north 0.02° a day, but 0.5° on each day from May 11 to 20, and `last_pace` after May 21.
fn fast_in_ahiak(last_pace: F64) -> List<Reading> {
  each_noon(days_of_may, day => {
    walked = 0.02 * F64(min(day, 21) - 1) + last_pace * F64(max(day - 21, 0))
    62.0 + walked + 0.48 * F64((day - 10).clamp(0, 10))
  })
}

test "travel in another herd isn't counted or drawn"
    with Peers = Services { entries: in_ahiak_from_may_11(until: 21) } {
  with_services(() => {
    Peers.readings = fast_in_ahiak(last_pace: 0.02)
    expect paces_from(beverly) == List.filled(6, "2.2, 2.2 N")
      and route_lines(section("Herds")) == [10, 11]
    expect paces_from(may).last() == "20.0, 20.0 N" and route_lines(section("Herds")) == [31]

    Peers.readings = fast_in_ahiak(last_pace: -0.02)
    expect paces_from(beverly).last() == "2.2, 0.1 S"
  })
}

test "a place that's passed in another herd is reached only by that one"
    with Peers = Services { entries: in_ahiak_from_may_11(until: 13) } {
  with_services(() => {
    Peers.readings = each_noon(days_of_may, day => 62.0 + 0.2 * F64(day - 1))
    Peers.places = [spot("Camp", 5, 64.0, -96.2)]
    expect run_command("{beverly} --places").exit_code == 0
    expect section("Places reached").contains("<p>None.</p>")

    expect run_command("{ahiak} --places").exit_code == 0
    expect rows_of("Places reached")
      == ["Camp | Ahiak | 1 of 1 | 2026-05-11 | 2026-05-11 | 2026-05-11 | 50.0%"]
  })
}

test "the route map's caption explains gaps and places only when it has them"
    with Peers = Services { entries: in_ahiak_from_may_11(until: 21) } {
  with_services(() => {
    Peers.places = [spot("Camp", 5, 63.0, -96.2)]
    (command, ending) = each<(Str, Str)>(
      (beverly, " A gap in a line is time in another herd."),
      (may_with_places, " Marks and lines with names are places."),
      (may, ""),
    )
    expect run_command(command).exit_code == 0
    expect section("Herds").contains("Point at it to see which.{ending}</figcaption>")
  })
}

test "without --herd, an animal is in its latest entry's herd, even if that has no positions" {
  with_services(() => {
    Peers.entries = [entry("Beverly", "A", "A", until: 31), entry("Ahiak", "A", "B", from: 31)]
    expect paces_from(may).last() == "5.6, 5.6 N" and herds_shown() == ["Ahiak"]
    expect positions_used() == ["A | Beverly | A | 30", "A | Ahiak | B | 0"]
    expect paces_from(beverly).last() == "5.6, 5.6 N" and herds_shown() == ["Beverly"]
  })
}
