// Tests what the report's tables say of places.
import server/scenarios { Peers, read_file, run_command }
import ./command { may, may_with_places, rows_of, saved_report, section, with_services }
import ./fake_services { Place, Services, spot }
import ./studies {
  calving, camp, fast_day, ford, in_2026, readings_from, river, three_walkers, walk_north,
}

with scenarios
with Peers = Services {}

fn places_reached() -> List<Text> {
  expect run_command(may_with_places).exit_code == 0
  rows_of("Places reached")
}

test "the places reached follow the herds, and only with --places"
    with Peers = three_walkers([camp()]) {
  with_services(() => {
    expect places_reached()
      == ["Camp | Beverly | 3 of 3 | 2026-05-10 | 2026-05-12 | 2026-05-16 | 9.7%"]
    expect section("Places reached")
      .replace("</th><th>", " | ")
      .contains("<th>Place | Herd | Animals | First | Half by | Last | Time there</th>")
    headings = saved_report().split_text("<h2>").map(rest => copy rest.cut('<').0)
    expect headings[2..5].join(", ") == "Herds, Places reached, Collars lying still"

    expect run_command(may).exit_code == 0
    expect not saved_report().contains("Places reached")
  })
}

test "a place that's passed between two noons is reached"
    with Peers = three_walkers([river(), ford()]) {
  with_services(() => {
    row = "Beverly | 3 of 3 | 2026-05-12 | 2026-05-14 | 2026-05-16 | 3.2%"
    expect places_reached() == ["Ford | {row}", "River | {row}"]
    Peers.places = [river(), ford(near_km: 2)]
    expect places_reached() == ["River | {row}"]
  })
}

test "an area includes its inside" with Peers = three_walkers([calving()]) {
  with_services(() => {
    expect places_reached() == ["Calving | Beverly | 1 of 3 | 2026-05-30 | – | 2026-05-31 | 2.2%"]
    Peers.places = [calving(first_lat: 69.5)]
    expect places_reached().is_empty() and section("Places reached").contains("<p>None.</p>")
  })
}

test "a step counts for up to 72 hours" with Peers = three_walkers([river()]) {
  with_services(() => {
    (first_missed, row) = each(
      (13, "3 of 3 | 2026-05-12 | 2026-05-15 | 2026-05-16 | 3.3%"),
      (12, "2 of 3 | 2026-05-12 | 2026-05-16 | 2026-05-16 | 2.2%"),
    )
    walk = walk_north("B", 61.6)
    Peers.set_readings("B", walk[..first_missed - 1] + walk[14..])
    expect places_reached() == ["River | Beverly | {row}"]
  })
}

test "a collar reaches no place after lying still" with Peers = three_walkers([camp()]) {
  with_services(() => {
    Peers.set_readings("C", readings_from(in_2026("05-01 12:00"), 24, hours => {
      -2.8 + 0.2 * F64(min(hours / 24, 2) + max(hours / 24 - 6, 0))
    }))

    expect places_reached()
      == ["Camp | Beverly | 2 of 3 | 2026-05-10 | 2026-05-12 | 2026-05-14 | 6.5%"]
  })
}

test "nor does it by a jump or a ride, or outside the season" {
  with_services(() => {
    var wild = walk_north("A", 61.6)
    wild[5].coordinates = :at(69.0, -96.2)
    in_june = readings_from(in_2026("05-01 12:00"), 24, hours => 5.0 * F64(hours) / F64(31 * 24))
    Peers.set_readings("A", each(wild, fast_day(), in_june))
    Peers.places = [spot("North", 10, 69.0, -96.2)]
    expect places_reached().is_empty()
  })
}

test "without a policy, the report still has its places" with Peers = three_walkers([camp()]) {
  with_services(() => {
    Peers.policy.valid_until = "2027-01-01T00:00:00Z"
    expect run_command(may_with_places).exit_code == 4
    expect section("Places reached").contains("Camp | Beverly | 3 of 3 |")
    expect read_file("map.svg") is none
  })
}

test "each herd's table ends with the nearest spot" with Peers = three_walkers() {
  with_services(() => {
    (listed, first_week, season) = each<(Place, Str, Str)>(
      (camp(), "200 km S of Camp", "67 km N of Camp"),
      (calving(), "–", "–"),
    )
    Peers.places = [listed]
    expect run_command(may_with_places).exit_code == 0
    expect section("Herds").contains("<th>Nearest spot</th></tr>")
    expect section("Herds")
      .contains("Week of 2026-05-01 | 3 | 62.2°N 96.2°W | 22.2 | 22.2 N | {first_week}</td></tr>")
    expect section("Herds")
      .contains("Whole season | 3 | 64.6°N 96.2°W | 22.2 | 22.2 N | {season}</td></tr>")

    expect run_command(may).exit_code == 0
    expect not saved_report().contains("Nearest spot") and not section("Herds").contains("22.2 N |")
  })
}
