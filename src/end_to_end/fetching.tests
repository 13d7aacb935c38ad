// Tests what the services are asked, and what happens when they fail.
import server/scenarios { Behavior, Peers, run_command, set_peer, set_peer_behavior }
import ./command {
  counts_from, february, may, may_with_places, nothing_was_written, saved_report, with_services,
}
import ./fake_services { Place, Reading, Services, moment, steady_walk }
import ./studies {
  camp, february_pair, in_2026, readings_from, still_in_march, three_walkers, wears_c1,
}

with scenarios
with Peers = Services {}

// ## The register and the positions

test "nothing is written without both the register and the positions" with Peers = february_pair() {
  with_services(() => {
    set_peer(each("board", "collars"), each(:down, :stall, :status(401), :status(503)))
    run = run_command(february)
    expect run.exit_code == 3 and run.stderr.contains("caribou: can't get")
    expect nothing_was_written()
  })
}

test "the collar service learns one time, and old failed fixes aren't counted" {
  with_services(() => {
    Peers.entries = [
      wears_c1("Z", moment("2019-03-01T00:00:00Z"), moment("2020-03-01T00:00:00Z")),
      wears_c1("A", in_2026("03-01 00:00")),
    ]
    Peers.readings = still_in_march() + ["03-15 01:00", "04-28 01:00"].map(at => Reading {
      collar: "C1",
      time: in_2026(at),
      coordinates: :left_out,
    })

    expect run_command(may).exit_code == 0
    expect saved_report().contains("in or around the season: 1.")
    expect Peers.queries
      == [Map.of_pairs([("from", "2026-03-01T00:00:00.000Z"), ("to", "2026-06-08T00:00:00.000Z")])]
  })
}

test "no positions are asked for beyond now" {
  with_services(() => {
    expect run_command(february).exit_code == 0
    expect Peers.queries[0]["to"].starts_with("2027-03-01T09:00")
  })
}

test "nothing is written if a page of old positions can't be had"
    with Peers = Services { good_pages: 1 } {
  with_services(() => {
    Peers.entries = [wears_c1("A", in_2026("01-01 00:00"))]
    Peers.readings = readings_from(in_2026("01-01 00:00"), 2, hours => 0.001 * F64(hours))
    expect run_command(may).exit_code == 3
    expect nothing_was_written()
  })
}

test "a position that's sent again counts once, but a failed fix counts each time" {
  with_services(() => {
    failed = Reading { collar: "A", time: in_2026("05-10 13:00"), coordinates: :null }
    Peers.readings = steady_walk() + steady_walk() + List.filled(3, failed)
    expect counts_from(may) == ["31, 0, 0"]
    expect saved_report().contains("no usable coordinates, in or around the season: 3.")
  })
}

// ## The places

test "places are asked for only with --places, and before the policy" with Peers = three_walkers() {
  with_services(() => {
    (command, asked) = each<(Str, Str)>(
      (may, "fittings positions sharing-policy"),
      (may_with_places, "fittings positions places sharing-policy"),
    )
    expect run_command(command).exit_code == 0
    expect Peers.asked.join(" ") == asked
  })
}

test "nothing is written if the places can't be had" with Peers = three_walkers() {
  with_services(() => {
    response = each<scenarios.PeerResponse>(:status(404), :status(204), :stall, :drop)
    set_peer_behavior("board", Behavior { path: "/places", response })
    run = run_command(may_with_places)
    expect run.exit_code == 3 and run.stderr.contains("can't get the board's places")
    expect nothing_was_written()
    expect run_command(may).exit_code == 0
  })
}

test "nothing is written if a place breaks a rule" with Peers = three_walkers() {
  with_services(() => {
    (listed, reason) = each<(List<Place>, Str)>(
      ([camp(), camp()], "two places are named Camp"),
      ([Place { ..camp(), kind: "line" }], "the line Camp must have two or more points"),
      ([Place { ..camp(), extra: [("public", "true")] }], "isn't allowed here"),
    )
    Peers.places = listed
    run = run_command(may_with_places)
    expect run.exit_code == 3 and run.stderr.contains(reason)
    expect nothing_was_written()
  })
}
