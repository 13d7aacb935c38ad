// Tests what the services are asked, and what happens when they fail.
import server/scenarios { Behavior, Peers, run_command, set_peer_behavior }
import ./command { may, may_with_places, nothing_was_written, with_services }
import ./fake_services { Place, Services }
import ./studies { camp, three_walkers }

with scenarios
with Peers = Services {}

// ## The places

test "places are asked for only with --places, and before the policy" with Peers = three_walkers() {
  with_services(() => {
    (command, asked) = each<(Str, Str)>(
      (may, "fittings positions sharing-policy"),
      (may_with_places, "fittings positions places sharing-policy"),
    )
    expect run_command(command).exit_code == 0
    expect Peers.asked.join(" ") == asked
  })
}

test "nothing is written if the places can't be had" with Peers = three_walkers() {
  with_services(() => {
    response = each<scenarios.PeerResponse>(:status(404), :status(204), :stall, :drop)
    set_peer_behavior("board", Behavior { path: "/places", response })
    run = run_command(may_with_places)
    expect run.exit_code == 3 and run.stderr.contains("can't get the board's places")
    expect nothing_was_written()
    expect run_command(may).exit_code == 0
  })
}

test "nothing is written if a place breaks a rule" with Peers = three_walkers() {
  with_services(() => {
    (listed, reason) = each<(List<Place>, Str)>(
      ([camp(), camp()], "two places are named Camp"),
      ([Place { ..camp(), kind: "line" }], "the line Camp must have two or more points"),
      ([Place { ..camp(), extra: [("public", "true")] }], "isn't allowed here"),
    )
    Peers.places = listed
    run = run_command(may_with_places)
    expect run.exit_code == 3 and run.stderr.contains(reason)
    expect nothing_was_written()
  })
}
