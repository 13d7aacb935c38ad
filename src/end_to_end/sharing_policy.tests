// Tests that the public map follows the sharing policy.
import server/scenarios { Behavior, Peers, read_file, run_command, set_peer_behavior, wait }
import ../read_back { all_of, legend_on }
import ./command { february, map_from, may, saved_map, saved_report, square_count, with_services }
import ./fake_services { ProtectedArea, Services }
import ./studies { february_pair }

with scenarios
with Peers = february_pair()

// ## What the policy allows

test "the map has only old and unprotected squares, and names nothing of the board's" {
  with_services(() => {
    expect run_command(february).exit_code == 0
    expect square_count() == 2
    expect saved_map().contains("2027-02-01 to 2027-02-14")
    for secret in ["BV-", "C1", "Beverly", "Crossing"] { expect not saved_map().contains(secret) }
    expect saved_report().contains("withholds 1 for protected ground")
  })
}

test "a change of policy applies to the very next run" {
  with_services(() => {
    expect run_command(february).exit_code == 0
    Peers.policy.min_animals = 3
    expect run_command(february).exit_code == 0
    expect square_count() == 0
  })
}

test "the map is valid XML, whatever is in the policy's version" {
  with_services(() => {
    forbidden = each("\u{b}", "\u{1}", "\u{ffff}")
    Peers.policy.version = "2026-A{forbidden}"
    expect run_command(february).exit_code == 0
    expect saved_map().contains("policy 2026-A") and not saved_map().contains(forbidden)
  })
}

test "a protected area is withheld wherever it comes in the policy's list" {
  with_services(() => {
    added = ProtectedArea { name: "Lake", south: 65.1, west: -96.2, north: 65.2, east: -96.1 }
    Peers.policy.protected_areas.insert(each(0, 1), added)
    expect run_command(february).exit_code == 0
    expect square_count() == 1
    expect saved_report().contains("withholds 2 for protected ground")
  })
}

test "a policy of presence gives one color and one line of legend" with Peers = Services {} {
  with_services(() => {
    Peers.policy.detail = "presence"
    map = map_from(may)
    expect all_of(map, "square", "fill") == List.filled(7, "#3d8a8f")
    expect legend_on(map) == ["Caribou were here"]
  })
}

// ## No current policy

test "a policy that expires while the board is answering isn't used" {
  with_services(() => {
    Peers.policy.valid_until = "2027-03-01T09:00:10Z"
    set_peer_behavior("board", Behavior { path: "/sharing-policy", delay: 20s })
    run = run_command(february)
    expect run.exit_code == 4 and run.stderr.contains("it expired at 2027-03-01T09:00:10")
    expect read_file("map.svg") is none
  })
}

test "without a policy, the board gets its report and the public gets no map" {
  with_services(() => {
    response = each<scenarios.PeerResponse>(
      :stall,
      :drop,
      :status(204),
      :status(304),
      :status(404),
      :status(500),
    )
    set_peer_behavior("board", Behavior { path: "/sharing-policy", response })
    run = run_command(february)
    expect run.exit_code == 4 and run.stderr.contains("no public map was written")
    expect read_file("map.svg") is none
    expect saved_report().contains("no current sharing policy") and saved_report().contains("BV-1")
  })
}

test "once the policy expires, an earlier map is left as it was" {
  with_services(() => {
    expect run_command(february).exit_code == 0
    earlier = saved_map()
    wait(24h * 61)
    run = run_command(february)
    expect run.exit_code == 4 and run.stderr.contains("it expired at 2027-05-01")
    expect saved_map() == earlier and saved_report().contains("it expired at 2027-05-01")
  })
}
