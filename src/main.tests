// These tests run the real main against fakes of both services. Each begins on 2027-03-01 at 09:00
// UTC.
import file_details
import json
import tasks
import server/scenarios {
  CommandResult, FakeResponse, PeerRequest, Peers, peer_address, read_file, run_command, set_peer,
  Behavior, set_peer_behavior, wait, write_file,
}
import ./end_to_end/command {
  ahiak, beverly, counts_from, february, map_from, may, may_with_places, nothing_was_written,
  outputs, paces_from, rows_of, saved_map, saved_report, section, square_count, with_services,
}
import ./samples { policy_body }

with scenarios

// ## The fake services

// Collar C1 has been reused.
const register_body = `{"fittings": [`
  + `{"collar": "C1", "animal": "BV-0", "herd": "Beverly", "fitted": "2024-04-01", "removed": "2026-03-01"},`
  + `{"collar": "C1", "animal": "BV-1", "herd": "Beverly", "fitted": "2026-04-01"},`
  + `{"collar": "C2", "animal": "BV-2", "herd": "Beverly", "fitted": "2026-04-01"}]}`

// Both collars go north by 0.1° a day in February, from 64.05°N, except outside `walking_days`.
// Each has its own page.
fn positions_page(request: PeerRequest, walking_days: (Int, Int)) -> FakeResponse {
  is_second = request.query.get("cursor") == "page 2&more"
  readings = List.filled_by(28, day => {
    json.object()
      .put("collar", if is_second { "C2" } else { "C1" })
      .put("time", "2027-02-{(day + 1).zero_pad(2)}T12:00:00Z")
      .put("lat", 64.05 + 0.1 * F64(day.clamp(walking_days.0, walking_days.1)))
      .put("lon", -96.1)
      .finish()
  })

  page = json.object().raw_list("positions", readings)
  FakeResponse {
    body: if is_second { page.finish() } else { page.put("next", "page 2&more").finish() },
  }
}

shared type Services { policy: Text = policy_body, walking_days: (Int, Int) = (0, 28) }

Services is Peers {
  fn respond(edit self, request: PeerRequest) -> FakeResponse {
    // Each service gets its own token, and never the other's.
    expect request.header("authorization") == "Bearer {request.peer}-placeholder"
    match request.route {
      ["GET", "positions"] if request.peer == "collars" => positions_page(request, @walking_days)
      ["GET", "fittings"] if request.peer == "board" => FakeResponse { body: register_body }
      ["GET", "sharing-policy"] if request.peer == "board" => {
        expect request.header("cache-control") == "no-cache"
        FakeResponse { body: @policy }
      }
      else => FakeResponse { status: 404 }
    }
  }
}

with Peers = Services {}

// ## The report

test "the report has every page of positions, under the animals that wore the collars" {
  with_services(() => {
    expect run_command(february) == CommandResult {
      stdout: "Wrote the board's report.\nWrote the public map, with 2 squares.\n",
    }

    expect saved_report().contains("Whole season | 2 | 65.4°N 96.1°W | 11.1 | 11.1 N")
    expect saved_report()
      .contains("BV-1 | Beverly | C1 | 28 | 0 | 0 | 66.75°N 96.1°W on 2027-02-28")
    expect not saved_report().contains("BV-0")
  })
}

test "a stop at either edge of the season is found from the days beyond it" {
  with_services(() => {
    (walking_days, row) = each(((9, 28), "| 0 | 0 | 11 |"), ((0, 19), "| 10 | 0 | 1 |"))
    Peers.walking_days = walking_days
    expect run_command("--from 2027-02-10 --to 2027-02-20 {outputs}").exit_code == 0
    expect saved_report().contains("BV-1 | Beverly | C1 {row}")
  })
}

test "a stop is seen whether or not it's in the week before the season" {
  with_services(() => {
    Peers.walking_days = (9, 28)
    (first, row) = each(("2027-02-14", "| 0 | 0 | 15 |"), ("2027-02-15", "| 0 | 0 | 14 |"))
    expect run_command("--from {first} --to 2027-02-28 {outputs}").exit_code == 0
    expect saved_report().contains("BV-1 | Beverly | C1 {row}")
  })
}

test "nothing is written without both the register and the positions" {
  with_services(() => {
    set_peer(each("board", "collars"), each(:down, :stall, :status(401), :status(503)))
    run = run_command(february)
    expect run.exit_code == 3 and run.stderr.contains("caribou: can't get")
    expect nothing_was_written()
  })
}

test "a season that's backward or hasn't started is refused" {
  with_services(() => {
    dates = each("--from 2027-02-02 --to 2027-02-01", "--from 2027-03-02 --to 2027-04-01")
    expect run_command("{dates} {outputs}").exit_code == 2
  })
}

test "the longest season that dates allow works" {
  with_services(() => {
    expect run_command("--from 0000-01-01 --to 9999-12-31 {outputs}").exit_code == 0
  })
}

test "a missing setting is named" {
  scenarios.run(main, autostart: false, () => {
    run = run_command(february)
    expect run.exit_code == 2 and run.stderr.contains("BOARD_URL")
  })
}

// ## The public map

test "the map has only old and unprotected squares, and names nothing of the board's" {
  with_services(() => {
    expect run_command(february).exit_code == 0
    expect square_count() == 2
    expect saved_map().contains("2027-02-01 to 2027-02-14")
    for secret in ["BV-", "C1", "Beverly", "Crossing"] { expect not saved_map().contains(secret) }
    expect saved_report().contains("withholds 1 for protected ground")
  })
}

test "a change of policy applies to the very next run" {
  with_services(() => {
    expect run_command(february).exit_code == 0
    Peers.policy = policy_body.replace(`"min_animals": 2`, `"min_animals": 3`)
    expect run_command(february).exit_code == 0
    expect square_count() == 0
  })
}

test "the map is valid XML, whatever is in the policy's version" {
  with_services(() => {
    (escape, forbidden) = each((`\u000b`, "\u{b}"), (`\u0001`, "\u{1}"), (`\uffff`, "\u{ffff}"))
    Peers.policy = policy_body.replace("2026-A", "2026-A" + escape)
    expect run_command(february).exit_code == 0
    expect saved_map().contains("policy 2026-A") and not saved_map().contains(forbidden)
  })
}

test "a protected area is withheld wherever it comes in the policy's list" {
  with_services(() => {
    added = `{"name": "Lake", "south": 65.1, "west": -96.2, "north": 65.2, "east": -96.1}`
    Peers.policy =
      each(policy_body.replace("}]", "}, {added}]"), policy_body.replace(`[{`, "[{added}, \{"))
    expect run_command(february).exit_code == 0
    expect square_count() == 1
    expect saved_report().contains("withholds 2 for protected ground")
  })
}

test "a policy that expires while the board is answering isn't used" {
  with_services(() => {
    Peers.policy = policy_body.replace("2027-05-01T00:00:00Z", "2027-03-01T09:00:10Z")
    set_peer_behavior("board", Behavior { path: "/sharing-policy", delay: 20s })
    run = run_command(february)
    expect run.exit_code == 4 and run.stderr.contains("it expired at 2027-03-01T09:00:10")
    expect read_file("map.svg") is none
  })
}

test "without a policy, the board gets its report and the public gets no map" {
  with_services(() => {
    response = each<scenarios.PeerResponse>(
      :stall,
      :drop,
      :status(204),
      :status(304),
      :status(404),
      :status(500),
    )
    set_peer_behavior("board", Behavior { path: "/sharing-policy", response })
    run = run_command(february)
    expect run.exit_code == 4 and run.stderr.contains("no public map was written")
    expect read_file("map.svg") is none
    expect saved_report().contains("no current sharing policy") and saved_report().contains("BV-1")
  })
}

test "once the policy expires, an earlier map is left as it was" {
  with_services(() => {
    expect run_command(february).exit_code == 0
    earlier = saved_map()
    wait(24h * 61)
    run = run_command(february)
    expect run.exit_code == 4 and run.stderr.contains("it expired at 2027-05-01")
    expect saved_map() == earlier and saved_report().contains("it expired at 2027-05-01")
  })
}

test "the report can't be written in the map's place" {
  with_services(() => {
    run = run_command("--from 2027-02-01 --to 2027-02-28 --report out --map {each("out", "./out")}")
    expect run.exit_code == 2 and read_file("out") is none
  })
}

fn link(name: Str, target: Str) {
  file_details.make_symlink_below(io.Folder.open_to_edit("."), at: name, to: target)
}

test "the report can't get there through links either, even before there's a file" {
  with_services(() => {
    links = each<List<(Str, Str)>>(
      [("report.html", "map.svg")],
      [("map.svg", "report.html")],
      [("report.html", "out"), ("map.svg", "out")],
      [("map.svg", "next"), ("next", "report.html")],
    )
    for (name, target) in links { link(name, target) }
    Peers.policy = each(policy_body, "")
    expect run_command(february).exit_code == 2
    expect io.stat("map.svg") is none and io.stat("report.html") is none
  })
}

test "links to two new files work" {
  with_services(() => {
    link("report.html", "private")
    link("map.svg", "public")
    expect run_command(february).exit_code == 0
    expect read_file("public") is some(map) and map.starts_with("<svg")
    expect read_file("private") is some(page) and page.contains("BV-1")
  })
}

test "a map that can't be saved is reported" {
  with_services(() => {
    run = run_command(february.replace("map.svg", "missing/map.svg"))
    expect run.exit_code == 5 and run.stderr.contains("can't save the public map")
  })
}

test "whatever fails, the map is the old one or the whole new one" {
  with_services(() => {
    expect run_command(february).exit_code == 0
    whole = saved_map()
    write_file("map.svg", "old")
    run = simulate(() => run_command(february))
    expect saved_map() == whole or (saved_map() == "old" and run.exit_code != 0)
  })
}

test "two runs at once leave a whole map" {
  with_services(() => {
    expect run_command(february).exit_code == 0
    whole = saved_map()
    write_file("map.svg", "old")
    runs = simulate(only: [], () => tasks.map_index(2, _ => run_command(february)))
    expect runs.all(run => run.exit_code == 0) and saved_map() == whole
  })
}
