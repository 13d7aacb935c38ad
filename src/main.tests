// These tests run the real main against fakes of both services. Each begins on 2027-03-01 at 09:00
// UTC.
import file_details
import json
import tasks
import time
import server/scenarios {
  CommandResult, FakeResponse, PeerRequest, Peers, peer_address, read_file, run_command, set_peer,
  Behavior, set_peer_behavior, wait, write_file,
}
import ./end_to_end/command {
  ahiak, beverly, counts_from, february, map_from, may, may_with_places, nothing_was_written,
  outputs, paces_from, rows_of, saved_map, saved_report, section, square_count, with_services,
}
import ./samples { policy_body }

with scenarios

// ## The fake services

// Collar C1 has been reused.
const register_body = `{"fittings": [`
  + `{"collar": "C1", "animal": "BV-0", "herd": "Beverly", "fitted": "2024-04-01", "removed": "2026-03-01"},`
  + `{"collar": "C1", "animal": "BV-1", "herd": "Beverly", "fitted": "2026-04-01"},`
  + `{"collar": "C2", "animal": "BV-2", "herd": "Beverly", "fitted": "2026-04-01"}]}`

// Both collars go north by 0.1° a day in February, from 64.05°N, except outside `walking_days`.
// Each has its own page.
fn positions_page(request: PeerRequest, walking_days: (Int, Int)) -> FakeResponse {
  is_second = request.query.get("cursor") == "page 2&more"
  readings = List.filled_by(28, day => {
    json.object()
      .put("collar", if is_second { "C2" } else { "C1" })
      .put("time", "2027-02-{(day + 1).zero_pad(2)}T12:00:00Z")
      .put("lat", 64.05 + 0.1 * F64(day.clamp(walking_days.0, walking_days.1)))
      .put("lon", -96.1)
      .finish()
  })

  page = json.object().raw_list("positions", readings)
  FakeResponse {
    body: if is_second { page.finish() } else { page.put("next", "page 2&more").finish() },
  }
}

shared type Services { policy: Text = policy_body, walking_days: (Int, Int) = (0, 28) }

Services is Peers {
  fn respond(edit self, request: PeerRequest) -> FakeResponse {
    // Each service gets its own token, and never the other's.
    expect request.header("authorization") == "Bearer {request.peer}-placeholder"
    match request.route {
      ["GET", "positions"] if request.peer == "collars" => positions_page(request, @walking_days)
      ["GET", "fittings"] if request.peer == "board" => FakeResponse { body: register_body }
      ["GET", "sharing-policy"] if request.peer == "board" => {
        expect request.header("cache-control") == "no-cache"
        FakeResponse { body: @policy }
      }
      else => FakeResponse { status: 404 }
    }
  }
}

with Peers = Services {}

// ## The report

test "the report has every page of positions, under the animals that wore the collars" {
  with_services(() => {
    expect run_command(february) == CommandResult {
      stdout: "Wrote the board's report.\nWrote the public map, with 2 squares.\n",
    }

    expect saved_report().contains("Whole season | 2 | 65.4°N 96.1°W | 11.1 | 11.1 N")
    expect saved_report()
      .contains("BV-1 | Beverly | C1 | 28 | 0 | 0 | 66.75°N 96.1°W on 2027-02-28")
    expect not saved_report().contains("BV-0")
  })
}

test "a stop at either edge of the season is found from the days beyond it" {
  with_services(() => {
    (walking_days, row) = each(((9, 28), "| 0 | 0 | 11 |"), ((0, 19), "| 10 | 0 | 1 |"))
    Peers.walking_days = walking_days
    expect run_command("--from 2027-02-10 --to 2027-02-20 {outputs}").exit_code == 0
    expect saved_report().contains("BV-1 | Beverly | C1 {row}")
  })
}

test "a stop is seen whether or not it's in the week before the season" {
  with_services(() => {
    Peers.walking_days = (9, 28)
    (first, row) = each(("2027-02-14", "| 0 | 0 | 15 |"), ("2027-02-15", "| 0 | 0 | 14 |"))
    expect run_command("--from {first} --to 2027-02-28 {outputs}").exit_code == 0
    expect saved_report().contains("BV-1 | Beverly | C1 {row}")
  })
}

test "nothing is written without both the register and the positions" {
  with_services(() => {
    set_peer(each("board", "collars"), each(:down, :stall, :status(401), :status(503)))
    run = run_command(february)
    expect run.exit_code == 3 and run.stderr.contains("caribou: can't get")
    expect nothing_was_written()
  })
}

test "a season that's backward or hasn't started is refused" {
  with_services(() => {
    dates = each("--from 2027-02-02 --to 2027-02-01", "--from 2027-03-02 --to 2027-04-01")
    expect run_command("{dates} {outputs}").exit_code == 2
  })
}

test "the longest season that dates allow works" {
  with_services(() => {
    expect run_command("--from 0000-01-01 --to 9999-12-31 {outputs}").exit_code == 0
  })
}

test "a missing setting is named" {
  scenarios.run(main, autostart: false, () => {
    run = run_command(february)
    expect run.exit_code == 2 and run.stderr.contains("BOARD_URL")
  })
}

// ## The public map

test "the map has only old and unprotected squares, and names nothing of the board's" {
  with_services(() => {
    expect run_command(february).exit_code == 0
    expect square_count() == 2
    expect saved_map().contains("2027-02-01 to 2027-02-14")
    for secret in ["BV-", "C1", "Beverly", "Crossing"] { expect not saved_map().contains(secret) }
    expect saved_report().contains("withholds 1 for protected ground")
  })
}

test "a change of policy applies to the very next run" {
  with_services(() => {
    expect run_command(february).exit_code == 0
    Peers.policy = policy_body.replace(`"min_animals": 2`, `"min_animals": 3`)
    expect run_command(february).exit_code == 0
    expect square_count() == 0
  })
}

test "the map is valid XML, whatever is in the policy's version" {
  with_services(() => {
    (escape, forbidden) = each((`\u000b`, "\u{b}"), (`\u0001`, "\u{1}"), (`\uffff`, "\u{ffff}"))
    Peers.policy = policy_body.replace("2026-A", "2026-A" + escape)
    expect run_command(february).exit_code == 0
    expect saved_map().contains("policy 2026-A") and not saved_map().contains(forbidden)
  })
}

test "a protected area is withheld wherever it comes in the policy's list" {
  with_services(() => {
    added = `{"name": "Lake", "south": 65.1, "west": -96.2, "north": 65.2, "east": -96.1}`
    Peers.policy =
      each(policy_body.replace("}]", "}, {added}]"), policy_body.replace(`[{`, "[{added}, \{"))
    expect run_command(february).exit_code == 0
    expect square_count() == 1
    expect saved_report().contains("withholds 2 for protected ground")
  })
}

test "a policy that expires while the board is answering isn't used" {
  with_services(() => {
    Peers.policy = policy_body.replace("2027-05-01T00:00:00Z", "2027-03-01T09:00:10Z")
    set_peer_behavior("board", Behavior { path: "/sharing-policy", delay: 20s })
    run = run_command(february)
    expect run.exit_code == 4 and run.stderr.contains("it expired at 2027-03-01T09:00:10")
    expect read_file("map.svg") is none
  })
}

test "without a policy, the board gets its report and the public gets no map" {
  with_services(() => {
    response = each<scenarios.PeerResponse>(
      :stall,
      :drop,
      :status(204),
      :status(304),
      :status(404),
      :status(500),
    )
    set_peer_behavior("board", Behavior { path: "/sharing-policy", response })
    run = run_command(february)
    expect run.exit_code == 4 and run.stderr.contains("no public map was written")
    expect read_file("map.svg") is none
    expect saved_report().contains("no current sharing policy") and saved_report().contains("BV-1")
  })
}

test "once the policy expires, an earlier map is left as it was" {
  with_services(() => {
    expect run_command(february).exit_code == 0
    earlier = saved_map()
    wait(24h * 61)
    run = run_command(february)
    expect run.exit_code == 4 and run.stderr.contains("it expired at 2027-05-01")
    expect saved_map() == earlier and saved_report().contains("it expired at 2027-05-01")
  })
}

test "the report can't be written in the map's place" {
  with_services(() => {
    run = run_command("--from 2027-02-01 --to 2027-02-28 --report out --map {each("out", "./out")}")
    expect run.exit_code == 2 and read_file("out") is none
  })
}

fn link(name: Str, target: Str) {
  file_details.make_symlink_below(io.Folder.open_to_edit("."), at: name, to: target)
}

test "the report can't get there through links either, even before there's a file" {
  with_services(() => {
    links = each<List<(Str, Str)>>(
      [("report.html", "map.svg")],
      [("map.svg", "report.html")],
      [("report.html", "out"), ("map.svg", "out")],
      [("map.svg", "next"), ("next", "report.html")],
    )
    for (name, target) in links { link(name, target) }
    Peers.policy = each(policy_body, "")
    expect run_command(february).exit_code == 2
    expect io.stat("map.svg") is none and io.stat("report.html") is none
  })
}

test "links to two new files work" {
  with_services(() => {
    link("report.html", "private")
    link("map.svg", "public")
    expect run_command(february).exit_code == 0
    expect read_file("public") is some(map) and map.starts_with("<svg")
    expect read_file("private") is some(page) and page.contains("BV-1")
  })
}

test "a map that can't be saved is reported" {
  with_services(() => {
    run = run_command(february.replace("map.svg", "missing/map.svg"))
    expect run.exit_code == 5 and run.stderr.contains("can't save the public map")
  })
}

test "whatever fails, the map is the old one or the whole new one" {
  with_services(() => {
    expect run_command(february).exit_code == 0
    whole = saved_map()
    write_file("map.svg", "old")
    run = simulate(() => run_command(february))
    expect saved_map() == whole or (saved_map() == "old" and run.exit_code != 0)
  })
}

test "two runs at once leave a whole map" {
  with_services(() => {
    expect run_command(february).exit_code == 0
    whole = saved_map()
    write_file("map.svg", "old")
    runs = simulate(only: [], () => tasks.map_index(2, _ => run_command(february)))
    expect runs.all(run => run.exit_code == 0) and saved_map() == whole
  })
}

// ## Carried collars

data Reading { time: Moment, lat: F64? }

// Serves collar C1 at 96.2°W, in pages, and only for the times that are asked for.
shared type OneCollar {
  entries: List<Text> = [],
  readings: List<Reading> = [],
  good_pages: Int? = none,  // how many it sends before it fails
  queries: List<Map<Text, Text>> = [],
}

fn moment(text: Str) -> Moment { time.parse(text) else panic("that's a time") }

fn in_2026(day_and_minute: Str) -> Moment { moment("2026-{day_and_minute.replace(" ", "T")}:00Z") }

fn OneCollar.page(self, query: Map<Text, Text>) -> FakeResponse {
  (from, to) = (moment(query.get("cursor") else query["from"]), moment(query["to"]))
  left = @readings.filter(reading => from <= reading.time < to).sorted_by(reading => reading.time)
  positions = left.first_items(500).map(reading => {
    fields = json.object().put("collar", "C1").put("time", "{reading.time}")
    if reading.lat is some(lat) {
      fields.put("lat", lat).put("lon", -96.2).finish()
    } else {
      fields.finish()
    }
  })

  page = json.object().raw_list("positions", positions)
  FakeResponse {
    body: if left.get(500) is some(next) {
      page.put("next", "{next.time}").finish()
    } else {
      page.finish()
    },
  }
}

OneCollar is Peers {
  fn respond(edit self, request: PeerRequest) -> FakeResponse {
    match request.route {
      ["GET", "positions"] => {
        @queries.push(request.query)
        if @good_pages is some(count) and @queries.size > count {
          return FakeResponse { status: 500 }
        }

        @page(request.query)
      }
      ["GET", "fittings"] => FakeResponse {
        body: json.object().raw_list("fittings", @entries).finish(),
      }
      else => FakeResponse { body: policy_body.replace(`"min_animals": 2`, `"min_animals": 1`) }
    }
  }
}

fn entry(animal: Str, fitted: Moment, removed: Moment? = none) -> Text {
  fields = json.object()
    .put("collar", "C1")
    .put("animal", animal)
    .put("herd", "Beverly")
    .put("fitted", "{fitted}")
  if removed is some(end) { fields.put("removed", "{end}").finish() } else { fields.finish() }
}

// A reading every `step` hours until July 2026. `north` takes the hours since `start`, and gives
// the degrees north of 64°N.
fn readings_from(start: Moment, step: Int, north: fn(Int) -> F64) -> List<Reading> {
  hours = (in_2026("07-01 00:00") - start).seconds() / 3600
  List.filled_by(hours.ceil_div(step), at => {
    Reading { time: start + 1h * (at * step), lat: 64.0 + north(at * step) }
  })
}

// It lies still from March 1, and is carried north from April 10.
fn still_in_march() -> List<Reading> {
  readings_from(in_2026("03-01 00:00"), 8, hours => 0.001 * F64(max(hours - 40 * 24, 0)))
}

test "a collar that lay still in March doesn't count in May" with Peers = OneCollar {} {
  with_services(() => {
    Peers.entries = [entry("A", in_2026("03-01 00:00"))]
    Peers.readings = still_in_march()
    expect run_command(may).exit_code == 0
    expect section("Animals").contains("A | Beverly | C1 | 0 | 0 | 93 |")
    expect section("Collars lying still").contains("A | C1 | 2026-03-01 00:00 | 64°N 96.2°W |")
    expect square_count() == 0
  })
}

test "a stop costs the collar's next fitting nothing" with Peers = OneCollar {} {
  with_services(() => {
    (next, refitted) = (each("A", "B"), in_2026("04-10 00:00"))
    Peers.entries = [entry("A", in_2026("03-01 00:00"), refitted), entry(next, refitted)]
    Peers.readings = still_in_march()
    expect run_command(may).exit_code == 0
    expect section("Animals").contains("{next} | Beverly | C1 | 93 | 0 | 0 |")
    expect section("Collars lying still").contains("None.")
  })
}

test "the collar service learns one time, and old failed fixes aren't counted"
    with Peers = OneCollar {} {
  with_services(() => {
    Peers.entries = [
      entry("Z", moment("2019-03-01T00:00:00Z"), moment("2020-03-01T00:00:00Z")),
      entry("A", in_2026("03-01 00:00")),
    ]
    Peers.readings = still_in_march()
      + ["03-15 01:00", "04-28 01:00"].map(at => Reading { time: in_2026(at), lat: none })
    expect run_command(may).exit_code == 0
    expect saved_report().contains("in or around the season: 1.")
    expect Peers.queries
      == [Map.of_pairs([("from", "2026-03-01T00:00:00.000Z"), ("to", "2026-06-08T00:00:00.000Z")])]
  })
}

test "no positions are asked for beyond now" with Peers = OneCollar {} {
  with_services(() => {
    expect run_command(february).exit_code == 0
    expect Peers.queries[0]["to"].starts_with("2027-03-01T09:00")
  })
}

test "nothing is written if a page of old positions can't be had"
    with Peers = OneCollar { good_pages: 1 } {
  with_services(() => {
    Peers.entries = [entry("A", in_2026("01-01 00:00"))]
    Peers.readings = readings_from(in_2026("01-01 00:00"), 2, hours => 0.001 * F64(hours))
    expect run_command(may).exit_code == 3
    expect nothing_was_written()
  })
}

type DaysAgo = Int where 3 <= it <= 900
type WalkingDays = Int where 0 <= it <= 30

test "a stop of any age is listed, and nothing since counts" (
  days_ago: DaysAgo,
  walking_days: WalkingDays,
) with Peers = OneCollar {} {
  with_services(() => {
    stopped = in_2026("05-01 00:00") - 24h * days_ago
    fitted = stopped - 24h * walking_days
    Peers.entries = [entry("A", fitted)]
    Peers.readings = readings_from(fitted, 24, hours => {
      since_stop = hours - 24 * walking_days
      0.0001 * F64(min(since_stop, 0) + max(since_stop - 72, 0))
    })

    expect run_command(may).exit_code == 0
    expect section("Animals").contains("A | Beverly | C1 | 0 | 0 | 31 |")
    expect section("Collars lying still").contains("{time.date(stopped)} 00:00 | 64°N 96.2°W |")
    expect square_count() == 0
  })
}

// Hourly from May 1. Each pace is in degrees north an hour, and `during` is for the 24 hours from
// May 10 at 12:00.
fn fast_day(before: F64 = 0.004, during: F64 = 0.17, after: F64 = 0.004) -> List<Reading> {
  readings_from(in_2026("05-01 00:00"), 1, hours => {
    before * F64(min(hours, 228))
      + during * F64((hours - 228).clamp(0, 24))
      + after * F64(max(hours - 252, 0))
  })
}

fn fitted_in_may(take readings: List<Reading>) -> OneCollar {
  OneCollar { entries: [entry("A", in_2026("05-01 00:00"))], readings }
}

const ride_on_may_10 = "<td>A | C1 | 2026-05-10 12:00 | 64.912°N 96.2°W</td>"

test "a long ride isn't travel, and nor is what follows it" with Peers = fitted_in_may(fast_day()) {
  with_services(() => {
    expect run_command(may).exit_code == 0
    expect section("Animals")
      .contains("C1 | 229 | 515 | 0 | 64.912°N 96.2°W on 2026-05-10 12:00 | 10.7 |")
    expect section("Collars carried").contains(ride_on_may_10)

    // It walked through two squares, and one is protected.
    expect square_count() == 1
    expect saved_report().contains("withholds 1 for protected ground")
  })
}

test "what a stop sets aside after a ride stays under that heading"
    with Peers = fitted_in_may(fast_day(after: 0.0)) {
  with_services(() => {
    expect run_command(may).exit_code == 0
    expect section("Animals")
      .contains("C1 | 229 | 23 | 492 | 64.912°N 96.2°W on 2026-05-10 12:00 | 10.7 |")
    expect section("Collars lying still").contains("A | C1 | 2026-05-11 12:00 |")
    expect section("Collars carried").contains(ride_on_may_10)
  })
}

test "a day of 133 km isn't a ride" with Peers = fitted_in_may(fast_day(during: 0.05)) {
  with_services(() => {
    expect run_command(may).exit_code == 0
    expect section("Animals").contains("C1 | 744 | 0 | 0 |")
    expect section("Collars carried").contains("<p>None.</p>")
  })
}

test "a collar that lay still before its ride is only still"
    with Peers = fitted_in_may(fast_day(before: 0.0)) {
  with_services(() => {
    expect run_command(may).exit_code == 0
    expect section("Animals").contains("C1 | 0 | 0 | 744 |")
    expect section("Collars carried").contains("<p>None.</p>")
    expect section("Collars lying still").contains("A | C1 | 2026-05-01 00:00 |")
  })
}

test "a ride in May sets aside all of June" with Peers = fitted_in_may(fast_day()) {
  with_services(() => {
    expect run_command("--from 2026-06-01 --to 2026-06-30 {outputs}").exit_code == 0
    expect section("Animals").contains("C1 | 0 | 720 | 0 |")
    expect section("Collars carried").contains(ride_on_may_10)
    expect square_count() == 0
  })
}

test "an animal that the board restores after a ride has all its positions since"
    with Peers = OneCollar {} {
  with_services(() => {
    restored = in_2026("05-11 12:00")
    Peers.entries = [entry("A", in_2026("05-01 00:00"), restored), entry("A", restored)]
    Peers.readings = fast_day(after: each(0.004, -0.004))
    (last, count) = each(("05-31", 492), ("05-12", 36))
    expect run_command("--from 2026-05-01 --to 2026-{last} {outputs}").exit_code == 0
    expect section("Animals").contains("C1 | {count} | 0 | 0 |")

    // The board has accepted that the old entry loses these 70 hours.
    expect section("Animals").contains("C1 | 159 | 93 | 0 |")
    expect section("Collars carried").contains(ride_on_may_10)
  })
}
