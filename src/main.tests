// These tests run the real main against fakes of both services. Each begins on 2027-03-01 at 09:00
// UTC.
import file_details
import json
import tasks
import time
import server/scenarios {
  CommandResult, FakeResponse, PeerRequest, Peers, peer_address, read_file, run_command, set_peer,
  Behavior, set_peer_behavior, wait, write_file,
}
import ./end_to_end/command {
  ahiak, beverly, counts_from, february, map_from, may, may_with_places, nothing_was_written,
  outputs, paces_from, rows_of, saved_map, saved_report, section, square_count, with_services,
}
import ./samples { policy_body }

with scenarios

// ## The fake services

// Collar C1 has been reused.
const register_body = `{"fittings": [`
  + `{"collar": "C1", "animal": "BV-0", "herd": "Beverly", "fitted": "2024-04-01", "removed": "2026-03-01"},`
  + `{"collar": "C1", "animal": "BV-1", "herd": "Beverly", "fitted": "2026-04-01"},`
  + `{"collar": "C2", "animal": "BV-2", "herd": "Beverly", "fitted": "2026-04-01"}]}`

// Both collars go north by 0.1° a day in February, from 64.05°N, except outside `walking_days`.
// Each has its own page.
fn positions_page(request: PeerRequest, walking_days: (Int, Int)) -> FakeResponse {
  is_second = request.query.get("cursor") == "page 2&more"
  readings = List.filled_by(28, day => {
    json.object()
      .put("collar", if is_second { "C2" } else { "C1" })
      .put("time", "2027-02-{(day + 1).zero_pad(2)}T12:00:00Z")
      .put("lat", 64.05 + 0.1 * F64(day.clamp(walking_days.0, walking_days.1)))
      .put("lon", -96.1)
      .finish()
  })

  page = json.object().raw_list("positions", readings)
  FakeResponse {
    body: if is_second { page.finish() } else { page.put("next", "page 2&more").finish() },
  }
}

shared type Services { policy: Text = policy_body, walking_days: (Int, Int) = (0, 28) }

Services is Peers {
  fn respond(edit self, request: PeerRequest) -> FakeResponse {
    // Each service gets its own token, and never the other's.
    expect request.header("authorization") == "Bearer {request.peer}-placeholder"
    match request.route {
      ["GET", "positions"] if request.peer == "collars" => positions_page(request, @walking_days)
      ["GET", "fittings"] if request.peer == "board" => FakeResponse { body: register_body }
      ["GET", "sharing-policy"] if request.peer == "board" => {
        expect request.header("cache-control") == "no-cache"
        FakeResponse { body: @policy }
      }
      else => FakeResponse { status: 404 }
    }
  }
}

with Peers = Services {}

// ## The report

test "the report has every page of positions, under the animals that wore the collars" {
  with_services(() => {
    expect run_command(february) == CommandResult {
      stdout: "Wrote the board's report.\nWrote the public map, with 2 squares.\n",
    }

    expect saved_report().contains("Whole season | 2 | 65.4°N 96.1°W | 11.1 | 11.1 N")
    expect saved_report()
      .contains("BV-1 | Beverly | C1 | 28 | 0 | 0 | 66.75°N 96.1°W on 2027-02-28")
    expect not saved_report().contains("BV-0")
  })
}

test "a stop at either edge of the season is found from the days beyond it" {
  with_services(() => {
    (walking_days, row) = each(((9, 28), "| 0 | 0 | 11 |"), ((0, 19), "| 10 | 0 | 1 |"))
    Peers.walking_days = walking_days
    expect run_command("--from 2027-02-10 --to 2027-02-20 {outputs}").exit_code == 0
    expect saved_report().contains("BV-1 | Beverly | C1 {row}")
  })
}

test "a stop is seen whether or not it's in the week before the season" {
  with_services(() => {
    Peers.walking_days = (9, 28)
    (first, row) = each(("2027-02-14", "| 0 | 0 | 15 |"), ("2027-02-15", "| 0 | 0 | 14 |"))
    expect run_command("--from {first} --to 2027-02-28 {outputs}").exit_code == 0
    expect saved_report().contains("BV-1 | Beverly | C1 {row}")
  })
}

test "nothing is written without both the register and the positions" {
  with_services(() => {
    set_peer(each("board", "collars"), each(:down, :stall, :status(401), :status(503)))
    run = run_command(february)
    expect run.exit_code == 3 and run.stderr.contains("caribou: can't get")
    expect nothing_was_written()
  })
}

test "a season that's backward or hasn't started is refused" {
  with_services(() => {
    dates = each("--from 2027-02-02 --to 2027-02-01", "--from 2027-03-02 --to 2027-04-01")
    expect run_command("{dates} {outputs}").exit_code == 2
  })
}

test "the longest season that dates allow works" {
  with_services(() => {
    expect run_command("--from 0000-01-01 --to 9999-12-31 {outputs}").exit_code == 0
  })
}

test "a missing setting is named" {
  scenarios.run(main, autostart: false, () => {
    run = run_command(february)
    expect run.exit_code == 2 and run.stderr.contains("BOARD_URL")
  })
}

// ## The public map

test "the map has only old and unprotected squares, and names nothing of the board's" {
  with_services(() => {
    expect run_command(february).exit_code == 0
    expect square_count() == 2
    expect saved_map().contains("2027-02-01 to 2027-02-14")
    for secret in ["BV-", "C1", "Beverly", "Crossing"] { expect not saved_map().contains(secret) }
    expect saved_report().contains("withholds 1 for protected ground")
  })
}

test "a change of policy applies to the very next run" {
  with_services(() => {
    expect run_command(february).exit_code == 0
    Peers.policy = policy_body.replace(`"min_animals": 2`, `"min_animals": 3`)
    expect run_command(february).exit_code == 0
    expect square_count() == 0
  })
}

test "the map is valid XML, whatever is in the policy's version" {
  with_services(() => {
    (escape, forbidden) = each((`\u000b`, "\u{b}"), (`\u0001`, "\u{1}"), (`\uffff`, "\u{ffff}"))
    Peers.policy = policy_body.replace("2026-A", "2026-A" + escape)
    expect run_command(february).exit_code == 0
    expect saved_map().contains("policy 2026-A") and not saved_map().contains(forbidden)
  })
}

test "a protected area is withheld wherever it comes in the policy's list" {
  with_services(() => {
    added = `{"name": "Lake", "south": 65.1, "west": -96.2, "north": 65.2, "east": -96.1}`
    Peers.policy =
      each(policy_body.replace("}]", "}, {added}]"), policy_body.replace(`[{`, "[{added}, \{"))
    expect run_command(february).exit_code == 0
    expect square_count() == 1
    expect saved_report().contains("withholds 2 for protected ground")
  })
}

test "a policy that expires while the board is answering isn't used" {
  with_services(() => {
    Peers.policy = policy_body.replace("2027-05-01T00:00:00Z", "2027-03-01T09:00:10Z")
    set_peer_behavior("board", Behavior { path: "/sharing-policy", delay: 20s })
    run = run_command(february)
    expect run.exit_code == 4 and run.stderr.contains("it expired at 2027-03-01T09:00:10")
    expect read_file("map.svg") is none
  })
}

test "without a policy, the board gets its report and the public gets no map" {
  with_services(() => {
    response = each<scenarios.PeerResponse>(
      :stall,
      :drop,
      :status(204),
      :status(304),
      :status(404),
      :status(500),
    )
    set_peer_behavior("board", Behavior { path: "/sharing-policy", response })
    run = run_command(february)
    expect run.exit_code == 4 and run.stderr.contains("no public map was written")
    expect read_file("map.svg") is none
    expect saved_report().contains("no current sharing policy") and saved_report().contains("BV-1")
  })
}

test "once the policy expires, an earlier map is left as it was" {
  with_services(() => {
    expect run_command(february).exit_code == 0
    earlier = saved_map()
    wait(24h * 61)
    run = run_command(february)
    expect run.exit_code == 4 and run.stderr.contains("it expired at 2027-05-01")
    expect saved_map() == earlier and saved_report().contains("it expired at 2027-05-01")
  })
}

test "the report can't be written in the map's place" {
  with_services(() => {
    run = run_command("--from 2027-02-01 --to 2027-02-28 --report out --map {each("out", "./out")}")
    expect run.exit_code == 2 and read_file("out") is none
  })
}

fn link(name: Str, target: Str) {
  file_details.make_symlink_below(io.Folder.open_to_edit("."), at: name, to: target)
}

test "the report can't get there through links either, even before there's a file" {
  with_services(() => {
    links = each<List<(Str, Str)>>(
      [("report.html", "map.svg")],
      [("map.svg", "report.html")],
      [("report.html", "out"), ("map.svg", "out")],
      [("map.svg", "next"), ("next", "report.html")],
    )
    for (name, target) in links { link(name, target) }
    Peers.policy = each(policy_body, "")
    expect run_command(february).exit_code == 2
    expect io.stat("map.svg") is none and io.stat("report.html") is none
  })
}

test "links to two new files work" {
  with_services(() => {
    link("report.html", "private")
    link("map.svg", "public")
    expect run_command(february).exit_code == 0
    expect read_file("public") is some(map) and map.starts_with("<svg")
    expect read_file("private") is some(page) and page.contains("BV-1")
  })
}

test "a map that can't be saved is reported" {
  with_services(() => {
    run = run_command(february.replace("map.svg", "missing/map.svg"))
    expect run.exit_code == 5 and run.stderr.contains("can't save the public map")
  })
}

test "whatever fails, the map is the old one or the whole new one" {
  with_services(() => {
    expect run_command(february).exit_code == 0
    whole = saved_map()
    write_file("map.svg", "old")
    run = simulate(() => run_command(february))
    expect saved_map() == whole or (saved_map() == "old" and run.exit_code != 0)
  })
}

test "two runs at once leave a whole map" {
  with_services(() => {
    expect run_command(february).exit_code == 0
    whole = saved_map()
    write_file("map.svg", "old")
    runs = simulate(only: [], () => tasks.map_index(2, _ => run_command(february)))
    expect runs.all(run => run.exit_code == 0) and saved_map() == whole
  })
}

// ## Carried collars

data Reading { time: Moment, lat: F64? }

// Serves collar C1 at 96.2°W, in pages, and only for the times that are asked for.
shared type OneCollar {
  entries: List<Text> = [],
  readings: List<Reading> = [],
  good_pages: Int? = none,  // how many it sends before it fails
  queries: List<Map<Text, Text>> = [],
}

fn moment(text: Str) -> Moment { time.parse(text) else panic("that's a time") }

fn in_2026(day_and_minute: Str) -> Moment { moment("2026-{day_and_minute.replace(" ", "T")}:00Z") }

fn OneCollar.page(self, query: Map<Text, Text>) -> FakeResponse {
  (from, to) = (moment(query.get("cursor") else query["from"]), moment(query["to"]))
  left = @readings.filter(reading => from <= reading.time < to).sorted_by(reading => reading.time)
  positions = left.first_items(500).map(reading => {
    fields = json.object().put("collar", "C1").put("time", "{reading.time}")
    if reading.lat is some(lat) {
      fields.put("lat", lat).put("lon", -96.2).finish()
    } else {
      fields.finish()
    }
  })

  page = json.object().raw_list("positions", positions)
  FakeResponse {
    body: if left.get(500) is some(next) {
      page.put("next", "{next.time}").finish()
    } else {
      page.finish()
    },
  }
}

OneCollar is Peers {
  fn respond(edit self, request: PeerRequest) -> FakeResponse {
    match request.route {
      ["GET", "positions"] => {
        @queries.push(request.query)
        if @good_pages is some(count) and @queries.size > count {
          return FakeResponse { status: 500 }
        }

        @page(request.query)
      }
      ["GET", "fittings"] => FakeResponse {
        body: json.object().raw_list("fittings", @entries).finish(),
      }
      else => FakeResponse { body: policy_body.replace(`"min_animals": 2`, `"min_animals": 1`) }
    }
  }
}

fn entry(animal: Str, fitted: Moment, removed: Moment? = none) -> Text {
  fields = json.object()
    .put("collar", "C1")
    .put("animal", animal)
    .put("herd", "Beverly")
    .put("fitted", "{fitted}")
  if removed is some(end) { fields.put("removed", "{end}").finish() } else { fields.finish() }
}

// A reading every `step` hours until July 2026. `north` takes the hours since `start`, and gives
// the degrees north of 64°N.
fn readings_from(start: Moment, step: Int, north: fn(Int) -> F64) -> List<Reading> {
  hours = (in_2026("07-01 00:00") - start).seconds() / 3600
  List.filled_by(hours.ceil_div(step), at => {
    Reading { time: start + 1h * (at * step), lat: 64.0 + north(at * step) }
  })
}

// It lies still from March 1, and is carried north from April 10.
fn still_in_march() -> List<Reading> {
  readings_from(in_2026("03-01 00:00"), 8, hours => 0.001 * F64(max(hours - 40 * 24, 0)))
}

test "a collar that lay still in March doesn't count in May" with Peers = OneCollar {} {
  with_services(() => {
    Peers.entries = [entry("A", in_2026("03-01 00:00"))]
    Peers.readings = still_in_march()
    expect run_command(may).exit_code == 0
    expect section("Animals").contains("A | Beverly | C1 | 0 | 0 | 93 |")
    expect section("Collars lying still").contains("A | C1 | 2026-03-01 00:00 | 64°N 96.2°W |")
    expect square_count() == 0
  })
}

test "a stop costs the collar's next fitting nothing" with Peers = OneCollar {} {
  with_services(() => {
    (next, refitted) = (each("A", "B"), in_2026("04-10 00:00"))
    Peers.entries = [entry("A", in_2026("03-01 00:00"), refitted), entry(next, refitted)]
    Peers.readings = still_in_march()
    expect run_command(may).exit_code == 0
    expect section("Animals").contains("{next} | Beverly | C1 | 93 | 0 | 0 |")
    expect section("Collars lying still").contains("None.")
  })
}

test "the collar service learns one time, and old failed fixes aren't counted"
    with Peers = OneCollar {} {
  with_services(() => {
    Peers.entries = [
      entry("Z", moment("2019-03-01T00:00:00Z"), moment("2020-03-01T00:00:00Z")),
      entry("A", in_2026("03-01 00:00")),
    ]
    Peers.readings = still_in_march()
      + ["03-15 01:00", "04-28 01:00"].map(at => Reading { time: in_2026(at), lat: none })
    expect run_command(may).exit_code == 0
    expect saved_report().contains("in or around the season: 1.")
    expect Peers.queries
      == [Map.of_pairs([("from", "2026-03-01T00:00:00.000Z"), ("to", "2026-06-08T00:00:00.000Z")])]
  })
}

test "no positions are asked for beyond now" with Peers = OneCollar {} {
  with_services(() => {
    expect run_command(february).exit_code == 0
    expect Peers.queries[0]["to"].starts_with("2027-03-01T09:00")
  })
}

test "nothing is written if a page of old positions can't be had"
    with Peers = OneCollar { good_pages: 1 } {
  with_services(() => {
    Peers.entries = [entry("A", in_2026("01-01 00:00"))]
    Peers.readings = readings_from(in_2026("01-01 00:00"), 2, hours => 0.001 * F64(hours))
    expect run_command(may).exit_code == 3
    expect nothing_was_written()
  })
}

type DaysAgo = Int where 3 <= it <= 900
type WalkingDays = Int where 0 <= it <= 30

test "a stop of any age is listed, and nothing since counts" (
  days_ago: DaysAgo,
  walking_days: WalkingDays,
) with Peers = OneCollar {} {
  with_services(() => {
    stopped = in_2026("05-01 00:00") - 24h * days_ago
    fitted = stopped - 24h * walking_days
    Peers.entries = [entry("A", fitted)]
    Peers.readings = readings_from(fitted, 24, hours => {
      since_stop = hours - 24 * walking_days
      0.0001 * F64(min(since_stop, 0) + max(since_stop - 72, 0))
    })

    expect run_command(may).exit_code == 0
    expect section("Animals").contains("A | Beverly | C1 | 0 | 0 | 31 |")
    expect section("Collars lying still").contains("{time.date(stopped)} 00:00 | 64°N 96.2°W |")
    expect square_count() == 0
  })
}

// Hourly from May 1. Each pace is in degrees north an hour, and `during` is for the 24 hours from
// May 10 at 12:00.
fn fast_day(before: F64 = 0.004, during: F64 = 0.17, after: F64 = 0.004) -> List<Reading> {
  readings_from(in_2026("05-01 00:00"), 1, hours => {
    before * F64(min(hours, 228))
      + during * F64((hours - 228).clamp(0, 24))
      + after * F64(max(hours - 252, 0))
  })
}

fn fitted_in_may(take readings: List<Reading>) -> OneCollar {
  OneCollar { entries: [entry("A", in_2026("05-01 00:00"))], readings }
}

const ride_on_may_10 = "<td>A | C1 | 2026-05-10 12:00 | 64.912°N 96.2°W</td>"

test "a long ride isn't travel, and nor is what follows it" with Peers = fitted_in_may(fast_day()) {
  with_services(() => {
    expect run_command(may).exit_code == 0
    expect section("Animals")
      .contains("C1 | 229 | 515 | 0 | 64.912°N 96.2°W on 2026-05-10 12:00 | 10.7 |")
    expect section("Collars carried").contains(ride_on_may_10)

    // It walked through two squares, and one is protected.
    expect square_count() == 1
    expect saved_report().contains("withholds 1 for protected ground")
  })
}

test "what a stop sets aside after a ride stays under that heading"
    with Peers = fitted_in_may(fast_day(after: 0.0)) {
  with_services(() => {
    expect run_command(may).exit_code == 0
    expect section("Animals")
      .contains("C1 | 229 | 23 | 492 | 64.912°N 96.2°W on 2026-05-10 12:00 | 10.7 |")
    expect section("Collars lying still").contains("A | C1 | 2026-05-11 12:00 |")
    expect section("Collars carried").contains(ride_on_may_10)
  })
}

test "a day of 133 km isn't a ride" with Peers = fitted_in_may(fast_day(during: 0.05)) {
  with_services(() => {
    expect run_command(may).exit_code == 0
    expect section("Animals").contains("C1 | 744 | 0 | 0 |")
    expect section("Collars carried").contains("<p>None.</p>")
  })
}

test "a collar that lay still before its ride is only still"
    with Peers = fitted_in_may(fast_day(before: 0.0)) {
  with_services(() => {
    expect run_command(may).exit_code == 0
    expect section("Animals").contains("C1 | 0 | 0 | 744 |")
    expect section("Collars carried").contains("<p>None.</p>")
    expect section("Collars lying still").contains("A | C1 | 2026-05-01 00:00 |")
  })
}

test "a ride in May sets aside all of June" with Peers = fitted_in_may(fast_day()) {
  with_services(() => {
    expect run_command("--from 2026-06-01 --to 2026-06-30 {outputs}").exit_code == 0
    expect section("Animals").contains("C1 | 0 | 720 | 0 |")
    expect section("Collars carried").contains(ride_on_may_10)
    expect square_count() == 0
  })
}

test "an animal that the board restores after a ride has all its positions since"
    with Peers = OneCollar {} {
  with_services(() => {
    restored = in_2026("05-11 12:00")
    Peers.entries = [entry("A", in_2026("05-01 00:00"), restored), entry("A", restored)]
    Peers.readings = fast_day(after: each(0.004, -0.004))
    (last, count) = each(("05-31", 492), ("05-12", 36))
    expect run_command("--from 2026-05-01 --to 2026-{last} {outputs}").exit_code == 0
    expect section("Animals").contains("C1 | {count} | 0 | 0 |")

    // The board has accepted that the old entry loses these 70 hours.
    expect section("Animals").contains("C1 | 159 | 93 | 0 |")
    expect section("Collars carried").contains(ride_on_may_10)
  })
}

// ## Places

fn place_json(name: Str, kind: Str, near_km: Int, points: [(F64, F64)]) -> Text {
  listed = points.map(((lat, lon)) => json.object().put("lat", lat).put("lon", lon).finish())
  json.object()
    .put("name", name)
    .put("kind", kind)
    .put("near_km", near_km)
    .raw_list("points", listed)
    .finish()
}

fn camp() -> Text { place_json("Camp", "spot", 30, [(64.0, -96.2)]) }

// Goes north at 0.2° a day through May. It's at `lat` at noon on May 1, and reports every noon.
fn walk_north(lat: F64, report_hours: Int) -> List<Reading> {
  List.filled_by(31 * 24 / report_hours, at => {
    hours = at * report_hours + 12 % report_hours
    Reading { time: samples.hour(hours), lat: lat + 0.2 * F64(hours - 12) / 24.0 }
  })
}

// Serves a herd that walks along 96.2°W. Each collar has its animal's name.
shared type Walkers {
  places: List<Text> = [],
  walks: Map<Text, List<Reading>> = Map.of_pairs([
    ("A", walk_north(62.0, 1)),
    ("B", walk_north(61.6, 24)),
    ("C", walk_north(61.2, 24)),
  ]),
  policy: Text = policy_body.replace(`"min_animals": 2`, `"min_animals": 1`),
  asked: List<Text> = [],
}

fn Walkers.fittings(self) -> List<Text> {
  @walks.map((id, _) => entry(id, samples.hour(0)).replace("C1", id))
}

fn Walkers.positions(self) -> List<Text> {
  @walks.keys().flat_map(id => @walks[id].map(reading => {
    json.object()
      .put("collar", id)
      .put("time", "{reading.time}")
      .put("lat", reading.lat)
      .put("lon", -96.2)
      .finish()
  }))
}

Walkers is Peers {
  fn respond(edit self, request: PeerRequest) -> FakeResponse {
    name = request.route[1]
    @asked.push(name)
    items = match name {
      "fittings" => @fittings()
      "positions" => @positions()
      "places" if request.peer == "board" => @places
      else => return FakeResponse { body: @policy }
    }

    FakeResponse { body: json.object().raw_list(name, items).finish() }
  }
}

test "places are asked for only with --places, and before the policy" with Peers = Walkers {} {
  with_services(() => {
    (command, asked) = each<(Str, Str)>(
      (may, "fittings positions sharing-policy"),
      (may_with_places, "fittings positions places sharing-policy"),
    )
    expect run_command(command).exit_code == 0
    expect Peers.asked.join(" ") == asked
  })
}

test "nothing is written if the places can't be had" with Peers = Walkers {} {
  with_services(() => {
    response = each<scenarios.PeerResponse>(:status(404), :status(204), :stall, :drop)
    set_peer_behavior("board", Behavior { path: "/places", response })
    run = run_command(may_with_places)
    expect run.exit_code == 3 and run.stderr.contains("can't get the board's places")
    expect nothing_was_written()
    expect run_command(may).exit_code == 0
  })
}

test "nothing is written if a place breaks a rule" with Peers = Walkers {} {
  with_services(() => {
    (listed, reason) = each<(List<Text>, Str)>(
      ([camp(), camp()], "two places are named Camp"),
      ([camp().replace("spot", "line")], "the line Camp must have two or more points"),
      ([camp().replace(`"kind"`, `"public": true, "kind"`)], "isn't allowed here"),
    )
    Peers.places = listed
    run = run_command(may_with_places)
    expect run.exit_code == 3 and run.stderr.contains(reason)
    expect nothing_was_written()
  })
}

// ## Places reached

fn ford(near_km: Int = 3) -> Text { place_json("Ford", "spot", near_km, [(64.1, -96.25)]) }

fn river() -> Text {
  place_json("River", "line", 0, [(64.1, -120.0), (64.1, -70.0)])
}

fn calving(first_lat: F64 = 67.7) -> Text {
  place_json("Calving", "area", 0, [(first_lat, -97.0), (67.7, -95.0), (69.5, -96.0)])
}

fn places_reached() -> List<Text> {
  expect run_command(may_with_places).exit_code == 0
  rows_of("Places reached")
}

test "the places reached follow the herds, and only with --places"
    with Peers = Walkers { places: [camp()] } {
  with_services(() => {
    expect places_reached()
      == ["Camp | Beverly | 3 of 3 | 2026-05-10 | 2026-05-12 | 2026-05-16 | 9.7%"]
    expect section("Places reached")
      .replace("</th><th>", " | ")
      .contains("<th>Place | Herd | Animals | First | Half by | Last | Time there</th>")
    headings = saved_report().split_text("<h2>").map(rest => copy rest.cut('<').0)
    expect headings[2..5].join(", ") == "Herds, Places reached, Collars lying still"

    expect run_command(may).exit_code == 0
    expect not saved_report().contains("Places reached")
  })
}

test "a place that's passed between two noons is reached"
    with Peers = Walkers { places: [river(), ford()] } {
  with_services(() => {
    row = "Beverly | 3 of 3 | 2026-05-12 | 2026-05-14 | 2026-05-16 | 3.2%"
    expect places_reached() == ["Ford | {row}", "River | {row}"]
    Peers.places = [river(), ford(near_km: 2)]
    expect places_reached() == ["River | {row}"]
  })
}

test "an area includes its inside" with Peers = Walkers { places: [calving()] } {
  with_services(() => {
    expect places_reached() == ["Calving | Beverly | 1 of 3 | 2026-05-30 | – | 2026-05-31 | 2.2%"]
    Peers.places = [calving(first_lat: 69.5)]
    expect places_reached().is_empty() and section("Places reached").contains("<p>None.</p>")
  })
}

test "a step counts for up to 72 hours" with Peers = Walkers { places: [river()] } {
  with_services(() => {
    (first_missed, row) = each(
      (13, "3 of 3 | 2026-05-12 | 2026-05-15 | 2026-05-16 | 3.3%"),
      (12, "2 of 3 | 2026-05-12 | 2026-05-16 | 2026-05-16 | 2.2%"),
    )
    walk = walk_north(61.6, 24)
    Peers.walks["B"] = walk[..first_missed - 1] + walk[14..]
    expect places_reached() == ["River | Beverly | {row}"]
  })
}

test "a collar reaches no place after lying still" with Peers = Walkers { places: [camp()] } {
  with_services(() => {
    Peers.walks["C"] = readings_from(in_2026("05-01 12:00"), 24, hours => {
      -2.8 + 0.2 * F64(min(hours / 24, 2) + max(hours / 24 - 6, 0))
    })

    expect places_reached()
      == ["Camp | Beverly | 2 of 3 | 2026-05-10 | 2026-05-12 | 2026-05-14 | 6.5%"]
  })
}

test "nor does it by a jump or a ride, or outside the season" with Peers = Walkers {} {
  with_services(() => {
    var wild = walk_north(61.6, 24)
    wild[5].lat = 69.0
    in_june = readings_from(in_2026("05-01 12:00"), 24, hours => 5.0 * F64(hours) / F64(31 * 24))
    Peers.walks = Map.of_pairs([("A", each(wild, fast_day(), in_june))])
    Peers.places = [place_json("North", "spot", 10, [(69.0, -96.2)])]
    expect places_reached().is_empty()
  })
}

test "without a policy, the report still has its places" with Peers = Walkers { places: [camp()] } {
  with_services(() => {
    Peers.policy = policy_body.replace("2027-05-01", "2027-01-01")
    expect run_command(may_with_places).exit_code == 4
    expect section("Places reached").contains("Camp | Beverly | 3 of 3 |")
    expect read_file("map.svg") is none
  })
}

test "each herd's table ends with the nearest spot" with Peers = Walkers {} {
  with_services(() => {
    (listed, first_week, season) =
      each<(Text, Str, Str)>((camp(), "200 km S of Camp", "67 km N of Camp"), (calving(), "–", "–"))
    Peers.places = [listed]
    expect run_command(may_with_places).exit_code == 0
    expect section("Herds").contains("<th>Nearest spot</th></tr>")
    expect section("Herds")
      .contains("Week of 2026-05-01 | 3 | 62.2°N 96.2°W | 22.2 | 22.2 N | {first_week}</td></tr>")
    expect section("Herds")
      .contains("Whole season | 3 | 64.6°N 96.2°W | 22.2 | 22.2 N | {season}</td></tr>")

    expect run_command(may).exit_code == 0
    expect not saved_report().contains("Nearest spot") and not section("Herds").contains("22.2 N |")
  })
}
