// A fake of both the board's server and the collar service. It has its own types for what they
// send, so that a field which the program misnames isn't misnamed here too.
import json { Json }
import time
import server/scenarios { FakeResponse, PeerRequest, Peers }
import ../register { When }
import ../samples { hour }

// Unless a test says otherwise, animal A of Beverly wears collar A and walks north through May.
pub shared type Services {
  pub entries: List<Entry> = [entry("Beverly", "A", "A")],
  pub readings: List<Reading> = steady_walk(),
  pub places: List<Place> = [],
  pub policy: Policy = Policy {},
  pub is_policy_blank: Bool = false,
  pub page_size: Size = 500,
  pub good_pages: Int? = none,  // how many pages are sent before the collar service fails
  pub asked: List<Text> = [],  // the path of each request so far
  pub queries: List<Map<Text, Text>> = [],  // the query of each request for positions
}

pub Services is Peers {
  fn respond(edit self, request: PeerRequest) -> FakeResponse {
    // Each service gets its own token, and never the other's.
    expect request.header("authorization") == "Bearer {request.peer}-placeholder"
    expect request.peer != "board" or request.header("cache-control") == "no-cache"

    ["GET", path] = request.route else return FakeResponse { status: 404 }
    @asked.push(path)
    body = match (request.peer[..], path[..]) {
      ("board", "fittings") => list_json("fittings", @entries.map(Entry.json))
      ("board", "places") => list_json("places", @places.map(Place.json))
      ("board", "sharing-policy") => if @is_policy_blank { "" } else { json.encode(@policy) }
      ("collars", "positions") => {
        @queries.push(request.query)
        if @good_pages is some(count) and @queries.size > count {
          return FakeResponse { status: 500 }
        }

        @page(request.query)
      }
      else => return FakeResponse { status: 404 }
    }

    FakeResponse { body }
  }
}

// Replaces all that one collar sent.
pub fn Services.set_readings(edit self, collar: Str, sent: [Reading]) {
  @readings.retain(each => each.collar != collar)
  @readings += sent.map(each => Reading { ..each, collar })
}

// A cursor comes back whole only if the program escapes it.
const cursor_prefix = "more&from "

// One page of the readings from the times that were asked for.
fn Services.page(self, query: Map<Text, Text>) -> Text {
  // A week before the earliest season, the year is negative, and `time.parse` can't read that.
  from = moment(if query["from"].starts_with("-") { "0000-01-01T00:00:00Z" } else { query["from"] })
  to = moment(query["to"])
  start = query.get("cursor").map(cursor => page_start(cursor)) else 0
  wanted = @readings.filter(each => from <= each.time < to)
  end = min(start + @page_size, wanted.size)
  page = json.object().raw_list("positions", wanted[start..end].map(Reading.json))
  if end == wanted.size { return page.finish() }
  page.put("next", "{cursor_prefix}{end}").finish()
}

fn page_start(cursor: Str) -> Int {
  cursor.strip_prefix(cursor_prefix)?.to_int() else panic("that's a cursor which was sent")
}

pub fn moment(text: Str) -> Moment { time.parse(text) else panic("that's a time") }

fn list_json(name: Str, items: [Text]) -> Text { json.object().raw_list(name, items).finish() }

// Fields to send after the usual ones. Each has a name, and a value in JSON.
pub type ExtraFields = List<(Text, Text)>

fn finish_with(take usual: json.Writer, extra: ExtraFields) -> Text {
  var fields = usual
  for (name, value) in extra { fields = fields.raw(name, value) }
  fields.finish()
}

// ## The register

pub data Entry {
  collar: Text,
  animal: Text,
  herd: Text = "Beverly",
  fitted: When,
  removed: When? = none,
  extra: ExtraFields = [],
}

// An entry from 00:00 on one day of May, until 00:00 on another.
pub fn entry(herd: Str, animal: Str, collar: Str, from: Int = 1, until: Int? = none) -> Entry {
  Entry { collar, animal, herd, fitted: start_of_may(from), removed: until.map(start_of_may) }
}

fn start_of_may(day: Int) -> When { :at(hour(24 * (day - 1))) }

fn when_text(when: When) -> Text {
  match when {
    :at(exact) => "{exact}"
    :on(date) => "{date}"
  }
}

fn Entry.json(self) -> Text {
  var fields = json.object()
    .put("collar", @collar)
    .put("animal", @animal)
    .put("herd", @herd)
    .put("fitted", when_text(@fitted))
  if @removed is some(end) { fields = fields.put("removed", when_text(end)) }
  finish_with(fields, @extra)
}

// ## Positions

// A failed fix has coordinates that are null, or left out.
pub type Coordinates = at(lat: F64, lon: F64) | null | left_out
pub data Reading { collar: Text, time: Moment, coordinates: Coordinates }

pub fn reading(collar: Str, at: Moment, lat: F64, lon: F64 = -96.2) -> Reading {
  Reading { collar, time: at, coordinates: :at(lat, lon) }
}

// Counts days from 1 May 2026, which is day 1.
pub fn noon(day: Int) -> Moment { hour(24 * day - 12) }

pub const days_of_may: List<Int> = List.filled_by(31, at => at + 1)

pub fn steady_lat(day: Int) -> F64 { 62.0 + 0.05 * F64(day - 1) }

// Collar A reports at noon on each of these days.
pub fn each_noon(days: [Int], lat: fn(Int) -> F64) -> List<Reading> {
  days.map(day => reading("A", noon(day), lat(day)))
}

pub fn steady_walk() -> List<Reading> { each_noon(days_of_may, steady_lat) }

fn Reading.json(self) -> Text {
  fields = json.object().put("collar", @collar).put("time", "{@time}")
  match @coordinates {
    :at(lat, lon) => fields.put("lat", lat).put("lon", lon).finish()
    :null => fields.raw("lat", "null").raw("lon", "null").finish()
    :left_out => fields.finish()
  }
}

// ## Places

pub data Place {
  name: Text,
  kind: Text,
  near_km: Int = 0,
  points: List<(F64, F64)>,
  extra: ExtraFields = [],
}

pub fn spot(name: Str, near_km: Int, lat: F64, lon: F64) -> Place {
  Place { name, kind: "spot", near_km, points: [(lat, lon)] }
}

fn Place.json(self) -> Text {
  points = @points.map(((lat, lon)) => json.object().put("lat", lat).put("lon", lon).finish())
  fields = json.object().put("name", @name).put("kind", @kind).put("near_km", @near_km)
  finish_with(fields.raw_list("points", points), @extra)
}

// ## The sharing policy

pub data Policy is Json {
  version: Text = "2026-A",
  valid_from: Text = "2026-05-01T00:00:00Z",
  valid_until: Text = "2027-05-01T00:00:00Z",
  delay_days: Int = 14,
  min_animals: Int = 1,
  square_height_degrees: F64 = 0.25,
  square_width_degrees: F64 = 0.5,
  detail: Text = "intensity",
  protected_areas: List<ProtectedArea> = [],
  public_places: List<Text>? = none,
}

pub data ProtectedArea { name: Text, south: F64, west: F64, north: F64, east: F64 }
