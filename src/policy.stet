// The board's sharing policy, which says what the public may see.
import error
import json { Json }
import ./geo { Point }
import ./grid { Area, Grid }

// Whether a public square shows only that caribou were there, or also how much they used it.
pub type Detail = presence | intensity

pub data Policy {
  version: Text,
  valid_from: Moment,
  valid_until: Moment,
  delay_days: Size,
  min_animals: MinAnimals,
  grid: Grid,
  detail: Detail,
  protected: List<Area>,
  public_places: List<Text>,
}

pub type MinAnimals = Int where it >= 1

// A policy can't release anything by leaving something out. Only `public_places` is optional.
data Document is Json {
  version: Text,
  valid_from: Moment,
  valid_until: Moment,
  delay_days: Size,
  min_animals: MinAnimals,
  square_height_degrees: Degrees,
  square_width_degrees: Degrees,
  detail: Detail,
  protected_areas: List<Bounds>,
  public_places: List<Text>?,  // without it, no place is public
}

type Degrees = Decimal(6)  // Its units are millionths, as a Point's are.

data Bounds { name: Text, south: F64, west: F64, north: F64, east: F64 }

// Backward bounds would protect nothing. Rounding is safe, since it can't take an edge past a grid
// line.
fn Bounds.area(self) -> Area? {
  claim if result is some(area) { @is_rounded_to(area) }

  if @south > @north or @west > @east { return none }
  (low, high) = (try Point.from_degrees(@south, @west), try Point.from_degrees(@north, @east))
  Area { south: low.lat, west: low.lon, north: high.lat, east: high.lon }
}

spec fn Bounds.is_rounded_to(self, area: Area) -> Bool {
  geo.is_rounded(@south, area.south)
    and geo.is_rounded(@west, area.west)
    and geo.is_rounded(@north, area.north)
    and geo.is_rounded(@east, area.east)
}

spec fn Document.says(self, policy: Policy) -> Bool {
  policy.version == @version
    and policy.valid_from == @valid_from
    and policy.valid_until == @valid_until
    and policy.delay_days == @delay_days
    and policy.min_animals == @min_animals
    and policy.grid.height == @square_height_degrees.units
    and policy.grid.width == @square_width_degrees.units
    and policy.detail == @detail
    and policy.public_places == (@public_places else [])
    and policy.protected.size == @protected_areas.size
    and every at, bounds in @protected_areas { bounds.is_rounded_to(policy.protected[at]) }
}

// The policy has every term and every protected area of the JSON in `body`.
pub spec fn is_stated_in(body: [u8], policy: Policy) -> Bool {
  json.decode_strict<Document>(body) returns document and document.says(policy)
}

// Fails unless the policy is in force and wholly understood. An unknown field may be a restriction
// that this program wouldn't keep.
pub fn read_current(body: [u8], now: Moment) -> Policy {
  claim if succeeds { result.valid_from <= now < result.valid_until }
  claim if succeeds { is_stated_in(body, result) }

  document = json.decode_strict<Document>(body) catch e {
    fail error.other("it can't be read: {e}")
  }

  if now < document.valid_from {
    fail error.other("it isn't in force until {document.valid_from}")
  }

  if now >= document.valid_until { fail error.other("it expired at {document.valid_until}") }

  height = grid.Height.of(document.square_height_degrees.units)
    else fail error.other("square_height_degrees must be positive, and divide 90 evenly")
  width = grid.Width.of(document.square_width_degrees.units)
    else fail error.other("square_width_degrees must be positive, and divide 180 evenly")
  Policy {
    version: document.version,
    valid_from: document.valid_from,
    valid_until: document.valid_until,
    delay_days: document.delay_days,
    min_animals: document.min_animals,
    grid: Grid { height, width },
    detail: document.detail,
    protected: document.protected_areas.map(bounds => {
      bounds.area() else fail error.other("a protected area's bounds are backward or off the earth")
    }),
    public_places: document.public_places else [],
  }
}

// The public may see only positions from before this. It moves by whole days, so that running the
// command again and again can't show the hour at which an animal arrived.
pub fn Policy.cutoff(self, now: Moment) -> Moment {
  claim every time: Moment {
    if time < result { now.micros() - time.micros() > @delay_days * 24h.micros() }
  }

  (now - 24h * @delay_days).round_down(24h)
}

pub fn Policy.protects(self, square: Area) -> Bool { @protected.any(area => area.touches(square)) }
