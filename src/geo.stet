// Places on the earth. Coordinates are whole millionths of a degree (11 cm at most), so that
// whether a square touches protected ground never depends on rounding.
import math { tau }

pub const degree = 1_000_000
pub const earth_radius_km = 6371.0088

pub type Latitude = Int where -90 * degree <= it <= 90 * degree
pub type Longitude = Int where -180 * degree <= it <= 180 * degree
pub data Point { lat: Latitude, lon: Longitude }

// 180°E is also 180°W, and a pole has every longitude.
pub spec fn is_same_place(a: Point, b: Point) -> Bool {
  a.lat == b.lat
    and (a.lon == b.lon or (a.lon - b.lon).abs() == 360 * degree or a.lat.abs() == 90 * degree)
}

// Where a collar was, and when.
pub data Fix { time: Moment, point: Point }

pub fn to_degrees(angle: Int) -> F64 { F64(angle) / F64(degree) }

pub fn to_radians(angle: Int) -> F64 { to_degrees(angle).to_radians() }

pub fn from_degrees(degrees: F64) -> Int? { (degrees * F64(degree)).round().to_int() }

// Whether `angle` is the whole number of millionths that's nearest to `degrees`.
pub spec fn is_rounded(degrees: F64, angle: Int) -> Bool {
  (degrees * 1e6).round().to_int() == angle
}

// Returns none if there's no such place.
pub fn Point.from_degrees(lat: F64, lon: F64) -> Point? {
  claim if result is some(point) { is_rounded(lat, point.lat) and is_rounded(lon, point.lon) }

  Point {
    lat: try Latitude.of(try from_degrees(lat)),
    lon: try Longitude.of(try from_degrees(lon)),
  }
}

// The great-circle distance, by the haversine formula.
pub fn Point.km_to(self, other: Point) -> F64 {
  north = (to_radians(other.lat - @lat) / 2.0).sin()
  east = (to_radians(other.lon - @lon) / 2.0).sin()
  haversine = north * north + to_radians(@lat).cos() * to_radians(other.lat).cos() * east * east

  // Rounding can take it just past 1 for opposite sides of the earth.
  2.0 * earth_radius_km * haversine.clamp(0.0, 1.0).sqrt().asin()
}

// Averages directions from the earth's center, since averaging degrees goes wrong near the pole and
// across the 180th meridian.
pub fn center(points: [Point]) -> Point {
  require not points.is_empty()

  x = points.sum(point => to_radians(point.lat).cos() * to_radians(point.lon).cos())
  y = points.sum(point => to_radians(point.lat).cos() * to_radians(point.lon).sin())
  z = points.sum(point => to_radians(point.lat).sin())
  Point.from_degrees(z.atan2(x.hypot(y)).to_degrees(), y.atan2(x).to_degrees())
    else panic("atan2 returns angles that are in range")
}

// The direction to set out in, in radians clockwise from north.
pub fn Point.bearing_to(self, other: Point) -> F64 {
  (from, to, turn) = (to_radians(@lat), to_radians(other.lat), to_radians(other.lon - @lon))
  (turn.sin() * to.cos()).atan2(from.cos() * to.sin() - from.sin() * to.cos() * turn.cos())
}

const compass: [Str; 8] = ["N", "NE", "E", "SE", "S", "SW", "W", "NW"]

pub fn compass_point(bearing: F64) -> Text {
  eighths = (bearing / tau * 8.0).round().to_int() else panic("a bearing is finite")
  compass[eighths.floor_mod(8)]
}

// Writes an angle as 96.25°W, with just the decimal places that it needs.
fn angle_text(angle: Int, positive: Str, negative: Str) -> Text {
  "{to_degrees(angle.abs())}°{if angle < 0 { negative } else { positive }}"
}

pub fn latitude_text(lat: Int) -> Text { angle_text(lat, "N", "S") }

// Past 180°E, it's west again.
pub fn longitude_text(lon: Int) -> Text {
  angle_text(if lon > 180 * degree { lon - 360 * degree } else { lon }, "E", "W")
}

// Rounds to `places` decimal places of a degree.
pub fn Point.describe(self, places: Int) -> Text {
  step = degree / 10.pow(places)
  lat = (@lat + step / 2).floor_div(step) * step
  lon = (@lon + step / 2).floor_div(step) * step
  "{latitude_text(lat)} {longitude_text(lon)}"
}
