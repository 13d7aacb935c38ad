// Builds the values that several tests use.
import time
import ./animals { Animal }
import ./geo { Fix, Point }
import ./grid { Area }
import ./places { Kind, NearKm, Place }
import ./policy { Policy }
import ./register { Fitting, When }
import ./season { Season }

pub fn date(text: Str) -> time.Date { time.Date.parse(text) else panic("that's a date") }

// Counts hours from the start of 1 May 2026.
pub fn hour(hours: Int) -> Moment { date("2026-05-01").start_of_day() + 1h * hours }

pub fn point(lat: F64, lon: F64) -> Point {
  Point.from_degrees(lat, lon) else panic("that's a place")
}

// A fix that's `km` north of 64°N 96.1°W.
pub fn fix(hours: Int, km: F64) -> Fix {
  Fix { time: hour(hours), point: point(64.0 + km / 111.195, -96.1) }
}

pub fn fitting(collar: Str, animal: Str, from_hour: Int, to_hour: Int? = none) -> Fitting {
  removed = to_hour.map(hours => When.at(hour(hours)))
  Fitting { collar, animal, herd: "Beverly", fitted: :at(hour(from_hour)), removed }
}

pub fn may() -> Season {
  Season { first: date("2026-05-01"), last: date("2026-05-31") }
}

pub fn caribou(id: Str, fixes: [Fix]) -> Animal { Animal { id, herd: "Beverly", fixes } }

pub fn area(south: F64, west: F64, north: F64, east: F64) -> Area {
  (low, high) = (point(south, west), point(north, east))
  Area { south: low.lat, west: low.lon, north: high.lat, east: high.lon }
}

pub fn place(name: Str, kind: Kind, near_km: NearKm, points: [(F64, F64)]) -> Place {
  Place { name, kind, near_km, points: points.map(((lat, lon)) => point(lat, lon)) }
}

pub const policy_body = `{"version": "2026-A", `
  + `"valid_from": "2026-05-01T00:00:00Z", "valid_until": "2027-05-01T00:00:00Z", `
  + `"delay_days": 14, "min_animals": 2, `
  + `"square_height_degrees": 0.5, "square_width_degrees": 1, `
  + `"protected_areas": [{"name": "Crossing", `
  + `"south": 64.6, "west": -96.9, "north": 64.7, "east": -96.8}], `
  + `"detail": "intensity"}`

pub fn sample_policy() -> Policy {
  policy.read_current(policy_body, hour(0)) catch _ { panic("that's a valid policy") }
}
