// Builds the times, places and fixes that tests use.
import time
import ./geo { Fix, Point }

pub fn date(text: Str) -> time.Date { time.Date.parse(text) else panic("that's a date") }

// Counts hours from the start of 1 May 2026.
pub fn hour(hours: Int) -> Moment { date("2026-05-01").start_of_day() + 1h * hours }

pub fn point(lat: F64, lon: F64) -> Point {
  Point.from_degrees(lat, lon) else panic("that's a place")
}

// A fix that's `km` north of 64°N 96.1°W.
pub fn fix(hours: Int, km: F64) -> Fix {
  Fix { time: hour(hours), point: point(64.0 + km / 111.195, -96.1) }
}
