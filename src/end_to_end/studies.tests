// The entries, walks and places that the tests of several subjects give to the fake services.
import ../samples { date, hour }
import ./fake_services {
  Entry, Place, Policy, ProtectedArea, Reading, Services, entry, moment, reading, spot,
}

// Its squares are twice as high and as wide as usual, and the one at 64.5°N 97°W is protected.
pub fn coarse_policy(min_animals: Int = 1) -> Policy {
  crossing = ProtectedArea { name: "Crossing", south: 64.6, west: -96.9, north: 64.7, east: -96.8 }
  Policy {
    min_animals,
    square_height_degrees: 0.5,
    square_width_degrees: 1.0,
    protected_areas: [crossing],
  }
}

// ## Three animals among places

// Goes north at 0.2° a day through May. It's at `lat` at noon on May 1, and reports every noon.
pub fn walk_north(collar: Str, lat: F64, report_hours: Int = 24) -> List<Reading> {
  List.filled_by(31 * 24 / report_hours, at => {
    hours = at * report_hours + 12 % report_hours
    reading(collar, hour(hours), lat + 0.2 * F64(hours - 12) / 24.0)
  })
}

// A, B and C follow each other north. Each collar has its animal's name.
pub fn three_walkers(take places: List<Place> = []) -> Services {
  readings = walk_north("A", 62.0, report_hours: 1) + walk_north("B", 61.6) + walk_north("C", 61.2)
  Services {
    entries: ["A", "B", "C"].map(id => entry("Beverly", id, id)),
    page_size: readings.size,
    readings,
    places,
    policy: coarse_policy(),
  }
}

pub fn camp() -> Place { spot("Camp", 30, 64.0, -96.2) }

pub fn ford(near_km: Int = 3) -> Place { spot("Ford", near_km, 64.1, -96.25) }

pub fn river() -> Place {
  Place { name: "River", kind: "line", points: [(64.1, -120.0), (64.1, -70.0)] }
}

pub fn calving(first_lat: F64 = 67.7) -> Place {
  Place {
    name: "Calving",
    kind: "area",
    points: [(first_lat, -97.0), (67.7, -95.0), (69.5, -96.0)],
  }
}

// ## One collar that stops or is carried

pub fn in_2026(day_and_minute: Str) -> Moment {
  (day, some(minute)) = day_and_minute.cut(' ') else panic("that's a day and a minute")
  moment("2026-{day}T{minute}:00Z")
}

// Collar C1 reports every `step` hours until July 2026. `north` takes the hours since `start`, and
// gives the degrees north of 64°N.
pub fn readings_from(start: Moment, step: Int, north: fn(Int) -> F64) -> List<Reading> {
  hours = (in_2026("07-01 00:00") - start).seconds() / 3600
  List.filled_by(hours.ceil_div(step), at => {
    reading("C1", start + 1h * (at * step), 64.0 + north(at * step))
  })
}

// Hourly from May 1. Each pace is in degrees north an hour, and `during` is for the 24 hours from
// May 10 at 12:00.
pub fn fast_day(before: F64 = 0.004, during: F64 = 0.17, after: F64 = 0.004) -> List<Reading> {
  readings_from(in_2026("05-01 00:00"), 1, hours => {
    before * F64(min(hours, 228))
      + during * F64((hours - 228).clamp(0, 24))
      + after * F64(max(hours - 252, 0))
  })
}

// It lies still from March 1, and is carried north from April 10.
pub fn still_in_march() -> List<Reading> {
  readings_from(in_2026("03-01 00:00"), 8, hours => 0.001 * F64(max(hours - 40 * 24, 0)))
}

pub fn wears_c1(animal: Str, fitted: Moment, removed: Moment? = none) -> Entry {
  Entry { collar: "C1", animal, fitted: :at(fitted), removed: removed.map(end => :at(end)) }
}

// ## Two animals in February 2027

// Collars C1 and C2 go north by 0.1° a day from 64.05°N, except outside `walking_days`.
pub fn february_walks(walking_days: (Int, Int) = (0, 28)) -> List<Reading> {
  ["C1", "C2"].flat_map(collar => List.filled_by(28, day => {
    lat = 64.05 + 0.1 * F64(day.clamp(walking_days.0, walking_days.1))
    reading(collar, moment("2027-02-01T12:00:00Z") + 24h * day, lat, lon: -96.1)
  }))
}

// Collar C1 has been reused, its positions fill the first page, and the policy needs both animals.
pub fn february_pair() -> Services {
  fitted = date("2026-04-01")
  Services {
    entries: [
      Entry {
        collar: "C1",
        animal: "BV-0",
        fitted: :on(date("2024-04-01")),
        removed: :on(date("2026-03-01")),
      },
      Entry { collar: "C1", animal: "BV-1", fitted: :on(fitted) },
      Entry { collar: "C2", animal: "BV-2", fitted: :on(fitted) },
    ],
    readings: february_walks(),
    page_size: 28,
    policy: coarse_policy(min_animals: 2),
  }
}
