// The board's named places, such as communities, rivers and calving grounds.
import error
import json { Json }
import ./geo { Point, degree }
import ./register { Name }

pub type Kind = spot | line | area
pub type NearKm = F64 where 0.0 <= it <= 200.0, "must be from 0 to 200"

pub data Place { name: Text, kind: Kind, near_km: NearKm, points: List<Point> }

// The points in the order that its edges join them, so an area's first is also its last.
pub fn Place.path(self) -> List<Point> {
  if @kind is :area { @points + [@points[0]] } else { @points }
}

// The first name wins a tie.
pub fn nearest_spot(places: [Place], to: Point) -> Place? {
  nearest =
    try places.min_by(place => (place.kind is not :spot, place.points[0].km_to(to), place.name[..]))
  if nearest.kind is :spot { nearest } else { none }
}

data Coordinates { lat: F64, lon: F64 }
data Entry { name: Name, kind: Kind, near_km: NearKm, points: List<Coordinates> }
data Document is Json { places: List<Entry> }

fn Entry.place(self) -> Place {
  match @kind {
    :spot if @points.size != 1 => fail error.other("the spot {@name} must have one point")
    :line if @points.size < 2 => fail error.other("the line {@name} must have two or more points")
    :area if @points.size < 3 => fail error.other("the area {@name} must have three or more points")
    else => {}
  }

  points = @points.map(given => {
    Point.from_degrees(given.lat, given.lon)
      else fail error.other("{@name} has a point that's off the earth")
  })

  place = Place { name: @name, kind: @kind, near_km: @near_km, points }
  path = place.path()
  for at in 1..path.size {
    if (path[at].lon - path[at - 1].lon).abs() > 180 * degree {
      fail error.other("{@name} has an edge that spans over 180° of longitude")
    }
  }

  place
}

// Returns the places in order of name. It fails if any of them breaks a rule.
pub fn read(body: [u8]) -> List<Place> {
  document = json.decode_strict<Document>(body) catch e {
    fail error.other("they can't be read: {e}")
  }

  sorted = document.places.map(entry => entry.place()).sorted_by(place => place.name[..])
  for at in 1..sorted.size {
    name = sorted[at].name
    if name == sorted[at - 1].name { fail error.other("two places are named {name}") }
  }

  sorted
}
