// Decides whether a position or a step comes within `near_km` of a place.
import ./geo { Latitude, Point, degree, to_radians }
import ./places { Place }
import ./tube { Angles, Tube }

// A millimetre counts as touching, so that a `near_km` of 0 doesn't depend on rounding.
const touching_km = 1e-6

// The share by which a distance may be off. Measuring it through the earth adds under 0.005%.
const tolerance = 0.001

// Runs straight in latitude and longitude. Its ends may be the same.
data Edge { from: Angles, to: Angles, tube: Tube }

fn Edge.new(from: Angles, to: Angles) -> Edge { Edge { from, to, tube: tube.between(from, to) } }

fn short_way(from: Point, to: Point) -> Edge {
  east = to.lon - from.lon
  turn = if east.abs() > 180 * degree { east.sign() * 360 * degree } else { 0 }
  Edge(
    Angles { lat: to_radians(from.lat), lon: to_radians(from.lon) },
    Angles { lat: to_radians(to.lat), lon: to_radians(to.lon - turn) },
  )
}

fn Edge.halves(self) -> [Edge; 2] {
  middle = Angles { lat: (@from.lat + @to.lat) / 2.0, lon: (@from.lon + @to.lon) / 2.0 }
  [Edge(@from, middle), Edge(middle, @to)]
}

// Halves the edges until their tubes are thin enough to tell.
fn Edge.comes_within(self, km: F64, other: Edge) -> Bool {
  gap = @tube.km_between_axes(other.tube)
  doubt = @tube.radius_km + other.tube.radius_km
  if doubt < (gap - km).abs() or doubt < km * tolerance { return gap <= km }

  (thick, thin) = if @tube.radius_km > other.tube.radius_km { (self, other) } else { (other, self) }
  thick.halves().any(half => half.comes_within(km, thin))
}

// A run of edges, as a tree, so that those which are far from an animal are passed over together.
type Outline { tube: Tube, south: Latitude, north: Latitude, parts: Parts }
type Parts = edge(Point, Point) | halves(Outline, Outline)

fn Outline.new(path: [Point]) -> Outline {
  if path.size <= 2 {
    (from, to) = (path[0], path[path.size - 1])
    return Outline {
      tube: short_way(from, to).tube,
      south: min(from.lat, to.lat),
      north: max(from.lat, to.lat),
      parts: :edge(from, to),
    }
  }

  middle = path.size / 2
  (first, second) = (Outline(path[..middle + 1]), Outline(path[middle..]))
  Outline {
    tube: first.tube.joined(second.tube),
    south: min(first.south, second.south),
    north: max(first.north, second.north),
    parts: :halves(first, second),
  }
}

fn Outline.comes_within(self, km: F64, step: Edge) -> Bool {
  if @tube.km_between_axes(step.tube) > km + @tube.radius_km + step.tube.radius_km { return false }
  match @parts {
    :edge(from, to) => short_way(from, to).comes_within(km, step)
    :halves(first, second) => first.comes_within(km, step) or second.comes_within(km, step)
  }
}

// Counts the edges that are due east of `point`. An edge has its southern end but not its northern,
// so a corner can't count twice. No place's edge crosses the 180th meridian.
fn Outline.crossings(self, point: Point) -> Int {
  if not (@south <= point.lat < @north) { return 0 }
  match @parts {
    :edge(from, to) => {
      (rise, run) = (to.lat - from.lat, to.lon - from.lon)
      side = (point.lat - from.lat) * run - (point.lon - from.lon) * rise
      if side.sign() == rise.sign() { 1 } else { 0 }
    }
    :halves(first, second) => first.crossings(point) + second.crossings(point)
  }
}

// The ground that's no further than `near_km` from a place.
pub type Vicinity { outline: Outline, has_inside: Bool, km: F64 }

pub fn Vicinity.new(place: Place) -> Vicinity {
  Vicinity {
    outline: Outline(place.path()),
    has_inside: place.kind is :area,
    km: max(place.near_km, touching_km),
  }
}

// Whether any part of the step is in it.
pub fn Vicinity.meets(self, from: Point, to: Point) -> Bool {
  // Latitude alone rules out most steps, and costs little.
  apart = max(@outline.south - max(from.lat, to.lat), min(from.lat, to.lat) - @outline.north)
  if to_radians(apart) * geo.earth_radius_km > @km { return false }

  (@has_inside and @outline.crossings(to) % 2 == 1)
    or @outline.comes_within(@km, short_way(from, to))
}

pub fn Vicinity.has(self, point: Point) -> Bool { @meets(point, point) }
