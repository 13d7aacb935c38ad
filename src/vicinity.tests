import ./places { Kind, NearKm }
import ./samples { place, point }

test "a line follows its parallel, and not a great circle" {
  river = Vicinity(place("River", :line, 12.0, [(64.1, -120.0), (64.1, -70.0)]))
  expect river.has(point(each(64.0, 64.1, 64.2), each(-120.0, -95.0, -71.3)))
  expect not river.has(each(point(63.99, -95.0), point(66.2, -95.0), point(64.1, -69.7)))
}

test "with 0 km, touching counts and missing by 11 cm doesn't" {
  river = Vicinity(place("River", :line, 0.0, [(60.0, -100.0), (62.0, -96.0), (62.0, -90.0)]))
  expect river.has(each(point(60.0, -100.0), point(60.7, -98.6), point(62.0, -93.3)))
  expect river.meets(point(62.0, -91.0), point(62.0, -80.0))
  expect river.meets(point(61.0, -89.0), point(63.0, -91.0))
  expect not river.has(point(60.700001, -98.6))
  expect not river.meets(point(62.000001, -99.0), point(62.000001, -89.0))
}

test "ground that an area goes round twice is outside it" {
  corners = [(66.0, -95.0), (60.0, -92.0), (64.0, -100.0), (64.0, -90.0), (60.0, -98.0)]
  star = Vicinity(place("Star", :area, 0.0, corners))
  expect star.has(point(65.0, -95.0)) and not star.has(point(63.0, -95.0))
  expect not star.has(point(each(60.0, 64.0, 66.0), -101.0))
}

test "steps and distances cross the 180th meridian" {
  (west, east) = (point(70.0, 179.0), point(70.0, -179.0))
  (from, to) = each((west, east), (east, west))
  expect Vicinity(place("Near", :spot, 0.0, [(70.0, each(179.5, 180.0, -180.0))])).meets(from, to)
  expect not Vicinity(place("Far", :spot, 200.0, [(70.0, 0.0)])).meets(from, to)
  expect Vicinity(place("Across", :spot, 58.0, [(70.0, -179.5)])).has(west)
}

test "a step goes round a pole, but a distance goes over it" {
  (here, opposite) = (point(89.9, -90.0), point(89.9, 90.0))
  expect not Vicinity(place("Pole", :spot, 11.0, [(90.0, 5.0)])).meets(here, opposite)
  expect Vicinity(place("Pole", :spot, 0.0, [(90.0, 5.0)])).has(point(90.0, -120.0))
  expect Vicinity(place("Beyond", :spot, 22.3, [(89.9, 90.0)])).has(here)
}

// ## A slow model

const pieces = 50

fn points_along(from: Point, to: Point) -> List<Point> {
  ways: List<Int> = [0, -360 * degree, 360 * degree]
  east = ways.map(turn => to.lon - from.lon + turn).sorted_by(way => way.abs())[0]
  List.filled_by(pieces + 1, at => Point {
    lat: from.lat + (to.lat - from.lat) * at / pieces,
    lon: (from.lon + east * at / pieces + 180 * degree).floor_mod(360 * degree) - 180 * degree,
  })
}

fn widest_gap(points: [Point]) -> F64 {
  List.filled_by(points.size - 1, at => points[at].km_to(points[at + 1])).max() else 0.0
}

// Counts the edges to the north.
fn is_inside(spot: Point, corners: [Point]) -> Bool {
  var inside = false
  for at, from in corners {
    to = corners[(at + 1) % corners.size]
    if (from.lon > spot.lon) == (to.lon > spot.lon) { continue }
    share = F64(spot.lon - from.lon) / F64(to.lon - from.lon)
    if F64(from.lat) + share * F64(to.lat - from.lat) > F64(spot.lat) { inside = not inside }
  }

  inside
}

// The least and the most that the distance can be, going by points along the step and each edge.
fn km_range(kind: Kind, points: [Point], from: Point, to: Point) -> (F64, F64) {
  walked = points_along(from, to)
  if kind is :area and walked.any(spot => is_inside(spot, points)) { return (0.0, 0.0) }

  edge_count = if kind is :line { points.size - 1 } else { points.size }
  drawn = List
    .filled_by(edge_count, at => at)
    .flat_map(at => points_along(points[at], points[(at + 1) % points.size]))
  most = walked.flat_map(a => drawn.map(b => a.km_to(b))).min() else panic("there are points")
  (most - widest_gap(walked) - widest_gap(drawn), most)
}

// Each has a grid of 21 by 21 points. The angles are in thousandths of a degree.
table Region | south: Int | west: Int | row_height: Int | column_width: Int {
  ford       | 64_000     | -96_000   | 1               | 2
  barrens    | 62_000     | -100_000  | 200             | 400
  equator    | -2_000     | -2_000    | 200             | 200
  arctic     | 70_000     | -170_000  | 200             | 9_000
  north_pole | 88_000     | 0         | 100             | 9_000
  south_pole | -90_000    | -90_000   | 10              | 9_000
}

type Line = Int where 0 <= it <= 20
type Cell = (Line, Line)

fn Region.at(self, cell: Cell) -> Point {
  Point {
    lat: 1000 * (@south + cell.0 * @row_height),
    lon: 1000 * (@west + cell.1 * @column_width),
  }
}

type Count = Int where 3 <= it <= 7

test "a position or a step is in a vicinity just when the model says, to within 1%" (
  kind: Kind,
  cells: [Cell; 7],
  count: Count,
  start: Cell,
  end: Cell,
) {
  region = each(Region.all)
  points = cells[..if kind is :spot { 1 } else { count }].map(cell => region.at(cell))
  (from, to) = (region.at(start), region.at(each(start, end)))
  (least, most) = km_range(kind, points, from, to)
  for (km, is_met) in [(0.99 * least - 0.001, false), (1.01 * most + 0.001, true)] {
    near_km = NearKm.of(km) else continue
    expect Vicinity(Place { name: "P", kind, near_km, points }).meets(from, to) == is_met
  }
}

fn side_of(a: Cell, b: Cell, c: Cell) -> Int {
  ((b.0 - a.0) * (c.1 - a.1) - (b.1 - a.1) * (c.0 - a.0)).sign()
}

fn lies_on(cell: Cell, a: Cell, b: Cell) -> Bool {
  side_of(a, b, cell) == 0 and (a <= cell <= b or b <= cell <= a)
}

test "with 0 km, a step meets a line just when they share a point" (
  cells: [Cell; 6],
  a: Cell,
  b: Cell,
) {
  shares_a_point = List.filled_by(5, at => (cells[at], cells[at + 1])).any(((c, d)) => {
    (side_of(a, b, c) * side_of(a, b, d) < 0 and side_of(c, d, a) * side_of(c, d, b) < 0)
      or lies_on(a, c, d)
      or lies_on(b, c, d)
      or lies_on(c, a, b)
      or lies_on(d, a, b)
  })

  // At a pole, a whole row of the grid is one point.
  region = each<Region>(:ford, :barrens, :equator, :arctic)
  line = Place { name: "P", kind: :line, near_km: 0.0, points: cells.map(cell => region.at(cell)) }
  expect Vicinity(line).meets(region.at(a), region.at(b)) == shares_a_point
}
