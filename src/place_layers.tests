import ./geo { Point }
import ./read_back { covered_by_names, is_readable, names_on }
import ./samples { area, place }

// Its middle is at (470, 300), and a degree is 85 pixels.
fn frame_at(lon: F64) -> Chart {
  chart.around([area(-3.0, lon, 3.0, lon)]) else panic("there's an area")
}

fn surrounding(name: Str) -> Place {
  place(name, :area, 0.0, [(-40.0, -40.0), (40.0, 0.0), (-40.0, 40.0)])
}

test "lines, areas and even spots are cut off at the frame" {
  layers = draw(frame_at(0.0), [
    place("Bay", :area, 0.0, [(0.0, 0.0), (0.0, 50.0), (50.0, 0.0)]),
    place("Cape", :spot, 0.0, [(3.5, 0.0)]),
    place("River", :line, 0.0, [(1.0, -90.0), (1.0, 90.0)]),
  ])
  expect layers.under.text().contains(`<polygon points="470,300 870,300 870,0 470,0 470,300"`)
  expect layers.under.text().contains(`<polyline points="470,300 870,300"`)
  expect layers.over.text().contains(`<polyline points="70,215 870,215"`)
  expect layers.over.text()
    .contains(`<polygon points="473.5,0 476,2.5 470,8.5 464,2.5 466.5,0 473.5,0"`)
}

test "a place that's out of view leaves nothing, however far it reaches" {
  hook = [(9.0, -9.0), (9.0, 9.0), (-9.0, 9.0), (8.0, 8.0)]
  layers = draw(frame_at(0.0), [
    place("Cape", :spot, 200.0, [(3.54, 0.0)]),
    place("Hook", each(:line, :area), 200.0, hook),
  ])
  expect layers.under.text() == "" and layers.over.text() == ""
}

test "an area that surrounds the frame fills it, with no outline" {
  under = draw(frame_at(0.0), [surrounding("Range")]).under
  expect under.text().count("<polygon") == 1 and not under.text().contains("<polyline")
}

test "places are drawn on both sides of the 180th meridian" {
  over = draw(frame_at(each(180.0, -180.0)), [
    place("East", :line, 0.0, [(0.0, -179.0), (0.0, -10.0), (0.0, 10.0)]),
    place("West", :line, 0.0, [(1.0, 178.0), (1.0, 180.0)]),
  ]).over
  expect over.text().count("<polyline") == 2
  expect over.text().contains(each(`"555,300 870,300"`, `"300,215 470,215"`))
}

test "a name is beside its spot, along its line or inside its area, and in view" {
  bent = [(-2.0, 0.0), (2.0, 0.0), (2.0, 3.0), (1.0, 1.0), (-1.0, 1.0), (-2.0, 3.0)]
  (named, tag) = each(
    (place("P", :spot, 0.0, [(0.0, 0.0)]), `x="479" y="305" text-anchor="start"`),
    (place("P", :line, 0.0, [(0.0, 0.0), (0.0, 90.0)]), `x="670" y="291" text-anchor="middle"`),
    (place("P", :area, 0.0, bent), `x="512.5" y="305" text-anchor="middle"`),
    (surrounding("P"), `x="470" y="305"`),
  )
  expect draw(frame_at(0.0), [named]).over.text().contains("<text {tag}")
}

type Degrees = Int where -8 <= it <= 8

test "a place of any shape is named once if it's drawn, and is drawn if a point is in view" (
  kind: Kind,
  corners: [(Degrees, Degrees); 5],
) {
  points = corners[..if kind is :spot { 1 } else { 5 }].map(((lat, lon)) => (F64(lat), F64(lon)))
  layers = draw(frame_at(0.0), [place("P", kind, 0.0, points)])
  is_drawn = "{layers.under.text()}{layers.over.text()}".contains("points=")
  expect names_on(layers.over.text()).size == if is_drawn { 1 } else { 0 }
  expect is_drawn or points.all(((lat, lon)) => lat.abs() > 3.0 or lon.abs() > 4.0)
}

type NameLength = Int where 1 <= it <= 120
type Surrounding = List<NameLength> where 1 <= it.size <= 12
data Neighbour { kind: Kind, name_length: NameLength, corners: [(Degrees, Degrees); 3] }

// How many of the names that start with "a" can be read.
fn readable_count(places: [Place]) -> Int {
  over = draw(frame_at(0.0), places).over
  all = covered_by_names(over.text(), name => 0.64 * F64(name.size))
  var count = 0
  for at, name in names_on(over.text()) {
    is_clear = is_readable(all[at], all) and not all[at].overlaps(chart.scale_bar_room)
    if name.starts_with("a") and is_clear { count += 1 }
  }

  count
}

// The other places crowd the middle, and leave at least 30 lines free.
test "an area that surrounds the frame has its name clear of every other" (
  lengths: Surrounding,
  neighbours: List<Neighbour>,
) {
  areas = lengths.map(length => surrounding("a".repeat(length)))
  others = neighbours.map(other => {
    points = other.corners[..if other.kind is :spot { 1 } else { 3 }].map(
      ((lat, lon)) => (F64(lat) / 50.0, F64(lon) / 50.0)
    )
    place("n".repeat(other.name_length), other.kind, 0.0, points)
  })

  expect readable_count(each(areas + others, others + areas)) == areas.size
}

test "such names fill the frame before they overlap" {
  // It has 35 lines above the scale bar. Each holds three names of 20 letters, or one that's
  // shrunk.
  (length, count) = each((20, 105), (100, 35), (101, 35), (107, 35), (300, 35))
  expect readable_count(List.filled(count, surrounding("a".repeat(length)))) == count
  crowd = List.filled(120, surrounding("a".repeat(length)))
  expect names_on(draw(frame_at(0.0), crowd).over.text()).size == 120
}

// ## The frame

fn frame_with(places: [Place]) -> Chart {
  chart_around([area(-3.0, 0.0, 3.0, 0.0)], places) else panic("there's an area")
}

test "the frame is kept if a spot is in view, or there are no spots" {
  far_line = place("River", :line, 0.0, [(20.0, 0.0), (21.0, 0.0)])
  expect frame_with([far_line]) == frame_at(0.0)

  // The one that's out of view is nearer to the middle.
  spots = [place("Above", :spot, 0.0, [(3.6, 0.0)]), place("Corner", :spot, 0.0, [(3.5, 4.7)])]
  expect frame_with(spots) == frame_at(0.0)
}

test "otherwise it widens to take in the nearest spot, even if a line is in view" {
  known = [
    place("Far", :spot, 0.0, [(0.0, -21.0)]),
    place("Near", :spot, 0.0, [(0.0, 20.0)]),
    place("River", :line, 0.0, [(0.0, -4.7), (1.0, -4.7)]),
  ]
  expect names_on(draw(frame_with(known), known).over.text()) == ["Near", "River"]
}

test "anywhere on earth, the frame has its spot and its areas, and loses nothing from view" (
  first: Point,
  others: List<Point>,
  spot: Point,
  offset: (Degrees, Degrees),
) {
  points = others.first_items(each(0, 1, 9)) + [first]
  areas = points.map(Area.at)
  camp = Place { name: "Camp", kind: :spot, near_km: 0.0, points: [spot] }
  (some(usual), some(frame)) =
    (chart.around(areas), chart_around(areas, [camp])) else panic("there's an area")
  expect view(frame, camp) is not none and frame.background().text().count("<line") <= 20
  for point in points {
    expect 70.0 < frame.x(point.lon) < 870.0 and 0.0 < frame.y(point.lat) < 600.0
  }

  step = each(8_000, 8_000_000)
  lat = geo.Latitude.of(first.lat + step * offset.0) else return
  lon = geo.Longitude.of(first.lon + step * offset.1) else return
  beside = Place { ..camp, points: [Point { lat, lon }] }
  expect view(usual, beside) is none or view(frame, beside) is not none
}
