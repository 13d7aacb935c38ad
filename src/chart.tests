import ./geo { Point }
import ./samples { area }

test "any places fit inside the chart" (first: Point, others: List<Point>) {
  points = others + [first]
  spots =
    points.map(spot => Area { south: spot.lat, west: spot.lon, north: spot.lat, east: spot.lon })
  chart = around(spots) else panic("there's a place")
  for point in points {
    expect left < chart.x(point.lon) < left + plot_width and 0.0 < chart.y(point.lat) < plot_height
  }

  expect chart.background().text().count("<line") <= 20
}

test "north is up, east is right, and the lines are labeled" {
  chart = around([area(62.0, -100.0, 66.0, -92.0)]) else panic("there's an area")
  expect chart.y(66 * degree) == 45.0 and chart.y(62 * degree) == 555.0
  expect chart.x(-96 * degree) == 470.0 and chart.x(-92 * degree) == 693.569
  expect chart.background().text().contains(each(">63°N<", ">98°W<", ">100 km<"))
}

type Near = Int where -20 <= it <= 20
type Turn = Int where -180 <= it < 180

// Draws squares of one degree, which are `offsets` east of the meridian `turn`.
fn drawn_at(turn: Int, offsets: [Near]) -> List<(F64, F64)> {
  areas = offsets.map(offset => {
    west = F64((turn + offset + 180).floor_mod(360) - 180)
    area(70.0, west, 71.0, west + 1.0)
  })

  chart = around(areas) else return []
  areas.map(each => (chart.x(each.west), chart.size_of(each).0))
}

test "a herd looks the same at any longitude" (turn: Turn, offsets: List<Near>) {
  (here, there) = (drawn_at(0, offsets), drawn_at(each<Int>(turn, 180), offsets))
  for at, (x, size) in here {
    expect (there[at].0 - x).abs() < 0.002 and (there[at].1 - size).abs() < 0.002
  }
}

test "meridians are labeled on both sides of the 180th" {
  chart = around([area(70.0, 176.0, 71.0, 177.0), area(70.0, -177.0, 71.0, -176.0)])
    else panic("there are areas")
  expect chart.background().text().contains(each(">178°E<", ">180°E<", ">178°W<"))
}
