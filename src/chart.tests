import ./geo { Point }
import ./samples { area }

test "any places fit inside the chart" (first: Point, others: List<Point>) {
  points = others + [first]
  spots =
    points.map(spot => Area { south: spot.lat, west: spot.lon, north: spot.lat, east: spot.lon })
  chart = around(spots) else panic("there's a place")
  for point in points {
    expect left < chart.x(point.lon) < left + plot_width and 0.0 < chart.y(point.lat) < plot_height
  }

  expect chart.background().text().count("<line") <= 20
}

test "north is up, east is right, and the lines are labeled" {
  chart = around([area(62.0, -100.0, 66.0, -92.0)]) else panic("there's an area")
  expect chart.y(66 * degree) == 45.0 and chart.y(62 * degree) == 555.0
  expect chart.x(-96 * degree) == 470.0 and chart.x(-92 * degree) == 693.569
  expect chart.background().text().contains(each(">63°N<", ">98°W<", ">100 km<"))
}
