import ./samples { point }

test "degrees are rounded to millionths, and have to be on the earth" {
  expect point(64.1234567, -96.5) == Point { lat: 64_123_457, lon: -96_500_000 }
  expect Point.from_degrees(each(90.1, -91.0, 1e300), 0.0) is none
  expect Point.from_degrees(0.0, each(180.1, -999.0)) is none
}

test "distances match known ones" {
  expect point(64.0, -96.0).km_to(point(65.0, -96.0)).to_fixed(1) == "111.2"
  expect point(60.0, 179.5).km_to(point(60.0, -179.5)).to_fixed(1) == "55.6"
  expect point(90.0, 0.0).km_to(point(-90.0, 0.0)).to_fixed(0) == "20015"
}

test "a distance is the same both ways" (a: Point, b: Point) {
  expect (a.km_to(b) - b.km_to(a)).abs() < 0.001
}

test "a center lies between its points, even across the 180th meridian" {
  expect center([point(64.0, -96.0), point(66.0, -96.0)]) == point(65.0, -96.0)
  expect center([point(70.0, 179.0), point(70.0, -177.0)]).lon == -179 * degree
}

test "a bearing runs clockwise from north" {
  expect point(64.0, -96.0).bearing_to(point(65.0, -96.0)) == 0.0
  expect point(64.0, -96.0).bearing_to(point(64.0, -95.9)).to_degrees().round() == 90.0
}

test "a place is written with its hemispheres" {
  expect point(64.31806, -96.0).describe(places: 4) == "64.3181°N 96°W"
  expect point(-0.004, 170.256).describe(places: 2) == "0°N 170.26°E"
}
