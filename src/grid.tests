import ./samples { area, point }

const quarter_by_half = Grid { height: degree / 4, width: degree / 2 }

test "a point's square is found in any hemisphere, on a line, and at the ends of the earth" {
  expect quarter_by_half.square_at(point(64.1, -96.1)) == area(64.0, -96.5, 64.25, -96.0)
  expect quarter_by_half.square_at(point(-0.1, 0.1)) == area(-0.25, 0.0, 0.0, 0.5)
  expect quarter_by_half.square_at(point(64.0, -96.0)) == area(64.0, -96.0, 64.25, -95.5)
  expect quarter_by_half.square_at(point(90.0, 180.0)) == area(89.75, 179.5, 90.0, 180.0)
}

test "areas touch if they share any point" {
  square = area(64.0, -97.0, 65.0, -96.0)
  expect square.touches(area(64.4, -96.6, 64.5, -96.5))  // inside it
  expect square.touches(area(64.4, -99.0, 64.5, -90.0))  // across it
  expect square.touches(area(65.0, -96.0, 66.0, -95.0))  // at its corner
  expect not square.touches(area(65.000001, -97.0, 66.0, -96.0))
}

test "areas touch across the 180th meridian, and at a pole" {
  (western, eastern) = (area(71.0, -180.0, 71.5, -179.0), area(71.0, 179.0, 71.5, 180.0))
  expect western.touches(eastern) and eastern.touches(western)
  expect not western.touches(area(71.0, 179.0, 71.5, 179.999999))
  expect not western.touches(area(72.0, 179.0, 72.5, 180.0))
  expect area(89.0, 10.0, 90.0, 11.0).touches(area(89.5, -97.0, 90.0, -96.0))
  expect area(-90.0, 10.0, -89.0, 11.0).touches(area(-90.0, -97.0, -89.5, -96.0))
}
