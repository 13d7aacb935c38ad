import ./samples { caribou, fix }

test "a route has one point a day, and a silent animal has none" {
  walker = caribou("A", [fix(12, 0.0), fix(13, 9.0), fix(36, 50.0)])
  svg = draw([walker, caribou("B", [])]).text()
  expect svg.contains(`points="470,555 470,45"`) and svg.count("<polyline") == 1
  expect draw([caribou("B", [])]).text() == ""
}
