import ./geo { Fix }
import ./read_back { classes_on }
import ./samples { caribou, fix, place }

test "a route has one point a day, and a silent animal has none" {
  walker = caribou("A", [fix(12, 0.0), fix(13, 9.0), fix(36, 50.0)])
  svg = draw([walker, caribou("B", [])], []).text()
  expect svg.contains(`points="470,555 470,45"`) and svg.count("<polyline") == 1
  expect draw([caribou("B", [])], []).text() == ""
}

test "a route that crosses the 180th meridian doesn't go round the world" {
  fixes = List.filled_by(3, day => Fix {
    time: samples.hour(12 + 24 * day),
    point: samples.point(0.0, [179.0, 180.0, -179.0][day]),
  })

  expect draw([caribou("A", fixes)], []).text().contains(`points="130,300 470,300 810,300"`)
}

test "areas lie under the routes, and lines, spots and names over them" {
  corners = [(64.1, -96.1), (64.2, -96.0), (64.3, -96.2)]
  svg = draw(
    [caribou("A", [fix(12, 0.0), fix(36, 50.0)])],
    [
      place("Camp", :spot, 0.0, corners[..1]),
      place("Esker", :line, 0.0, corners),
      place("Lake", :area, 0.0, corners),
    ],
  )
  expect classes_on(svg.text()).join(" ") == "area route line spot names"
}
