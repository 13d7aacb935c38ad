import ./grid { Area }
import ./read_back { after_each, classes_on, number_in }
import ./samples { area, hour, may, place }

fn map_of(squares: [PublicSquare], cutoff_day: Int) -> PublicMap {
  PublicMap {
    season: may(),
    herd: none,
    cutoff: hour(cutoff_day * 24),
    policy_version: "A & B",
    squares,
    places: [],
  }
}

test "the map names just the days that it covers" {
  expect map_of([], 0).period() == "The season from 2026-05-01 is too recent to show."
  expect map_of([], 1).period() == "2026-05-01 to 2026-05-01"
  expect map_of([], 99).period() == "2026-05-01 to 2026-05-31"
}

test "a herd's name comes first, even if the season is too recent" {
  svg = PublicMap { ..map_of([], 0), herd: "<A & B>" }.svg().text()
  expect svg.contains(">&lt;A &amp; B&gt; herd: The season from 2026-05-01 is too recent to show.<")
}

test "each square is drawn in its place, and the legend has the shades that are used" {
  squares = [
    PublicSquare { area: area(59.0, -98.0, 60.0, -96.0), shade: :heavy },
    PublicSquare { area: area(60.0, -96.0, 61.0, -94.0), shade: :light },
  ]
  svg = map_of(squares, 99).svg().text()
  expect svg.contains(`x="215" y="300" width="255" height="255" fill="#9c3d1a"`)
  expect svg.contains(`x="470" y="45" width="255" height="255" fill="#f6d28b"`)
  expect svg.contains("Heavy use") and not svg.contains("Moderate use")
  expect svg.contains("policy A &amp; B.")
}

type Step = Int where 0 <= it < 6

test "the picture has each square once, in its own place and shade" (
  cells: List<(Step, Step, Shade)>,
) {
  // These two set the scale at 85 pixels for each square, and the top left corner at (215, 45).
  corners: List<(Step, Step, Shade)> = [(0, 0, :light), (5, 5, :light)]
  all = corners + cells
  squares = all.map(((row, column, shade)) => {
    (south, west) = (62.0 - F64(row), -102.0 + 2.0 * F64(column))
    PublicSquare { area: area(south, west, south + 1.0, west + 2.0), shade }
  })

  svg = map_of(squares, 99).svg().text()
  drawn = after_each(svg, `class="square" `).map(rest => copy rest.cut('/').0)
  expect drawn == all.map(((row, column, shade)) => {
    place = "x=\"{215 + 85 * column}\" y=\"{45 + 85 * row}\""
    "{place} width=\"85\" height=\"85\" fill=\"{color(shade)}\" stroke-width=\"1\""
  })
}

test "an empty map says so" {
  expect map_of([], 99).svg().text().contains("no squares to show")
}

fn with_places(squares: [PublicSquare]) -> Text {
  corners = [(60.1, -95.0), (60.2, -94.5), (60.3, -95.5)]
  known = [
    place("Camp", :spot, 0.0, corners[..1]),
    place("Esker", :line, 0.0, corners),
    place("Lake", :area, 0.0, corners),
  ]
  PublicMap { ..map_of(squares, 99), places: known }.svg().text()
}

test "areas lie under the squares, and lines, spots and names over them" {
  svg = with_places([PublicSquare { area: area(60.0, -96.0, 61.0, -94.0), shade: :heavy }])
  expect classes_on(svg).join(" ") == "area square line spot names"
}

test "a map with no squares shows no places" {
  expect with_places([]) == map_of([], 99).svg().text()
}

// ## Small squares

// The width and height of each square's color, less the white outline.
fn colored_sizes(squares: [PublicSquare]) -> List<(F64, F64)> {
  svg = map_of(squares, 99).svg().text()
  after_each(svg, `class="square"`).map(rest => {
    tag = rest.cut('/').0
    outline = number_in(tag, "stroke-width")
    (number_in(tag, "width") - outline, number_in(tag, "height") - outline)
  })
}

test "squares of 5 km can be seen on a map from the Kivalliq to Ellesmere Island" {
  areas = [area(61.0, -96.1, 61.05, -96.0), area(78.0, -80.1, 78.05, -80.0)]
  sizes = colored_sizes(areas.map(each => PublicSquare { area: each, shade: :heavy }))
  expect sizes.size == 2 and sizes.all(((width, height)) => width > 0.5 and height > 1.0)
}

type Hundredths = Int where 1 <= it <= 100
type Rows = Int where 10 <= it <= 3000

test "a square is colored at nearly its true size, however fine the grid and wide the map" (
  side: Hundredths,
  span: Rows,
) {
  // Two squares lie either side of 60°N, where a degree is half as wide as it's high.
  (size, reach) = (side * 10_000, (span + 2 * side) * 5_000)
  squares = [60_000_000 - reach, 60_000_000 + reach - size].map(south => PublicSquare {
    area: Area { south, west: 0, north: south + size, east: size },
    shade: :light,
  })

  true_height = 510.0 * F64(size) / F64(2 * reach)
  for (width, height) in colored_sizes(squares) {
    expect 0.8 < height / true_height < 1.02 and 0.8 < 2.0 * width / true_height < 1.02
  }
}
