// Fits a part of the earth into an SVG picture, with north at the top.
import markup
import ./geo { Point, degree, to_degrees }
import ./grid { Area }
import ./pixels { Pixel, Rectangle, Shape }

// The picture's size, which includes margins for the labels.
pub const width = 900
pub const height = 630
const left = 70.0
const plot_width = 800.0
const plot_height = 600.0
pub const plot = Rectangle { left, top: 0.0, right: left + plot_width, bottom: plot_height }

// The share of the frame's width or height that a chart's areas may fill.
const filled = 0.85

const km_per_degree = 111.195

// Longitudes are counted east from this, for one turn of the earth. So a chart can cross Greenwich
// or the 180th meridian, whichever isn't the seam.
table Seam           | lon: Int {
  opposite_greenwich | -180 * degree
  greenwich          | 0
}

fn Seam.unwrap(self, lon: Int) -> Int {
  if lon < @lon { lon + 360 * degree } else { lon }
}

// The western and eastern limits of these areas.
fn Seam.limits(self, areas: [Area]) -> (Int, Int)? {
  west = try areas.map(area => @unwrap(area.west)).min()
  east = try areas.map(area => @unwrap(area.west) + area.east - area.west).max()
  (west, east)
}

// The top left corner in degrees, and the scales in pixels for each degree.
pub type Chart { north: F64, west: F64, x_scale: F64, y_scale: F64, seam: Seam }

// Returns a chart that shows all these areas, or none if there aren't any.
pub fn around(areas: [Area]) -> Chart? {
  south = to_degrees(try areas.map(area => area.south).min())
  north = to_degrees(try areas.map(area => area.north).max())
  (seam, (low_lon, high_lon)) = try Seam.all
    .filter_map(each => each.limits(areas).map(limits => (each, limits)))
    .min_by(((_, (low, high))) => high - low)
  (west, east) = (to_degrees(low_lon), to_degrees(high_lon))
  middle = (south + north) / 2.0

  // The lower limits keep the scales finite at a pole, and for a single point.
  narrowing = max(middle.to_radians().cos(), 0.01)
  fit = min(plot_height / max(north - south, 0.1), plot_width / max((east - west) * narrowing, 0.1))
  y_scale = filled * fit
  x_scale = y_scale * narrowing
  Chart {
    north: middle + plot_height / 2.0 / y_scale,
    west: (west + east) / 2.0 - plot_width / 2.0 / x_scale,
    x_scale,
    y_scale,
    seam,
  }
}

fn millionths(degrees: F64) -> Int { geo.from_degrees(degrees) else panic("a chart is finite") }

fn longitude(degrees: F64) -> geo.Longitude {
  (millionths(degrees) + 180 * degree).floor_mod(360 * degree) - 180 * degree
}

pub fn Chart.middle(self) -> Point {
  Point {
    lat: millionths(@north - plot_height / 2.0 / @y_scale),
    lon: longitude(@west + plot_width / 2.0 / @x_scale),
  }
}

// The largest area that gives this chart. So a chart around this and more shows all that it does.
pub fn Chart.largest_area(self) -> Area {
  middle = @middle()
  half_height = millionths(filled * plot_height / 2.0 / @y_scale)
  half_width = millionths(filled * plot_width / 2.0 / @x_scale)
  west = longitude(to_degrees(middle.lon - half_width))
  Area {
    south: middle.lat - half_height,
    west,
    north: middle.lat + half_height,
    east: west + 2 * half_width,
  }
}

// Whole pixels wouldn't do, since a square can be smaller than one.
pub fn rounded(pixels: F64) -> F64 { (pixels * 1000.0).round() / 1000.0 }

pub fn Chart.x(self, lon: Int) -> F64 {
  rounded(left + (to_degrees(@seam.unwrap(lon)) - @west) * @x_scale)
}

pub fn Chart.y(self, lat: Int) -> F64 { rounded((@north - to_degrees(lat)) * @y_scale) }

// Where a path lies, and where it lies a turn of the earth to the west and the east. Unlike squares
// and routes, a place may cross the seam, or be in view beyond it.
pub fn Chart.copies_of(self, path: [Point]) -> List<Shape> {
  [-360.0, 0.0, 360.0].map(turn => path.map(point => Pixel {
    x: left + (to_degrees(point.lon) + turn - @west) * @x_scale,
    y: (@north - to_degrees(point.lat)) * @y_scale,
  }))
}

// The width and height of an area, in pixels.
pub fn Chart.size_of(self, area: Area) -> (F64, F64) {
  (
    rounded(to_degrees(area.east - area.west) * @x_scale),
    rounded(to_degrees(area.north - area.south) * @y_scale),
  )
}

// Returns the first of 1, 2, 5, 10, 20 and so on that's at least `least`.
fn round_number(least: F64) -> Int {
  var power = 1
  loop {
    for digit in [1, 2, 5] {
      if F64(digit * power) >= least { return digit * power }
    }

    power *= 10
  }
}

// Returns up to ten round angles from `low` to `high` degrees, leaving out any that aren't from
// `least` to `most`.
fn round_angles(low: F64, high: F64, least: Int, most: Int) -> List<Int> {
  step = round_number((high - low) * F64(degree) / 9.0)
  first = (low * F64(degree)).to_int_clamped(least, most).ceil_div(step)
  last = (high * F64(degree)).to_int_clamped(least, most).floor_div(step)
  List.filled_by(last - first + 1, at => (first + at) * step)
}

// The ground, with labeled parallels and meridians.
pub fn Chart.background(self) -> Html {
  var lines = List<Html>()
  for lat in round_angles(@north - plot_height / @y_scale, @north, -90 * degree, 90 * degree) {
    y = @y(lat)
    lines.push("""
      <line x1="{left}" x2="{left + plot_width}" y1="{y}" y2="{y}" stroke="#c5d0d8"/>
      <text x="{left - 6.0}" y="{y.round() + 4.0}" text-anchor="end">{geo.latitude_text(lat)}</text>
      """)
  }

  for lon in round_angles(
    @west,
    @west + plot_width / @x_scale,
    @seam.lon,
    @seam.lon + 360 * degree,
  ) {
    x = @x(lon)
    lines.push("""
      <line x1="{x}" x2="{x}" y1="0" y2="{plot_height}" stroke="#c5d0d8"/>
      <text x="{x}" y="{plot_height + 18.0}" text-anchor="middle">{geo.longitude_text(lon)}</text>
      """)
  }

  """
    <rect x="{left}" width="{plot_width}" height="{plot_height}" fill="#f1f5f7" stroke="#8a9aa6"/>
    <g font-size="13" fill="#4a5a66">{lines}{@scale_bar()}</g>
    """
}

// The most that the scale bar and its text can cover.
pub const scale_bar_room = Rectangle { ..plot, top: plot_height - 28.0, right: left + 240.0 }

// It's exact at the chart's middle latitude.
fn Chart.scale_bar(self) -> Html {
  pixels_per_km = @y_scale / km_per_degree
  km = round_number(60.0 / pixels_per_km)
  length = (F64(km) * pixels_per_km).round()
  """
    <rect x="{left + 16.0}" y="{plot_height - 20.0}" width="{length}" height="4"/>
    <text x="{left + 22.0 + length}" y="{plot_height - 14.0}">{km} km</text>
    """
}
