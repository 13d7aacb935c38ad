// Draws and names places on a chart. Shapes are cut off at the frame, so what's beyond it isn't in
// the file.
import markup
import ./chart { Chart, rounded }
import ./grid { Area }
import ./labels { Label, Position }
import ./pixels { Pixel, Shape }
import ./places { Kind, Place, nearest_spot }

// The part of a place that's in view. A spot's run is one pixel, and only an area has fills.
data View { name: Text, kind: Kind, runs: List<Shape>, fills: List<Shape> }

fn view(frame: Chart, place: Place) -> View? {
  copies = frame.copies_of(place.path())
  runs = copies.flat_map(line => chart.plot.cut_line(line))
  var fills = if place.kind is :area { copies.map(ring => chart.plot.cut_ring(ring)) } else { [] }
  fills.retain(ring => not ring.is_empty())

  // With none of its outline in view, an area fills the whole frame or none of it.
  if runs.is_empty() and fills.all(ring => pixels.middle_of(ring) is none) { return none }
  View { name: place.name, kind: place.kind, runs, fills }
}

fn View.surrounds_frame(self) -> Bool { @runs.is_empty() }

// A chart around these areas. If no spot would be in view, it's widened to take in the nearest.
pub fn chart_around(areas: [Area], places: [Place]) -> Chart? {
  frame = try chart.around(areas)
  if places.any(place => place.kind is :spot and view(frame, place) is not none) { return frame }
  spot = nearest_spot(places, frame.middle()) else return frame
  chart.around(areas + [frame.largest_area(), Area.at(spot.points[0])])
}

fn points_text(shape: [Pixel]) -> Text {
  shape.map(pixel => "{rounded(pixel.x)},{rounded(pixel.y)}").join(" ")
}

// The grid lines and the scale bar show through it.
fn area_svg(area: View) -> Html {
  fills: List<Html> = area.fills.map(ring => """
    <polygon points="{points_text(ring)}" fill="#6aa5cf" fill-opacity="0.3" fill-rule="evenodd"/>
    """)
  "{fills}{area.runs.map(run => line_svg(run, "#5b8fb5", width: 1))}"
}

fn line_svg(run: [Pixel], color: Str, width: Int) -> Html {
  """
    <polyline points="{points_text(run)}" fill="none" stroke="{color}" stroke-width="{width}" stroke-linejoin="round" stroke-linecap="round"/>
    """
}

// It's a diamond, since a dot is the end of a route.
fn spot_svg(spot: Pixel) -> Html {
  diamond = [(0.0, -6.0), (6.0, 0.0), (0.0, 6.0), (-6.0, 0.0), (0.0, -6.0)].map(
    ((right, down)) => Pixel { x: spot.x + right, y: spot.y + down }
  )
  """
    <polygon points="{points_text(chart.plot.cut_ring(diamond))}" fill="#1d2b36" stroke="white"/>
    """
}

fn View.svg(self) -> Html {
  shapes = match @kind {
    :spot => @runs.map(run => spot_svg(run[0]))
    :line => @runs.map(run => line_svg(run, "#0a3fd6", width: 2))
    :area => [area_svg(self)]
  }

  "<g class=\"{@kind.name}\">{shapes}</g>\n"
}

// An area's name goes inside it if it can, and otherwise along its outline, as a line's does.
fn View.label(self) -> Label {
  if @kind is :spot {
    beside = Position.all.filter(position => position is not :centered)
    return Label { name: @name, choices: beside.map(position => (@runs[0][0], position)) }
  }

  var choices =
    @fills.filter_map(ring => pixels.middle_of(ring)).map(middle => (middle, Position.centered))
  if @runs.max_by(run => pixels.length_of(run)) is some(longest) {
    for share in [0.5, 0.3, 0.7, 0.1, 0.9] {
      pixel = pixels.along(longest, share)
      choices += [(pixel, :north), (pixel, :south)]
    }
  }

  Label { name: @name, choices }
}

// What goes under a map's squares or routes, and what goes over them.
pub data Layers { under: Html, over: Html }

fn layer(views: [View], kind: Kind) -> List<Html> {
  views.filter_map(each => if each.kind == kind { each.svg() } else { none })
}

pub fn draw(frame: Chart, places: [Place]) -> Layers {
  views = places.filter_map(place => view(frame, place))

  // Spots have the least room for their names, so they choose first.
  beside = views
    .sorted_by(each => each.kind is not :spot)
    .filter_map(each => if each.surrounds_frame() { none } else { each.label() })
  anywhere = views.filter(each => each.surrounds_frame()).map(each => each.name)
  names = labels.draw(beside, anywhere)
  Layers {
    under: "{layer(views, :area)}",
    over: "{layer(views, :line)}{layer(views, :spot)}{names}",
  }
}
