// Draws one herd's routes for the board's report.
import markup
import ./animals { Animal }
import ./chart { Chart }
import ./daily_route { DailyRoute }
import ./geo { Fix }
import ./grid { Area }
import ./place_layers
import ./places { Place }

const colors: [Str; 6] = ["#1f6f8b", "#b4531a", "#4c7d3a", "#7a4c9a", "#a83258", "#6b5d3a"]

fn stretch_svg(frame: Chart, stretch: [Fix], color: Str) -> Html {
  line = stretch.map(fix => "{frame.x(fix.point.lon)},{frame.y(fix.point.lat)}").join(" ")
  """
    <polyline points="{line}" fill="none" stroke="{color}"/>
    """
}

fn route_svg(frame: Chart, animal: Animal, color: Str) -> Html {
  route = DailyRoute(animal)
  end = route.days.last()?.point else return ""
  """
    <g class="route"><title>{animal.id}</title>
    {route.stretches().map(stretch => stretch_svg(frame, stretch, color))}
    <circle cx="{frame.x(end.lon)}" cy="{frame.y(end.lat)}" r="4" fill="{color}"/></g>
    """
}

pub fn draw(animals: [Animal], places: [Place]) -> Html {
  visited = animals.flat_map(animal => DailyRoute(animal).days).map(fix => Area.at(fix.point))
  frame = place_layers.chart_around(visited, places) else return ""
  routes =
    List.filled_by(animals.size, at => route_svg(frame, animals[at], colors[at % colors.size]))
  layers = place_layers.draw(frame, places)
  key = if layers.over.text().is_empty() { "" } else { " Marks and lines with names are places." }
  has_gap = animals.any(animal => not animal.cuts.is_empty())
  gaps = if has_gap { " A gap in a line is time in another herd." } else { "" }
  """
    <figure><svg viewBox="0 0 {chart.width} {chart.height}">{frame.background()}{layers.under}{routes}{layers.over}</svg>
    <figcaption>Each line is one animal, and ends at a dot. Point at it to see which.{gaps}{key}</figcaption></figure>
    """
}
