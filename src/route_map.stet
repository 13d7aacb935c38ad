// Draws one herd's routes for the board's report.
import markup
import ./chart { Chart }
import ./geo { Point }
import ./grid { Area }
import ./movement
import ./place_layers
import ./places { Place }
import ./tracks { Animal }

const colors: [Str; 6] = ["#1f6f8b", "#b4531a", "#4c7d3a", "#7a4c9a", "#a83258", "#6b5d3a"]

fn route(animal: Animal) -> List<Point> { movement.daily(animal.fixes).map(fix => fix.point) }

fn route_svg(frame: Chart, animal: Animal, color: Str) -> Html {
  points = route(animal)
  end = points.last() else return ""
  line = points.map(point => "{frame.x(point.lon)},{frame.y(point.lat)}").join(" ")
  """
    <g class="route"><title>{animal.id}</title>
    <polyline points="{line}" fill="none" stroke="{color}"/>
    <circle cx="{frame.x(end.lon)}" cy="{frame.y(end.lat)}" r="4" fill="{color}"/></g>
    """
}

pub fn draw(animals: [Animal], places: [Place]) -> Html {
  visited = animals.flat_map(route).map(Area.at)
  frame = place_layers.chart_around(visited, places) else return ""
  routes =
    List.filled_by(animals.size, at => route_svg(frame, animals[at], colors[at % colors.size]))
  layers = place_layers.draw(frame, places)
  key = if layers.over.text().is_empty() { "" } else { " Marks and lines with names are places." }
  """
    <figure><svg viewBox="0 0 {chart.width} {chart.height}">{frame.background()}{layers.under}{routes}{layers.over}</svg>
    <figcaption>Each line is one animal, and ends at a dot. Point at it to see which.{key}</figcaption></figure>
    """
}
