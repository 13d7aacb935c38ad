// Draws the public map, as SVG. It's given no position, animal, protected area or private place, so
// it can't show one.
import markup
import time
import ./chart { Chart }
import ./place_layers
import ./places { Place }
import ./season { Season }
import ./sharing { PublicSquare, Shade }

pub data PublicMap {
  season: Season,
  herd: Text?,  // none for all herds
  cutoff: Moment,
  policy_version: Text,
  squares: List<PublicSquare>,
  places: List<Place>,
}

table color(shade: Shade) -> Str {
  :present  => "#3d8a8f"
  :light    => "#f6d28b"
  :moderate => "#e08a3c"
  :heavy    => "#9c3d1a"
}

table label(shade: Shade) -> Str {
  :present  => "Caribou were here"
  :light    => "Light use"
  :moderate => "Moderate use"
  :heavy    => "Heavy use"
}

const header_height = 90
const footer_height = 80

pub fn PublicMap.svg(self) -> Html {
  height = header_height + chart.height + footer_height
  herd = @herd.map(name => "{name} herd: ") else ""
  """
    <svg xmlns="http://www.w3.org/2000/svg" viewBox="0 0 {chart.width} {height}" font-family="sans-serif" fill="#1d2b36">
    <title>Where collared caribou were</title>
    <rect width="{chart.width}" height="{height}" fill="white"/>
    <text x="70" y="42" font-size="26" font-weight="bold">Where collared caribou were</text>
    <text x="70" y="70" font-size="16">{herd}{@period()}</text>
    <g transform="translate(0 {header_height})">{plot(@squares, @places)}</g>
    <g transform="translate(70 {header_height + chart.height})" font-size="14">
    {legend(@squares)}
    <text y="44">Caribou may have been in blank areas too. Not every place is shown, and few animals wear collars.</text>
    <text y="64">Released under the board's sharing policy {@policy_version}.</text>
    </g>
    </svg>
    """
}

fn PublicMap.period(self) -> Text {
  if @cutoff <= @season.start() {
    return "The season from {@season.first} is too recent to show."
  }

  "{@season.first} to {time.date(min(@cutoff, @season.end()) - 24h)}"
}

fn square_svg(frame: Chart, square: PublicSquare) -> Html {
  (x, y) = (frame.x(square.area.west), frame.y(square.area.north))
  (width, height) = frame.size_of(square.area)

  // The white outline mustn't cover a small square.
  outline = chart.rounded(min(min(width, height) / 10.0, 1.0))
  """
    <rect class="square" x="{x}" y="{y}" width="{width}" height="{height}" fill="{color(square.shade)}" stroke-width="{outline}"/>

    """
}

fn plot(squares: [PublicSquare], places: [Place]) -> Html {
  frame = place_layers.chart_around(squares.map(square => square.area), places)
    else return "<text x='450' y='300' text-anchor='middle'>There are no squares to show.</text>"
  drawn = squares.map(square => square_svg(frame, square))
  layers = place_layers.draw(frame, places)
  "{frame.background()}{layers.under}<g stroke='white'>{drawn}</g>{layers.over}"
}

fn legend(squares: [PublicSquare]) -> List<Html> {
  used = Shade.all.filter(shade => squares.any(square => square.shade == shade))
  List.filled_by(used.size, at => """
    <rect x="{at * 150}" y="4" width="18" height="18" fill="{color(used[at])}"/>
    <text x="{at * 150 + 26}" y="18">{label(used[at])}</text>
    """)
}
