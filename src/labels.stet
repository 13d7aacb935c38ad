// Writes names on a chart, inside its frame and clear of each other where there's room.
import markup
import ./chart { plot, rounded }
import ./pixels { Pixel, Rectangle }

const font_size = 13.0
const line_height = 16.0
const margin = 4.0
const max_width = plot.right - plot.left - 2.0 * margin

// Where a name goes, from the pixel that it's for. `before` is the share of it that's left of its
// anchor.
pub table Position | anchor: Str | before: F64 | right: F64 | down: F64 {
  east             | "start"     | 0.0         | 9.0        | 0.0
  west             | "end"       | 1.0         | -9.0       | 0.0
  north            | "middle"    | 0.5         | 0.0        | -14.0
  south            | "middle"    | 0.5         | 0.0        | 14.0
  north_east       | "start"     | 0.0         | 5.0        | -16.0
  north_west       | "end"       | 1.0         | -5.0       | -16.0
  south_east       | "start"     | 0.0         | 5.0        | 16.0
  south_west       | "end"       | 1.0         | -5.0       | 16.0
  centered         | "middle"    | 0.5         | 0.0        | 0.0
}

// It has at least one choice, and the best comes first.
pub data Label { name: Text, choices: List<(Pixel, Position)> }

// The reader's font isn't known, so these are generous, even for one as wide as DejaVu Sans.
fn width_in_ems(char: Char) -> F64 {
  match char {
    'm' | 'w' | 'M' | 'W' | '%' | '@' => 1.05
    'a'..='z' | '0'..='9' | ' ' => 0.65
    '!'..='~' => 0.85
    'ᖎ'..='ᖖ' | 'ᙯ'..='ᙶ' => 1.8  // Each of these is two or three signs in one.
    else => 1.2
  }
}

// A name, at a font size that fits it in the frame.
data Lettering { name: Str, size: F64, width: F64 }

fn Lettering.new(name: Str) -> Lettering {
  ems = name.char_list().sum(width_in_ems)
  Lettering { name, size: min(font_size, max_width / ems), width: min(ems * font_size, max_width) }
}

// A name, and where it goes.
data Placement {
  lettering: Lettering,
  x: F64,
  y: F64,
  position: Position,
  covers: Rectangle,
  was_pushed: Bool,
}

// Pushes the name into the frame, if it would stick out.
fn Lettering.placed_at(self, pixel: Pixel, position: Position) -> Placement {
  wanted = (
    pixel.x + position.right - position.before * @width,
    pixel.y + position.down - line_height / 2.0,
  )
  left = max(min(wanted.0, plot.right - margin - @width), plot.left + margin)
  top = wanted.1.clamp(plot.top + margin, plot.bottom - margin - line_height)
  Placement {
    lettering: self,
    x: left + position.before * @width,
    y: top + font_size,
    position,
    covers: Rectangle { left, top, right: left + @width, bottom: top + line_height },
    was_pushed: (left, top) != wanted,
  }
}

fn Placement.svg(self) -> Html {
  """
    <text x="{rounded(@x)}" y="{rounded(@y)}" text-anchor="{@position.anchor}" font-size="{@lettering.size}">{@lettering.name}</text>

    """
}

// The room that's been reserved so far. A `crowded` name found none that was free. Only so many can
// be `clear`, so that list stays short however many places there are.
data Taken { clear: List<Rectangle>, crowded: List<Rectangle> = [] }

// Reserves the label's best choice that covers no clear name, or else its best of all.
fn Taken.reserve_beside(edit self, label: Label) -> Placement {
  lettering = Lettering(label.name)
  all = label.choices
    .map(((pixel, position)) => lettering.placed_at(pixel, position))
    .sorted_by(each => each.was_pushed)
  free = all.find_where(each => not @clear.any(other => other.overlaps(each.covers)))
  chosen = all[free else 0]
  if free is none { @crowded.push(chosen.covers) } else { @clear.push(chosen.covers) }
  chosen
}

const middle = Pixel { x: (plot.left + plot.right) / 2.0, y: (plot.top + plot.bottom) / 2.0 }

// The left and right ends of each free part of the line of text that's centered on `y`.
fn Taken.gaps_in_line(self, y: F64) -> List<(F64, F64)> {
  line = Rectangle { ..plot, top: y - line_height / 2.0, bottom: y + line_height / 2.0 }
  in_line =
    @clear.filter(each => each.overlaps(line)) + @crowded.filter(each => each.overlaps(line))
  var gaps = List<(F64, F64)>(), left = plot.left + margin
  for other in in_line.sorted_by(each => each.left) {
    if left < other.left { gaps.push((left, other.left)) }
    left = max(left, other.right)
  }

  gaps + [(left, plot.right - margin)]
}

// The pixel nearest the frame's middle on which a name can be centered without covering another.
fn Taken.nearest_room(self, width: F64) -> Pixel? {
  var found = List<Pixel>(), y = plot.top + margin + line_height / 2.0
  while y <= plot.bottom - margin - line_height / 2.0 {
    for (left, right) in @gaps_in_line(y) {
      if right - left < width { continue }
      found.push(Pixel { x: max(min(middle.x, right - width / 2.0), left + width / 2.0), y })
    }

    y += 1.0
  }

  found.min_by(pixel => pixel.distance_to(middle))
}

// Reserves the free room that's nearest the frame's middle, or else the middle itself.
fn Taken.reserve_anywhere(edit self, name: Str) -> Placement {
  lettering = Lettering(name)
  free = @nearest_room(lettering.width)
  chosen = lettering.placed_at(free else middle, :centered)

  // Names of one width pile up in the middle, and each repeat would slow the next search.
  if free is none { @crowded.push_unique(chosen.covers) } else { @clear.push(chosen.covers) }
  chosen
}

// Earlier labels choose first, and the names that may go `anywhere` take what's left. A white halo
// makes them readable on any shade.
pub fn draw(labels: [Label], anywhere: [Text] = []) -> Html {
  if labels.is_empty() and anywhere.is_empty() { return "" }
  var taken = Taken { clear: [chart.scale_bar_room] }
  var names = labels.map(label => taken.reserve_beside(label).svg())
  names += anywhere.map(name => taken.reserve_anywhere(name).svg())
  """
    <g class="names" fill="#1d2b36" stroke="white" stroke-width="5" stroke-linejoin="round" paint-order="stroke">{names}</g>
    """
}
