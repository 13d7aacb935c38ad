// Writes names on a chart, inside its frame and clear of each other where there's room.
import markup
import ./chart { plot, rounded }
import ./pixels { Pixel, Rectangle }

const font_size = 13.0
const line_height = 16.0
const margin = 4.0
const max_width = plot.right - plot.left - 2.0 * margin

// Where a name goes, from the pixel that it's for. `before` is the share of it that's left of its
// anchor.
pub table Position | anchor: Str | before: F64 | right: F64 | down: F64 {
  east             | "start"     | 0.0         | 9.0        | 0.0
  west             | "end"       | 1.0         | -9.0       | 0.0
  north            | "middle"    | 0.5         | 0.0        | -14.0
  south            | "middle"    | 0.5         | 0.0        | 14.0
  north_east       | "start"     | 0.0         | 5.0        | -16.0
  north_west       | "end"       | 1.0         | -5.0       | -16.0
  south_east       | "start"     | 0.0         | 5.0        | 16.0
  south_west       | "end"       | 1.0         | -5.0       | 16.0
  centered         | "middle"    | 0.5         | 0.0        | 0.0
}

// It has at least one choice, and the best comes first.
pub data Label { name: Text, choices: List<(Pixel, Position)> }

// The reader's font isn't known, so these are generous, even for one as wide as DejaVu Sans.
fn width_in_ems(char: Char) -> F64 {
  match char {
    'm' | 'w' | 'M' | 'W' | '%' | '@' => 1.05
    'a'..='z' | '0'..='9' | ' ' => 0.65
    '!'..='~' => 0.85
    'ᖎ'..='ᖖ' | 'ᙯ'..='ᙶ' => 1.8  // Each of these is two or three signs in one.
    else => 1.2
  }
}

data Placement { x: F64, y: F64, position: Position, covers: Rectangle, was_pushed: Bool }

// Pushes the name into the frame, if it would stick out.
fn placement(pixel: Pixel, position: Position, width: F64) -> Placement {
  wanted = (
    pixel.x + position.right - position.before * width,
    pixel.y + position.down - line_height / 2.0,
  )
  left = max(min(wanted.0, plot.right - margin - width), plot.left + margin)
  top = wanted.1.clamp(plot.top + margin, plot.bottom - margin - line_height)
  Placement {
    x: left + position.before * width,
    y: top + font_size,
    position,
    covers: Rectangle { left, top, right: left + width, bottom: top + line_height },
    was_pushed: (left, top) != wanted,
  }
}

// A name, at a font size that fits it in the frame.
data Lettering { name: Str, size: F64, width: F64 }

fn Lettering.new(name: Str) -> Lettering {
  ems = name.char_list().sum(width_in_ems)
  Lettering { name, size: min(font_size, max_width / ems), width: min(ems * font_size, max_width) }
}

fn Lettering.svg(self, at: Placement) -> Html {
  """
    <text x="{rounded(at.x)}" y="{rounded(at.y)}" text-anchor="{at.position.anchor}" font-size="{@size}">{@name}</text>

    """
}

// What's been written so far. Only so many names can be clear, so that list stays short however
// many places there are.
data Taken { clear: List<Rectangle>, crowded: List<Rectangle> = [] }

fn Label.svg(self, edit taken: Taken) -> Html {
  lettering = Lettering(@name)
  all = @choices
    .map(((pixel, position)) => placement(pixel, position, lettering.width))
    .sorted_by(each => each.was_pushed)
  clear = all.find_where(each => not taken.clear.any(other => other.overlaps(each.covers)))
  chosen = all[clear else 0]
  if clear is none { taken.crowded.push(chosen.covers) } else { taken.clear.push(chosen.covers) }
  lettering.svg(chosen)
}

const middle = Pixel { x: (plot.left + plot.right) / 2.0, y: (plot.top + plot.bottom) / 2.0 }

// The left and right ends of each free part of the line of text that's centered on `y`.
fn gaps_in_line(y: F64, covered: [Rectangle]) -> List<(F64, F64)> {
  line = Rectangle { ..plot, top: y - line_height / 2.0, bottom: y + line_height / 2.0 }
  var gaps = List<(F64, F64)>(), left = plot.left + margin
  for other in covered.filter(each => each.overlaps(line)).sorted_by(each => each.left) {
    if left < other.left { gaps.push((left, other.left)) }
    left = max(left, other.right)
  }

  gaps + [(left, plot.right - margin)]
}

// The pixel nearest the frame's middle on which a name can be centered without covering another.
fn nearest_room(width: F64, covered: [Rectangle]) -> Pixel? {
  var found = List<Pixel>(), y = plot.top + margin + line_height / 2.0
  while y <= plot.bottom - margin - line_height / 2.0 {
    for (left, right) in gaps_in_line(y, covered) {
      if right - left < width { continue }
      found.push(Pixel { x: max(min(middle.x, right - width / 2.0), left + width / 2.0), y })
    }

    y += 1.0
  }

  found.min_by(pixel => pixel.distance_to(middle))
}

fn svg_anywhere(name: Str, edit covered: List<Rectangle>) -> Html {
  lettering = Lettering(name)
  chosen = placement(nearest_room(lettering.width, covered) else middle, :centered, lettering.width)
  covered.push_unique(chosen.covers)
  lettering.svg(chosen)
}

// Earlier labels choose first, and the names that may go `anywhere` take what's left. A white halo
// makes them readable on any shade.
pub fn draw(labels: [Label], anywhere: [Text] = []) -> Html {
  if labels.is_empty() and anywhere.is_empty() { return "" }
  var taken = Taken { clear: [chart.scale_bar_room] }
  var names = labels.map(label => label.svg(edit taken))
  var covered = taken.clear + taken.crowded
  names += anywhere.map(name => svg_anywhere(name, edit covered))
  """
    <g class="names" fill="#1d2b36" stroke="white" stroke-width="5" stroke-linejoin="round" paint-order="stroke">{names}</g>
    """
}
