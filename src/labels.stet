// Writes names on a chart, inside its frame and clear of each other where there's room.
import markup
import ./chart { plot, rounded }
import ./pixels { Pixel, Rectangle }

const font_size = 13.0
const line_height = 16.0
const margin = 4.0

// Where a name goes, from the pixel that it's for. `before` is the share of it that's left of its
// anchor.
pub table Position | anchor: Str | before: F64 | right: F64 | down: F64 {
  east             | "start"     | 0.0         | 9.0        | 0.0
  west             | "end"       | 1.0         | -9.0       | 0.0
  north            | "middle"    | 0.5         | 0.0        | -14.0
  south            | "middle"    | 0.5         | 0.0        | 14.0
  north_east       | "start"     | 0.0         | 5.0        | -16.0
  north_west       | "end"       | 1.0         | -5.0       | -16.0
  south_east       | "start"     | 0.0         | 5.0        | 16.0
  south_west       | "end"       | 1.0         | -5.0       | 16.0
  centered         | "middle"    | 0.5         | 0.0        | 0.0
}

// It has at least one choice, and the best comes first.
pub data Label { name: Text, choices: List<(Pixel, Position)> }

// The reader's font isn't known, so these are generous, even for one as wide as DejaVu Sans.
fn width_in_ems(char: Char) -> F64 {
  match char {
    'm' | 'w' | 'M' | 'W' | '%' | '@' => 1.05
    'a'..='z' | '0'..='9' | ' ' => 0.65
    '!'..='~' => 0.85
    'ᖎ'..='ᖖ' | 'ᙯ'..='ᙶ' => 1.8  // Each of these is two or three signs in one.
    else => 1.2
  }
}

data Placement { x: F64, y: F64, position: Position, covers: Rectangle, was_pushed: Bool }

// Pushes the name into the frame, if it would stick out.
fn placement(pixel: Pixel, position: Position, width: F64) -> Placement {
  wanted = (
    pixel.x + position.right - position.before * width,
    pixel.y + position.down - line_height / 2.0,
  )
  left = max(min(wanted.0, plot.right - margin - width), plot.left + margin)
  top = wanted.1.clamp(plot.top + margin, plot.bottom - margin - line_height)
  Placement {
    x: left + position.before * width,
    y: top + font_size,
    position,
    covers: Rectangle { left, top, right: left + width, bottom: top + line_height },
    was_pushed: (left, top) != wanted,
  }
}

fn Label.svg(self, edit taken: List<Rectangle>) -> Html {
  ems = @name.char_list().sum(width_in_ems)
  size = min(font_size, (plot.right - plot.left - 2.0 * margin) / ems)
  all = @choices
    .map(((pixel, position)) => placement(pixel, position, ems * size))
    .sorted_by(each => each.was_pushed)
  clear = all.find_where(each => not taken.any(other => other.overlaps(each.covers)))
  chosen = all[clear else 0]

  // Only so many names can be clear, so this list stays short however many places there are.
  if clear is not none { taken.push(chosen.covers) }
  """
    <text x="{rounded(chosen.x)}" y="{rounded(chosen.y)}" text-anchor="{chosen.position.anchor}" font-size="{size}">{@name}</text>

    """
}

// Earlier labels choose first. A white halo makes them readable on any shade.
pub fn draw(labels: [Label]) -> Html {
  if labels.is_empty() { return "" }
  var taken: List<Rectangle> = [chart.scale_bar_room]
  names = labels.map(label => label.svg(edit taken))
  """
    <g class="names" fill="#1d2b36" stroke="white" stroke-width="5" stroke-linejoin="round" paint-order="stroke">{names}</g>
    """
}
