// Shapes in a picture, and cutting them off at a rectangle.

pub data Pixel { x: F64, y: F64 }
pub type Shape = List<Pixel>

pub data Rectangle { left: F64, top: F64, right: F64, bottom: F64 }

pub fn Rectangle.overlaps(self, other: Rectangle) -> Bool {
  @left < other.right and other.left < @right and @top < other.bottom and other.top < @bottom
}

type Side = left | top | right | bottom

fn Rectangle.keeps(self, side: Side, pixel: Pixel) -> Bool {
  match side {
    :left => pixel.x >= @left
    :top => pixel.y >= @top
    :right => pixel.x <= @right
    :bottom => pixel.y <= @bottom
  }
}

fn at_x(from: Pixel, to: Pixel, x: F64) -> Pixel {
  Pixel { x, y: from.y + (x - from.x) / (to.x - from.x) * (to.y - from.y) }
}

fn at_y(from: Pixel, to: Pixel, y: F64) -> Pixel {
  Pixel { x: from.x + (y - from.y) / (to.y - from.y) * (to.x - from.x), y }
}

// The runs of `line` that one side leaves.
fn Rectangle.cut_at(self, side: Side, line: [Pixel]) -> List<Shape> {
  var runs = List<Shape>(), run = Shape()
  for at, pixel in line {
    is_kept = @keeps(side, pixel)
    if at > 0 and is_kept != @keeps(side, line[at - 1]) {
      run.push(match side {
        :left => at_x(line[at - 1], pixel, @left)
        :top => at_y(line[at - 1], pixel, @top)
        :right => at_x(line[at - 1], pixel, @right)
        :bottom => at_y(line[at - 1], pixel, @bottom)
      })

      if not is_kept { runs.push(replace(edit run, [])) }
    }

    if is_kept { run.push(pixel) }
  }

  if not run.is_empty() { runs.push(run) }
  runs
}

// The runs of `line` that are inside, or on a side.
pub fn Rectangle.cut_line(self, line: [Pixel]) -> List<Shape> {
  var runs: List<Shape> = [line]
  for side in Side.all { runs = runs.flat_map(run => @cut_at(side, run)) }
  runs
}

// A ring ends where it began. Returns one that fills just the part that's inside, by the even-odd
// rule. It may run along the sides, even where it fills nothing.
pub fn Rectangle.cut_ring(self, ring: [Pixel]) -> Shape {
  var rest: Shape = ring
  for side in Side.all {
    rest = @cut_at(side, rest).join([])
    if rest.first() is some(first) and first != rest.last() { rest.push(first) }
  }

  rest
}

// The middle of a ring's widest part at half its height, or none if it fills nothing there.
pub fn middle_of(ring: [Pixel]) -> Pixel? {
  heights = ring.map(pixel => pixel.y)
  y = (try heights.min() + try heights.max()) / 2.0
  var crossings = List<F64>()
  for at in 1..ring.size {
    if (ring[at - 1].y > y) != (ring[at].y > y) {
      crossings.push(at_y(ring[at - 1], ring[at], y).x)
    }
  }

  crossings.sort_by(x => x)
  parts = crossings.chunks(2).map(pair => (pair[0], pair[1]))
  (left, right) = try parts.max_by(part => part.1 - part.0)
  if left < right { Pixel { x: (left + right) / 2.0, y } } else { none }
}

pub fn Pixel.distance_to(self, other: Pixel) -> F64 { (other.x - @x).hypot(other.y - @y) }

pub fn length_of(line: [Pixel]) -> F64 {
  List.filled_by(line.size - 1, at => line[at].distance_to(line[at + 1])).sum()
}

// The pixel that's this share of the way along a line.
pub fn along(line: [Pixel], share: F64) -> Pixel {
  var left = share * length_of(line)
  for at in 1..line.size {
    (from, to) = (line[at - 1], line[at])
    length = from.distance_to(to)
    if left < length {
      part = left / length
      return Pixel { x: from.x + part * (to.x - from.x), y: from.y + part * (to.y - from.y) }
    }

    left -= length
  }

  line[line.size - 1]
}
