// Areas of ground, and the grid that divides the earth into squares.
import ./geo { Point, degree }

// An area between two parallels and two meridians, in millionths of a degree. It includes its
// edges.
pub data Area { south: Int, west: Int, north: Int, east: Int }

pub spec fn Area.contains(self, point: Point) -> Bool {
  @south <= point.lat <= @north and @west <= point.lon <= @east
}

// Sharing just an edge or a corner counts.
pub fn Area.touches(self, other: Area) -> Bool {
  @south <= other.north and other.south <= @north and @west <= other.east and other.west <= @east
}

// Squares have to fit evenly, or those at the pole and the 180th meridian would be cut smaller.
pub type Height = Int where 1 <= it <= 90 * degree and (90 * degree) % it == 0
pub type Width = Int where 1 <= it <= 180 * degree and (180 * degree) % it == 0

// Its lines are counted from the equator and from Greenwich, so they don't depend on any position.
pub data Grid { height: Height, width: Width }

// A point on a line goes to the square north or east of it, where there is one.
pub fn Grid.square_at(self, point: Point) -> Area {
  claim result.contains(point) and @has_square(result)

  south = min(Int(point.lat), 90 * degree - 1).floor_div(@height) * @height
  west = min(Int(point.lon), 180 * degree - 1).floor_div(@width) * @width
  Area { south, west, north: south + @height, east: west + @width }
}

pub spec fn Grid.has_square(self, area: Area) -> Bool {
  area.north - area.south == @height
    and area.east - area.west == @width
    and area.south % @height == 0
    and area.west % @width == 0
}
