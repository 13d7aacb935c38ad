// Areas of ground, and the grid that divides the earth into squares.
import ./geo { Point, degree }

// An area between two parallels and two meridians, in millionths of a degree. It includes its
// edges.
pub data Area { south: Int, west: Int, north: Int, east: Int }

pub fn Area.at(point: Point) -> Area {
  Area { south: point.lat, west: point.lon, north: point.lat, east: point.lon }
}

pub spec fn Area.contains(self, point: Point) -> Bool {
  @south <= point.lat <= @north and @west <= point.lon <= @east
}

// Sharing just an edge or a corner counts, even on the 180th meridian or at a pole.
pub fn Area.touches(self, other: Area) -> Bool {
  share_a_parallel = @south <= other.north and other.south <= @north
  share_a_meridian = (@west <= other.east and other.west <= @east)
    or max(@east, other.east) - min(@west, other.west) >= 360 * degree
  share_a_pole = min(@north, other.north) >= 90 * degree or max(@south, other.south) <= -90 * degree
  (share_a_parallel and share_a_meridian) or share_a_pole
}

pub spec fn Area.is_apart_from(self, other: Area) -> Bool {
  every here: Point {
    every there: Point {
      not (@contains(here) and other.contains(there) and geo.is_same_place(here, there))
    }
  }
}

// Squares have to fit evenly, or those at the pole and the 180th meridian would be cut smaller.
pub type Height = Int where 1 <= it <= 90 * degree and (90 * degree) % it == 0
pub type Width = Int where 1 <= it <= 180 * degree and (180 * degree) % it == 0

// Its lines are counted from the equator and from Greenwich, so they don't depend on any position.
pub data Grid { height: Height, width: Width }

// A point on a line goes to the square north or east of it, where there is one.
pub fn Grid.square_at(self, point: Point) -> Area {
  claim result.contains(point) and @has_square(result)

  south = min(Int(point.lat), 90 * degree - 1).floor_div(@height) * @height
  west = min(Int(point.lon), 180 * degree - 1).floor_div(@width) * @width
  Area { south, west, north: south + @height, east: west + @width }
}

pub spec fn Grid.has_square(self, area: Area) -> Bool {
  area.north - area.south == @height
    and area.east - area.west == @width
    and area.south % @height == 0
    and area.west % @width == 0
}
