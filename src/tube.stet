// Simple bounds for paths on the ground. They're in space, where the poles and the 180th meridian
// are like anywhere else.
import ./geo { earth_radius_km }

// In kilometres, from the earth's center.
data Vector { x: F64, y: F64, z: F64 }

fn Vector.minus(self, other: Vector) -> Vector {
  Vector { x: @x - other.x, y: @y - other.y, z: @z - other.z }
}

fn Vector.times(self, factor: F64) -> Vector {
  Vector { x: @x * factor, y: @y * factor, z: @z * factor }
}

fn Vector.dot(self, other: Vector) -> F64 { @x * other.x + @y * other.y + @z * other.z }

// The multiple of `direction` that's nearest to this.
fn Vector.along(self, direction: Vector) -> F64 {
  square = direction.dot(direction)
  if square == 0.0 { 0.0 } else { @dot(direction) / square }
}

// The part of this that's at right angles to `direction`.
fn Vector.across(self, direction: Vector) -> Vector { @minus(direction.times(@along(direction))) }

// A latitude and a longitude in radians. Unlike Points, any two have an exact middle.
pub data Angles { lat: F64, lon: F64 }

fn Angles.in_space(self) -> Vector {
  Vector { x: @lat.cos() * @lon.cos(), y: @lat.cos() * @lon.sin(), z: @lat.sin() }.times(
    earth_radius_km
  )
}

// Holds a path that goes from `start` to `end`, and stays within `radius_km` of the straight axis
// between them.
pub type Tube { start: Vector, end: Vector, pub readonly radius_km: F64 }

// The tube of a path that runs straight in latitude and longitude.
pub fn between(from: Angles, to: Angles) -> Tube {
  (north, east) = ((to.lat - from.lat).abs(), (to.lon - from.lon).abs())

  // This bounds the path's second derivative, and a path leaves its chord by at most an eighth of
  // that.
  bend = north * north + 2.0 * north * east + east * east * (from.lat.cos() + north)
  Tube { start: from.in_space(), end: to.in_space(), radius_km: earth_radius_km * bend / 8.0 }
}

// The tube of this path and then `next`, which starts where this one ends.
pub fn Tube.joined(self, next: Tube) -> Tube {
  axis = Tube { start: @start, end: next.end, radius_km: 0.0 }
  Tube { ..axis, radius_km: axis.km_from_axis(@end) + max(@radius_km, next.radius_km) }
}

fn Tube.km_from_axis(self, point: Vector) -> F64 {
  (axis, offset) = (@end.minus(@start), point.minus(@start))
  gap = offset.minus(axis.times(offset.along(axis).clamp(0.0, 1.0)))
  gap.dot(gap).sqrt()
}

pub fn Tube.km_between_axes(self, other: Tube) -> F64 {
  (axis, other_axis) = (@end.minus(@start), other.end.minus(other.start))

  // This finds the point of one axis that's nearest to the whole line through the other, and then
  // the point of the other that's nearest to that.
  offset = other.start.minus(@start)
  near = axis.times(offset.across(other_axis).along(axis.across(other_axis)).clamp(0.0, 1.0))
  share = near.minus(offset).along(other_axis).clamp(0.0, 1.0)
  @km_from_axis(other.start.minus(other_axis.times(-share)))
}
