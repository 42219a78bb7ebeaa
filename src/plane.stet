// Points on the cloth, where y grows downward, as it does in SVG.

pub data Point { x: F64, y: F64 }

pub const origin = Point { x: 0.0, y: 0.0 }

// `heading` is in degrees clockwise from east.
pub fn Point.toward(self, heading: F64, distance: F64) -> Point {
  radians = heading.to_radians()
  Point { x: @x + distance * radians.cos(), y: @y + distance * radians.sin() }
}

pub fn Point.distance_to(self, other: Point) -> F64 { (other.x - @x).hypot(other.y - @y) }
