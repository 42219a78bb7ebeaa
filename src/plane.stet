// Points on the cloth, where y grows downward, as it does in SVG.

pub data Point { x: F64, y: F64 }

pub const origin = Point { x: 0.0, y: 0.0 }

// `heading` is in degrees clockwise from east.
pub fn Point.toward(self, heading: F64, distance: F64) -> Point {
  radians = heading.to_radians()
  Point { x: @x + distance * radians.cos(), y: @y + distance * radians.sin() }
}

pub fn Point.seen_from(self, other: Point) -> Point { Point { x: @x - other.x, y: @y - other.y } }

pub fn Point.scaled(self, factor: F64) -> Point { Point { x: @x * factor, y: @y * factor } }

pub fn Point.distance_to(self, other: Point) -> F64 { (other.x - @x).hypot(other.y - @y) }

pub fn Point.halfway_to(self, other: Point) -> Point {
  Point { x: (@x + other.x) / 2.0, y: (@y + other.y) / 2.0 }
}

pub fn Point.part_way_to(self, other: Point, share: F64) -> Point {
  Point { x: @x + share * (other.x - @x), y: @y + share * (other.y - @y) }
}

pub data Bounds { left: F64, top: F64, right: F64, bottom: F64 }

// The smallest box around the points, if there are any.
pub fn bounds(points: [Point]) -> Bounds? {
  first = try points.first()
  var box = Bounds { left: first.x, top: first.y, right: first.x, bottom: first.y }
  for point in points {
    box.left = min(box.left, point.x)
    box.top = min(box.top, point.y)
    box.right = max(box.right, point.x)
    box.bottom = max(box.bottom, point.y)
  }

  box
}

pub fn Bounds.width(self) -> F64 { @right - @left }

pub fn Bounds.height(self) -> F64 { @bottom - @top }

pub fn Bounds.center(self) -> Point {
  Point { x: (@left + @right) / 2.0, y: (@top + @bottom) / 2.0 }
}
