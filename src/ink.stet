// Flat shapes of color, and how they're written in SVG.
import markup
import ./plane { Point }

// The wax resist and the indigo are in register. The other colors are blocked on afterward, and
// each block slips a little, by this many hands.
pub table Ink | color: Str | slip_x: F64 | slip_y: F64 {
  wax         | "#fbf0d5"  | 0.0         | 0.0
  indigo      | "#1b1c5e"  | 0.0         | 0.0
  ochre       | "#eda417"  | 0.9         | 0.7
  pink        | "#ff2a85"  | -0.8        | 0.8
  mud         | "#633312"  | 0.3         | -0.4
}

pub type Shape =
  | polygon(List<Point>)
  | blob(List<Point>)  // a polygon with its corners rounded away
  | dot(center: Point, radius: F64)

// Shapes that are printed together. A later layer covers an earlier one.
pub data Layer { ink: Ink, shapes: List<Shape> }

fn Shape.scaled(self, factor: F64) -> Shape {
  match self {
    :polygon(corners) => :polygon(corners.map(corner => corner.scaled(factor)))
    :blob(corners) => :blob(corners.map(corner => corner.scaled(factor)))
    :dot(center, radius) => :dot(center.scaled(factor), radius * factor)
  }
}

pub fn Layer.scaled(self, factor: F64) -> Layer {
  Layer { ink: @ink, shapes: @shapes.map(shape => shape.scaled(factor)) }
}

pub fn number(value: F64) -> Text { value.to_fixed(1) }

pub fn pair(point: Point) -> Text { "{number(point.x)},{number(point.y)}" }

fn Shape.path(self) -> Text {
  match self {
    :polygon(corners) => "M{corners.map(corner => pair(corner)).join(" ")}Z"
    :blob(corners) => {
      var path = "M{pair(corners[corners.size - 1].halfway_to(corners[0]))}Q"
      for at, corner in corners {
        path.add(" {pair(corner)} {pair(corner.halfway_to(corners[(at + 1) % corners.size]))}")
      }

      path + "Z"
    }
    :dot(center, radius) => {
      // Two arcs that are a little too small for their ends, which SVG enlarges into half circles.
      across = number(2.0 * radius)
      "M{pair(center.toward(180.0, radius))}a.1,.1 0 0 0 {across},0a.1,.1 0 0 0 -{across},0Z"
    }
  }
}

pub fn Layer.svg(self) -> Html {
  path = @shapes.map(shape => shape.path()).join("")
  slip = pair(Point { x: @ink.slip_x, y: @ink.slip_y })
  "<path fill='{@ink.color}' transform='translate({slip})' d='{path}'/>\n"
}

// Points that reach as far as the layers do in every direction.
pub fn extremes(layers: [Layer]) -> List<Point> {
  var points = List<Point>()
  for layer in layers {
    for shape in layer.shapes {
      match shape {
        :polygon(corners) | :blob(corners) => points.extend(corners)
        :dot(center, radius) => for side in 0..4 {
          points.push(center.toward(90.0 * F64(side), radius))
        }
      }
    }
  }

  points
}

// Points along the polygons' edges, so that none goes more than `spacing` sideways without one.
pub fn along_edges(layers: [Layer], spacing: F64) -> List<Point> {
  var points = List<Point>()
  for layer in layers {
    for shape in layer.shapes {
      :polygon(corners) = shape else continue
      for at, from in corners {
        to = corners[(at + 1) % corners.size]
        pieces = ((to.x - from.x).abs() / spacing).ceil().to_int() else panic("an edge is finite")
        for piece in 1..pieces { points.push(from.part_way_to(to, F64(piece) / F64(pieces))) }
      }
    }
  }

  points
}

test "a layer is one path, moved by its ink's slip" {
  corners: List<Point> = [plane.origin, Point { x: 4.0, y: 0.0 }, Point { x: 0.0, y: 2.0 }]
  expect Layer { ink: :pink, shapes: [:polygon(corners)] }.svg()
    .text()
    .contains("translate(-0.8,0.8)")
  expect Shape.polygon(corners).path() == "M0.0,0.0 4.0,0.0 0.0,2.0Z"
  expect Shape.blob(corners).path() == "M0.0,1.0Q 0.0,0.0 2.0,0.0 4.0,0.0 2.0,1.0 0.0,2.0 0.0,1.0Z"
}

test "a dot reaches its radius in every direction" {
  dot = Layer { ink: :wax, shapes: [:dot(Point { x: 10.0, y: 20.0 }, 3.0)] }
  expect plane.bounds(extremes([dot]))
    == plane.Bounds { left: 7.0, top: 17.0, right: 13.0, bottom: 23.0 }
}
