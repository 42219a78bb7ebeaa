// Reads a finished cloth back from its SVG, so that tests can look at what was really printed.
import ./ink { Ink, Layer, Shape }
import ./plane { Point }

// One repeat of the route on the cloth.
pub data Repeat { place: Point, scale: F64 }

// The text between the first `open` and the `close` that follows it.
pub fn between(text: Str, open: Str, close: Str) -> Str {
  (_, some(rest)) = text.cut_text(open) else panic("there's no {open}")
  (inside, some(_)) = rest.cut_text(close) else panic("there's no {close} after {open}")
  inside
}

pub fn number(text: Str) -> F64 { text.to_float() else panic("{text} isn't a number") }

pub fn point(text: Str) -> Point {
  (x, some(y)) = text.cut(',') else panic("{text} isn't a point")
  Point { x: number(x), y: number(y) }
}

fn shape(outline: Str) -> Shape {
  path = outline.strip_prefix("M") else panic("{outline} has no start")
  if path.cut('a') is (left, some(_)) {
    across = between(path, " 0 0 0 ", ",")
    expect path == "{left}a.1,.1 0 0 0 {across},0a.1,.1 0 0 0 -{across},0"
    radius = number(across) / 2.0
    return :dot(Point { x: point(left).x + radius, y: point(left).y }, radius)
  }

  if path.cut('Q') is (_, some(curves)) {
    // Each curve is a corner, and then the point where the curve ends.
    return :blob(curves.words().list().chunks(2).map(curve => point(curve[0])))
  }

  :polygon(path.words().map(corner => point(corner)))
}

fn route_paths(svg: Str) -> List<Str> {
  between(svg, "<defs><g id='route'>\n", "</g></defs>").lines()
}

fn layer(path: Str) -> Layer {
  color = between(path, "<path fill='", "'")
  dye = Ink.all.first_where(known => known.color == color) else panic("{color} isn't an ink")
  outlines = between(path, " d='", "'/>").split('Z').filter(outline => not outline.is_empty())
  Layer { ink: dye, shapes: outlines.map(outline => shape(outline)) }
}

// The route's marks, in the order that they're printed, without their slips.
pub fn layers(svg: Str) -> List<Layer> { route_paths(svg).map(path => layer(path)) }

// How far each of those layers is printed from where it was drawn.
pub fn slips(svg: Str) -> List<Point> {
  route_paths(svg).map(path => point(between(path, " transform='translate(", ")'")))
}

pub fn repeats(svg: Str) -> List<Repeat> {
  svg.lines().filter(line => line.starts_with("<use href='#route' transform='")).map(line => {
    Repeat {
      place: point(between(line, "translate(", ") ")),
      scale: number(between(line, ") scale(", ")'/>")),
    }
  })
}
