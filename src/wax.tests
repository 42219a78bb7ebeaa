import ./reader

// The points where the strokes of a path begin.
fn starts(element: Str) -> List<Point> {
  reader.between(element, " d='M", "'")
    .split('M')
    .map(stroke => { reader.point(stroke.cut(' ').0.cut('a').0) })
}

test "cracks and crumbs reach every part of the cloth" {
  paths = crackle(1800.0, 1200.0)
    .text()
    .lines()
    .filter(line => line.contains("<path "))
    .map(line => starts(line))
  expect paths.size == 4
  for points in paths {
    for (left, top) in [(0.0, 0.0), (900.0, 0.0), (0.0, 600.0), (900.0, 600.0)] {
      expect points.count(at => left < at.x < left + 900.0 and top < at.y < top + 600.0) > 20
    }
  }
}

test "no part of the crackle is too faint to see" {
  for line in crackle(1800.0, 1200.0).text().lines().filter(line => line.contains("<path ")) {
    expect reader.number(reader.between(line, "opacity='", "'")) > 0.3
    if line.contains("fill='none'") {
      expect reader.number(reader.between(line, "stroke-width='", "'")) > 0.5
    }
  }
}

test "ripples run from edge to edge, all the way down" {
  svg = ripples(1800.0, 1200.0).text()
  rows = reader.between(svg, `id="ripples" d="M`, `"`).split('M').list()
  expect svg.contains(`<use href="#ripples"`)
  var last_y = -26.0
  for row in rows {
    start = reader.point(row.cut('q').0)
    expect start.x <= 0.0 and start.x + 45.0 * F64(row.count("45,0")) >= 1800.0
    expect 0.0 < start.y - last_y <= 26.0
    last_y = start.y
  }

  expect last_y >= 1200.0
}
