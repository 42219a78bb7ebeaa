fn circle(radius: F64) -> List<Point> {
  List.filled_by(360, at => plane.origin.toward(F64(at), radius))
}

test "round motifs nest, and don't touch" {
  layout = arrange(circle(100.0), 1800.0, 1200.0) else panic("there's a motif")
  diameter = 200.0 * layout.scale
  for at, place in layout.places {
    for other in layout.places[..at] { expect place.distance_to(other) > diameter }
  }

  expect layout.places.any(place => 1.0 < place.y - 600.0 < diameter)
}

test "a motif of any shape is repeated, and shows whole at least once" {
  corner = Point { x: each(0.0, 40.0, 900.0, 1e9), y: each(0.0, 40.0, 900.0, 1e9) }
  layout = arrange([plane.origin, corner], 1800.0, 1200.0) else panic("there's a motif")
  expect 3 <= layout.places.size <= 25 * 25
  expect layout.places.any(place => {
    place.x >= 0.0
      and place.y >= 0.0
      and place.x + corner.x * layout.scale <= 1800.0
      and place.y + corner.y * layout.scale <= 1200.0
  })
}

expect arrange([], 1800.0, 1200.0) is none
