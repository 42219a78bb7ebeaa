fn motif_of(corners: [Point]) -> List<Layer> { [Layer { ink: :wax, shapes: [:polygon(corners)] }] }

fn circle(radius: F64) -> List<Point> {
  List.filled_by(360, at => plane.origin.toward(F64(at), radius))
}

test "round motifs nest, and don't touch" {
  layout = arrange(motif_of(circle(100.0)), 1800.0, 1200.0) else panic("there's a motif")
  diameter = 200.0 * layout.scale
  for at, place in layout.places {
    for other in layout.places[..at] { expect place.distance_to(other) > diameter }
  }

  expect layout.places.any(place => 1.0 < place.y - 600.0 < diameter)
}

test "a motif of any shape is repeated, and shows whole at least once" {
  corner = Point { x: each(0.0, 40.0, 900.0, 1e9), y: each(0.0, 40.0, 900.0, 1e9) }
  layout = arrange(motif_of([plane.origin, corner]), 1800.0, 1200.0) else panic("there's a motif")
  expect 3 <= layout.places.size <= 25 * 25
  expect layout.places.any(place => {
    place.x >= 0.0
      and place.y >= 0.0
      and place.x + corner.x * layout.scale <= 1800.0
      and place.y + corner.y * layout.scale <= 1200.0
  })
}

test "no repeat that would show at the cloth's edge is left out" {
  size = Point { x: each(40.0, 130.0, 900.0), y: each(40.0, 130.0, 900.0) }
  layout = arrange(motif_of([plane.origin, size]), 1800.0, 1200.0) else panic("there's a motif")
  places = layout.places

  // The repeats form a lattice, so one more step from a repeat through another lands on a third.
  for from in places {
    for through in places {
      next = Point { x: 2.0 * through.x - from.x, y: 2.0 * through.y - from.y }
      if -size.x * layout.scale < next.x - 0.1
          and next.x + 0.1 < 1800.0
          and -size.y * layout.scale < next.y - 0.1
          and next.y + 0.1 < 1200.0 {
        expect places.any(place => place.distance_to(next) < 0.001)
      }
    }
  }
}

expect arrange([], 1800.0, 1200.0) is none
