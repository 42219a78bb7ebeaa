fn planted(jump: vault.Jump) -> Planting {
  Planting { jump, foot: plane.origin, heading: 0, is_flipped: false }
}

test "the pole is stamped once for each tick" (jump: vault.Jump) {
  expect draw(planted(jump))[0].shapes.size == jump.stamps().size
}

test "a fan opens to the left, or to the right after a flip" {
  planting = planted(vault.Jump { legs: 100, run_up: 10, climb: 56 })
  expect place(planting, 0.0, 1.0).distance_to(Point { x: 0.0, y: -80.0 }) < 0.001
  expect place(Planting { ..planting, is_flipped: true }, 0.0, 1.0)
      .distance_to(Point { x: 0.0, y: 80.0 })
    < 0.001
  expect place(planting, -80.0, 1.0).x < 0.0 < place(planting, 80.0, 1.0).x
}
