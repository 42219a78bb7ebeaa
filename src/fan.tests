fn planted(jump: vault.Jump) -> Planting {
  Planting { jump, foot: plane.origin, heading: 0, is_flipped: false }
}

test "the pole is stamped once for each tick" (jump: vault.Jump) {
  expect draw(planted(jump)).any(layer => {
    layer.shapes.count(shape => shape is :polygon(corners) and corners[0] == plane.origin)
      == jump.stamps().size
  })
}

test "a fan opens to the left, or to the right after a flip" {
  planting = planted(vault.Jump { legs: 100, run_up: 10, climb: 56 })
  expect place(planting, 0.0, 1.0).distance_to(Point { x: 0.0, y: -80.0 }) < 0.001
  expect place(Planting { ..planting, is_flipped: true }, 0.0, 1.0)
      .distance_to(Point { x: 0.0, y: 80.0 })
    < 0.001
  expect place(planting, -80.0, 1.0).x < 0.0 < place(planting, 80.0, 1.0).x
}

test "each grade of closeness has more ornament than any safer one" {
  var counts = List<(vault.Closeness, Int)>()
  for legs in 1..=100 {
    for climb in 0..=30 {
      jump = vault.Jump { legs, run_up: 11, climb }
      if not jump.crosses() { continue }
      counts.push(
        (vault.closeness(jump.spare()), draw(planted(jump)).sum(layer => layer.shapes.size))
      )
    }
  }

  ranges = vault.Closeness.all.map(
    grade => counts.filter(count => count.0 == grade).map(count => count.1).sorted()
  )
  for at in 1..ranges.size {
    safer = ranges[at - 1]
    expect safer[safer.size - 1] < ranges[at][0]
  }
}

test "every fall has a great blot of mud, and no crossing has any" (jump: vault.Jump) {
  blots = draw(planted(jump)).filter(layer => layer.ink == :mud)
  expect blots.size == if jump.crosses() { 0 } else { 1 }
  if plane.bounds(ink.extremes(blots)) is some(box) { expect box.width() > 1.5 * F64(jump.reach()) }
}
