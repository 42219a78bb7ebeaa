fn planted(jump: vault.Jump) -> Planting {
  Planting { jump, foot: plane.origin, heading: 0, is_flipped: false }
}

test "a fan opens to the left, or to the right after a flip" {
  planting = planted(vault.Jump { legs: 100, run_up: 10, climb: 56 })
  expect place(planting, 0.0, 1.0).distance_to(Point { x: 0.0, y: -80.0 }) < 0.001
  expect place(Planting { ..planting, is_flipped: true }, 0.0, 1.0)
      .distance_to(Point { x: 0.0, y: 80.0 })
    < 0.001
  expect place(planting, -80.0, 1.0).x < 0.0 < place(planting, 80.0, 1.0).x
}

// Where a point of a fan at the origin, facing right, belongs in `planting`'s fan.
fn moved(point: Point, planting: Planting) -> Point {
  y = if planting.is_flipped { -point.y } else { point.y }
  turn = F64(planting.heading).to_radians()
  Point {
    x: planting.foot.x + point.x * turn.cos() - y * turn.sin(),
    y: planting.foot.y + point.x * turn.sin() + y * turn.cos(),
  }
}

fn anchors(layers: [Layer]) -> List<Point> {
  layers.flat_map(layer => layer.shapes.flat_map(shape => shape_anchors(shape)))
}

fn shape_anchors(shape: Shape) -> List<Point> {
  match shape {
    :polygon(corners) | :blob(corners) => corners
    :dot(center, _) => [center]
  }
}

// The middle of the blot of mud, which its innermost ring of bubbles goes around.
fn mud_center(layers: [Layer]) -> Point {
  at = layers.find_where(layer => layer.ink == :mud) else panic("there's no mud")
  ring = anchors([layers[at + 3]])
  Point { x: ring.sum(p => p.x) / F64(ring.size), y: ring.sum(p => p.y) / F64(ring.size) }
}

test "a fan of each kind, and its mud, move with the foot, the heading and the flip" {
  // After 14 paces, these are the five grades and two near misses. After 2, most are bad falls.
  jump = vault.Jump { legs: 100, run_up: each(14, 2), climb: each(0, 72, 77, 80, 83, 84, 100) }
  foot = Point { x: -310.0, y: 47.0 }
  planting = Planting { jump, foot, heading: each(0, 90, 217), is_flipped: each(false, true) }
  wanted = anchors(draw(planted(jump))).map(point => moved(point, planting))
  found = anchors(draw(planting))
  expect found.size == wanted.size
  for at, point in found { expect point.distance_to(wanted[at]) < 0.001 }
  if not jump.crosses() {
    (plain, turned) = (blot(planted(jump), growth: 1.0), blot(planting, growth: 1.0))
    expect mud_center(turned).distance_to(moved(mud_center(plain), planting)) < 0.001
  }
}

// Whether the layer has a spoke from the origin for each tick, which leans as the pole did. Past
// upright the climb is over, so the spoke is at least as long as the vaulter's reach.
fn is_stamped(layer: Layer, jump: vault.Jump) -> Bool {
  stamps = jump.stamps()
  if layer.shapes.size != stamps.size { return false }
  for at, angle in stamps {
    :polygon([foot, left, right]) = layer.shapes[at] else return false
    tip = left.halfway_to(right)
    length = foot.distance_to(tip)
    lean = tip.x.atan2(-tip.y).to_degrees()
    shortest = if angle >= 0 { 24.0 + F64(jump.climb) } else { 24.0 }
    if foot != plane.origin
        or left.distance_to(right) < 0.05
        or (lean - F64(angle) / 100.0).abs() > 0.05
        or not (0.99 * shortest < length < 1.07 * (24.0 + F64(jump.climb))) {
      return false
    }
  }

  true
}

test "each spoke leans as the pole did at its tick" (any_jump: vault.Jump) {
  jump = each(any_jump, vault.Jump { legs: 100, run_up: 14, climb: each(72, 77, 80, 83, 84) })
  expect draw(planted(jump)).any(layer => is_stamped(layer, jump))
}

// The prints in README.md's table.
type Look = spokes | buds | flower | crowned | plumed

// Tells the prints apart by eye: by their petals, their bands of color, and how far they spread.
fn look_of(jump: vault.Jump) -> Look {
  layers = draw(planted(jump))
  shapes = layers.flat_map(layer => layer.shapes)
  if not shapes.any(shape => shape is :blob(_)) { return :spokes }
  if not shapes.any(shape => shape is :polygon(corners) and corners.size > 3) { return :buds }
  heights = anchors(layers).map(point => {
    point.distance_to(plane.origin) / length(planted(jump), point.x.atan2(-point.y).to_degrees())
  })

  if heights.any(height => height > 1.5) { return :plumed }
  if heights.any(height => height > 1.2) { :crowned } else { :flower }
}

fn spare_and_look(legs: vault.Legs, run_up: vault.RunUp, climb: vault.Climb) -> (Int, Look) {
  jump = vault.Jump { legs, run_up, climb }
  (jump.spare(), look_of(jump))
}

// Both sides of each edge in README.md's table.
test spare_and_look {
  97, 13, 64 => (1300, :spokes)
  100, 5, 33 => (1299, :buds)
  100, 2, 5  => (800, :buds)
  99, 27, 90 => (799, :flower)
  95, 32, 92 => (400, :flower)
  99, 4, 33  => (399, :crowned)
  98, 13, 78 => (50, :crowned)
  96, 9, 64  => (49, :plumed)
  95, 16, 81 => (0, :plumed)
}

test "each grade of closeness has more ornament than any safer one" {
  var counts = List<(vault.Closeness, Int)>()
  for legs in 1..=100 {
    for climb in 0..=30 {
      jump = vault.Jump { legs, run_up: 11, climb }
      grade = vault.closeness(jump.spare()) else continue
      counts.push((grade, draw(planted(jump)).sum(layer => layer.shapes.size)))
    }
  }

  ranges = vault.Closeness.all.map(
    grade => counts.filter(count => count.0 == grade).map(count => count.1).sorted()
  )
  for at in 1..ranges.size {
    safer = ranges[at - 1]
    expect safer[safer.size - 1] < ranges[at][0]
  }
}

// One jump for each amount that a crossing can have to spare, from the safest to the closest.
fn every_crossing() -> List<vault.Jump> {
  var by_spare = Map<Int, vault.Jump>()
  for legs in 0..=100 {
    for run_up in 0..=40 {
      for climb in 0..=100 {
        jump = vault.Jump { legs, run_up, climb }
        if jump.crosses() { by_spare[jump.spare()] = jump }
      }
    }
  }

  by_spare.values().sorted_by(jump => -jump.spare())
}

// A solid fan's crown sits on some of its spokes. As they shift, it can lose a bead and two petals
// of four shapes each. NOTES.md allows that.
test "a closer fan has no fewer shapes than any safer one, but for a little of its crown" {
  var most = 0, grade: vault.Closeness? = :easy
  for jump in every_crossing() {
    shapes = draw(planted(jump)).sum(layer => layer.shapes.size)
    if vault.closeness(jump.spare()) != grade { expect shapes > most }
    expect shapes >= if jump.spare() >= 400 { most } else { most - 9 }
    grade = vault.closeness(jump.spare())
    most = max(most, shapes)
  }
}

test "the mud is one great blot, in the canal ahead of the pole" (jump: vault.Jump) {
  if jump.crosses() { return }
  reach = 24.0 + F64(jump.climb)
  layers = blot(planted(jump), growth: 1.0)
  center = mud_center(layers)
  expect center.x > 0.5 * reach and center.distance_to(plane.origin) < reach
  splash = layers.first_where(layer => layer.ink == :mud) else panic("there's no mud")
  expect splash.shapes.any(shape => shape is :blob(corners) and area(corners) > reach * reach)
}

fn area(corners: [Point]) -> F64 {
  var twice = 0.0
  for at, corner in corners {
    next = corners[(at + 1) % corners.size]
    twice += corner.x * next.y - next.x * corner.y
  }

  twice.abs() / 2.0
}

fn crest_and_look(legs: vault.Legs, run_up: vault.RunUp, climb: vault.Climb) -> (Int, Look) {
  jump = vault.Jump { legs, run_up, climb }
  (jump.crest(), look_of(jump))
}

// A fall keeps its solid colors up to 30° from upright, and no farther.
test crest_and_look {
  100, 14, 84 => (-742, :crowned)
  98, 14, 99  => (-2999, :crowned)
  92, 17, 97  => (-3000, :crowned)
  99, 7, 73   => (-3001, :spokes)
  100, 0, 0   => (-8000, :spokes)
}
