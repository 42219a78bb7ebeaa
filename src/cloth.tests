import ./helpers { trip_of, trip_of_jump }
import ./ink { Shape }
import ./plane { Point }
import ./reader
import ./route
import ./vault

test "a jump always prints, with its note on the selvedge" (jump: vault.Jump) {
  made = trip_of_jump(jump)
  svg = print(made)
  expect svg.contains(">{note.summary(made)}</text>")
  expect svg.ends_with("</svg>\n")
  expect not svg.contains("NaN") and not svg.contains("inf")
}

test "running, walking and turning leave the cloth bare" {
  expect print(trip_of("run 9 turn 40 flip walk 3"))
    == print(trip.follow(route.Route { steps: [] }, 100))
}

test "a route prints the same every time, in all three colors and crackled" {
  svg = print(trip_of("run 10 plant climb 72"))
  expect svg == print(trip_of("run 10 plant climb 72"))
  for color in [Ink.indigo, Ink.ochre, Ink.pink] { expect svg.contains(color.color) }
  expect svg.contains(wax.crackle(width, height).text())
}

// A jump, and the way to it. The kinds of hop below differ only in the ranges of their numbers.
data Hop<Walk, Run, Climb> { turn: route.Degrees, flips: Bool, walk: Walk, run: Run, climb: Climb }

fn spell<Walk: Shown, Run: Shown, Climb: Shown>(hops: [Hop<Walk, Run, Climb>]) -> Text {
  lines: List<Text> = hops.map(hop => {
    flip = if hop.flips { "flip" } else { "" }
    "turn {hop.turn} {flip} walk {hop.walk} run {hop.run} plant climb {hop.climb}"
  })

  lines.join("\n")
}

type NoWalk = Int where it == 0

// After 14 paces on fresh legs, these climbs give every grade of crossing, and then falls.
type RiskyRun = Int where it == 14
type RiskyClimb = Int where 68 <= it <= 86
type RiskyHops = List<Hop<NoWalk, RiskyRun, RiskyClimb>> where 1 <= it.size <= 5

// These are made at top speed, with long walks between them.
type FullRun = Int where it == 40
type FarApartHops = List<Hop<route.Paces, FullRun, vault.Climb>> where it.size <= 4

// These have any run and climb, so their fans come in all sizes, and are mostly bare spokes.
type AnyRun = Int where 2 <= it <= 42
type AnySizeHops = List<Hop<NoWalk, AnyRun, vault.Climb>> where 1 <= it.size <= 3

// The SVG rounds each number to a tenth.
fn is_near(a: Point, b: Point) -> Bool { (a.x - b.x).abs() < 0.08 and (a.y - b.y).abs() < 0.08 }

fn is_same_shape(printed: Shape, drawn: Shape) -> Bool {
  match (printed, drawn) {
    (:polygon(a), :polygon(b)) | (:blob(a), :blob(b)) =>
      a.size == b.size and not List.filled_by(a.size, at => is_near(a[at], b[at])).has(false)
    (:dot(a, radius_a), :dot(b, radius_b)) => is_near(a, b) and (radius_a - radius_b).abs() < 0.03
    else => false
  }
}

// The cloth has each jump's fan, shape for shape and in order, with a fall's mud just under its
// fan, and no other marks. They're measured from the first pole.
fn check_marks(made: Trip, svg: Str) {
  first = made.plantings[0].foot
  var fans = List<List<Layer>>(), wanted = List<Layer>()
  for planting in made.plantings {
    foot = Point { x: planting.foot.x - first.x, y: planting.foot.y - first.y }
    moved = Planting { ..planting, foot }
    layers = fan.draw(moved)
    fans.push(layers)
    if not planting.jump.crosses() { wanted.append(grown_blot(moved, fans)) }
    wanted.append(layers)
  }

  printed = reader.layers(svg)
  expect printed.size == wanted.size
  for next, drawn in wanted {
    expect printed[next].ink == drawn.ink and printed[next].shapes.size == drawn.shapes.size
    for at, shape in drawn.shapes { expect is_same_shape(printed[next].shapes[at], shape) }
  }

  expect printed.count(layer => layer.ink == :mud) == if made.ending == :fell { 1 } else { 0 }
}

// The route is repeated past every edge of the cloth, and one repeat is whole and in the middle.
fn check_repeats(svg: Str, overhang: F64 = 0.0) {
  marks = plane.bounds(ink.extremes(reader.layers(svg))) else panic("the route has marks")
  boxes = reader.repeats(svg).map(repeat => plane.Bounds {
    left: repeat.place.x + repeat.scale * marks.left,
    top: repeat.place.y + repeat.scale * marks.top,
    right: repeat.place.x + repeat.scale * marks.right,
    bottom: repeat.place.y + repeat.scale * marks.bottom,
  })

  middles = boxes.filter(box => box.center().distance_to(Point { x: 900.0, y: 600.0 }) < 5.0)
  expect middles.size == 1
  middle = middles[0]
  expect middle.left > -overhang and middle.right < 1800.0 + overhang
  expect middle.top > -overhang and middle.bottom < 1200.0 + overhang

  // It's scaled to fit, and not shrunk to a speck.
  expect middle.width() > 1800.0 / 6.0 or middle.height() > 1200.0 / 6.0

  // A repeat's box leaves out the gap around it, so the last one may stop a little short.
  expect boxes.size >= 3
  expect boxes.any(box => box.left < 100.0) and boxes.any(box => box.right > 1700.0)
  expect boxes.any(box => box.top < 100.0) and boxes.any(box => box.bottom > 1100.0)
}

fn check_cloth(made: Trip) {
  svg = print(made)
  check_marks(made, svg)
  check_repeats(svg)
  expect svg.contains(">{note.summary(made)}</text>")
  expect svg.contains("<title>{note.summary(made)}</title>")
}

test "the cloth repeats every jump of a trip, with mud just if it fell" (hops: RiskyHops) {
  check_cloth(trip_of(spell(hops)))
}

test "so does the cloth of an extreme trip" {
  check_cloth(
    trip_of(
      each(
        "plant",
        "run 40 plant",
        "run 2 plant climb 100",
        "run 40 plant plant",
        "repeat 9 [ run 10 plant climb 60 ]",
        "repeat 50 [ run 1000 plant ]",
        "turn 90 repeat 50 [ run 1000 plant ]",
        "turn 45 repeat 50 [ run 1000 plant ]",
        "run 10 plant repeat 99 []",
      )
    )
  )
}

test "every fall has a great blot of mud, and no crossing has any" (jump: vault.Jump) {
  blots = marks(trip_of_jump(jump)).filter(layer => layer.ink == :mud)
  expect blots.size == if jump.crosses() { 0 } else { 1 }
  if plane.bounds(ink.extremes(blots)) is some(box) { expect box.width() > 1.5 * F64(jump.reach()) }
}

// How far the mud spreads on the finished cloth, which is 1800 wide.
fn mud_width(svg: Str) -> F64 {
  blots = reader.layers(svg).filter(layer => layer.ink == :mud)
  box = plane.bounds(ink.extremes(blots)) else panic("there's no mud")
  box.width() * reader.repeats(svg)[0].scale
}

test "a fall at the end of a long route is big enough to see" {
  expect mud_width(print(trip_of("repeat 30 [ run 1000 plant climb 10 ] plant"))) > 40.0
}

type Laps = Int where 1 <= it <= 8

test "every fall is big enough to see, wherever the route has been" (
  hops: FarApartHops,
  laps: Laps,
  last_climb: vault.Climb,
) {
  // The last jump has no run, so the trip falls there, if it hasn't already.
  made = trip_of("repeat {laps} [ {spell(hops)} ] plant climb {last_climb}")
  svg = print(made)
  check_marks(made, svg)
  expect mud_width(svg) > 40.0
}

test "a jump far from the start prints as it does alone" {
  (laps, jump) = each((6000, "run 14 plant climb 84"), (1000, "run 2 plant"), (2000, "plant"))
  expect print(trip_of("repeat {laps} [ walk 1000 rest 2 ] rest 2 {jump}")) == print(trip_of(jump))
}

// A browser reads a number as a 32-bit float, which can't even hold every whole number past 2^24.
// Chromium drops a repeat that's placed beyond 2^25, and a shape that's beyond 2^31.
fn check_fits_a_browser(svg: Str) {
  points = ink.extremes(reader.layers(svg)) + reader.repeats(svg).map(repeat => repeat.place)
  for point in points { expect point.distance_to(plane.origin) < 16_777_216.0 }
}

test "a fall far from the first jump is within a browser's reach" {
  hike = "repeat 100000 [ {"walk 1000 ".repeat(8)} rest 2 ]"
  svg = print(trip_of("run 10 plant turn 200 {hike} rest 2 run 14 plant climb 84"))
  check_fits_a_browser(svg)
  expect mud_width(svg) > 40.0
}

type Digits = Int where 0 <= it <= 5

// A straight walk of 10^digits rounds, which leaves the heading and the legs as they were.
data Hike { turn: route.Degrees, paces: route.SignedPaces, digits: Digits }

fn Hike.words(self) -> Text {
  "turn {@turn} repeat {10.pow(@digits)} [ walk {@paces} rest 2 ] rest 2 turn {-@turn}"
}

fn on_cloth(point: Point, repeat: reader.Repeat) -> Point {
  Point { x: repeat.place.x + repeat.scale * point.x, y: repeat.place.y + repeat.scale * point.y }
}

test "however far the vaulter walks before the first jump, the cloth looks the same" (
  hike: Hike,
  hops: RiskyHops,
) {
  set_time_limit(120s)
  jumps = each(spell(hops), "figure hops [ {spell(hops)} ] hops turn 90 hops")
  near = print(trip_of(jumps))
  far = print(trip_of("{hike.words()} {jumps}"))
  check_fits_a_browser(far)

  // A point may round to the next tenth, and so may a dot's width.
  (wanted, found) = (ink.extremes(reader.layers(near)), ink.extremes(reader.layers(far)))
  (repeats, far_repeats) = (reader.repeats(near), reader.repeats(far))
  expect found.size == wanted.size and far_repeats.size == repeats.size
  for number, repeat in repeats {
    for at, point in found {
      expect on_cloth(point, far_repeats[number]).distance_to(on_cloth(wanted[at], repeat))
        < 0.15 + 0.25 * repeat.scale
    }
  }
}

test "however far apart its jumps are, a browser can show a fall" (hops: RiskyHops, hike: Hike) {
  svg = print(trip_of("run 40 plant {hike.words()} {spell(hops)} plant"))
  check_fits_a_browser(svg)
  expect mud_width(svg) > 40.0

  // A vast route's margin shrinks to nothing, and a repeat's place is rounded to a tenth.
  check_repeats(svg, overhang: 0.051)
}

test "the marks of a vast route lie just where the layout puts them" {
  made =
    trip_of("run 9 plant {Hike { turn: 200, paces: 1000, digits: each(2, 3, 5) }.words()} plant")
  svg = print(made)
  planned = layout.arrange(marks(made), width, height) else panic("a fall leaves marks")
  first = reader.Repeat { place: planned.places[0], scale: planned.scale }
  printed = reader.repeats(svg)[0]
  (wanted, found) = (ink.extremes(marks(made)), ink.extremes(reader.layers(svg)))
  expect found.size == wanted.size
  for at, point in found {
    expect is_near(on_cloth(point, printed), on_cloth(wanted[at], first))
  }
}

// Which side of the line from `a` to `b` a point is on.
fn side(a: Point, b: Point, point: Point) -> F64 {
  (b.x - a.x) * (point.y - a.y) - (b.y - a.y) * (point.x - a.x)
}

fn cross(a: Point, b: Point, c: Point, d: Point) -> Bool {
  side(a, b, c) * side(a, b, d) < 0.0 and side(c, d, a) * side(c, d, b) < 0.0
}

// Whether a spoke of the middle repeat crosses a spoke of any other.
fn has_tangled_repeats(svg: Str) -> Bool {
  var spokes = List<(Point, Point)>()
  for layer in reader.layers(svg) {
    for shape in layer.shapes {
      if shape is :polygon([foot, tip, _]) { spokes.push((foot, tip)) }
    }
  }

  repeats = reader.repeats(svg)
  middle = repeats[repeats.size / 2]
  for other in repeats {
    if other == middle { continue }
    x = (other.place.x - middle.place.x) / middle.scale
    y = (other.place.y - middle.place.y) / middle.scale
    for (foot, tip) in spokes {
      moved_foot = Point { x: foot.x + x, y: foot.y + y }
      moved_tip = Point { x: tip.x + x, y: tip.y + y }
      if spokes.any(spoke => cross(spoke.0, spoke.1, moved_foot, moved_tip)) { return true }
    }
  }

  false
}

test "the repeats of one safe jump don't run into each other" {
  expect not has_tangled_repeats(print(trip_of("run 10 plant climb 30")))
}

// Its columns are spaced out, and its second fan is level with the next row's first.
test "nor do the repeats of a very tall, thin route" {
  svg = print(trip_of("""
    run 40 plant turn 90 walk 1000 walk 1000 walk 5 turn -90 walk {each(60..80)}
    run 40 plant turn 90 walk 1000 walk 995 turn -90 walk -181
    run 40 plant
    """))
  expect not has_tangled_repeats(svg)
}

test "no route's repeats run into each other" (hops: AnySizeHops) {
  expect not has_tangled_repeats(print(trip_of(spell(hops))))
}

test "a dared jump prints as its run and climb do by hand" (
  utmost: vault.Jump,
  grade: vault.Closeness,
) {
  if utmost.run_up == 0 { return }

  // The second jump shows where the first one landed.
  dared = trip_of(
    "run {utmost.run_up} plant climb {utmost.climb} dare {grade.print} run 9 plant",
    utmost.legs,
  )
  jump = dared.plantings[0].jump
  by_hand =
    "walk {utmost.run_up - jump.run_up} run {jump.run_up} plant climb {jump.climb} run 9 plant"
  expect print(dared) == print(trip_of(by_hand, utmost.legs))
}

test "a jump that follows a fall isn't printed" {
  expect print(trip_of("run 9 plant plant run 40 plant")) == print(trip_of("run 9 plant plant"))
}

test "every cloth has the same size, ground and crackle, with the route between them" {
  svg = print(trip_of(each("flip", "plant", "run 10 plant climb 72", "repeat 9 [ run 999 plant ]")))
  expect svg.starts_with(`<svg xmlns="http://www.w3.org/2000/svg" viewBox="0 0 1800 1256">`)
  ground = """
    <rect width="1800.0" height="1200.0" fill="{Ink.indigo.color}"/>
    <svg width="1800.0" height="1200.0">
    {wax.ripples(1800.0, 1200.0).text()}
    """
  crackle = wax.crackle(1800.0, 1200.0).text()
  marks = reader.between(svg, "</title>\n{ground}", "{crackle}\n</svg>\n")
  expect marks.count("<use ") == svg.count("#route")
  expect marks.is_blank() == svg.contains("No jumps")
}

test "the note is in indigo on the pale selvedge, below the pattern" {
  edge = reader.between(print(trip_of("plant")), "\n</svg>\n", "</text>")
  expect edge.starts_with(`<rect y="1200.0" width="1800.0" height="56.0" fill="#fbf0d5"/>`)
  expect edge.contains(`<text x="24" y="1236.0" fill="#1b1c5e">Mud! Jump 1 `)
}

test "wax and indigo are in register, and each other color slips slightly, its own way" {
  svg = print(trip_of("run 14 plant climb 83 run 14 plant climb 84"))
  slips = reader.slips(svg)
  var slip_of = Map<Ink, Point>()
  for at, layer in reader.layers(svg) {
    expect slip_of.get_or_insert(layer.ink, slips[at]) == slips[at]
  }

  expect slip_of.size == Ink.all.size
  for dye, slip in slip_of {
    hands = slip.distance_to(plane.origin)
    expect if dye is :wax | :indigo { hands == 0.0 } else { 0.4 < hands < 1.5 }
  }

  expect slip_of[:ochre].distance_to(slip_of[:pink]) > 0.4
}

fn red_green_blue(dye: Ink) -> List<Int> {
  dye.color.bytes[1..].chunks(2).map(digits => digits.parse_digits(16) else panic("it's hex"))
}

test "the inks are indigo, ochre and hot pink, and the mud is brown" {
  expect red_green_blue(:indigo) is [r, g, b] and max(r, g) < 60 and 80 < b < 150
  expect red_green_blue(:ochre) is [r, g, b] and r > 200 and 110 < g < 180 and b < 60
  expect red_green_blue(:pink) is [r, g, b] and r > 240 and g < 110 and 110 < b < 190
  expect red_green_blue(:mud) is [r, g, b] and 70 < r < 140 and r > g > b
}
