// The routes in examples/ and README.md have to keep doing what's said of them.
import ./helpers { trip_of }
import ./note
import ./plane
import ./reader

const disaster: Str = embed "../examples/disaster.vault"
const moths: Str = embed "../examples/moths.vault"
const rings: Str = embed "../examples/rings.vault"
const rosette: Str = embed "../examples/rosette.vault"
const thistledown: Str = embed "../examples/thistledown.vault"
const whisker: Str = embed "../examples/whisker.vault"
const wreath: Str = embed "../examples/wreath.vault"
const readme: Str = embed "../README.md"

fn spokes(source: Str) -> List<Int> {
  trip_of(source).plantings.map(planting => planting.jump.stamps().size)
}

test "README.md's first route gives the very note that it shows" {
  source = reader.between(readme, "echo '", "' | ./canal")
  expect readme.contains("\n    {note.summary(trip_of(source))}\n")
}

test "a rest keeps the legs fresh at the start of a repeat, but not at its end" {
  expect note.summary(trip_of("repeat 12 [ run 14 plant climb 83 rest 100 ]"))
    .starts_with("Mud! Jump 2 ")
  expect note.summary(trip_of("repeat 12 [ rest 2 run 14 plant climb 83 ]"))
    .starts_with("Dry after 12 jumps.")
}

test "whisker survives by 1, and falls on legs that are any weaker" {
  expect note.summary(trip_of(whisker))
    == "Dry after 1 jump. Jump 1 crossed by a whisker, with 1 momentum to spare."
  expect trip_of(whisker, legs: 99).ending == :fell
}

test "disaster thickens for eight jumps, and falls on the ninth" {
  expect spokes(disaster)[..8].is_sorted() and spokes(disaster)[7] > 5 * spokes(disaster)[0]
  expect note.summary(trip_of(disaster)).starts_with("Mud! Jump 9 ")
}

test "rosette is a ring of twelve whiskers around a ring of six flowers" {
  made = trip_of(rosette)
  lines = note.jump_lines(made)
  expect made.ending == :finished and lines.size == 18
  expect lines[11]
    == "jump 12: legs 78, run 13, climb 56, 59 spokes: crossed by a whisker, with 18 momentum to spare (dared whisker)"
  for at, planting in made.plantings {
    (print, radius, heading) = if at < 12 {
      ("whisker", 180.0, 30 * at)
    } else {
      ("flower", 66.0, 60 * at)
    }

    expect lines[at].ends_with(" (dared {print})")
    expect planting.foot.distance_to(plane.origin.toward(F64(heading), radius)) < 0.001
  }
}

test "rings is 24 whiskers, 18 crowns and 8 flowers, and falls without its rests" {
  made = trip_of(rings)
  lines = note.jump_lines(made)
  expect made.ending == :finished and lines.size == 50
  expect lines[49]
    == "jump 50: legs 72, run 8, climb 30, 16 spokes: crossed with care, with 736 momentum to spare (dared flower)"
  for at, line in lines {
    print = if at < 24 { "whisker" } else if at < 42 { "crown" } else { "flower" }
    expect line.ends_with(" (dared {print})")
  }

  unrested = trip_of(rings.replace("rest 46", "").replace("rest 20", ""))
  expect note.summary(unrested).starts_with("Mud! Jump 40 ")
  expect unrested.plantings[39].jump.legs == 24
}

test "the others stay dry" {
  expect trip_of(each(moths, thistledown, wreath)).ending == :finished
  expect spokes(thistledown).all(count => count <= 7)
}
