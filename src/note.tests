import ./helpers { trip_of, trip_of_jump }
import ./reader

test "a fall's note says how near it came" {
  expect summary(trip_of("repeat 9 [ run 10 plant climb 60 ]"))
    == "Mud! Jump 7 stalled 3.8° short of upright, with 8800 of the 8820 momentum it needed. Climb 59 would have crossed."
  expect summary(trip_of("plant"))
    == "Mud! Jump 1 stalled 80.0° short of upright, with 0 of the 3000 momentum it needed. Even with no climb, it needed more speed."
}

test "a fall at top speed isn't told to find more speed" {
  expect summary(trip_of("repeat 50 [ run 40 plant ]"))
    == "Mud! Jump 40 stalled 11.9° short of upright, with 2933 of the 3000 momentum it needed. These legs were too weak for any jump."
}

test "a dry trip's note names its closest jump" {
  expect summary(trip_of("run 10 plant run 10 plant climb 72 run 10 plant"))
    == "Dry after 3 jumps. Jump 2 crossed by a whisker, with 16 momentum to spare."
  expect summary(trip_of("run 10 plant repeat 99 []"))
    == "Dry after 1 jump. Jump 1 crossed with ease, with 7000 momentum to spare. Then the legs gave out."
  expect summary(trip_of("run 3")) == "No jumps, so no marks."
}

test "of jumps that tie for closest, the note names the first" {
  expect summary(trip_of("run 10 plant " + "run 10 plant climb 72 ".repeat(3)))
    == "Dry after 4 jumps. Jump 2 crossed by a whisker, with 16 momentum to spare."
}

test "legs can give out before any jump" {
  expect summary(trip_of("repeat 99 [] plant")) == "No jumps, so no marks. Then the legs gave out."
}

test "a huge repeat that rests stops at 5,000 jumps" {
  expect summary(trip_of("repeat 999999 [ rest 2 run 40 plant turn 7 ]\n"))
    == "Dry after 5,000 jumps. Jump 1 crossed with ease, with 10333 momentum to spare. Stopped at the limit of 5,000 jumps."
}

test "a trip that ends some other way at jump 5,000 doesn't mention the limit" {
  (last, wanted) = each(
    (
      "run 10 plant",
      "Dry after 5,000 jumps. Jump 1 crossed with ease, with 7000 momentum to spare.",
    ),
    (
      "run 10 plant repeat 99 [ ] plant",
      "Dry after 5,000 jumps. Jump 1 crossed with ease, with 7000 momentum to spare. Then the legs gave out.",
    ),
    (
      "run 14 plant climb 84 plant",
      "Mud! Jump 5000 stalled 7.4° short of upright, with 11052 of the 11148 momentum it needed. Climb 83 would have crossed.",
    ),
  )
  expect summary(trip_of("repeat 4999 [ rest 2 run 10 plant ] rest 2 {last}")) == wanted
}

test "strong legs aren't blamed for the limit on going round" {
  expect summary(trip_of("repeat 100002 [ rest 2 ] run 10 plant\n"))
    == "No jumps, so no marks. Stopped at the limit of 100,000 times round."
}

type Few = Int where 0 <= it <= 2

table Deed | text: Str {
  jump     | "rest 100 run 40 plant"
  lap      | "repeat 2 [ ]"
  rest     | "rest 1"
}

type Deeds = List<Deed> where it.size <= 8

// The start leaves just a few jumps, times round and tirings, so any of them may run out first.
test "a dry trip's note gives the true reason if it ends early, and none if it doesn't" (
  spare_jumps: Few,
  spare_laps: Few,
  spare_tirings: Few,
  deeds: Deeds,
) {
  set_time_limit(120s)
  var jumps: Int = 5000 - spare_jumps
  var laps: Int = 100_000 - spare_laps
  var legs: Int = 2 + 2 * spare_tirings
  tirings = 49 - spare_tirings
  words = summary(trip_of("""
    repeat {jumps} [ rest 2 run 40 plant ]
    repeat {1 + laps - (jumps - 1) - tirings} [ rest 2 ] rest 2
    repeat {1 + tirings} [ ]
    {deeds.map(deed => deed.text).join(" ")}
    """))

  var reason = ""
  for deed in deeds {
    if reason != "" { break }
    match deed {
      :jump => (jumps, legs) = (jumps + 1, 100)
      :lap => (laps, legs) = (laps + 1, legs - 2)
      :rest => legs = min(legs + 1, 100)
    }

    if jumps > 5000 { reason = " Stopped at the limit of 5,000 jumps." }
    if laps > 100_000 { reason = " Stopped at the limit of 100,000 times round." }
    if legs <= 0 { reason = " Then the legs gave out." }
  }

  expect words.ends_with(" momentum to spare.{reason}")
}

test "a fall's note has its true numbers, and advice that works" (jump: Jump) {
  momentum = jump.legs * 150 * jump.run_up / (jump.run_up + 5)
  needed = 3000 + 97 * jump.climb
  words = summary(trip_of_jump(jump))
  expect words.starts_with("Mud! Jump 1 stalled ") == (momentum < needed)
  if momentum >= needed { return }

  // The note rounds the angle to a tenth.
  angle = reader.between(words, "stalled ", "°").to_float() else panic("the angle is a number")
  expect (angle - 80.0 * (F64(needed - momentum) / F64(needed)).sqrt()).abs() < 0.061
  tip = if jump.legs <= 22 {
    "These legs were too weak for any jump."
  } else if momentum < 3000 {
    "Even with no climb, it needed more speed."
  } else {
    "Climb {(momentum - 3000) / 97} would have crossed."
  }

  expect words.ends_with(" with {momentum} of the {needed} momentum it needed. {tip}")
}

test "taking a fall's advice gets the vaulter across" (jump: Jump) {
  if jump.crosses() { return }
  tip = advice(jump)
  if tip.starts_with("Climb ") {
    climb = reader.between(tip, "Climb ", " ").to_int() else panic("the climb is a number")
    expect (Jump { ..jump, climb }).crosses()
  } else if tip.contains("more speed") {
    expect (Jump { ..jump, run_up: vault.longest_run_up, climb: 0 }).crosses()
  } else {
    // The legs are blamed only if nothing else would have helped.
    for run_up in 0..=vault.longest_run_up { expect (Jump { ..jump, run_up }).best_climb() is none }
  }
}

test "each grade is named as README.md names it" {
  expect [0, 72, 77, 80, 83].map(climb => outcome(Jump { legs: 100, run_up: 14, climb })) == [
    "crossed with ease, with 8052 momentum to spare",
    "crossed briskly, with 1068 momentum to spare",
    "crossed with care, with 583 momentum to spare",
    "crossed narrowly, with 292 momentum to spare",
    "crossed by a whisker, with 1 momentum to spare",
  ]
}

test "each jump has a line" {
  expect jump_lines(trip_of("run 10 plant plant climb 1")) == [
    "jump 1: legs 100, run 10, climb 0, 5 spokes: crossed with ease, with 7000 momentum to spare",
    "jump 2: legs 100, run 0, climb 1, 1 spoke: stalled 80.0° short of upright, with 0 of the 3097 momentum it needed",
  ]
}

test "no fall is said to have reached upright" (jump: Jump) {
  expect not outcome(jump).contains("stalled 0.0°")
}

fn first_line(source: Str) -> Text { jump_lines(trip_of(source))[0] }

test first_line {
  "run 40 plant dare flower"          => "jump 1: legs 100, run 35, climb 100, 23 spokes: crossed with care, with 425 momentum to spare (dared flower)"
  "run 40 plant climb 0 dare whisker" => "jump 1: legs 100, run 2, climb 0, 10 spokes: crossed briskly, with 1285 momentum to spare (missed whisker)"
  "plant dare whisker"                => "jump 1: legs 100, run 0, climb 0, 1 spoke: stalled 80.0° short of upright, with 0 of the 3000 momentum it needed (missed whisker)"
}

test "each print can be dared by its name" {
  print = each("spokes", "buds", "flower", "crown", "whisker")
  expect first_line("run 14 plant dare {print}").ends_with(" to spare (dared {print})")
}

test "a dare in a figure falls only once nothing would cross" {
  lines = jump_lines(trip_of("figure hop [ run 6 plant dare flower ]\nrepeat 50 [ hop turn 11 ]\n"))
  expect lines.size == 33
  expect lines[32]
    == "jump 33: legs 36, run 6, climb 0, 30 spokes: stalled 10.8° short of upright, with 2945 of the 3000 momentum it needed (missed flower)"
}
