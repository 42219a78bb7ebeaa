// Says in words how a trip went.
import ./trip { Trip }
import ./vault { Jump }

fn degrees(hundredths: Int) -> Text { (F64(hundredths) / 100.0).to_fixed(1) + "°" }

fn outcome(jump: Jump) -> Text {
  if jump.crosses() {
    return "crossed {vault.closeness(jump.spare()).phrase}, with {jump.spare()} momentum to spare"
  }

  "stalled {degrees(-jump.crest())} short of upright, with {jump.momentum()} of the {jump.cost()} momentum it needed"
}

fn advice(jump: Jump) -> Text {
  climb = jump.best_climb() else return "Even with no climb, it needed more speed."
  "Climb {climb} would have crossed."
}

// The note that's printed on the cloth's edge.
pub fn summary(made: Trip) -> Text {
  jumps = made.plantings.map(planting => planting.jump)
  ending = if made.ending is :worn_out { " Then the legs gave out." } else { "" }

  // A fall has the least to spare of all, so it's the one that is found here.
  closest = jumps.find_min_by(jump => jump.spare()) else return "No jumps, so no marks.{ending}"
  jump = jumps[closest]
  if not jump.crosses() {
    return "Mud! Jump {closest + 1} {outcome(jump)}. {advice(jump)}"
  }

  "Dry after {jumps.size.with_noun("jump", "jumps")}. Jump {closest + 1} {outcome(jump)}.{ending}"
}

// A line for each jump, for someone who is tuning a route.
pub fn jump_lines(made: Trip) -> List<Text> {
  var lines = List<Text>()
  for index, planting in made.plantings {
    jump = planting.jump
    spokes = jump.stamps().size.with_noun("spoke", "spokes")
    lines.push(
      "jump {index + 1}: legs {jump.legs}, run {jump.run_up}, climb {jump.climb}, {spokes}: {outcome(jump)}"
    )
  }

  lines
}
