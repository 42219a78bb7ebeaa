// Says in words how a trip went.
import ./trip { Trip }
import ./vault { Jump }

fn degrees(hundredths: Int) -> Text { (F64(hundredths) / 100.0).to_fixed(1) + "°" }

fn outcome(jump: Jump) -> Text {
  if vault.closeness(jump.spare()) is some(grade) {
    return "crossed {grade.phrase}, with {jump.spare()} momentum to spare"
  }

  "stalled {degrees(-jump.crest())} short of upright, with {jump.momentum()} of the {jump.cost()} momentum it needed"
}

fn advice(jump: Jump) -> Text {
  if jump.best_climb() is some(climb) { return "Climb {climb} would have crossed." }
  easiest = Jump { ..jump, run_up: vault.longest_run_up, climb: 0 }
  if easiest.crosses() { return "Even with no climb, it needed more speed." }
  "These legs were too weak for any jump."
}

// Which jump the note is about.
fn closest_jump(made: Trip) -> Size? {
  claim (result is none) == made.plantings.is_empty()

  // No jump had less to spare, and each earlier one had more.
  claim if result is some(chosen) {
    chosen < made.plantings.size and every at, other in made.plantings {
      spare = made.plantings[chosen].jump.spare()
      if at < chosen { other.jump.spare() > spare } else { other.jump.spare() >= spare }
    }
  }

  // So a fall is never passed off as a dry trip, nor a dry trip as a fall.
  claim (made.ending == :fell)
    == (result is some(chosen) and not made.plantings[chosen].jump.crosses())

  made.plantings.find_min_by(planting => planting.jump.spare())
}

fn ending_remark(ending: trip.Ending) -> Text {
  match ending {
    :finished | :fell => ""
    :worn_out => " Then the legs gave out."
    :lap_limit => " Stopped at the limit of {trip.most_laps.with_commas()} times round."
    :jump_limit => " Stopped at the limit of {trip.most_jumps.with_commas()} jumps."
  }
}

// The note that's printed on the cloth's edge.
pub fn summary(made: Trip) -> Text {
  ending = ending_remark(made.ending)
  closest = closest_jump(made) else return "No jumps, so no marks.{ending}"
  jump = made.plantings[closest].jump
  if not jump.crosses() {
    return "Mud! Jump {closest + 1} {outcome(jump)}. {advice(jump)}"
  }

  jumps = made.plantings.size.with_noun("jump", "jumps")
  "Dry after {jumps}. Jump {closest + 1} {outcome(jump)}.{ending}"
}

fn dare_remark(planting: trip.Planting) -> Text {
  grade = planting.dared else return ""
  if planting.jump.earns(grade) { " (dared {grade.print})" } else { " (missed {grade.print})" }
}

// A line for each jump, for someone who is tuning a route.
pub fn jump_lines(made: Trip) -> List<Text> {
  var lines = List<Text>()
  for index, planting in made.plantings {
    jump = planting.jump
    spokes = jump.stamps().size.with_noun("spoke", "spokes")
    lines.push(
      "jump {index + 1}: legs {jump.legs}, run {jump.run_up}, climb {jump.climb}, {spokes}: {outcome(jump)}{dare_remark(planting)}"
    )
  }

  lines
}
