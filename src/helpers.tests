// The trips that tests start from.
import ./route { Route, Step }
import ./trip { Trip }
import ./vault { Jump, Legs }

pub fn trip_of(source: Str, legs: Legs = 100) -> Trip { trip.follow(route.parse(source), legs) }

// A trip that makes just this jump. There's no `run 0`, so a walk stands in for it.
pub fn trip_of_jump(jump: Jump) -> Trip {
  approach: Step = if jump.run_up == 0 { :walk(1) } else { :run(jump.run_up) }
  trip.follow(Route { steps: [approach, :plant(jump.climb, none)] }, jump.legs)
}
