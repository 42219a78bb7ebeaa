// One jump: whether it crosses, and where the pole is at each tick of its swing.
//
// Everything here is in whole numbers, so that no rounding of a float can tip a close jump.

must not panic

pub const fresh_legs = 100
pub const longest_run_up = 40  // After this many paces the vaulter is at top speed.
pub const highest_climb = 100

// The height of the first grip on the pole, in hands. A hand is the unit of all lengths.
pub const grip = 24

// Angles are in hundredths of a degree from upright. The pole swings from `-lean` to `lean`.
pub const lean = 8000

const pole_cost = 3000  // The momentum that it takes to raise the pole with no climb.
const hand_cost = 97    // What each hand of climbing adds to that.

// How far the pole moves in a tick, which is `creep` when it has all but stopped.
const creep = 130
const fastest_swing = 3600

pub type Legs = Int where 0 <= it <= fresh_legs
pub type RunUp = Int where 0 <= it <= longest_run_up
pub type Climb = Int where 0 <= it <= highest_climb
pub type Angle = Int where -lean <= it <= lean

// All that decides how a jump ends.
pub data Jump { legs: Legs, run_up: RunUp, climb: Climb }

// What the vaulter brings to the pole. Each pace adds less than the one before.
pub fn Jump.momentum(self) -> Int { @legs * 150 * @run_up / (@run_up + 5) }

// The momentum that it takes to get past upright.
pub fn Jump.cost(self) -> Int { pole_cost + hand_cost * @climb }

// The momentum that's left at upright. It's negative for a fall.
pub fn Jump.spare(self) -> Int { @momentum() - @cost() }

pub fn Jump.crosses(self) -> Bool { @spare() >= 0 }

// How far up the pole the vaulter gets.
pub fn Jump.reach(self) -> Int { grip + @climb }

// How far a crossing carries the vaulter: to the pole's foot, and then its reach beyond.
pub fn Jump.distance(self) -> Int { grip + @reach() }

// Where the pole is slowest: upright for a crossing, and where it stalls for a fall.
pub fn Jump.crest(self) -> Angle {
  // A fall stalls at least 0.7° short, so its note never rounds to 0.0°.
  claim if @crosses() { result == 0 } else { result <= -70 }

  if @crosses() { return 0 }
  -(lean * lean * -@spare() / @cost()).isqrt()
}

// The highest climb that would cross with these legs and this run-up, if any would.
pub fn Jump.best_climb(self) -> Climb? {
  claim every climb: Climb {
    (Jump { ..self, climb }).crosses() == (result is some(best) and climb <= best)
  }

  for climb in reverse 0..=highest_climb {
    if (Jump { ..self, climb }).crosses() { return climb }
  }

  none
}

// The pole's angle at each tick, from the near bank to the far one, or to where it stalls.
pub fn Jump.stamps(self) -> List<Angle> {
  claim result.first() == -lean
  claim every at in 1..result.size { result[at - 1] < result[at] }

  // A crossing ends well past upright. A fall ends within 1.3° of the stall that its note gives.
  claim result.last() is some(last)
    and if @crosses() { last > 4400 } else { @crest() - 130 <= last <= @crest() }

  if @crosses() {
    sweep(spare: @spare(), crest: 0, end: lean)
  } else {
    sweep(spare: 0, crest: @crest(), end: @crest())
  }
}

fn sweep(spare: Size, crest: Angle, end: Angle) -> List<Angle> {
  claim terminates
  claim result.size == ticks_left(spare, crest, -lean, end)
  claim result.first() == -lean
  claim every at in 1..result.size { result[at - 1] < result[at] }
  claim result.last() is some(last) and last <= end < last + tick(spare, crest, last)

  var stamps = List<Angle>(), angle: Int = -lean
  while angle <= end {
    decreases lean - angle

    stamps.push(angle)
    angle += tick(spare, crest, angle)
  }

  stamps
}

// How far the pole swings in one tick. It slows toward its crest, and speeds up beyond.
fn tick(spare: Size, crest: Angle, angle: Angle) -> Int {
  from_crest = angle - crest
  min(creep + spare + from_crest * from_crest / 100_000, fastest_swing)
}

// How close a crossing came to failing, from the safest to the closest. A dare names it by its
// print.
pub table Closeness | phrase: Str    | print: Str | least_spare: Size | most_spare: Size? {
  easy              | "with ease"    | "spokes"   | 1300              | none
  brisk             | "briskly"      | "buds"     | 800               | 1299
  close             | "with care"    | "flower"   | 400               | 799
  narrow            | "narrowly"     | "crown"    | 50                | 399
  whisker           | "by a whisker" | "whisker"  | 0                 | 49
}

// The safest grade that this much to spare reaches. A fall has no grade, however near it came.
pub fn closeness(spare: Int) -> Closeness? {
  Closeness.all.first_where(grade => spare >= grade.least_spare)
}

pub fn Jump.earns(self, grade: Closeness) -> Bool { closeness(@spare()) == grade }

// Proofs of the numbers that README.md gives. They're written out, and don't use the constants
// above, so that a change to one of those is noticed.

pub proof fn jump_is_as_documented(jump: Jump) {
  claim jump.momentum() == jump.legs * 150 * jump.run_up / (jump.run_up + 5)
  claim jump.cost() == 3000 + 97 * jump.climb
  claim jump.spare() == jump.momentum() - jump.cost()
  claim jump.crosses() == (jump.momentum() >= jump.cost())
  claim jump.distance() == 24 + 24 + jump.climb
}

pub proof fn grades_are_as_documented(spare: Int) {
  claim (closeness(spare) == :easy) == (spare >= 1300)
  claim (closeness(spare) == :brisk) == (800 <= spare <= 1299)
  claim (closeness(spare) == :close) == (400 <= spare <= 799)
  claim (closeness(spare) == :narrow) == (50 <= spare <= 399)
  claim (closeness(spare) == :whisker) == (0 <= spare <= 49)
  claim (closeness(spare) is none) == (spare < 0)
}

// Proofs about pairs of jumps

pub proof fn climbing_goes_farther_and_costs_momentum(low: Jump, high: Jump) {
  require low.legs == high.legs, low.run_up == high.run_up, low.climb < high.climb
  claim low.distance() < high.distance() and low.spare() > high.spare()
}

pub proof fn no_handicap_rescues_a_fall(fall: Jump, worse: Jump) {
  require not fall.crosses()
  require worse.legs <= fall.legs, worse.run_up <= fall.run_up, worse.climb >= fall.climb
  claim not worse.crosses()
}

pub proof fn closer_never_has_fewer_spokes(closer: Jump, safer: Jump) {
  require 0 <= closer.spare() <= safer.spare()
  claim closer.stamps().size >= safer.stamps().size
  claim closeness(closer.spare()) is some(closer_grade)
    and closeness(safer.spare()) is some(safer_grade)
    and Int(closer_grade) >= Int(safer_grade)

  slower_pole_never_overtakes(closer.spare(), safer.spare(), -lean, -lean)
}

// How many times the pole is stamped from `angle` on.
spec fn ticks_left(spare: Size, crest: Angle, angle: Int, end: Angle) -> Int {
  claim result >= 0
  decreases lean - angle

  if angle > end or angle < -lean { return 0 }
  1 + ticks_left(spare, crest, angle + tick(spare, crest, angle), end)
}

proof fn slower_pole_never_overtakes(slow: Size, fast: Size, behind: Int, ahead: Int) {
  require slow <= fast, -lean <= behind <= ahead
  claim ticks_left(slow, 0, behind, lean) >= ticks_left(fast, 0, ahead, lean)
  decreases lean - behind

  if ahead <= lean {
    // A pole that's farther from upright takes a longer step, but not by enough to close the gap.
    prove behind * behind - ahead * ahead <= 2 * lean * (ahead - behind)
    slower_pole_never_overtakes(
      slow,
      fast,
      behind + tick(slow, 0, behind),
      ahead + tick(fast, 0, ahead),
    )
  }
}
