// Sends the vaulter along a route, and records each jump.
import ./dare
import ./plane { Point }
import ./route { Degrees, Route, Step }
import ./vault { Closeness, Jump, Legs }

pub const tiring = 2  // The strength that's lost each time that a repeat goes round again.
const pace = 3.0      // in hands

// How many times a route's repeats may go round again, in all. Only rests can take it past 49.
pub const most_laps = 100_000

pub const most_jumps = 5000

// A jump, and where it was made. Its fan opens to the vaulter's left, unless it's flipped.
pub data Planting {
  jump: Jump,
  foot: Point,
  heading: Degrees,
  is_flipped: Bool,
  dared: Closeness? = none,
}

pub type Ending = finished | fell | worn_out | lap_limit | jump_limit

pub type Trip { pub readonly plantings: List<Planting>, pub readonly ending: Ending }
  // Nothing comes after a fall, and a trip is called a fall exactly when it has one.
  claim every at in 0..@plantings.size - 1 { @plantings[at].jump.crosses() }
  claim (@ending == :fell) == (@plantings.last() is some(last) and not last.jump.crosses())

  // Every jump is drawn in memory, so no way of writing a route may make more than this.
  claim @plantings.size <= 5000
  claim if @ending == :jump_limit { @plantings.size == 5000 }

type Vaulter {
  legs: Legs,
  run_up: vault.RunUp = 0,
  position: Point = plane.origin,
  heading: Degrees = 0,
  is_flipped: Bool = false,
}

fn Vaulter.advance(edit self, hands: F64) { @position = @position.toward(F64(@heading), hands) }

fn Vaulter.run(edit self, paces: route.Paces) {
  @advance(F64(paces) * pace)
  @run_up = min(@run_up + paces, vault.longest_run_up)
}

fn Vaulter.walk(edit self, paces: route.SignedPaces) {
  @advance(F64(paces) * pace)
  @run_up = 0
}

fn Vaulter.rest(edit self, strength: route.Strength, starting_legs: Legs) {
  claim @legs == min(old @legs + strength, starting_legs) and @run_up == 0
  claim identical(@position, old @position)
  claim @heading == old @heading and @is_flipped == old @is_flipped

  @legs = min(@legs + strength, starting_legs)
  @run_up = 0
}

// A dare that holds back only loses speed. The paces were still run, so the pole goes in at the
// same place.
fn Vaulter.plant(edit self, climb: vault.Climb, dared: Closeness?) -> Planting {
  claim if dared is some(grade) {
    result.jump == dare.choose(Jump { legs: old @legs, run_up: old @run_up, climb }, grade)
  }

  utmost = Jump { legs: @legs, run_up: @run_up, climb }
  jump = if dared is some(grade) { dare.choose(utmost, grade) } else { utmost }
  foot = @position.toward(F64(@heading), F64(vault.grip))
  @advance(F64(jump.distance()))
  @run_up = 0
  Planting { jump, foot, heading: @heading, is_flipped: @is_flipped, dared }
}

// Ends a figure that began at `start`. It never gives back strength, even if it has a rest in it.
fn Vaulter.come_back(edit self, start: Vaulter) {
  claim identical(@position, start.position)
  claim @heading == start.heading and @is_flipped == start.is_flipped
  claim @run_up == 0 and @legs <= start.legs
  claim @legs == if old @legs <= start.legs { old @legs } else { start.legs }

  self = Vaulter { ..start, legs: min(@legs, start.legs), run_up: 0 }
}

// A repeat that's under way.
data Loop { body: Size, rounds_left: route.Rounds }

// A place in the route: the next step of one of its parts, and that part's open repeats.
data Place { part: Size, at: Size = 0, loops: List<Loop> = [] }

fn Place.next_step(self, plan: Route) -> Step? { plan.part(@part).get(@at) }

// A figure that's under way: how the vaulter stood as it began, and where to go on from afterward.
data Use { start: Vaulter, after: Place }

// A trip that's under way. A method that can end the trip returns its ending if it does.
data Progress {
  vaulter: Vaulter,
  place: Place,
  open_uses: List<Use> = [],
  plantings: List<Planting> = [],
  laps_left: Size = most_laps,
}

fn Progress.plant(edit self, climb: vault.Climb, dared: Closeness?) -> Ending? {
  if @plantings.size == most_jumps { return :jump_limit }
  planting = @vaulter.plant(climb, dared)
  @plantings.push(planting)
  if planting.jump.crosses() { none } else { :fell }
}

fn Progress.end_round(edit self) -> Ending? {
  current = @place.loops.pop() else panic("each `again` has its `repeat`")
  if current.rounds_left == 1 { return none }

  // These end a huge repeat that has no fall in it. If both apply, the legs are the reason.
  if @vaulter.legs <= tiring { return :worn_out }
  if @laps_left == 0 { return :lap_limit }
  @laps_left -= 1
  @vaulter.legs -= tiring
  @place.loops.push(Loop { ..current, rounds_left: current.rounds_left - 1 })
  @place.at = current.body
  none
}

fn Progress.begin_figure(edit self, figure: Size) {
  after = replace(edit @place, Place { part: figure })
  @open_uses.push(Use { start: @vaulter, after })
}

// Comes back from a figure, or finishes the route if none is under way.
fn Progress.end_part(edit self) -> Ending? {
  done = @open_uses.pop() else return :finished
  @vaulter.come_back(done.start)

  // This goes field by field for speed. Moving it whole makes a short figure take twice as long.
  @place = Place { part: done.after.part, at: done.after.at, loops: done.after.loops }
  none
}

fn Progress.take_step(edit self, plan: Route, starting_legs: Legs) -> Ending? {
  // Even in a route with rests, no other step adds strength. README.md relies on this claim.
  claim @vaulter.legs
    <= old @vaulter.legs
      + if (old @place).next_step(plan) is some(:rest(strength)) { strength } else { 0 }

  step = @place.next_step(plan) else return @end_part()
  @place.at += 1
  match step {
    :run(paces) => @vaulter.run(paces)
    :walk(paces) => @vaulter.walk(paces)
    :rest(strength) => @vaulter.rest(strength, starting_legs)
    :turn(degrees) => @vaulter.heading = (@vaulter.heading + degrees) % 360
    :flip => @vaulter.is_flipped = not @vaulter.is_flipped
    :plant(climb, dared) => return @plant(climb, dared)
    :use(figure) => @begin_figure(figure)
    :repeat(rounds) => @place.loops.push(Loop { body: @place.at, rounds_left: rounds })
    :again => return @end_round()
  }

  none
}

// Whether the step is a `plant` with the planting's dare, and with its climb or room for it.
spec fn asks_for(step: Step, planting: Planting) -> Bool {
  :plant(climb, dared) = step else return false
  planting.dared == dared
    and if dared is none { planting.jump.climb == climb } else { planting.jump.climb <= climb }
}

spec fn never_rests(plan: Route) -> Bool {
  every part in 0..=plan.figures.size {
    every step in plan.part(part) { step is not :rest(_) }
  }
}

// Whether the place is in the route, and its loops are the repeats that are open there.
spec fn Place.is_in(self, plan: Route) -> Bool {
  steps = plan.part(@part)
  @part <= plan.figures.size
    and @at <= steps.size
    and @loops.size == route.depth(steps[..@at])
    and every outer, open in @loops {
      open.body <= steps.size and route.depth(steps[..open.body]) == outer + 1
    }
}

// The steps to the end of a part, with its figures written out, if no repeat goes round again.
spec fn steps_left(plan: Route, part: Size, at: Int) -> Int {
  claim result >= 1
  decreases (part, plan.part(part).size - at)

  step = plan.part(part).get(at) else return 1
  inside = if step is :use(figure) and figure < part { steps_left(plan, figure, 0) } else { 0 }
  1 + inside + steps_left(plan, part, at + 1)
}

// It uses no clock or chance, so the same route on the same legs always makes the same trip.
pub fn follow(plan: Route, legs: Legs) -> Trip uses nothing {
  proved require plan.is_sound()
  claim terminates
  claim never panics

  // Only a rest makes the legs stronger, and never stronger than they started.
  claim every planting in result.plantings { planting.jump.legs <= legs }
  claim if never_rests(plan) {
    every at in 0..result.plantings.size - 1 {
      result.plantings[at].jump.legs >= result.plantings[at + 1].jump.legs
    }
  }

  // Only a `plant` leaves anything to print.
  claim every planting in result.plantings {
    any part in 0..=plan.figures.size { plan.part(part).any(step => asks_for(step, planting)) }
  }

  var now = Progress { vaulter: Vaulter { legs }, place: Place { part: plan.figures.size } }
  loop {
    decreases (
      now.laps_left,
      steps_left(plan, now.place.part, now.place.at)
        + now.open_uses.sum(open => steps_left(plan, open.after.part, open.after.at)),
    )
    invariant now.place.is_in(plan)
    invariant every open in now.open_uses { open.after.is_in(plan) }
    invariant now.vaulter.legs <= legs
    invariant every made in now.plantings { made.jump.crosses() and made.jump.legs <= legs }
    invariant if never_rests(plan) {
      every made in now.plantings { made.jump.legs >= now.vaulter.legs }
    }

    invariant if never_rests(plan) {
      every next in 1..now.plantings.size {
        now.plantings[next - 1].jump.legs >= now.plantings[next].jump.legs
      }
    }

    if now.take_step(plan, starting_legs: legs) is some(ending) {
      return Trip { plantings: now.plantings, ending }
    }
  }
}
