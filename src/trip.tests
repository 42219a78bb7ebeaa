import ./helpers { trip_of }

fn legs_of(source: Str) -> List<Int> {
  trip_of(source).plantings.map(each_one => Int(each_one.jump.legs))
}

fn is_near(point: Point, x: F64, y: F64) -> Bool { point.distance_to(Point { x, y }) < 0.001 }

test "only a plant leaves anything to print" {
  trip = trip_of("run 9 turn 30 walk 4 flip repeat 3 [ run 2 ]")
  expect trip.plantings.is_empty() and trip.ending == :finished
}

test "a higher climb carries the vaulter farther" {
  low = trip_of("run 10 plant run 10 plant").plantings
  high = trip_of("run 10 plant climb 50 run 10 plant").plantings
  expect is_near(low[0].foot, 54.0, 0.0) and is_near(high[0].foot, 54.0, 0.0)
  expect is_near(low[1].foot, 132.0, 0.0) and is_near(high[1].foot, 182.0, 0.0)
}

test "a turn is to the right, and a flip changes only the fan's side" {
  planting = trip_of("walk -5 turn 90 flip run 10 plant").plantings[0]
  expect is_near(planting.foot, -15.0, 54.0)
  expect planting.heading == 90 and planting.is_flipped
}

test "turns add up, and a second flip flips back" {
  trip = trip_of("turn 100 flip run 9 plant turn 290 run 9 plant turn -75 flip run 9 plant")
  expect trip.plantings.map(planting => (Int(planting.heading), planting.is_flipped))
    == [(100, true), (30, true), (315, false)]
}

test "runs add up to a top speed, and a walk or a jump uses up the run" {
  trip = trip_of("run 4 turn 9 run 5 plant run 30 run 30 plant run 9 walk 1 run 3 plant plant")
  expect trip.plantings.map(planting => Int(planting.jump.run_up)) == [9, 40, 3, 0]
}

test "legs tire each time that any repeat goes round again" {
  expect legs_of("run 9 plant run 9 plant") == [100, 100]
  expect legs_of("repeat 3 [ run 9 plant ] run 9 plant") == [100, 98, 96, 96]
  expect legs_of("repeat 2 [ repeat 2 [ run 9 plant ] ]") == [100, 98, 96, 94]
}

test "a row thickens until the vaulter falls, which ends the route" {
  trip = trip_of("repeat 99 [ run 10 plant climb 60 ] run 40 plant")
  expect trip.ending == :fell
  expect trip.plantings.map(planting => planting.jump.spare())
    == [1180, 980, 780, 580, 380, 180, -20]
}

test "a huge repeat with no jump wears the legs out" {
  expect trip_of("repeat 50 [ turn 1 ]").ending == :finished
  expect trip_of("repeat 51 [ turn 1 ]").ending == :worn_out
  expect trip_of("repeat 999999999999 [ ".repeat(5000) + "] ".repeat(5000)).ending == :worn_out
}

test "the same jump with the same strength ends the same way anywhere" (
  jump: Jump,
  degrees: Degrees,
) {
  if jump.run_up == 0 { return }
  steps: List<Step> = [
    :walk(-7),
    :turn(degrees),
    :flip,
    :run(jump.run_up),
    :plant(jump.climb, none),
  ]
  trip = follow(Route { steps }, jump.legs)
  expect trip.plantings.map(planting => planting.jump) == [jump]
  expect trip.ending == follow(Route { steps: steps[3..] }, jump.legs).ending
}

test "a figure does nothing until it's used" {
  expect trip_of("run 9 figure a [ walk 5 flip repeat 99 [ plant ] ] plant").plantings
    == trip_of("run 9 plant").plantings
}

test "speed carries into a figure, but never out of one" {
  trip = trip_of("figure flower [ plant dare flower repeat 3 [ run 9 ] ] run 14 flower plant")
  expect trip.plantings.map(planting => planting.jump)
    == [Jump { legs: 100, run_up: 14, climb: 78 }, Jump { legs: 96, run_up: 0, climb: 0 }]
  expect trip_of("figure idle [ ] run 14 idle plant").plantings[0].jump.run_up == 0
}

test "using a figure doesn't tire the legs, but its repeats do, for good" {
  expect legs_of("figure a [ run 9 plant ] a a a") == [100, 100, 100]
  expect legs_of("figure a [ repeat 2 [ run 9 plant ] ] a a run 9 plant") == [100, 98, 98, 96, 96]
}

test "falling or wearing out inside a figure ends the whole route" {
  (words, ending) = each(("plant", Ending.fell), ("run 9 plant repeat 99 [ ]", Ending.worn_out))
  trip = trip_of("figure a [ {words} ] figure b [ a run 9 plant ] repeat 2 [ b ] run 9 plant")
  expect trip.plantings.size == 1 and trip.ending == ending
}

test "figures can be 500 deep" {
  var source = "figure f [ run 9 plant ]"
  for size in 2..=500 {
    source.add(" figure {"f".repeat(size)} [ turn 1 {"f".repeat(size - 1)} ]")
  }

  trip = trip_of("{source} {"f".repeat(500)} run 9 plant")
  expect trip.plantings.map(planting => Int(planting.heading)) == [499 % 360, 0]
}

test "a rest gives back strength, but no more than the route started with" (
  legs: Legs,
  strength: route.Strength,
) {
  trip = trip_of("repeat 11 [ ] rest {strength} run 9 plant", legs)
  expect trip.plantings.first()?.jump.legs
    == if legs <= 20 { none } else if strength >= 20 { legs } else { legs - 20 + strength }
}

test "a rest loses any speed, even on fresh legs" {
  expect trip_of("run 30 rest 1 run 5 plant").plantings[0].jump
    == Jump { legs: 100, run_up: 5, climb: 0 }
}

test "a repeat with a rest in it still costs 2 each time round" {
  expect legs_of("repeat 4 [ run 9 plant rest 100 ]") == [100, 98, 98, 98]
  expect legs_of("repeat 4 [ rest 1 run 9 plant ]") == [100, 99, 98, 97]
  expect legs_of("repeat 11 [ ] repeat 4 [ rest 9 run 9 plant ]") == [89, 96, 100, 100]
  expect legs_of("repeat 200 [ rest 2 run 9 plant ]") == List.filled(200, 100)
}

test "a rest comes too late after a fall, or once the legs have given out" {
  over = each("plant", "repeat 51 [ turn 1 ]")
  expect trip_of("{over} rest 100 run 10 plant") == trip_of(over)
}

test "with rests, repeats go round again 100,000 times in all, and no more" {
  full = each(
    "repeat 100001 [ rest 2 ]",
    "repeat 11 [ repeat 9091 [ rest 2 ] ]",
    "figure a [ repeat 50001 [ rest 2 ] ] a a",
  )
  trip = trip_of("{full} repeat 2 [ run 9 plant ]")
  expect trip.plantings.size == 1 and trip.ending == :lap_limit
}

test "a huge repeat comes to an end, however it rests" {
  huge = "repeat 999999999999"
  (source, ending) = each(
    ("{huge} [ rest 2 ]", Ending.lap_limit),
    ("{huge} [ {huge} [ rest 100 ] ]", Ending.lap_limit),
    ("{huge} [ repeat 40 [ ] rest 100 ]", Ending.lap_limit),
    ("figure nap [ rest 100 ] {huge} [ nap ]", Ending.worn_out),
  )
  expect trip_of(source).ending == ending
}

test "a trip makes 5,000 jumps however they're written, and ends at the next plant" {
  full = each(
    "run 9 plant ".repeat(5000),
    "repeat 5000 [ rest 2 run 2 plant climb 0 dare buds ]",
    "figure row [ {"run 9 plant ".repeat(50)}] {"row ".repeat(100)}",
  )
  whole = trip_of("{full} run 9 repeat 3 [ turn 1 ]")
  expect whole.plantings.size == 5000 and whole.ending == :finished

  // The trip ends before a jump that would fall, and before the legs could give out.
  next = each("plant", "run 9 plant dare buds", "figure more [ run 9 plant ] more")
  stopped = trip_of("{full} {next} repeat 99 [ ]")
  expect stopped.plantings == whole.plantings and stopped.ending == :jump_limit
}

test "a rest counts inside a figure, which ends with no more strength than it began with" {
  tired = "repeat 11 [ ]"
  expect legs_of("figure a [ rest 9 run 9 plant ] {tired} a a run 9 plant") == [89, 89, 80]
  expect legs_of("figure a [ rest 3 ] figure b [ rest 9 a run 9 plant ] {tired} b run 9 plant")
    == [89, 80]
}

test "a rest can make up for its figure's own repeats" {
  (strength, legs) = each((7, 77), (10, 80), (11, 80))
  expect legs_of("figure a [ repeat 6 [ ] rest {strength} ] repeat 11 [ ] a run 9 plant") == [legs]
}

// A route as a tree, to compare `follow` with a plain reading of the README.
type Phrase =
  | sprint(Small)
  | stroll
  | amble(Signed)
  | rest(route.Strength)
  | veer(Signed)
  | flip
  | plant(Small)
  | dare(Closeness, highest: vault.Climb?)
  | rounds(Small, List<Phrase>)
  | figure(List<Phrase>, is_used_twice: Bool)

type Signed = Int where -1000 <= it <= 1000
type Small = Int where 1 <= it <= 6

// Adds the figures that the phrases use to `figures`, each with a longer name than the last.
fn spell(phrases: [Phrase], edit figures: List<Text>) -> Text {
  words: List<Text> = phrases.map(phrase => match phrase {
    :sprint(n) => "run {3 * n}"
    :stroll => "walk -1 turn 50"
    :amble(paces) => "walk {paces}"
    :rest(strength) => "rest {strength}"
    :veer(degrees) => "turn {degrees}"
    :flip => "flip"
    :plant(n) => "run 5 plant climb {7 * n}"
    :dare(grade, some(highest)) => "run 2 plant climb {highest} dare {grade.print}"
    :dare(grade, none) => "run 2 plant dare {grade.print}"
    :rounds(n, body) => "repeat {n} [{spell(body, edit figures)}]"
    :figure(body, is_used_twice) => {
      inside = spell(body, edit figures)
      name = "f".repeat(figures.size + 1)
      figures.push("figure {name} [{inside}]\n")
      if is_used_twice { "{name} {name}" } else { name }
    }
  })

  words.join("\n")
}

fn route_of(phrases: [Phrase]) -> Route {
  var figures = List<Text>()
  words = spell(phrases, edit figures)

  // A route needs a word, even if there are no phrases.
  route.parse("{figures.join("")}{words} turn 0")
}

fn uses_in(phrases: [Phrase]) -> Int {
  phrases.sum(phrase => match phrase {
    :rounds(_, body) => uses_in(body)
    :figure(body, is_used_twice) => (1 + uses_in(body)) * if is_used_twice { 2 } else { 1 }
    else => 0
  })
}

// Where a pole was planted, after turns that total `turned` degrees and after `flips` flips.
data Spot { x: F64, y: F64, turned: Int, flips: Int }

type Model {
  legs: Int,
  starting_legs: Int,
  laps: Int = 0,
  paces: Int = 0,
  here: Spot = Spot { x: 0.0, y: 0.0, turned: 0, flips: 0 },
  jumps: List<(Int, Int, Int)> = [],
  spots: List<Spot> = [],
  ending: Ending = :finished,
}

fn Model.go(edit self, hands: Int) {
  @here.x += F64(hands) * F64(@here.turned).to_radians().cos()
  @here.y += F64(hands) * F64(@here.turned).to_radians().sin()
}

fn Model.spare(self, paces: Int, climb: Int) -> Int {
  @legs * 150 * paces / (paces + 5) - 3000 - 97 * climb
}

fn Model.leap(edit self, paces: Int, climb: Int) {
  if @jumps.size == 5000 {
    @ending = :jump_limit
    return
  }

  @jumps.push((@legs, paces, climb))
  @paces = 0
  @go(24)
  @spots.push(@here)
  @go(24 + climb)
  if @spare(paces, climb) < 0 { @ending = :fell }
}

// A dare's run and climb. They're tried in the order that breaks a tie.
fn Model.pick(self, gathered: Int, highest: Int, grade: Closeness) -> (Int, Int) {
  (low, high) = [(1300, 99_999), (800, 1299), (400, 799), (50, 399), (0, 49)][Int(grade)]
  var picked = (gathered, 0), nearest = 99_999
  for climb in reverse 0..=highest {
    for paces in 0..=gathered {
      spare = @spare(paces, climb)
      distance = (spare - spare.clamp(low, high)).abs()
      if spare >= 0 and distance < nearest {
        picked = (paces, climb)
        nearest = distance
      }
    }
  }

  picked
}

fn Model.act(edit self, phrases: [Phrase]) {
  for phrase in phrases {
    if @ending != :finished { return }
    match phrase {
      :sprint(n) => {
        @paces += 3 * n
        @go(3 * 3 * n)
      }
      :stroll => @act([:amble(-1), :veer(50)])
      :amble(paces) => {
        @paces = 0
        @go(3 * paces)
      }
      :rest(strength) => {
        @paces = 0
        for _ in 0..strength {
          if @legs < @starting_legs { @legs += 1 }
        }
      }
      :veer(degrees) => @here.turned += degrees
      :flip => @here.flips += 1
      :plant(n) => {
        @go(3 * 5)
        @leap(min(@paces + 5, 40), 7 * n)
      }
      :dare(grade, highest) => {
        @go(3 * 2)
        (paces, climb) = @pick(min(@paces + 2, 40), highest else 100, grade)
        @leap(paces, climb)
      }
      :rounds(n, body) => for round in 0..n {
        if round > 0 and @ending == :finished {
          @legs -= 2
          @laps += 1
          if @laps > 100_000 { @ending = :lap_limit }
          if @legs <= 0 { @ending = :worn_out }
        }

        @act(body)
      }
      :figure(body, is_used_twice) => for _ in 0..if is_used_twice { 2 } else { 1 } {
        (began, legs) = (@here, @legs)
        @act(body)
        if @legs > legs { @legs = legs }
        @here = began
        @paces = 0
      }
    }
  }
}

fn check_against_model(phrases: [Phrase], legs: Legs) {
  if uses_in(phrases) > 500 {
    expect route_of(phrases) fails route.Mistake { .. }
    return
  }

  var model = Model { legs, starting_legs: legs }
  model.act(phrases)
  trip = follow(route_of(phrases), legs)
  jumps = trip.plantings.map(planting => planting.jump)
  expect jumps.map(jump => (Int(jump.legs), Int(jump.run_up), Int(jump.climb))) == model.jumps
  expect trip.ending == model.ending
  for at, spot in model.spots {
    planting = trip.plantings[at]
    expect is_near(planting.foot, spot.x, spot.y)
    expect planting.heading == spot.turned.floor_mod(360)
    expect planting.is_flipped == (spot.flips % 2 == 1)
  }
}

test "nested repeats and figures match a simple model" (phrases: List<Phrase>, legs: Legs) {
  check_against_model(phrases, 100)
  check_against_model(phrases, legs)
}

test "a repeat carries the vaulter's place, run, heading and side into its next round" {
  body: List<Phrase> = [:sprint(4), :plant(1), :veer(-100), :flip, :amble(-9), :sprint(1)]
  check_against_model([:veer(7), :rounds(3, [:rounds(3, body), :flip]), :plant(1)], each(100, 61))
}

test "figures and repeats nest in each other, and each figure comes back to its own start" {
  inner: List<Phrase> = [:veer(31), :rounds(2, [:sprint(3), :plant(1), :flip]), :flip, :sprint(2)]
  outer: List<Phrase> = [
    :amble(7),
    :veer(-100),
    :flip,
    :rounds(2, [:sprint(1), :figure(inner, true), :stroll]),
    :dare(:narrow, none),
  ]
  check_against_model([:veer(7), :rounds(3, [:figure(outer, false), :plant(1)])], each(100, 61))
}

test "whatever a figure does, the next jump is in exactly the same place" (
  body: List<Phrase>,
  degrees: Signed,
  paces: Signed,
) {
  before: List<Phrase> = [:veer(degrees), :amble(paces), :flip]
  phrases = before + [:figure(body, false), :plant(1)]
  check_against_model(phrases, 100)
  if uses_in(phrases) > 500 or follow(route_of(body), 100).ending != :finished { return }
  trip = follow(route_of(phrases), 100)
  last = trip.plantings[trip.plantings.size - 1]
  plain = follow(route_of(before + [:plant(1)]), last.jump.legs)
  expect plain.plantings == [last]
}

test "whatever a figure does, it never gives back strength" (
  body: List<Phrase>,
  strength: route.Strength,
) {
  phrases: List<Phrase> = [
    :rounds(6, []),
    :plant(1),
    :figure(body + [:rest(strength)], false),
    :plant(1),
  ]
  check_against_model(phrases, 100)
  if uses_in(phrases) > 500 { return }
  trip = follow(route_of(phrases), 100)
  if trip.ending != :finished { return }
  expect trip.plantings[trip.plantings.size - 1].jump.legs <= trip.plantings[0].jump.legs
}

test "a rest leaves the place, heading and side alone, and a dare uses the rested legs" {
  tired: List<Phrase> = [:veer(40), :flip, :rounds(5, [:sprint(3), :plant(1), :stroll]), :sprint(6)]
  rested: List<Phrase> = [:rest(each(1, 8, 100)), :sprint(2), :dare(each(Closeness.all), none)]
  check_against_model(tired + rested, each(100, 61))
}

test "a dare holds back without moving the pole, and keeps no speed for the next jump" {
  trip = trip_of("run 40 plant dare flower plant")
  expect trip.plantings.map(planting => (Int(planting.jump.run_up), planting.dared))
    == [(35, :close), (0, none)]
  expect is_near(trip.plantings[0].foot, 144.0, 0.0) and is_near(trip.plantings[1].foot, 292.0, 0.0)
}

test "a dare chooses afresh as the legs tire, until nothing crosses" {
  body: List<Phrase> = [:sprint(each(1, 6)), :dare(each(Closeness.all), each(0, 30, 100)), :veer(9)]
  check_against_model([:rounds(6, [:rounds(6, body)])], 80)
}

test "legs give out just when a repeat would tire them to 0" {
  legs: Legs = each(0..=100)
  expect trip_of("repeat 2 []", legs).ending == if legs <= 2 { :worn_out } else { :finished }
}

table Token | text: Str {
  open      | "repeat 2 ["
  close     | "]"
  stray     | "["
  run       | "run 9"
  plant     | "plant"
  climb     | "climb 9"
}

test "any jumble of words is refused or followed" (tokens: List<Token>) {
  plan = route.parse(tokens.map(token => token.text).join(" ")) catch _ { return }
  expect follow(plan, 100).plantings.is_empty() == not tokens.has(:plant)
    or follow(plan, 100).ending == :worn_out
}

table FigureToken | text: Str {
  define_a        | "figure a ["
  define_b        | "figure b ["
  use_a           | "a"
  use_b           | "b"
  open            | "repeat 2 ["
  close           | "]"
  jump            | "run 9 plant dare crown"
}

test "any jumble of figures is refused or followed" (tokens: List<FigureToken>) {
  plan = route.parse(tokens.map(token => token.text).join(" ")) catch _ { return }
  expect tokens.has(:jump) or follow(plan, 100).plantings.is_empty()
}
