fn complaint(source: Str) -> Text {
  _ = parse(source) catch e { return "{e.line}: {e.message}" }
  "accepted"
}

test "every word is read" {
  expect parse("run 8 plant climb 30 turn -90 walk -2 flip repeat 3 [ plant ]").steps == [
    :run(8),
    :plant(30, none),
    :turn(270),
    :walk(-2),
    :flip,
    :repeat(3),
    :plant(0, none),
    :again,
  ]
}

test "comments, line ends and tight brackets don't matter" {
  expect parse("\u{feff}repeat 2[plant # één ]\r\n\tclimb 4]").steps
    == [:repeat(2), :plant(4, none), :again]
  expect parse("# nothing\nflip").steps == [:flip]
}

test "a comment ends at a lone carriage return" {
  expect parse("# a whisker\rrun 14 plant climb 83\r").steps == [:run(14), :plant(83, none)]
}

test "line ends of different kinds are each counted, even side by side" {
  ends = each("\r\r\n", "\n\r", "\r\r", "\r\n\r", "\r\n\n")
  expect complaint("{ends}]") == "3: this ] closes no `repeat`"
}

// All that Unicode counts as white space, but for LF and CR.
const spaces = "\t\u{b}\u{c} \u{85}\u{a0}\u{1680}\u{2000}\u{2001}\u{2002}\u{2003}\u{2004}\u{2005}"
  + "\u{2006}\u{2007}\u{2008}\u{2009}\u{200a}\u{2028}\u{2029}\u{202f}\u{205f}\u{3000}"

test "any white space separates words, and ends no line or comment" {
  gap = each(spaces.char_list())
  expect parse("{gap}run{gap}10{gap}{gap}plant{gap}#{gap}flip").steps == [:run(10), :plant(0, none)]
  expect complaint("flip{gap}]") == "1: this ] closes no `repeat`"
  expect complaint("{gap}\n{gap}") == "1: the route has no words"
}

test "an invisible character that isn't white space is part of its word" {
  word = "run{each("\u{1f}", "\u{180e}", "\u{200b}", "\u{2060}", "\u{feff}")}10"
  expect complaint(word).starts_with("1: the vaulter doesn't know `{word}`")
}

table LineEnd | text: Str {
  lf          | "\n"
  cr_lf       | "\r\n"
  cr          | "\r"
}

data Line { paces: Paces, has_comment: Bool, end: LineEnd }

test "every line is read and counted, however the lines end" (lines: List<Line>) {
  var source = ""
  for line in lines {
    source.add("run {line.paces}{if line.has_comment { " # flip" } else { "" }}{line.end.text}")
  }

  expect parse(source + "flip").steps == lines.map(line => Step.run(line.paces)) + [:flip]
  expect complaint(source + "]") == "{lines.size + 1}: this ] closes no `repeat`"
}

table Filler | text: Str {
  space      | " "
  tab        | "\t"
  lf         | "\n"
  cr         | "\r"
  comment    | "# run 9 plant\n"
}

test "a route needs a word, but no jump" (has_byte_order_mark: Bool, fillers: List<Filler>) {
  wordless = (if has_byte_order_mark { "\u{feff}" } else { "" })
    + fillers.map(filler => filler.text).join("")
  expect complaint(wordless + each("", "# flip")) == "1: the route has no words"
  expect complaint(wordless + each("flip", "figure a [ ]", "repeat 1 [ ]")) == "accepted"
}

test "numbers are accepted up to their limits, and no further" {
  expect parse("run 1 run 1000 walk -1000 plant climb 100 turn 725").steps
    == [:run(1), :run(1000), :walk(-1000), :plant(100, none), :turn(5)]
  source = each(
    "run 0",
    "run 1001",
    "walk -1001",
    "plant climb 101",
    "plant climb -1",
    "repeat 0 []",
    "turn 1.5",
    "turn 99999999999999999999",
  )
  expect complaint(source).contains("needs a whole number")
}

test "a mistake names its line and what's wrong" {
  expect complaint("flip\nrun") == "2: `run` needs a whole number of paces from 1 to 1000"
  expect complaint("turn left") == "1: `turn` needs a whole number of degrees, not `left`"
  expect complaint("plant flip\n\nclimb 3")
    == "3: there's no pole to climb: `climb` goes right after `plant`"
  expect complaint("repeat 2 flip") == "1: `repeat 2` needs its words in [ ]"
  expect complaint("repeat 2 [\nrepeat 3 [ ]") == "1: this `repeat` has no closing ]"
  expect complaint("flip ]") == "1: this ] closes no `repeat`"
  expect complaint("zwém")
    == "1: the vaulter doesn't know `zwém`, only run, walk, rest, plant, climb, dare, turn, flip, repeat, figure and the figures defined so far"
}

test "a rest needs a whole number from 1 to 100" {
  expect parse("rest 1 rest\n100").steps == [:rest(1), :rest(100)]
  wanted = "`rest` needs a whole number from 1 to 100"
  expect complaint("flip\nrest\n") == "2: {wanted}"
  number = each("0", "101", "-1", "1.5", "plant", "99999999999999999999")
  expect complaint("rest\n{number}") == "2: {wanted}, not `{number}`"
}

test "a dare may climb as high as its `climb`, or to 100 if it has none" {
  expect parse("plant dare spokes plant climb 0 dare buds plant\nclimb 7 # hm\ndare\nflower").steps
    == [:plant(100, :easy), :plant(0, :brisk), :plant(7, :close)]
  expect parse("plant dare crown plant dare whisker").steps
    == [:plant(100, :narrow), :plant(100, :whisker)]
}

test "a dare needs a print, and goes right after its plant" {
  wanted = "`dare` needs a print (spokes, buds, flower, crown or whisker)"
  expect complaint("plant\ndare\n") == "2: {wanted}"
  print = each("easy", "Flower", "whiskers", "5", "]")
  expect complaint("plant dare\n{print}") == "2: {wanted}, not `{print}`"
  expect complaint("{each("", "plant flip", "plant dare buds", "repeat 2 [ plant ]")}\ndare buds")
    == "2: there's no jump to dare: `dare` goes right after `plant` or `plant climb N`"
  expect complaint("plant dare buds climb 3").starts_with("1: there's no pole to climb")
}

test "a figure names some words, which may use earlier figures" {
  expect parse("flip figure a[] figure flower [ a repeat 2 [ plant dare flower ] ] flower a")
    == Route {
      steps: [:flip, :use(1), :use(0)],
      figures: [[], [:use(0), :repeat(2), :plant(100, :close), :again]],
    }
}

test "a figure's name is letters from a to z" {
  wanted = "`figure` needs a name of letters from a to z"
  expect complaint("flip\nfigure\n") == "2: {wanted}"
  name = each("Petal", "p2", "a-b", "a_b", "één", "7", "[", "]")
  expect complaint("figure\n{name} [ ]") == "2: {wanted}, not `{name}`"
}

test "a print can name a figure, but a word of the language can't" {
  word = each("run", "walk", "rest", "plant", "climb", "dare", "turn", "flip", "repeat", "figure")
  expect complaint("figure {word} [ ]")
    == "1: `{word}` is a word of the language, so it can't name a figure"
  name = each("spokes", "buds", "flower", "crown", "whisker", "runs", "az")
  expect parse("figure {name} [ ] {name}").steps == [:use(0)]
}

test "a figure is defined once, outside all brackets, and before any use" {
  expect complaint("figure a [ ]\nfigure a [ ]") == "2: there's already a figure named `a`"
  expect complaint("{each("repeat 2 [", "figure a [", "figure a [ repeat 2 [")}\nfigure b [ ] ]")
    == "2: a `figure` is defined outside all brackets"
  expect complaint("{each("b", "figure a [ b ]")}\nfigure b [ ]")
    .starts_with("1: the vaulter doesn't know `b`")
  expect complaint("figure coil [ run 10 plant\n  {each("coil", "repeat 1 [ coil ]")} ]")
    == "2: the figure `coil` can't use itself"
}

test "a figure needs its brackets, and has no mistakes even if it's unused" {
  expect complaint("figure a\nflip") == "1: `figure a` needs its words in [ ]"
  expect complaint("figure a [\nrepeat 2 [ ]") == "1: this `figure` has no closing ]"
  expect complaint("figure a [\nrepeat 2 [") == "2: this `repeat` has no closing ]"
  expect complaint("figure a [ ]\n]") == "2: this ] closes no `repeat`"
  expect complaint("figure a [\nrun 0 ]").starts_with("2: `run` needs")
}

test "a climb or a dare can't reach a plant across a figure's edge" {
  tail = each("climb 3", "dare buds")
  source = each(
    "figure a [ plant ] a\n{tail}",
    "plant figure a [\n{tail} ] a",
    "plant figure a [ ]\n{tail}",
  )
  expect complaint(source).starts_with("2: there's no ")
}

fn too_many(line: Int, name: Str) -> Text {
  "{line}: this `{name}` takes the route over 500 uses of figures, counting those inside them"
}

test "a route may have 500 uses, with a repeat's counted once and an unused figure's not at all" {
  full = """
    figure step [ turn 1 ]
    figure ten [ step step step step step step step step step ]
    figure hundred [ ten ten ten ten ten ten ten ten ten step step step step step step step step step ]
    figure unused [ hundred hundred hundred hundred hundred hundred ]
    repeat 3 [ hundred hundred hundred hundred hundred ]
    run 14 plant climb 70
    """
  expect complaint(full) == "accepted"
  expect complaint("{full}\nstep\nstep") == too_many(7, "step")
  expect complaint("{full} plant repeat 1 [\nten ]") == too_many(7, "ten")
}

test "one use can be all 500, or one too many" {
  expect complaint("figure a [] figure b [ {"a ".repeat(499)}] b") == "accepted"
  expect complaint("figure a [] figure b [ {"a ".repeat(500)}]\nb") == too_many(2, "b")
}

fn name_of(number: Int) -> Text { "f".repeat(number + 1) }

test "a vast count is a mistake on the line of its use, and no mistake if it's unused" {
  var source = "figure f [ ]\n"
  for number in 1..70 {
    source.add("figure {name_of(number)} [ {name_of(number - 1)} {name_of(number - 1)} ]\n")
  }

  expect complaint(source + "run 14 plant\n") == "accepted"
  expect complaint(source + "run 14 plant\n{name_of(69)}\n") == too_many(72, name_of(69))
}

// Some uses in a repeat, of the figure that's `back` before the latest.
data Burst { back: Few, times: Few }
type Few = Int where 0 <= it <= 7
type Bursts = List<Burst> where it.size <= 4

fn figures_used(bursts: [Burst], known: Int) -> List<Int> {
  bursts.flat_map(burst => List.filled(burst.times, max(known - 1 - burst.back / 4, 0)))
}

test "uses are counted as if they were written out" (bodies: [Bursts; 4], own: Bursts) {
  // Each figure is written out as an x for each use.
  var source = "figure f [ ]", written: List<Text> = ["x"]
  for body in bodies {
    used = figures_used(body, written.size)
    inside = used.map(number => "repeat 3 [ {name_of(number)} ]").join(" ")
    source.add(" figure {name_of(written.size)} [ {inside} ]")
    written.push("x" + used.map(number => written[number]).join(""))
  }

  var whole = "", wanted = "accepted"
  for index, number in figures_used(own, written.size) {
    source.add("\n{name_of(number)}")
    if whole.size > 500 { continue }
    whole.add(written[number])
    if whole.size > 500 { wanted = too_many(index + 2, name_of(number)) }
  }

  expect complaint(source) == wanted
}

test "any text is read or refused, and never panics" (source: Text) { _ = complaint(source) }
