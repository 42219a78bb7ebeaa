// Reads the words of a route.
import unicode
import ./vault

const most_paces = 1000
const longest_rest = 100
const most_uses = 500

const vocabulary: List<Text> = [
  "run", "walk", "rest", "plant", "climb", "dare", "turn", "flip", "repeat", "figure",
]

const print_choices = one_of(vault.Closeness.all.map(grade => grade.print))

pub type Paces = Int where 1 <= it <= most_paces
pub type SignedPaces = Int where -most_paces <= it <= most_paces
pub type Strength = Int where 1 <= it <= longest_rest
pub type Degrees = Int where 0 <= it < 360
pub type Rounds = Int where it >= 1

// A route or a figure is a flat list of these, with a repeat's body between its `repeat` and its
// `again`.
pub type Step =
  | run(Paces)
  | walk(SignedPaces)
  | rest(Strength)
  | plant(climb: vault.Climb, dared: vault.Closeness?)  // A dare may choose a lower climb.
  | turn(Degrees)                                       // to the right
  | flip
  | repeat(Rounds)
  | again
  | use(figure: Size)  // Figures are numbered in the order that they're defined.

pub data Route { steps: List<Step>, figures: List<List<Step>> = [] }

// A route's parts are its figures, and last of all its own steps.
pub fn Route.part(self, number: Size) -> [Step] {
  if number < @figures.size { @figures[number] } else { @steps }
}

// `uses` is how many uses one use of it comes to when it's written out in full.
data Figure { steps: List<Step>, uses: Int }

// The figures that are defined so far, by name. A figure's number is its position.
type Figures = Map<Text, Figure>

pub data Mistake { line: Int, message: Text }

data Word { text: Str, line: Int }

fn Word.mistake(self, message: Str) -> Mistake { Mistake { line: @line, message } }

fn Word.unclosed(self) -> Mistake { @mistake("this `{@text}` has no closing ]") }

// Lists the choices for a message, as in "a, b or c".
fn one_of(choices: [Str]) -> Text {
  last = choices.size - 1
  "{choices[..last].join(", ")} or {choices[last]}"
}

// Adds the words that come before the line's comment.
fn add_words(edit words: Deque<Word>, text: Str, line: Int) {
  from text

  (code, _comment) = text.cut('#')
  for spaced in unicode.words(code) {
    var rest = spaced
    while not rest.is_empty() {
      // A bracket is a word of its own, even with no space beside it.
      size = max(rest.bytes.find_where(byte => byte is '[' | ']') else rest.size, 1)
      words.push_back(Word { text: rest[..size], line })
      rest = rest[size..]
    }
  }
}

// Leaves out all that isn't a word: a byte order mark, line ends, comments and white space.
fn split_words(source: Str) -> Deque<Word> {
  var words = Deque<Word>(), line = 1
  for stretch in source.trim_prefix("\u{feff}").lines() {
    // `lines` ends a line only at LF or CR LF, and a comment mustn't run on past a lone CR.
    for text in stretch.split('\r') {
      if not text.is_empty() { add_words(edit words, text, line) }
      line += 1
    }
  }

  words
}

// Takes the next word, but only if it's `text`.
fn read_if(edit words: Deque<Word>, text: Str) -> Word? {
  if words.first()?.text == text { words.pop_front() } else { none }
}

// Reads the number that follows `verb`. `wanted` describes it, for the message if it's wrong.
fn read_number(edit words: Deque<Word>, verb: Word, wanted: Str, low: Int, high: Int) -> Int {
  claim if succeeds { low <= result <= high }

  word = words.pop_front() else fail verb.mistake("`{verb.text}` needs {wanted}")
  if word.text.to_int() is some(number) and low <= number <= high { return number }
  fail word.mistake("`{verb.text}` needs {wanted}, not `{word.text}`")
}

fn read_paces(edit words: Deque<Word>, verb: Word, low: Int) -> Int {
  read_number(
    edit words,
    verb,
    "a whole number of paces from {low} to {most_paces}",
    low,
    most_paces,
  )
}

// Reads the `climb` that may follow a `plant`.
fn read_climb(edit words: Deque<Word>) -> vault.Climb? {
  verb = try read_if(edit words, "climb")
  wanted = "a whole number of hands from 0 to {vault.highest_climb}"
  read_number(edit words, verb, wanted, 0, vault.highest_climb)
}

// Reads the `dare` that may follow a `plant` and its `climb`.
fn read_dare(edit words: Deque<Word>) -> vault.Closeness? {
  verb = try read_if(edit words, "dare")
  wanted = "`dare` needs a print ({print_choices})"
  word = words.pop_front() else fail verb.mistake(wanted)
  if vault.Closeness.all.first_where(known => known.print == word.text) is some(grade) {
    return grade
  }

  fail word.mistake("{wanted}, not `{word.text}`")
}

fn read_plant(edit words: Deque<Word>) -> Step {
  climb = read_climb(edit words)
  grade = read_dare(edit words) else return :plant(climb else 0, none)
  :plant(climb else vault.highest_climb, grade)
}

fn read_step(edit words: Deque<Word>, verb: Word, figures: Figures) -> Step {
  match verb.text {
    "run" => :run(read_paces(edit words, verb, 1))
    "walk" => :walk(read_paces(edit words, verb, -most_paces))
    "rest" => {
      wanted = "a whole number from 1 to {longest_rest}"
      :rest(read_number(edit words, verb, wanted, 1, longest_rest))
    }
    "plant" => read_plant(edit words)
    "climb" => fail verb.mistake("there's no pole to climb: `climb` goes right after `plant`")
    "dare" => fail verb.mistake(
      "there's no jump to dare: `dare` goes right after `plant` or `plant climb N`"
    )
    "flip" => :flip
    "turn" => {
      degrees =
        read_number(edit words, verb, "a whole number of degrees", Int.min_value(), Int.max_value())
      :turn(degrees.floor_mod(360))
    }
    "repeat" => {
      rounds =
        read_number(edit words, verb, "a whole number of rounds, 1 or more", 1, Int.max_value())
      if words.pop_front()?.text != "[" {
        fail verb.mistake("`repeat {rounds}` needs its words in [ ]")
      }

      :repeat(rounds)
    }
    "]" => :again
    "figure" => fail verb.mistake("a `figure` is defined outside all brackets")
    else => {
      number = figures.position(verb.text) else fail verb.mistake(
        "the vaulter doesn't know `{verb.text}`, only {vocabulary.join(", ")} and the figures defined so far"
      )
      :use(number)
    }
  }
}

// How many repeats are still open after these steps.
pub spec fn depth(steps: [Step]) -> Int {
  steps.count(step => step is :repeat(_)) - steps.count(step => step is :again)
}

// Each `repeat` has its `again`, and no `again` comes before its `repeat`.
pub spec fn is_paired(steps: [Step]) -> Bool {
  depth(steps) == 0 and every end in 0..=steps.size { depth(steps[..end]) >= 0 }
}

// The steps use only the first `known` figures.
pub spec fn uses_only(steps: [Step], known: Int) -> Bool {
  every step in steps {
    if step is :use(figure) { figure < known }
  }
}

// Each part is paired, and no figure uses itself or a later one.
pub spec fn Route.is_sound(self) -> Bool {
  every part in 0..=@figures.size { is_paired(@part(part)) and uses_only(@part(part), part) }
}

// The steps so far of a figure, or of the route itself.
type Draft { steps: List<Step> = [], open_repeats: List<Word> = [] }
  claim @open_repeats.size == depth(@steps)
  claim every end in 0..=@steps.size { depth(@steps[..end]) >= 0 }

fn Draft.add(edit self, verb: Word, step: Step) {
  from verb

  if step is :repeat(_) { @open_repeats.push(verb) }
  if step is :again and @open_repeats.pop() is none {
    fail verb.mistake("this ] closes no `repeat`")
  }

  @steps.push(step)
}

// Reads the name and the [ that follow `figure`.
fn read_name(edit words: Deque<Word>, verb: Word, figures: Figures) -> Text {
  wanted = "`figure` needs a name of letters from a to z"
  word = words.pop_front() else fail verb.mistake(wanted)
  name = word.text
  if not name.bytes.all(byte => byte is 'a'..='z') { fail word.mistake("{wanted}, not `{name}`") }
  if vocabulary.any(taken => taken == name) {
    fail word.mistake("`{name}` is a word of the language, so it can't name a figure")
  }

  if figures.has(name) { fail word.mistake("there's already a figure named `{name}`") }
  if words.pop_front()?.text != "[" { fail verb.mistake("`figure {name}` needs its words in [ ]") }
  name
}

// Reads a figure's words, and its closing ].
fn read_figure(edit words: Deque<Word>, opener: Word, name: Str, figures: Figures) -> List<Step> {
  claim if succeeds { is_paired(result) and uses_only(result, figures.size) }

  var draft = Draft {}
  while words.pop_front() is some(verb) {
    if verb.text == "]" and draft.open_repeats.is_empty() { return draft.steps }
    if verb.text == name { fail verb.mistake("the figure `{name}` can't use itself") }
    draft.add(verb, read_step(edit words, verb, figures))
  }

  innermost = draft.open_repeats.last() else opener
  fail innermost.unclosed()
}

// How many uses a step comes to when it's written out in full.
fn uses_in(step: Step, figures: Figures) -> Int {
  if step is :use(number) { figures.value_at(number).uses } else { 0 }
}

// Reads all that follows `figure`, and adds it to the others.
fn define_figure(edit words: Deque<Word>, verb: Word, edit figures: Figures) {
  name = read_name(edit words, verb, figures)
  steps = read_figure(edit words, verb, name, figures)

  // A count can double with each figure, so it stops once it's too many for any route.
  uses = min(1 + steps.sum(step => uses_in(step, figures)), most_uses + 1)
  figures[name] = Figure { steps, uses }
}

pub fn parse(source: Str) -> Route {
  claim if succeeds { result.is_sound() }

  var words = split_words(source)
  if words.is_empty() { fail Mistake { line: 1, message: "the route has no words" } }

  var draft = Draft {}, figures = Figures(), uses = 0
  while words.pop_front() is some(verb) {
    invariant every number, figure in figures.values() {
      is_paired(figure.steps) and uses_only(figure.steps, number)
    }

    invariant uses_only(draft.steps, figures.size)

    if verb.text == "figure" and draft.open_repeats.is_empty() {
      define_figure(edit words, verb, edit figures)
      continue
    }

    step = read_step(edit words, verb, figures)
    draft.add(verb, step)
    uses += uses_in(step, figures)
    if uses > most_uses {
      fail verb.mistake(
        "this `{verb.text}` takes the route over {most_uses} uses of figures, counting those inside them"
      )
    }
  }

  if draft.open_repeats.last() is some(verb) { fail verb.unclosed() }
  Route { steps: draft.steps, figures: figures.map((_, figure) => figure.steps) }
}
