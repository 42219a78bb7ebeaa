// Reads the words of a route.
import ./vault

const most_paces = 1000

pub type Paces = Int where 1 <= it <= most_paces
pub type SignedPaces = Int where -most_paces <= it <= most_paces
pub type Degrees = Int where 0 <= it < 360
pub type Rounds = Int where it >= 1

// A route is a flat list of these, with a repeat's body between its `repeat` and its `again`.
pub type Step =
  | run(Paces)
  | walk(SignedPaces)
  | jump(vault.Climb)  // `plant`, along with any `climb` that follows it
  | dare(highest: vault.Climb, grade: vault.Closeness)  // the same, ending in `dare`
  | turn(Degrees)  // to the right
  | flip
  | repeat(Rounds)
  | again

pub data Mistake { line: Int, message: Text }

data Word { text: Str, line: Int }

fn Word.mistake(self, message: Str) -> Mistake { Mistake { line: @line, message } }

fn split_words(source: Str) -> Deque<Word> {
  var words = Deque<Word>()
  for index, line in source.trim_prefix("\u{feff}").lines() {
    (code, _comment) = line.cut('#')
    for spaced in code.words() {
      var rest = spaced
      while not rest.is_empty() {
        // A bracket is a word of its own, even with no space beside it.
        size = max(rest.bytes.find_where(byte => byte is '[' | ']') else rest.size, 1)
        words.push_back(Word { text: rest[..size], line: index + 1 })
        rest = rest[size..]
      }
    }
  }

  words
}

// Reads the number that follows `verb`. `wanted` describes it, for the message if it's wrong.
fn read_number(edit words: Deque<Word>, verb: Word, wanted: Str, low: Int, high: Int) -> Int {
  claim if succeeds { low <= result <= high }

  word = words.pop_front() else fail verb.mistake("`{verb.text}` needs {wanted}")
  if word.text.to_int() is some(number) and low <= number <= high { return number }
  fail word.mistake("`{verb.text}` needs {wanted}, not `{word.text}`")
}

fn read_paces(edit words: Deque<Word>, verb: Word, low: Int) -> Int {
  read_number(
    edit words,
    verb,
    "a whole number of paces from {low} to {most_paces}",
    low,
    most_paces,
  )
}

// Reads the `climb` that may follow a `plant`.
fn read_climb(edit words: Deque<Word>) -> vault.Climb? {
  if words.first()?.text != "climb" { return none }
  verb = words.pop_front() else panic("the climb was just seen")
  wanted = "a whole number of hands from 0 to {vault.highest_climb}"
  read_number(edit words, verb, wanted, 0, vault.highest_climb)
}

// Reads the `dare` that may follow a `plant` and its `climb`.
fn read_dare(edit words: Deque<Word>) -> vault.Closeness? {
  if words.first()?.text != "dare" { return none }
  verb = words.pop_front() else panic("the dare was just seen")
  wanted = "`dare` needs a print (spokes, buds, flower, crown or whisker)"
  word = words.pop_front() else fail verb.mistake(wanted)
  if vault.Closeness.all.first_where(known => known.print == word.text) is some(grade) {
    return grade
  }

  fail word.mistake("{wanted}, not `{word.text}`")
}

fn read_plant(edit words: Deque<Word>) -> Step {
  climb = read_climb(edit words)
  grade = read_dare(edit words) else return :jump(climb else 0)
  :dare(climb else vault.highest_climb, grade)
}

fn read_step(edit words: Deque<Word>, verb: Word) -> Step {
  match verb.text {
    "run" => :run(read_paces(edit words, verb, 1))
    "walk" => :walk(read_paces(edit words, verb, -most_paces))
    "plant" => read_plant(edit words)
    "climb" => fail verb.mistake("there's no pole to climb: `climb` goes right after `plant`")
    "dare" => fail verb.mistake(
      "there's no jump to dare: `dare` goes right after `plant` or `plant climb N`"
    )
    "flip" => :flip
    "turn" => {
      degrees =
        read_number(edit words, verb, "a whole number of degrees", Int.min_value(), Int.max_value())
      :turn(degrees.floor_mod(360))
    }
    "repeat" => {
      rounds =
        read_number(edit words, verb, "a whole number of rounds, 1 or more", 1, Int.max_value())
      if words.pop_front()?.text != "[" {
        fail verb.mistake("`repeat {rounds}` needs its words in [ ]")
      }

      :repeat(rounds)
    }
    "]" => :again
    else => fail verb.mistake(
      "the vaulter doesn't know `{verb.text}`, only run, walk, plant, climb, dare, turn, flip and repeat"
    )
  }
}

// How many repeats are still open after these steps.
pub spec fn depth(steps: [Step]) -> Int {
  steps.count(step => step is :repeat(_)) - steps.count(step => step is :again)
}

// Each `repeat` has its `again`, and no `again` comes before its `repeat`.
pub spec fn is_paired(steps: [Step]) -> Bool {
  depth(steps) == 0 and every end in 0..=steps.size { depth(steps[..end]) >= 0 }
}

pub fn parse(source: Str) -> List<Step> {
  claim if succeeds { is_paired(result) }

  // `lines` ends a line only at LF, and a comment mustn't run on past a lone CR.
  text = source.replace("\r\n", "\n").replace("\r", "\n")
  var words = split_words(text), steps = List<Step>(), open_repeats = List<Word>()
  while words.pop_front() is some(verb) {
    invariant open_repeats.size == depth(steps)
    invariant every end in 0..=steps.size { depth(steps[..end]) >= 0 }

    step = read_step(edit words, verb)
    if step is :repeat(_) { open_repeats.push(verb) }
    if step is :again and open_repeats.pop() is none {
      fail verb.mistake("this ] closes no `repeat`")
    }

    steps.push(step)
  }

  if open_repeats.last() is some(verb) { fail verb.mistake("this `repeat` has no closing ]") }

  steps
}
