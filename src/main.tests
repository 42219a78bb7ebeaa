// These tests run the real main on a simulated machine.
import server/scenarios { CommandResult, read_file, read_file_bytes, run_command, write_file }
import ./helpers { trip_of }

const whisker = "Dry after 1 jump. Jump 1 crossed by a whisker, with 16 momentum to spare.\n"

fn with_tool(scene: fn()) {
  scenarios.run(main, autostart: false, files: [("in", "run 10 plant climb 72\n")], scene)
}

test "a route comes from a file or from standard input" with scenarios {
  with_tool(() => {
    printed = run_command("in")
    expect printed.exit_code == 0 and printed.stderr == whisker
    expect printed.stdout.starts_with("<svg ")
    expect run_command("", input: "run 10 plant climb 72") == run_command("in")
    expect run_command("-", input: "run 10 plant climb 72") == run_command("in")
  })
}

test "a pasted route may have any kind of space" with scenarios {
  with_tool(() => {
    expect run_command("", input: "run\u{a0}10\u{2003}plant\u{3000}climb\u{202f}72\n")
      == run_command("in")
  })
}

// The run saves in `out` just the cloth that it would have printed.
fn check_saves(file: Str, out: Str, input: Str = "") {
  printed = run_command(file, input: input)
  expect run_command("{file} -o {out}", input: input) == CommandResult { stderr: printed.stderr }
  expect read_file(out) == printed.stdout
}

// The run refuses to overwrite `out`, which holds `held`.
fn check_refuses(file: Str, out: Str, held: [u8], input: Str = "") {
  write_file(out, held)
  expect run_command("{file} -o {out}", input: input) == CommandResult {
    exit_code: 2,
    stderr: "canal: won't overwrite \"{out}\": it isn't empty, and doesn't begin with <svg\n",
  }

  expect read_file_bytes(out) == held
}

// The run reports a mistake, and leaves no cloth: it prints none, and doesn't make or change `out`.
fn check_mistake(file: Str, out: Str, input: Str, message_start: Str) {
  held = read_file_bytes(out)
  refused = run_command("{file} -o {out}", input: input)
  expect refused.exit_code == 1 and refused.stderr.starts_with("canal: {message_start}")
  expect refused.stdout == "" and read_file_bytes(out) == held
  expect run_command(file, input: input) == refused
}

const old_cloth = "<svg xmlns=\"http://www.w3.org/2000/svg\"></svg>\n"

test "--out saves a new file in a folder that exists, or replaces an old cloth" with scenarios {
  with_tool(() => {
    check_saves("in", "cloth.svg")
    expect run_command("in -o nowhere/cloth.svg").exit_code == 3

    write_file("b.vault", "run 14 plant climb 83\n")
    write_file("old.svg", old_cloth)
    check_saves("b.vault", "old.svg")
    expect run_command("b.vault").stderr
      == "Dry after 1 jump. Jump 1 crossed by a whisker, with 1 momentum to spare.\n"
  })
}

test "--out spares its own route, another route, and a part of a piped one" with scenarios {
  own = "run 10 plant climb 72\n"
  figures = "figure petal [ walk 60 turn 90 walk -28 run 20 plant climb 60 dare whisker ]\n"
  ring = "repeat 12 [ petal turn 30 ]\n"
  with_tool(() => {
    check_refuses("in", "./in", held: own)
    check_refuses("", "in", held: own, input: own)
    check_refuses("in", "b.vault", held: "run 14 plant climb 83\n")
    check_refuses("", "ring.vault", held: ring, input: figures + ring)
    check_refuses("", "end.vault", held: "]\n", input: "repeat 3 [ run 10 plant\n]\n")
  })
}

// What a file might be made of: routes, parts of them, cloth, and things that nearly look like it.
table Scrap | bytes: [u8] {
  route     | "run 9 plant\n"
  part      | "repeat 12 [ petal "
  comment   | "# <svg\n"
  blank     | "\n"
  mark      | "\u{feff}"
  binary    | [0, 255]
  short     | "<sv"
  capitals  | "<SVG"
  svg       | "<svg"
}

type Scraps = List<Scrap> where it.size <= 3

test "--out replaces only a file that's empty or begins with <svg, however the route comes in" (
  scraps: Scraps,
) with scenarios {
  set_time_limit(120s)
  file = each("in", "-", "")
  input = "run 10 plant climb 72"
  held = scraps.flat_map(scrap => copy scrap.bytes)
  with_tool(() => {
    if scraps is [] | [:svg, ..] {
      write_file("out", held)
      check_saves(file, "out", input)
    } else {
      check_refuses(file, "out", held, input)
    }
  })
}

table Phrase | text: Str {
  run        | "run 9 "
  jump       | "plant climb 5\n"
  row        | "repeat 2 [ run 12 plant ]\r\n"
  comment    | "# één\n"
}

type Phrases = List<Phrase> where it.size <= 4

fn spell(phrases: [Phrase]) -> Text { phrases.map(phrase => phrase.text).join("") }

// A pipe can do anything to a file on the way, so what's piped needn't resemble what's kept.
test "and that holds whatever is piped in" (kept: Phrases, piped: Phrases) with scenarios {
  set_time_limit(120s)
  input = spell(piped)
  with_tool(() => {
    write_file("out", spell(kept))
    if piped.all(phrase => phrase == :comment) {
      check_mistake("", "out", input, "line 1: ")
      return
    }

    if kept.is_empty() {
      check_saves("", "out", input)
    } else {
      check_refuses("", "out", spell(kept), input)
    }

    expect run_command("in -o cloth.svg").exit_code == 0
    check_saves("", "cloth.svg", input)
  })
}

test "a mistake leaves no cloth, and is reported before any refusal to overwrite" with scenarios {
  (source, message_start) = each(
    ("", "line 1: the route has no words\n"),
    ("\n  # run 10 plant\n\n", "line 1: the route has no words\n"),
    ("plant\ndare", "line 2: "),
    ("figure coil [ run 10 plant\n  coil ]\nrun 14 plant\n", "line 2: "),
    ("figure a [] {"a ".repeat(500)}\na", "line 2: "),
    ("run 10 plant\nrest 100\nrest 0\n", "line 3: "),
    ("run 10 plant\nfigure rest [ walk 5 ]\n", "line 2: "),
    ("# a row\rrun 10 plant\r\nflip climb 5\n", "line 3: there's no pole to climb"),
  )
  with_tool(() => {
    write_file("in", source)
    write_file("old.svg", old_cloth)
    write_file("kept.vault", "run 14 plant climb 83\n")
    for out in ["new.svg", "old.svg", "kept.vault"] {
      check_mistake("", out, source, message_start)
      check_mistake("in", out, "", message_start)
    }
  })
}

test "weaker legs turn a whisker into a fall, which isn't an error" with scenarios {
  with_tool(() => {
    fall = run_command("in --legs 99 --jumps")
    expect fall.exit_code == 0 and fall.stdout.contains(">Mud! Jump 1 stalled 7.3°")
    expect fall.stderr.starts_with("jump 1: legs 99, run 10, climb 72, ")
    expect fall.stderr.contains("\nMud! Jump 1 stalled 7.3° short of upright")
  })
}

test "the command prints a trip's whole cloth, and its note" with scenarios {
  source = "turn 30 repeat 4 [ run 10 plant climb 60 flip ]"
  legs: vault.Legs = each(100, 90, 0)
  made = trip_of(source, legs)
  with_tool(() => {
    expect run_command("--legs {legs}", input: source)
      == CommandResult { stdout: cloth.print(made), stderr: note.summary(made) + "\n" }
  })
}

test "however a trip ends, its whole cloth is saved and its note is given" with scenarios {
  (legs, source, wanted) = each(
    (
      100,
      "run 10 plant\nrun 10 plant climb 72\nflip run 10 plant climb 72\n",
      "Dry after 3 jumps. Jump 2 crossed by a whisker, with 16 momentum to spare.",
    ),
    (
      100,
      "run 30 turn 90 run 30 plant climb 100\n",
      "Dry after 1 jump. Jump 1 crossed with care, with 633 momentum to spare.",
    ),
    (
      22,
      "run 40 plant\n",
      "Mud! Jump 1 stalled 11.9° short of upright, with 2933 of the 3000 momentum it needed. These legs were too weak for any jump.",
    ),
    (
      40,
      "run 5 plant\n",
      "Dry after 1 jump. Jump 1 crossed by a whisker, with 0 momentum to spare.",
    ),
    (
      100,
      "figure fresh [ rest 20 run 10 plant climb 60 ]\nrepeat 11 [ turn 1 ]\nfresh run 10 plant climb 60\n",
      "Mud! Jump 2 stalled 24.4° short of upright, with 8000 of the 8820 momentum it needed. Climb 51 would have crossed.",
    ),
    (
      100,
      "repeat 99952 [ rest 2 ]\nrepeat 51 [ turn 1 ]\nrun 10 plant\n",
      "No jumps, so no marks. Then the legs gave out.",
    ),
  )
  with_tool(() => {
    expect run_command("-o cloth.svg --legs {legs}", input: source)
      == CommandResult { stderr: "{wanted}\n" }
    expect read_file("cloth.svg") == cloth.print(trip_of(source, legs))
  })
}

test "later jumps use the rested legs, and --jumps shows them" with scenarios {
  (legs, source, wanted) = each(
    (
      100,
      "repeat 6 [ run 10 plant climb 60 ]\nrest 3\nrun 10 plant climb 60\n",
      "jump 7: legs 93, run 10, climb 60, 21 spokes: crossed with care, with 480 momentum to spare",
    ),
    (
      80,
      "repeat 4 [ run 10 plant climb 30 ]\nrest 100\nrun 10 plant climb 50\n",
      "jump 5: legs 80, run 10, climb 50, 38 spokes: crossed narrowly, with 150 momentum to spare",
    ),
    (
      100,
      "run 30 rest 1 run 5 plant climb 50\n",
      "Mud! Jump 1 stalled 16.9° short of upright, with 7500 of the 7850 momentum it needed. Climb 46 would have crossed.",
    ),
    (
      100,
      "repeat 51 [ turn 1 ]\nrest 100\nrun 10 plant\n",
      "No jumps, so no marks. Then the legs gave out.",
    ),
    (
      100,
      "repeat 50 [ turn 1 ]\nrest 50 rest 8\nrepeat 3 [ run 10 plant climb 20 ]\n",
      "jump 3: legs 56, run 10, climb 20, 17 spokes: crossed with care, with 660 momentum to spare",
    ),
  )
  with_tool(() => {
    printed = run_command("--jumps -o cloth.svg --legs {legs}", input: source)
    expect printed.exit_code == 0 and printed.stdout == "" and printed.stderr.contains(wanted)
  })
}

test "a rest leaves no mark, and has no line in --jumps" with scenarios {
  source = each("rest 5", "rest 5 turn 30 flip run 9 plant rest 5 run 14 plant climb 83 rest 5")
  with_tool(() => {
    expect run_command("--jumps", input: source)
      == run_command("--jumps", input: source.replace("rest 5", "turn 0"))
  })
}

test "bad input is refused, and nothing is printed" with scenarios {
  with_tool(() => {
    expect run_command("", input: "run 9\n]")
      == CommandResult { exit_code: 1, stderr: "canal: line 2: this ] closes no `repeat`\n" }
    expect run_command("x")
      == CommandResult { exit_code: 2, stderr: "canal: \"x\": no such file or folder\n" }
    write_file("binary", [u8(255)])
    expect run_command("binary")
      == CommandResult { exit_code: 2, stderr: "canal: the route isn't UTF-8 text\n" }
    expect run_command("in --legs 101").exit_code == 2
  })
}
