// These tests run the real main on a simulated machine.
import server/scenarios { CommandResult, read_file, read_file_bytes, run_command, write_file }

const whisker = "Dry after 1 jump. Jump 1 crossed by a whisker, with 16 momentum to spare.\n"

fn with_tool(scene: fn()) {
  scenarios.run(main, autostart: false, files: [("in", "run 10 plant climb 72\n")], scene)
}

test "a route comes from a file or from standard input" with scenarios {
  with_tool(() => {
    printed = run_command("in")
    expect printed.exit_code == 0 and printed.stderr == whisker
    expect printed.stdout.starts_with("<svg ")
    expect run_command("", input: "run 10 plant climb 72") == run_command("in")
    expect run_command("-", input: "run 10 plant climb 72") == run_command("in")
  })
}

test "a pasted route may have any kind of space" with scenarios {
  with_tool(() => {
    expect run_command("", input: "run\u{a0}10\u{2003}plant\u{3000}climb\u{202f}72\n")
      == run_command("in")
  })
}

test "the cloth can be saved, but not over its route" with scenarios {
  with_tool(() => {
    expect run_command("in -o cloth.svg") == CommandResult { stderr: whisker }
    expect read_file("cloth.svg") == run_command("in").stdout
    expect run_command("in -o ./in") == CommandResult {
      exit_code: 2,
      stderr: "canal: won't overwrite \"./in\": it isn't empty, and doesn't begin with <svg\n",
    }

    expect read_file("in") == "run 10 plant climb 72\n"
    expect run_command("in -o nowhere/cloth.svg").exit_code == 3
  })
}

test "a route isn't overwritten when it comes through a pipe" with scenarios {
  with_tool(() => {
    expect run_command("-o in", input: "run 10 plant climb 72\n").exit_code == 2
    expect read_file("in") == "run 10 plant climb 72\n"
  })
}

test "a file that's one part of a piped route isn't overwritten" with scenarios {
  figures = "figure petal [ walk 60 turn 90 walk -28 run 20 plant climb 60 dare whisker ]\n"
  ring = "repeat 12 [ petal turn 30 ]\n"
  with_tool(() => {
    write_file("ring.vault", ring)
    refused = run_command("-o ring.vault", input: figures + ring)
    expect refused.exit_code == 2 and refused.stdout == "" and refused.stderr.contains("overwrite")
    expect read_file("ring.vault") == ring
  })
}

const old_cloth = "<svg xmlns=\"http://www.w3.org/2000/svg\"></svg>\n"

test "another route isn't overwritten, but an old cloth is" with scenarios {
  with_tool(() => {
    write_file("b.vault", "run 14 plant climb 83\n")
    write_file("old.svg", old_cloth)
    expect run_command("in -o b.vault").exit_code == 2
    expect run_command("b.vault -o old.svg") == CommandResult {
      stderr: "Dry after 1 jump. Jump 1 crossed by a whisker, with 1 momentum to spare.\n",
    }

    expect read_file("old.svg") == run_command("b.vault").stdout
  })
}

table Phrase | text: Str {
  run        | "run 9 "
  jump       | "plant climb 5\n"
  row        | "repeat 2 [ run 12 plant ]\r\n"
  comment    | "# één\n"
}

type Phrases = List<Phrase> where it.size <= 4

fn spell(phrases: [Phrase]) -> Text { phrases.map(phrase => phrase.text).join("") }

// A pipe can do anything to a file on the way, so what's piped needn't resemble what's kept.
test "whatever is piped in, a route is never lost, and a cloth can be replaced" (
  kept: Phrases,
  piped: Phrases,
) with scenarios {
  with_tool(() => {
    write_file("out", spell(kept))
    saving = run_command("-o out", input: spell(piped))
    if piped.all(phrase => phrase == :comment) {
      expect saving.exit_code == 1 and read_file("out") == spell(kept)
      return
    }

    printed = run_command("", input: spell(piped)).stdout
    expect saving.exit_code == if kept.is_empty() { 0 } else { 2 }
    expect read_file("out") == if kept.is_empty() { printed } else { spell(kept) }

    expect run_command("in -o cloth.svg").exit_code == 0
    expect run_command("-o cloth.svg", input: spell(piped)).exit_code == 0
    expect read_file("cloth.svg") == printed
  })
}

// What a file might be made of: routes, parts of them, cloth, and things that nearly look like it.
table Scrap | bytes: [u8] {
  route     | "run 9 plant\n"
  part      | "repeat 12 [ petal "
  comment   | "# <svg\n"
  blank     | "\n"
  mark      | "\u{feff}"
  binary    | [0, 255]
  short     | "<sv"
  capitals  | "<SVG"
  svg       | "<svg"
}

type Scraps = List<Scrap> where it.size <= 3

test "only a file that's empty or begins with <svg is replaced, however the route comes in" (
  scraps: Scraps,
) with scenarios {
  set_time_limit(120s)
  file = each("in", "-", "")
  held = scraps.flat_map(scrap => copy scrap.bytes)
  with_tool(() => {
    write_file("out", held)
    saving = run_command("{file} -o out", input: "run 10 plant climb 72")
    if scraps is [] | [:svg, ..] {
      expect saving == CommandResult { stderr: whisker }
      expect read_file("out") == run_command("in").stdout
    } else {
      expect read_file_bytes("out") == held
      expect saving.exit_code == 2 and saving.stdout == ""
      expect saving.stderr.contains("won't overwrite")
    }
  })
}

test "input with no words doesn't wipe a saved cloth" with scenarios {
  source = each("", "\n  # run 10 plant\n\n")
  with_tool(() => {
    write_file("rings.svg", old_cloth)
    refused = run_command("-o rings.svg", input: source)
    expect refused.exit_code == 1 and refused.stderr.starts_with("canal: line 1: ")
    expect refused.stdout == "" and read_file("rings.svg") == old_cloth
    expect run_command("", input: source) == refused
    write_file("in", source)
    expect run_command("in -o new.svg") == refused and read_file("new.svg") is none
  })
}

test "the end of a piped route isn't overwritten" with scenarios {
  with_tool(() => {
    write_file("end.vault", "]\n")
    refused = run_command("-o end.vault", input: "repeat 3 [ run 10 plant\n]\n")
    expect refused.exit_code == 2 and refused.stderr.contains("won't overwrite")
    expect refused.stdout == "" and read_file("end.vault") == "]\n"
  })
}

test "a mistake is reported before a refusal to overwrite" with scenarios {
  with_tool(() => {
    write_file("kept.vault", "run 14 plant climb 83\n")
    refused = run_command("-o kept.vault", input: "# a row\rrun 10 plant\r\nflip climb 5\n")
    expect refused.exit_code == 1 and refused.stdout == ""
    expect refused.stderr.starts_with("canal: line 3: there's no pole to climb")
    expect read_file("kept.vault") == "run 14 plant climb 83\n"
  })
}

test "weaker legs turn a whisker into a fall, which isn't an error" with scenarios {
  with_tool(() => {
    fall = run_command("in --legs 99 --jumps")
    expect fall.exit_code == 0 and fall.stdout.contains(">Mud! Jump 1 stalled 7.3°")
    expect fall.stderr.starts_with("jump 1: legs 99, run 10, climb 72, ")
    expect fall.stderr.contains("\nMud! Jump 1 stalled 7.3° short of upright")
  })
}

test "the command prints a trip's whole cloth, and its note" with scenarios {
  source = "turn 30 repeat 4 [ run 10 plant climb 60 flip ]"
  legs: vault.Legs = each(100, 90, 0)
  made = trip.follow(route.parse(source), legs)
  with_tool(() => {
    expect run_command("--legs {legs}", input: source)
      == CommandResult { stdout: cloth.print(made), stderr: note.summary(made) + "\n" }
  })
}

test "however a trip ends, its whole cloth is saved and its note is given" with scenarios {
  (legs, source, wanted) = each(
    (
      100,
      "run 10 plant\nrun 10 plant climb 72\nflip run 10 plant climb 72\n",
      "Dry after 3 jumps. Jump 2 crossed by a whisker, with 16 momentum to spare.",
    ),
    (
      100,
      "run 30 turn 90 run 30 plant climb 100\n",
      "Dry after 1 jump. Jump 1 crossed with care, with 633 momentum to spare.",
    ),
    (
      22,
      "run 40 plant\n",
      "Mud! Jump 1 stalled 11.9° short of upright, with 2933 of the 3000 momentum it needed. These legs were too weak for any jump.",
    ),
    (
      40,
      "run 5 plant\n",
      "Dry after 1 jump. Jump 1 crossed by a whisker, with 0 momentum to spare.",
    ),
    (
      100,
      "figure fresh [ rest 20 run 10 plant climb 60 ]\nrepeat 11 [ turn 1 ]\nfresh run 10 plant climb 60\n",
      "Mud! Jump 2 stalled 24.4° short of upright, with 8000 of the 8820 momentum it needed. Climb 51 would have crossed.",
    ),
    (
      100,
      "repeat 99952 [ rest 2 ]\nrepeat 51 [ turn 1 ]\nrun 10 plant\n",
      "No jumps, so no marks. Then the legs gave out.",
    ),
  )
  with_tool(() => {
    expect run_command("-o cloth.svg --legs {legs}", input: source)
      == CommandResult { stderr: "{wanted}\n" }
    expect read_file("cloth.svg") == cloth.print(trip.follow(route.parse(source), legs))
  })
}

test "a mistake in a dare or a figure leaves no cloth" with scenarios {
  source = each(
    "plant\ndare",
    "figure coil [ run 10 plant\n  coil ]\nrun 14 plant\n",
    "figure a [] {"a ".repeat(500)}\na",
  )
  with_tool(() => {
    refused = run_command("-o cloth.svg", input: source)
    expect refused.exit_code == 1 and refused.stderr.starts_with("canal: line 2: ")
    expect refused.stdout == "" and read_file("cloth.svg") is none
  })
}

test "later jumps use the rested legs, and --jumps shows them" with scenarios {
  (legs, source, wanted) = each(
    (
      100,
      "repeat 6 [ run 10 plant climb 60 ]\nrest 3\nrun 10 plant climb 60\n",
      "jump 7: legs 93, run 10, climb 60, 21 spokes: crossed with care, with 480 momentum to spare",
    ),
    (
      80,
      "repeat 4 [ run 10 plant climb 30 ]\nrest 100\nrun 10 plant climb 50\n",
      "jump 5: legs 80, run 10, climb 50, 38 spokes: crossed narrowly, with 150 momentum to spare",
    ),
    (
      100,
      "run 30 rest 1 run 5 plant climb 50\n",
      "Mud! Jump 1 stalled 16.9° short of upright, with 7500 of the 7850 momentum it needed. Climb 46 would have crossed.",
    ),
    (
      100,
      "repeat 51 [ turn 1 ]\nrest 100\nrun 10 plant\n",
      "No jumps, so no marks. Then the legs gave out.",
    ),
    (
      100,
      "repeat 50 [ turn 1 ]\nrest 50 rest 8\nrepeat 3 [ run 10 plant climb 20 ]\n",
      "jump 3: legs 56, run 10, climb 20, 17 spokes: crossed with care, with 660 momentum to spare",
    ),
  )
  with_tool(() => {
    printed = run_command("--jumps -o cloth.svg --legs {legs}", input: source)
    expect printed.exit_code == 0 and printed.stdout == "" and printed.stderr.contains(wanted)
  })
}

test "a rest leaves no mark, and has no line in --jumps" with scenarios {
  source = each("rest 5", "rest 5 turn 30 flip run 9 plant rest 5 run 14 plant climb 83 rest 5")
  with_tool(() => {
    expect run_command("--jumps", input: source)
      == run_command("--jumps", input: source.replace("rest 5", "turn 0"))
  })
}

test "a wrong rest, or a figure named rest, leaves no cloth" with scenarios {
  (source, line) =
    each(("run 10 plant\nrest 100\nrest 0\n", 3), ("run 10 plant\nfigure rest [ walk 5 ]\n", 2))
  with_tool(() => {
    refused = run_command("-o cloth.svg", input: source)
    expect refused.exit_code == 1 and refused.stderr.starts_with("canal: line {line}: ")
    expect refused.stdout == "" and read_file("cloth.svg") is none
  })
}

test "bad input is refused, and nothing is printed" with scenarios {
  with_tool(() => {
    expect run_command("", input: "run 9\n]")
      == CommandResult { exit_code: 1, stderr: "canal: line 2: this ] closes no `repeat`\n" }
    expect run_command("x")
      == CommandResult { exit_code: 2, stderr: "canal: \"x\": no such file or folder\n" }
    write_file("binary", [u8(255)])
    expect run_command("binary")
      == CommandResult { exit_code: 2, stderr: "canal: the route isn't UTF-8 text\n" }
    expect run_command("in --legs 101").exit_code == 2
  })
}
