// The command: reads a route, prints its cloth, and says how the vaulter got on.
import cli
import io
import system
import ./cloth
import ./note
import ./route
import ./trip
import ./vault

// Sends a canal vaulter along the route in FILE, or on standard input, and prints the cloth as SVG.
data Options {
  file: cli.FileOrDash?,
  out: cli.FileOrDash?,                 // save the SVG here, and don't print it
  legs: vault.Legs = vault.fresh_legs,  // the strength to start with
  jumps: Bool,                          // list how each jump went
}

Options is cli.Cli { file as "FILE", out as "-o --out SVG", legs as "--legs N" }

type Failure =
  | bad_route(route.Mistake)
  | unreadable(Text)
  | would_overwrite
  | might_overwrite
  | unwritable(Text)

// A route as it was read. `stat` identifies its file, even one that's redirected to standard input.
data Source { bytes: List<u8>, stat: io.Stat? }

fn read_source(file: Path?) -> Source {
  if file is some(path) {
    return Source { bytes: io.reader(path).read_all(), stat: io.stat(path) }
  }

  redirected = io.open_stdin() else return Source { bytes: io.read_stdin(), stat: none }
  Source { bytes: redirected.read_all(), stat: redirected.stat() }
}

fn read_route(bytes: [u8]) -> route.Route {
  text = bytes.utf8() else fail Failure.unreadable("the route isn't UTF-8 text")
  route.parse(text) catch mistake { fail Failure.bad_route(mistake) }
}

fn path_of(file: cli.FileOrDash?) -> Path? { (try file).path() }

fn is_route(bytes: [u8]) -> Bool {
  _ = read_route(bytes) catch _ { return false }
  not bytes.trim().is_empty()
}

fn refuse_to_overwrite(source: Source, out: Path) {
  found = io.stat(out) catch e { fail Failure.unwritable("{e}") }
  target = found else return
  if target.kind != :file { return }
  if source.stat is some(stat) and stat.kind == :file {
    if target.is_same_file(stat) { fail Failure.would_overwrite }
    return
  }

  // Input such as a pipe's can't be traced to a file, so any route could be where it came from.
  contents = io.read(out) catch e { fail Failure.unwritable("{e}") }
  if is_route(contents) { fail Failure.might_overwrite }
}

fn run(options: Options) {
  source = read_source(path_of(options.file)) catch e { fail Failure.unreadable("{e}") }
  out = path_of(options.out)
  made = trip.follow(read_route(source.bytes), options.legs)
  if out is some(target) { refuse_to_overwrite(source, target) }
  svg = cloth.print(made)
  io.save_or_print(out, add => add(svg)) catch e { fail Failure.unwritable("{e}") }
  if options.jumps {
    for line in note.jump_lines(made) { io.print_error(line) }
  }

  io.print_error(note.summary(made))
}

fn report_error(exit_code: u8, message: Str) -> u8 {
  io.report(exit_code, "canal: {system.unquoted_line(message)}")
}

fn main() -> u8 {
  options = cli.read<Options>("canal") catch e { return cli.report(e) }
  run(options) catch failure {
    return match failure {
      :bad_route(mistake) => report_error(1, "line {mistake.line}: {mistake.message}")
      :unreadable(message) => report_error(2, message)
      :would_overwrite => report_error(2, "the cloth would overwrite its own route")
      :might_overwrite => report_error(2, "the cloth would overwrite a route, perhaps its own")
      :unwritable(message) => report_error(3, "the cloth wasn't written: {message}")
    }
  }

  0
}
