// The command: reads a route, prints its cloth, and says how the vaulter got on.
import cli
import io
import system
import ./cloth
import ./note
import ./route
import ./trip
import ./vault

// The only file that's ever written is one that has passed the check against overwriting.
claim before io.save_or_print(out, _) {
  if out is some(path) { refuse_to_overwrite(path) returned _ }
}

claim never uses files except [files.read, io.save_or_print]

// Sends a canal vaulter along the route in FILE, or on standard input, and prints the cloth as SVG.
data Options {
  file: cli.FileOrDash?,
  out: cli.FileOrDash?,  // save the SVG here, over a file only if it's empty or begins with <svg
  legs: vault.Legs = vault.fresh_legs,  // the strength to start with
  jumps: Bool,  // list how each jump went
}

Options is cli.Cli { file as "FILE", out as "-o --out SVG", legs as "--legs N" }

type Failure =
  | bad_route(route.Mistake)
  | unreadable(Text)
  | would_overwrite(Text)
  | unwritable(Text)

fn read_route(bytes: [u8]) -> route.Route {
  text = bytes.utf8() else fail Failure.unreadable("the route isn't UTF-8 text")
  route.parse(text) catch mistake { fail Failure.bad_route(mistake) }
}

fn path_of(file: cli.FileOrDash?) -> Path? { (try file).path() }

// There's no telling which files the input was made from, so any file but a cloth could be one.
fn refuse_to_overwrite(out: Path) {
  found = io.stat(out) catch e { fail Failure.unwritable("{e}") }
  target = found else return
  if target.kind != :file or target.size == 0 { return }
  start = io.open(out).read_exact(0, 4) catch e { fail Failure.would_overwrite("{e}") }
  if start is some(bytes) and bytes == "<svg".bytes { return }
  fail Failure.would_overwrite("\"{out.display()}\": it isn't empty, and doesn't begin with <svg")
}

fn run(options: Options) {
  source = io.reader_or_stdin(path_of(options.file)).read_all() catch e {
    fail Failure.unreadable("{e}")
  }

  out = path_of(options.out)
  made = trip.follow(read_route(source), options.legs)
  if out is some(target) { refuse_to_overwrite(target) }
  svg = cloth.print(made)
  io.save_or_print(out, add => add(svg)) catch e { fail Failure.unwritable("{e}") }
  if options.jumps {
    for line in note.jump_lines(made) { io.print_error(line) }
  }

  io.print_error(note.summary(made))
}

fn report_error(exit_code: u8, message: Str) -> u8 {
  io.report(exit_code, "canal: {system.unquoted_line(message)}")
}

fn main() -> u8 {
  options = cli.read<Options>("canal") catch e { return cli.report(e) }
  run(options) catch failure {
    return match failure {
      :bad_route(mistake) => report_error(1, "line {mistake.line}: {mistake.message}")
      :unreadable(message) => report_error(2, message)
      :would_overwrite(message) => report_error(2, "won't overwrite {message}")
      :unwritable(message) => report_error(3, "the cloth wasn't written: {message}")
    }
  }

  0
}
