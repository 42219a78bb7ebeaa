// The command: reads a route, and says how the vaulter got on.
import cli
import io
import system
import ./note
import ./route
import ./trip
import ./vault

// Sends a canal vaulter along the route in FILE, or on standard input.
data Options {
  file: cli.FileOrDash?,
  legs: vault.Legs = vault.fresh_legs,  // the strength to start with, up to 100
  jumps: Bool,                          // list how each jump went
}

Options is cli.Cli { file as "FILE", legs as "--legs N" }

type Failure = bad_route(route.Mistake) | unreadable(Text)

fn read_route(file: Path?) -> List<route.Step> {
  bytes = io.reader_or_stdin(file).read_all() catch e { fail Failure.unreadable("{e}") }
  source = bytes.utf8() else fail Failure.unreadable("the route isn't UTF-8 text")
  route.parse(source) catch mistake { fail Failure.bad_route(mistake) }
}

fn run(options: Options) {
  file = if options.file is some(named) { named.path() } else { none }
  made = trip.follow(read_route(file), options.legs)
  if options.jumps {
    for line in note.jump_lines(made) { io.print_error(line) }
  }

  io.print_error(note.summary(made))
}

fn report_error(exit_code: u8, message: Str) -> u8 {
  io.report(exit_code, "canal: {system.unquoted_line(message)}")
}

fn main() -> u8 {
  options = cli.read<Options>("canal") catch e { return cli.report(e) }
  run(options) catch failure {
    return match failure {
      :bad_route(mistake) => report_error(1, "line {mistake.line}: {mistake.message}")
      :unreadable(message) => report_error(2, message)
    }
  }

  0
}
