import ./route
import ./vault

fn trip_of(source: Str) -> Trip { trip.follow(route.parse(source), 100) }

test "a jump always prints, with its note on the selvedge" (jump: vault.Jump) {
  run_up: route.Step = if jump.run_up == 0 { :walk(1) } else { :run(jump.run_up) }
  made = trip.follow([run_up, :jump(jump.climb)], jump.legs)
  svg = print(made)
  expect svg.contains(">{note.summary(made)}</text>")
  expect svg.ends_with("</svg>\n")
  expect not svg.contains("NaN") and not svg.contains("inf")
}

test "running, walking and turning leave the cloth bare" {
  expect print(trip_of("run 9 turn 40 flip walk 3")) == print(trip_of(""))
}

test "a route prints the same every time, in all three colors and crackled" {
  svg = print(trip_of("run 10 plant climb 72"))
  expect svg == print(trip_of("run 10 plant climb 72"))
  for color in [Ink.indigo, Ink.ochre, Ink.pink] { expect svg.contains(color.color) }
  expect svg.contains(wax.crackle(width, height).text())
}
