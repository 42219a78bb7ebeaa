// The chosen run and climb, and what they leave to spare.
fn chosen(
  legs: vault.Legs,
  run_up: vault.RunUp,
  climb: vault.Climb,
  grade: Closeness,
) -> (Int, Int, Int) {
  jump = choose(Jump { legs, run_up, climb }, grade)
  (jump.run_up, jump.climb, jump.spare())
}

test chosen {
  // In range, the highest climb wins, and then the shortest run.
  100, 40, 100, :easy    => (40, 93, 1312)
  100, 40, 100, :brisk   => (40, 98, 827)
  100, 40, 100, :close   => (35, 100, 425)
  100, 40, 100, :narrow  => (29, 100, 94)
  100, 40, 100, :whisker => (28, 100, 27)
  100, 14, 100, :whisker => (14, 83, 1)

  // Out of range, the nearest crossing wins, on whichever side it is.
  100, 40, 0, :whisker   => (2, 0, 1285)
  100, 2, 100, :easy     => (2, 0, 1285)
  80, 40, 0, :brisk      => (3, 0, 1500)
  60, 40, 0, :close      => (3, 0, 375)
  40, 5, 100, :easy      => (5, 0, 0)

  // A fall has the whole run and no climb.
  22, 40, 100, :whisker  => (40, 0, -67)
  100, 1, 60, :close     => (1, 0, -500)
  100, 0, 0, :easy       => (0, 0, -3000)
}

test "a fall earns no print, not even a whisker" {
  expect not (Jump { legs: 100, run_up: 14, climb: 84 }).earns(each(Closeness.all))
}
