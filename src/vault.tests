fn after_ten_paces(climb: Climb) -> Jump { Jump { legs: 100, run_up: 10, climb } }

test "a fast, safe jump leaves a few spokes" {
  expect after_ten_paces(0).spare() == 7000
  expect after_ten_paces(0).stamps() == [-8000, -4400, -800, 2800, 6400]
}

test "a jump that almost stalls opens into a fan that's densest at upright" {
  stamps = after_ten_paces(72).stamps()
  expect after_ten_paces(72).spare() == 16
  expect stamps.size > 50
  expect stamps.count(angle => angle.abs() < 2000) > 3 * stamps.count(angle => angle > 6000)
}

test "one hand too many is a fall, which stalls just short of upright" {
  jump = after_ten_paces(73)
  expect not jump.crosses()
  expect jump.crest() == -717
  expect jump.best_climb() == 72
}

test "exactly enough momentum crosses" {
  jump = Jump { legs: 40, run_up: 5, climb: 0 }
  expect jump.spare() == 0 and jump.crosses()
}

test "with no run-up the pole never leaves the bank" {
  jump = Jump { legs: 100, run_up: 0, climb: 0 }
  expect jump.stamps() == [-8000]
  expect jump.best_climb() is none
}
