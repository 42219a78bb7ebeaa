// Chooses the run and the climb for a jump that's dared to earn a print.
import ./vault { Closeness, Jump }

must not panic

// How far the jump's momentum to spare is outside the grade's range, on either side.
fn miss(jump: Jump, grade: Closeness) -> Int {
  spare = jump.spare()
  if grade.most_spare is some(most) and spare > most { return spare - most }
  max(grade.least_spare - spare, 0)
}

fn crossings(utmost: Jump) -> List<Jump> {
  claim every jump in result { is_choice(jump, utmost) and jump.crosses() }
  claim every jump: Jump {
    if is_choice(jump, utmost) and jump.crosses() { result.has(jump) }
  }

  var found = List<Jump>()
  for climb in 0..utmost.climb + 1 {
    // Each crossing with a lower climb has been found.
    invariant every jump: Jump {
      if is_choice(jump, utmost) and jump.crosses() and jump.climb < climb { found.has(jump) }
    }

    for run_up in 0..utmost.run_up + 1 {
      choice = Jump { legs: utmost.legs, run_up, climb }
      if choice.crosses() { found.push(choice) }
    }
  }

  found
}

// `utmost` has all the paces that were gathered, and the highest climb that's allowed.
pub fn choose(utmost: Jump, grade: Closeness) -> Jump {
  claim is_choice(result, utmost)
  claim result.crosses() or result == Jump { ..utmost, climb: 0 }
  claim every other: Jump {
    if is_choice(other, utmost) and other.crosses() { not is_better(other, result, grade) }
  }

  // It never falls needlessly, and never misses a print that it could have had.
  claim every other: Jump {
    if is_choice(other, utmost) and other.crosses() { result.crosses() }
  }

  claim every other: Jump {
    if is_choice(other, utmost) and other.earns(grade) { result.earns(grade) }
  }

  best = crossings(utmost).min_by(jump => (miss(jump, grade), -jump.climb, jump.run_up))
  best else Jump { ..utmost, climb: 0 }
}

// The rule as README.md gives it. Its numbers are written out, so that a change to the code's is
// noticed.

pub spec fn is_choice(jump: Jump, utmost: Jump) -> Bool {
  jump.legs == utmost.legs and jump.run_up <= utmost.run_up and jump.climb <= utmost.climb
}

spec fn distance_from_range(spare: Int, grade: Closeness) -> Int {
  match grade {
    :easy => max(1300 - spare, 0)
    :brisk => max(max(800 - spare, spare - 1299), 0)
    :close => max(max(400 - spare, spare - 799), 0)
    :narrow => max(max(50 - spare, spare - 399), 0)
    :whisker => max(spare - 49, 0)
  }
}

// Of two crossings, the better is nearer to the range, or else climbs higher, or else runs less.
spec fn is_better(one: Jump, other: Jump, grade: Closeness) -> Bool {
  nearer_by = distance_from_range(other.spare(), grade) - distance_from_range(one.spare(), grade)
  if nearer_by != 0 { return nearer_by > 0 }
  if one.climb != other.climb { one.climb > other.climb } else { one.run_up < other.run_up }
}
