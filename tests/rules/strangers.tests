// Tests that strangers, which the test keeps apart from a puzzle's records, don't change their
// answer.
import addup { Outcome }
import random

import ../model { Groups, Puzzle }
import ../shapes
import ../solving { options_of, solve }
import ./excerpt { Excerpt }

// Where some records are in a longer list. Up to 100 strangers come before each of them.
fn scatter(count: Size, edit rng: random.Rng) -> List<Size> {
  widest_gap = [1, 10, 100][rng.below(3)]
  var positions = List<Size>()
  for _ in 0..count {
    positions.push((positions.last() else -1) + 1 + rng.below(widest_gap + 1))
  }

  positions
}

// The puzzle's records are at the positions in `own`. The strangers have the same few amounts, and
// may only match the strangers that are near them.
fn solve_among_strangers(puzzle: Puzzle, own: Groups, max_steps: Size) -> Outcome {
  (left, right) = (with_strangers(own.left), with_strangers(own.right))
  addup.reconcile(
    left,
    right,
    ((at, number)) => if number is some(l) { puzzle.left[l] } else { 100 * (at % 3) },
    ((at, number)) => if number is some(r) { puzzle.right[r] } else { 100 * (at % 3) },
    (a, b) => {
      if a.1 is some(l) and b.1 is some(r) { return not puzzle.apart.has((l, r)) }
      a.1 is none and b.1 is none and a.0 / 4 == b.0 / 4
    },
    options_of(puzzle, max_steps),
    (a, b) => if a.1 is some(l) and b.1 is some(r) { puzzle.costs.get((l, r)) else 0 } else { 0 },
  )
}

// Each position of the longer list, with its record's position in the puzzle, if it has one.
fn with_strangers(own: [Size]) -> List<(Int, Size?)> {
  List.filled_by((own.last() else 0) + 5, at => (at, own.find(at)))
}

fn strangers_around(own: [Size]) -> List<Size> {
  with_strangers(own).filter(each => each.1 is none).map(each => Size(each.0))
}

// A limit at which the outcome differs from the one with a step less, if there's one up to `most`.
fn turning_point(puzzle: Puzzle, most: Size) -> Size {
  whole = solve(puzzle, most)
  var low = 0, high = most
  while high - low > 1 {
    middle = (low + high) / 2
    if solve(puzzle, middle) == whole { high = middle } else { low = middle }
  }

  high
}

// At a turning point, the answer shows if strangers add or save a single step.
test "records get the same answer among strangers as alone, at any limit" (seed: u32) {
  set_time_limit(120s)
  var rng = random.new(seed)
  shape = match rng.below(4) {
    0 => model.random_puzzle(edit rng)
    1 => shapes.repeats(edit rng)
    2 => shapes.round(2, edit rng)
    else => shapes.tenancy(12, edit rng)
  }

  puzzle = shape.priced(edit rng)
  own = Groups {
    left: scatter(shape.left.size, edit rng),
    right: scatter(shape.right.size, edit rng),
  }

  excerpt = Excerpt {
    own,
    strangers: Groups { left: strangers_around(own.left), right: strangers_around(own.right) },
  }

  limit = turning_point(puzzle, 1 << rng.between(10, 20))
  for max_steps in [limit - 1, limit] {
    mixed = solve_among_strangers(puzzle, own, max_steps)
    expect excerpt.outcome(mixed) == solve(puzzle, max_steps)
  }
}
