// Gives a puzzle to the package, through its public interface.
import addup { Match, Options, Outcome }

import ./model { Groups, Puzzle }

pub fn solve(puzzle: Puzzle, max_steps: Size = 10_000_000) -> Outcome {
  all = puzzle.everything()
  addup.reconcile(
    all.left,
    all.right,
    l => puzzle.left[l],
    r => puzzle.right[r],
    (l, r) => not puzzle.apart.has((l, r)),
    options_of(puzzle, max_steps),
    (l, r) => {
      if puzzle.apart.has((l, r)) { panic("the cost was asked of a pair that fails the test") }
      puzzle.costs.get((l, r)) else 0
    },
  )
}

pub fn solve_accepting(puzzle: Puzzle, notes: [Groups], max_steps: Size = 10_000_000) -> Outcome {
  all = puzzle.everything()
  addup.reconcile_accepting(
    all.left,
    all.right,
    l => puzzle.left[l],
    r => puzzle.right[r],
    (l, r) => not puzzle.apart.has((l, r)),
    notes.map(groups => Match { left: groups.left, right: groups.right }),
    options_of(puzzle, max_steps),
    (l, r) => {
      if puzzle.apart.has((l, r)) { panic("the cost was asked of a pair that fails the test") }
      puzzle.costs.get((l, r)) else 0
    },
  )
}

pub fn options_of(puzzle: Puzzle, max_steps: Size) -> Options {
  Options {
    tolerance: puzzle.tolerance,
    max_left: puzzle.max_left,
    max_right: puzzle.max_right,
    max_records: puzzle.max_records,
    max_steps,
  }
}

pub fn groups_of(matches: [Match]) -> List<Groups> {
  matches.map(each => Groups { left: each.left, right: each.right })
}
