// Gives a puzzle to the package, through its public interface.
import addup { Match, Options, Outcome }

import ./model { Groups, Puzzle }

// A record of a puzzle, which knows all that the package asks about it.
data Entry { puzzle: read Puzzle, at: Size, amount: Int }

pub fn solve(puzzle: Puzzle, max_steps: Size = 10_000_000) -> Outcome {
  (left, right) = entries_of(puzzle)
  addup.reconcile(left, right, amount_of, amount_of, passes, options_of(puzzle, max_steps), cost_of)
}

pub fn solve_accepting(puzzle: Puzzle, notes: [Groups], max_steps: Size = 10_000_000) -> Outcome {
  (left, right) = entries_of(puzzle)
  accepted = notes.map(groups => Match { left: groups.left, right: groups.right })
  options = options_of(puzzle, max_steps)
  addup.reconcile_accepting(left, right, amount_of, amount_of, passes, accepted, options, cost_of)
}

fn entries_of(puzzle: Puzzle) -> (List<Entry>, List<Entry>) {
  all = puzzle.everything()
  (
    all.left.map(at => Entry { puzzle, at, amount: puzzle.left[at] }),
    all.right.map(at => Entry { puzzle, at, amount: puzzle.right[at] }),
  )
}

fn amount_of(entry: Entry) -> Int { entry.amount }

fn passes(l: Entry, r: Entry) -> Bool { not l.puzzle.apart.has((l.at, r.at)) }

fn cost_of(l: Entry, r: Entry) -> Int {
  if not passes(l, r) { panic("the cost was asked of a pair that fails the test") }
  l.puzzle.costs.get((l.at, r.at)) else 0
}

pub fn options_of(puzzle: Puzzle, max_steps: Size) -> Options {
  Options {
    tolerance: puzzle.tolerance,
    max_left: puzzle.max_left,
    max_right: puzzle.max_right,
    max_records: puzzle.max_records,
    max_steps,
  }
}

pub fn groups_of(matches: [Match]) -> List<Groups> {
  matches.map(each => Groups { left: each.left, right: each.right })
}
