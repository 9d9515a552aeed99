// Tests the rules on accepted matches, with random puzzles.
import addup { Outcome, Positions, Refusal }
import random

import ../model { Groups, Puzzle }
import ../shapes
import ../solving { groups_of, solve, solve_accepting }
import ./excerpt { Excerpt }
import ./soundness { expect_in_order, expect_sound }

// The notes are listed as accepted, and the rest is just the answer for lists without their
// records.
fn expect_kept(puzzle: Puzzle, notes: [Groups], max_steps: Size = 10_000_000) -> Outcome {
  outcome = solve_accepting(puzzle, notes, max_steps)
  in_order =
    notes.map(groups => Groups { left: groups.left.sorted(), right: groups.right.sorted() })
  expect groups_of(outcome.accepted) == in_order.sorted_by(groups => groups.left[0])
  expect outcome.accepted.map(each => i128(each.difference))
    == groups_of(outcome.accepted).map(groups => puzzle.difference(groups))
  expect_in_order(outcome)

  others = puzzle.leftovers(notes)
  expect Excerpt { own: others }.outcome(outcome) == solve(puzzle.cut_to(others), max_steps)
  outcome
}

test "the records that aren't accepted get a best reading of their own" (seed: u32) {
  set_time_limit(120s)
  var rng = random.new(seed)
  for _ in 0..10 {
    var puzzle = model.random_puzzle(edit rng)
    if rng.chance(0.2) { puzzle = puzzle.magnified(edit rng) }
    notes = shapes.notes(puzzle, edit rng)
    others = puzzle.leftovers(notes)
    outcome = Excerpt { own: others }.outcome(expect_kept(puzzle, notes))
    rest = puzzle.cut_to(others)
    expect outcome.is_finished()
    expect_sound(rest, outcome, rest.verdict())
  }
}

test "records that aren't accepted get the same answer as alone, at any cost and limit" (
  seed: u32,
) {
  set_time_limit(120s)
  var rng = random.new(seed)
  shape = if rng.chance(0.5) { shapes.repeats(edit rng) } else { shapes.tenancy(12, edit rng) }
  (puzzle, notes) = (shape.priced(edit rng), shapes.notes(shape, edit rng))
  var max_steps = 0
  while max_steps < 3_000_000 {
    _ = expect_kept(puzzle, notes, max_steps)
    max_steps += 1000 + rng.below(2 * max_steps + 1)
  }
}

test "a choice by cost that's cut short names its own records, and no accepted one" {
  var puzzle = Puzzle { left: List.filled(31, 100), right: List.filled(31, 100) }
  for l in 0..31 {
    for r in 0..31 { puzzle.costs[(l, r)] = (l + 1) * (r + 1) }
  }

  notes = [Groups { left: [3], right: [20] }]
  others = puzzle.leftovers(notes)
  expect expect_kept(puzzle, notes, 480_000).cost_unfinished
    == Positions { left: others.left, right: others.right }
}

test "a note is refused just when the model won't have it" (seed: u32) {
  set_time_limit(120s)
  var rng = random.new(seed)
  for _ in 0..20 {
    puzzle = model.random_puzzle(edit rng)
    var notes = shapes.notes(puzzle, edit rng)
    notes.insert(rng.below(notes.size + 1), shapes.wild_note(puzzle, edit rng))
    if puzzle.may_accept(notes) {
      _ = expect_kept(puzzle, notes)
    } else {
      _ = solve_accepting(puzzle, notes) catch Refusal(refusal) {
        expect puzzle.may_accept(notes[..refusal.at])
          and not puzzle.may_accept(notes[..=refusal.at])
        continue
      }

      panic("a bad note was accepted")
    }
  }
}
