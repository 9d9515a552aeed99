// Tests the rules on choosing by cost, with random puzzles.
import addup { Options, Positions }
import random

import ../model { Groups, Puzzle, Verdict }
import ../shapes
import ../solving { groups_of, solve }
import ../sweep
import ./soundness { expect_sound }

// What has to hold of a choice by cost, wherever the steps run out. `best` is the verdict on the
// puzzle with no costs, and `cheapest` is with them. Returns whether both searches finished.
fn expect_sound_by_cost(priced: Puzzle, max_steps: Size, best: Verdict, cheapest: Verdict) -> Bool {
  plain = Puzzle { ..priced, costs: Map() }
  (outcome, without) = (solve(priced, max_steps), solve(plain, max_steps))
  expect_sound(plain, outcome, best, has_costs: true)
  expect outcome.certain == without.certain and outcome.unconfirmed == without.unconfirmed
  expect outcome.unfinished == without.unfinished
  expect plain.rank(groups_of(outcome.matches())) == plain.rank(groups_of(without.matches()))

  for rival in outcome.rivals {
    expect rival.extra_cost
      == priced.cost(groups_of(rival.matches)) - priced.cost(groups_of(rival.instead_of))
  }

  named = Groups { left: outcome.cost_unfinished.left, right: outcome.cost_unfinished.right }
  expect not named.left.any(l => outcome.unfinished.left.has(l))
  expect outcome.preferred.all(each => outcome.contested.has(each))
  for each in outcome.contested {
    groups = Groups { left: each.left, right: each.right }
    extras =
      outcome.rivals.filter(rival => rival.instead_of.has(each)).map(rival => rival.extra_cost)
    if groups.without(named).size() == 0 {
      expect not outcome.preferred.has(each)
    } else {
      expect groups.without(named) == groups and cheapest.sometimes.has(groups)
      expect outcome.preferred.has(each) == cheapest.always.has(groups)
      expect extras.all(extra => extra >= 0) and extras.has(0) != outcome.preferred.has(each)
    }
  }

  if not outcome.is_finished() or named.size() > 0 { return false }
  expect priced.rank(groups_of(outcome.matches())) == cheapest.rank
  true
}

test "a cost gives a cheapest best reading, and tells preferred from undecided" (seed: u32) {
  set_time_limit(120s)
  var rng = random.new(seed)
  for _ in 0..10 {
    var puzzle = model.random_puzzle(edit rng)
    if rng.chance(0.2) { puzzle = puzzle.magnified(edit rng) }
    priced = puzzle.priced(edit rng)
    expect expect_sound_by_cost(priced, 10_000_000, puzzle.verdict(), priced.verdict())
  }
}

// Raises the limit on steps by a part of itself until both searches finish.
fn expect_sound_by_cost_at_any_limit(
  puzzle: Puzzle,
  first_limit: Size,
  growth: Size,
  edit rng: random.Rng,
) {
  priced = puzzle.priced(edit rng)
  (best, cheapest) = (sweep.verdict(puzzle), sweep.verdict(priced))
  var max_steps = first_limit
  while not expect_sound_by_cost(priced, max_steps, best, cheapest) {
    // A few chains in ten thousand are too hard for the search itself, with or without a cost.
    if max_steps >= Options {}.max_steps {
      expect not solve(puzzle, max_steps).is_finished()
      expect solve(priced, max_steps).cost_unfinished == Positions {}
      return
    }

    max_steps += 1000 + rng.below(growth * max_steps + 1)
  }
}

test "a choice by cost among twins agrees with the sweep, wherever it's cut short" (seed: u32) {
  set_time_limit(120s)
  var rng = random.new(seed)
  expect_sound_by_cost_at_any_limit(shapes.repeats(edit rng), 0, 1, edit rng)
}

test "a choice by cost among round amounts agrees with the sweep, at any limit" (seed: u32) {
  set_time_limit(120s)
  var rng = random.new(seed)
  expect_sound_by_cost_at_any_limit(shapes.round(rng.between(1, 3), edit rng), 300_000, 6, edit rng)
}

test "a choice by cost along a chain of dates agrees with the sweep, at any limit" (seed: u32) {
  set_time_limit(120s)
  var rng = random.new(seed)
  expect_sound_by_cost_at_any_limit(shapes.chain(edit rng), 100_000, 6, edit rng)
}

test "a choice by cost among dated fees agrees with the sweep, at any limit" (seed: u32) {
  set_time_limit(120s)
  var rng = random.new(seed)
  expect_sound_by_cost_at_any_limit(shapes.fees(edit rng), 30_000, 2, edit rng)
}

test "a choice by cost in a tenant's untidy books agrees with the sweep, at any limit" (seed: u32) {
  set_time_limit(120s)
  var rng = random.new(seed)
  expect_sound_by_cost_at_any_limit(shapes.tenancy(30, edit rng), 100_000, 6, edit rng)
}

test "a cost doesn't change how many rivals one payment has" (seed: u32) {
  set_time_limit(120s)
  var rng = random.new(seed)
  puzzle = shapes.round(1, edit rng)
  expect solve(puzzle.priced(edit rng)).rivals.size == solve(puzzle).rivals.size
}
