// Tests the rules on best readings, certainty and rivals, with random puzzles.
import addup { Options, Positions }
import random

import ../model { Groups, Puzzle }
import ../shapes
import ../solving { groups_of, solve }
import ../sweep
import ./soundness { expect_sound, limited_to }

test "a finished search gives a best reading, and tells certain from contested" (seed: u32) {
  var rng = random.new(seed)
  for _ in 0..10 {
    puzzle = model.random_puzzle(edit rng)
    outcome = solve(puzzle)
    expect outcome.is_finished()
    expect_sound(puzzle, outcome, puzzle.verdict())
  }
}

test "large amounts and wide tolerances agree with the model" (seed: u32) {
  set_time_limit(120s)
  var rng = random.new(seed)
  for _ in 0..10 {
    puzzle = model.random_puzzle(edit rng).magnified(edit rng)
    outcome = solve(puzzle)
    expect outcome.is_finished()
    expect_sound(puzzle, outcome, puzzle.verdict())
  }
}

test "a search that's cut short anywhere claims nothing false" (seed: u32) {
  set_time_limit(120s)
  var rng = random.new(seed)
  puzzle = model.random_puzzle(edit rng)
  verdict = puzzle.verdict()
  var max_steps = 0
  while max_steps < 100_000 {
    expect_sound(puzzle, solve(puzzle, max_steps), verdict)
    max_steps += 50 + rng.below(max_steps + 1)
  }
}

// This asks no model, since a model would share a mistake in how readings are ranked.
test "if one list is matched exactly and one to one, no other match is certain" (seed: u32) {
  set_time_limit(120s)
  var rng = random.new(seed)
  for _ in 0..5 {
    (puzzle, plain) = shapes.settled(edit rng)
    (whole, cut_short) = (solve(puzzle, Options {}.max_steps), solve(puzzle, rng.below(50_000)))
    expect whole.is_finished() and whole.matches().size == plain.size
    for groups in groups_of(whole.certain + cut_short.certain) { expect plain.has(groups) }
  }
}

// Nor does this. Its amounts are close enough together that many groups agree by chance.
test "if one bill is paid a little short, and others over, each keeps its own payment" (seed: u32) {
  set_time_limit(120s)
  var rng = random.new(seed)
  (tolerance, sign) = (rng.between(1, 5), [1, -1][rng.below(2)])
  bills = Set.of(List.filled_by(12, _ => 20 * rng.between(100, 2000))).keys()
  payments = List.filled_by(bills.size, at => {
    bills[at]
      + rng.between(1, tolerance) * if at == 0 { -1 } else { Int(at == 1 or rng.chance(0.2)) }
  })

  (left, right) = (payments.map(each => each * sign), bills.map(each => each * sign))
  outcome = solve(Puzzle { left, right, tolerance }, Options {}.max_steps)
  expect groups_of(outcome.certain)
    == List.filled_by(bills.size, at => Groups { left: [at], right: [at] })
}

// This holds the ranking and the rule on splitting to each other, so it fails if either lets the
// other hide a reading.
test "no reading scores higher, even one with a group that could be split" (seed: u32) {
  set_time_limit(120s)
  var rng = random.new(seed)
  for _ in 0..3 {
    var puzzle = Puzzle { ..model.random_puzzle(edit rng), tolerance: rng.below(6) }
    if rng.chance(0.2) { puzzle = puzzle.magnified(edit rng) }
    outcome = solve(puzzle)
    expect outcome.is_finished()
    expect puzzle.rank(groups_of(outcome.matches())) == puzzle.best_rank_with_any_groups()
  }
}

test "swapping the lists and reversing one changes nothing that's certain" (seed: u32) {
  var rng = random.new(seed)
  left = List.filled_by(8, _ => rng.between(1, 400))
  right = List.filled_by(10, _ => rng.between(1, 400))
  straight = solve(Puzzle { left, right })
  turned = solve(Puzzle { left: right.reversed(), right: left })
  expect straight.is_finished() and turned.is_finished()
  expect Set.of(groups_of(straight.certain)) == Set.of(turned.certain.map(each => Groups {
    left: each.right,
    right: each.left.map(at => Size(right.size - 1 - at)).reversed(),
  }))
}

test "a ledger of a few repeated amounts agrees with the sweep" (seed: u32) {
  set_time_limit(120s)
  var rng = random.new(seed)
  puzzle = shapes.repeats(edit rng)
  outcome = solve(puzzle)
  expect outcome.is_finished()
  expect_sound(puzzle, outcome, sweep.verdict(puzzle))
}

test "round amounts, with more ties than can be shown, agree with the sweep" (seed: u32) {
  set_time_limit(120s)
  var rng = random.new(seed)
  puzzle = shapes.round(rng.between(1, 3), edit rng)
  outcome = solve(puzzle, Options {}.max_steps)
  expect outcome.is_finished()
  expect_sound(puzzle, outcome, sweep.verdict(puzzle))
}

test "one payment has a rival for each other group that fits it, up to twenty" (seed: u32) {
  set_time_limit(120s)
  var rng = random.new(seed)
  puzzle = shapes.round(1, edit rng)
  expect solve(puzzle).rivals.size == min(sweep.verdict(puzzle).sometimes.size - 1, 20)
}

test "a customer has the same rivals beside another as alone" (seed: u32) {
  set_time_limit(120s)
  var rng = random.new(seed)
  (a, b) = (shapes.round(rng.between(1, 2), edit rng), shapes.round(rng.between(1, 2), edit rng))
  var both = Puzzle { ..a, left: a.left + b.left, right: a.right + b.right }
  (first, second) = (a.everything(), both.everything().without(a.everything()))
  for l in 0..both.left.size {
    for r in 0..both.right.size {
      if first.left.has(l) != first.right.has(r) { both.apart.add((l, r)) }
    }
  }

  expect solve(both).rivals == [first, second].flat_map(own => {
    solve(limited_to(both, Positions { left: own.left, right: own.right })).rivals
  })
}

// These are large enough that the choice takes several passes, and its bounds drop readings.
test "a crowded cluster agrees with the model" (seed: u32) {
  set_time_limit(120s)
  var rng = random.new(seed)
  puzzle = Puzzle {
    left: List.filled_by(7, _ => rng.between(5, 60)),
    right: List.filled_by(7, _ => rng.between(-10, 50)),
    tolerance: rng.below(2),
    max_records: rng.between(3, 5),
  }

  outcome = solve(puzzle)
  expect outcome.is_finished()
  expect_sound(puzzle, outcome, puzzle.verdict())
}

// Raises the limit on steps until the search finishes, and judges each outcome on the way.
fn expect_sound_at_any_limit(puzzle: Puzzle, edit rng: random.Rng) {
  verdict = sweep.verdict(puzzle)
  var max_steps = rng.between(10_000, 30_000)
  loop {
    outcome = solve(puzzle, max_steps)
    expect_sound(puzzle, outcome, verdict)
    if outcome.is_finished() { return }
    expect max_steps < Options {}.max_steps
    max_steps *= 3
  }
}

test "a long chain of dates, with ties and repeated amounts, agrees with the sweep" (seed: u32) {
  set_time_limit(120s)
  var rng = random.new(seed)
  expect_sound_at_any_limit(shapes.chain(edit rng), edit rng)
}

test "a tangle with more than 64 records in play at once agrees with the sweep" (seed: u32) {
  set_time_limit(120s)
  var rng = random.new(seed)
  expect_sound_at_any_limit(shapes.hub(edit rng), edit rng)
}

test "a crowd of near amounts agrees with the sweep" (seed: u32) {
  set_time_limit(120s)
  var rng = random.new(seed)
  puzzle = shapes.crowd(edit rng)
  outcome = solve(puzzle, Options {}.max_steps)
  expect outcome.is_finished()
  expect_sound(puzzle, outcome, sweep.verdict(puzzle))
}
