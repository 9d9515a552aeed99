// Tests the rules in NOTES.md against the model, through the package's public interface.
import addup { Match, Options, Outcome, Positions, Refusal, Rival }
import random

import ./model { Groups, Puzzle, Verdict }
import ./shapes
import ./sweep

fn solve(puzzle: Puzzle, max_steps: Size = 10_000_000) -> Outcome {
  all = puzzle.everything()
  addup.reconcile(
    all.left,
    all.right,
    l => puzzle.left[l],
    r => puzzle.right[r],
    (l, r) => not puzzle.apart.has((l, r)),
    options_of(puzzle, max_steps),
    (l, r) => {
      if puzzle.apart.has((l, r)) { panic("the cost was asked of a pair that fails the test") }
      puzzle.costs.get((l, r)) else 0
    },
  )
}

fn options_of(puzzle: Puzzle, max_steps: Size) -> Options {
  Options {
    tolerance: puzzle.tolerance,
    max_left: puzzle.max_left,
    max_right: puzzle.max_right,
    max_records: puzzle.max_records,
    max_steps,
  }
}

fn groups_of(matches: [Match]) -> List<Groups> {
  matches.map(each => Groups { left: each.left, right: each.right })
}

// What has to hold whether or not the search finished. The puzzle and its verdict have no costs,
// even if the outcome was chosen by some.
fn expect_sound(puzzle: Puzzle, outcome: Outcome, verdict: Verdict, has_costs: Bool = false) {
  reading = groups_of(outcome.matches())
  expect puzzle.is_reading(reading)
  expect puzzle.leftovers(reading)
    == Groups { left: outcome.leftovers.left, right: outcome.leftovers.right }

  for each in outcome.matches() + outcome.rivals.flat_map(rival => rival.matches) {
    expect each.difference == puzzle.difference(Groups { left: each.left, right: each.right })
  }

  for groups in groups_of(outcome.certain) { expect verdict.always.has(groups) }
  for groups in groups_of(outcome.contested) {
    expect verdict.sometimes.has(groups)
    expect outcome.rivals.any(rival => groups_of(rival.instead_of).has(groups))
  }

  expect outcome.rivals.size <= 20 * outcome.contested.size
  expect Set.of(outcome.rivals).size == outcome.rivals.size
  for rival in outcome.rivals {
    expect rival.instead_of.all(each => outcome.contested.has(each) and not rival.matches.has(each))
    kept = reading.filter(groups => not groups_of(rival.instead_of).has(groups))
    other = kept + groups_of(rival.matches)
    expect puzzle.is_reading(other) and puzzle.rank(other) == puzzle.rank(reading)

    // Showing a tie in cost may take a move of several twins.
    if not has_costs or rival.extra_cost != 0 { expect_no_needless_change(puzzle, rival) }
  }

  if not has_costs {
    expect outcome.preferred.is_empty() and outcome.cost_unfinished == Positions {}
    expect outcome.rivals.all(rival => rival.extra_cost == 0)
  }

  if outcome.is_finished() {
    expect outcome.unconfirmed.is_empty() and puzzle.rank(reading) == verdict.rank
  } else {
    // Searching just the unfinished records again would be enough to reach a best reading.
    rest = sweep.verdict(limited_to(puzzle, outcome.unfinished)).rank
    settled = puzzle.rank(groups_of(outcome.certain + outcome.contested))
    expect model.joined(settled, rest) == verdict.rank
  }

  expect_in_order(outcome)
}

// A rival either exchanges two twins, or replaces no match with one that only has other twins.
fn expect_no_needless_change(puzzle: Puzzle, rival: Rival) {
  (before, after) = (groups_of(rival.instead_of), groups_of(rival.matches))
  if not before.any(a => after.any(b => puzzle.are_alike(a, b))) { return }
  expect before.size <= 2
  for a in before {
    expect after.any(b => puzzle.are_alike(a, b) and a.without(b).size() == 1)
  }
}

// The puzzle in which only these records may match.
fn limited_to(puzzle: Puzzle, records: Positions) -> Puzzle {
  var limited = puzzle
  for l in 0..puzzle.left.size {
    for r in 0..puzzle.right.size {
      if not (records.left.has(l) and records.right.has(r)) { limited.apart.add((l, r)) }
    }
  }

  limited
}

fn expect_in_order(outcome: Outcome) {
  var lists: List<List<Match>> = [
    outcome.accepted,
    outcome.certain,
    outcome.contested,
    outcome.preferred,
    outcome.unconfirmed,
  ]
  for rival in outcome.rivals { lists += [rival.instead_of, rival.matches] }
  for matches in lists {
    expect matches.all(each => each.left.is_sorted() and each.right.is_sorted())
    expect matches.map(each => each.left[0]).is_sorted()
  }

  for records in [outcome.unfinished, outcome.cost_unfinished] {
    for positions in [records.left, records.right] {
      expect positions == Set.of(positions).keys().sorted()
    }
  }
}

test "a finished search gives a best reading, and tells certain from contested" (seed: u32) {
  var rng = random.new(seed)
  for _ in 0..10 {
    puzzle = model.random_puzzle(edit rng)
    outcome = solve(puzzle)
    expect outcome.is_finished()
    expect_sound(puzzle, outcome, puzzle.verdict())
  }
}

test "large amounts and wide tolerances agree with the model" (seed: u32) {
  set_time_limit(120s)
  var rng = random.new(seed)
  for _ in 0..10 {
    puzzle = model.random_puzzle(edit rng).magnified(edit rng)
    outcome = solve(puzzle)
    expect outcome.is_finished()
    expect_sound(puzzle, outcome, puzzle.verdict())
  }
}

test "a search that's cut short anywhere claims nothing false" (seed: u32) {
  set_time_limit(120s)
  var rng = random.new(seed)
  puzzle = model.random_puzzle(edit rng)
  verdict = puzzle.verdict()
  var max_steps = 0
  while max_steps < 100_000 {
    expect_sound(puzzle, solve(puzzle, max_steps), verdict)
    max_steps += 50 + rng.below(max_steps + 1)
  }
}

// This asks no model, since a model would share a mistake in how readings are ranked.
test "if one list is matched exactly and one to one, no other match is certain" (seed: u32) {
  set_time_limit(120s)
  var rng = random.new(seed)
  for _ in 0..5 {
    (puzzle, plain) = shapes.settled(edit rng)
    (whole, cut_short) = (solve(puzzle, Options {}.max_steps), solve(puzzle, rng.below(50_000)))
    expect whole.is_finished() and whole.matches().size == plain.size
    for groups in groups_of(whole.certain + cut_short.certain) { expect plain.has(groups) }
  }
}

// Nor does this. Its amounts are close enough together that many groups agree by chance.
test "if one bill is paid a little short, and others over, each keeps its own payment" (seed: u32) {
  set_time_limit(120s)
  var rng = random.new(seed)
  (tolerance, sign) = (rng.between(1, 5), [1, -1][rng.below(2)])
  bills = Set.of(List.filled_by(12, _ => 20 * rng.between(100, 2000))).keys()
  payments = List.filled_by(bills.size, at => {
    bills[at]
      + rng.between(1, tolerance) * if at == 0 { -1 } else { Int(at == 1 or rng.chance(0.2)) }
  })

  (left, right) = (payments.map(each => each * sign), bills.map(each => each * sign))
  outcome = solve(Puzzle { left, right, tolerance }, Options {}.max_steps)
  expect groups_of(outcome.certain)
    == List.filled_by(bills.size, at => Groups { left: [at], right: [at] })
}

// This holds the ranking and the rule on splitting to each other, so it fails if either lets the
// other hide a reading.
test "no reading scores higher, even one with a group that could be split" (seed: u32) {
  set_time_limit(120s)
  var rng = random.new(seed)
  for _ in 0..3 {
    var puzzle = Puzzle { ..model.random_puzzle(edit rng), tolerance: rng.below(6) }
    if rng.chance(0.2) { puzzle = puzzle.magnified(edit rng) }
    outcome = solve(puzzle)
    expect outcome.is_finished()
    expect puzzle.rank(groups_of(outcome.matches())) == puzzle.best_rank_with_any_groups()
  }
}

test "swapping the lists and reversing one changes nothing that's certain" (seed: u32) {
  var rng = random.new(seed)
  left = List.filled_by(8, _ => rng.between(1, 400))
  right = List.filled_by(10, _ => rng.between(1, 400))
  straight = solve(Puzzle { left, right })
  turned = solve(Puzzle { left: right.reversed(), right: left })
  expect straight.is_finished() and turned.is_finished()
  expect Set.of(groups_of(straight.certain)) == Set.of(turned.certain.map(each => Groups {
    left: each.right,
    right: each.left.map(at => Size(right.size - 1 - at)).reversed(),
  }))
}

test "a ledger of a few repeated amounts agrees with the sweep" (seed: u32) {
  set_time_limit(120s)
  var rng = random.new(seed)
  puzzle = shapes.repeats(edit rng)
  outcome = solve(puzzle)
  expect outcome.is_finished()
  expect_sound(puzzle, outcome, sweep.verdict(puzzle))
}

test "round amounts, with more ties than can be shown, agree with the sweep" (seed: u32) {
  set_time_limit(120s)
  var rng = random.new(seed)
  puzzle = shapes.round(rng.between(1, 3), edit rng)
  outcome = solve(puzzle, Options {}.max_steps)
  expect outcome.is_finished()
  expect_sound(puzzle, outcome, sweep.verdict(puzzle))
}

test "one payment has a rival for each other group that fits it, up to twenty" (seed: u32) {
  set_time_limit(120s)
  var rng = random.new(seed)
  puzzle = shapes.round(1, edit rng)
  expect solve(puzzle).rivals.size == min(sweep.verdict(puzzle).sometimes.size - 1, 20)
}

test "a customer has the same rivals beside another as alone" (seed: u32) {
  set_time_limit(120s)
  var rng = random.new(seed)
  (a, b) = (shapes.round(rng.between(1, 2), edit rng), shapes.round(rng.between(1, 2), edit rng))
  var both = Puzzle { ..a, left: a.left + b.left, right: a.right + b.right }
  (first, second) = (a.everything(), both.everything().without(a.everything()))
  for l in 0..both.left.size {
    for r in 0..both.right.size {
      if first.left.has(l) != first.right.has(r) { both.apart.add((l, r)) }
    }
  }

  expect solve(both).rivals == [first, second].flat_map(own => {
    solve(limited_to(both, Positions { left: own.left, right: own.right })).rivals
  })
}

// These are large enough that the choice takes several passes, and its bounds drop readings.
test "a crowded cluster agrees with the model too" (seed: u32) {
  set_time_limit(120s)
  var rng = random.new(seed)
  puzzle = Puzzle {
    left: List.filled_by(7, _ => rng.between(5, 60)),
    right: List.filled_by(7, _ => rng.between(-10, 50)),
    tolerance: rng.below(2),
    max_records: rng.between(3, 5),
  }

  outcome = solve(puzzle)
  expect outcome.is_finished()
  expect_sound(puzzle, outcome, puzzle.verdict())
}

// Raises the limit on steps until the search finishes, and judges each outcome on the way.
fn expect_sound_at_any_limit(puzzle: Puzzle, edit rng: random.Rng) {
  verdict = sweep.verdict(puzzle)
  var max_steps = rng.between(10_000, 30_000)
  loop {
    outcome = solve(puzzle, max_steps)
    expect_sound(puzzle, outcome, verdict)
    if outcome.is_finished() { return }
    expect max_steps < Options {}.max_steps
    max_steps *= 3
  }
}

test "a long chain of dates, with ties and repeated amounts, agrees with the sweep" (seed: u32) {
  set_time_limit(120s)
  var rng = random.new(seed)
  expect_sound_at_any_limit(shapes.chain(edit rng), edit rng)
}

test "a tangle with more than 64 records in play at once agrees with the sweep" (seed: u32) {
  set_time_limit(120s)
  var rng = random.new(seed)
  expect_sound_at_any_limit(shapes.hub(edit rng), edit rng)
}

test "a crowd of near amounts agrees with the sweep" (seed: u32) {
  set_time_limit(120s)
  var rng = random.new(seed)
  puzzle = shapes.crowd(edit rng)
  outcome = solve(puzzle, Options {}.max_steps)
  expect outcome.is_finished()
  expect_sound(puzzle, outcome, sweep.verdict(puzzle))
}

// What has to hold of a choice by cost, wherever the steps run out. `best` is the verdict on the
// puzzle with no costs, and `cheapest` is with them. Returns whether both searches finished.
fn expect_sound_by_cost(priced: Puzzle, max_steps: Size, best: Verdict, cheapest: Verdict) -> Bool {
  plain = Puzzle { ..priced, costs: Map() }
  (outcome, without) = (solve(priced, max_steps), solve(plain, max_steps))
  expect_sound(plain, outcome, best, has_costs: true)
  expect outcome.certain == without.certain and outcome.unconfirmed == without.unconfirmed
  expect outcome.unfinished == without.unfinished
  expect plain.rank(groups_of(outcome.matches())) == plain.rank(groups_of(without.matches()))

  for rival in outcome.rivals {
    expect rival.extra_cost
      == priced.cost(groups_of(rival.matches)) - priced.cost(groups_of(rival.instead_of))
  }

  named = Groups { left: outcome.cost_unfinished.left, right: outcome.cost_unfinished.right }
  expect not named.left.any(l => outcome.unfinished.left.has(l))
  expect outcome.preferred.all(each => outcome.contested.has(each))
  for each in outcome.contested {
    groups = Groups { left: each.left, right: each.right }
    extras =
      outcome.rivals.filter(rival => rival.instead_of.has(each)).map(rival => rival.extra_cost)
    if groups.without(named).size() == 0 {
      expect not outcome.preferred.has(each)
    } else {
      expect groups.without(named) == groups and cheapest.sometimes.has(groups)
      expect outcome.preferred.has(each) == cheapest.always.has(groups)
      expect extras.all(extra => extra >= 0) and extras.has(0) != outcome.preferred.has(each)
    }
  }

  if not outcome.is_finished() or named.size() > 0 { return false }
  expect priced.rank(groups_of(outcome.matches())) == cheapest.rank
  true
}

test "a cost gives a cheapest best reading, and tells preferred from undecided" (seed: u32) {
  set_time_limit(120s)
  var rng = random.new(seed)
  for _ in 0..10 {
    var puzzle = model.random_puzzle(edit rng)
    if rng.chance(0.2) { puzzle = puzzle.magnified(edit rng) }
    priced = puzzle.priced(edit rng)
    expect expect_sound_by_cost(priced, 10_000_000, puzzle.verdict(), priced.verdict())
  }
}

// Raises the limit on steps by a part of itself until both searches finish.
fn expect_sound_by_cost_at_any_limit(
  puzzle: Puzzle,
  first_limit: Size,
  growth: Size,
  edit rng: random.Rng,
) {
  priced = puzzle.priced(edit rng)
  (best, cheapest) = (sweep.verdict(puzzle), sweep.verdict(priced))
  var max_steps = first_limit
  while not expect_sound_by_cost(priced, max_steps, best, cheapest) {
    // A few chains in ten thousand are too hard for the search itself, with or without a cost.
    if max_steps >= Options {}.max_steps {
      expect not solve(puzzle, max_steps).is_finished()
      expect solve(priced, max_steps).cost_unfinished == Positions {}
      return
    }

    max_steps += 1000 + rng.below(growth * max_steps + 1)
  }
}

test "a choice by cost among twins agrees with the sweep, wherever it's cut short" (seed: u32) {
  set_time_limit(120s)
  var rng = random.new(seed)
  expect_sound_by_cost_at_any_limit(shapes.repeats(edit rng), 0, 1, edit rng)
}

test "so does one among round amounts, with more ties than can be shown" (seed: u32) {
  set_time_limit(120s)
  var rng = random.new(seed)
  expect_sound_by_cost_at_any_limit(shapes.round(rng.between(1, 3), edit rng), 300_000, 6, edit rng)
}

test "so does one along a chain of dates" (seed: u32) {
  set_time_limit(120s)
  var rng = random.new(seed)
  expect_sound_by_cost_at_any_limit(shapes.chain(edit rng), 100_000, 6, edit rng)
}

test "so does one among fees that are tested by date" (seed: u32) {
  set_time_limit(120s)
  var rng = random.new(seed)
  expect_sound_by_cost_at_any_limit(shapes.fees(edit rng), 30_000, 2, edit rng)
}

test "so does a tenant's, with missed months, double payments and halves" (seed: u32) {
  set_time_limit(120s)
  var rng = random.new(seed)
  expect_sound_by_cost_at_any_limit(shapes.tenancy(30, edit rng), 100_000, 6, edit rng)
}

test "with a cost too, one payment has a rival for each other group, up to twenty" (seed: u32) {
  set_time_limit(120s)
  var rng = random.new(seed)
  puzzle = shapes.round(1, edit rng)
  expect solve(puzzle.priced(edit rng)).rivals.size == solve(puzzle).rivals.size
}

fn solve_accepting(puzzle: Puzzle, notes: [Groups], max_steps: Size = 10_000_000) -> Outcome {
  all = puzzle.everything()
  addup.reconcile_accepting(
    all.left,
    all.right,
    l => puzzle.left[l],
    r => puzzle.right[r],
    (l, r) => not puzzle.apart.has((l, r)),
    notes.map(groups => Match { left: groups.left, right: groups.right }),
    options_of(puzzle, max_steps),
    (l, r) => {
      if puzzle.apart.has((l, r)) { panic("the cost was asked of a pair that fails the test") }
      puzzle.costs.get((l, r)) else 0
    },
  )
}

// The outcome without its accepted matches, and with each position counted among the other records.
fn cut_to(outcome: Outcome, others: Groups) -> Outcome {
  Outcome {
    certain: matches_among(outcome.certain, others),
    contested: matches_among(outcome.contested, others),
    preferred: matches_among(outcome.preferred, others),
    unconfirmed: matches_among(outcome.unconfirmed, others),
    leftovers: records_among(outcome.leftovers, others),
    rivals: outcome.rivals.map(rival => Rival {
      ..rival,
      instead_of: matches_among(rival.instead_of, others),
      matches: matches_among(rival.matches, others),
    }),
    unfinished: records_among(outcome.unfinished, others),
    cost_unfinished: records_among(outcome.cost_unfinished, others),
  }
}

fn matches_among(matches: [Match], others: Groups) -> List<Match> {
  matches.map(each => {
    Match { ..each, left: among(each.left, others.left), right: among(each.right, others.right) }
  })
}

fn records_among(records: Positions, others: Groups) -> Positions {
  Positions { left: among(records.left, others.left), right: among(records.right, others.right) }
}

fn among(positions: [Size], others: [Size]) -> List<Size> {
  positions.map(at => others.find(at) else panic("record {at} is accepted, or doesn't exist"))
}

// The notes are listed as accepted, and the rest is just the answer for lists without their
// records.
fn expect_kept(puzzle: Puzzle, notes: [Groups], max_steps: Size = 10_000_000) -> Outcome {
  outcome = solve_accepting(puzzle, notes, max_steps)
  in_order =
    notes.map(groups => Groups { left: groups.left.sorted(), right: groups.right.sorted() })
  expect groups_of(outcome.accepted) == in_order.sorted_by(groups => groups.left[0])
  expect outcome.accepted.map(each => i128(each.difference))
    == groups_of(outcome.accepted).map(groups => puzzle.difference(groups))
  expect_in_order(outcome)

  others = puzzle.leftovers(notes)
  expect cut_to(outcome, others) == solve(puzzle.cut_to(others), max_steps)
  outcome
}

test "the records that aren't accepted get a best reading of their own" (seed: u32) {
  set_time_limit(120s)
  var rng = random.new(seed)
  for _ in 0..10 {
    var puzzle = model.random_puzzle(edit rng)
    if rng.chance(0.2) { puzzle = puzzle.magnified(edit rng) }
    notes = shapes.notes(puzzle, edit rng)
    others = puzzle.leftovers(notes)
    (outcome, rest) = (cut_to(expect_kept(puzzle, notes), others), puzzle.cut_to(others))
    expect outcome.is_finished()
    expect_sound(rest, outcome, rest.verdict())
  }
}

test "they get the same answer as alone, at any cost and wherever the steps run out" (seed: u32) {
  set_time_limit(120s)
  var rng = random.new(seed)
  shape = if rng.chance(0.5) { shapes.repeats(edit rng) } else { shapes.tenancy(12, edit rng) }
  (puzzle, notes) = (shape.priced(edit rng), shapes.notes(shape, edit rng))
  var max_steps = 0
  while max_steps < 3_000_000 {
    _ = expect_kept(puzzle, notes, max_steps)
    max_steps += 1000 + rng.below(2 * max_steps + 1)
  }
}

test "a choice by cost that's cut short names its own records, and no accepted one" {
  var puzzle = Puzzle { left: List.filled(31, 100), right: List.filled(31, 100) }
  for l in 0..31 {
    for r in 0..31 { puzzle.costs[(l, r)] = (l + 1) * (r + 1) }
  }

  notes = [Groups { left: [3], right: [20] }]
  others = puzzle.leftovers(notes)
  expect expect_kept(puzzle, notes, 480_000).cost_unfinished
    == Positions { left: others.left, right: others.right }
}

test "a note is refused just when the model won't have it" (seed: u32) {
  set_time_limit(120s)
  var rng = random.new(seed)
  for _ in 0..20 {
    puzzle = model.random_puzzle(edit rng)
    var notes = shapes.notes(puzzle, edit rng)
    notes.insert(rng.below(notes.size + 1), shapes.wild_note(puzzle, edit rng))
    if puzzle.may_accept(notes) {
      _ = expect_kept(puzzle, notes)
    } else {
      _ = solve_accepting(puzzle, notes) catch Refusal(refusal) {
        expect puzzle.may_accept(notes[..refusal.at])
          and not puzzle.may_accept(notes[..=refusal.at])
        continue
      }

      panic("a bad note was accepted")
    }
  }
}

// Where some records are in a longer list. Up to 100 strangers come before each of them.
fn scatter(count: Size, edit rng: random.Rng) -> List<Size> {
  widest_gap = [1, 10, 100][rng.below(3)]
  var positions = List<Size>()
  for _ in 0..count {
    positions.push((positions.last() else -1) + 1 + rng.below(widest_gap + 1))
  }

  positions
}

// The puzzle's records are at the positions in `own`. The strangers have the same few amounts, and
// may only match the strangers that are near them.
fn solve_among_strangers(puzzle: Puzzle, own: Groups, max_steps: Size) -> Outcome {
  (left, right) = (with_strangers(own.left), with_strangers(own.right))
  addup.reconcile(
    left,
    right,
    ((at, number)) => if number is some(l) { puzzle.left[l] } else { 100 * (at % 3) },
    ((at, number)) => if number is some(r) { puzzle.right[r] } else { 100 * (at % 3) },
    (a, b) => {
      if a.1 is some(l) and b.1 is some(r) { return not puzzle.apart.has((l, r)) }
      a.1 is none and b.1 is none and a.0 / 4 == b.0 / 4
    },
    options_of(puzzle, max_steps),
    (a, b) => if a.1 is some(l) and b.1 is some(r) { puzzle.costs.get((l, r)) else 0 } else { 0 },
  )
}

// Each position of the longer list, with its record's position in the puzzle, if it has one.
fn with_strangers(own: [Size]) -> List<(Int, Size?)> {
  List.filled_by((own.last() else 0) + 5, at => (at, own.find(at)))
}

// What an outcome says of some records.
fn about(outcome: Outcome, own: Groups) -> Outcome {
  Outcome {
    certain: matches_of(outcome.certain, own),
    contested: matches_of(outcome.contested, own),
    preferred: matches_of(outcome.preferred, own),
    unconfirmed: matches_of(outcome.unconfirmed, own),
    leftovers: records_of(outcome.leftovers, own),
    rivals: outcome.rivals.filter(rival => not matches_of(rival.instead_of, own).is_empty()),
    unfinished: records_of(outcome.unfinished, own),
    cost_unfinished: records_of(outcome.cost_unfinished, own),
  }
}

fn matches_of(matches: [Match], own: Groups) -> List<Match> {
  matches.filter(each => own.left.has(each.left[0]))
}

fn records_of(records: Positions, own: Groups) -> Positions {
  Positions {
    left: records.left.filter(l => own.left.has(l)),
    right: records.right.filter(r => own.right.has(r)),
  }
}

// A limit at which the outcome differs from the one with a step less, if there's one up to `most`.
fn turning_point(puzzle: Puzzle, most: Size) -> Size {
  whole = solve(puzzle, most)
  var low = 0, high = most
  while high - low > 1 {
    middle = (low + high) / 2
    if solve(puzzle, middle) == whole { high = middle } else { low = middle }
  }

  high
}

// At a turning point, the answer shows if strangers add or save a single step.
test "records get the same answer among strangers as alone, at any limit" (seed: u32) {
  set_time_limit(120s)
  var rng = random.new(seed)
  shape = match rng.below(4) {
    0 => model.random_puzzle(edit rng)
    1 => shapes.repeats(edit rng)
    2 => shapes.round(2, edit rng)
    else => shapes.tenancy(12, edit rng)
  }

  puzzle = shape.priced(edit rng)
  own = Groups {
    left: scatter(shape.left.size, edit rng),
    right: scatter(shape.right.size, edit rng),
  }

  limit = turning_point(puzzle, 1 << rng.between(10, 20))
  for max_steps in [limit - 1, limit] {
    mixed = solve_among_strangers(puzzle, own, max_steps)
    expect cut_to(about(mixed, own), own) == solve(puzzle, max_steps)
  }
}
