// Judges an outcome by a model's verdict.
import addup { Match, Outcome, Positions, Rival }

import ../model { Groups, Puzzle, Verdict }
import ../solving { groups_of }
import ../sweep

// What has to hold whether or not the search finished. The puzzle and its verdict have no costs,
// even if the outcome was chosen by some.
pub fn expect_sound(puzzle: Puzzle, outcome: Outcome, verdict: Verdict, has_costs: Bool = false) {
  reading = groups_of(outcome.matches())
  expect puzzle.is_reading(reading)
  expect puzzle.leftovers(reading)
    == Groups { left: outcome.leftovers.left, right: outcome.leftovers.right }

  for each in outcome.matches() + outcome.rivals.flat_map(rival => rival.matches) {
    expect each.difference == puzzle.difference(Groups { left: each.left, right: each.right })
  }

  for groups in groups_of(outcome.certain) { expect verdict.always.has(groups) }
  for groups in groups_of(outcome.contested) {
    expect verdict.sometimes.has(groups)
    expect outcome.rivals.any(rival => groups_of(rival.instead_of).has(groups))
  }

  expect outcome.rivals.size <= 20 * outcome.contested.size
  expect Set.of(outcome.rivals).size == outcome.rivals.size
  for rival in outcome.rivals {
    expect rival.instead_of.all(each => outcome.contested.has(each) and not rival.matches.has(each))
    kept = reading.filter(groups => not groups_of(rival.instead_of).has(groups))
    other = kept + groups_of(rival.matches)
    expect puzzle.is_reading(other) and puzzle.rank(other) == puzzle.rank(reading)

    // Showing a tie in cost may take a move of several twins.
    if not has_costs or rival.extra_cost != 0 { expect_no_needless_change(puzzle, rival) }
  }

  if not has_costs {
    expect outcome.preferred.is_empty() and outcome.cost_unfinished == Positions {}
    expect outcome.rivals.all(rival => rival.extra_cost == 0)
  }

  if outcome.is_finished() {
    expect outcome.unconfirmed.is_empty() and puzzle.rank(reading) == verdict.rank
  } else {
    // Searching just the unfinished records again would be enough to reach a best reading.
    rest = sweep.verdict(limited_to(puzzle, outcome.unfinished)).rank
    settled = puzzle.rank(groups_of(outcome.certain + outcome.contested))
    expect model.joined(settled, rest) == verdict.rank
  }

  expect_in_order(outcome)
}

// A rival either exchanges two twins, or replaces no match with one that only has other twins.
fn expect_no_needless_change(puzzle: Puzzle, rival: Rival) {
  (before, after) = (groups_of(rival.instead_of), groups_of(rival.matches))
  if not before.any(a => after.any(b => puzzle.are_alike(a, b))) { return }
  expect before.size <= 2
  for a in before {
    expect after.any(b => puzzle.are_alike(a, b) and a.without(b).size() == 1)
  }
}

// The puzzle in which only these records may match.
pub fn limited_to(puzzle: Puzzle, records: Positions) -> Puzzle {
  var limited = puzzle
  for l in 0..puzzle.left.size {
    for r in 0..puzzle.right.size {
      if not (records.left.has(l) and records.right.has(r)) { limited.apart.add((l, r)) }
    }
  }

  limited
}

pub fn expect_in_order(outcome: Outcome) {
  var lists: List<List<Match>> = [
    outcome.accepted,
    outcome.certain,
    outcome.contested,
    outcome.preferred,
    outcome.unconfirmed,
  ]
  for rival in outcome.rivals { lists += [rival.instead_of, rival.matches] }
  for matches in lists {
    expect matches.all(each => each.left.is_sorted() and each.right.is_sorted())
    expect matches.map(each => each.left[0]).is_sorted()
  }

  for records in [outcome.unfinished, outcome.cost_unfinished] {
    for positions in [records.left, records.right] {
      expect positions == Set.of(positions).keys().sorted()
    }
  }
}
