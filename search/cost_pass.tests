import random

import ../tests/model { Puzzle }
import ../tests/shapes
import ./choice
import ./helpers { finished, tangles_of, total }
import ./knots { Knot }

// Packing settles nearly all of the knots that the models judge, so this tries the pass on them
// too.
test "a pass and a packing find equally cheap readings, and the same ties" (seed: u32) {
  set_time_limit(120s)
  var rng = random.new(seed), budget = Budget.new(1_000_000_000)
  puzzle = shapes.repeats(edit rng).priced(edit rng)
  for (books, tangle) in tangles_of(Puzzle { ..puzzle, max_records: min(puzzle.max_records, 3) }) {
    worths = tangle.map(each => Worth {
      score: books.score(each.records),
      matches: 1,
      negated_differences: -each.difference.abs(),
      negated_cost: -books.cost_of(each.records, (l, r) => puzzle.costs.get((l, r)) else 0),
    })

    members = List.filled_by(tangle.size, at => Size(at))
    best = Set.of(finished(choice.choose(books, tangle)).chosen)
    var knot = Knot.new(tangle, worths, members, best, edit budget)
    (packed, passed) =
      (knot.cheapest(edit budget), cheapest(books, tangle, worths, members, best, edit budget))
    expect total(worths, passed.chosen) == total(worths, packed.chosen)
    expect Set.of(packed.contenders).has_all(Set.of(passed.contenders))
    expect Set.of(passed.contenders).has_all(Set.of(packed.chosen))

    expected = knot.equally_cheap(tangle, packed.chosen, edit budget)
    swaps = equally_cheap(books, tangle, worths, members, Set.of(packed.chosen), edit budget)
    expect Set.of(swaps.flat_map(swap => swap.removed))
      == Set.of(expected.flat_map(swap => swap.removed))
    for swap in swaps + expected {
      expect total(worths, swap.added) == total(worths, swap.removed)
      expect swap.added.all(at => passed.contenders.has(at))
    }
  }
}
