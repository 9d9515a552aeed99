import random

import ../tests/model
import ../tests/shapes
import ./helpers { all_pairs, chain, tangles_of, total }
import ./ledger { without_twins }
import ./worth { Worth }

test "a pass's loss ranks readings just as their worth does" (seed: u32) {
  var rng = random.new(seed)
  for (books, tangle) in tangles_of(model.random_puzzle(edit rng)) {
    worths = tangle.map(each => Worth.of(books, each))
    quick = List.filled_by(6, _ => Passes.new(books, tangle, [rng.below(tangle.size)]))
    for a in quick {
      for b in quick {
        expect (a.to_beat < b.to_beat) == (total(worths, a.chosen) > total(worths, b.chosen))
      }
    }
  }
}

test "a pass that drops a reading isn't exhaustive" {
  (amounts, tangle) = all_pairs(8)
  var budget = Budget.new(10_000_000)
  ledger = without_twins(amounts)
  passes = Passes { ..Passes.new(ledger, tangle), to_beat: Loss { shortfall: 1000 } }
  expect not passes.run(2, edit budget).is_exhaustive
  expect passes.run(1 << 16, edit budget).is_exhaustive
}

test "a pass that drops a reading isn't exhaustive, however wide it is" {
  (amounts, tangle) = all_pairs(12)
  var budget = Budget.new(100_000_000)
  ledger = without_twins(amounts)
  passes = Passes { ..Passes.new(ledger, tangle), to_beat: Loss { shortfall: 10_000 } }
  expect not passes.run(each(32, 256, 2048), edit budget).is_exhaustive
}

test "a candidate of any size has a whole match's shares, or the bound would drop ties" {
  records = List.filled_by(each(2..30), at => Record(at))
  expect shares_of([Candidate { records, difference: 0 }]).values().sum() >= shares_in_a_match
}

test "a long chain takes few bits" {
  (amounts, tangle) = chain(1000)
  expect plan(without_twins(amounts), tangle).all(stage => stage.bit < 2)
}

test "the first pass alone gives up if it's too narrow, however many steps there are" {
  var budget = Budget.new(10_000_000)
  (size, is_wide_enough) = each((3, true), (12, false))
  (amounts, tangle) = all_pairs(size)
  ledger = without_twins(amounts)
  passes = Passes { ..Passes.new(ledger, tangle), to_beat: Loss { shortfall: 10_000 } }
  expect (passes.first_alone(edit budget) is not none) == is_wide_enough
}

test "the hubs that the sweep judges do have more than 64 records in play" (seed: u32) {
  set_time_limit(120s)
  var rng = random.new(seed)
  (books, tangle) = tangles_of(shapes.hub(edit rng))[0]
  expect plan(books, tangle).any(stage => stage.bit >= 64)
}
