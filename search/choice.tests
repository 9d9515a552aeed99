import random

import ../tests/shapes
import ./helpers { tangles_of }
import ./ledger { without_twins }

fn tangle_of(amounts: [i128], groups: [List<Record>]) -> List<Candidate> {
  groups.map(records => Candidate { records, difference: Int(records.sum(at => amounts[at])) })
}

fn best(amounts: [i128], groups: [List<Record>]) -> List<Size> {
  choice = choose(without_twins(amounts), tangle_of(amounts, groups))
  expect choice.rivals is not none
  choice.chosen.sorted()
}

test "a small match gives way to one that explains more" {
  expect best([10, 25, -10, -15], [[0, 2], [1, 2, 3]]) == [1]
}

test "of two readings that explain as much, the one with more matches wins" {
  groups: List<List<Record>> = [[0, 1, 5], [2, 3, 4], [0, 3], [1, 4], [2, 5]]
  expect best([10, 20, 30, -10, -20, -30], groups) == [2, 3, 4]
}

test "of two readings that score as much in as many matches, the nearer one wins" {
  expect best([100, -101, -100], [[0, 1], [0, 2]]) == [1]
}

// Each of n left records can pair with each of n right ones.
fn all_pairs(n: Size) -> (List<i128>, List<Candidate>) {
  amounts = List.filled_by(2 * n, at => if at < n { i128(100 + at) } else { i128(n - at - 100) })
  groups: List<List<Record>> = List.filled_by(n * n, at => [Record(at / n), Record(n + at % n)])
  (amounts, tangle_of(amounts, groups))
}

test "a search that runs out of steps says so, and still gives a reading" {
  (amounts, tangle) = all_pairs(6)
  choice = choose(without_twins(amounts, 100), tangle)
  expect choice.rivals is none and choice.chosen.size == 6
}

test "a pass that drops a reading isn't exhaustive" {
  (amounts, tangle) = all_pairs(8)
  var budget = Budget.new(10_000_000)
  (stages, to_beat) = (plan(without_twins(amounts), tangle), Cost { shortfall: 1000 })
  expect not run_pass(stages, 0, to_beat, 2, edit budget).is_exhaustive
  expect run_pass(stages, 0, to_beat, 1 << 16, edit budget).is_exhaustive
}

test "a pass that drops a reading isn't exhaustive, however wide it is" {
  (amounts, tangle) = all_pairs(12)
  var budget = Budget.new(100_000_000)
  (stages, to_beat) = (plan(without_twins(amounts), tangle), Cost { shortfall: 10_000 })
  expect not run_pass(stages, 0, to_beat, each(32, 256, 2048), edit budget).is_exhaustive
}

test "a candidate of any size has a whole match's shares, or the bound would drop ties" {
  records = List.filled_by(each(2..30), at => Record(at))
  expect shares_of([Candidate { records, difference: 0 }]).values().sum() >= shares_in_a_match
}

test "a long chain takes steps in proportion to its length, and few bits" {
  amounts = List.filled_by(2000, at => if at < 1000 { i128(7) } else { i128(-7) })
  tangle =
    tangle_of(amounts, List.filled_by(1999, at => [Record((at + 1) / 2), Record(1000 + at / 2)]))
  choice = choose(without_twins(amounts, 500_000), tangle)
  expect choice.rivals is not none and choice.chosen.size == 1000
  expect plan(without_twins(amounts), tangle).all(stage => stage.bit < 2)
}

test "the hubs that the sweep judges do have more than 64 records in play" (seed: u32) {
  set_time_limit(120s)
  var rng = random.new(seed)
  (books, tangle) = tangles_of(shapes.hub(edit rng))[0]
  expect plan(books, tangle).any(stage => stage.bit >= 64)
}

// How good a finished choice's reading is, and the candidates that every best reading has.
fn summary(books: Ledger, tangle: [Candidate], choice: Choice) -> (Cost, Set<Size>) {
  swaps = choice.rivals else panic("the search should finish")
  (cost, _) = smallest_first(books, tangle, plan(books, tangle), choice.chosen)
  (cost, Set.of(choice.chosen).difference(Set.of(swaps.flat_map(swap => swap.removed))))
}

// The sweep judges these shapes too, but pairing settles most of them there, so this tries passes.
test "the widest passes and pairing agree on what's best, and on what's certain" (seed: u32) {
  set_time_limit(120s)
  var rng = random.new(seed)
  puzzle = if rng.chance(0.5) { shapes.crowd(edit rng) } else { shapes.fees(edit rng) }
  for (books, tangle) in tangles_of(puzzle) {
    passed = by_passes(books, tangle, may_drop: true)
    paired = by_pairing(books, tangle) else panic("pairing should finish")
    expect summary(books, tangle, passed) == summary(books, tangle, paired)
  }
}

// The chosen candidates, and then each rival reading in full.
fn all_readings(amounts: [i128], groups: [List<Record>]) -> List<List<Size>> {
  choice = choose(without_twins(amounts), tangle_of(amounts, groups))
  swaps = choice.rivals else panic("a small search finishes")
  var all: List<List<Size>> = [choice.chosen.sorted()]
  for swap in swaps {
    all.push((choice.chosen.filter(at => not swap.removed.has(at)) + swap.added).sorted())
  }

  all.sorted()
}

test "a reading that's worse isn't a rival" {
  expect all_readings([100, -101, -100], [[0, 1], [0, 2]]) == [[1]]
}

test "each other way to explain a record is a rival" {
  amounts: List<i128> = [100, -100, -60, -40, -70, -30]
  expect all_readings(amounts, [[0, 1], [0, 2, 3], [0, 4, 5]]) == [[0], [1], [2]]
}

test "a rival can replace several matches at once" {
  expect all_readings([5, 5, -5, -5], [[0, 2], [0, 3], [1, 2], [1, 3]]) == [[0, 3], [1, 2]]
}

test "a rival leaves alone a doubt that's only in the same tangle" {
  amounts: List<i128> = [10, 30, -10, -10, -30, -30, -10]
  groups: List<List<Record>> = [[0, 2], [0, 3], [1, 4], [1, 5], [1, 2, 3, 6]]
  swaps = choose(without_twins(amounts), tangle_of(amounts, groups)).rivals else []
  expect swaps.size == 2 and swaps.all(swap => swap.removed.size == 1 and swap.added.size == 1)
}

test "a search whose steps run out among the rivals that it needs isn't finished" {
  amounts: List<i128> = [10, 30, -10, -10, -30, -30, -10]
  tangle = tangle_of(amounts, [[0, 2], [0, 3], [1, 4], [1, 5], [1, 2, 3, 6]])
  stages = plan(without_twins(amounts), tangle)
  (to_beat, _) = smallest_first(without_twins(amounts), tangle, stages)
  var cut_among_rivals = 0
  for max_steps in 0..10_000 by 50 {
    choice = choose(without_twins(amounts, max_steps), tangle)
    if choice.rivals is some(swaps) {
      expect Set.of(swaps.flat_map(swap => swap.removed)) == Set.of(choice.chosen)
    } else {
      var budget = Budget.new(max_steps)
      _ = run_pass(stages, 0, to_beat, first_width, edit budget) catch OutOfSteps { continue }
      cut_among_rivals += 1
    }
  }

  expect cut_among_rivals > 0
}
