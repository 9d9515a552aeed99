import random

import ../tests/shapes
import ./helpers { all_pairs, chain, finished, tangle_of, tangles_of, total }
import ./ledger { Record, without_twins }
import ./worth { Worth }

fn solve(amounts: [i128], groups: [List<Record>]) -> Best {
  finished(choose(without_twins(amounts), tangle_of(amounts, groups)))
}

fn best(amounts: [i128], groups: [List<Record>]) -> List<Size> {
  solve(amounts, groups).chosen.sorted()
}

test "a small match gives way to one that explains more" {
  expect best([10, 25, -10, -15], [[0, 2], [1, 2, 3]]) == [1]
}

test "of two readings that explain as much, the one with more matches wins" {
  groups: List<List<Record>> = [[0, 1, 5], [2, 3, 4], [0, 3], [1, 4], [2, 5]]
  expect best([10, 20, 30, -10, -20, -30], groups) == [2, 3, 4]
}

test "of two readings that score as much in as many matches, the nearer one wins" {
  expect best([100, -101, -100], [[0, 1], [0, 2]]) == [1]
}

test "a search that runs out of steps says so, and still gives a reading" {
  (amounts, tangle) = all_pairs(6)
  choice = choose(without_twins(amounts, 100), tangle)
  expect choice is :unfinished(chosen) and chosen.size == 6
}

test "a long chain takes steps in proportion to its length" {
  (amounts, tangle) = chain(1000)
  expect finished(choose(without_twins(amounts, 500_000), tangle)).chosen.size == 1000
}

// How good a finished choice's reading is, and the candidates that every best reading has.
fn summary(books: Ledger, tangle: [Candidate], choice: Best) -> (Worth, Set<Size>) {
  in_doubt = Set.of(choice.rivals.flat_map(swap => swap.removed))
  worths = tangle.map(each => Worth.of(books, each))
  (total(worths, choice.chosen), Set.of(choice.chosen).difference(in_doubt))
}

// The sweep judges these shapes too, but pairing settles most of them there, so this tries passes.
test "the widest passes and pairing agree on what's best, and on what's certain" (seed: u32) {
  set_time_limit(120s)
  var rng = random.new(seed)
  puzzle = if rng.chance(0.5) { shapes.crowd(edit rng) } else { shapes.fees(edit rng) }
  for (books, tangle) in tangles_of(puzzle) {
    var passes = Passes.new(books, tangle)
    passed = by_wider_passes(books, tangle, edit passes) else panic("passes should finish")
    paired = by_pairing(books, tangle) else panic("pairing should finish")
    expect summary(books, tangle, passed) == summary(books, tangle, paired)
  }
}

// The chosen candidates, and then each rival reading in full.
fn all_readings(amounts: [i128], groups: [List<Record>]) -> List<List<Size>> {
  choice = solve(amounts, groups)
  var all: List<List<Size>> = [choice.chosen.sorted()]
  for swap in choice.rivals {
    all.push((choice.chosen.filter(at => not swap.removed.has(at)) + swap.added).sorted())
  }

  all.sorted()
}

test "a reading that's worse isn't a rival" {
  expect all_readings([100, -101, -100], [[0, 1], [0, 2]]) == [[1]]
}

test "each other way to explain a record is a rival" {
  amounts: List<i128> = [100, -100, -60, -40, -70, -30]
  expect all_readings(amounts, [[0, 1], [0, 2, 3], [0, 4, 5]]) == [[0], [1], [2]]
}

test "a rival can replace several matches at once" {
  expect all_readings([5, 5, -5, -5], [[0, 2], [0, 3], [1, 2], [1, 3]]) == [[0, 3], [1, 2]]
}

test "a rival leaves alone a doubt that's only in the same tangle" {
  amounts: List<i128> = [10, 30, -10, -10, -30, -30, -10]
  groups: List<List<Record>> = [[0, 2], [0, 3], [1, 4], [1, 5], [1, 2, 3, 6]]
  swaps = solve(amounts, groups).rivals
  expect swaps.size == 2 and swaps.all(swap => swap.removed.size == 1 and swap.added.size == 1)
}

test "a search whose steps run out among the rivals that it needs isn't finished" {
  amounts: List<i128> = [10, 30, -10, -10, -30, -30, -10]
  tangle = tangle_of(amounts, [[0, 2], [0, 3], [1, 4], [1, 5], [1, 2, 3, 6]])
  var cut_among_rivals = 0
  for max_steps in 0..10_000 by 50 {
    books = without_twins(amounts, max_steps)
    if choose(books, tangle) is :finished(choice) {
      expect Set.of(choice.rivals.flat_map(swap => swap.removed)) == Set.of(choice.chosen)
    } else {
      var budget = Budget.new(max_steps)
      _ = Passes.new(books, tangle).first_alone(edit budget) catch OutOfSteps { continue }
      cut_among_rivals += 1
    }
  }

  expect cut_among_rivals > 0
}
