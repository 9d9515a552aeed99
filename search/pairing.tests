import random

import ../tests/model { Groups, Puzzle }
import ./candidates
import ./clusters
import ./helpers { all_readings, clusters_of }
import ./options { Options }

fn rank(puzzle: Puzzle, tangle: [Candidate], reading: [Size]) -> model.Rank {
  puzzle.rank(reading.map(at => {
    Groups { left: [tangle[at].records[0]], right: [tangle[at].records[1] - puzzle.left.size] }
  }))
}

test "pairing gives a best reading, and its prices pick out just the best ones" (seed: u32) {
  set_time_limit(120s)
  var rng = random.new(seed), budget = Budget.new(1_000_000)
  var puzzle = Puzzle {
    left: List.filled_by(rng.between(1, 5), _ => rng.between(-2, 9)),
    right: List.filled_by(rng.between(1, 6), _ => rng.between(-2, 9)),
    tolerance: rng.below(7),
    max_records: 2,
  }

  if rng.chance(0.2) { puzzle = puzzle.magnified(edit rng) }
  books = clusters_of(puzzle)[0].ledger
  tangle = candidates.find_all(books).filter(_ => rng.chance(0.8))
  (chosen, pairings) = solve(books, tangle, edit budget)

  readings = all_readings(tangle)
  best = readings.map(reading => rank(puzzle, tangle, reading)).min()
  expect readings.has(chosen) and rank(puzzle, tangle, chosen) == best
  for reading in readings {
    records = Set.of(reading.flat_map(at => tangle[at].records))
    expect (rank(puzzle, tangle, reading) == best)
      == (reading.all(at => pairings.tight.has(at)) and records.has_all(pairings.needed))
  }
}

test "payments that find no bill don't each search the whole chain" {
  books = clusters.split(
    List.filled(2000, 7),
    List.filled(1000, 7),
    Options {},
    (l, r) => (l / 2 - r).abs() <= 5,
  )[0].ledger
  tangle = candidates.find_all(books)
  var budget = Budget.new(tangle.size * 300)
  expect solve(books, tangle, edit budget).0.size == 1000
}
