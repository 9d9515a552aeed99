// What the tests of the search's stages share.
import ../tests/model { Puzzle }
import ../tests/solving { options_of }
import ./candidates { Candidate }
import ./choice { Best, Choice }
import ./clusters { Cluster }
import ./ledger { Ledger, Record }
import ./options { Options }
import ./tangles
import ./worth { Worth }

pub fn clusters_of(puzzle: Puzzle, max_steps: Size = Options {}.max_steps) -> List<Cluster> {
  clusters.split(
    puzzle.left,
    puzzle.right,
    options_of(puzzle, max_steps),
    (l, r) => not puzzle.apart.has((l, r)),
  )
}

// Each of a puzzle's tangles, with its cluster's ledger.
pub fn tangles_of(puzzle: Puzzle) -> List<(Ledger, List<Candidate>)> {
  clusters_of(puzzle).flat_map(cluster => {
    all = candidates.find_all(cluster.ledger)
    tangles.split(all).map(positions => (cluster.ledger, positions.map(at => all[at])))
  })
}

// Every set of candidates that share no record.
pub fn all_readings(tangle: [Candidate]) -> List<List<Size>> {
  var readings: List<List<Size>> = [[]]
  for next, candidate in tangle {
    with_room = readings.filter(reading => {
      reading.all(at => not tangle[at].records.any(record => candidate.records.has(record)))
    })

    readings += with_room.map(reading => reading + [next])
  }

  readings
}

pub fn total(worths: [Worth], reading: [Size]) -> Worth {
  var sum = Worth {}
  for at in reading { sum = sum.plus(worths[at]) }
  sum
}

pub fn tangle_of(amounts: [i128], groups: [List<Record>]) -> List<Candidate> {
  groups.map(records => Candidate { records, difference: Int(records.sum(at => amounts[at])) })
}

// Each of n left records can pair with each of n right ones.
pub fn all_pairs(n: Size) -> (List<i128>, List<Candidate>) {
  amounts = List.filled_by(2 * n, at => if at < n { i128(100 + at) } else { i128(n - at - 100) })
  groups: List<List<Record>> = List.filled_by(n * n, at => [Record(at / n), Record(n + at % n)])
  (amounts, tangle_of(amounts, groups))
}

// Each of n left records can pair with the right one at its own position, or with the one before.
pub fn chain(n: Size) -> (List<i128>, List<Candidate>) {
  amounts = List.filled_by(2 * n, at => if at < n { i128(7) } else { i128(-7) })
  groups: List<List<Record>> =
    List.filled_by(2 * n - 1, at => [Record((at + 1) / 2), Record(n + at / 2)])
  (amounts, tangle_of(amounts, groups))
}

pub fn finished(choice: Choice) -> Best {
  :finished(best) = choice else panic("the search should finish")
  best
}
