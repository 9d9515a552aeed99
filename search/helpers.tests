// What the tests of the search's stages share.
import ../tests/model { Puzzle }
import ../tests/solving { options_of }
import ./candidates { Candidate }
import ./clusters { Cluster }
import ./ledger { Ledger }
import ./options { Options }
import ./tangles
import ./worth { Worth }

pub fn clusters_of(puzzle: Puzzle, max_steps: Size = Options {}.max_steps) -> List<Cluster> {
  clusters.split(
    puzzle.left,
    puzzle.right,
    options_of(puzzle, max_steps),
    (l, r) => not puzzle.apart.has((l, r)),
  )
}

// Each of a puzzle's tangles, with its cluster's ledger.
pub fn tangles_of(puzzle: Puzzle) -> List<(Ledger, List<Candidate>)> {
  clusters_of(puzzle).flat_map(cluster => {
    all = candidates.find_all(cluster.ledger)
    tangles.split(all).map(positions => (cluster.ledger, positions.map(at => all[at])))
  })
}

// Every set of candidates that share no record.
pub fn all_readings(tangle: [Candidate]) -> List<List<Size>> {
  var readings: List<List<Size>> = [[]]
  for next, candidate in tangle {
    with_room = readings.filter(reading => {
      reading.all(at => not tangle[at].records.any(record => candidate.records.has(record)))
    })

    readings += with_room.map(reading => reading + [next])
  }

  readings
}

pub fn total(worths: [Worth], reading: [Size]) -> Worth {
  var sum = Worth {}
  for at in reading { sum = sum.plus(worths[at]) }
  sum
}
