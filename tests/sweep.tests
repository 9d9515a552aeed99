// A second model, for puzzles with too many readings to try. It goes through the left records in
// order, and merges the readings that leave the same records free. It has no bounds, widths or
// twins, and calls none of the package's code.
import bitset { BitSet }
import random

import ./model { Groups, Puzzle, Rank, Verdict }

// Some equally good readings, with the numbers of the matches that all of them have, and that any
// has.
data Readings { rank: Rank, always: BitSet = BitSet.new(), sometimes: BitSet = BitSet.new() }

pub fn verdict(puzzle: Puzzle) -> Verdict {
  matches = possible_matches(puzzle)
  var by_used = Map<Groups, Readings>()
  by_used[Groups { left: [], right: [] }] = Readings { rank: puzzle.rank([]) }
  for l in 0..puzzle.left.size {
    starting = List.filled_by(matches.size, at => Size(at)).filter(at => matches[at].left[0] == l)
    wanted = Set.of(matches.filter(groups => groups.left[0] > l).flat_map(groups => groups.right))

    var next = Map<Groups, Readings>()
    for used, readings in by_used {
      keep_best(edit next, still_wanted(used, l, wanted), readings)
      for at in starting {
        groups = matches[at]
        if groups.without(used) != groups { continue }
        both = Groups { left: used.left + groups.left, right: used.right + groups.right }
        keep_best(edit next, still_wanted(both, l, wanted), readings.with_match(puzzle, groups, at))
      }
    }

    by_used = next
  }

  [best] = by_used.values() else panic("no record is wanted after the last")
  Verdict {
    rank: best.rank,
    always: Set.of(best.always.list().map(at => matches[at])),
    sometimes: Set.of(best.sometimes.list().map(at => matches[at])),
  }
}

// The used records that a match which starts after the left record `done` could want.
fn still_wanted(used: Groups, done: Size, wanted_right: Set<Size>) -> Groups {
  Groups {
    left: used.left.filter(l => l > done).sorted(),
    right: used.right.filter(r => wanted_right.has(r)).sorted(),
  }
}

fn Readings.with_match(self, puzzle: Puzzle, groups: Groups, number: Size) -> Readings {
  var longer = Readings { ..self, rank: model.joined(@rank, puzzle.rank([groups])) }
  longer.always.add(number)
  longer.sometimes.add(number)
  longer
}

fn keep_best(edit by_used: Map<Groups, Readings>, used: Groups, offered: Readings) {
  edit best = by_used.get_or_insert(used, offered)
  if offered.rank < best.rank { best = offered }
  if offered.rank == best.rank {
    best.always.retain_all(offered.always)
    best.sometimes.add_all(offered.sometimes)
  }
}

// Tries each left group with each group of the right records that may belong with all of it.
fn possible_matches(puzzle: Puzzle) -> List<Groups> {
  var reaches: List<Groups> = [Groups { left: [], right: puzzle.everything().right }]
  for l in 0..puzzle.left.size {
    grown = reaches.filter(reach => reach.left.size < puzzle.max_left).map(reach => Groups {
      left: reach.left + [l],
      right: reach.right.filter(r => not puzzle.apart.has((l, r))),
    })

    reaches += grown.filter(reach => not reach.right.is_empty())
  }

  reaches[1..].flat_map(reach => {
    room = min(puzzle.max_right, puzzle.max_records - reach.left.size)
    var rights: List<List<Size>> = [[]]
    for r in reach.right {
      rights += rights.filter(right => right.size < room).map(right => right + [r])
    }

    rights
      .map(right => Groups { left: reach.left, right })
      .filter(groups => puzzle.is_match(groups))
  })
}

test "the sweep agrees with trying every reading" (seed: u32) {
  var rng = random.new(seed)
  for _ in 0..5 {
    puzzle = model.random_puzzle(edit rng)
    expect verdict(puzzle) == puzzle.verdict()
  }
}
