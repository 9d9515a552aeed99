// A slow, plain version of the package, written from SPEC.md, README.md and NOTES.md. It tries
// everything, and calls none of the package's code.
import random

pub data Puzzle {
  left: List<Int>,
  right: List<Int>,
  apart: Set<(Size, Size)> = Set(),  // The pairs of positions that may not belong together.
  tolerance: Int = 0,
  max_left: Size = 5,
  max_right: Size = 5,
  max_records: Size = 7,
  costs: Map<(Size, Size), Int> = Map(),  // A pair that isn't here costs 0.
}

// Positions in the two lists, in order.
pub data Groups { left: List<Size>, right: List<Size> }

// A small puzzle whose amounts are close enough together to give many ties.
pub fn random_puzzle(edit rng: random.Rng) -> Puzzle {
  lowest = [1, 1, 0, -6][rng.below(4)]
  highest = [3, 9, 25][rng.below(3)]
  left = List.filled_by(rng.below(6), _ => rng.between(lowest, highest))
  right = List.filled_by(rng.below(6), _ => rng.between(lowest, highest))

  var apart = Set<(Size, Size)>()
  chance_apart = [0.0, 0.1, 0.5][rng.below(3)]
  for l in 0..left.size {
    for r in 0..right.size {
      if rng.chance(chance_apart) { apart.add((l, r)) }
    }
  }

  Puzzle {
    left,
    right,
    apart,
    tolerance: [0, 0, 1, 3][rng.below(4)],
    max_left: [1, 2, 5][rng.below(3)],
    max_right: [1, 3, 5][rng.below(3)],
    max_records: [2, 3, 4, 7, 7, 10][rng.below(6)],
  }
}

// The same puzzle in a unit of any size, up to the largest amounts that there are. Some numbers are
// then off by one, so that totals fall just inside and just outside the tolerance.
pub fn Puzzle.magnified(self, edit rng: random.Rng) -> Puzzle {
  unit = (1 << [7, 20, 31, 32, 53, 58, 61, 62][rng.below(8)]) + rng.between(-1, 1)
  Puzzle {
    ..self,
    left: @left.map(amount => magnify(amount, unit, edit rng)),
    right: @right.map(amount => magnify(amount, unit, edit rng)),
    tolerance: max(magnify([0, 1, 2, 8][rng.below(4)], unit, edit rng), 0),
  }
}

fn magnify(number: Int, unit: Int, edit rng: random.Rng) -> Int {
  exact = i128(number) * unit + [0, 0, 0, 0, 1, -1][rng.below(6)]
  Int(exact.clamp(Int.min_value(), Int.max_value()))
}

// The same puzzle with a cost for each pair that may belong together. Some kinds of cost leave many
// ties, and some are as large as can be.
pub fn Puzzle.priced(self, edit rng: random.Rng) -> Puzzle {
  var priced = self
  kind = rng.below(7)
  for l in 0..@left.size {
    for r in 0..@right.size {
      if @apart.has((l, r)) { continue }
      priced.costs[(l, r)] = match kind {
        0 => rng.between(-100, 100)
        1 => -Int(rng.chance(0.2))
        2 => (l - r).abs()
        3 => r
        4 => 7
        5 => Int.max_value() - rng.below(3)
        else => [Int.min_value(), -1, 0, Int.max_value()][rng.below(4)]
      }
    }
  }

  priced
}

pub fn Puzzle.cost(self, reading: [Groups]) -> i128 {
  reading.sum(groups => {
    groups.left.sum(l => groups.right.sum(r => i128(@costs.get((l, r)) else 0)))
  })
}

pub fn Puzzle.difference(self, groups: Groups) -> i128 {
  groups.left.sum(l => i128(@left[l])) - groups.right.sum(r => i128(@right[r]))
}

pub fn Puzzle.everything(self) -> Groups {
  Groups {
    left: List.filled_by(@left.size, l => Size(l)),
    right: List.filled_by(@right.size, r => Size(r)),
  }
}

pub fn Puzzle.possible_matches(self) -> List<Groups> {
  parts(@everything()).filter(groups => @is_match(groups))
}

pub fn Puzzle.is_match(self, groups: Groups) -> Bool {
  @allows(groups)
    and (groups.size() == 2 or not parts(groups).any(part => @comes_apart_at(groups, part)))
}

// Whether the groups are within the options and pass the test, even if they come apart.
pub fn Puzzle.allows(self, groups: Groups) -> Bool {
  @adds_up(groups)
    and groups.left.size <= @max_left
    and groups.right.size <= @max_right
    and groups.size() <= @max_records
    and not groups.left.any(l => groups.right.any(r => @apart.has((l, r))))
}

fn Puzzle.adds_up(self, groups: Groups) -> Bool {
  groups.left.size > 0 and groups.right.size > 0 and @difference(groups).abs() <= @tolerance
}

fn Puzzle.comes_apart_at(self, whole: Groups, part: Groups) -> Bool {
  rest = whole.without(part)
  if part == whole or rest == whole { return false }
  @difference(part) == 0 or (@adds_up(part) and @adds_up(rest))
}

pub fn Groups.without(self, other: Groups) -> Groups {
  Groups {
    left: @left.filter(l => not other.left.has(l)),
    right: @right.filter(r => not other.right.has(r)),
  }
}

pub fn Groups.size(self) -> Int { @left.size + @right.size }

// Whether two groups differ only in twins, which have the same amount and pass the same tests.
pub fn Puzzle.are_alike(self, a: Groups, b: Groups) -> Bool { @traits(a) == @traits(b) }

// Each record's amount, and the records that it's kept apart from.
type Traits = List<(Int, List<Size>)>

fn Puzzle.traits(self, groups: Groups) -> (Traits, Traits) {
  all = @everything()
  (
    groups.left.map(l => (@left[l], all.right.filter(r => @apart.has((l, r))))).sorted(),
    groups.right.map(r => (@right[r], all.left.filter(l => @apart.has((l, r))))).sorted(),
  )
}

fn parts(groups: Groups) -> List<Groups> {
  rights = subsets(groups.right)
  subsets(groups.left).flat_map(left => rights.map(right => Groups { left, right }))
}

fn subsets(positions: [Size]) -> List<List<Size>> {
  var all: List<List<Size>> = [[]]
  for position in positions { all += all.map(subset => subset + [position]) }
  all
}

// How good the best readings are, the matches that all of them have, and those that any has. If
// the puzzle has costs, that's of the cheapest best readings.
pub data Verdict { rank: Rank, always: Set<Groups>, sometimes: Set<Groups> }

pub fn Puzzle.verdict(self) -> Verdict {
  best = @best_readings()
  Verdict {
    rank: @rank(best[0]),
    always: Set.of(best[0].filter(groups => best.all(reading => reading.has(groups)))),
    sometimes: Set.of(best.flat_map(reading => reading)),
  }
}

// Every set of disjoint matches that no other is better than.
fn Puzzle.best_readings(self) -> List<List<Groups>> {
  var readings: List<List<Groups>> = [[]]
  for next in @possible_matches() {
    with_room = readings.filter(reading => reading.all(groups => groups.without(next) == groups))
    readings += with_room.map(reading => reading + [next])
  }

  ranks = readings.map(reading => @rank(reading))
  best = ranks.min()
  List.filled_by(readings.size, at => at).filter(at => ranks[at] == best).map(at => readings[at])
}

// The best rank that there would be if groups that come apart were matches too. It leaves out those
// whose records cancel out within one list, since they'd be a match of nothing.
pub fn Puzzle.best_rank_with_any_groups(self) -> Rank {
  var best_by_rest = Map.of_pairs([(@everything(), @rank([]))])
  for groups in parts(@everything()) {
    (left, right) = @totals(groups)
    if not (@is_match(groups) or (@allows(groups) and left != 0 and right != 0)) { continue }
    for rest, rank in copy best_by_rest {
      if groups.without(rest).size() > 0 { continue }
      longer = joined(rank, @rank([groups]))
      edit best = best_by_rest.get_or_insert(rest.without(groups), longer)
      best = min(best, longer)
    }
  }

  best_by_rest.values().min() else panic("there's always the empty reading")
}

// Less is better: a higher score, then more matches, then smaller differences, then a lower cost.
pub type Rank = (i128, Int, i128, i128)

pub fn Puzzle.rank(self, reading: [Groups]) -> Rank {
  (
    -reading.sum(groups => @explained(groups) + @tolerance),
    -reading.size,
    reading.sum(groups => @difference(groups).abs()),
    @cost(reading),
  )
}

// The rank of two readings together, if they share no records.
pub fn joined(a: Rank, b: Rank) -> Rank { (a.0 + b.0, a.1 + b.1, a.2 + b.2, a.3 + b.3) }

fn Puzzle.totals(self, groups: Groups) -> (i128, i128) {
  (groups.left.sum(l => i128(@left[l])), groups.right.sum(r => i128(@right[r])))
}

fn Puzzle.explained(self, groups: Groups) -> i128 {
  (left, right) = @totals(groups)
  if left == 0 or right == 0 or (left < 0) != (right < 0) { return 0 }
  min(left.abs(), right.abs())
}

pub fn Puzzle.leftovers(self, reading: [Groups]) -> Groups {
  var rest = @everything()
  for groups in reading { rest = rest.without(groups) }
  rest
}

// Whether these are all matches, and no record is in two of them.
pub fn Puzzle.is_reading(self, reading: [Groups]) -> Bool {
  reading.all(groups => @is_match(groups)) and are_disjoint(reading)
}

// Whether a caller may accept all of these.
pub fn Puzzle.may_accept(self, notes: [Groups]) -> Bool {
  notes.all(groups => groups.without(@everything()).size() == 0 and @allows(groups))
    and are_disjoint(notes)
}

fn are_disjoint(reading: [Groups]) -> Bool {
  left = reading.flat_map(groups => groups.left)
  right = reading.flat_map(groups => groups.right)
  Set.of(left).size == left.size and Set.of(right).size == right.size
}

// The puzzle whose lists have just these records, numbered afresh.
pub fn Puzzle.cut_to(self, records: Groups) -> Puzzle {
  var cut = Puzzle {
    ..self,
    left: records.left.map(l => @left[l]),
    right: records.right.map(r => @right[r]),
    apart: Set(),
    costs: Map(),
  }

  for new_l, l in records.left {
    for new_r, r in records.right {
      if @apart.has((l, r)) { cut.apart.add((new_l, new_r)) }
      if @costs.get((l, r)) is some(cost) { cut.costs[(new_l, new_r)] = cost }
    }
  }

  cut
}
