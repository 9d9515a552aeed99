// A cluster as the search sees it: numbered records, their amounts, which of them may belong
// together, and the caller's options.
import ./options { Options, Tolerance }
import ./sparse_set { SparseSet }

// A record's number. The left list's records come first, and then the right list's.
pub type Record = Size

pub type Ledger {
  pub readonly left_count: Size,
  // The right list's amounts are negated, so a group's sum is the difference between its totals.
  // An i128 holds the sum of any list of Ints.
  pub readonly amounts: List<i128>,
  // For each record, those of the other list that it may belong with.
  pub readonly links: List<SparseSet>,
  // For each record, the first with the same amount and links. Records of one kind are twins, and
  // can take each other's places in any match.
  pub readonly kinds: List<Record>,
  // Every stage of the search reads them from here, so none can disagree with another.
  pub readonly options: Options,
}

// `partners_of` gives the right positions that may belong with a left one, in order.
pub fn Ledger.new(
  left: [Int],
  right: [Int],
  options: Options,
  partners_of: fn(Size) -> List<Size>,
) -> Ledger {
  var links = List.filled(left.size + right.size, SparseSet.new())
  for l in 0..left.size {
    for r in partners_of(l) {
      links[l].push(left.size + r)
      links[left.size + r].push(l)
    }
  }

  amounts = left.map(amount => i128(amount)) + right.map(amount => -i128(amount))
  var firsts = Map<(i128, SparseSet), Record>(), kinds = List<Record>()
  for record, amount in amounts {
    kinds.push(firsts.get_or_insert((amount, links[record]), record))
  }

  Ledger { left_count: left.size, amounts, links, kinds, options }
}

// A ledger of just these records, which have to be in order, and are numbered afresh. None has a
// twin. It has no links either, so it's only for choosing among candidates.
pub fn Ledger.excerpt(self, records: [Record]) -> Ledger {
  Ledger {
    left_count: records.count(record => @is_left(record)),
    amounts: records.map(record => @amounts[record]),
    links: [],
    kinds: List.filled_by(records.size, at => Record(at)),
    options: @options,
  }
}

pub fn Ledger.right_count(self) -> Size { @amounts.size - @left_count }

pub fn Ledger.is_left(self, record: Record) -> Bool { record < @left_count }

// Some records' left total less their right, for the caller's positive amounts and for the negative
// ones.
pub data Balance { positive: i128 = 0, negative: i128 = 0 }

pub fn Ledger.balance(self, records: [Record]) -> Balance {
  var balance = Balance {}
  for record in records {
    amount = @amounts[record]
    is_positive = if @is_left(record) { amount > 0 } else { amount < 0 }
    if is_positive { balance.positive += amount } else { balance.negative += amount }
  }

  balance
}

pub fn Balance.without(self, part: Balance) -> Balance {
  Balance { positive: @positive - part.positive, negative: @negative - part.negative }
}

// What one list has more of than the other, in either sign. No reading of these records explains
// it, since a match explains no more than each of its groups has of one sign.
pub fn Balance.excess(self) -> i128 { @positive.abs() + @negative.abs() }

// What a match of these records adds to a reading's score.
pub fn Ledger.score(self, records: [Record]) -> i128 {
  var left = i128(0), right = i128(0)
  for record in records {
    if @is_left(record) { left += @amounts[record] } else { right -= @amounts[record] }
  }

  score_of(left, right, @options.tolerance)
}

// A match scores what it explains, plus the tolerance. It explains the smaller of its totals,
// without their signs, or nothing if the signs differ.
fn score_of(left: i128, right: i128, tolerance: Tolerance) -> i128 {
  explained = if (left < 0) == (right < 0) { min(left.abs(), right.abs()) } else { 0 }
  explained + tolerance
}

// Any list of Ints adds up to one of these.
type Total = i128 where -(i128(1) << 120) <= it <= i128(1) << 120

// Two matches score at least as much as one group of all their records would. That's why the search
// can leave out the groups that could be split.
claim every a: Total, b: Total, c: Total, d: Total, tolerance: Tolerance {
  if (a - b).abs() <= tolerance and (c - d).abs() <= tolerance {
    score_of(a + c, b + d, tolerance) <= score_of(a, b, tolerance) + score_of(c, d, tolerance)
  }
}

// Adds up the cost of each left record with each right one. The records have to be in order, and
// `cost` is given positions in the cluster.
pub fn Ledger.cost_of(self, records: [Record], cost: fn(Size, Size) -> Int) -> i128 {
  middle = records.partition_point(record => @is_left(record))
  records[..middle].sum(l => records[middle..].sum(r => i128(cost(l, r - @left_count))))
}

// Whether each left record may belong with each right one.
pub fn Ledger.are_linked(self, records: [Record]) -> Bool {
  records.all(a => not @is_left(a) or records.all(b => @is_left(b) or @links[a].has(b)))
}
