// Lists the matches that a cluster's records could form. They may overlap.
//
// Each match is found from its anchor, which is its first record on the cluster's smaller side. The
// rest of it comes from the anchor's neighborhood, so a long cluster, such as a year of records
// that are linked by nearby dates, takes time in proportion to its length.
import bitset { BitSet }

import ./budget { Budget, OutOfSteps }
import ./halves { Next, Slot, Window }
import ./ledger { Ledger, Record }
import ./options { Tolerance }
import ./sparse_set { SparseSet }

// The records are in order, and the difference is their left total less their right.
pub data Candidate { records: List<Record>, difference: Int }

const steps_to_store_a_candidate = 500

pub fn find_all(ledger: Ledger) -> List<Candidate> {
  options = ledger.options
  var found = List<Candidate>(), budget = Budget.new(options.max_steps)
  for anchor in anchors(ledger) {
    partners = ledger.links[anchor].list()
    budget.spend(partners.size)
    for partner in partners {
      if pair(ledger, anchor, partner, options.tolerance) is some(candidate) {
        budget.spend(steps_to_store_a_candidate)
        found.push(candidate)
      }
    }

    if options.max_records == 2 { continue }
    pool = Pool.new(ledger, anchor, BitSet.new(), edit budget)
    for size in 3..=min(options.max_records, pool.largest_match()) {
      _ = pool.each_match(ledger, size, options.tolerance, edit budget, (candidate, edit rest) => {
        rest.spend(steps_to_store_a_candidate)
        found.push(candidate)
        :go_on
      })
    }
  }

  found
}

// Finds disjoint matches in a cluster that has too many groups for find_all. It takes the first
// that it sees, from small to large and exact before near, and each leaves less to search.
pub fn find_greedily(ledger: Ledger) -> List<Candidate> {
  options = ledger.options
  slacks: List<Tolerance> = if options.tolerance == 0 { [0] } else { [0, options.tolerance] }
  var found = List<Candidate>(), taken = BitSet.new()

  // Pairs cost about as much as the caller's test already has, so they're found whatever the limit.
  for slack in slacks {
    for anchor in anchors(ledger) {
      if taken.has(anchor) { continue }
      for partner in ledger.links[anchor].list() {
        if not taken.has(partner) and pair(ledger, anchor, partner, slack) is some(candidate) {
          taken.add_all(BitSet.of(candidate.records))
          found.push(candidate)
          break
        }
      }
    }
  }

  largest = min(options.max_left, ledger.left_count) + min(options.max_right, ledger.right_count())
  var budget = Budget.new(options.max_steps)
  for size in 3..=min(options.max_records, largest) {
    for slack in slacks {
      for anchor in anchors(ledger) {
        if taken.has(anchor) { continue }
        _ = {
          pool = Pool.new(ledger, anchor, taken, edit budget)
          pool.each_match(ledger, size, slack, edit budget, (candidate, edit _rest) => {
            taken.add_all(BitSet.of(candidate.records))
            found.push(candidate)
            :stop
          })
        } catch OutOfSteps {
          return found
        }
      }
    }
  }

  found
}

fn anchors(ledger: Ledger) -> List<Record> {
  (left, right) = (ledger.left_count, ledger.right_count())
  first = if left <= right { 0 } else { left }
  List.filled_by(min(left, right), at => Record(first + at))
}

// Returns the match of two linked records, if their amounts are close enough.
fn pair(ledger: Ledger, a: Record, b: Record, tolerance: Tolerance) -> Candidate? {
  difference = ledger.amounts[a] + ledger.amounts[b]
  if difference.abs() > tolerance { return none }
  Candidate { records: [min(a, b), max(a, b)], difference: Int(difference) }
}

// The records that could join an anchor in a match of three or more. Its mates, which are on its
// own side, come first, and then its partners from the other side.
type Pool {
  anchor: Record,
  records: List<Record>,
  amounts: List<i128>,
  mate_count: Int,
  max_mates: Int,
  max_partners: Int,
}

fn Pool.new(ledger: Ledger, anchor: Record, taken: BitSet, edit budget: Budget) -> Pool {
  options = ledger.options
  (max_mates, max_partners) = if ledger.is_left(anchor) {
    (options.max_left - 1, options.max_right)
  } else {
    (options.max_right - 1, options.max_left)
  }

  partners = ledger.links[anchor].list().filter(other => can_join(ledger, anchor, other, taken))
  budget.spend(ledger.links[anchor].count())

  var reached = SparseSet.new()
  for partner in partners {
    if max_mates == 0 or reached.count() == min(ledger.left_count, ledger.right_count()) { break }
    reached = reached.union(ledger.links[partner])
    budget.spend(reached.word_count())
  }

  mates = reached.list().filter(other => other > anchor and can_join(ledger, anchor, other, taken))
  budget.spend(reached.count())

  records = mates + partners
  amounts = records.map(record => ledger.amounts[record])
  Pool { anchor, records, amounts, mate_count: mates.size, max_mates, max_partners }
}

// The tests of amounts rule out early what is_whole would later. When amounts repeat, that's most
// of the work.
fn can_join(ledger: Ledger, anchor: Record, other: Record, taken: BitSet) -> Bool {
  (a, b) = (ledger.amounts[anchor], ledger.amounts[other])
  not taken.has(other) and a != 0 and b != 0 and a + b != 0
}

fn Pool.largest_match(self) -> Int {
  1 + min(@mate_count, @max_mates) + min(@records.size - @mate_count, @max_partners)
}

// Visits the anchor's matches that have `size` records, and whose totals are within `slack`.
fn Pool.each_match(
  self,
  ledger: Ledger,
  size: Int,
  slack: Tolerance,
  edit budget: Budget,
  visit: fn(Candidate, edit Budget) -> Next fails OutOfSteps,
) -> Next {
  amount = ledger.amounts[@anchor]
  window = Window { low: -amount - slack, high: -amount + slack }
  budget.spend(size)
  halves.each_subset(@amounts, @slots(size - 1), window, edit budget, (subset, edit rest) => {
    rest.spend(size * size)
    var records = subset.map(at => @records[at])
    records.push(@anchor)
    records.sort()
    if not ledger.are_linked(records) or not is_whole(ledger, records, edit rest) { return :go_on }

    difference = Int(records.sum(record => ledger.amounts[record]))
    visit(Candidate { records, difference }, edit rest)
  })
}

// Keeps both groups to their sizes. The first few members have to be mates if there would be too
// many partners otherwise, and likewise the last few have to be partners.
fn Pool.slots(self, count: Size) -> List<Slot> {
  List.filled_by(count, i => Slot {
    first: if i >= min(@max_mates, count - 1) { @mate_count } else { 0 },
    last: if i < count - @max_partners { @mate_count - 1 } else { @records.size - 1 },
  })
}

// Whether no part of a match balances exactly by itself, and it can't be split into two matches.
// Each part is a mask of the records, whose low bits are the left ones.
fn is_whole(ledger: Ledger, records: [Record], edit budget: Budget) -> Bool {
  part_count = 2.checked_pow(records.size) else fail OutOfSteps {}
  budget.spend(part_count)

  left = (1 << records.count(record => ledger.is_left(record))) - 1
  right = part_count - 1 - left
  total = records.sum(record => ledger.amounts[record])
  tolerance = ledger.options.tolerance

  // A Gray code changes one record at a time. It leaves the last record in the other part.
  var part = 0, sum = i128(0)
  for step in 1..part_count / 2 {
    changed = step.trailing_zeros()
    part ^= 1 << changed
    amount = ledger.amounts[records[changed]]
    sum += if (part >> changed) & 1 == 1 { amount } else { -amount }
    if sum == 0 or sum == total { return false }

    splits_both_sides = 0 < part & left < left and 0 < part & right < right
    if splits_both_sides and max(sum.abs(), (total - sum).abs()) <= tolerance { return false }
  }

  true
}
