// Finds the cheapest of a knot's best readings. A knot is some candidates of a tangle that compete
// for records, directly or through others.
//
// The best packing of the candidates may use some of them in part, so no reading is worth more. If
// it doesn't, it's a reading itself, as it always is when each match is one to one. Otherwise two
// records are together in just part of it, and the search tries both joining and parting them.
import bitset { BitSet }
import random

import ./budget { Budget }
import ./candidates { Candidate }
import ./ledger { Record }
import ./readings { Swap }
import ./rivals { steps_to_show_a_match }
import ./simplex { Column, Packing, Portion }
import ./worth { Worth }

pub type Knot {
  // Each column's position in the tangle, in order.
  members: List<Size>,
  packing: Packing,
  // The columns of the cheapest best reading so far.
  chosen: List<Size>,
}

// Every column uses this row, which has room for as many matches as a best reading has. Without
// it, seven halves of a bill would make three and a half matches, whichever were joined or parted.
const match_row = 0

const steps_to_read_a_portion = 10

// `members` is in order, and `best` has a best reading of them, among others of the tangle.
pub fn Knot.new(
  tangle: [Candidate],
  worths: [Worth],
  take members: List<Size>,
  best: Set<Size>,
  edit budget: Budget,
) -> Knot {
  var rows = Map<Record, Size>()
  columns = members.map(at => Column {
    rows: tangle[at].records.map(record => rows.get_or_insert(record, rows.size + 1)) + [match_row],
    worth: worths[at],
  })

  chosen = List.filled_by(members.size, at => Size(at)).filter(at => best.has(members[at]))
  packing = Packing.new([chosen.size] + List.filled(rows.size, 1), columns, edit budget)
  Knot { members, packing, chosen }
}

// The reading, and candidates that include those of every other that's as good and as cheap.
pub data Cheapest { chosen: List<Size>, contenders: List<Size> }

pub fn Knot.cheapest(edit self, edit budget: Budget) -> Cheapest {
  @chosen = @search(just_above(@worth_of(@chosen)), :best, edit budget) else @chosen
  @packing.improve(edit budget)
  Cheapest { chosen: @positions(@chosen), contenders: @positions(@contenders()) }
}

// If a record has to be matched, and only one contender has it, that rules out the contenders that
// overlap it, and so on. This usually leaves few matches to try without, each in a small knot.
fn Knot.contenders(self) -> List<Size> {
  target = @worth_of(@chosen)
  var alive = BitSet.of(@packing.contenders(target)), counts = List.filled(@packing.row_count(), 0)
  for column in alive.list() {
    for row in @rows_of(column) { counts[row] += 1 }
  }

  full = BitSet.of(@packing.full_rows(target))
  var is_cleared = BitSet.of([match_row]), forced = full.list().filter(row => counts[row] == 1)
  while forced.pop() is some(row) {
    if is_cleared.has(row) { continue }
    only = @packing.users_of(row).first_where(at => alive.has(at)) else panic("a reading fills it")
    for taken in @rows_of(only) {
      if not is_cleared.add(taken) { continue }
      for column in @packing.users_of(taken) {
        if column == only or not alive.remove(column) { continue }
        for other in @rows_of(column) {
          counts[other] -= 1
          if counts[other] == 1 and full.has(other) { forced.push(other) }
        }
      }
    }
  }

  alive.list()
}

// The knot's reading has to be a cheapest one. Between them, these swaps remove each of the `open`
// candidates that a reading which is worth as much does without.
pub fn Knot.equally_cheap(
  edit self,
  tangle: [Candidate],
  take open: List<Size>,
  edit budget: Budget,
) -> List<Swap> {
  // If a chain's matches can all move along, taking them in order could give a swap of each length.
  var rng = random.new(1)
  rng.shuffle(edit open)

  own = Set.of(@positions(@chosen))
  var swaps = List<Swap>(), removed = Set<Size>()
  for at in open {
    if removed.has(at) { continue }
    other = Set.of(@equally_cheap_without(at, edit budget) else continue)
    change = Swap { removed: own.difference(other).keys(), added: other.difference(own).keys() }
    budget.spend((change.removed.size + change.added.size) * steps_to_show_a_match)
    swap = readings.part_with(at, tangle, change)
    removed.extend(swap.removed)
    swaps.push(swap)
  }

  swaps
}

// Returns a reading that lacks a candidate, and is worth as much as the knot's, if there is one.
fn Knot.equally_cheap_without(edit self, candidate: Size, edit budget: Budget) -> List<Size>? {
  column = @members.partition_point(at => at < candidate)
  banned = @ban_all([column], edit budget)
  found = @search(@worth_of(@chosen), :first, edit budget)
  @lift_all(banned, edit budget)
  found.map(columns => @positions(columns))
}

fn Knot.positions(self, columns: [Size]) -> List<Size> { columns.map(at => @members[at]) }

fn Knot.worth_of(self, columns: [Size]) -> Worth {
  var total = Worth {}
  for at in columns { total = total.plus(@packing.columns[at].worth) }
  total
}

fn just_above(worth: Worth) -> Worth { worth.plus(Worth { negated_cost: 1 }) }

type Goal = first | best

// The bans that one side of a fork added, and the other side's, until it has been tried.
data Branch { banned: List<Size>, untried: List<Size>? }

// Returns the first or the best of the readings that are worth at least `least`.
fn Knot.search(edit self, least: Worth, goal: Goal, edit budget: Budget) -> List<Size>? {
  var target = least, found: List<Size>? = none, path = List<Branch>()
  loop {
    @packing.improve(edit budget)
    portions = @packing.portions()
    budget.spend(@packing.row_count() * steps_to_read_a_portion)
    if @packing.reaches(target) {
      if @fork(portions, edit budget) is some((first, second)) {
        path.push(Branch { banned: @ban_all(first, edit budget), untried: second })
        continue
      }

      reading = portions.map(each => each.column)
      (target, found) = (just_above(@worth_of(reading)), reading)
    }

    loop {
      branch = path.pop() else return found
      @lift_all(branch.banned, edit budget)
      if branch.untried is some(columns) and (goal == :best or found is none) {
        path.push(Branch { banned: @ban_all(columns, edit budget), untried: none })
        break
      }
    }
  }
}

// Returns two lists of columns. The packing uses some of each, and no reading does. Returns none if
// no two of the packing's columns share a record.
fn Knot.fork(self, portions: [Portion], edit budget: Budget) -> (List<Size>, List<Size>)? {
  var parts = portions.filter(each => each.numerator < each.denominator)
  parts.sort_with((a, b) => a.numerator * b.denominator > b.numerator * a.denominator)

  var larger_user = Map<Size, Size>()
  for each in parts {
    for shared in @rows_of(each.column) {
      larger = larger_user.get_or_insert(shared, each.column)
      if shared == match_row or larger == each.column { continue }

      (a, b) = (@rows_of(larger), @rows_of(each.column))
      other = (a + b).first_where(row => a.has(row) != b.has(row)) else panic("candidates differ")
      users = @packing.users_of(shared) + @packing.users_of(other)
      budget.spend(users.size * a.size)
      together = users.filter(at => @rows_of(at).has(shared) and @rows_of(at).has(other))
      apart = users.filter(at => @rows_of(at).has(shared) != @rows_of(at).has(other))
      return (apart, together)
    }
  }

  none
}

fn Knot.rows_of(self, column: Size) -> [Size] { @packing.columns[column].rows }

// Returns those that weren't banned already.
fn Knot.ban_all(edit self, columns: [Size], edit budget: Budget) -> List<Size> {
  budget.spend(columns.size * steps_to_keep_a_ban)
  columns.filter(at => @packing.ban(at, edit budget))
}

const steps_to_keep_a_ban = 8

fn Knot.lift_all(edit self, columns: [Size], edit budget: Budget) {
  for at in columns { @packing.lift_ban(at, edit budget) }
}
