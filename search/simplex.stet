// Packs columns into rows so that they're worth the most, where a column may be used in part. A
// column takes room in each of its rows, and each row has a capacity.
//
// This is the simplex method, in exact fractions. Each row has a price. A column that's worth more
// than its rows' prices enters the basis, which holds the columns in use, and pushes another out.
// When there's no such column, the packing is the best. Banning a column only changes its worth,
// so the next search starts from the same packing, and is usually short.
import random

import ./budget { Budget, OutOfSteps }
import ./worth { Worth }

pub data Column { rows: List<Size>, worth: Worth }

// How much of a column a packing uses.
pub data Portion { column: Size, numerator: i128, denominator: i128 }

// `place` is the row's position in each line's inverse. It gets one when a column first uses it.
type Row { capacity: Int, users: List<Size> = [], place: Size? = none, is_due: Bool = false }

pub type Packing {
  // The caller's columns, and then one for each row, which holds its unused room.
  pub readonly columns: List<Column>,
  is_banned: List<Bool>,
  line_of: List<Size?>,
  rows: List<Row>,
  basis: List<Line> = [],
  // The row at each place.
  placed: List<Size> = [],
  // Each row's price, over `scale`.
  prices: List<Worth>,
  scale: i32 = 1,
  // Each column that's worth more than its rows' prices has one of its rows here.
  due: Deque<Size> = Deque(),
  rng: random.Rng,
}

// A banned column counts as this, so no best packing has any of it.
const worthless = Worth { score: -1 }

const steps_to_store_a_column = 200
const steps_to_place_a_row = 12  // For each that has a place already.
const steps_to_scale_a_worth = 4

pub fn Packing.new(capacities: [Int], take columns: List<Column>, edit budget: Budget) -> Packing {
  budget.spend((columns.size + capacities.size) * steps_to_store_a_column)
  for row in 0..capacities.size { columns.push(Column { rows: [row], worth: Worth {} }) }

  var rows = capacities.map(capacity => Row { capacity })
  for at, column in columns {
    for row in column.rows { rows[row].users.push(at) }
  }

  var packing = Packing {
    is_banned: List.filled(columns.size, false),
    line_of: List.filled(columns.size, none),
    columns,
    rows,
    prices: List.filled(capacities.size, Worth {}),
    rng: random.new(1),
  }

  for row in 0..capacities.size { packing.make_due(row) }
  packing
}

// Finds the best packing of the columns that aren't banned.
pub fn Packing.improve(edit self, edit budget: Budget) {
  while @due.pop_front() is some(row) {
    @rows[row].is_due = false
    var best = Worth {}, entering: Size? = none, steps = 0
    for column in @rows[row].users {
      steps += @columns[column].rows.size + if @scale == 1 { 0 } else { steps_to_scale_a_worth }
      if @is_banned[column] { continue }
      gain = @gain_of(column)
      if gain > best { (best, entering) = (gain, column) }
    }

    budget.spend(steps)
    if entering is some(column) {
      @enter(column, best, edit budget)
      @make_due(row)
    }
  }
}

pub fn Packing.row_count(self) -> Size { @rows.size }

// The caller's columns that take room in a row.
pub fn Packing.users_of(self, row: Size) -> [Size] {
  users = @rows[row].users[..]
  users[..users.size - 1]
}

pub fn Packing.portions(self) -> List<Portion> {
  @basis.filter_map(line => {
    if line.amount == 0 or line.column >= @unused_room_of(0) { return none }
    Portion { column: line.column, numerator: line.amount, denominator: line.denominator }
  })
}

// Whether the packing is worth this much. After `improve`, no other is if this one isn't.
pub fn Packing.reaches(self, target: Worth) -> Bool { @surplus(target) >= Worth {} }

// After `improve`, no packing that's worth this much has the whole of any other column.
pub fn Packing.contenders(self, target: Worth) -> List<Size> {
  surplus = @surplus(target)
  var columns = List<Size>()
  for column in 0..@unused_room_of(0) {
    if surplus.plus(@gain_of(column)) >= Worth {} { columns.push(column) }
  }

  columns
}

// After `improve`, every packing of whole columns that's worth this much fills these rows.
pub fn Packing.full_rows(self, target: Worth) -> List<Size> {
  surplus = @surplus(target)
  @placed.filter(row => @prices[row] > surplus)
}

// Returns false if the column was banned already.
pub fn Packing.ban(edit self, column: Size, edit budget: Budget) -> Bool {
  if replace(edit @is_banned[column], true) { return false }
  @revalue(column, worthless.minus(@columns[column].worth), edit budget)
  true
}

pub fn Packing.lift_ban(edit self, column: Size, edit budget: Budget) {
  require @is_banned[column]

  @is_banned[column] = false
  @revalue(column, @columns[column].worth.minus(worthless), edit budget)
  @make_due(@columns[column].rows[0])
}

// A column of the basis is always worth exactly its rows' prices.
fn Packing.revalue(edit self, column: Size, change: Worth, edit budget: Budget) {
  if @line_of[column] is some(at) { @reprice(at, change.times(@scale), edit budget) }
}

fn Packing.unused_room_of(self, row: Size) -> Size { @columns.size - @rows.size + row }

fn Packing.make_due(edit self, row: Size) {
  if not replace(edit @rows[row].is_due, true) { @due.push_back(row) }
}

// The packing's worth less the target, over `scale`.
fn Packing.surplus(self, target: Worth) -> Worth {
  var total = Worth {}
  for row in @placed { total = total.plus(@prices[row].times(@rows[row].capacity)) }
  total.minus(target.times(@scale))
}

// A column's worth less its rows' prices, over `scale`.
fn Packing.gain_of(self, column: Size) -> Worth {
  var gain = @columns[column].worth.times(@scale)
  for row in @columns[column].rows { gain = gain.minus(@prices[row]) }
  gain
}

// Uses more and more of a column, until one that's in the basis runs out and gives up its line.
fn Packing.enter(edit self, column: Size, gain: Worth, edit budget: Budget) {
  places = (copy @columns[column].rows).map(row => @place_of(row, edit budget))
  budget.spend(@basis.size * places.size)

  var falls = List<Fall>(), first: Fall? = none
  for at, line in @basis {
    fall = Fall { line: at, rate: narrowed(places.sum(place => Int(line.inverse[place]))) }
    if fall.rate != 0 { falls.push(fall) }
    if fall.rate > 0 and @ends_sooner(fall, first) { first = fall }
  }

  leaving = first else panic("the rows' capacities limit each column")
  @line_of[@basis[leaving.line].column] = none
  @line_of[column] = leaving.line

  var entered = Line { ..@basis[leaving.line], column, denominator: leaving.rate }
  entered.reduce(entered.inverse.map(entry => Int(entry)), leaving.rate, edit budget)
  nonzero = entered.nonzero_places()
  for fall in falls {
    if fall != leaving {
      @basis[fall.line].subtract(entered, nonzero, fall.rate, edit budget)
    }
  }

  @basis[leaving.line] = entered
  @reprice(leaving.line, gain, edit budget)
}

// How fast a line's amount falls as an entering column's rises, over the line's denominator.
data Fall { line: Size, rate: i32 }

fn Packing.ends_sooner(self, fall: Fall, than: Fall?) -> Bool {
  other = than else return true
  (a, b) = (@basis[fall.line], @basis[other.line])
  (a.amount * other.rate, a.nudge * other.rate) < (b.amount * fall.rate, b.nudge * fall.rate)
}

// A row starts with all of its room unused.
fn Packing.place_of(edit self, row: Size, edit budget: Budget) -> Size {
  if @rows[row].place is some(place) { return place }
  (place, capacity) = (@placed.size, @rows[row].capacity)
  budget.spend(place * steps_to_place_a_row)
  for edit line in @basis { line.inverse.push(0) }

  @basis.push(Line {
    column: @unused_room_of(row),
    amount: capacity,
    nudge: i128(capacity) * @rng.between(1 << 19, 1 << 20),
    inverse: List.filled(place, i32(0)) + [1],
  })

  @line_of[@unused_room_of(row)] = place
  @placed.push(row)
  @rows[row].place = place
  place
}

// Moves the prices so that those of one line's column add up to `change` more, over `scale`, and
// those of the basis's other columns add up to the same as before.
fn Packing.reprice(edit self, at: Size, change: Worth, edit budget: Budget) {
  (nonzero, denominator) = (@basis[at].nonzero_places(), @basis[at].denominator)
  budget.spend(@placed.size + nonzero.size * steps_to_scale_a_worth)
  if denominator != 1 {
    for row in @placed { @prices[row] = @prices[row].times(denominator) }
  }

  is_rise = change > Worth {}
  for place in nonzero {
    (row, entry) = (@placed[place], @basis[at].inverse[place])
    @prices[row] = @prices[row].plus(change.times(entry)).checked()
    if (entry < 0) == is_rise { @make_due(row) }
  }

  scale = Int(@scale) * denominator
  if scale == 1 { return }
  budget.spend(@placed.size * 2 * steps_to_scale_a_worth)
  var divisor = scale
  for row in @placed {
    for part in @prices[row].parts() {
      if divisor != 1 { divisor = divisor.gcd(Int(part % divisor)) }
    }
  }

  @scale = narrowed(scale / divisor)
  if divisor == 1 { return }
  for row in @placed { @prices[row] = @prices[row].map(part => part / divisor) }
}

// A column of the basis, with its row of the basis's inverse. The other numbers are all over the
// denominator. `nudge` is what `amount` gains if each capacity is raised by a tiny random amount.
// It breaks the ties that could otherwise keep the search going in circles.
type Line { column: Size, amount: i128, nudge: i128, inverse: List<i32>, denominator: i32 = 1 }

fn Line.nonzero_places(self) -> List<Size> {
  var places = List<Size>()
  for place, entry in @inverse {
    if entry != 0 { places.push(place) }
  }

  places
}

// Takes away `rate` times another line. The rate is over this line's denominator.
fn Line.subtract(edit self, other: Line, nonzero: [Size], rate: i32, edit budget: Budget) {
  factor = Int(other.denominator)
  @amount = @amount * factor - other.amount * rate
  @nudge = @nudge * factor - other.nudge * rate
  if factor == 1 and @denominator == 1 {
    budget.spend(nonzero.size.ceil_div(4))
    for place in nonzero {
      @inverse[place] = narrowed(@inverse[place] - Int(other.inverse[place]) * rate)
    }
  } else {
    var inverse = @inverse.map(entry => entry * factor)
    for place in nonzero { inverse[place] -= Int(other.inverse[place]) * rate }
    @reduce(inverse, @denominator * factor, edit budget)
  }
}

// Stores a new inverse in its lowest terms. The amount and the nudge are sums of its entries'
// multiples, so they divide exactly too.
fn Line.reduce(edit self, inverse: [Int], denominator: Int, edit budget: Budget) {
  budget.spend(inverse.size)
  var divisor = denominator
  for entry in inverse {
    if entry != 0 and divisor != 1 { divisor = divisor.gcd(entry) }
  }

  @amount /= divisor
  @nudge /= divisor
  @inverse = inverse.map(entry => narrowed(if divisor == 1 { entry } else { entry / divisor }))
  @denominator = narrowed(denominator / divisor)
}

// Like Worth.checked, this ends the search if a fraction grows too large.
fn narrowed(number: Int) -> i32 { i32.of(number) else fail OutOfSteps {} }
