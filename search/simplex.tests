fn saving(rows: [Size], amount: i128) -> Column {
  Column { rows, worth: Worth { negated_cost: amount } }
}

fn best_packing(capacities: [Int], columns: [Column]) -> Packing {
  var budget = Budget.new(1_000_000)
  var packing = Packing.new(capacities, columns, edit budget)
  packing.improve(edit budget)
  packing
}

fn amounts(packing: Packing) -> List<(Size, i128, i128)> {
  packing.portions().map(each => (each.column, each.numerator, each.denominator)).sorted()
}

test "two columns beat a third that's worth more than either, and less than both" {
  packing = best_packing([1, 1], [saving([0, 1], 5), saving([0], 3), saving([1], 3)])
  expect amounts(packing) == [(1, 1, 1), (2, 1, 1)]
  expect packing.contenders(Worth { negated_cost: 5 }) == [0, 1, 2]
}

test "a column that would lose too much isn't a contender" {
  packing = best_packing([1], [saving([0], 5), saving([0], 3), saving([0], 4)])
  expect packing.contenders(Worth { negated_cost: 4 }) == [0, 2]
}

test "three columns that each overlap the others are each used by half" {
  packing = best_packing([1, 1, 1], [saving([0, 1], 2), saving([1, 2], 2), saving([0, 2], 2)])
  expect amounts(packing) == [(0, 1, 2), (1, 1, 2), (2, 1, 2)]
  expect packing.reaches(Worth { negated_cost: 3 })
  expect not packing.reaches(Worth { negated_cost: 4 })
}

test "a fraction that grows too large ends the search" {
  expect Worth { negated_cost: i128(1) << 100 }.times(each(1 << 10, 1 << 40)) fails OutOfSteps {}
  expect narrowed(1 << 31) fails OutOfSteps {}
}

// A packing is the best if it fits, no price is negative, no column is worth more than its rows'
// prices, and the prices of all the room add up to its worth.
fn expect_best(packing: Packing, capacities: [Int], columns: [Column], banned: Set<Size>) {
  portions = packing.portions()
  var common = 1
  for each in portions {
    common *= Int(each.denominator) / common.gcd(Int(each.denominator))
  }

  var used = List.filled(capacities.size, 0), total = Worth {}
  for each in portions {
    amount = Int(each.numerator * common / each.denominator)
    expect amount > 0 and not banned.has(each.column)
    for row in columns[each.column].rows { used[row] += amount }
    total = total.plus(columns[each.column].worth.times(amount))
  }

  var all_room = Worth {}
  for row, capacity in capacities {
    expect used[row] <= capacity * common and packing.prices[row] >= Worth {}
    all_room = all_room.plus(packing.prices[row].times(capacity))
  }

  expect all_room.times(common) == total.times(packing.scale)
  for at, column in columns {
    var price = Worth {}
    for row in column.rows { price = price.plus(packing.prices[row]) }
    expect banned.has(at) or column.worth.times(packing.scale) <= price
  }
}

test "the prices show that a packing is the best, as bans come and go" (seed: u32) {
  var rng = random.new(seed), budget = Budget.new(10_000_000)
  capacities = List.filled_by(rng.between(1, 12), _ => [1, 1, 1, 3][rng.below(4)])
  columns = List.filled_by(rng.between(1, 40), _ => Column {
    rows: Set.of(List.filled_by(4, _ => Size(rng.below(capacities.size)))).keys(),
    worth: Worth { score: rng.below(2), matches: 1, negated_cost: rng.between(-9, 9) },
  })

  var packing = Packing.new(capacities, columns, edit budget), banned = Set<Size>()
  for _ in 0..10 {
    packing.improve(edit budget)
    expect_best(packing, capacities, columns, banned)
    for _ in 0..5 {
      column = Size(rng.below(columns.size))
      is_new = packing.ban(column, edit budget)
      expect is_new == banned.add(column)
      if not is_new {
        packing.lift_ban(column, edit budget)
        _ = banned.swap_remove(column)
      }
    }
  }
}
