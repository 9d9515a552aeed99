import random

fn subsets(values: [i128], slots: [Slot], window: Window, steps: Int) -> List<List<Size>> {
  var found = List<List<Size>>(), budget = Budget.new(steps)
  _ = each_subset(values, slots, window, edit budget, (subset, edit _budget) => {
    found.push(copy subset)
    :go_on
  })

  found.sorted()
}

fn anywhere(count: Size, among: Size) -> List<Slot> {
  List.filled(count, Slot { first: 0, last: among - 1 })
}

// Tries every subset.
fn plain_subsets(values: [i128], slots: [Slot], window: Window) -> List<List<Size>> {
  var all: List<List<Size>> = [[]]
  for position in 0..values.size { all += all.map(subset => subset + [position]) }
  all.retain(subset => subset.size == slots.size)
  for i, slot in slots { all.retain(subset => slot.first <= subset[i] <= slot.last) }
  all.filter(subset => window.low <= subset.sum(at => values[at]) <= window.high).sorted()
}

test "it finds each subset that trying them all does, once" (seed: u32) {
  var rng = random.new(seed)
  for _ in 0..10 {
    values = List.filled_by(rng.between(3, 9), _ => i128(rng.between(-9, 9)))
    slots = List.filled_by(rng.below(7), _ => {
      Slot { first: rng.below(3), last: values.size - 1 - rng.below(3) }
    })

    low = rng.between(-9, 9)
    window = Window { low, high: low + rng.below(9) }
    expect subsets(values, slots, window, 1_000_000) == plain_subsets(values, slots, window)
  }
}

test "sums beyond an Int don't wrap around" {
  large = i128(Int.max_value())
  values: List<i128> = [large, large, 2, -1]
  expect subsets(values, anywhere(3, 4), Window { low: 0, high: 0 }, 1000).is_empty()
  expect subsets(values, anywhere(2, 4), Window { low: -large, high: large }, 1000)
    == [[0, 3], [1, 3], [2, 3]]
}

test "six of 40 values take far fewer steps than their 3.8 million subsets" {
  values = List.filled_by(40, i => i128(1) << i)
  wanted = [1, 5, 17, 18, 30, 39].sum(i => values[i])
  window = Window { low: wanted, high: wanted }
  var budget = Budget.new(1_000_000)
  _ = each_subset(values, anywhere(6, 40), window, edit budget, (_, edit _budget) => :go_on)
  expect budget.spend(850_000) succeeds
  expect subsets(values, anywhere(6, 40), window, 1_000_000) == [[1, 5, 17, 18, 30, 39]]
  expect subsets(values, anywhere(6, 40), window, 1000) fails OutOfSteps {}
}

test "a table of tails has to fit the budget in bytes" {
  values = List.filled_by(40, i => i128(1) << i)
  expect subsets(values, anywhere(6, 40), Window { low: 0, high: 0 }, 150_000) fails OutOfSteps {}
}

test "a visitor can stop the search" {
  var visits = 0, budget = Budget.new(1000)
  window = Window { low: 2, high: 2 }
  next = each_subset([1, 1, 1], anywhere(2, 3), window, edit budget, (_, edit _budget) => {
    visits += 1
    :stop
  })

  expect next == :stop and visits == 1
}
