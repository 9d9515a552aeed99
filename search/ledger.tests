test "the right list's amounts are negated, even the smallest Int" {
  ledger = Ledger.new([5], [7, Int.min_value()], Options {}, _ => [0, 1])
  expect ledger.amounts == [5, -7, i128(Int.max_value()) + 1]
}

test "records are only linked if every pair across the lists is" {
  ledger = Ledger.new([1, 1], [1, 1], Options {}, l => if l == 0 { [0, 1] } else { [0] })
  expect ledger.are_linked([0, 2, 3]) and ledger.are_linked([2, 1, 0])
  expect not ledger.are_linked([0, 1, 2, 3])
}

test "twins have the same links as well as the same amount" {
  ledger = Ledger.new([5, 5, 5, 6], [5, 5], Options {}, l => if l == 1 { [0] } else { [0, 1] })
  expect ledger.kinds == [0, 1, 0, 3, 4, 5]
}
