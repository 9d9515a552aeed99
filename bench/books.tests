import addup

test "each made-up settlement adds up" (seed: u8) {
  given = generate(Shape { settlements: 20 }, seed)
  for (payments, bills) in given.settlements {
    expect payments.sum(at => given.payments[at].cents) == bills.sum(at => given.bills[at].cents)
  }
}

test "with amounts too large to agree by chance, every settlement is found and certain" {
  shape = Shape { settlements: 200, customers: 4, days: 100, highest_bill: 1_000_000_000_000 }
  given = generate(shape, 1)
  outcome = addup.reconcile(
    given.payments,
    given.bills,
    payment => payment.cents,
    bill => bill.cents,
    (payment, bill) => payment.customer == bill.customer and (payment.day - bill.day).abs() <= 3,
  )

  expect outcome.certain.map(each => (each.left, each.right)) == given.settlements
}
