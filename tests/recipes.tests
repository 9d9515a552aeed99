// The costs in README.md's table. Payments are the left list.
import addup { Match, Outcome }

data Payment { day: Int, cents: Int = 100, memo: Text = "" }
data Bill { day: Int, cents: Int = 100, number: Text = "" }

fn by_reference(payment: Payment, bill: Bill) -> Int {
  if payment.memo.contains(bill.number) { -1 } else { 0 }
}

fn by_reference_and_date(payment: Payment, bill: Bill) -> Int {
  (payment.day - bill.day).abs() - if payment.memo.contains(bill.number) { 1_000_000 } else { 0 }
}

// Any pair may match.
fn solve(payments: [Payment], bills: [Bill], cost: pure fn(Payment, Bill) -> Int) -> Outcome {
  addup.reconcile(payments, bills, p => p.cents, b => b.cents, (_, _) => true, cost: cost)
}

fn solve_by_reference(payments: [Payment], bills: [Bill]) -> Outcome {
  if each(false, true) {
    solve(payments, bills, by_reference_and_date)
  } else {
    solve(payments, bills, by_reference)
  }
}

// The one payment is matched with these bills, which is contested and preferred.
fn expect_preferred(outcome: Outcome, bills: List<Size>) {
  expect outcome.preferred == [Match { left: [0], right: bills }]
  expect outcome.contested == outcome.preferred
}

test "a payment that quotes INV-12 prefers it to INV-1" {
  bills = [Bill { day: 0, number: "INV-1" }, Bill { day: 90, number: "INV-12" }]
  expect_preferred(solve_by_reference([Payment { day: 40, memo: "paid INV-12" }], bills), [1])
}
