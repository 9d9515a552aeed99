// The costs in README.md's table. Payments are the left list.
import addup { Match, Outcome }
import random

data Payment { day: Int, cents: Int = 100, memo: Text = "" }
data Bill { day: Int, cents: Int = 100, number: Text = "" }

fn quotes(payment: Payment, bill: Bill) -> Bool {
  not bill.number.is_empty()
    and payment.memo.words().any(word => word.trim_chars(ascii_set(".,;:()")) == bill.number)
}

fn by_reference(payment: Payment, bill: Bill) -> Int {
  if quotes(payment, bill) { -1 } else { 0 }
}

fn by_reference_and_date(payment: Payment, bill: Bill) -> Int {
  (payment.day - bill.day).abs() - if quotes(payment, bill) { 1_000_000 } else { 0 }
}

// Any pair may match.
fn solve(payments: [Payment], bills: [Bill], cost: pure fn(Payment, Bill) -> Int) -> Outcome {
  addup.reconcile(payments, bills, p => p.cents, b => b.cents, (_, _) => true, cost: cost)
}

fn solve_by_reference(payments: [Payment], bills: [Bill]) -> Outcome {
  if each(false, true) {
    solve(payments, bills, by_reference_and_date)
  } else {
    solve(payments, bills, by_reference)
  }
}

// The one payment is matched with these bills, which is contested and preferred.
fn expect_preferred(outcome: Outcome, bills: List<Size>) {
  expect outcome.preferred == [Match { left: [0], right: bills }]
  expect outcome.contested == outcome.preferred
}

test "a payment that quotes INV-12 prefers it to INV-1" {
  bills = [Bill { day: 0, number: "INV-1" }, Bill { day: 90, number: "INV-12" }]
  expect_preferred(solve_by_reference([Payment { day: 40, memo: "paid INV-12" }], bills), [1])
}

test "a bill with no number is never quoted" {
  expect not quotes(Payment { day: 0, memo: each("", "rent : May") }, Bill { day: 0 })
}

// Many of these numbers start or end with others.
test "a payment prefers the bill that it quotes, whatever the other bills' numbers" (seed: u32) {
  var rng = random.new(seed)
  numbers = Set.of(List.filled_by(20, _ => {
    prefix = ["", "INV-", "A/INV-"][rng.below(3)]
    "{prefix}{[1, 2, 11, 12, 21][rng.below(5)]}{["", "", "-1", ".2"][rng.below(4)]}"
  }))

  bills = numbers.keys().map(number => Bill { day: rng.below(365), number })
  quoted = rng.below(bills.size)
  (before, after) =
    [("", ""), ("paid ", " in full"), ("for ", ", thanks"), ("rent (", ").")][rng.below(4)]
  payment = Payment { day: rng.below(365), memo: "{before}{bills[quoted].number}{after}" }
  expect_preferred(solve_by_reference([payment], bills), [quoted])
}
