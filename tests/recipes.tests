// The costs in README.md's table. Payments are the left list.
import addup { Match, Outcome }
import random

data Payment { day: Int, cents: Int = 100, memo: Text = "" }
data Bill { day: Int, cents: Int = 100, number: Text = "" }

fn paid(payment: Payment, bill: Bill) -> Int {
  if payment.cents.sign() != bill.cents.sign() { return 0 }
  min(payment.cents.abs(), bill.cents.abs())
}

fn by_oldest(payment: Payment, bill: Bill, last_day: Int) -> Int {
  -paid(payment, bill) * (last_day - bill.day)
}

fn by_oldest_and_earliest(payment: Payment, bill: Bill, last_day: Int) -> Int {
  -paid(payment, bill) * (last_day - bill.day) * (last_day - payment.day)
}

fn quotes(payment: Payment, bill: Bill) -> Bool {
  not bill.number.is_empty()
    and payment.memo.words().any(word => word.trim_chars(ascii_set(".,;:()")) == bill.number)
}

fn by_reference(payment: Payment, bill: Bill) -> Int {
  if quotes(payment, bill) { -1 } else { 0 }
}

fn by_reference_and_date(payment: Payment, bill: Bill) -> Int {
  (payment.day - bill.day).abs() - if quotes(payment, bill) { 1_000_000 } else { 0 }
}

// Any pair may match.
fn solve(payments: [Payment], bills: [Bill], cost: pure fn(Payment, Bill) -> Int) -> Outcome {
  addup.reconcile(payments, bills, p => p.cents, b => b.cents, (_, _) => true, cost: cost)
}

fn solve_by_reference(payments: [Payment], bills: [Bill]) -> Outcome {
  if each(false, true) {
    solve(payments, bills, by_reference_and_date)
  } else {
    solve(payments, bills, by_reference)
  }
}

fn solve_by_age(payments: [Payment], bills: [Bill], is_earliest_too: Bool) -> Outcome {
  last_day = 1 + ((payments.map(p => p.day) + bills.map(b => b.day)).max() else 0)
  solve(payments, bills, (payment, bill) => if is_earliest_too {
    by_oldest_and_earliest(payment, bill, last_day)
  } else {
    by_oldest(payment, bill, last_day)
  })
}

// The one payment is matched with these bills, which is contested and preferred.
fn expect_preferred(outcome: Outcome, bills: List<Size>) {
  expect outcome.preferred == [Match { left: [0], right: bills }]
  expect outcome.contested == outcome.preferred
}

test "a payment that quotes INV-12 prefers it to INV-1" {
  bills = [Bill { day: 0, number: "INV-1" }, Bill { day: 90, number: "INV-12" }]
  expect_preferred(solve_by_reference([Payment { day: 40, memo: "paid INV-12" }], bills), [1])
}

test "a bill with no number is never quoted" {
  expect not quotes(Payment { day: 0, memo: each("", "rent : May") }, Bill { day: 0 })
}

// Many of these numbers start or end with others.
test "a payment prefers the bill that it quotes, whatever the other bills' numbers" (seed: u32) {
  var rng = random.new(seed)
  numbers = Set.of(List.filled_by(20, _ => {
    prefix = ["", "INV-", "A/INV-"][rng.below(3)]
    "{prefix}{[1, 2, 11, 12, 21][rng.below(5)]}{["", "", "-1", ".2"][rng.below(4)]}"
  }))

  bills = numbers.keys().map(number => Bill { day: rng.below(365), number })
  quoted = rng.below(bills.size)
  (before, after) =
    [("", ""), ("paid ", " in full"), ("for ", ", thanks"), ("rent (", ").")][rng.below(4)]
  payment = Payment { day: rng.below(365), memo: "{before}{bills[quoted].number}{after}" }
  expect_preferred(solve_by_reference([payment], bills), [quoted])
}

test "a payment prefers the oldest bills, whether they're one or two" {
  (start, is_earliest_too) = (each(0, 20_000), each(false, true))
  payments = [Payment { day: start + 100, cents: 300 }]
  parts_first =
    [(100, 0), (200, 10), (300, 90)].map(((cents, day)) => Bill { day: start + day, cents })
  whole_first =
    [(200, 30), (100, 40), (300, 0)].map(((cents, day)) => Bill { day: start + day, cents })
  expect_preferred(solve_by_age(payments, parts_first, is_earliest_too), [0, 1])
  expect_preferred(solve_by_age(payments, whole_first, is_earliest_too), [2])
}

test "equal payments tie over the oldest bills, unless the earliest is favored too" {
  payments = [Payment { day: 100 }, Payment { day: 110 }]
  bills = [Bill { day: 60 }, Bill { day: 30 }, Bill { day: 0 }]
  tied = solve_by_age(payments, bills, false)
  expect tied.undecided().size == 2 and tied.leftovers.right == [0]
  expect solve_by_age(payments, bills, true).preferred
    == [Match { left: [0], right: [2] }, Match { left: [1], right: [1] }]
}

test "a credit note isn't old money" {
  bills = [Bill { day: 0 }, Bill { day: 40, cents: 250 }, Bill { day: 0, cents: -150 }]
  expect_preferred(solve_by_age([Payment { day: 100 }], bills, each(false, true)), [0])
}

// README.md gives this limit.
test "a match with several of each can be preferred to an older bill" {
  payments = List.filled(2, Payment { day: 100, cents: 150 })
  bills = [Bill { day: 0, cents: 300 }, Bill { day: 20, cents: 100 }, Bill { day: 20, cents: 200 }]
  expect solve_by_age(payments, bills, each(false, true)).preferred
    == [Match { left: [0, 1], right: [1, 2] }]
}

// Cuts a total into parts of its own sign.
fn cut(total: Int, count: Size, edit rng: random.Rng) -> List<Int> {
  var parts = List.filled_by(count - 1, _ => total.sign() * rng.between(1, total.abs() / count))
  parts + [total - parts.sum()]
}

// Either of two sets of bills would do. Each match has one payment or one bill.
test "the oldest money is paid, however it's divided, and wherever days start" (seed: u32) {
  var rng = random.new(seed)
  (total, start) = ([1_000_000, -1_000_000][rng.below(2)], rng.between(-30_000, 30_000))
  (payment_count, most_bills) = if rng.chance(0.3) { (rng.between(2, 4), 1) } else { (1, 4) }
  payments =
    cut(total, payment_count, edit rng).map(cents => Payment { day: start + rng.below(400), cents })
  sets = List.filled_by(2, _ => {
    cut(total, rng.between(1, most_bills), edit rng)
      .map(cents => Bill { day: start + rng.below(365), cents })
  })

  // The mean day of each set's cents, times their number.
  dates = sets.map(set => set.sum(bill => bill.cents.abs() * bill.day))
  if dates[0] == dates[1] { return }
  (older, newer) = if dates[0] < dates[1] { (sets[0], sets[1]) } else { (sets[1], sets[0]) }
  outcome = solve_by_age(payments, newer + older, each(false, true))
  expect outcome.preferred.map(each => each.right)
    == [List.filled_by(older.size, at => Size(newer.size + at))]
}

const readme: [u8] = embed "../README.md"
const this_file: [u8] = embed "recipes.tests"

test "README.md gives just the code that's tested here" {
  lines = readme.utf8_lossy().lines().map(line => Text(line))
  start = lines.find("| To favor | Let a pair cost |") else panic("README.md has the table")
  rows = lines[start + 2..].first_items(5).filter(line => line.starts_with("|"))
  expect rows.size == 4
  for row in rows {
    code = row.split('`').get(1) else panic("each row has code")
    expect this_file.contains("\{\n  {code}\n}")
  }

  for name in ["paid", "quotes"] {
    expect definition(readme, name) == definition(this_file, name)
  }
}

fn definition(source: [u8], name: Str) -> List<u8> {
  rest = source.cut_bytes("\nfn {name}(").1 else panic("{name} is defined")
  copy rest.cut_bytes("\n}").0
}
