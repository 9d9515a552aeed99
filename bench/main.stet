// Times the package on made-up books. Give it a word to run only the cases that have it.
import addup { Options }

import ./books { Books, Entry, Shape }

fn main() {
  run("2,000 customers", books.generate(Shape { settlements: 10_000, customers: 2000 }, 1))
  run("100 busy customers", books.generate(Shape { settlements: 1200, customers: 100 }, 1))
  run("one busier customer", books.generate(Shape { settlements: 20 }, 1))
  run("a year by date", books.generate(Shape { settlements: 730, days: 365 }, 1))
  run("ten years by date", books.generate(Shape { settlements: 3650, days: 3650 }, 1))

  wide = Shape { settlements: 40, highest_bill: 1_000_000_000_000, sizes: [(1, 5)] }
  run("one for five, large amounts", books.generate(wide, 1), Options { max_left: 1 })

  crowded = Shape { settlements: 15, highest_bill: 20_000 }
  run("small amounts with a tolerance", books.generate(crowded, 1), Options { tolerance: 2 })

  small = Shape { settlements: 300, sizes: [(1, 1), (1, 1), (1, 2)] }
  run("no test, three records", books.generate(small, 1), Options { max_records: 3 })
  run("no test, too large", books.generate(Shape { settlements: 8000 }, 1))

  same = Shape { settlements: 200, highest_bill: 1000, sizes: [(1, 1)] }
  run("all the same amount", books.generate(same, 1))
}

fn may_match(payment: Entry, bill: Entry) -> Bool {
  payment.customer == bill.customer and (payment.day - bill.day).abs() <= 3
}

fn run(name: Str, given: Books, options: Options = Options {}) {
  if not Env.args().all(word => name.contains(word)) { return }

  start = Clock.monotonic()
  outcome =
    addup.reconcile(given.payments, given.bills, p => p.cents, b => b.cents, may_match, options)
  time = Clock.monotonic() - start

  real = Set.of(given.settlements)
  found = outcome.matches().count(each => real.has((each.left, each.right)))
  Console.print(
    "{name}: {given.payments.size} payments and {given.bills.size} bills in {time.ms()} ms"
  )
  Console.print(
    "  {outcome.certain.size} certain, {outcome.contested.size} contested, "
      + "{outcome.unconfirmed.size} unconfirmed; {found} of {real.size} real settlements found"
  )
}
