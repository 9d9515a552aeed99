// Runs the built package at a real size, both where the search finishes and where it can't.
import addup { Options, Outcome }

import ../bench/books { Books, Shape }

fn reconcile(given: Books, options: Options) -> Outcome {
  addup.reconcile(
    given.payments,
    given.bills,
    payment => payment.cents,
    bill => bill.cents,
    (payment, bill) => payment.customer == bill.customer and (payment.day - bill.day).abs() <= 3,
    options,
  )
}

fn main() {
  customers = books.generate(Shape { settlements: 10_000, customers: 2000 }, 1)
  by_customer = reconcile(customers, Options {})
  real = Set.of(customers.settlements)
  if not by_customer.is_finished() { panic("small customers should finish") }
  if by_customer.certain.count(each => real.has((each.left, each.right))) < 9990 {
    panic("nearly every settlement should be certain")
  }

  year = books.generate(Shape { settlements: 730, days: 365 }, 1)
  if reconcile(year, Options {}).certain.map(each => (each.left, each.right)) != year.settlements {
    panic("a year of records that are linked by date should be matched as they were made")
  }

  crowd = books.generate(Shape { settlements: 1000 }, 1)
  cut_short = reconcile(crowd, Options {})
  if cut_short.is_finished() or not cut_short.certain.is_empty() {
    panic("thousands of records that may all match can't be searched in full")
  }

  if cut_short.unconfirmed.size < crowd.settlements.count(((l, r)) => l.size + r.size == 2) {
    panic("a search that's cut short should still find the pairs")
  }
}
