// Makes up payments and bills, with a known answer, for the benchmark and the tests.
import random

pub data Entry { customer: Int, day: Int, cents: Int }

pub data Books {
  payments: List<Entry> = [],
  bills: List<Entry> = [],
  // The positions of the payments and bills that were made to add up.
  settlements: List<(List<Size>, List<Size>)> = [],
}

pub data Shape {
  settlements: Int,
  customers: Int = 1,
  days: Int = 1,
  highest_bill: Int = 500_000,
  // Each settlement has one of these numbers of payments and bills.
  sizes: List<(Int, Int)> = [(1, 1), (1, 1), (1, 1), (1, 1), (1, 2), (1, 3), (2, 1), (2, 5)],
}

// One settlement in ten is followed by a bill that nobody has paid.
pub fn generate(shape: Shape, seed: Int) -> Books {
  var rng = random.new(seed), books = Books {}
  for number in 0..shape.settlements {
    customer = number % shape.customers
    day = number * shape.days / shape.settlements
    (payment_count, bill_count) = shape.sizes[rng.below(shape.sizes.size)]
    books.settlements.push(
      (
        List.filled_by(payment_count, at => Size(books.payments.size + at)),
        List.filled_by(bill_count, at => Size(books.bills.size + at)),
      )
    )

    var due = 0
    for _ in 0..bill_count {
      cents = rng.between(1000, shape.highest_bill)
      books.bills.push(Entry { customer, day, cents })
      due += cents
    }

    for to_come in reverse 0..payment_count {
      cents = if to_come == 0 { due } else { rng.between(1, due - to_come) }
      books.payments.push(Entry { customer, day, cents })
      due -= cents
    }

    if rng.below(10) == 0 {
      books.bills.push(Entry { customer, day, cents: rng.between(1000, shape.highest_bill) })
    }
  }

  books
}
