// Runs the built package with many accepted matches, to see that they add little work, and that the
// other records are still reconciled.
import addup { Match, Options, Positions }

import ../bench/books { Shape }

fn main() {
  half_of_the_books()
  all_but_one_of_a_million()
  one_large_match()
}

fn half_of_the_books() {
  given = books.generate(Shape { settlements: 10_000, customers: 2000 }, 1)
  real = given.settlements.map(((left, right)) => Match { left, right })
  outcome = addup.reconcile_accepting(
    given.payments,
    given.bills,
    payment => payment.cents,
    bill => bill.cents,
    (payment, bill) => payment.customer == bill.customer,
    real[..5000].reversed(),
  )

  if outcome.accepted != real[..5000] { panic("the accepted matches should be listed in order") }
  rest = Set.of(real[5000..])
  if not outcome.is_finished() or outcome.certain.count(each => rest.has(each)) < 4995 {
    panic("nearly every other settlement should be certain")
  }
}

// Testing every pair of these would take hours.
fn all_but_one_of_a_million() {
  size = 1_000_000
  amounts = List.filled(size, 100)
  accepted = List.filled_by(size - 1, at => Match { left: [at], right: [at + 1] })
  outcome = addup.reconcile_accepting(amounts, amounts, p => p, b => b, (_, _) => true, accepted)
  if outcome.accepted != accepted or outcome.certain != [Match { left: [size - 1], right: [0] }] {
    panic("the one pair that isn't accepted should be certain")
  }
}

fn one_large_match() {
  size = 1_000_000
  whole = Match { left: [0], right: List.filled_by(size, at => Size(at)) }
  outcome = addup.reconcile_accepting(
    [size, 7],
    List.filled(size, 1),
    payment => payment,
    bill => bill,
    (_, _) => true,
    [Match { ..whole, right: whole.right.reversed() }],
    Options { max_right: size, max_records: size + 1 },
  )

  if outcome.accepted != [whole] or outcome.leftovers != (Positions { left: [1] }) {
    panic("one payment for a million bills should be kept whole")
  }
}
