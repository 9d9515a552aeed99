import addup { Options }

data Entry { customer: Text, cents: Int }

fn main() {
  payments = [Entry { customer: "Ash", cents: 999 }, Entry { customer: "Birch", cents: 500 }]
  bills = [
    Entry { customer: "Ash", cents: 600 },
    Entry { customer: "Ash", cents: 400 },
    Entry { customer: "Birch", cents: 500 },
    Entry { customer: "Birch", cents: 500 },
  ]

  outcome = addup.reconcile(
    payments,
    bills,
    payment => payment.cents,
    bill => bill.cents,
    (payment, bill) => payment.customer == bill.customer,
    Options { tolerance: 1 },
  )

  for each in outcome.certain {
    Console.print("Payments {each.left} settle bills {each.right}")
  }

  for each in outcome.contested { Console.print("Ask whether {each.left} settle {each.right}") }
  for each in outcome.rivals.flat_map(rival => rival.matches) {
    Console.print("Or else {each.left} settle {each.right}")
  }

  for each in outcome.unconfirmed { Console.print("Check that {each.left} settle {each.right}") }
  Console.print("Payments {outcome.leftovers.left} and bills {outcome.leftovers.right} are left")
  if not outcome.is_finished() { Console.print("The search was cut short") }
}
