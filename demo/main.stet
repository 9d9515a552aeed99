// A program that uses the package. It matches a month's payments with its bills.
import addup { Match, Options, Outcome }

data Payment { reference: Text, customer: Text, cents: Int }
data Bill { number: Text, customer: Text, cents: Int }

const payments: List<Payment> = [
  Payment { reference: "P1", customer: "Ash", cents: 61_250 },
  Payment { reference: "P2", customer: "Birch", cents: 50_000 },
  Payment { reference: "P3", customer: "Birch", cents: 43_168 },
  Payment { reference: "P4", customer: "Cedar", cents: 10_000 },
  Payment { reference: "P5", customer: "Ash", cents: 999 },
]

const bills: List<Bill> = [
  Bill { number: "B1", customer: "Ash", cents: 20_000 },
  Bill { number: "B2", customer: "Ash", cents: 45_250 },
  Bill { number: "B3", customer: "Ash", cents: -4000 },  // A credit note.
  Bill { number: "B4", customer: "Birch", cents: 12_010 },
  Bill { number: "B5", customer: "Birch", cents: 8475 },
  Bill { number: "B6", customer: "Birch", cents: 31_990 },
  Bill { number: "B7", customer: "Birch", cents: 17_345 },
  Bill { number: "B8", customer: "Birch", cents: 23_350 },
  Bill { number: "B9", customer: "Cedar", cents: 10_000 },
  Bill { number: "B10", customer: "Cedar", cents: 6000 },
  Bill { number: "B11", customer: "Cedar", cents: 4000 },
]

fn main() {
  outcome = addup.reconcile(
    payments,
    bills,
    payment => payment.cents,
    bill => bill.cents,
    (payment, bill) => payment.customer == bill.customer,
    Options { tolerance: 2 },
  )

  report(outcome)
}

fn report(outcome: Outcome) {
  // Only these are safe to book without asking anyone.
  for each in outcome.certain { Console.print("Certain: {describe(each)}") }

  for each in outcome.contested {
    Console.print("Contested: {describe(each)}")
    for rival in outcome.rivals.filter(rival => rival.instead_of.has(each)) {
      Console.print("  or just as well: {rival.matches.map(describe).join(" and ")}")
    }
  }

  for each in outcome.unconfirmed { Console.print("Unconfirmed: {describe(each)}") }

  leftovers = references(outcome.leftovers.left) + numbers(outcome.leftovers.right)
  Console.print("Left over: {leftovers.join(", ")}")
  if not outcome.is_finished() {
    Console.print("The search was cut short, and may have missed some.")
  }
}

fn describe(each: Match) -> Text {
  sum = "{references(each.left).join(" + ")} = {numbers(each.right).join(" + ")}"
  if each.difference == 0 { return sum }
  cents = each.difference.abs().with_noun("cent", "cents")
  "{sum}, {cents} {if each.difference > 0 { "over" } else { "short" }}"
}

fn references(positions: [Size]) -> List<Text> { positions.map(at => payments[at].reference) }
fn numbers(positions: [Size]) -> List<Text> { positions.map(at => bills[at].number) }
