// The examples of choosing by cost. Payments are the left list.
import addup { Match, Options, Outcome, Positions, Rival }

data Entry { day: Int, cents: Int = 100, tenant: Int = 0 }

fn on_days(days: [Int]) -> List<Entry> { days.map(day => Entry { day }) }

fn by_days(payment: Entry, bill: Entry) -> Int { (payment.day - bill.day).abs() }

// Any pair may match.
fn solve(
  payments: [Entry],
  bills: [Entry],
  cost: pure fn(Entry, Entry) -> Int,
  options: Options = Options {},
) -> Outcome {
  addup.reconcile(payments, bills, p => p.cents, b => b.cents, (_, _) => true, options, cost)
}

fn extra_costs(outcome: Outcome) -> List<i128> {
  outcome.rivals.map(rival => rival.extra_cost).sorted()
}

test "a rival says how much more it costs" {
  outcome = solve(on_days([32]), on_days([30, 60]), by_days)
  expect extra_costs(outcome) == [if outcome.contested[0].right == [0] { 26 } else { -26 }]
}

test "with no cost, each rival costs 0 more" {
  outcome =
    addup.reconcile(on_days([32]), on_days([0, 30, 60]), p => p.cents, b => b.cents, (_, _) => true)
  expect outcome.contested.size == 1 and extra_costs(outcome) == [0, 0]
}
