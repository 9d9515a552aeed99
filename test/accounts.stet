// Runs the built package on eight busy accounts, to see that they finish however they're listed.
import addup { Match, Options }

data Entry { account: Int, day: Int, cents: Int }

const bills_each = 5000

fn main() {
  by_account = List.filled_by(8 * bills_each, at => {
    number = at % bills_each
    Entry { account: at / bills_each, day: number / 14, cents: 1_000_000 + number }
  })

  run("by account", by_account)
  run("by day", by_account.sorted_by(entry => entry.day))
}

// Each bill is paid exactly, on its day.
fn run(order: Str, entries: [Entry]) {
  outcome = addup.reconcile(
    entries,
    entries,
    payment => payment.cents,
    bill => bill.cents,
    (payment, bill) => payment.account == bill.account and (payment.day - bill.day).abs() <= 60,
    Options { max_records: 3 },
  )

  if outcome.certain != List.filled_by(entries.size, at => Match { left: [at], right: [at] }) {
    panic("listed {order}, {outcome.certain.size} of {entries.size} matches are certain")
  }
}
