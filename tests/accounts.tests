// The examples of several accounts in one call. Payments are the left list.
import addup { Match, Options, Outcome, Positions }

data Entry { account: Int, day: Int }

const days = 365

// Each account has a bill on each day, which is paid exactly. They're in order of day, and then of
// account.
fn solve(accounts: Size, max_steps: Size) -> Outcome {
  entries =
    List.filled_by(days * accounts, at => Entry { account: at % accounts, day: at / accounts })
  addup.reconcile(
    entries,
    entries,
    payment => 1_000_000 + payment.day,
    bill => 1_000_000 + bill.day,
    (payment, bill) => payment.account == bill.account and (payment.day - bill.day).abs() <= 60,
    Options { max_records: 3, max_steps },
  )
}

// Each payment is with its own bill, and they're all certain or all unconfirmed.
fn paid_in_full(count: Size, is_finished: Bool) -> Outcome {
  all = List.filled_by(count, at => Size(at))
  pairs = all.map(at => Match { left: [at], right: [at] })
  if is_finished { return Outcome { certain: pairs } }
  Outcome { unconfirmed: pairs, unfinished: Positions { left: all, right: all } }
}

test "twenty accounts that are listed by day are all certain" {
  set_time_limit(120s)
  expect solve(20, Options {}.max_steps) == paid_in_full(20 * days, true)
}

test "with few steps, each of twenty accounts gets just what it gets alone" {
  set_time_limit(120s)
  max_steps = each(300_000, 1_000_000, 2_000_000)
  alone = solve(1, max_steps)
  expect alone == paid_in_full(days, alone.is_finished())
  expect solve(20, max_steps) == paid_in_full(20 * days, alone.is_finished())
}
