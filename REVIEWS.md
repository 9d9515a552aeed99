# Reviews

## 2027-01-08, of 1b6b788
I called the built package from a program of my own, and tried:
- 953,000 random cases of up to 8 by 9 records, against a separate model that finds every best reading. They had ties, zeros, negative and extreme amounts, tests, tolerances, costs, accepted matches and small limits on steps. None disagreed.
- 3,000 made-up books of up to 2,600 by 7,300 records, linked by date. I ran the quick ones that finished again shuffled, negated and scaled, and again with half of their certain matches accepted. Wherever both runs finished, they agreed on what's certain and preferred. None panicked.
- Several accounts in one call, in two orders; equal amounts with date windows; refusals; empty lists; and README.md's three examples, which print what it says.

I found no wrong match, and no lost record. In both bugs, the outcome does say that it's unfinished.

### Bug 1: other accounts' records can stop an account from finishing
Input: eight accounts, each with 5,000 bills over a year, and each bill paid exactly on its own day.
```stet
data Entry { account: Int, day: Int, cents: Int }

fn solve(entries: [Entry]) -> Outcome {
  addup.reconcile(
    entries,
    entries,
    p => p.cents,
    b => b.cents,
    (p, b) => p.account == b.account and (p.day - b.day).abs() <= 60,
    Options { max_records: 3 },
  )
}

fn books() -> List<Entry> {
  var entries = List<Entry>()
  for account in 0..8 {
    var x = account + 1
    for i in 0..5000 {
      x = x * 48_271 % 2_147_483_647
      entries.push(Entry { account, day: i * 365 / 5000, cents: 10_000 + x % 10_000_000 })
    }
  }

  entries
}
```
| What `solve` is given | Certain | Contested | Rivals | Unconfirmed |
|-|-|-|-|-|
| Each account alone, added up | 39,998 | 2 | 1 | 0 |
| `books()`, which is in order of account | 39,998 | 2 | 1 | 0 |
| `books().sorted_by(e => e.day)` | **0** | 0 | **0** | **40,000** |

The right answer for the last row is that of the other two. The sort is stable, so each account has the same records in the same order, and the test keeps the accounts apart. NOTES.md's rule 10 says that one customer's rivals don't depend on another's records, but account 5 loses its rival. It also says that each search has its own steps, so that one customer can't spoil another. Date order is how such books usually come. Ten accounts of 4,000, or twenty of 3,000, do the same with a window of 90 days.

### Bug 2: 25 equal payments and bills don't finish if they're tested by date
Input: a daily fee of 100, billed and paid on each of days 0 to 24, with the default options.
```stet
days = List.filled_by(25, at => at)
outcome = addup.reconcile(
  days,
  days,
  _ => 100,
  _ => 100,
  (p, b) => (p - b).abs() <= 14,
  cost: (p, b) => (p - b).abs(),
)
```
The right answer is finished, with each payment matched to its own day's bill, contested and preferred. Every match is one to one, any two neighbors can swap, and only that reading costs 0. With `(_, _) => true` as its test, the call gives that answer in 1 ms.

It gave 25 unconfirmed matches, none preferred, and no rivals. It's unfinished with no cost too, and with `max_records: 2`. With no cost and 40 times the default steps, it finishes in 42 s and 4.3 GB. Thirty days are still unfinished at 100 times, after 94 s and 9 GB. A year with a window of 7 days doesn't finish by default either.

README.md says that ordinary searches finish, and to tighten the test if one doesn't. The comment on `reconcile` says that the stricter the test is, the sooner the search finishes. Here a user who follows that advice goes from a full answer to none.

### Known gaps, for the owner to decide
- **Keeping a note that's paid short can make a wrong match certain.** With payments of 9,500 and 2,000, and bills of 10,000 and 2,400, accepting 9,500 for 10,000 is refused. The only way to keep it is a tolerance of 500, and then 2,000 for 2,400 is certain. Cutting the pair out by hand leaves those two over. This is NOTES.md's open question.
- **A voided bill can be in a certain match, and can't be set aside by itself.** A payment of 40, with bills of 140, -140 and 180, gives 40 = 180 - 140 as certain, and leaves the voided 140 as owed. Accepting the bill with its credit note is refused as `:empty_side`.
- **A year of weekly bills that are paid monthly doesn't finish.** With 52 bills of 100, 12 payments of 400 or 500, and no test within a customer, every match is unconfirmed.
- **Near the limit on steps, order decides whether a search finishes.** Fewer than 1 in 100 of the finished books were unfinished once shuffled, negated and scaled. One, of 25 by 27 records, was unfinished once half of its certain matches were accepted.
- **Time adds up over a call.** The slowest book took 70 s, for 2,531 payments and 7,315 bills of repeated amounts, with a cost.
