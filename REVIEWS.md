# Reviews

## 2027-01-08, of 1b6b788
I called the built package from a program of my own, and tried:
- 953,000 random cases of up to 8 by 9 records, against a separate model that finds every best reading. They had ties, zeros, negative and extreme amounts, tests, tolerances, costs, accepted matches and small limits on steps. None disagreed.
- 3,000 made-up books of up to 2,600 by 7,300 records, linked by date. I ran the quick ones that finished again shuffled, negated and scaled, and again with half of their certain matches accepted. Wherever both runs finished, they agreed on what's certain and preferred. None panicked.
- Several accounts in one call, in two orders; equal amounts with date windows; refusals; empty lists; and README.md's three examples, which print what it says.

I found no wrong match, and no lost record. In both bugs, the outcome does say that it's unfinished.

### Bug 1: other accounts' records can stop an account from finishing
Input: eight accounts, each with 5,000 bills over a year, and each bill paid exactly on its own day.
```stet
data Entry { account: Int, day: Int, cents: Int }

fn solve(entries: [Entry]) -> Outcome {
  addup.reconcile(
    entries,
    entries,
    p => p.cents,
    b => b.cents,
    (p, b) => p.account == b.account and (p.day - b.day).abs() <= 60,
    Options { max_records: 3 },
  )
}

fn books() -> List<Entry> {
  var entries = List<Entry>()
  for account in 0..8 {
    var x = account + 1
    for i in 0..5000 {
      x = x * 48_271 % 2_147_483_647
      entries.push(Entry { account, day: i * 365 / 5000, cents: 10_000 + x % 10_000_000 })
    }
  }

  entries
}
```
| What `solve` is given | Certain | Contested | Rivals | Unconfirmed |
|-|-|-|-|-|
| Each account alone, added up | 39,998 | 2 | 1 | 0 |
| `books()`, which is in order of account | 39,998 | 2 | 1 | 0 |
| `books().sorted_by(e => e.day)` | **0** | 0 | **0** | **40,000** |

The right answer for the last row is that of the other two. The sort is stable, so each account has the same records in the same order, and the test keeps the accounts apart. NOTES.md's rule 10 says that one customer's rivals don't depend on another's records, but account 5 loses its rival. It also says that each search has its own steps, so that one customer can't spoil another. Date order is how such books usually come. Ten accounts of 4,000, or twenty of 3,000, do the same with a window of 90 days.

### Bug 2: 25 equal payments and bills don't finish if they're tested by date
Input: a daily fee of 100, billed and paid on each of days 0 to 24, with the default options.
```stet
days = List.filled_by(25, at => at)
outcome = addup.reconcile(
  days,
  days,
  _ => 100,
  _ => 100,
  (p, b) => (p - b).abs() <= 14,
  cost: (p, b) => (p - b).abs(),
)
```
The right answer is finished, with each payment matched to its own day's bill, contested and preferred. Every match is one to one, any two neighbors can swap, and only that reading costs 0. With `(_, _) => true` as its test, the call gives that answer in 1 ms.

It gave 25 unconfirmed matches, none preferred, and no rivals. It's unfinished with no cost too, and with `max_records: 2`. With no cost and 40 times the default steps, it finishes in 42 s and 4.3 GB. Thirty days are still unfinished at 100 times, after 94 s and 9 GB. A year with a window of 7 days doesn't finish by default either.

README.md says that ordinary searches finish, and to tighten the test if one doesn't. The comment on `reconcile` says that the stricter the test is, the sooner the search finishes. Here a user who follows that advice goes from a full answer to none.

### Known gaps, for the owner to decide
- **Keeping a note that's paid short can make a wrong match certain.** With payments of 9,500 and 2,000, and bills of 10,000 and 2,400, accepting 9,500 for 10,000 is refused. The only way to keep it is a tolerance of 500, and then 2,000 for 2,400 is certain. Cutting the pair out by hand leaves those two over. This is NOTES.md's open question.
- **A voided bill can be in a certain match, and can't be set aside by itself.** A payment of 40, with bills of 140, -140 and 180, gives 40 = 180 - 140 as certain, and leaves the voided 140 as owed. Accepting the bill with its credit note is refused as `:empty_side`.
- **A year of weekly bills that are paid monthly doesn't finish.** With 52 bills of 100, 12 payments of 400 or 500, and no test within a customer, every match is unconfirmed.
- **Near the limit on steps, order decides whether a search finishes.** Fewer than 1 in 100 of the finished books were unfinished once shuffled, negated and scaled. One, of 25 by 27 records, was unfinished once half of its certain matches were accepted.
- **Time adds up over a call.** The slowest book took 70 s, for 2,531 payments and 7,315 bills of repeated amounts, with a cost.

## 2027-01-08, of ab1cda7
I called the built package from a program of my own, and looked where the review above didn't:
- Books with a known answer, where payments are a little short or over, at tolerances from 0 to 500. That found bug 3.
- 3,000 one-to-one books of up to 45 by 53 records, against the Hungarian method, and 4,000 books of up to 15 records that allow matches of nine or more, against a model that tries every subset. They had costs, tolerances and negative amounts. Of the first kind, 198 didn't finish in 30,000,000 steps. No other was wrong about the best reading, the cheapest, or what's certain or preferred. Both models take NOTES.md's rule on splitting as given.
- The largest value of each option, hundreds of zeros, chains of 40,000 records and stars of 300,000. None panicked, and the slowest took 13 s.
- README.md's table of costs, and records that borrow or can't be copied.

### Bug 3: a tolerance hides an exact reading, so wrong matches are certain
Input: four bills, of which one is paid a cent short, one a cent over, and two exactly.
```stet
payments = [37_315, 68_690, 19_434, 50_808]
bills = [37_316, 68_689, 19_434, 50_808]
outcome = addup.reconcile(payments, bills, p => p, b => b, (_, _) => true, Options { tolerance: 1 })
```
| Tolerance | Certain, as payments = bills | Explains | Matches | Differences |
|-|-|-|-|-|
| 0 | [0, 1] = [0, 1], [2] = [2], [3] = [3] | 176,247 | 3 | 0 |
| 1 | **[0, 3] = [1, 2], [1, 2] = [0, 3]** | 176,247 | 2 | 0 |

With a tolerance of 1, the outcome is finished and has no rivals, and both exactly paid bills are tied up with other bills' payments. Neither of those matches should be certain. The first row has neither, is within the options, and is better by README.md's measure, since it explains as much in more matches. SPEC.md calls a match certain only when there's "no equally good reading without it". `reconcile_accepting` takes [0, 1] = [0, 1] at a tolerance of 1, and then gives the first row.

It's common. I made 1,000 books of each size, with bills drawn from 2,000 to 100,000. One was paid a cent short, one a cent over and the rest exactly, and there was no test. All of them finished. This many had a certain match whose payments weren't for its bills:

| Bills | 8 | 10 | 12 | 15 | 20 |
|-|-|-|-|-|-|
| Tolerance 0 | 0 | 0 | 0 | 0 | 0 |
| Tolerance 1 | 4 | 18 | 69 | 213 | 492 |

A tie is lost in the same way. Take payments of 10,000 and 20,000, and bills of 10,001, 19,999 and 30,000. With no tolerance, the match is contested, since the payments add up exactly to the first two bills and to the third. With a tolerance of 1, the match with 30,000 is certain, with no rival, though the other is still exact.

NOTES.md's rule that a match "can't be split into two matches" permits these answers, so mending them may change that rule. I count it as a bug because the rule is there to keep unrelated matches from being passed off as one, and here that's the result. It's also the harm that the ticket on voided bills (c2a8a86) called a fault, at about the same rate.

### Known gaps, for the owner to decide
- **README.md's cost for a quoted reference can prefer a bill that wasn't quoted.** A payment of 100 on day 40 has the memo "INV-12". The bills of 100 are INV-1 on day 0 and INV-12 on day 90. `memo.contains(bill.number)` is true of both, so with the table's last row, INV-1 is preferred.
- **Its costs for the oldest bill can prefer the newest.** Take a payment of 300 on day 100, and bills of 100, 200 and 300 on days 0, 10 and 90. `bill.day` prefers the two oldest. Add 20,000 to each day, as when counting from 1970, and it prefers the newest. The table's second row prefers bills of 200 and 100 on days 30 and 40 to one of 300 on day 0. README.md does say that a cost's sign counts for or against larger groups.
- **Two dozen near amounts rarely finish, even one to one.** With 24 bills from 9,900 to 10,100, each paid to within 20, a tolerance of 200 and `max_records: 2`, seven of eight books were wholly unconfirmed.
- **A payment that settles 28 bills is left over, even if the options allow it and there are no other records.** The outcome says that it's unfinished. With 27 bills, the match is certain.
- **Two ways to ask for one-to-one matches differ.** 17,000 exactly paid bills of distinct amounts, with no test, are all certain with `max_records: 2`, and all unconfirmed with `max_left: 1, max_right: 1`.
- **A note that lists a bill twice is refused for its totals.** With a payment of 100 and a bill of 100, accepting `Match { left: [0], right: [0, 0] }` gives `:outside_tolerance`, and not `:record_used_twice`. That points the user to a wider tolerance.
