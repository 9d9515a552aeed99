# addup
Matches groups from one list of amounts with groups from another that have the same total, and separates certain matches from those with rival readings. One delivery may cover three orders, and two payments may settle five bills.

Add it to a Stet program with `stet add PATH/TO/THIS/FOLDER local/addup`.

```stet
import local/addup { Options }

data Entry { customer: Text, cents: Int }

fn main() {
  payments = [Entry { customer: "Ash", cents: 999 }, Entry { customer: "Birch", cents: 500 }]
  bills = [
    Entry { customer: "Ash", cents: 600 },
    Entry { customer: "Ash", cents: 400 },
    Entry { customer: "Birch", cents: 500 },
    Entry { customer: "Birch", cents: 500 },
  ]

  outcome = addup.reconcile(
    payments,
    bills,
    payment => payment.cents,
    bill => bill.cents,
    (payment, bill) => payment.customer == bill.customer,
    Options { tolerance: 1 },
  )

  for each in outcome.certain { Console.print("Payments {each.left} settle bills {each.right}") }
  for each in outcome.contested + outcome.unconfirmed { Console.print("Ask about {each.left}") }
  if not outcome.is_finished() { Console.print("The search was cut short") }
}
```
```text
Payments [0] settle bills [0, 1]
Ask about [1]
```
The lists can hold records of any two types, and amounts can be negative. demo/main.stet is a longer example, which also prints rivals and leftovers. Build it with `stet build demo/main.stet -o tmp/demo`.

## What you get
Records are named by their positions in your lists. A `Match` has `left` and `right` positions, and `difference`, which is its left total less its right.

| `Outcome` field | What it holds |
|-|-|
| `accepted` | Matches that you gave to `reconcile_accepting` |
| `certain` | Matches that are in every best reading |
| `contested` | Matches that an equally good reading does without |
| `preferred` | The contested matches that your cost prefers, listed again by themselves |
| `unconfirmed` | Matches whose search ran out of steps. They add up, but may be there by chance |
| `leftovers` | The `left` and `right` records that are in no match. A rival may use some of them |
| `rivals` | Competing readings. Each gives `matches` to use `instead_of` some contested ones, and their `extra_cost` over those, as an i128. Each contested match has at least one, and there are at most 20 times as many rivals as contested matches. Any others are left out without notice |
| `unfinished` | The `left` and `right` records, matched or not, whose search ran out of steps |
| `cost_unfinished` | The `left` and `right` records whose search finished, but whose choice by cost ran out of steps |

`matches()` joins the accepted, the certain, the contested and the unconfirmed. `undecided()` gives the contested matches that aren't preferred, and `is_finished()` says whether `unfinished` is empty.

A *reading* is a set of matches that share no records. A match *explains* the smaller of its two totals, without their signs, and nothing if either is zero or their signs differ. So 100 = 250 - 150 explains 100, just as 100 = 100 does. A reading *scores* what its matches explain, plus your tolerance once for each match, so that a bill paid a little short and one paid a little over stay two matches. The best reading has the highest score. Ties go to the one with more matches, and then to the smaller sum of differences. Readings that are equal in those three are equally good. In a match, each left record passes your test with each right one. NOTES.md has the finer rules.

**Certain means that the amounts allow nothing as good, within your options.** It doesn't mean that it's what happened. Thirty bills have 170,000 groups of up to five, so some totals will agree by chance. Make your test as strict, and your groups as small, as the facts allow.

**A voided bill and a reversed payment together can still agree by chance.** With payments of 100, 40 and -40, and bills of 100, 140 and -140, the certain matches are 100 + 40 = 140 and -40 = 100 - 140. Likewise, a voided bill can agree with a payment that has no bill of its own, and a reversed payment with an unpaid bill.

| `Options` field | Default | What it limits |
|-|-|-|
| `tolerance` | 0 | How far apart a match's totals may be. Each match also scores this much. It can't be negative |
| `max_left`, `max_right` | 5 | A match's records from each list |
| `max_records` | 7 | A match's records in all |
| `max_steps` | 500,000,000 | Each search's work and memory, including its rivals, and likewise each choice by cost. The default usually allows a few seconds, and a few hundred MB |

## Saying which tied reading you prefer
When amounts repeat, many matches are contested. To settle such ties, give a `cost` for a left record and a right one, where less is likelier. This prefers the nearest due date:

```stet
import local/addup

data Entry { day: Int, cents: Int }

fn main() {
  payments = [Entry { day: 15, cents: 100 }, Entry { day: 92, cents: 100 }]
  bills = [
    Entry { day: 0, cents: 100 },
    Entry { day: 30, cents: 100 },
    Entry { day: 90, cents: 100 },
  ]

  outcome = addup.reconcile(
    payments,
    bills,
    payment => payment.cents,
    bill => bill.cents,
    (_, _) => true,
    cost: (payment, bill) => (payment.day - bill.day).abs(),
  )

  for each in outcome.preferred { Console.print("Payments {each.left} likely settle {each.right}") }
  for each in outcome.undecided() + outcome.unconfirmed { Console.print("Ask about {each.left}") }
  if not outcome.cost_unfinished.left.is_empty() { Console.print("Some ties were too hard") }
}
```
```text
Payments [1] likely settle [2]
Ask about [0]
```

| To favor | Let a pair cost |
|-|-|
| The oldest bill | `-paid(payment, bill) * (last_day - bill.day)`. That says which bills are paid, but equal payments still tie over which pays which |
| The oldest bill, and the earliest payment for it | `-paid(payment, bill) * (last_day - bill.day) * (last_day - payment.day)` |
| A quoted reference | `if quotes(payment, bill) { -1 } else { 0 }` |
| A quoted reference, and then the nearest date | `(payment.day - bill.day).abs() - if quotes(payment, bill) { 1_000_000 } else { 0 }` |

The first two favor the oldest money, by counting each cent that a pair pays for each day of its age. `last_day` is the day after your last record, so it doesn't matter where days are counted from.
```stet
fn paid(payment: Payment, bill: Bill) -> Int {
  if payment.cents.sign() != bill.cents.sign() { return 0 }
  min(payment.cents.abs(), bill.cents.abs())
}
```
**That only holds for matches that have one payment or one bill.** In a larger match, each payment counts with each bill, so some money counts more than once. Two payments of 150 can then prefer newer bills of 100 and 200 to an older one of 300. Set `max_left` or `max_right` to 1 to rule such matches out. Bills that a credit note reduces can also count for more than is paid, as can those that are paid short.

A reference counts only as a whole word of the memo, so "paid INV-12" doesn't quote INV-1. Words are split at spaces, and common punctuation around one is ignored. A bill's number can't have a space in it.
```stet
fn quotes(payment: Payment, bill: Bill) -> Bool {
  not bill.number.is_empty()
    and payment.memo.words().any(word => word.trim_chars(ascii_set(".,;:()")) == bill.number)
}
```

A cost may be negative, and is only asked of pairs that pass your test, perhaps more than once. A match costs the sum over each of its left records with each of its right ones, so positive costs count against larger groups, and negative ones favor them. A reading costs the sum over its matches, and sums are exact. The cost only chooses among the best readings: you get a cheapest one, and a match is *preferred* if it isn't certain and every cheapest one has it. Every rival that replaces it costs more, though those shown needn't be the next cheapest. Any other contested match has a rival that costs the same. With no cost, nothing is preferred, and each rival costs 0 more.

**Preferred isn't certain.** A cost is only your opinion, and the amounts allow a preferred match's rivals just as well. A tenant who skips a month, and then pays each bill a month late, looks like one who pays on time. So a preferred match stays among the contested, with its rivals.

Each set of overlapping groups has its own `max_steps` for the choice by cost. If they run out, you get the reading that you'd get there with no cost, and its records are in `cost_unfinished`. None of its matches is preferred, a rival may be cheaper, and the outcome still counts as finished. An unconfirmed match is never preferred, and needn't be cheapest.

## Keeping the matches that you've accepted
When a customer tells you what a payment was for, give that match to `reconcile_accepting` and run again, since one answer often settles other ties. It takes what `reconcile` does, with a list of matches after the test. This accepts a rival's match:

```stet
import local/addup

fn main() {
  payments = [100, 100]
  bills = [100, 100]

  first = addup.reconcile(payments, bills, p => p, b => b, (_, _) => true)
  for each in first.contested { Console.print("Ask whether {each.left} settle {each.right}") }

  // The customer says that the first payment was for the other bill, as the rival has it.
  accepted = [first.rivals[0].matches[0]]
  second =
    addup.reconcile_accepting(payments, bills, p => p, b => b, (_, _) => true, accepted) catch e {
      Console.print("Check your notes: {e}")
      return
    }

  for each in second.accepted { Console.print("You said that {each.left} settle {each.right}") }
  for each in second.certain { Console.print("So payments {each.left} settle bills {each.right}") }
}
```
```text
Ask whether [0] settle [1]
Ask whether [1] settle [0]
You said that [0] settle [0]
So payments [1] settle bills [1]
```
**What's certain then rests on what you accepted.** The other records are reconciled as if the accepted ones weren't in the lists, so best, certain and preferred are judged among those alone. If you accept a wrong match, a wrong one can become certain. Every position is still a position in your whole lists.

For a remittance note, write the match yourself, as in `Match { left: [4], right: [9, 2] }`. Matches and positions may be in any order, and each `difference` is worked out for you. An accepted match needn't be in any best reading, and is kept whole even if it could be split. It's listed only in `accepted`, has no rivals and takes no steps.

**It still has to be a match that your options and test allow.** Otherwise the call fails with a `Refusal`, whose `at` is the position in your list of the first match at fault:

| Its `reason` | The accepted match |
|-|-|
| `:empty_side` | Has no record from one of the lists |
| `:no_such_record` | Names a position past the end of its list |
| `:record_used_twice` | Names a record twice, or one that an earlier accepted match has |
| `:too_many_records` | Is larger than `max_left`, `max_right` or `max_records` allows |
| `:outside_tolerance` | Has totals that differ by more than the tolerance |
| `:kept_apart` | Has a pair that fails your test |

## How it works, and how fast
Your test is called on every pair, which splits the records into clusters that are searched apart. In each, it lists the groups that add up by meeting in the middle. It then picks the best of those that overlap, and keeps the ties. If they're all one to one, and many are in play at once, it does that by the Hungarian method. Each of those searches has its own `max_steps`, and there's no limit on the whole call. Steps are counted and not timed, so every machine gives the same answer.

These times are from bench/main.stet, on one core:

| Payments and bills | Linked by | Time | Finished |
|-|-|-|-|
| 12,507 and 19,971 | 2,000 customers | 0.3 s | Yes |
| 911 and 1,417 | Dates within three days, over a year | 0.3 s | Yes |
| 24 and 40 | Nothing, so any may match | 0.02 s | Yes |
| 200 and 216, all of one amount | Nothing | 0.04 s | Yes, all contested |
| 10,009 and 15,994 | Nothing | 8 s | No |

A step is an estimate, of 5 to 20 nanoseconds or about a byte. With the default, a cluster that has too many groups to list takes two searches, and the slowest seen took about 20 s. A hard set of one-to-one groups can take three. The most memory seen in one cluster was about 1 GB, for one payment and 900,000 equal bills. 900 payments and 1,000 bills of one amount take a second or two and 340 MB.

**Time adds up over a call.** Each cluster takes its own steps, as does each set of overlapping groups within one. 280 payments and 2,800 bills in 31 hard clusters took up to a minute. 400 customers, each with one payment and 40 bills of round amounts, took about 20 s. And if a cluster has too many groups to list, all of it is unfinished, so one very busy day can leave a year of records that are linked by date unconfirmed.

A year of equal daily fees finishes in under a second, with any window of dates, with or without a cost, and with or without gaps. Ten thousand days with gaps may not. Nor may a wide window once some groups of three or more overlap those pairs, as when one payment covers two fees.

Picking the best is hardest when both lists have an amount that nothing explains, since a chance reading might explain a little more. A voided bill is such an amount, as is the part of a bill that a credit note covers. With no test, 40 paid bills and a voided one finish in about 0.1 s. With a stray payment or a reversed one as well, 28 finish and 35 don't.

The choice by cost comes after a search has finished, and only looks at the groups that some best reading has. It packs them by the simplex method, and where few records are in play at once, it may list every best reading instead. 200 payments and 216 bills of one amount take under a second, and 900 and 1,000 take about 5 s by days. Steps ran out for those 900 with each pair costing the product of its numbers, and for a chain of 2,000 equal daily payments. They can also run out for a few dozen records of repeated amounts that no test keeps apart, if many are paid in parts or together.

Accepted records are set aside first, and are only tested within their own matches. A million accepted pairs take about a second.

If a search or a choice by cost doesn't finish, lower `max_records` or raise `max_steps`. A stricter test usually helps too, but one that tells equal amounts apart can do the opposite. Forty daily payments of 100 and then one of 200, for 44 daily bills of 100, finish with no test, and not with a window of 14 days. With hundreds of thousands of records, testing every pair is the slow part, so make one call for each customer.

## What's proved, checked and tested
Every outcome is checked before you get it, and those checks are proved. The search itself isn't, so it's only tested that a reading is the best, and that a certain or preferred match has no tie that the search missed.

These rules are **checked on every call**, against your own records and test:
- Every record is in exactly one match, or among the leftovers.
- Each match, accepted or not, and each that a rival offers, has records from both lists, no more than you allow, and no pair that your test keeps apart. Its totals differ by just what it says, which is within the tolerance.
- A certain match has no unfinished record. No rival shown replaces it or uses its records, and none of its records could be swapped for a leftover of the same amount.
- A contested match has no unfinished record either, and has a rival that does without it. An unconfirmed match's records are all unfinished, so a finished outcome has none.
- An accepted match has no record in `unfinished` or `cost_unfinished`. No rival replaces it or uses its records.
- There are at most 20 times as many rivals as contested matches.
- You can book any one rival. It only replaces contested matches, uses no record twice, and takes none from a match that stays. It explains the same amount, in as many matches, with the same sum of differences.
- Two records that would match one to one are never both left over, however few steps you allow.
- A rival's `extra_cost` is exactly what its matches cost, less what those that it replaces do.
- A preferred match is a contested one, with no record in `cost_unfinished`, and each rival shown that replaces it costs more.
- Except among the records in `cost_unfinished`, no rival shown is cheaper than what it replaces, and each contested match that isn't preferred has a rival that costs the same.

It's **proved** that neither `reconcile` nor `reconcile_accepting` ever returns an outcome that breaks them. If a bug in the search produced one, the call would panic instead. rules.stet has the rules' exact terms. The proof is made for one sample type of record, in proved.stet, and covers any amounts, options, test and cost.

It's also **proved** that `accepted` holds just the matches that you gave, each whole, and that a call is refused if, and only if, one of the six reasons above applies. And it's proved that the formula for the score never gives two matches less than one group of all their records.

The checks only see what's in the outcome. A search that overlooked a rival, a better or cheaper reading, or a group of three or more could still pass them, and so could one that gave up early or wrongly said that it had finished. So these are **only tested**:
- A match is only certain if no equally good reading lacks it, wherever the steps run out, and whichever rivals are left out.
- A finished search gives a best reading, and none scores higher even with groups that could be split. After an unfinished one, only the unfinished records could be matched better.
- If one list is all positive, and a reading matches all of it exactly and one to one, no match outside that reading is certain, whatever else the other list holds.
- Whatever the costs and the limit on steps, the certain matches, the unconfirmed ones and the unfinished records are as with no cost, and the reading is equally good.
- A match is only preferred if every best reading without it costs more. Unless steps ran out, no best reading is cheaper than yours.
- A cost is only asked of pairs that pass your test, and one customer's hard ties don't spoil another's.
- With accepted matches, the other records get just the answer that they'd get from lists without those, apart from their positions. The rules above on best readings are about those records alone.
- Records that your test keeps apart from all the others get just the answer that they'd get alone, apart from their positions, whatever the limit on steps, and wherever the others lie between them.
- Accepted matches are listed in order, and a refusal names the first match at fault, and the right reason.
- No match that the search finds has a part that balances by itself, or can be split in two.
- Further rivals are shown up to their limit, and one customer's don't depend on another's records.
- A rival exchanges interchangeable records one pair at a time, and doesn't move the others along, unless that's needed to show a tie in cost.
- The costs in the table above favor what it says, within the limits that follow it.
- Ordinary searches and choices by cost finish, and none panics, even on the largest amounts and costs.
- `max_steps` holds each search's time and memory down. test/limits.stet measures that on seven hard clusters, test/costs.stet on seven with a cost, and test/pace.stet compares the time of a step in a dozen more.

Two models judge outcomes in those tests. One tries every reading, of up to 7 by 7 records, or 5 by 5 with amounts, tolerances and costs of any size. The other sweeps through larger cases: chains of dates with about 100 records, tangles with more than 64 records in play at once, and 11 by 11 near amounts. It also judges costs, on chains of dates, on fees, on repeated and round amounts, and on tenants' books. Daily fees of up to 100 days are judged by the standard library's Hungarian method. Accepted matches are judged against lists with their records cut out, at many costs and limits on steps. Books of a real size are made up with a known answer.
