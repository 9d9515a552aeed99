# addup
This package tells you which payments settle which bills. It matches groups from one list of amounts with groups from another that have the same total, so one payment may cover three bills, and two payments may settle five. It also tells you which matches are certain, and which could just as well be otherwise.

## Matching two lists
Add the package to a Stet program with `stet add PATH/TO/THIS/FOLDER local/addup`. Then give `reconcile` your two lists, a way to get each record's amount, and a test of whether a left record may belong with a right one. The records can be of any types, and the amounts are whole numbers, which may be negative.

```stet
import local/addup { Options }

data Entry { customer: Text, cents: Int }

fn main() {
  payments = [Entry { customer: "Ash", cents: 999 }, Entry { customer: "Birch", cents: 500 }]
  bills = [
    Entry { customer: "Ash", cents: 600 },
    Entry { customer: "Ash", cents: 400 },
    Entry { customer: "Birch", cents: 500 },
    Entry { customer: "Birch", cents: 500 },
  ]

  outcome = addup.reconcile(
    payments,
    bills,
    payment => payment.cents,
    bill => bill.cents,
    (payment, bill) => payment.customer == bill.customer,
    Options { tolerance: 1 },
  )

  for each in outcome.certain {
    Console.print("Payments {each.left} settle bills {each.right}")
  }

  for each in outcome.contested { Console.print("Ask whether {each.left} settle {each.right}") }
  for each in outcome.rivals.flat_map(rival => rival.matches) {
    Console.print("Or else {each.left} settle {each.right}")
  }

  for each in outcome.unconfirmed { Console.print("Check that {each.left} settle {each.right}") }
  Console.print("Payments {outcome.leftovers.left} and bills {outcome.leftovers.right} are left")
  if not outcome.is_finished() { Console.print("The search was cut short") }
}
```
```text
Payments [0] settle bills [0, 1]
Ask whether [1] settle [3]
Or else [1] settle [2]
Payments [] and bills [2] are left
```
Ash paid two bills a cent short, and Birch's payment fits either of two. A match names records by their positions in your lists, and its `difference` is its left total less its right. demo/main.stet is a longer example.

### What to do with the outcome
The matches together are called a *reading*, and `matches()` lists them all.

- **Book the `certain` matches.** Every best reading has them.
- **Ask about the `contested` matches,** since an equally good reading does without each. Each of the `rivals` gives `matches` that you could book `instead_of` some contested ones. Two rivals may overlap, and not every rival is shown.
- **Check the `unconfirmed` matches by hand.** They add up, but their search ran out of steps, so they may be there by chance. `unfinished` names all the records of such searches, and `is_finished()` says that there are none.
- **Follow up the `leftovers`,** which are in no match. A rival may use some of them, and an unfinished one may have a match that wasn't found.

A match *explains* the smaller of its two totals, without their signs, and nothing if either is zero or their signs differ. A reading scores what its matches explain, plus your tolerance once for each match. The best reading has the highest score, then the most matches, and then the smallest sum of differences. Readings that tie in all three are equally good.

**Certain means that the amounts allow nothing as good, within your options.** It doesn't mean that it's what happened. Thirty bills have 170,000 groups of up to five, so some totals will agree by chance. Make your test as strict, and your groups as small, as the facts allow.

**Take out voided bills and reversed payments first,** since either can end up in a certain match by chance. With payments of 100, 40 and -40, and bills of 100, 140 and -140, the certain matches are 100 + 40 = 140 and -40 = 100 - 140.

| `Options` field | Default | What it limits |
|-|-|-|
| `tolerance` | 0 | How far apart a match's totals may be |
| `max_left`, `max_right` | 5 | A match's records from each list |
| `max_records` | 7 | A match's records in all |
| `max_steps` | 500,000,000 | The work and memory of each search |

## What is proved, and what is only tested
The search isn't proved, so its answer is **checked on every call**, and the call panics if a check fails. It's **proved** that no outcome gets past those checks unless it keeps these rules:
- Every record is in exactly one match, or among the leftovers.
- Every match, even a rival's, is within your tolerance and sizes, and gives its true difference. Each of its left records passes your test with each of its right ones.
- Each contested match has a rival, and you can book any one rival and have an equally good reading. There are at most 20 times as many rivals as contested matches.
- No rival shown touches a certain or accepted match, and no leftover could take the place of a certain match's record of the same amount.
- A match is unconfirmed just when its records are unfinished.
- Two records that would match one to one are never both left over.
- A rival's extra cost is exact, and each rival shown for a preferred match costs more. Unless the choice by cost ran out of steps, no rival shown is cheaper, and each other contested match has one that costs the same.

It's also proved that accepted matches are kept whole, and are refused only and always for the reasons given below. The proofs are made for one sample type of record, with any amounts, options, test and cost. rules.stet has their exact terms.

The checks can't see a reading that the search overlooked. So it's **only tested** that a finished reading is the best and the cheapest, and that a certain or preferred match has no tie that was missed. Those tests use random cases that two slow, plain models judge. It's also only tested that ordinary searches finish, that `max_steps` holds time and memory down, that unrelated or accepted records don't change the others' answer, that a refusal gives the right match and reason, and that the costs below favor what they say.

## Preferring one tied reading
When amounts repeat, many matches are contested. To choose among them, give a cost for a left record and a right one, where less is likelier. Passing `cost: (payment, bill) => (payment.day - bill.day).abs()` to `reconcile` favors the nearest date.

A match costs the sum over each of its left records with each of its right ones, so positive costs count against larger groups, and negative ones favor them. You get a cheapest one of the best readings. The contested matches that every cheapest one has are also listed in `preferred`, and `undecided()` gives the others. Each rival has its `extra_cost`. If the choice runs out of steps, its records are in `cost_unfinished`, and none of their matches is preferred.

**Preferred isn't certain.** A cost is only your opinion, and the amounts allow a preferred match's rivals just as well. A tenant who skips a month, and then pays each bill a month late, looks like one who pays on time.

| To favor | Let a pair cost |
|-|-|
| The oldest bill | `-paid(payment, bill) * (last_day - bill.day)`. That says which bills are paid, but equal payments still tie over which pays which |
| The oldest bill, and the earliest payment for it | `-paid(payment, bill) * (last_day - bill.day) * (last_day - payment.day)` |
| A quoted reference | `if quotes(payment, bill) { -1 } else { 0 }` |
| A quoted reference, and then the nearest date | `(payment.day - bill.day).abs() - if quotes(payment, bill) { 1_000_000 } else { 0 }` |

Here `last_day` is the day after your last record, and a reference counts only as a whole word of the memo, so a bill's number can't have a space in it.
```stet
fn paid(payment: Payment, bill: Bill) -> Int {
  if payment.cents.sign() != bill.cents.sign() { return 0 }
  min(payment.cents.abs(), bill.cents.abs())
}

fn quotes(payment: Payment, bill: Bill) -> Bool {
  not bill.number.is_empty()
    and payment.memo.words().any(word => word.trim_chars(ascii_set(".,;:()")) == bill.number)
}
```
The first two costs only favor the oldest money in matches that have one payment or one bill. In a larger match, some money counts more than once, so set `max_left` or `max_right` to 1 if that matters. A bill that's paid short, or that a credit note reduces, can also count for more than is paid.

## Keeping the matches that you've accepted
When a customer tells you what a payment was for, run again with `reconcile_accepting`, since one answer often settles other ties. It takes what `reconcile` does, with a list of matches after the test. Those can come from an earlier outcome, or you can write one, as in `Match { left: [4], right: [9, 2] }`. They come back in `accepted`, and the other records are reconciled without them.

**What's certain then rests on what you accepted.** If you accept a wrong match, another wrong one can become certain.

The call fails with a `Refusal` if an accepted match has no record from one list, names one that doesn't exist, uses one twice, or is outside your sizes, tolerance or test. Its `at` is the position of the first such match in your list, and its `reason` says why. To keep a note that's paid short, you have to widen the tolerance for every record, which can make other near matches certain.

## Limits
Steps are counted and not timed, so every machine gives the same answer. The default usually allows each search a few seconds and a few hundred MB. Records that can't affect each other are searched apart, and the whole call has no limit, so many hard customers can add up to minutes. For an ordinary case, 32,000 records of 2,000 customers take under a second.

These often don't finish:
- Each list has a hundred or more different amounts, and any may match. One very busy day can do that to a whole year of records that are linked by date.
- A few dozen records may all match, and both lists have an amount that nothing explains.
- Many equal amounts are paid in groups, as when a year of weekly bills is paid monthly.

If a search or a choice by cost doesn't finish, lower `max_records` or raise `max_steps`. For one-to-one matches, `max_records: 2` finishes more often than a `max_left` and `max_right` of 1. Near the limit, even the order of the records can decide.

A stricter test usually helps too, but one that tells equal amounts apart can do the opposite. Forty daily payments of 100 and then one of 200, for 44 daily bills of 100, finish with no test, and not with a window of 14 days.

Your test is called on every pair, so with hundreds of thousands of records, make one call for each customer.

## A map of the code
addup.stet is the public interface. It runs the search in search/, and audit.stet checks the answer against the rules in rules.stet. acceptance.stet sets accepted matches aside first. search/search.stet runs these stages:

1. A *cluster* is a set of records that your test links, directly or through others (clusters.stet). Each is searched alone.
2. A *candidate* is a group of a cluster's records that adds up. They're listed by meeting in the middle (candidates.stet).
3. A *tangle* is a set of candidates that compete for records, directly or through others (tangles.stet). choice.stet finds its best readings by passes.stet or pairing.stet, and rivals.stet finds their rivals.
4. A *knot* is a part of a tangle that still competes once only the candidates of best readings are left. preference.stet finds its cheapest reading by knots.stet or cost_pass.stet.

*Twins* are records of one list that have the same amount, and pass your test with the same others (twins.stet). They can take each other's places, so a pass only tries them in one order.

A .tests file beside a module tests that module. **tests/** tests the package through its public interface, with examples, and in tests/rules/ with random puzzles that model.tests and sweep.tests judge. `stet test` runs all of those. **test/** has scripts that run the built package at full size, and measure its time and memory, and only `stet test --scripts` runs them. bench/main.stet prints timings.

The specs in rules.stet, the model and the sweep look like the code that they check. Keep them apart from it and from each other, or one slip would change both.
