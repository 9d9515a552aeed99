# Notes

## Open questions
SPEC.md leaves these open. Each says what the package does for now.

- **Should records that cancel out within one list count as explained?** They don't, so the best reading may break up exact matches to use them, and call the result certain. With 20 exactly paid bills of random amounts and one voided bill, 44 of 100 trials had such a match, and none did without it. README.md tells callers to take those records out. The alternative is to let such a pair be left over at no cost. But the caller's test can't say whether two records of one list belong together, so an unrelated credit note would count too.
- **Does "explain the most" mean amount or records?** Amount. Counting records would make 100 = 60 + 40 certain even when a bill for 100 is there too.
- **What is "equally good"?** The same amount unexplained, the same number of matches and the same sum of differences, compared in that order. So with a tolerance, an exact match can be certain although a near one exists.
- **Is the test about pairs or whole groups?** Pairs. Each left record of a match has to pass it with each right record. Two records of the same list are never tested.
- **How small is a small group?** Up to five records a side and seven in all, which covers the spec's two payments for five bills. The caller can change that.
- **Should a whole call have a limit?** It has none. Each search has its own, so that a hard customer never spoils an easy one, but many hard ones can take minutes, and all their rivals are kept. A shared limit would make one customer's answer depend on the others.
- **Should one busy day leave a whole chain of dates unconfirmed?** It does: 100 more payments and bills on one day took a year from 730 certain matches to none. The alternative is to set the hard part aside, and confirm only what it provably can't affect.

## Rules that must always hold
1. No record is lost or used twice: each is in exactly one match, or among the leftovers.
2. A match's two totals never differ by more than my tolerance, however large the amounts are.
3. Records that my test keeps apart are never in one match.
4. A match is only called certain if the search finished and there's no equally good reading without it.
5. Where the search finished, no other reading explains more. Where it didn't, I'm told.
6. A contested match comes with a rival that I could really use instead, and that's just as good.
7. No match, and none in a rival, has more records than I allow.
8. Two records that would match are never both left over, even if the search didn't finish.

## Other rules
- A match of more than two records has no part that balances exactly by itself, and can't be split into two matches. Otherwise two unrelated matches could be passed off as one, and a bill and its credit note could both be attached to any one match.
- So a record of zero is only ever matched one to one, and records that cancel out within one list aren't matched with each other.
- Which of several equally good readings is returned means nothing, but the same input always gives the same one.
- A cluster with too many groups to list gets a quick reading instead, which takes small matches before large ones and exact before near. Its one-to-one matches are found whatever the limit on steps.
- Rivals show at least one alternative to each contested match, and not every equally good reading. Records with the same amount that pass the test with the same others are exchanged one pair at a time, and a rival that makes some other change leaves the rest of them where they are.
- Rivals count against the limit on steps. If there aren't enough to give each contested match one, the search is unfinished. Further rivals get a tenth of the steps that are left, and the rest are left out without notice.
