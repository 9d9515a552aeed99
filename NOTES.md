# Notes

## Open questions
None.

## Rules that must always hold
A match that I've accepted is a match like any other in rules 1, 2, 3 and 7. Rules 4, 5, 9, 12 and 13 are about the other records alone.

1. No record is lost or used twice: each is in exactly one match, or among the leftovers.
2. A match's two totals never differ by more than my tolerance, however large the amounts are.
3. Records that my test keeps apart are never in one match.
4. A match is only called certain if the search finished and there's no equally good reading without it.
5. Where the search finished, no other reading scores higher, even one with a group that could be split into two matches. Where it didn't, I'm told.
6. A contested match comes with a rival that I could really use instead, and that's just as good.
7. No match, and none in a rival, has more records than I allow.
8. Two records that would match are never both left over, even if the search didn't finish.
9. If one list's amounts are all positive, and a reading matches every one of its records exactly and one to one, then no match outside that reading is certain, whatever else the other list holds.
10. An outcome never has more than 20 times as many rivals as contested matches. Leaving a rival out never makes a match certain, and one customer's rivals don't depend on another's records.
11. Whatever the costs and the limit on steps, the certain matches, the unconfirmed ones and the unfinished records are the same as with no cost, and the reading is equally good.
12. A match is only preferred if every best reading without it costs more than the one I'm given.
13. Unless I'm told that steps ran out, no best reading is cheaper than mine, and each contested match that isn't preferred has a rival that's just as good and just as cheap.
14. The matches that I've accepted are kept whole, and listed by themselves. They have no rivals, and their records are never named as having run out of steps.
15. The other records get just the answer that they'd get from lists without the accepted records, apart from their positions.
16. A program that accepts nothing has no failure to handle, and its answers and speed owe nothing to accepting.
17. Records that my test keeps apart from all the others get just the answer that they'd get alone, apart from their positions, whatever the limit on steps, and wherever the others lie between them.

## Other rules
- Amount counts, and not records. A match explains the smaller of its two totals, without their signs, and nothing if either is zero or their signs differ.
- A reading scores what its matches explain, plus my tolerance once for each match. The best has the highest score, then the most matches, and then the smallest sum of differences.
- Readings are equally good, for certainty and for rivals alike, if they explain the same amount, in as many matches, with the same sum of differences. So with a tolerance, an exact match can be certain although a near one exists.
- The test is about pairs. Each left record of a match has to pass it with each right record. Two records of the same list are never tested.
- By default, a match has up to five records a side and seven in all.
- A whole call has no limit on steps. Each search has its own, since a hard customer mustn't spoil an easy one.
- A set of overlapping groups that are all one to one may get up to three searches, in different ways. It's only unfinished if each of them runs out.
- One very busy day may leave its whole chain of dates unconfirmed.
- Unless I accepted it, a match of more than two records has no part that balances exactly by itself, and can't be split into two matches. Otherwise two unrelated matches could be passed off as one, and a bill and its credit note could both be attached to any one match.
- So the search only ever matches a record of zero one to one, and doesn't match records that cancel out within one list with each other.
- Which of several equally good and equally cheap readings is returned means nothing, but the same input always gives the same one.
- A cluster with too many groups to list gets a quick reading instead, which takes small matches before large ones and exact before near. Its one-to-one matches are found whatever the limit on steps.
- Rivals show at least one alternative to each contested match, and not every equally good reading. Records with the same amount that pass the test with the same others are exchanged one pair at a time, and a rival that makes some other change leaves the rest of them where they are. Several only move at once to show a tie in cost that none of those rivals shows.
- Each set of overlapping groups gets 20 rivals for each of its own contested matches. A contested match doesn't use the room that an unrelated one leaves.
- Rivals count against the limit on steps. If there aren't enough to give each contested match one, the search is unfinished. Further rivals are shown up to the limit in rule 10, as far as a tenth of the remaining steps allows, and the rest are left out without notice.
- Choosing by cost has its own steps, for each set of overlapping groups, and they cover its rivals in the same way. If they run out, that set keeps the reading and the rivals that it has with no cost. All of its records are then named, even those of its certain matches.
- Choosing by cost never rounds. If the fractions that it works with grow too large, that counts as running out of steps.
- A set with no contested match, or whose groups all cost 0, has nothing to choose, so it never runs out of those steps.
- If a match that I accept would break rule 1, 2, 3 or 7, or has no record from one list, or names one that doesn't exist, the whole call is refused, and I'm told the first such match and why. Going on without it could make a match certain that goes against what I was told.
- That includes a remittance note that's paid short or lists nine bills. To keep one, I have to widen my tolerance, test or limits on size for the other records too.
- Accepting the same match twice uses its records twice, so that's refused too.
