# Notes

## Open questions
None.

## Rules that must always hold
A match that I've accepted is a match like any other in rules 1 and 2. Rules 3, 4, 7, 10 and 11 are about the other records alone.

1. No record is lost or used twice: each is in exactly one match, or among the leftovers.
2. No match, and none in a rival, has more records than I allow, records that my test keeps apart, or totals that differ by more than my tolerance, however large the amounts are.
3. A match is only called certain if the search finished and there's no equally good reading without it. Leaving a rival out never makes a match certain.
4. Where the search finished, no other reading scores higher, even one with a group that could be split into two matches. Where it didn't, I'm told.
5. A contested match comes with a rival that I could really use instead, and that's just as good. An outcome never has more than 20 times as many rivals as contested matches.
6. Two records that would match are never both left over, even if the search didn't finish.
7. If one list's amounts are all positive, and a reading matches every one of its records exactly and one to one, then no match outside that reading is certain, whatever else the other list holds.
8. Records that my test keeps apart from all the others get just the answer that they'd get alone, rivals included, apart from their positions. That holds whatever the limit on steps, and wherever the others lie between them.
9. Whatever the costs and the limit on steps, the certain matches, the unconfirmed ones and the unfinished records are the same as with no cost, and the reading is equally good.
10. A match is only preferred if every best reading without it costs more than the one I'm given.
11. Unless I'm told that steps ran out, no best reading is cheaper than mine, and each contested match that isn't preferred has a rival that's just as good and just as cheap.
12. The matches that I've accepted are kept whole, and listed by themselves. They have no rivals, and their records are never named as having run out of steps.
13. The other records get just the answer that they'd get from lists without the accepted records, apart from their positions.

## Other rules
- Two records of the same list are never tested with each other.
- Unless I accepted it, a match of more than two records has no part that balances exactly by itself, and can't be split into two matches. Otherwise two unrelated matches could be passed off as one, and a bill and its credit note could both be attached to any one match. So the search only matches a record of zero one to one, and doesn't match records that cancel out within one list with each other.
- Which of several equally good and equally cheap readings is returned means nothing, but the same input always gives the same one.
- A tangle whose candidates are all one to one may get up to three searches, in different ways. It's only unfinished if each of them runs out of steps.
- A cluster with too many candidates to list is all unfinished. It gets a quick reading instead, which takes small matches before large ones and exact before near.
- Twins are exchanged one pair at a time, and a rival that makes some other change leaves the rest of them where they are. Several only move at once to show a tie in cost that none of those rivals shows.
- Rivals count against the limit on steps. If there aren't enough to give each contested match one, the search is unfinished. Further rivals are shown as far as a tenth of the remaining steps allows, up to 20 for each of the tangle's own contested matches.
- A cost is only asked of pairs that pass my test, perhaps more than once.
- The rivals that are shown for a preferred match needn't be the next cheapest. An unconfirmed match needn't be cheapest at all.
- Choosing by cost has its own steps for each tangle, and they cover its rivals in the same way. If they run out, the tangle keeps the reading and the rivals that it has with no cost, and still counts as finished. All of its records are then in `cost_unfinished`, even those of its certain matches.
- Choosing by cost never rounds. If the fractions that it works with grow too large, that counts as running out of steps.
- A tangle with no contested match, or whose candidates all cost 0, has nothing to choose, so it never runs out of those steps.
- A match that I accept needn't be in any best reading. Its positions may be in any order, and its difference is worked out for me.
