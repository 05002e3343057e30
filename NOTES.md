# Notes

## Open questions
None.

## Rules that must always hold
1. Each weighing belongs to at most one visit, even when a truck comes twice in a day.
2. Deductions, contract allocations and surplus add up to the net kilograms exactly.
3. A load with no test result is never settled.
4. Deductions are taken in the order that the desk declared, at the rates in its tables.
5. A load fills its own seller's oldest contract first, and no contract gets more than it has open.
6. No visit that has a line in the run's log goes missing: each is settled, listed as incomplete or counted as already settled.
7. No load is settled if its stay was too long or its weights are impossible, whichever options are left out.
8. A settled load's unknown seller, or reading with no table, always gets a warning. A seller with no row isn't unknown if the chain knows contracts of theirs, and all of those have nothing left.
9. Every row that the desk filled in is either used or stops the run.
10. Along a chain, no weighing or test is in two settlements, however its logs overlap or repeat, and whatever it has forgotten.
11. Along a chain, no contract gets more in all than it had open when it first appeared.
12. A log in order of time, cut anywhere and run as a chain with the same tables and options, settles the same loads at the same accepted weights as one run.
13. The folder that a run follows is never changed.
14. `--forget-before` never changes its own run's four results or warnings.
15. A visit that has a line at or after the time given to `--forget-before` loses none of its lines.
16. A visit whose lines were all settled is never listed as incomplete.
17. A forgotten line that's given again never joins or splits a later visit that the chain still has.
18. No contract is lowered without a warning.

## Other rules
- Two tests leave a visit incomplete. Neither counts, since one may be from a trip whose weighings were lost.
- A truck that's weighed again is settled on its last `GROSS` and first `TARE`, even if the other has the same time. The other weighing is listed as an incomplete visit.
- The log's order decides equal times, for one truck's lines and for visits. So a `TEST` that's timed with a weighing, but printed before that `GROSS` or after that `TARE`, misses its visit.
- A visit that's in two runs' logs is settled in both, unless one of them follows the other.
- A log counts in `log1`, `log2` and so on even if it's empty or has only reprints.
- A visit's time is spelled as in the line that first gave it, and not as in a reprint.
- A contract whose latest row names another seller no longer counts as one of its old seller's.
- A corrected line that lands in no settled visit is a new weighing or test. So a trip that's given again with all three times moved can be settled again, and so can a forgotten one with any change to each of its three lines.
- A note in a desk's file may span lines.
- The desk's tables may name any factors.
- Settlements carry weights, and no prices.
- A load may fill a contract that was signed after it arrived.
- Contracts that were signed on the same day are filled in the file's order.
- An incomplete visit is given only the first reason that applies, in README.md's order. Readings are looked at in the order of their tables.
- open-contracts.csv is ordered by seller, and then as the contracts would be filled.
- A log's lines end in LF or CR LF. If a bare CR joins a comment to a line that isn't one, the log is refused.
- Nothing is deducted for a reading that has no table, such as protein, and it isn't in the results.
- Warnings are sorted by the ASCII order of their names as printed: sellers in upper case, and factors in lower case.
- If the results are saved but the summary can't be printed, the command says so on standard error and exits with 0.
- A forgotten line that's given again is listed under its new number. If it goes before a line that has its time, its visit is also numbered first among those that arrived then.
- A forgotten line that wasn't settled is never put with a line that's timed after its own visit ended, at its `TARE` or the truck's next visit. So an old load can't be settled on a corrected `TARE` with a later time.
- A paid load's forgotten lines do take in new lines that come with them or after them, as a visit that shares a line.
- A line that came in a later log than a forgotten one with the same time may still count as printed after it, even if the load is then given whole. So a `TEST` that's timed with a weighing can miss its visit, as it would if nothing were forgotten.
- A forgotten load that was held for two tests is settled if it's given again with just one.
- `--forget-before` may name any time, even one that's after every line, or before an earlier run's. It applies to that run alone, and brings nothing back.
