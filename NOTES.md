# Notes

## Open questions
None.

## Rules that must always hold
1. Each weighing belongs to at most one visit, even when a truck comes twice in a day.
2. Deductions, contract allocations and surplus add up to the net kilograms exactly.
3. A load with no test result is never settled.
4. Deductions are taken in the order that the desk declared, at the rates in its tables.
5. A load fills its own seller's oldest contract first, and no contract gets more than it has open.
6. No visit that has a line in the run's log goes missing: each is settled, listed as incomplete or counted as already settled.
7. No load is settled if its stay was too long or its weights are impossible, whichever options are left out.
8. A settled load's unknown seller, or reading with no table, always gets a warning. A seller with no row isn't unknown if the chain knows contracts of theirs, and all of those have nothing left.
9. Every row that the desk filled in is either used or stops the run.
10. Along a chain, no weighing or test is in two settlements, however its logs overlap or repeat, and whatever it has forgotten.
11. Along a chain, no contract gets more in all than it had open when it first appeared.
12. A log in order of time, cut anywhere and run as a chain with the same tables and options, settles the same loads at the same accepted weights as one run.
13. The folder that a run follows is never changed.
14. `--forget-before` never changes its own run's four results or warnings.
15. A visit that has a line at or after the time given to `--forget-before` loses none of its lines.
16. A visit whose lines were all settled is never listed as incomplete.
17. A forgotten line that's given again never joins or splits a later visit that the chain still has.
18. No contract is lowered without a warning.

## Other rules

### Input
- Names are ASCII letters, digits and `-_./`, in either case, and begin with a letter or a digit.
- A log's lines end in LF or CR LF, and may begin with byte order marks. If a bare CR joins a comment to a line that isn't one, the log is refused.
- In the desk's files, a row of just spaces counts as empty, and an empty one may have any width or be above the header. Any other row must have as many cells as the header. Extra columns may share a name, but a needed one mustn't be there twice.

### Visits and contracts
- The log's order decides equal times, for one truck's lines and for visits, and a chain's earlier logs come first. So a truck that's weighed again is settled on its last `GROSS` and first `TARE`, even at one time, and the other weighing is listed as incomplete. A `TEST` that's timed with a weighing, but printed before that `GROSS` or after that `TARE`, misses its visit.
- A corrected line that lands in no settled visit is a new weighing or test. So a trip that's given again with all three times moved can be settled again, and so can a forgotten one with any change to each of its three lines.
- A load may fill a contract that was signed after it arrived.
- A chain knows a contract by its name alone, even once it's filled or omitted. Its seller and date are those of its latest row, so it no longer counts as an old seller's.

### Results
- A line keeps the number, and a visit's time keeps the spelling, that it first had in the chain. A log counts in `log1`, `log2` and so on even if it's empty or has only reprints.
- Readings are looked at in the order of their tables. One that has no table isn't in the results.
- open-contracts.csv is ordered by seller, and then as the contracts would be filled.
- Warnings name sellers, then factors and then contracts, each in the ASCII order of the names as printed. A row with nothing open still counts as its seller's row, and an omitted contract gets no warning.
- If the results are saved but the summary or a warning can't be printed, the command still exits with 0. It reports a lost summary on standard error.
- An `--after` folder that's missing or damaged is an invalid input, and an `--out` that's inside it can't be saved.
- A run that's killed can leave a hidden `.partial-tree-of-` folder, which the next run with that `--out` removes.

### Forgetting
- `--forget-before` may name any time, even one that's after every line, or before an earlier run's. It applies to that run alone, and brings nothing back.
- A forgotten line that's given again is listed under its new number. If it goes before a line that has its time, its visit is also numbered first among those that arrived then. A paid load's lines take in new lines that come with them or after them, as a visit that shares a line.
- A forgotten load that wasn't settled is judged on the lines that are given again, so one that was held for two tests is settled if it's given with just one. There are two exceptions, in which it isn't settled even though it's given whole:
  - Its lines are never put with one that's timed after its visit ended, at its `TARE` or the truck's next visit. So it can't be settled on a corrected `TARE` with a later time.
  - A line that came in a later log than a forgotten one with the same time may still count as printed after it. So a `TEST` that's timed with a weighing can miss its visit, as it would if nothing were forgotten.
