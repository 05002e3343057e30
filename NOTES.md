# Notes

## Open questions
SPEC.md is a brief, so each of these has an answer that the owner should confirm.

- **What do the terminal's files look like?** No sample was given, so the formats in README.md are this program's own.
- **Which deductions are there?** The brief says both "moisture and damage" and "water and impurities". The desk's tables decide, and may name any factors.
- **What is a deduction a percentage of?** The weight that the earlier deductions left, since the declared order wouldn't matter otherwise.
- **Which test counts if a load has two?** Neither. The second may come from another trip whose weighings were lost, so the visit is listed as incomplete.
- **Which weighing counts if a truck is weighed again?** The last `GROSS` and the first `TARE`, even if the other has the same time. The load is settled, and the other weighing is listed as an incomplete visit. The alternative is to hold the load back, but a lone weighing may also be all that's left of another trip.
- **Can a sample have the same time as a weighing?** If so, the log's order decides. A `TEST` that's printed before its `GROSS` or after its `TARE` misses its visit, which is listed as incomplete. That matters if the clock gives whole minutes. Joining them would be safe only if a truck's `TARE` and its next `GROSS` can never have the same time.
- **Can logs overlap, or be run twice?** The command remembers nothing, so a visit that's in two runs is settled in both. Preventing that needs a record of what has been settled.
- **May a load fill a contract that was signed after it arrived?** Yes. Every contract in the desk's file counts as open.
- **Do settlements carry prices?** No. The brief speaks only of weight.

## Rules that must always hold
1. Each weighing belongs to at most one visit, even when a truck comes twice in a day.
2. Deductions, contract allocations and surplus add up to the net kilograms exactly.
3. A load with no test result is never settled.
4. Deductions are taken in the order that the desk declared, at the rates in its tables.
5. A load fills its own seller's oldest contract first, and no contract gets more than it has open.
6. No visit goes missing: each is either settled or listed as incomplete.
7. No load is settled if its stay was too long or its weights are impossible, whichever options are left out.
8. A settled load's unknown seller, or reading with no table, always gets a warning.
9. Every row that the desk filled in is either used or stops the run.

## Other rules
- Lines of one truck that have the same time are taken in the log's order, and so are visits that begin at the same time.
- Contracts that were signed on the same day are filled in the file's order.
- An incomplete visit is given only the first reason that applies, in README.md's order. Readings are looked at in the order of their tables.
- open-contracts.csv is ordered by seller, and then as the contracts would be filled.
- A log's lines end in LF or CR LF. If a bare CR joins a comment to a line that isn't one, the log is refused.
- Nothing is deducted for a reading that has no table, such as protein, and it isn't in the results.
- Warnings are sorted by the ASCII order of their names as printed: sellers in upper case, and factors in lower case.
- If the results are saved but the summary can't be printed, the command says so on standard error and exits with 0.
