# Notes

## Open questions
SPEC.md is a brief, so each of these has an answer that the owner should confirm.

- **What do the terminal's files look like?** No sample was given, so the formats in README.md are this program's own.
- **Which deductions are there?** The brief says both "moisture and damage" and "water and impurities". The desk's tables decide, and may name any factors.
- **What is a deduction a percentage of?** The weight that the earlier deductions left, since the declared order wouldn't matter otherwise.
- **Which test counts if a load has two?** Neither. The second may come from another trip whose weighings were lost, so the visit is listed as incomplete.
- **How long can a visit last?** If the log loses the end of one trip and the start of the truck's next, what's left can look like one long visit. `--max-stay` catches that, but it has no default, since the brief gives no figure.
- **May a load fill a contract that was signed after it arrived?** Yes. Every contract in the desk's file counts as open.
- **Do settlements carry prices?** No. The brief speaks only of weight.

## Rules that must always hold
1. Each weighing belongs to at most one visit, even when a truck comes twice in a day.
2. Deductions, contract allocations and surplus add up to the net kilograms exactly.
3. A load with no test result is never settled.
4. Deductions are taken in the order that the desk declared, at the rates in its tables.
5. A load fills its own seller's oldest contract first, and no contract gets more than it has open.
6. No visit goes missing: each is either settled or listed as incomplete.

## Other rules
- Lines of one truck that have the same time are taken in the log's order, and so are visits that begin at the same time.
- Contracts that were signed on the same day are filled in the file's order.
- An incomplete visit is given only the first reason that applies, in README.md's order. Readings are looked at in the order of their tables.
- open-contracts.csv is ordered by seller, and then as the contracts would be filled.
- A log's lines end in LF or CR LF. If a bare CR joins a comment to a line that isn't one, the log is refused.
- A reading that has no table, such as protein, is ignored.
