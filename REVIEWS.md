# Reviews

## 2027-01-08, second review, at 64070c2

**Two bugs were found.** The first is rare but pays the wrong amount, or the wrong seller. The second only refuses a file. Every case uses the example's tables and contracts, unless it says otherwise.

### Bugs, worst first

**1. After forgetting, an overlapping log settles a load on a `GROSS` that had been replaced.** two.log has these lines, and one.log has just the first two:

    GROSS 2027-01-08T23:50:00-03:00 ABC1D23 SANTA-FE 52000kg
    GROSS 2027-01-08T23:50:00-03:00 ABC1D23 BOA-VISTA 42000kg
    TEST 2027-01-09T00:05:00-03:00 ABC1D23 moisture=15.2% impurities=1.5% damage=3%
    TARE 2027-01-09T00:30:00-03:00 ABC1D23 14000kg

Run one.log with `--out one --forget-before 2027-01-09T00:00:00-03:00`, and then two.log with `--after one`.

- **Right answer:** BOA-VISTA's load is settled at 26,888 kg accepted. By NOTES.md, a truck that's weighed again is settled on its last `GROSS`, "even if the other has the same time", and the log's order decides. Both logs print BOA-VISTA's last, and that's the visit which the chain kept. The program gives this answer for two.log alone, for the chain without the option, and if two.log leaves out its first line.
- **What it did:** it settled 36,491 kg for SANTA-FE, on PC-150, and listed BOA-VISTA's `GROSS` as "no TEST and no TARE". It exited with 0, with no warning and the same summary as the right answer has. With one seller in both lines, that seller gets 9,603 kg too much.
- NOTES.md also says that a forgotten line that's given again is "a new line, under its new number", which can be read to allow this. It's counted as a bug anyway, since no line was lost, changed or out of order, and no owner would want to pay on the weighing that every log shows as replaced.
- Other equal times go wrong too. On one day, a truck has `GROSS` 06:00, `TEST` 06:10, `TARE` 06:40, `GROSS` 06:40 and `TARE` 07:20. Forget before 07:00, and then give the same log with a late `TEST` 06:50 added. The second load should be settled, as it is without the option. The run gave three incomplete visits, and settled nothing.

**2. Some empty rows and extra columns stop the run.** README.md says that "a row whose cells are all empty is skipped", and that "other columns, such as notes, are ignored". So each of these files should give the usual results. Each exited with 1, and wrote nothing:

| Input | Message |
|-|-|
| A line that holds just a space, in either of the desk's files, or `,,` among the contracts | a row has a different number of cells than the header |
| `,,,` above the contracts' header, as a spreadsheet saves an empty first row | the header has no column contract |
| Two extra columns that are both headed `notes` | two columns have the same name |

### What was tried, on the built program
- A season as 155 daily runs of 300,000 visits in all, with overlapping logs, results up to five days late, old days given again, and all but a week forgotten each day. Its 295,548 loads, contract totals and open contracts agreed with one run's. No day took over 0.2 s.
- 800 random logs that grow over three runs, each with and without forgetting. The 400 with no equal times settled the same either way. Of the 400 that could have them, 27 didn't, as in bug 1.
- The given examples and the ticket's cases, which all passed.
- Spreadsheet habits: titles, totals, semicolons, joined files, reordered columns and names such as `007` and `NULL`. Joined logs, and many spellings of `--max-stay`.
- Odd paths, umasks, limits on file size and open files, and interrupts. No results were left in part.
- The release before `--forget-before`, at 7acf804. Its folder can be followed. It refuses today's folders, though it calls them damaged.

### More gaps for the owner to decide, worst first
Each was seen, and README.md, NOTES.md or a ticket allows it.

1. **A contract whose name changes is filled again.** Fill `0101`, and then pass the desk's own file after a spreadsheet has made that `101`. It gets its whole 26,888 kg a second time, with no warning.
2. **Joining logs can hide a line.** If one ends in a comment with no line ending, `cat` makes the next one's first line part of it. When that was a second `TEST` or a corrected `GROSS`, the load was settled on the first, with no warning. Should a comment that has a whole log line inside it get one? A line that was commented out on purpose would have to be told apart.
3. **A misspelled seller in a contract's row gets no warning,** if the seller has another row. With PC-101 under BOA-VSTA, the load went to the newer PC-207. Nor is there one if a seller has filled all their known contracts and their new one is left out. The load is then surplus.
4. **A load that's waiting is listed only once.** A later incomplete.csv leaves it out unless that day's log has one of its lines. Once older folders are deleted, as README.md allows, nothing names the unpaid load, and forgetting it only counts it.
5. **Lines that turn up after an outage can't mend it.** Once two trips have been settled as one, giving the three lost lines holds both as "shares a line with a settled visit". The second load stays unpaid until the earlier day is run again.
6. **One `GROSS` with a mistyped year lets its truck be forgotten while it's in the yard,** since the visit in 2072 is then the truck's last. The real visit's `TARE` is later listed by itself.

## 2027-01-08, at 97c30b6

**No bug was found.** The gaps below are each allowed by README.md, NOTES.md or the ticket, but could cost money, so they're for the owner to decide.

### What was tried, on the built program
- 1,500 random chains of six runs, against a separate model written from README.md and NOTES.md. They had ties, lost, repeated and shuffled lines, changing tables and contracts, and times to forget before that fall on a line. Settlements, allocations, incomplete visits, open contracts and the counts of what was forgotten all agreed.
- Odd numbers, times, dates and stays; duplicate columns, stray quotes, byte order marks, bare CRs and other encodings; and files that were cut short.
- A chain.bin cut at every length, and with a bit flipped in each byte. All were refused.
- Links, pipes, `--out` inside `--after` by several routes, a log replaced during a run, three runs with one `--out`, and kills while saving. No folder was left in part, and the one that was followed never changed.
- Size: 300,000 visits took 2 s, and 1,200,000 took 7 s, or 8 s to follow and forget. A reversed season, one visit with 300,000 tests, and tables of 10,001 rows each took 2 s or less.

### Gaps for the owner to decide, worst first
Each was seen. The times are on 2027-01-08 at -03:00, for one truck.

1. **Forgetting can join two trips that the chain had kept apart.** This one isn't named in README.md or NOTES.md, but follows from the ticket's rule 4. A log has `GROSS` 06:00 BOA-VISTA 42000kg and `TARE` 06:40 14000kg, with no test. The next trip lost its `GROSS`, and has `TEST` 08:10 and `TARE` 08:40 15000kg. Run it with `--forget-before` 07:00, and follow it with a log that reprints just that `GROSS`. The untested load is settled at 27,000 kg, on the other trip's test and tare, with no warning. Without the option, it stays at "no TEST". It takes a lost line, and a TIME that falls between trips that are within one stay. In the same way, a forgotten load that was held for two tests is settled if it's given again with just one. Should a load that begins before a time that was forgotten be held?
2. **A corrected trip can be paid twice, with no warning.** Settle a trip, and give it again an hour later in all three lines, as after mending a clock. Both are settled, at 28,000 kg each. Once it's forgotten, the times needn't move: 10 kg more in both weights and one more reading were enough. Should a truck's `GROSS` at the very time of a settled one be held?
3. **Two stray quotes hide a contract.** Put a lone `"`, as a ditto mark, in the notes of two rows running. The second row becomes part of the first one's note, so its contract is passed over and a newer one is filled, with no warning. Would a warning for a note that spans lines do?
4. **A row that's too small closes a contract for good.** A file that was cut at `120`, for 120000, is accepted. With the row mended the next day, the run warns that it "starts with 0 kg open", and the load is surplus. `20,000` is read as 20 too, if the header has a notes column and the row has no cell for it.
5. **A paid load can be listed as incomplete once it's forgotten.** Give it again with a shorter `--max-stay`, and it's "too long between GROSS and TARE". Give just its last two lines, and it has "no GROSS". Forgetting it again counts it as "not settled". The chain has its fingerprints, but nothing tells the desk that it was paid, so they might pay it by hand.
6. **A mistyped year in `--forget-before` is accepted.** With 2072, a load that's waiting for its test is forgotten, and its result can't settle it. Only the summary's counts show it.
7. **A log that was copied in the middle of a `TEST`, just after a `%`, blocks that load.** The next log has the whole line, and the visit then has "more than one TEST" until the earlier day is run again.
8. Older limits, which README.md and NOTES.md state, were seen to behave as they say: an outage within the stay joins two trips, a truck with two `TARE`s is settled on the first, two runs that follow one folder both pay a load, and a load fills a contract that was signed after it.
