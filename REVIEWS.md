# Reviews

## 2027-01-08, at 97c30b6

**No bug was found.** The gaps below are each allowed by README.md, NOTES.md or the ticket, but could cost money, so they're for the owner to decide.

### What was tried, on the built program
- 1,500 random chains of six runs, against a separate model written from README.md and NOTES.md. They had ties, lost, repeated and shuffled lines, changing tables and contracts, and times to forget before that fall on a line. Settlements, allocations, incomplete visits, open contracts and the counts of what was forgotten all agreed.
- Odd numbers, times, dates and stays; duplicate columns, stray quotes, byte order marks, bare CRs and other encodings; and files that were cut short.
- A chain.bin cut at every length, and with a bit flipped in each byte. All were refused.
- Links, pipes, `--out` inside `--after` by several routes, a log replaced during a run, three runs with one `--out`, and kills while saving. No folder was left in part, and the one that was followed never changed.
- Size: 300,000 visits took 2 s, and 1,200,000 took 7 s, or 8 s to follow and forget. A reversed season, one visit with 300,000 tests, and tables of 10,001 rows each took 2 s or less.

### Gaps for the owner to decide, worst first
Each was seen. The times are on 2027-01-08 at -03:00, for one truck.

1. **Forgetting can join two trips that the chain had kept apart.** This one isn't named in README.md or NOTES.md, but follows from the ticket's rule 4. A log has `GROSS` 06:00 BOA-VISTA 42000kg and `TARE` 06:40 14000kg, with no test. The next trip lost its `GROSS`, and has `TEST` 08:10 and `TARE` 08:40 15000kg. Run it with `--forget-before` 07:00, and follow it with a log that reprints just that `GROSS`. The untested load is settled at 27,000 kg, on the other trip's test and tare, with no warning. Without the option, it stays at "no TEST". It takes a lost line, and a TIME that falls between trips that are within one stay. In the same way, a forgotten load that was held for two tests is settled if it's given again with just one. Should a load that begins before a time that was forgotten be held?
2. **A corrected trip can be paid twice, with no warning.** Settle a trip, and give it again an hour later in all three lines, as after mending a clock. Both are settled, at 28,000 kg each. Once it's forgotten, the times needn't move: 10 kg more in both weights and one more reading were enough. Should a truck's `GROSS` at the very time of a settled one be held?
3. **Two stray quotes hide a contract.** Put a lone `"`, as a ditto mark, in the notes of two rows running. The second row becomes part of the first one's note, so its contract is passed over and a newer one is filled, with no warning. Would a warning for a note that spans lines do?
4. **A row that's too small closes a contract for good.** A file that was cut at `120`, for 120000, is accepted. With the row mended the next day, the run warns that it "starts with 0 kg open", and the load is surplus. `20,000` is read as 20 too, if the header has a notes column and the row has no cell for it.
5. **A paid load can be listed as incomplete once it's forgotten.** Give it again with a shorter `--max-stay`, and it's "too long between GROSS and TARE". Give just its last two lines, and it has "no GROSS". Forgetting it again counts it as "not settled". The chain has its fingerprints, but nothing tells the desk that it was paid, so they might pay it by hand.
6. **A mistyped year in `--forget-before` is accepted.** With 2072, a load that's waiting for its test is forgotten, and its result can't settle it. Only the summary's counts show it.
7. **A log that was copied in the middle of a `TEST`, just after a `%`, blocks that load.** The next log has the whole line, and the visit then has "more than one TEST" until the earlier day is run again.
8. Older limits, which README.md and NOTES.md state, were seen to behave as they say: an outage within the stay joins two trips, a truck with two `TARE`s is settled on the first, two runs that follow one folder both pay a load, and a load fills a contract that was signed after it.
