# Soybean Scale Ticket Settler

`settle` tells a soybean terminal's trading desk how many kilograms it bought from each truck, and under which contracts.

A truck is weighed full, sampled and weighed again empty, and each step prints a line in one shared log. The command puts those lines together as visits, takes the desk's deductions off each load, and assigns what's left to the seller's contracts, oldest first. It lists the visits that it can't settle, with the reasons. It works in weights, and has no prices.

## Settling a day

To build the command and settle the example's Friday, run this from the project's folder:

    stet build -o tmp/settle
    tmp/settle --log example/scale.log --deductions example/deductions.csv \
      --contracts example/contracts.csv --out tmp/friday

It prints a summary:

    3 visits: 2 settled, 1 incomplete

The desk gets four CSV files in the new folder tmp/friday. **settlements.csv** has a row for each settled load. These are its main columns, and it also has the load's time, its lines in the log, and each reading and rate.

| visit | truck | seller | net_kg | impurities_deducted_kg | moisture_deducted_kg | damage_deducted_kg | accepted_kg | allocated_kg | surplus_kg |
|-|-|-|-|-|-|-|-|-|-|
| 1 | ABC1D23 | BOA-VISTA | 28000 | 280 | 832 | 0 | 26888 | 26888 | 0 |
| 3 | ABC1D23 | BOA-VISTA | 29140 | 0 | 0 | 583 | 28557 | 23112 | 5445 |

**allocations.csv** shows which contracts those loads filled. BOA-VISTA's two contracts had room for 50,000 kg, so the last 5,445 kg is surplus.

    visit,time,truck,seller,log_lines,contract,kg
    1,2027-01-08T06:10:00-03:00,ABC1D23,BOA-VISTA,1 3 4,PC-101,20000
    1,2027-01-08T06:10:00-03:00,ABC1D23,BOA-VISTA,1 3 4,PC-207,6888
    3,2027-01-08T14:30:00-03:00,ABC1D23,BOA-VISTA,6 7 8,PC-207,23112

**incomplete.csv** lists the truck whose result isn't in yet.

    visit,time,truck,seller,log_lines,problem
    2,2027-01-08T06:15:00-03:00,QRS4E56,SANTA-FE,2 5,no TEST

**open-contracts.csv** has the contracts that are still open, ready for the next day.

    contract,seller,signed,open_kg
    PC-150,SANTA-FE,2026-10-05,120000

`--out` must name a new folder, which appears whole or not at all, and the inputs are never changed. The exit code is 0 if the results were written, even with incomplete visits. It's 1 for an input that's unreadable or invalid, 2 for a wrong command line, and 3 if the results couldn't be saved.

## Settling the next day

Give the previous day's folder as `--after`:

    tmp/settle --log example/saturday.log --deductions example/deductions.csv \
      --contracts tmp/friday/open-contracts.csv --out tmp/saturday --after tmp/friday

The late result settles Friday's load, one truck is still in the yard, and a line that's in both logs isn't paid twice:

    3 visits: 1 settled, 1 incomplete, 1 already settled

Runs that follow one another form a chain. Each folder's chain.bin holds all that the next run needs, and the folder that's followed is never changed. Without `--after`, the command remembers nothing, so it would settle a repeated load again.

Visits are assembled as if the chain's logs were joined. A run takes up just the visits that have a line in its own log, and numbers them in order of arrival. A visit whose lines were all settled earlier is counted as already settled, and gets no row or warning. In `log_lines`, `log1:2` means line 2 of the chain's first log.

For `--contracts`, you can pass either the last open-contracts.csv or the desk's own file. Only the contracts in it are filled. Each starts with the smaller of its row's weight and what the chain left it.

## What you give it

### The log

    GROSS 2027-01-08T06:10:00-03:00 ABC1D23 BOA-VISTA 42000kg
    TEST  2027-01-08T06:20:00-03:00 ABC1D23 moisture=15.2% impurities=1.5% damage=3%
    TARE  2027-01-08T06:55:00-03:00 ABC1D23 14000kg

Each line has a prefix, a time with its UTC offset, and a truck. `GROSS` also names the seller. Weights are whole kilograms, percentages have up to two decimal places, and each must end in its unit.

A truck's lines are taken in order of time. `GROSS` always begins a visit, and `TARE` always ends one. A `TEST` can be anywhere in the log, but its time must be when the sample was taken, between the two weighings.

Blank lines, lines that begin with `#` and reprints are skipped. A reprint has the same step, truck, time and figures as an earlier line, however they're spelled. Any other line that can't be read stops the run, so mend it or put a `#` before it.

### The deduction tables

    factor,up_to_percent,deduct_percent
    impurities,1,0
    impurities,2,1
    moisture,14,0
    moisture,16,3

The tables may name any factors. A factor's rows go together, lowest first, and a reading gets the rate of the first row that it doesn't exceed. Factors are deducted in the file's order, each from the weight that's left, to the nearest kilogram, with a half rounded up. So the 28,000 kg load above loses 1% (280 kg) for impurities, and then 3% of 27,720 kg (832 kg) for moisture.

### The open contracts

    contract,seller,signed,open_kg
    PC-101,BOA-VISTA,2026-09-02,20000

Loads are assigned in the order that the trucks arrived, and contracts of the same day are filled in the file's order. In both CSV files, empty rows and other columns are ignored, and a row that's only partly filled in stops the run.

## What to look into

A visit is incomplete for the first of these reasons that applies:

1. It shares a line with a settled visit, as after a late retest or a changed weight. The earlier settlement stands.
2. It lacks a step.
3. It has more than one test.
4. It took longer than 4 hours, and so may be the halves of two trips. You can give another limit, as in `--max-stay 90m`.
5. Its tare is below 1,000 kg, or isn't below its gross.
6. Its gross is above 120,000 kg.
7. A reading is missing, or is beyond its table.

A later run lists or settles such a visit only if its log has one of the visit's lines. So after widening a table or the stay, give one of them again.

Once the results are saved, likely slips get a warning on standard error, which changes neither the results nor the exit code:

    settle: warning: BOA-VSTA has no contract, so 26888 kg is surplus
    settle: warning: damage has no table, so nothing was deducted for it
    settle: warning: PC-150 is lowered to 120 kg open, from 120000
    settle: warning: PC-207 starts with 23112 kg open, not 30000

The first two are about settled loads only. The last two mean that a contract's row says less or more than the chain had left. A row that says less lowers its contract for good.

## What's proved, and what's only tested

`stet prove` checks the proofs, and `stet test --scripts` runs the tests.

### Proved

These hold for every run that gets as far as its results.

- **The log.** Every line is read, apart from blanks and comments, and a reprint counts once. A weight or a reading is accepted only if it ends in its unit.
- **Visits.** Each weighing and test is in exactly one visit, with its figures unchanged. A visit is an unbroken run of one truck's lines, which is cut before each `GROSS` and after each `TARE`, and nowhere else. Lines and visits go by their times, and equal times by the log's order. Repeated, forgotten lines can add cuts and change the order of equal times, and choosing those is only tested.
- **Settling.** A visit is settled just if none of the seven reasons applies and it wasn't settled before. So a load with no test result is never settled.
- **Deductions.** As many rows are read from each CSV file as the desk filled in, and the tables are just those rows. A settlement has its own visit's figures, and its deductions follow the tables in order. Deductions, allocations and surplus add up to the net kilograms exactly.
- **Contracts.** Loads go in order of arrival to their own seller's contracts, oldest first, and nothing is surplus while one is open. A contract falls by just what it's given, and never gets more than it has open. Just those with weight left are carried forward.
- **Chains.** A run adds its log's new lines to those that the chain had, and takes up just the visits that have a line in that log. No weighing or test is in two settlements, even if it was forgotten in between, though a line with a changed time or figure counts as a new one. No contract gets more in all than it had open when it first appeared. These are proved of one run at a time.
- **Forgetting.** Just the visits that are described below are forgotten, and the others lose no lines. A settled line still counts as settled, and no other does unless it has the same fingerprint. The contracts' balances and the kept lines' numbers don't change.
- **Warnings.** The run finds just the sellers, factors and contracts that it should warn of, including each contract that's lowered. Printing the warnings is only tested.

The proofs mostly begin once a line or a row has been turned into values, and they end before the results are formatted. They cover each stage by itself, except that the rules against settling a line twice and overfilling a contract are proved from a log's lines to their settlements. They say nothing of lines that the log lost, and don't say that a valid file is accepted or that the command never crashes.

### Checked on every run

Each weight, percentage, time, date and name is checked as it's read. A chain.bin has to match its checksum, which catches accidents but not forgery. The command can read only its inputs and the folder that it follows, and write only `--out` and the hidden folder in which that's prepared.

### Only tested

- Tests check how lines, rows and options are read, including the limit of 4 hours, and that each stage is handed the right values.
- They check how results, reasons, summaries and warnings are written. The whole command is compared with a simple model, on generated days and chains that have lost, late, repeated and changed lines.
- A chain reads back as it was saved, with its unsettled lines. Earlier releases' folders can be followed, a damaged one is refused, and the one that's followed is never changed.
- A log in order of time, cut anywhere and run as a chain with the same tables and options, settles the same loads at the same accepted weights as one run.
- Forgetting never changes its own run's results. Different lines get different fingerprints, and a forgotten line that's given again never joins or splits a visit that was kept.
- The results are whole or absent after a crash, a power cut or a failing disk, or when two runs share a folder.
- A season of 300,000 visits takes 2 or 3 seconds, and about 700 MB of memory. Forgetting all but its last week takes chain.bin from 59 MB to 11 MB.

## Less common jobs

### Correcting a day

To correct a line, run its day and each later day again, starting from the folder before that day, and use the new results in place of the old. Use the same contracts file as the first time, since the day's own open-contracts.csv has had its loads taken off already. So keep the folders and logs of any days that you may still correct. Older ones can be deleted.

### Settling several logs at once

Each option can be given only once, so join the logs into one file. Each must end with a line ending, or a comment at its end would hide the next one's first line.

### Forgetting old visits

chain.bin grows by about 200 bytes for each visit, and `--forget-before TIME` drops the old ones, with or without `--after`. TIME is written as in the log. This runs the example's second day and forgets the first:

    tmp/settle --log example/saturday.log --deductions example/deductions.csv \
      --contracts tmp/friday/open-contracts.csv --out tmp/trimmed --after tmp/friday \
      --forget-before 2027-01-09T00:00:00-03:00

The results and warnings are just what they'd be without the option. The summary gets a second line, where a visit counts as not settled if any of its lines is in no settlement:

    3 visits: 1 settled, 1 incomplete, 1 already settled
    forgot 3 visits, 0 not settled

The new folder forgets each visit, settled or not, whose lines are all timed before TIME. But it keeps a truck's last visit if that has a `GROSS` and no `TARE`, since the truck may still be in the yard. Contracts are still remembered, and logs and lines keep their numbers.

**Forgetting can only be undone by going back to an earlier folder.** A late result for a forgotten load is listed by itself, as incomplete.

The chain keeps a small fingerprint of each line that it forgets. So if one is given again, it isn't paid twice, and it doesn't join or split a later visit that the chain still has. An old load that was never settled can usually still be settled, if all its lines are given. There are exceptions, such as a `TARE` that was corrected to a later time, and [NOTES.md](NOTES.md) lists them.

## Limits

- If the log loses the end of one trip and the start of the truck's next, within the limit on the stay, the first trip's `GROSS` is settled with the second's `TEST` and `TARE`.
- A CSV file that was cut short but still reads as valid can't be noticed. Nor can a row that's hidden between stray quotes in two notes, since a quoted cell may span lines.
- Runs that follow the same folder don't know of each other, so both may settle a load or fill a contract. Keep the results of only one.
- A contract can't be enlarged along a chain, so extra weight needs a new one. If a row was too small by mistake, run its day again. A renamed contract, even 0101 to 101, is a new one, and starts with all that its row says.
- A folder from before `--after` existed has no chain.bin, so run its log again before you follow it. Folders from the first release that could forget have no trace of the unsettled lines that it forgot, so such a line can still join a later visit.
- Fingerprints are never dropped, so even a chain that forgets grows by about 27 bytes for each settled load. A new line could match one by chance, and its load be held as incomplete. The odds are about 1 in 20 million over a season that follows a forgotten one.

[NOTES.md](NOTES.md) has the rules that must always hold, and the finer points, such as equal times.
