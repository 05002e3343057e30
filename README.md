# Soybean Scale Ticket Settler

`settle` assembles truck visits from a terminal's scale log, takes the trading desk's deductions off each load, and assigns what's left to the seller's contracts, oldest first.

To build it and settle the example day:

    stet build -o tmp/settle
    tmp/settle --log example/scale.log --deductions example/deductions.csv \
      --contracts example/contracts.csv --out tmp/friday

That prints `3 visits: 2 settled, 1 incomplete`, since one truck's result isn't in yet. The next day goes on from there:

    tmp/settle --log example/saturday.log --deductions example/deductions.csv \
      --contracts tmp/friday/open-contracts.csv --out tmp/saturday --after tmp/friday

That prints `3 visits: 1 settled, 1 incomplete, 1 already settled`. The late result settles Friday's load, one truck is still in the yard, and a line that's in both logs isn't paid twice.

Each option can be given only once, so to settle several logs in one run, join them into one. A log must end with a line ending before it's joined to another, or a comment at its end would hide the next one's first line.

## What it reads

### The log

    GROSS 2027-01-08T06:10:00-03:00 ABC1D23 BOA-VISTA 42000kg
    TEST  2027-01-08T06:20:00-03:00 ABC1D23 moisture=15.2% impurities=1.5% damage=3%
    TARE  2027-01-08T06:55:00-03:00 ABC1D23 14000kg

Each line has a prefix, a time with its UTC offset, and a truck. `GROSS` also names the seller. Weights are whole kilograms, and percentages have up to two decimal places. Each must end in its `kg` or `%`, so that one that was cut short is refused. Trucks, sellers, factors and contracts are named by ASCII letters, digits and `-_./`, in either case, beginning with a letter or a digit.

A truck's lines are taken in order of time: `GROSS` always begins a visit, and `TARE` always ends one. A `TEST` can be anywhere in the log, but its time must be when the sample was taken, between the two weighings. If it has the same time as one of them, it has to be printed after that `GROSS` or before that `TARE`.

Blank lines, lines that begin with `#` and reprints are skipped, and so are byte order marks at the start of any line. A reprint has the same step, truck, time and figures as an earlier line, however they're spelled. Any other line that can't be read stops the run, so mend it or put a `#` before it.

If the log loses the end of one trip and the start of the truck's next, what's left can look like one long visit. So a visit is incomplete if its `TARE` is more than 4 hours after its `GROSS`. `--max-stay` gives a longer or shorter limit, as in `--max-stay 90m`. An outage within the limit can't be noticed: one trip's `GROSS` is then settled with the next one's `TEST` and `TARE`.

### The deduction tables

    factor,up_to_percent,deduct_percent
    impurities,1,0
    impurities,2,1
    moisture,14,0
    moisture,16,3

A factor's rows go together, lowest first, and a reading gets the rate of the first row that it doesn't exceed. Factors are deducted in the file's order, each from the weight that's left, to the nearest kilogram, with a half rounded up. So the 28,000 kg load above loses 1% (280 kg) for impurities, and then 3% of 27,720 kg (832 kg) for moisture.

### The open contracts

    contract,seller,signed,open_kg
    PC-101,BOA-VISTA,2026-09-02,20000

Loads are assigned in the order that the trucks arrived. What the seller's contracts have no room for is surplus.

### Both of the desk's files

A row whose cells are all empty or just spaces is skipped, even above the header, and however many cells it has. One that's only partly filled in, or has more or fewer cells than the header, stops the run. Other columns, such as notes, are ignored and may share a name, but a needed one mustn't be there twice. As in any CSV file, a cell that begins with `"` runs to the closing `"`, even across lines.

A file that was cut short but still reads as valid can't be noticed. It may have lost its last rows, or have 120 kg open in place of 120000.

## What it writes

`--out` names a new folder, which appears whole or not at all. The inputs are never changed. A run that's killed can leave a hidden `.partial-tree-of-` folder beside it, which the next run with that `--out` removes.

| File | Has a row for |
|-|-|
| settlements.csv | each settled visit: gross, tare, net, each factor's reading, rate and deduction, and the accepted, allocated and surplus weights |
| allocations.csv | each share of a load that went to a contract |
| incomplete.csv | each visit that wasn't settled, with its lines in the log and the reason |
| open-contracts.csv | each contract that's still open, to pass as `--contracts` with the next log |

The folder also holds chain.bin, which is all that a later run needs from it.

A visit is incomplete if it shares a line with a settled visit, lacks a step, has more than one test, took longer than 4 hours or the `--max-stay` that's given, has a tare that's below 1,000 kg or not below its gross, has a gross above 120,000 kg, or has a reading that's missing or beyond its table.

Once the results are saved, two likely slips get a warning on standard error:

    settle: warning: BOA-VSTA has no contract, so 26888 kg is surplus
    settle: warning: damage has no table, so nothing was deducted for it

Only settled loads count. There's a line for each seller who has no row in the contracts file, with their total surplus, and then one for each factor that was read and has no table. Each group is sorted by name. A row with nothing open still counts as a row. open-contracts.csv leaves those out, so without `--after`, the next run warns of a seller whose contracts have all been filled. Warnings change neither the summary nor the exit code, even if they can't be printed.

Without `--after`, the command remembers nothing of earlier runs. After correcting a log, run it with the same contracts file as before, and use the new results in place of the old. Running it with its own open-contracts.csv would allocate its loads a second time.

The exit code is 0 if the results were written, even with incomplete visits. It's 1 for an input that's unreadable or invalid, 2 for a wrong command line, and 3 if the results couldn't be saved.

## Going on from an earlier run

`--after FOLDER` names an earlier run's results, and runs that follow one another form a chain. Each folder holds all that a later run needs, so older folders and logs can be deleted. Editing or deleting its four CSV files has no effect, unless you pass one as `--contracts`.

If the folder is missing, or its chain.bin is absent, damaged or cut short, the run names it, writes nothing and exits with 1. A folder from before `--after` existed has no chain.bin, so run its log again first. The folder is never changed, so an `--out` that's inside it is refused, with exit code 3.

### Visits

Visits are assembled as if the chain's logs were joined, oldest first, less any visits that were forgotten, and reprints are recognized across logs. A run takes up just the visits that have a line in its own log, even a reprint, and numbers them from 1 in order of arrival. So a wider table or a longer stay settles an old incomplete visit only when you give one of its lines again.

- A visit whose lines were all settled earlier keeps its number, but gets no row, allocation or warning. It's the summary's third figure.
- One that mixes settled lines with others, such as a later retest or a changed weight, is incomplete: it `shares a line with a settled visit`. The earlier settlement stands.
- The rest go by the rules above, with this run's tables, contracts and options.

`log_lines` gives each line where it first appeared. In `log1:2 2 log1:5`, lines 2 and 5 of the chain's first log are on either side of line 2 of this run's.

### Contracts

Only the contracts in `--contracts` are filled. One that any earlier run had, matched by name alone, starts with the smaller of its row's weight and what the chain left it, even if it was filled or omitted since. Its seller and date come from the latest row. So you can pass either the last open-contracts.csv or the desk's own file. A row that says less than was left lowers its contract for good. Rows that say more or less get a warning, after the others and sorted by contract. An omitted contract gets none.

    settle: warning: PC-150 is lowered to 120 kg open, from 120000
    settle: warning: PC-207 starts with 23112 kg open, not 30000

A seller with no row gets no "has no contract" warning if the chain knows contracts of theirs, and all of those have nothing left. Their loads are still surplus.

### Forgetting old visits

chain.bin grows by about 200 bytes for each visit. `--forget-before TIME` drops the old ones, with or without `--after`. TIME is written as in the log, with its offset. To run the example's second day and forget the first:

    tmp/settle --log example/saturday.log --deductions example/deductions.csv \
      --contracts tmp/friday/open-contracts.csv --out tmp/trimmed --after tmp/friday \
      --forget-before 2027-01-09T00:00:00-03:00

The run's four results and warnings are just what they'd be without the option. Its summary gets a second line, in which a visit counts as not settled if any of its lines is in no settlement:

    3 visits: 1 settled, 1 incomplete, 1 already settled
    forgot 3 visits, 0 not settled

The new folder forgets each of the chain's visits, settled or not, whose lines are all timed before TIME. Any other visit is kept whole. So is a truck's last visit, however old, if it has a `GROSS` and no `TARE`, since that truck may still be in the yard. Contracts are still remembered, and logs and lines keep their numbers.

**Forgetting can only be undone by going back to an earlier folder,** and running the later logs again from there. Later runs go on without the forgotten visits, with or without the option. So a late result for a forgotten load is listed by itself, as incomplete.

Even so, no line is paid twice. The chain keeps a fingerprint of each settled line that it forgets, which comes to 27 bytes for a load. So forgotten or not, a visit whose lines were all settled is already settled, and one that mixes them with others `shares a line with a settled visit`.

Nor does a forgotten line that's given again join or split a later visit that the chain still has, even one with the same time. For that, the chain also keeps a fingerprint of each line that wasn't settled, with when its visit ended. An old load that was never settled still can be, if all its lines are given.

### Limits

- Runs that follow the same folder don't know of each other, so both may settle a load or fill a contract. Keep the results of only one.
- To correct a line, run its day and each later day again, starting from the folder before that day. So keep the folders and logs of any days that you may still correct.
- A contract can't be enlarged along a chain, so extra weight needs a new one. That goes for a row that was too small by mistake, too, unless you run its day again.
- A renamed contract, even 0101 to 101, is a new one, and starts with all that its row says.
- A waiting load is listed only by runs that are given one of its lines.
- Earlier releases kept no trace of the unsettled lines that they forgot. Their folders can be followed, but such a line can still join a later visit if it's given again.
- Fingerprints are never dropped, so even a chain that forgets goes on growing slowly.
- A fingerprint has 64 bits, so a new line could match one by chance, and its load could be held as incomplete. The odds are about 1 in 20 million over a season that follows a forgotten one.

## What's proved

For every run that gets as far as its results:

**Visits**
- Every line of the log is read, apart from blanks and comments. A weighing or test that's printed several times counts once, under its first line.
- A weight or a reading is accepted only if it ends in its unit. Splitting a line into words is only tested.
- Each weighing and test is in exactly one visit, with its figures unchanged.
- A visit is an unbroken run of one truck's lines in order of time. It's cut before each `GROSS` and after each `TARE`, so no other weighing of that truck is timed inside it. The only other cuts are those found for forgotten lines that were given again, and finding them is only tested.
- Visits come in order of arrival. Equal times go by the log's order, here and within a visit, except for forgotten lines that are put first. Choosing those is only tested.
- Each visit that a run takes up is settled, incomplete or already settled, in just the cases above. So a load with no test result is never settled, and nor is one whose stay was over the limit or whose weights are impossible.

**The desk's files**
- As many rows are read as the desk filled in below the header, even partly. That each is read as what it says is only tested. Lines inside a quoted cell aren't rows, so stray quotes in two notes can hide a row, with no warning.

**Deductions**
- The tables are just the desk's rows, in their order, and no factor has two tables.
- A settlement has its own visit's weights and readings, and its deductions follow the tables, in their order.
- Deductions, contract allocations and surplus add up to the net kilograms exactly, and the last two add up to the accepted weight.

**Contracts**
- Every contract in the desk's file starts the run under its own seller, with its whole open weight, or what the chain left it if that's less.
- Loads take their turns in order of arrival, and go only to their seller's contracts. None gets anything while an older one is open, or one of the same day that's earlier in the file. Nothing is surplus while any is open.
- A contract's open weight falls by just what it was allocated, and never goes below zero.
- The contracts that are carried forward are just those that have weight left, and each seller's keep their order.

**Chains**

These are proved of one run at a time. That a chain reads back as it was saved is only tested.
- Adding a log keeps every line that the chain had, and adds just those that aren't reprints. The run takes up just the visits that have a line in that log. That unsettled lines are still there when the run ends is only tested.
- No weighing or test is in two settlements, however the logs overlap or repeat, and even if it was forgotten in between. A line with a changed time or figure counts as a new one, so a load can be paid again if all three of its lines are changed.
- No contract gets more in all than it had open when it first appeared. A contract in the run's file is left with its starting weight, less what it's given. Any other gets nothing, and is remembered as it was.

**Forgetting**
- A visit that has a line at or after TIME loses none of its lines. Nor does a truck's last visit, if it has a `GROSS` and no `TARE`. Every other visit is forgotten.
- A settled line that's forgotten still counts as settled. So it can't be settled again, and a visit of just such lines is neither listed as incomplete nor counted as not settled. Forgetting marks no other line as settled, unless the two have the same fingerprint. That different lines get different fingerprints is only tested.
- The contracts' balances, the count of logs and the numbers of the lines that are kept don't change.

**Warnings**

The run finds just these to warn of. Sorting and printing them is only tested.
- Each seller who has a settled load and no row, with their total surplus, unless the chain knows contracts of theirs and all of those have nothing left.
- Each factor that was read for a settled load and has no table.
- Each contract whose row says more or less than was left, so each one that's lowered.

### Where the proofs stop

- They mostly begin after a line of the log or a row of a CSV file has been turned into values, and they end before the results are formatted.
- They cover each stage by itself: reading, assembling, settling, listing the open contracts and finding what to warn of. That each stage is handed the right values, and that its answer is passed on unchanged, is only tested. But the rules against settling a line twice and overfilling a contract are proved all the way from a log's lines to their settlements.
- They're about the lines that a run has, and not those that were lost or forgotten. Without the end of one trip and the start of the next, what's left looks like one visit. If that's within the limit on the stay, a load is settled on another trip's test and tare.
- They don't say that a valid file is accepted, or that the command never crashes.

## What's checked on every run

- Each weight, percentage, time, date and name is checked as it's read, and a bad one stops the run.
- A chain.bin has to match its checksum. That catches accidents, but not a file that was forged on purpose.
- The command can read only its three inputs and the folder that it follows, and write only `--out` and the hidden folder in which that's prepared.

## What's only tested

- That the limit on the stay is 4 hours, or what `--max-stay` says.
- What each line and row is read as, that valid files are accepted, and the messages for invalid ones.
- Writing the right figures in the four results, and which of the other reasons is given to an incomplete visit that shares no line.
- The whole command, whose four results and warnings are compared row by row with a simple model's on generated days. Those have drawn tables, readings in hundredths, equal times, mixed UTC offsets, and waits of minutes or hours, with and without `--max-stay`. Their trips have lost, late and reprinted lines, second tests, impossible weights, and readings that are missing or beyond their tables.
- Drawn chains of up to four runs, in the same way. Their logs repeat, lose, reorder and change lines, and their tables, contracts, limits and times to forget before change from run to run.
- That `--forget-before` never changes its own run's four results or warnings, how its TIME is read, and how many visits the summary says it forgot.
- That a forgotten line that's given again never joins or splits a visit that was kept, and that no load is paid on another visit's repeated line. Both are tried on drawn logs with many equal times.
- That earlier releases' folders can be followed, and that fingerprints stay the same from release to release.
- That a log in order of time, cut between any lines and run as a chain with the same tables and options, settles the same loads at the same accepted weights as one run, even if it forgets between runs and has reprints at equal times.
- That the folder that's followed is never changed, and that a damaged one is refused.
- That the results are whole or absent after a crash, a power cut or a failing disk, or when two runs share a folder.
- Size. A season of 300,000 visits takes about 3 seconds and 700 MB of memory, and following it takes 2 seconds, or 3 if the new log repeats it all. A season takes only seconds, too, if they're all one truck's or one seller's, or each gets its own warnings. Forgetting all but its last week adds about a second, and takes chain.bin from 59 MB to 11 MB. One with no tests at all shrinks to under a quarter too.
