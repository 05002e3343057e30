# Soybean Scale Ticket Settler

`settle` assembles truck visits from a terminal's scale log, takes the trading desk's deductions off each load, and assigns what's left to the seller's contracts, oldest first.

To build it and settle the example day:

    stet build -o tmp/settle
    tmp/settle --log example/scale.log --deductions example/deductions.csv \
      --contracts example/contracts.csv --out tmp/friday

That prints `3 visits: 2 settled, 1 incomplete`. Each option can be given only once, so to settle several logs together, join them into one.

## What it reads

### The log

    GROSS 2027-01-08T06:10:00-03:00 ABC1D23 BOA-VISTA 42000kg
    TEST  2027-01-08T06:20:00-03:00 ABC1D23 moisture=15.2% impurities=1.5% damage=3%
    TARE  2027-01-08T06:55:00-03:00 ABC1D23 14000kg

Each line has a prefix, a time with its UTC offset, and a truck. `GROSS` also names the seller. Weights are whole kilograms, and percentages have up to two decimal places. Each must end in its `kg` or `%`, so that one that was cut short is refused. Trucks, sellers, factors and contracts are named by ASCII letters, digits and `-_./`, in either case, beginning with a letter or a digit.

A truck's lines are taken in order of time: `GROSS` always begins a visit, and `TARE` always ends one. A `TEST` can be anywhere in the log, but its time must be when the sample was taken, between the two weighings. If it has the same time as one of them, it has to be printed after that `GROSS` or before that `TARE`.

Blank lines, lines that begin with `#` and reprints are skipped. A reprint has the same step, truck, time and figures as an earlier line, however they're spelled. Any other line that can't be read stops the run, so mend it or put a `#` before it.

If the log loses the end of one trip and the start of the truck's next, what's left can look like one long visit. So a visit is incomplete if its `TARE` is more than 4 hours after its `GROSS`. `--max-stay` gives a longer or shorter limit, as in `--max-stay 90m`. An outage within the limit can't be noticed: one trip's `GROSS` is then settled with the next one's `TEST` and `TARE`.

### The deduction tables

    factor,up_to_percent,deduct_percent
    impurities,1,0
    impurities,2,1
    moisture,14,0
    moisture,16,3

A factor's rows go together, lowest first, and a reading gets the rate of the first row that it doesn't exceed. Factors are deducted in the file's order, each from the weight that's left, to the nearest kilogram, with a half rounded up. So the 28,000 kg load above loses 1% (280 kg) for impurities, and then 3% of 27,720 kg (832 kg) for moisture.

### The open contracts

    contract,seller,signed,open_kg
    PC-101,BOA-VISTA,2026-09-02,20000

Loads are assigned in the order that the trucks arrived. What the seller's contracts have no room for is surplus.

### Both of the desk's files

A row whose cells are all empty is skipped, and one that's only partly filled in stops the run. Other columns, such as notes, are ignored. As in any CSV file, a cell that begins with `"` runs to the closing `"`, even across lines.

A file that was cut short but still reads as valid can't be noticed. It may have lost its last rows, or have 120 kg open in place of 120000.

## What it writes

`--out` names a new folder, which appears whole or not at all. The inputs are never changed. A run that's killed can leave a hidden `.partial-tree-of-` folder beside it, which the next run with that `--out` removes.

| File | Has a row for |
|-|-|
| settlements.csv | each settled visit: gross, tare, net, each factor's reading, rate and deduction, and the accepted, allocated and surplus weights |
| allocations.csv | each share of a load that went to a contract |
| incomplete.csv | each visit that wasn't settled, with its lines in the log and the reason |
| open-contracts.csv | each contract that's still open, to pass as `--contracts` with the next log |

A visit is incomplete if it lacks a step, has more than one test, took longer than 4 hours or the `--max-stay` that's given, has a tare that's below 1,000 kg or not below its gross, has a gross above 120,000 kg, or has a reading that's missing or beyond its table.

Once the results are saved, two likely slips get a warning on standard error:

    settle: warning: BOA-VSTA has no contract, so 26888 kg is surplus
    settle: warning: damage has no table, so nothing was deducted for it

Only settled loads count. There's a line for each seller who has no row in the contracts file, with their total surplus, and then one for each factor that was read and has no table. Each group is sorted by name. A row with nothing open still counts as a row, but open-contracts.csv leaves those out, so the next run warns of a seller whose contracts have all been filled. Warnings change neither the summary nor the exit code, even if they can't be printed.

The command remembers nothing between runs. After correcting a log, run it with the same contracts file as before, and use the new results in place of the old. Running it with its own open-contracts.csv would allocate its loads a second time.

The exit code is 0 if the results were written, even with incomplete visits. It's 1 for an input that's unreadable or invalid, 2 for a wrong command line, and 3 if the results couldn't be saved.

## What's proved

For every run that gets as far as its results:

**Visits**
- Every line of the log is read, apart from blanks and comments. A weighing or test that's printed several times counts once, under its first line.
- A weight or a reading is accepted only if it ends in its unit. Splitting a line into words is only tested.
- Each weighing and test is in exactly one visit, with its figures unchanged.
- A visit is an unbroken run of one truck's lines in order of time. It's cut before each `GROSS`, after each `TARE` and nowhere else, so no other weighing of that truck is timed inside it.
- Visits come in order of arrival. Equal times go by the log's order, here and within a visit.
- Each visit is either settled or incomplete, and it's incomplete in just the cases above. So a load with no test result is never settled, and nor is one whose stay was over the limit or whose weights are impossible.

**The desk's files**
- As many rows are read as the desk filled in, even partly, so none is skipped. That each is read as what it says is only tested.

**Deductions**
- The tables are just the desk's rows, in their order, and no factor has two tables.
- A settlement has its own visit's weights and readings, and its deductions follow the tables, in their order.
- Deductions, contract allocations and surplus add up to the net kilograms exactly, and the last two add up to the accepted weight.

**Contracts**
- Every contract in the desk's file starts the run under its own seller, with its whole open weight.
- Loads take their turns in order of arrival, and go only to their seller's contracts. None gets anything while an older one is open, or one of the same day that's earlier in the file. Nothing is surplus while any is open.
- A contract's open weight falls by just what it was allocated, and never goes below zero.
- The contracts that are carried forward are just those that have weight left, and each seller's keep their order.

**Warnings**
- The sellers that are found for a warning are just those with a settled load and no contract, each with the total of their surplus. The factors are just those that were read for a settled load and have no table. Sorting and printing them is only tested.

### Where the proofs stop

- They mostly begin after a line of the log or a row of a CSV file has been turned into values, and they end before the results are formatted.
- They cover each stage by itself: reading, assembling, settling, listing the open contracts and finding what to warn of. That `run`, in src/main.stet, hands each stage the right values is only tested.
- They're about the lines that are in the log. If it has lost the end of one trip and the start of the next, only the limit on the stay can tell, and only if what's left is longer than that.
- They don't say that a valid file is accepted, or that the command never crashes.

## What's checked on every run

- Each weight, percentage, time, date and name is checked as it's read, and a bad one stops the run.
- The command can read only its three inputs, and write only `--out` and the hidden folder in which that's prepared.

## What's only tested

- That the limit on the stay is 4 hours, or what `--max-stay` says.
- What each line and row is read as, that valid files are accepted, and the messages for invalid ones.
- Writing the right figures in the four results, and which reason an incomplete visit is given.
- The whole command, whose four results and warnings are compared row by row with a simple model's on generated days. Those have drawn tables, readings in hundredths, equal times, mixed UTC offsets, and waits of minutes or hours, with and without `--max-stay`. Their trips have lost, late and reprinted lines, second tests, impossible weights, and readings that are missing or beyond their tables.
- That the results are whole or absent after a crash, a power cut or a failing disk, or when two runs share a folder.
- Size. A season of 300,000 visits takes about 3 seconds and 500 MB of memory. It takes only seconds, too, if they're all one truck's or one seller's, or each gets its own warnings.
