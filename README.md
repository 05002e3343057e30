# Soybean Scale Ticket Settler

`settle` assembles truck visits from a terminal's scale log, takes the trading desk's deductions off each load, and assigns what's left to the seller's contracts, oldest first.

To build it and settle the example day:

    stet build -o tmp/settle
    tmp/settle --log example/scale.log --deductions example/deductions.csv \
      --contracts example/contracts.csv --out tmp/friday

That prints `3 visits: 2 settled, 1 incomplete`.

## What it reads

### The log

    GROSS 2027-01-08T06:10:00-03:00 ABC1D23 BOA-VISTA 42000kg
    TEST  2027-01-08T06:20:00-03:00 ABC1D23 moisture=15.2% impurities=1.5% damage=3%
    TARE  2027-01-08T06:55:00-03:00 ABC1D23 14000kg

Each line has a prefix, a time with its UTC offset, and a truck. `GROSS` also names the seller. Weights are whole kilograms, and percentages have up to two decimal places. Trucks, sellers, factors and contracts are named by ASCII letters, digits and `-_./`, in either case, beginning with a letter or a digit.

A truck's lines are taken in order of time: `GROSS` always begins a visit, and `TARE` always ends one. A `TEST` can be anywhere in the log, but its time must be when the sample was taken, between the two weighings.

Blank lines, lines that begin with `#` and exact repeats of a line are skipped. Any other line that can't be read stops the run, so mend it or put a `#` before it.

If the log loses the end of one trip and the start of the truck's next, what's left can look like one long visit. To catch that, pass `--max-stay 4h`, or whatever suits the terminal.

### The deduction tables

    factor,up_to_percent,deduct_percent
    impurities,1,0
    impurities,2,1
    moisture,14,0
    moisture,16,3

A factor's rows go together, lowest first, and a reading gets the rate of the first row that it doesn't exceed. Factors are deducted in the file's order, each from the weight that's left, to the nearest kilogram, with a half rounded up. So the 28,000 kg load above loses 1% (280 kg) for impurities, and then 3% of 27,720 kg (832 kg) for moisture.

### The open contracts

    contract,seller,signed,open_kg
    PC-101,BOA-VISTA,2026-09-02,20000

Loads are assigned in the order that the trucks arrived. What the seller's contracts have no room for is surplus.

## What it writes

`--out` names a new folder, which appears whole or not at all. The inputs are never changed.

| File | Has a row for |
|-|-|
| settlements.csv | each settled visit: gross, tare, net, each factor's reading, rate and deduction, and the accepted, allocated and surplus weights |
| allocations.csv | each share of a load that went to a contract |
| incomplete.csv | each visit that wasn't settled, with its lines in the log and the reason |
| open-contracts.csv | each contract that's still open, to pass as `--contracts` with the next log |

A visit is incomplete if it lacks a step, has more than one test, has a tare that's zero or not below its gross, took longer than `--max-stay`, or has a reading that's missing or beyond its table.

The command remembers nothing between runs. After correcting a log, run it with the same contracts file as before, and use the new results in place of the old. Running it with its own open-contracts.csv would allocate its loads a second time.

The exit code is 0 if the results were written, even with incomplete visits. It's 1 for an input that's unreadable or invalid, 2 for a wrong command line, and 3 if the results couldn't be saved.

## What's proved

These hold from when the files have been read until the results are formatted:

- Each weighing and test is in exactly one visit. A visit has one truck, and at most one full weighing and one empty one.
- Each visit is either settled or incomplete, and it's incomplete in just the cases above. So a load with no test result is never settled.
- A settlement has its own visit's weights and readings, and its deductions follow the tables, in their order.
- Deductions, contract allocations and surplus add up to the net kilograms exactly.
- A load goes only to its seller's contracts. None gets anything while an older one is open, and nothing is surplus while any is open.
- A contract's open weight falls by just what it was allocated, and never goes below zero.

## What's only tested

- Reading the three files, and writing the right figures and reasons in the four results.
- That a truck's lines are grouped into the right trips, that earlier arrivals are served first, and how ties go. The command is compared with a simple model, on generated days with lost, late and repeated lines.
- That the results are whole or absent after a crash, a power cut or a failing disk, or when two runs share a folder.
- Size. A season of 300,000 visits takes about 3 seconds and 550 MB of memory.
