// The warnings, and their order.
import server/scenarios { CommandResult, write_file }
import ../main { example_contracts, example_tables, run_log, usual_readings, usual_trip, with_tool }

fn write_contracts(rows: [Text]) {
  write_file("contracts.csv", "contract,seller,signed,open_kg\n" + rows.join("\n"))
}

// A single run.

test "a seller with no contract gets one warning, for the loads that were settled" with scenarios {
  log = [
    usual_trip("A", seller: "BOA-VSTA"),
    usual_trip("B", seller: "boa-vsta"),
    usual_trip("C", tare_kg: 0, seller: "BOA-VSTA"),
  ]
  with_tool(() => {
    expect run_log(log.join("")) == CommandResult {
      stdout: "3 visits: 2 settled, 1 incomplete\n",
      stderr: "settle: warning: BOA-VSTA has no contract, so 53776 kg is surplus\n",
    }
  })
}

test "a reading with no table gets a warning" with scenarios {
  with_tool(() => {
    write_file("tables.csv", example_tables.cut_text("damage").0)
    expect run_log(usual_trip("A", readings: "moisture=15.2% impurities=1.5% damage=14%"))
      == CommandResult {
        stdout: "1 visit: 1 settled, 0 incomplete\n",
        stderr: "settle: warning: damage has no table, so nothing was deducted for it\n",
      }
  })
}

// An underscore comes after the capitals and before the small letters.
test "sellers are warned of and then factors, each sorted as they're printed" with scenarios {
  log = [
    usual_trip("A", seller: "Z_A", readings: "{usual_readings} oily=1%"),
    usual_trip("B", seller: "ZA", readings: "{usual_readings} OIL_2=1% oily=2%"),
  ]
  with_tool(() => {
    expect run_log(log.join("")).stderr.lines() == [
      "settle: warning: ZA has no contract, so 26888 kg is surplus",
      "settle: warning: Z_A has no contract, so 26888 kg is surplus",
      "settle: warning: oil_2 has no table, so nothing was deducted for it",
      "settle: warning: oily has no table, so nothing was deducted for it",
    ]
  })
}

test "a contract with nothing open, or an incomplete visit, gets no warning" with scenarios {
  log = usual_trip("A", seller: "FULL") + usual_trip("B", seller: "NOBODY", readings: "protein=36%")
  with_tool(() => {
    write_file("contracts.csv", "{example_contracts}PC-1,FULL,2026-01-01,0\n")
    expect run_log(log) == CommandResult { stdout: "2 visits: 1 settled, 1 incomplete\n" }
  })
}

// A later run in a chain.

test "rows that say more than was left are warned of last, sorted by contract" with scenarios {
  with_tool(() => {
    write_contracts(["Z,A,2026-01-01,5", "B,B,2026-01-01,5", "SAME,B,2026-01-01,5"])
    expect run_log("", "one").exit_code == 0

    write_contracts(["Z,A,2026-01-01,6", "B,B,2026-01-01,7", "SAME,B,2026-01-01,5"])
    log = usual_trip("A", seller: "ZZ", readings: "{usual_readings} zinc=1%")
    expect run_log(log, "two", "--after one").stderr.lines() == [
      "settle: warning: ZZ has no contract, so 26888 kg is surplus",
      "settle: warning: zinc has no table, so nothing was deducted for it",
      "settle: warning: B starts with 5 kg open, not 7",
      "settle: warning: Z starts with 5 kg open, not 6",
    ]

    // A visit that's already settled gets no warning.
    write_contracts([])
    expect run_log(log, "three", "--after two")
      == CommandResult { stdout: "1 visit: 0 settled, 0 incomplete, 1 already settled\n" }
  })
}

test "rows that say less than was left are warned of too, in the same order" with scenarios {
  with_tool(() => {
    write_contracts(["Z,A,2026-01-01,5", "PC-150,B,2026-01-01,120000", "A,B,2026-01-01,5"])
    expect run_log("", "one").exit_code == 0

    write_contracts(["Z,A,2026-01-01,0", "PC-150,B,2026-01-01,120", "A,B,2026-01-01,6"])
    expect run_log("", "two", "--after one").stderr.lines() == [
      "settle: warning: A starts with 5 kg open, not 6",
      "settle: warning: PC-150 is lowered to 120 kg open, from 120000",
      "settle: warning: Z is lowered to 0 kg open, from 5",
    ]

    // The lowering stands, and a contract that's omitted gets no warning.
    write_contracts(["Z,A,2026-01-01,5"])
    expect run_log("", "three", "--after two").stderr
      == "settle: warning: Z starts with 0 kg open, not 5\n"
  })
}

test "a seller with no row is warned of unless all their known contracts are full" with scenarios {
  log = ["FULL", "PARTLY", "MOVED", "NEW"]
    .map(seller => usual_trip(seller, seller: seller))
    .join("")
  with_tool(() => {
    write_contracts([
      "F,FULL,2026-01-01,0", "P1,PARTLY,2026-01-01,0", "P2,PARTLY,2026-01-01,1",
      "M,MOVED,2026-01-01,0",
    ])
    expect run_log("", "one").exit_code == 0

    write_contracts(["M,OTHER,2026-01-01,0"])
    expect run_log(log, "two", "--after one").stderr.lines() == [
      "settle: warning: MOVED has no contract, so 26888 kg is surplus",
      "settle: warning: NEW has no contract, so 26888 kg is surplus",
      "settle: warning: PARTLY has no contract, so 26888 kg is surplus",
    ]
  })
}
