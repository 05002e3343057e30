// What's accepted and what's refused in the log, the desk's files and the command line.
import server/scenarios { CommandResult, read_file, run_command, write_file }
import ../main {
  command, example_contracts, example_log, example_tables, files_in, reasons, rows_of, run_log,
  usual_trip, with_tool,
}

fn expect_refusal(stderr: Str) {
  expect run_command(command()) == CommandResult { exit_code: 1, stderr }
  expect read_file("day/settlements.csv") is none
}

// The log.

test "joined logs are accepted if each began with a byte order mark" with scenarios {
  logs = [usual_trip("A"), usual_trip("A", hour: "12"), "# no trucks after 13:00\n"]
  with_tool(() => {
    expect run_log(logs.map(log => "\u{feff}{log}").join(""))
      == CommandResult { stdout: "2 visits: 2 settled, 0 incomplete\n" }
  })
}

test "nothing is settled from a log with unreadable lines" with scenarios {
  with_tool(() => {
    write_file("scale.log", example_log.replace("14000kg", "14").replace("13.8%", "13,8%"))
    expect_refusal(
      "settle: scale.log: expected a weight, such as 14000kg, on line 4\n"
        + "settle: scale.log: expected readings such as moisture=14.25%, from 0% to 100%, on line 7\n"
    )
  })
}

test "a reading that was cut short isn't settled as a smaller one" with scenarios {
  with_tool(() => {
    write_file("scale.log", usual_trip("A", readings: "moisture=15.2% impurities=1.5% damage=1"))
    expect_refusal(
      "settle: scale.log: expected readings such as moisture=14.25%, from 0% to 100%, on line 2\n"
    )
  })
}

// A cut between two readings leaves a line that can be read, but the load then lacks a reading.
test "no load is settled if any of its lines was cut short" with scenarios {
  lines = usual_trip("A").lines().map(line => Text(line))
  at = each(0..3)
  with_tool(
    () => for size in 0..lines[at].size {
      var damaged = copy lines
      damaged[at].truncate(size)
      ran = run_log(damaged.join("\n"), "day{size}")
      expect ran.exit_code == 1 or ran.stdout == "1 visit: 0 settled, 1 incomplete\n"
    }
  )
}

// The desk's files.

test "a mistake in one of the desk's files names that file" with scenarios {
  with_tool(() => {
    write_file("contracts.csv", example_contracts.replace("PC-150", "PC-101"))
    expect_refusal("settle: contracts.csv: contract PC-101 is listed twice, on line 4\n")
    write_file("tables.csv", example_contracts)
    expect_refusal("settle: tables.csv: the header has no column factor\n")
  })
}

test "an empty row doesn't hide the table below it" with scenarios {
  with_tool(() => {
    write_file("tables.csv", example_tables.replace("damage,8", ",,\ndamage,8"))
    expect run_log(usual_trip("A", readings: "moisture=15.2% impurities=1.5% damage=16%"))
      == CommandResult { stdout: "1 visit: 0 settled, 1 incomplete\n" }
    expect reasons() == ["A: damage of 16.00% is beyond its table"]
  })
}

test "rows of empty cells and repeated notes columns give the usual results" with scenarios {
  with_tool(() => {
    write_file("tables.csv", " \n" + example_tables.replace("moisture,14", " \n,\nmoisture,14"))
    write_file(
      "contracts.csv",
      ",,,\ncontract,seller,signed,open_kg,notes,notes\nPC-207,BOA-VISTA,2026-11-20,30000,by rail,\n"
        + ",,\nPC-101,BOA-VISTA,2026-09-02,20000,,late\n \n",
    )
    expect run_log(usual_trip("A"))
      == CommandResult { stdout: "1 visit: 1 settled, 0 incomplete\n" }
    expect rows_of("open-contracts.csv") == ["PC-207,BOA-VISTA,2026-11-20,23112"]
  })
}

test "a short row, or a needed column that's there twice, stops the run at its line"
    with scenarios {
  with_tool(() => {
    write_file("contracts.csv", ",,,\ncontract,seller,signed,open_kg\n,,\nPC-101,BOA-VISTA,20000\n")
    expect_refusal(
      "settle: contracts.csv: a row has a different number of cells than the header, on line 4\n"
    )
    write_file("contracts.csv", "contract,seller,signed,open_kg,open_kg\nPC-101,A,2026-09-02,2,5\n")
    expect_refusal("settle: contracts.csv: two columns have the same name, on line 1\n")
  })
}

test "a note may span lines" with scenarios {
  with_tool(() => {
    write_file(
      "contracts.csv",
      "contract,seller,signed,open_kg,notes\n"
        + "PC-101,BOA-VISTA,2026-09-02,20000,\"by rail,\nor by barge\"\n",
    )
    expect run_log(usual_trip("AAA1A11", gross_kg: 42_050, seller: "TRES-RIOS")) == CommandResult {
      stdout: "1 visit: 1 settled, 0 incomplete\n",
      stderr: "settle: warning: TRES-RIOS has no contract, so 26936 kg is surplus\n",
    }

    expect rows_of("open-contracts.csv") == ["PC-101,BOA-VISTA,2026-09-02,20000"]
  })
}

test "a factor whose rows aren't together stops the run" with scenarios {
  with_tool(() => {
    write_file(
      "tables.csv",
      "factor,up_to_percent,deduct_percent\nmoisture,14,0\nimpurities,2,1\nmoisture,16,3\n",
    )
    expect_refusal("settle: tables.csv: the rows for moisture must be together, on line 4\n")
  })
}

test "a contract with no date stops the run" with scenarios {
  with_tool(() => {
    write_file("contracts.csv", example_contracts.replace("2026-09-02", ""))
    expect_refusal("settle: contracts.csv: signed: must be a date, such as 2026-01-02, on line 3\n")
  })
}

// The command line.

test "every file has to be named" with scenarios {
  with_tool(() => { expect run_command("--log scale.log").exit_code == 2 })
}

test "an option that's given twice is refused, so that neither value is ignored" with scenarios {
  (option, value) = each(
    ("--log", "scale.log"),
    ("--deductions", "tables.csv"),
    ("--contracts", "contracts.csv"),
    ("--out", "night"),
    ("--max-stay", "2h"),
    ("--after", "monday"),
    ("--forget-before", "2027-01-11T00:00:00-03:00"),
  )
  with_tool(() => {
    optional = "--max-stay 4h --after sunday --forget-before 2027-01-12T00:00:00-03:00"
    expect run_command("{option} {value} {command()} {optional}")
      == CommandResult { exit_code: 2, stderr: "settle: {option} was given twice (see --help)\n" }
    expect read_file("day/settlements.csv") is none
  })
}

test "--forget-before takes only a time that a log could have" with scenarios {
  wrong = each(
    "2027-01-11T00:00:00",
    "2027-01-11",
    "2027-01-11 00:00:00Z",
    " 2027-01-11T00:00:00Z",
    "2027-02-30T00:00:00Z",
    "7d",
    "",
  )
  with_tool(() => {
    ran = run_command(command(options: "--forget-before '{wrong}'"))
    expect ran.exit_code == 2 and ran.stdout == ""
    expect ran.stderr.contains("--forget-before") and ran.stderr.contains("a time with its offset")
    expect files_in("day").all(file => file is none)
  })
}
