// --after, by which a run goes on from an earlier one.
import server/scenarios {
  CommandResult, check_all_or_nothing, check_concurrent, read_file_bytes, remove_file, run_command,
  write_file,
}
import ../main {
  command, example_log, files_in, go_on, loads_in, next_trip_log, result_names, rows_of, run_log,
  saturday_log, usual_readings, with_tool,
}
import ../samples { gross, sample, tare }

// The example's first day, as it was saved before a chain could forget.
const first_format_chain: [u8] = embed "../../test/first-format-chain.bin"

const first_load_log = """
  GROSS 2027-01-11T21:00:00-03:00 AAA1A11 BOA-VISTA 42000kg
  TEST 2027-01-11T21:10:00-03:00 AAA1A11 {usual_readings}
  TARE 2027-01-11T21:50:00-03:00 AAA1A11 14000kg
  """

const monday_log = """
  {first_load_log}
  GROSS 2027-01-11T22:00:00-03:00 BBB2B22 SANTA-FE 42000kg
  TARE 2027-01-11T22:45:00-03:00 BBB2B22 14000kg
  GROSS 2027-01-11T23:40:00-03:00 CCC3C33 BOA-VISTA 42000kg
  TEST 2027-01-11T23:50:00-03:00 CCC3C33 {usual_readings}
  """

const tuesday_log = """
  TARE 2027-01-12T00:50:00Z aaa1a11 14000kg
  TARE 2027-01-12T00:30:00-03:00 CCC3C33 14000kg
  TEST 2027-01-11T22:10:00-03:00 BBB2B22 {usual_readings}
  """

// AAA1A11's first load once more, and then its next.
const wednesday_log = "{first_load_log}\n{next_trip_log}"

const thursday_log = """
  GROSS 2027-01-11T21:00:00-03:00 AAA1A11 BOA-VISTA 42500kg
  TEST 2027-01-11T21:10:00-03:00 AAA1A11 {usual_readings}
  TARE 2027-01-11T21:50:00-03:00 AAA1A11 14000kg
  TEST 2027-01-11T23:55:00-03:00 CCC3C33 moisture=14% impurities=1% damage=3%
  """

fn with_monday(scene: fn()) {
  with_tool(() => {
    expect run_log(monday_log, "monday")
      == CommandResult { stdout: "3 visits: 1 settled, 2 incomplete\n" }
    scene()
  })
}

fn expect_tuesday_is_settled() {
  expect run_log(tuesday_log, "tuesday", "--after monday") == CommandResult {
    stdout: "3 visits: 2 settled, 0 incomplete, 1 already settled\n",
    stderr: "settle: warning: PC-101 starts with 0 kg open, not 20000\n"
      + "settle: warning: PC-207 starts with 23112 kg open, not 30000\n",
  }

  late_result = "2,2027-01-11T22:00:00-03:00,BBB2B22,SANTA-FE,log1:4 3 log1:5"
  in_the_yard = "3,2027-01-11T23:40:00-03:00,CCC3C33,BOA-VISTA,log1:6 log1:7 2"
  weights = "42000,14000,28000,1.50,1.00,280,15.20,3.00,832,3.00,0.00,0,26888"
  expect rows_of("settlements.csv", "tuesday")
    == ["{late_result},{weights},26888,0", "{in_the_yard},{weights},23112,3776"]
  expect rows_of("allocations.csv", "tuesday")
    == ["{late_result},PC-150,26888", "{in_the_yard},PC-207,23112"]
  expect rows_of("incomplete.csv", "tuesday").is_empty()
  expect rows_of("open-contracts.csv", "tuesday") == ["PC-150,SANTA-FE,2026-10-05,93112"]
}

fn expect_no_run_after(folder: Str, why: Str) {
  expect run_log(tuesday_log, "tuesday", "--after {folder}")
    == CommandResult { exit_code: 1, stderr: "settle: can't go on from {folder}: {why}\n" }
  expect files_in("tuesday").all(file => file is none)
}

// What a later run settles.

test "four days in a row settle each load once" with scenarios {
  with_monday(() => {
    monday = files_in("monday")
    expect_tuesday_is_settled()
    expect files_in("monday") == monday

    for name in result_names + ["chain.bin"] { remove_file("monday/{name}") }
    expect go_on(wednesday_log, "wednesday", "tuesday")
      == CommandResult { stdout: "2 visits: 1 settled, 0 incomplete, 1 already settled\n" }
    expect rows_of("settlements.csv", "wednesday")[0].ends_with(",26888,0,26888")
    expect go_on(thursday_log, "thursday", "wednesday")
      == CommandResult { stdout: "2 visits: 0 settled, 2 incomplete, 0 already settled\n" }

    reason = "shares a line with a settled visit"
    expect rows_of("incomplete.csv", "thursday") == [
      "1,2027-01-11T21:00:00-03:00,AAA1A11,BOA-VISTA,1 log1:2 log1:3,{reason}",
      "2,2027-01-11T23:40:00-03:00,CCC3C33,BOA-VISTA,log1:6 log1:7 4 log2:2,{reason}",
    ]
  })
}

test "a longer stay settles an old visit only when one of its lines is given again" with scenarios {
  long_tare = tare("06:00", "E", 14_000)
  first_log = gross("06:00", "D")
    + gross("06:05", "D", 42_020, "BOA-VISTA")
    + sample("06:15", "D", usual_readings)
    + tare("06:50", "D", 14_000)
    + gross("01:00", "E", seller: "BOA-VISTA")
    + sample("01:10", "E", usual_readings)
    + long_tare
  second_log = sample("08:10", "D", usual_readings) + tare("08:40", "D", 14_100)
  with_tool(() => {
    expect run_log(first_log, "one").stdout == "3 visits: 1 settled, 2 incomplete\n"
    expect go_on(second_log, "two", "one", "--max-stay 9h")
      == CommandResult { stdout: "1 visit: 0 settled, 1 incomplete, 0 already settled\n" }
    expect go_on(long_tare, "three", "two", "--max-stay 9h")
      == CommandResult { stdout: "1 visit: 1 settled, 0 incomplete, 0 already settled\n" }
    expect rows_of("allocations.csv", "three")[0].contains(",log1:5 log1:6 log1:7,")
  })
}

test "the example, cut at any two lines, settles both of its loads once" with scenarios {
  lines = example_log.lines()
  first = each(0..=lines.size)
  second = each(first..=lines.size)
  with_tool(() => {
    expect run_command(command()).exit_code == 0
    expect run_log(lines[..first].join("\n"), "a").exit_code == 0
    expect go_on(lines[first..second].join("\n"), "b", "a").exit_code == 0
    expect go_on(lines[second..].join("\n"), "c", "b").exit_code == 0
    expect loads_in("a") + loads_in("b") + loads_in("c") == loads_in("day")
  })
}

// The folder that's followed.

test "editing or deleting the four results has no effect on a later run" with scenarios {
  is_edited = each(true, false)
  with_monday(() => {
    for name in result_names {
      if is_edited { write_file("monday/{name}", "paid") } else { remove_file("monday/{name}") }
    }

    expect_tuesday_is_settled()
  })
}

test "a folder from before chains could forget can still be followed" with scenarios {
  with_tool(() => {
    expect run_log(example_log, "friday").exit_code == 0
    expected = go_on(saturday_log, "saturday", "friday")
    write_file("friday/chain.bin", first_format_chain)
    expect go_on(saturday_log, "again", "friday") == expected
    expect files_in("again") == files_in("saturday")
  })
}

test "a folder that's missing, or has only the four results, can't be followed" with scenarios {
  with_monday(() => {
    expect_no_run_after("sunday", "sunday/chain.bin: no such file or folder")
    remove_file("monday/chain.bin")
    expect_no_run_after("monday", "monday/chain.bin: no such file or folder")
  })
}

test "a folder whose chain is damaged or cut short can't be followed" with scenarios {
  with_monday(() => {
    saved = read_file_bytes("monday/chain.bin") else panic("the chain wasn't saved")
    for damaged in [
      List<u8>(),
      copy saved[..saved.size - 1],
      saved.replace("CCC3C33", "CCC3C34"),
      copy "not a saved chain\n".bytes,
    ] {
      write_file("monday/chain.bin", damaged)
      expect_no_run_after("monday", "its chain.bin is damaged or cut short")
    }
  })
}

// Saving a later run.

test "the results can't go in the folder that's followed" with scenarios {
  with_monday(() => {
    monday = files_in("monday")
    expect run_log(tuesday_log, "monday/tuesday", "--after monday") == CommandResult {
      exit_code: 3,
      stderr: "settle: monday/tuesday is inside monday, which --after never changes\n",
    }

    expect run_log(tuesday_log, "monday", "--after monday") == CommandResult {
      exit_code: 3,
      stderr: "settle: monday already exists, and --out must be a new folder\n",
    }

    expect files_in("monday/tuesday").all(file => file is none)
    expect files_in("monday") == monday
    expect run_log(tuesday_log, "monday2", "--after monday").exit_code == 0
  })
}

test "whatever fails, a later run's results are whole or absent" with scenarios {
  with_monday(() => {
    write_file("scale.log", tuesday_log)
    check_all_or_nothing(command("tuesday", "--after monday"))
  })
}

test "runs that follow one folder at the same time don't disturb each other" with scenarios {
  other = each("tuesday", "again")
  with_monday(() => {
    write_file("scale.log", tuesday_log)
    check_concurrent(command("tuesday", "--after monday"), command(other, "--after monday"), busy: [
      "busy",
    ])
  })
}
