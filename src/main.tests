// These tests run the real main on a simulated machine, which starts with the files in example/.
import server/scenarios {
  CommandResult, check_all_or_nothing, check_concurrent, read_file, read_file_bytes, remove_file,
  run_command, write_file,
}
import ./draws
import ./model
import ./samples { gross, sample, tare }

pub const example_log: Str = embed "../example/scale.log"
const saturday_log: Str = embed "../example/saturday.log"
pub const example_tables: Str = embed "../example/deductions.csv"
pub const example_contracts: Str = embed "../example/contracts.csv"

// The example's first day, as it was saved before a chain could forget.
const first_format_chain: [u8] = embed "../test/first-format-chain.bin"

// The folder "one" of `with_dawn`, as it was saved before unsettled lines left any trace.
const second_format_chain: [u8] = embed "../test/second-format-chain.bin"

// The same folder, as it has been saved since then.
const third_format_chain: [u8] = embed "../test/third-format-chain.bin"

pub fn command(out: Str = "day", options: Str = "", contracts: Str = "contracts.csv") -> Text {
  "--log scale.log --deductions tables.csv --contracts {contracts} --out {out} {options}".trim()
}

pub fn with_tool(scene: fn()) {
  scenarios.run(
    main,
    autostart: false,
    files: [
      ("scale.log", example_log),
      ("tables.csv", example_tables),
      ("contracts.csv", example_contracts),
    ],
    scene,
  )
}

// A result file's rows, without its header.
pub fn rows_of(name: Str, folder: Str = "day") -> List<Text> {
  text = read_file("{folder}/{name}") else panic("the file wasn't written")
  text.lines()[1..].map(line => Text(line))
}

pub fn cells_of(name: Str, folder: Str = "day") -> List<List<Text>> {
  rows_of(name, folder).map(row => row.split(',').map(cell => Text(cell)))
}

// The truck and the reason in each row of incomplete.csv.
pub fn reasons() -> List<Text> { cells_of("incomplete.csv").map(row => "{row[2]}: {row[5]}") }

// With these readings, a net weight of 28,000 kg is accepted as 26,888 kg.
pub const usual_readings = "moisture=15.2% impurities=1.5% damage=3%"

// A trip with the weights, seller and readings of the example's first load.
pub fn usual_trip(
  truck: Str,
  gross_kg: Int = 42_000,
  tare_kg: Int = 14_000,
  seller: Str = "BOA-VISTA",
  readings: Str = usual_readings,
  hour: Str = "06",
) -> Text {
  samples.trip(truck, gross_kg, tare_kg, seller, readings, hour)
}

test "the example is settled" with scenarios {
  with_tool(() => {
    expect run_command(command()) == CommandResult { stdout: "3 visits: 2 settled, 1 incomplete\n" }

    morning = "1,2027-01-08T06:10:00-03:00,ABC1D23,BOA-VISTA,1 3 4"
    afternoon = "3,2027-01-08T14:30:00-03:00,ABC1D23,BOA-VISTA,6 7 8"
    expect rows_of("settlements.csv") == [
      "{morning},42000,14000,28000,1.50,1.00,280,15.20,3.00,832,3.00,0.00,0,26888,26888,0",
      "{afternoon},43100,13960,29140,0.90,0.00,0,13.80,0.00,0,9.10,2.00,583,28557,23112,5445",
    ]
    expect rows_of("allocations.csv")
      == ["{morning},PC-101,20000", "{morning},PC-207,6888", "{afternoon},PC-207,23112"]
    expect rows_of("incomplete.csv") == ["2,2027-01-08T06:15:00-03:00,QRS4E56,SANTA-FE,2 5,no TEST"]
    expect rows_of("open-contracts.csv") == ["PC-150,SANTA-FE,2026-10-05,120000"]
  })
}

// Writes the desk's files, and returns its options.
fn set_up(desk: draws.Desk) -> Text {
  write_file("tables.csv", draws.tables_of(desk.tables))
  write_file("contracts.csv", draws.contracts_of(desk.deals))
  var options = ""
  if desk.max_stay is some(given) { options.add(" --max-stay {given.minutes()}m") }
  if desk.forget_before is some(cutoff) { options.add(" --forget-before {cutoff.stamp()}") }
  options
}

fn text_of(log: [draws.Line]) -> Text { log.map(line => line.text).join("\n") }

fn expect_books(ran: CommandResult, folder: Str, expected: model.Books) {
  expect ran.exit_code == 0
  expect ran.stdout == "{expected.summary}\n"
  expect ran.stderr.lines().map(line => Text(line)) == expected.warnings

  expect rows_of("settlements.csv", folder) == expected.settlements
  expect rows_of("allocations.csv", folder) == expected.allocations
  expect rows_of("incomplete.csv", folder) == expected.incomplete
  expect rows_of("open-contracts.csv", folder) == expected.open
}

test "the results match a model of what really happened" (
  trips: List<draws.Trip>,
  tables: draws.Tables,
  deals: List<draws.Deal>,
  max_stay: draws.Limit?,
) with scenarios {
  log = draws.log_of(trips)
  desk = draws.Desk { tables, deals: deals.map(deal => some(deal)), max_stay, forget_before: none }
  with_tool(() => {
    expect_books(run_log(text_of(log), "day", set_up(desk)), "day", model.books_of(trips, desk))

    // Apart from reprints, each line of the log is in just one visit, settled or not.
    listed = (cells_of("settlements.csv") + cells_of("incomplete.csv")).flat_map(
      row => row[4].words().map(word => number_in(word))
    )
    expect listed.size == log.count(line => not line.is_reprint)
    for place, line in log { expect listed.has(place + 1) == not line.is_reprint }
  })
}

const next_trip_log = """
  GROSS 2027-01-13T06:00:00-03:00 AAA1A11 BOA-VISTA 42000kg
  TEST 2027-01-13T06:10:00-03:00 AAA1A11 {usual_readings}
  TARE 2027-01-13T06:50:00-03:00 AAA1A11 14000kg
  """

const first_load_log = """
  GROSS 2027-01-11T21:00:00-03:00 AAA1A11 BOA-VISTA 42000kg
  TEST 2027-01-11T21:10:00-03:00 AAA1A11 {usual_readings}
  TARE 2027-01-11T21:50:00-03:00 AAA1A11 14000kg
  """

const monday_log = """
  {first_load_log}
  GROSS 2027-01-11T22:00:00-03:00 BBB2B22 SANTA-FE 42000kg
  TARE 2027-01-11T22:45:00-03:00 BBB2B22 14000kg
  GROSS 2027-01-11T23:40:00-03:00 CCC3C33 BOA-VISTA 42000kg
  TEST 2027-01-11T23:50:00-03:00 CCC3C33 {usual_readings}
  """

const tuesday_log = """
  TARE 2027-01-12T00:50:00Z aaa1a11 14000kg
  TARE 2027-01-12T00:30:00-03:00 CCC3C33 14000kg
  TEST 2027-01-11T22:10:00-03:00 BBB2B22 {usual_readings}
  """

// AAA1A11's first load once more, and then its next.
const wednesday_log = "{first_load_log}\n{next_trip_log}"

const thursday_log = """
  GROSS 2027-01-11T21:00:00-03:00 AAA1A11 BOA-VISTA 42500kg
  TEST 2027-01-11T21:10:00-03:00 AAA1A11 {usual_readings}
  TARE 2027-01-11T21:50:00-03:00 AAA1A11 14000kg
  TEST 2027-01-11T23:55:00-03:00 CCC3C33 moisture=14% impurities=1% damage=3%
  """

const result_names: List<Text> = [
  "settlements.csv", "allocations.csv", "incomplete.csv", "open-contracts.csv",
]

// Each log takes the place of the one before.
pub fn run_log(
  log: Str,
  out: Str = "day",
  options: Str = "",
  contracts: Str = "contracts.csv",
) -> CommandResult {
  write_file("scale.log", log)
  run_command(command(out, options, contracts))
}

// Runs a log after an earlier run, with the contracts that that one left open.
fn go_on(log: Str, out: Str, after: Str, options: Str = "") -> CommandResult {
  run_log(log, out, "--after {after} {options}", "{after}/open-contracts.csv")
}

pub fn files_in(folder: Str) -> List<List<u8>?> {
  (result_names + ["chain.bin"]).map(name => read_file_bytes("{folder}/{name}"))
}

fn with_monday(scene: fn()) {
  with_tool(() => {
    expect run_log(monday_log, "monday")
      == CommandResult { stdout: "3 visits: 1 settled, 2 incomplete\n" }
    scene()
  })
}

fn expect_tuesday_is_settled() {
  expect run_log(tuesday_log, "tuesday", "--after monday") == CommandResult {
    stdout: "3 visits: 2 settled, 0 incomplete, 1 already settled\n",
    stderr: "settle: warning: PC-101 starts with 0 kg open, not 20000\n"
      + "settle: warning: PC-207 starts with 23112 kg open, not 30000\n",
  }

  late_result = "2,2027-01-11T22:00:00-03:00,BBB2B22,SANTA-FE,log1:4 3 log1:5"
  in_the_yard = "3,2027-01-11T23:40:00-03:00,CCC3C33,BOA-VISTA,log1:6 log1:7 2"
  weights = "42000,14000,28000,1.50,1.00,280,15.20,3.00,832,3.00,0.00,0,26888"
  expect rows_of("settlements.csv", "tuesday")
    == ["{late_result},{weights},26888,0", "{in_the_yard},{weights},23112,3776"]
  expect rows_of("allocations.csv", "tuesday")
    == ["{late_result},PC-150,26888", "{in_the_yard},PC-207,23112"]
  expect rows_of("incomplete.csv", "tuesday").is_empty()
  expect rows_of("open-contracts.csv", "tuesday") == ["PC-150,SANTA-FE,2026-10-05,93112"]
}

test "the example's second day settles the load whose result came late" with scenarios {
  with_tool(() => {
    expect run_log(example_log, "friday").exit_code == 0
    expect go_on(saturday_log, "saturday", "friday")
      == CommandResult { stdout: "3 visits: 1 settled, 1 incomplete, 1 already settled\n" }
    expect rows_of("allocations.csv", "saturday")
      == ["1,2027-01-08T06:15:00-03:00,QRS4E56,SANTA-FE,log1:2 2 log1:5,PC-150,25905"]
  })
}

test "a folder from before chains could forget can still be followed" with scenarios {
  with_tool(() => {
    expect run_log(example_log, "friday").exit_code == 0
    expected = go_on(saturday_log, "saturday", "friday")
    write_file("friday/chain.bin", first_format_chain)
    expect go_on(saturday_log, "again", "friday") == expected
    expect files_in("again") == files_in("saturday")
  })
}

test "four days in a row settle each load once" with scenarios {
  with_monday(() => {
    monday = files_in("monday")
    expect_tuesday_is_settled()
    expect files_in("monday") == monday

    for name in result_names + ["chain.bin"] { remove_file("monday/{name}") }
    expect go_on(wednesday_log, "wednesday", "tuesday")
      == CommandResult { stdout: "2 visits: 1 settled, 0 incomplete, 1 already settled\n" }
    expect rows_of("settlements.csv", "wednesday")[0].ends_with(",26888,0,26888")
    expect go_on(thursday_log, "thursday", "wednesday")
      == CommandResult { stdout: "2 visits: 0 settled, 2 incomplete, 0 already settled\n" }

    reason = "shares a line with a settled visit"
    expect rows_of("incomplete.csv", "thursday") == [
      "1,2027-01-11T21:00:00-03:00,AAA1A11,BOA-VISTA,1 log1:2 log1:3,{reason}",
      "2,2027-01-11T23:40:00-03:00,CCC3C33,BOA-VISTA,log1:6 log1:7 4 log2:2,{reason}",
    ]
  })
}

test "a longer stay settles an old visit only when one of its lines is given again" with scenarios {
  long_tare = tare("06:00", "E", 14_000)
  first_log = gross("06:00", "D")
    + gross("06:05", "D", 42_020, "BOA-VISTA")
    + sample("06:15", "D", usual_readings)
    + tare("06:50", "D", 14_000)
    + gross("01:00", "E", seller: "BOA-VISTA")
    + sample("01:10", "E", usual_readings)
    + long_tare
  second_log = sample("08:10", "D", usual_readings) + tare("08:40", "D", 14_100)
  with_tool(() => {
    expect run_log(first_log, "one").stdout == "3 visits: 1 settled, 2 incomplete\n"
    expect go_on(second_log, "two", "one", "--max-stay 9h")
      == CommandResult { stdout: "1 visit: 0 settled, 1 incomplete, 0 already settled\n" }
    expect go_on(long_tare, "three", "two", "--max-stay 9h")
      == CommandResult { stdout: "1 visit: 1 settled, 0 incomplete, 0 already settled\n" }
    expect rows_of("allocations.csv", "three")[0].contains(",log1:5 log1:6 log1:7,")
  })
}

test "editing or deleting the four results has no effect on a later run" with scenarios {
  is_edited = each(true, false)
  with_monday(() => {
    for name in result_names {
      if is_edited { write_file("monday/{name}", "paid") } else { remove_file("monday/{name}") }
    }

    expect_tuesday_is_settled()
  })
}

fn expect_no_run_after(folder: Str, why: Str) {
  expect run_log(tuesday_log, "tuesday", "--after {folder}")
    == CommandResult { exit_code: 1, stderr: "settle: can't go on from {folder}: {why}\n" }
  expect files_in("tuesday").all(file => file is none)
}

test "a folder that's missing, or has only the four results, can't be followed" with scenarios {
  with_monday(() => {
    expect_no_run_after("sunday", "sunday/chain.bin: no such file or folder")
    remove_file("monday/chain.bin")
    expect_no_run_after("monday", "monday/chain.bin: no such file or folder")
  })
}

test "a folder whose chain is damaged or cut short can't be followed" with scenarios {
  with_monday(() => {
    saved = read_file_bytes("monday/chain.bin") else panic("the chain wasn't saved")
    for damaged in [
      List<u8>(),
      copy saved[..saved.size - 1],
      saved.replace("CCC3C33", "CCC3C34"),
      copy "not a saved chain\n".bytes,
    ] {
      write_file("monday/chain.bin", damaged)
      expect_no_run_after("monday", "its chain.bin is damaged or cut short")
    }
  })
}

test "the results can't go in the folder that's followed" with scenarios {
  with_monday(() => {
    monday = files_in("monday")
    expect run_log(tuesday_log, "monday/tuesday", "--after monday") == CommandResult {
      exit_code: 3,
      stderr: "settle: monday/tuesday is inside monday, which --after never changes\n",
    }

    expect run_log(tuesday_log, "monday", "--after monday") == CommandResult {
      exit_code: 3,
      stderr: "settle: monday already exists, and --out must be a new folder\n",
    }

    expect files_in("monday/tuesday").all(file => file is none)
    expect files_in("monday") == monday
    expect run_log(tuesday_log, "monday2", "--after monday").exit_code == 0
  })
}

test "whatever fails, a later run's results are whole or absent" with scenarios {
  with_monday(() => {
    write_file("scale.log", tuesday_log)
    check_all_or_nothing(command("tuesday", "--after monday"))
  })
}

test "runs that follow one folder at the same time don't disturb each other" with scenarios {
  other = each("tuesday", "again")
  with_monday(() => {
    write_file("scale.log", tuesday_log)
    check_concurrent(command("tuesday", "--after monday"), command(other, "--after monday"), busy: [
      "busy",
    ])
  })
}

const week_log = """
  GROSS 2027-01-05T06:00:00-03:00 AAA1A11 BOA-VISTA 42000kg
  TEST 2027-01-05T06:10:00-03:00 AAA1A11 {usual_readings}
  TARE 2027-01-05T06:50:00-03:00 AAA1A11 14000kg
  GROSS 2027-01-05T07:00:00-03:00 BBB2B22 SANTA-FE 42000kg
  TARE 2027-01-05T07:45:00-03:00 BBB2B22 14000kg
  GROSS 2027-01-10T21:00:00-03:00 DDD4D44 SANTA-FE 42000kg
  GROSS 2027-01-10T23:40:00-03:00 CCC3C33 SANTA-FE 42000kg
  TARE 2027-01-11T00:30:00-03:00 CCC3C33 14000kg
  GROSS 2027-01-12T06:00:00-03:00 EEE5E55 SANTA-FE 42000kg
  TEST 2027-01-12T06:10:00-03:00 EEE5E55 {usual_readings}
  TARE 2027-01-12T06:50:00-03:00 EEE5E55 14000kg
  """

const stragglers_log = """
  TEST 2027-01-10T23:50:00-03:00 CCC3C33 {usual_readings}
  TEST 2027-01-10T21:10:00-03:00 DDD4D44 {usual_readings}
  TARE 2027-01-10T21:50:00-03:00 DDD4D44 14000kg
  TARE 2027-01-12T06:50:00-03:00 EEE5E55 14000kg
  """

const forget_old_visits = "--forget-before 2027-01-11T00:00:00-03:00"

// The folder "one" forgets the first two visits, of which one was settled.
fn with_week(scene: fn()) {
  with_tool(() => {
    expect run_log(week_log, "one", forget_old_visits) == CommandResult {
      stdout: "5 visits: 2 settled, 3 incomplete\nforgot 2 visits, 1 not settled\n",
    }

    scene()
  })
}

test "a chain that forgets keeps its recent visits, its open ones and its contracts"
    with scenarios {
  with_week(() => {
    expect go_on(stragglers_log, "two", "one")
      == CommandResult { stdout: "3 visits: 2 settled, 0 incomplete, 1 already settled\n" }
    expect cells_of("settlements.csv", "two").map(row => "{row[2]} {row[4]}")
      == ["DDD4D44 log1:6 2 3", "CCC3C33 log1:7 1 log1:8"]
    expect rows_of("open-contracts.csv", "two").has("PC-150,SANTA-FE,2026-10-05,39336")

    // One visit's last line has just this time, so it's kept for a second more.
    three = run_log(next_trip_log, "three", "--after two --forget-before 2027-01-12T09:50:00Z")
    expect three.stdout
      == "1 visit: 1 settled, 0 incomplete, 0 already settled\nforgot 2 visits, 0 not settled\n"
    expect three.stderr.contains("settle: warning: PC-101 starts with 0 kg open, not 20000")
    expect go_on(
      "# no trucks today",
      "four",
      "three",
      "--forget-before 2027-01-12T09:50:01Z",
    ).stdout
      == "0 visits: 0 settled, 0 incomplete, 0 already settled\nforgot 1 visit, 0 not settled\n"
  })
}

test "a late result for a forgotten load is listed by itself" with scenarios {
  late_result = "TEST 2027-01-05T07:10:00-03:00 BBB2B22 {usual_readings}"
  with_week(() => {
    expect go_on(late_result, "late", "one", "--forget-before 2027-01-01T00:00:00-03:00").stdout
      == "1 visit: 0 settled, 1 incomplete, 0 already settled\nforgot 0 visits, 0 not settled\n"
    expect rows_of("incomplete.csv", "late")
      == ["1,2027-01-05T07:10:00-03:00,BBB2B22,,1,no GROSS and no TARE"]
  })
}

test "a log that's run again after its visits were forgotten pays nothing twice" with scenarios {
  with_week(() => {
    expect go_on("", "two", "one").exit_code == 0
    expect go_on(week_log, "again", "two")
      == CommandResult { stdout: "5 visits: 0 settled, 3 incomplete, 2 already settled\n" }
  })
}

const untested_log = """
  GROSS 2027-01-08T06:10:00-03:00 AAA1A11 BOA-VISTA 42000kg
  GROSS 2027-01-08T06:15:00-03:00 BBB2B22 SANTA-FE 42000kg
  TARE 2027-01-08T06:50:00-03:00 BBB2B22 14000kg
  TARE 2027-01-08T06:55:00-03:00 AAA1A11 14000kg
  """

// The same two loads with their results. BBB2B22's TARE has been corrected to a later time.
const completed_log = """
  GROSS 2027-01-08T06:10:00-03:00 AAA1A11 BOA-VISTA 42000kg
  GROSS 2027-01-08T06:15:00-03:00 BBB2B22 SANTA-FE 42000kg
  TEST 2027-01-08T06:20:00-03:00 AAA1A11 {usual_readings}
  TEST 2027-01-08T06:25:00-03:00 BBB2B22 {usual_readings}
  TARE 2027-01-08T06:55:00-03:00 AAA1A11 14000kg
  TARE 2027-01-08T06:58:00-03:00 BBB2B22 14000kg
  """

test "a forgotten load is settled when it's given whole, but not on a later TARE" with scenarios {
  with_tool(() => {
    expect run_log(untested_log, "one", "--forget-before 2027-01-08T08:00:00-03:00").stdout
      == "2 visits: 0 settled, 2 incomplete\nforgot 2 visits, 2 not settled\n"
    expect go_on(completed_log, "two", "one")
      == CommandResult { stdout: "3 visits: 1 settled, 2 incomplete, 0 already settled\n" }
    expect cells_of("allocations.csv", "two").map(row => row[2..].join(","))
      == ["AAA1A11,BOA-VISTA,1 3 5,PC-101,20000", "AAA1A11,BOA-VISTA,1 3 5,PC-207,6888"]
    expect cells_of("incomplete.csv", "two").map(row => row[2..].join(","))
      == ["BBB2B22,SANTA-FE,2 4,no TARE", "BBB2B22,,6,no GROSS and no TEST"]
  })
}

const dawn_log = """
  GROSS 2027-01-08T05:10:00-03:00 DDD4D44 BOA-VISTA 42000kg
  TEST 2027-01-08T05:20:00-03:00 DDD4D44 {usual_readings}
  TARE 2027-01-08T05:55:00-03:00 DDD4D44 14000kg
  GROSS 2027-01-08T06:00:00-03:00 CCC3C33 SANTA-FE 42000kg
  GROSS 2027-01-08T06:10:00-03:00 BBB2B22 BOA-VISTA 42000kg
  TEST 2027-01-08T06:20:00-03:00 BBB2B22 {usual_readings}
  TARE 2027-01-08T06:40:00-03:00 CCC3C33 14000kg
  GROSS 2027-01-08T06:50:00-03:00 AAA1A11 SANTA-FE 52000kg
  GROSS 2027-01-08T06:50:00-03:00 AAA1A11 BOA-VISTA 42000kg
  TARE 2027-01-08T06:55:00-03:00 BBB2B22 14000kg
  GROSS 2027-01-08T06:55:00-03:00 BBB2B22 BOA-VISTA 42000kg
  TEST 2027-01-08T08:10:00-03:00 CCC3C33 {usual_readings}
  TARE 2027-01-08T08:40:00-03:00 CCC3C33 15000kg
  """

const forget_dawn = "--forget-before 2027-01-08T07:00:00-03:00"

// The folder "one" forgets each truck's first visit, and keeps the second of the three that have
// one.
fn with_dawn(scene: fn()) {
  with_tool(() => {
    write_file("contracts.csv", example_contracts.replace(",30000", ",150000"))
    expect run_log(dawn_log, "one", forget_dawn) == CommandResult {
      stdout: "7 visits: 2 settled, 5 incomplete\nforgot 4 visits, 2 not settled\n",
    }

    scene()
  })
}

test "part of a paid load is already settled, even once it's forgotten" with scenarios {
  with_dawn(() => {
    expect go_on(dawn_log.lines()[1..3].join("\n"), "paid", "one", forget_dawn) == CommandResult {
      stdout: "1 visit: 0 settled, 0 incomplete, 1 already settled\nforgot 1 visit, 0 not settled\n",
    }
  })
}

const dawn_repeats = """
  GROSS 2027-01-08T06:00:00-03:00 CCC3C33 SANTA-FE 42000kg
  GROSS 2027-01-08T06:50:00-03:00 AAA1A11 SANTA-FE 52000kg
  GROSS 2027-01-08T06:50:00-03:00 AAA1A11 BOA-VISTA 42000kg
  TARE 2027-01-08T06:55:00-03:00 BBB2B22 14000kg
  TEST 2027-01-08T07:02:00-03:00 AAA1A11 {usual_readings}
  TEST 2027-01-08T07:05:00-03:00 BBB2B22 {usual_readings}
  TARE 2027-01-08T07:25:00-03:00 AAA1A11 14000kg
  TARE 2027-01-08T07:30:00-03:00 BBB2B22 14000kg
  """

test "forgotten lines that are given again leave their trucks' later visits alone" with scenarios {
  with_dawn(() => {
    expect go_on(dawn_repeats, "two", "one")
      == CommandResult { stdout: "5 visits: 2 settled, 2 incomplete, 1 already settled\n" }
    expect cells_of("allocations.csv", "two").map(row => row[2..].join(","))
      == ["AAA1A11,BOA-VISTA,log1:9 5 7,PC-207,26888", "BBB2B22,BOA-VISTA,log1:11 6 8,PC-207,26888"]
    expect cells_of("incomplete.csv", "two").map(row => row[2..].join(","))
      == ["CCC3C33,SANTA-FE,1,no TEST and no TARE", "AAA1A11,SANTA-FE,2,no TEST and no TARE"]
  })
}

test "a folder that kept only its settled lines' fingerprints can still be followed"
    with scenarios {
  with_dawn(() => {
    write_file("one/chain.bin", second_format_chain)
    log = dawn_repeats.lines().filter(line => line.contains("BBB2B22")).join("\n")
    expect go_on(log, "two", "one")
      == CommandResult { stdout: "2 visits: 1 settled, 0 incomplete, 1 already settled\n" }
  })
}

test "a folder that kept its unsettled lines' traces too can still be followed" with scenarios {
  with_dawn(() => {
    expected = go_on(dawn_repeats, "two", "one")
    write_file("one/chain.bin", third_format_chain)
    expect go_on(dawn_repeats, "again", "one") == expected
    expect files_in("again") == files_in("two")
  })
}

// Runs one log of a chain whose folders are run0, run1 and so on.
fn run_in_chain(index: Int, log: [draws.Line], desk: draws.Desk) -> CommandResult {
  after: Text = if index > 0 { "--after run{index - 1} " } else { "" }
  run_log(text_of(log), "run{index}", after + set_up(desk))
}

test "a chain's results match the model's, whatever it forgets and its logs repeat, lose or change" (
  trips: List<draws.Trip>,
  days: draws.Days,
) with scenarios {
  with_tool(() => {
    var past = model.Past {}
    for index, day in days {
      log = day.log_of(trips)
      expect_books(run_in_chain(index, log, day.desk), "run{index}", past.run(log, day.desk))
    }
  })
}

fn number_in(text: Str) -> Int { text.to_int() else panic("expected a number") }

test "along a chain, no line is settled twice and no contract is overfilled" (
  trips: List<draws.Trip>,
  days: draws.Days,
) with scenarios {
  logs = days.map(day => day.log_of(trips))
  with_tool(() => {
    var settled = List<draws.Line>(), room = Map<Text, Int>()
    for index, day in days {
      expect run_in_chain(index, logs[index], day.desk).exit_code == 0
      for row in cells_of("contracts.csv", ".") {
        _ = room.get_or_insert(row[0], number_in(row[3]))
      }

      for row in cells_of("allocations.csv", "run{index}") { room[row[5]] -= number_in(row[6]) }
      expect room.all((_, kg) => kg >= 0)

      for row in cells_of("settlements.csv", "run{index}") {
        for label in row[4].words() {
          line = match label.trim_prefix("log").cut(':') {
            (log, some(number)) => logs[number_in(log) - 1][number_in(number) - 1]
            (number, none) => logs[index][number_in(number) - 1]
          }

          expect not settled.any(earlier => earlier.repeats(line))
          settled.push(line)
        }
      }
    }
  })
}

test "along a chain, a contract loses weight only to its loads, or with a warning" (
  trips: List<draws.Trip>,
  days: draws.Days,
) with scenarios {
  with_tool(() => {
    var left_kg = Map<Text, Int>()
    for index, day in days {
      ran = run_in_chain(index, day.log_of(trips), day.desk)
      shares = cells_of("allocations.csv", "run{index}")
      still_open = cells_of("open-contracts.csv", "run{index}")
      for id in cells_of("contracts.csv", ".").map(row => row[0]) {
        given_kg = shares.filter(row => row[5] == id).sum(row => number_in(row[6]))
        open_kg = still_open.filter(row => row[0] == id).sum(row => number_in(row[3]))
        if left_kg.get(id) is some(had_kg) and given_kg + open_kg != had_kg {
          expect ran.stderr.contains(
            "{id} is lowered to {given_kg + open_kg} kg open, from {had_kg}\n"
          )
        }

        left_kg[id] = open_kg
      }
    }
  })
}

test "--forget-before never changes its own run's results or warnings" (
  trips: List<draws.Trip>,
  days: draws.Days,
) with scenarios {
  with_tool(
    () => for index, day in days {
      log = day.log_of(trips)
      after: Text = if index > 0 { "--after run{index - 1}" } else { "" }
      options = after + set_up(draws.Desk { ..day.desk, forget_before: none })
      plain = run_log(text_of(log), "plain{index}", options)
      ran = run_in_chain(index, log, day.desk)
      expect ran.exit_code == 0
        and ran.stdout.starts_with(plain.stdout)
        and ran.stderr == plain.stderr
      for name in result_names {
        expect read_file("run{index}/{name}") == read_file("plain{index}/{name}")
      }
    }
  )
}

// Each settlement, without its number, its lines or the two columns that depend on the contracts.
fn loads_in(folder: Str) -> List<Text> {
  cells_of("settlements.csv", folder).map(row => (row[1..4] + row[5..row.size - 2]).join(","))
}

type Cuts = List<u8> where it.size <= 4

test "a log in order of time, cut anywhere, settles the same loads as one run" (
  trips: List<draws.Trip>,
  desk: draws.Desk,
  cuts: Cuts,
) with scenarios {
  log = draws.log_of(trips).sorted_by(line => line.minute)
  edges = (cuts.map(cut => Int(cut) % (log.size + 1)) + [0, log.size]).sorted()
  with_tool(() => {
    var loads = List<Text>()
    for index in 0..edges.size - 1 {
      expect run_in_chain(index, log[edges[index]..edges[index + 1]], desk).exit_code == 0
      loads.append(loads_in("run{index}"))
    }

    expect run_log(text_of(log), "whole", set_up(desk)).exit_code == 0
    expect loads.sorted() == loads_in("whole").sorted()
  })
}

test "the example, cut at any two lines, settles both of its loads once" with scenarios {
  lines = example_log.lines()
  first = each(0..=lines.size)
  second = each(first..=lines.size)
  with_tool(() => {
    expect run_command(command()).exit_code == 0
    expect run_log(lines[..first].join("\n"), "a").exit_code == 0
    expect go_on(lines[first..second].join("\n"), "b", "a").exit_code == 0
    expect go_on(lines[second..].join("\n"), "c", "b").exit_code == 0
    expect loads_in("a") + loads_in("b") + loads_in("c") == loads_in("day")
  })
}
