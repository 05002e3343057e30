// --forget-before, and the runs that follow it.
import server/scenarios { CommandResult, write_file }
import ../main {
  cells_of, example_contracts, files_in, go_on, next_trip_log, rows_of, run_log, usual_readings,
  with_tool,
}

// The folder "one" of `with_dawn`, as it was saved before unsettled lines left any trace.
const second_format_chain: [u8] = embed "../../test/second-format-chain.bin"

// The same folder, as it has been saved since then.
const third_format_chain: [u8] = embed "../../test/third-format-chain.bin"

const week_log = """
  GROSS 2027-01-05T06:00:00-03:00 AAA1A11 BOA-VISTA 42000kg
  TEST 2027-01-05T06:10:00-03:00 AAA1A11 {usual_readings}
  TARE 2027-01-05T06:50:00-03:00 AAA1A11 14000kg
  GROSS 2027-01-05T07:00:00-03:00 BBB2B22 SANTA-FE 42000kg
  TARE 2027-01-05T07:45:00-03:00 BBB2B22 14000kg
  GROSS 2027-01-10T21:00:00-03:00 DDD4D44 SANTA-FE 42000kg
  GROSS 2027-01-10T23:40:00-03:00 CCC3C33 SANTA-FE 42000kg
  TARE 2027-01-11T00:30:00-03:00 CCC3C33 14000kg
  GROSS 2027-01-12T06:00:00-03:00 EEE5E55 SANTA-FE 42000kg
  TEST 2027-01-12T06:10:00-03:00 EEE5E55 {usual_readings}
  TARE 2027-01-12T06:50:00-03:00 EEE5E55 14000kg
  """

const stragglers_log = """
  TEST 2027-01-10T23:50:00-03:00 CCC3C33 {usual_readings}
  TEST 2027-01-10T21:10:00-03:00 DDD4D44 {usual_readings}
  TARE 2027-01-10T21:50:00-03:00 DDD4D44 14000kg
  TARE 2027-01-12T06:50:00-03:00 EEE5E55 14000kg
  """

const forget_old_visits = "--forget-before 2027-01-11T00:00:00-03:00"

// The folder "one" forgets the first two visits, of which one was settled.
fn with_week(scene: fn()) {
  with_tool(() => {
    expect run_log(week_log, "one", forget_old_visits) == CommandResult {
      stdout: "5 visits: 2 settled, 3 incomplete\nforgot 2 visits, 1 not settled\n",
    }

    scene()
  })
}

const untested_log = """
  GROSS 2027-01-08T06:10:00-03:00 AAA1A11 BOA-VISTA 42000kg
  GROSS 2027-01-08T06:15:00-03:00 BBB2B22 SANTA-FE 42000kg
  TARE 2027-01-08T06:50:00-03:00 BBB2B22 14000kg
  TARE 2027-01-08T06:55:00-03:00 AAA1A11 14000kg
  """

// The same two loads with their results. BBB2B22's TARE has been corrected to a later time.
const completed_log = """
  GROSS 2027-01-08T06:10:00-03:00 AAA1A11 BOA-VISTA 42000kg
  GROSS 2027-01-08T06:15:00-03:00 BBB2B22 SANTA-FE 42000kg
  TEST 2027-01-08T06:20:00-03:00 AAA1A11 {usual_readings}
  TEST 2027-01-08T06:25:00-03:00 BBB2B22 {usual_readings}
  TARE 2027-01-08T06:55:00-03:00 AAA1A11 14000kg
  TARE 2027-01-08T06:58:00-03:00 BBB2B22 14000kg
  """

const dawn_log = """
  GROSS 2027-01-08T05:10:00-03:00 DDD4D44 BOA-VISTA 42000kg
  TEST 2027-01-08T05:20:00-03:00 DDD4D44 {usual_readings}
  TARE 2027-01-08T05:55:00-03:00 DDD4D44 14000kg
  GROSS 2027-01-08T06:00:00-03:00 CCC3C33 SANTA-FE 42000kg
  GROSS 2027-01-08T06:10:00-03:00 BBB2B22 BOA-VISTA 42000kg
  TEST 2027-01-08T06:20:00-03:00 BBB2B22 {usual_readings}
  TARE 2027-01-08T06:40:00-03:00 CCC3C33 14000kg
  GROSS 2027-01-08T06:50:00-03:00 AAA1A11 SANTA-FE 52000kg
  GROSS 2027-01-08T06:50:00-03:00 AAA1A11 BOA-VISTA 42000kg
  TARE 2027-01-08T06:55:00-03:00 BBB2B22 14000kg
  GROSS 2027-01-08T06:55:00-03:00 BBB2B22 BOA-VISTA 42000kg
  TEST 2027-01-08T08:10:00-03:00 CCC3C33 {usual_readings}
  TARE 2027-01-08T08:40:00-03:00 CCC3C33 15000kg
  """

const dawn_repeats = """
  GROSS 2027-01-08T06:00:00-03:00 CCC3C33 SANTA-FE 42000kg
  GROSS 2027-01-08T06:50:00-03:00 AAA1A11 SANTA-FE 52000kg
  GROSS 2027-01-08T06:50:00-03:00 AAA1A11 BOA-VISTA 42000kg
  TARE 2027-01-08T06:55:00-03:00 BBB2B22 14000kg
  TEST 2027-01-08T07:02:00-03:00 AAA1A11 {usual_readings}
  TEST 2027-01-08T07:05:00-03:00 BBB2B22 {usual_readings}
  TARE 2027-01-08T07:25:00-03:00 AAA1A11 14000kg
  TARE 2027-01-08T07:30:00-03:00 BBB2B22 14000kg
  """

const forget_dawn = "--forget-before 2027-01-08T07:00:00-03:00"

// The folder "one" forgets each truck's first visit, and keeps the second of the three that have
// one.
fn with_dawn(scene: fn()) {
  with_tool(() => {
    write_file("contracts.csv", example_contracts.replace(",30000", ",150000"))
    expect run_log(dawn_log, "one", forget_dawn) == CommandResult {
      stdout: "7 visits: 2 settled, 5 incomplete\nforgot 4 visits, 2 not settled\n",
    }

    scene()
  })
}

// What's kept and what's forgotten.

test "a chain that forgets keeps its recent visits, its open ones and its contracts"
    with scenarios {
  with_week(() => {
    expect go_on(stragglers_log, "two", "one")
      == CommandResult { stdout: "3 visits: 2 settled, 0 incomplete, 1 already settled\n" }
    expect cells_of("settlements.csv", "two").map(row => "{row[2]} {row[4]}")
      == ["DDD4D44 log1:6 2 3", "CCC3C33 log1:7 1 log1:8"]
    expect rows_of("open-contracts.csv", "two").has("PC-150,SANTA-FE,2026-10-05,39336")

    // One visit's last line has just this time, so it's kept for a second more.
    three = run_log(next_trip_log, "three", "--after two --forget-before 2027-01-12T09:50:00Z")
    expect three.stdout
      == "1 visit: 1 settled, 0 incomplete, 0 already settled\nforgot 2 visits, 0 not settled\n"
    expect three.stderr.contains("settle: warning: PC-101 starts with 0 kg open, not 20000")
    expect go_on(
      "# no trucks today",
      "four",
      "three",
      "--forget-before 2027-01-12T09:50:01Z",
    ).stdout
      == "0 visits: 0 settled, 0 incomplete, 0 already settled\nforgot 1 visit, 0 not settled\n"
  })
}

test "a late result for a forgotten load is listed by itself" with scenarios {
  late_result = "TEST 2027-01-05T07:10:00-03:00 BBB2B22 {usual_readings}"
  with_week(() => {
    expect go_on(late_result, "late", "one", "--forget-before 2027-01-01T00:00:00-03:00").stdout
      == "1 visit: 0 settled, 1 incomplete, 0 already settled\nforgot 0 visits, 0 not settled\n"
    expect rows_of("incomplete.csv", "late")
      == ["1,2027-01-05T07:10:00-03:00,BBB2B22,,1,no GROSS and no TARE"]
  })
}

// Forgotten lines that are given again.

test "a log that's run again after its visits were forgotten pays nothing twice" with scenarios {
  with_week(() => {
    expect go_on("", "two", "one").exit_code == 0
    expect go_on(week_log, "again", "two")
      == CommandResult { stdout: "5 visits: 0 settled, 3 incomplete, 2 already settled\n" }
  })
}

test "part of a paid load is already settled, even once it's forgotten" with scenarios {
  with_dawn(() => {
    expect go_on(dawn_log.lines()[1..3].join("\n"), "paid", "one", forget_dawn) == CommandResult {
      stdout: "1 visit: 0 settled, 0 incomplete, 1 already settled\nforgot 1 visit, 0 not settled\n",
    }
  })
}

test "forgotten lines that are given again leave their trucks' later visits alone" with scenarios {
  with_dawn(() => {
    expect go_on(dawn_repeats, "two", "one")
      == CommandResult { stdout: "5 visits: 2 settled, 2 incomplete, 1 already settled\n" }
    expect cells_of("allocations.csv", "two").map(row => row[2..].join(","))
      == ["AAA1A11,BOA-VISTA,log1:9 5 7,PC-207,26888", "BBB2B22,BOA-VISTA,log1:11 6 8,PC-207,26888"]
    expect cells_of("incomplete.csv", "two").map(row => row[2..].join(","))
      == ["CCC3C33,SANTA-FE,1,no TEST and no TARE", "AAA1A11,SANTA-FE,2,no TEST and no TARE"]
  })
}

test "a forgotten load is settled when it's given whole, but not on a later TARE" with scenarios {
  with_tool(() => {
    expect run_log(untested_log, "one", "--forget-before 2027-01-08T08:00:00-03:00").stdout
      == "2 visits: 0 settled, 2 incomplete\nforgot 2 visits, 2 not settled\n"
    expect go_on(completed_log, "two", "one")
      == CommandResult { stdout: "3 visits: 1 settled, 2 incomplete, 0 already settled\n" }
    expect cells_of("allocations.csv", "two").map(row => row[2..].join(","))
      == ["AAA1A11,BOA-VISTA,1 3 5,PC-101,20000", "AAA1A11,BOA-VISTA,1 3 5,PC-207,6888"]
    expect cells_of("incomplete.csv", "two").map(row => row[2..].join(","))
      == ["BBB2B22,SANTA-FE,2 4,no TARE", "BBB2B22,,6,no GROSS and no TEST"]
  })
}

// Earlier releases' folders.

test "a folder that kept only its settled lines' fingerprints can still be followed"
    with scenarios {
  with_dawn(() => {
    write_file("one/chain.bin", second_format_chain)
    log = dawn_repeats.lines().filter(line => line.contains("BBB2B22")).join("\n")
    expect go_on(log, "two", "one")
      == CommandResult { stdout: "2 visits: 1 settled, 0 incomplete, 1 already settled\n" }
  })
}

test "a folder that kept its unsettled lines' traces too can still be followed" with scenarios {
  with_dawn(() => {
    expected = go_on(dawn_repeats, "two", "one")
    write_file("one/chain.bin", third_format_chain)
    expect go_on(dawn_repeats, "again", "one") == expected
    expect files_in("again") == files_in("two")
  })
}
