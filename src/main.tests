// Tests README.md's example, and has the helpers for the other tests of the whole command, which
// are in command/ by subject. All run the real main on a simulated machine that has example/'s
// files.
import server/scenarios { CommandResult, read_file, read_file_bytes, run_command, write_file }
import ./samples

// Inputs.

pub const example_log: Str = embed "../example/scale.log"
pub const saturday_log: Str = embed "../example/saturday.log"
pub const example_tables: Str = embed "../example/deductions.csv"
pub const example_contracts: Str = embed "../example/contracts.csv"

// With these readings, a net weight of 28,000 kg is accepted as 26,888 kg.
pub const usual_readings = "moisture=15.2% impurities=1.5% damage=3%"

// A trip with the weights, seller and readings of the example's first load.
pub fn usual_trip(
  truck: Str,
  gross_kg: Int = 42_000,
  tare_kg: Int = 14_000,
  seller: Str = "BOA-VISTA",
  readings: Str = usual_readings,
  hour: Str = "06",
) -> Text {
  samples.trip(truck, gross_kg, tare_kg, seller, readings, hour)
}

pub const next_trip_log = """
  GROSS 2027-01-13T06:00:00-03:00 AAA1A11 BOA-VISTA 42000kg
  TEST 2027-01-13T06:10:00-03:00 AAA1A11 {usual_readings}
  TARE 2027-01-13T06:50:00-03:00 AAA1A11 14000kg
  """

// Running the command.

pub fn with_tool(scene: fn()) {
  scenarios.run(
    main,
    autostart: false,
    files: [
      ("scale.log", example_log),
      ("tables.csv", example_tables),
      ("contracts.csv", example_contracts),
    ],
    scene,
  )
}

pub fn command(out: Str = "day", options: Str = "", contracts: Str = "contracts.csv") -> Text {
  "--log scale.log --deductions tables.csv --contracts {contracts} --out {out} {options}".trim()
}

// Each log takes the place of the one before.
pub fn run_log(
  log: Str,
  out: Str = "day",
  options: Str = "",
  contracts: Str = "contracts.csv",
) -> CommandResult {
  write_file("scale.log", log)
  run_command(command(out, options, contracts))
}

// Runs a log after an earlier run, with the contracts that that one left open.
pub fn go_on(log: Str, out: Str, after: Str, options: Str = "") -> CommandResult {
  run_log(log, out, "--after {after} {options}", "{after}/open-contracts.csv")
}

// Reading its results.

pub const result_names: List<Text> = [
  "settlements.csv", "allocations.csv", "incomplete.csv", "open-contracts.csv",
]

pub fn files_in(folder: Str) -> List<List<u8>?> {
  (result_names + ["chain.bin"]).map(name => read_file_bytes("{folder}/{name}"))
}

// A result file's rows, without its header.
pub fn rows_of(name: Str, folder: Str = "day") -> List<Text> {
  text = read_file("{folder}/{name}") else panic("the file wasn't written")
  text.lines()[1..].map(line => Text(line))
}

pub fn cells_of(name: Str, folder: Str = "day") -> List<List<Text>> {
  rows_of(name, folder).map(row => row.split(',').map(cell => Text(cell)))
}

// The truck and the reason in each row of incomplete.csv.
pub fn reasons() -> List<Text> { cells_of("incomplete.csv").map(row => "{row[2]}: {row[5]}") }

// Each settlement, without its number, its lines or the two columns that depend on the contracts.
pub fn loads_in(folder: Str) -> List<Text> {
  cells_of("settlements.csv", folder).map(row => (row[1..4] + row[5..row.size - 2]).join(","))
}

// The example.

test "the example is settled" with scenarios {
  with_tool(() => {
    expect run_command(command()) == CommandResult { stdout: "3 visits: 2 settled, 1 incomplete\n" }

    morning = "1,2027-01-08T06:10:00-03:00,ABC1D23,BOA-VISTA,1 3 4"
    afternoon = "3,2027-01-08T14:30:00-03:00,ABC1D23,BOA-VISTA,6 7 8"
    expect rows_of("settlements.csv") == [
      "{morning},42000,14000,28000,1.50,1.00,280,15.20,3.00,832,3.00,0.00,0,26888,26888,0",
      "{afternoon},43100,13960,29140,0.90,0.00,0,13.80,0.00,0,9.10,2.00,583,28557,23112,5445",
    ]
    expect rows_of("allocations.csv")
      == ["{morning},PC-101,20000", "{morning},PC-207,6888", "{afternoon},PC-207,23112"]
    expect rows_of("incomplete.csv") == ["2,2027-01-08T06:15:00-03:00,QRS4E56,SANTA-FE,2 5,no TEST"]
    expect rows_of("open-contracts.csv") == ["PC-150,SANTA-FE,2026-10-05,120000"]
  })
}

test "the example's second day settles the load whose result came late" with scenarios {
  with_tool(() => {
    expect run_log(example_log, "friday").exit_code == 0
    expect go_on(saturday_log, "saturday", "friday")
      == CommandResult { stdout: "3 visits: 1 settled, 1 incomplete, 1 already settled\n" }
    expect rows_of("allocations.csv", "saturday")
      == ["1,2027-01-08T06:15:00-03:00,QRS4E56,SANTA-FE,log1:2 2 log1:5,PC-150,25905"]
  })
}
