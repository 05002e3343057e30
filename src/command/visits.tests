// Which visits a single run settles, and the reasons that it gives for the rest.
import server/scenarios { CommandResult, run_command }
import ../main {
  cells_of, command, example_log, reasons, rows_of, run_log, usual_readings, usual_trip, with_tool,
}

const long_stays = """
  GROSS 2027-01-08T06:10:00-03:00 OUTAGE BOA-VISTA 42000kg
  TEST  2027-01-08T14:40:00-03:00 OUTAGE {usual_readings}
  TARE  2027-01-08T15:10:00-03:00 OUTAGE 14000kg
  GROSS 2027-01-08T06:10:00-03:00 EXACT4H BOA-VISTA 42000kg
  TEST  2027-01-08T06:20:00-03:00 EXACT4H {usual_readings}
  TARE  2027-01-08T10:10:00-03:00 EXACT4H 14000kg
  GROSS 2027-01-08T06:10:00-03:00 OVER4H BOA-VISTA 42000kg
  TEST  2027-01-08T06:20:00-03:00 OVER4H {usual_readings}
  TARE  2027-01-08T10:10:01-03:00 OVER4H 14000kg
  """

const mixed_day_log = """
  GROSS 2027-01-08T06:10:00-03:00 AAA1A11 BOA-VISTA 42000kg
  TEST 2027-01-08T09:20:00Z AAA1A11 moisture=15.2% impurities=1.5% damage=3%
  TARE 2027-01-08T05:55:00-04:00 AAA1A11 14000kg
  TEST 2027-01-08T06:20:00-03:00 aaa1a11 damage=3.00% moisture=15.20% impurities=1.5%
  GROSS 2027-01-08T07:00:00-03:00 BBB2B22 BOA-VISTA 42000kg
  TEST 2027-01-08T07:10:00-03:00 BBB2B22 moisture=15.2% impurities=1.5% damage=3%
  TEST 2027-01-08T07:20:00-03:00 BBB2B22 moisture=14% impurities=1% damage=3%
  TARE 2027-01-08T07:45:00-03:00 BBB2B22 14000kg
  GROSS 2027-01-08T08:00:00-03:00 CCC3C33 SANTA-FE 42000kg
  TEST 2027-01-08T08:10:00-03:00 CCC3C33 moisture=18.01% impurities=1% damage=3%
  TARE 2027-01-08T08:45:00-03:00 CCC3C33 14000kg
  """

test "a day with no trucks leaves every contract open" with scenarios {
  with_tool(() => {
    expect run_log("") == CommandResult { stdout: "0 visits: 0 settled, 0 incomplete\n" }
    expect rows_of("settlements.csv").is_empty()
    expect rows_of("open-contracts.csv").size == 3
  })
}

test "a load with a reprinted test is settled, but not one with a retest or a reading too high"
    with scenarios {
  with_tool(() => {
    expect run_log("{mixed_day_log}\n".replace("\n", "\r\n"))
      == CommandResult { stdout: "3 visits: 1 settled, 2 incomplete\n" }
    expect reasons()
      == ["BBB2B22: more than one TEST", "CCC3C33: moisture of 18.01% is beyond its table"]
  })
}

test "a weighing that's printed again in other words is still in just one visit" with scenarios {
  reprint = each(
    "GROSS  2027-01-08T06:10:00-03:00  ABC1D23  BOA-VISTA  42000kg",
    "GROSS 2027-01-08T06:10:00-03:00 abc1d23 boa-vista 42000kg",
    "TEST 2027-01-08T06:20:00-03:00 ABC1D23 damage=3.00% moisture=15.20% impurities=1.50%",
    "TARE 2027-01-08T09:55:00Z ABC1D23 14000kg",
  )
  with_tool(() => {
    expect run_log(example_log + reprint)
      == CommandResult { stdout: "3 visits: 2 settled, 1 incomplete\n" }
    expect cells_of("settlements.csv").map(row => row[4]) == ["1 3 4", "6 7 8"]
  })
}

test "without --max-stay, a visit may take four hours and no longer" with scenarios {
  with_tool(() => {
    expect run_log(long_stays) == CommandResult { stdout: "3 visits: 1 settled, 2 incomplete\n" }
    expect reasons()
      == ["OUTAGE: too long between GROSS and TARE", "OVER4H: too long between GROSS and TARE"]
  })
}

test "--max-stay holds back a visit that took longer" with scenarios {
  with_tool(() => {
    expect run_command(command(options: "--max-stay 42m")).stdout
      == "3 visits: 1 settled, 2 incomplete\n"
    expect rows_of("incomplete.csv")[0].ends_with(",1 3 4,too long between GROSS and TARE")
  })
}

test "--max-stay may allow more than four hours" with scenarios {
  with_tool(() => {
    expect run_log(long_stays, options: "--max-stay 9h")
      == CommandResult { stdout: "3 visits: 3 settled, 0 incomplete\n" }
  })
}

test "a tare below 1,000 kg or a gross above 120,000 kg isn't bought" with scenarios {
  log = [
    usual_trip("A", tare_kg: 20),
    usual_trip("B", tare_kg: 999),
    usual_trip("C", tare_kg: 1000),
    usual_trip("D", gross_kg: 120_000),
    usual_trip("E", gross_kg: 120_001),
    usual_trip("F", gross_kg: 420_000),
  ]
  with_tool(() => {
    expect run_log(log.join("")) == CommandResult { stdout: "6 visits: 2 settled, 4 incomplete\n" }
    expect reasons() == [
      "A: tare of 20 kg is impossible with gross of 42000 kg",
      "B: tare of 999 kg is impossible with gross of 42000 kg",
      "E: gross of 120001 kg is impossible",
      "F: gross of 420000 kg is impossible",
    ]
  })
}

test "an impossible gross ranks after the tare's reason, and before a reading's" with scenarios {
  log = [
    usual_trip("A", gross_kg: 420_000, tare_kg: 20),
    usual_trip("B", gross_kg: 420_000, tare_kg: 420_000),
    usual_trip("C", gross_kg: 420_000, readings: "moisture=99%"),
  ]
  with_tool(() => {
    expect run_log(log.join("")).exit_code == 0
    expect reasons() == [
      "A: tare of 20 kg is impossible with gross of 420000 kg",
      "B: tare of 420000 kg is impossible with gross of 420000 kg",
      "C: gross of 420000 kg is impossible",
    ]
  })
}
