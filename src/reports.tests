import ./samples { at, contracts_csv, gross, sample, tables_csv, tare, trip }
import ./scale_log

fn report_lines(file_name: Str, log: [Text]) -> List<Text> {
  var book = contracts.parse_book(contracts_csv)
  tables = deductions.parse_tables(tables_csv)
  arrivals = visits.assemble(scale_log.parse(log.join("")))
  tickets = settlement.settle_all(arrivals, Set(), tables, edit book, 4h)
  files = all(tickets, tables, book, 1)
  report = files.first_where(each => each.file_name == file_name) else panic("no such report")
  report.contents.lines().map(line => Text(line))
}

const wet_load = trip("A", readings: "damage=9.5% moisture=16%")

test "a settlement shows its deductions in the declared order" {
  expect report_lines("settlements.csv", [wet_load]) == [
    "visit,time,truck,seller,log_lines,gross_kg,tare_kg,net_kg,"
      + "moisture_reading,moisture_rate,moisture_deducted_kg,"
      + "damage_reading,damage_rate,damage_deducted_kg,accepted_kg,allocated_kg,surplus_kg",
    "1,{at("08:00")},A,ANA,1 2 3,42000,12000,30000,16.00,10.00,3000,9.50,5.00,1350,25650,25650,0",
  ]
}

test "a load has a row for each contract that it went to" {
  expect report_lines("allocations.csv", [tare("07:00", "B"), wet_load]) == [
    "visit,time,truck,seller,log_lines,contract,kg",
    "2,{at("08:00")},A,ANA,2 3 4,OLD,20000",
    "2,{at("08:00")},A,ANA,2 3 4,NEW,5650",
  ]
}

test "the open contracts can be read by the next run" {
  lines = report_lines("open-contracts.csv", [wet_load])
  expect lines == [
    "contract,seller,signed,open_kg", "NEW,ANA,2026-12-01,19350", "OTHER,BENTO,2026-01-01,90000",
  ]
  expect contracts.parse_book(lines.join("\n")).still_open().size == 2
}

test "each incomplete visit is explained" {
  expect report_lines("incomplete.csv", [
    tare("07:00", "A"),
    gross("08:00", "B") + sample("08:10", "B") + sample("08:20", "B") + tare("08:40", "B"),
    trip("C", gross_kg: 9000),
    trip("D", readings: "moisture=9%"),
    trip("E", readings: "moisture=19% damage=0%"),
  ])
    == [
      "visit,time,truck,seller,log_lines,problem",
      "1,{at("07:00")},A,,1,no GROSS and no TEST",
      "2,{at("08:00")},B,ANA,2 3 4 5,more than one TEST",
      "3,{at("08:00")},C,ANA,6 7 8,tare of 12000 kg is impossible with gross of 9000 kg",
      "4,{at("08:00")},D,ANA,9 10 11,no damage reading",
      "5,{at("08:00")},E,ANA,12 13 14,moisture of 19.00% is beyond its table",
    ]
}
