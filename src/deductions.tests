import ./samples { results, tables_csv }

const header = "factor,up_to_percent,deduct_percent\n"

fn readings_of(moisture: Percent, damage: Percent) -> Readings {
  results([("DAMAGE", damage), ("PROTEIN", 36), ("MOISTURE", moisture)])
}

// Each deduction, followed by the accepted weight.
fn weights(tables: Str, readings: Readings, net_kg: Kg) -> List<Kg> {
  grading = grade(parse_tables(tables), readings, net_kg)
  grading.deductions.map(deduction => deduction.kg) + [grading.accepted_kg]
}

fn complaint(text: Str) -> Text {
  _ = parse_tables(text) catch e { return e.message }
  "accepted"
}

test "each deduction is taken from what the earlier ones left, in the declared order" {
  readings = readings_of(18, 20)
  expect weights(tables_csv, readings, 30_000) == [3000, 1350, 25_650]
  expect weights("{header}damage,20,5\nmoisture,18,10", readings, 30_000) == [1500, 2850, 25_650]
}

test "a band includes its upper end" {
  expect weights(tables_csv, readings_of(each(0, 14), 8), 30_000) == [0, 0, 30_000]
  expect weights(tables_csv, readings_of(each(14.01, 15), 8), 30_000) == [450, 0, 29_550]
}

test "a deduction is rounded to the nearest kilogram, and a half goes up" {
  expect weights(tables_csv, readings_of(15, 0), 99) == [1, 0, 98]
  expect weights(tables_csv, readings_of(15, 0), 100) == [2, 0, 98]
}

test "deductions never take more than the load, however large it is" {
  net_kg: Kg = each(1, Int.max_value())
  tables = "{header}moisture,100,100\ndamage,100,100"
  expect weights(tables, readings_of(100, 100), net_kg) == [net_kg, 0, 0]
}

test "a reading that's missing or beyond its table isn't guessed at" {
  expect weights(tables_csv, readings_of(18.01, 0), 1) fails :off_table("MOISTURE", _)
  expect weights(tables_csv, results([("MOISTURE", 14)]), 1) fails :no_reading("DAMAGE")
}

test "a file that a spreadsheet saved is read" {
  text = "\u{feff}Note,Factor, up_to_percent ,deduct_percent\r\ndry, Moisture ,14, 0.5\r\n,,,\r\n"
  expect parse_tables(text)
    == [Table { factor: "MOISTURE", bands: [Band { up_to: 14, rate: 0.5 }] }]
}

test "a mistake in the tables is explained" {
  expect complaint("") == "the header has no column factor"
  expect complaint(header) == "there are no deduction tables"
  expect complaint("{header}a,1,0\nb,1,0\nA,2,1") == "the rows for a must be together, on line 4"
  expect complaint("{header}a,2,0\na,{each(1, 2)},1")
    == "up_to_percent must be above the one in the row before, on line 3"
  expect complaint("{header}a,2,101") == "deduct_percent: must be from 0 to 100, on line 2"
  expect complaint("{header}a,2,1,5")
    == "a row has a different number of cells than the header, on line 2"
  expect complaint("{header}a,2,1.555")
    == "deduct_percent: must be a number with at most 2 decimal places, on line 2"
}
