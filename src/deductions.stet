// The desk's deduction tables, and the weight that they take off a load.
import csv
import ./sheet { BadSheet }
import ./values { Code, Kg, Percent, Readings }

// A reading of at most `up_to`, and above any earlier band's, loses `rate` of the weight.
pub data Band { up_to: Percent, rate: Percent }
pub data Table { factor: Code, bands: List<Band> }

pub data Deduction { factor: Code, reading: Percent, rate: Percent, kg: Kg }
pub data Grading { deductions: List<Deduction>, accepted_kg: Kg }

// Why the tables have no answer for a test.
pub type Ungraded = no_reading(factor: Code) | off_table(factor: Code, reading: Percent)

pub fn Table.rate_for(self, reading: Percent) -> Percent? {
  claim (result is none) == every band in @bands { reading > band.up_to }
  claim every at, band in @bands {
    if reading <= band.up_to and every lower in @bands[..at] { reading > lower.up_to } {
      result == band.rate
    }
  }

  @bands.first_where(band => reading <= band.up_to)?.rate
}

// The deduction is what the table asks of a load that still weighs `left_kg`, to the nearest
// kilogram, with a half rounded up.
spec fn follows_table(
  deduction: Deduction,
  table: Table,
  readings: Readings,
  left_kg: Int,
) -> Bool {
  deduction.factor == table.factor
    and readings.get(table.factor) == deduction.reading
    and table.rate_for(deduction.reading) == deduction.rate
    and deduction.kg == (left_kg * deduction.rate.units + 5_000) / 10_000
}

// There's one deduction for each table, in order, and each is taken from what the earlier ones
// left.
pub spec fn follows_tables(
  deductions: [Deduction],
  tables: [Table],
  readings: Readings,
  net_kg: Int,
) -> Bool {
  deductions.size == tables.size and every at, deduction in deductions {
    follows_table(deduction, tables[at], readings, net_kg - deducted_kg(deductions[..at]))
  }
}

pub spec fn deducted_kg(deductions: [Deduction]) -> Int {
  deductions.sum(deduction => deduction.kg)
}

pub spec fn Table.covers(self, readings: Readings) -> Bool {
  readings.get(@factor) is some(reading) and any band in @bands { reading <= band.up_to }
}

pub fn grade(tables: [Table], readings: Readings, net_kg: Kg) -> Grading {
  claim succeeds == every table in tables { table.covers(readings) }
  claim if succeeds { follows_tables(result.deductions, tables, readings, net_kg) }

  // Rounding never loses a kilogram or makes one up.
  claim if succeeds {
    deducted_kg(result.deductions) + result.accepted_kg == net_kg
  }

  var deductions = List<Deduction>(), left_kg: Kg = net_kg
  for table in tables {
    deduction = table.deduct(readings, left_kg)
    left_kg -= deduction.kg
    deductions.push(deduction)
  }

  Grading { deductions, accepted_kg: left_kg }
}

fn Table.deduct(self, readings: Readings, left_kg: Kg) -> Deduction {
  claim succeeds == @covers(readings)
  claim if succeeds {
    follows_table(result, self, readings, left_kg) and result.kg <= left_kg
  }

  reading = readings.get(@factor) else fail Ungraded.no_reading(@factor)
  rate = @rate_for(reading) else fail Ungraded.off_table(@factor, reading)
  kg = left_kg.mul_div(rate.units, Percent(100).units, :half_up) else never
  Deduction { factor: @factor, reading, rate, kg }
}

data BandRow { factor: Code, up_to_percent: Percent, deduct_percent: Percent }

BandRow is csv.Csv

// The rows that the desk would write for these tables.
spec fn rows_of(tables: [Table]) -> [BandRow] {
  tables.flat_map(table => table.bands.map(band => BandRow {
    factor: table.factor,
    up_to_percent: band.up_to,
    deduct_percent: band.rate,
  }))
}

// No factor is deducted twice, and no band is hidden behind an earlier one that reaches as high.
spec fn are_well_formed(tables: [Table]) -> Bool {
  tables.all_distinct(table => table.factor) and every table in tables {
    table.bands.size > 0
      and every at in 1..table.bands.size { table.bands[at - 1].up_to < table.bands[at].up_to }
  }
}

// Reads a CSV file with a row for each band. The tables are returned in the file's order.
pub fn parse_tables(text: Str) -> List<Table> {
  // The tables have just the desk's rows, in the order that it declared them.
  claim if succeeds {
    rows_of(result) == sheet.rows<BandRow>(text).map(row => row.value)
  }

  claim if succeeds { result.size > 0 and are_well_formed(result) }

  rows = sheet.rows<BandRow>(text)
  var tables = List<Table>()
  for at, row in rows {
    invariant rows_of(tables) == rows[..at].map(earlier => earlier.value)

    add_band(edit tables, row)
  }

  if tables.is_empty() { fail BadSheet { message: "there are no deduction tables" } }
  tables
}

fn add_band(edit tables: List<Table>, row: sheet.Row<BandRow>) {
  claim if succeeds { rows_of(tables) == rows_of(old tables) + [row.value] }
  claim if succeeds and are_well_formed(old tables) { are_well_formed(tables) }

  factor = row.value.factor
  band = Band { up_to: row.value.up_to_percent, rate: row.value.deduct_percent }
  at = tables.find_where(table => table.factor == factor)
    else return tables.push(Table { factor, bands: [band] })

  // If two factors' rows were mixed, it wouldn't be clear which is deducted first.
  if at != tables.size - 1 {
    fail row.error("the rows for {factor.lower()} must be together")
  }

  if tables[at].bands.last() is some(lower) and band.up_to <= lower.up_to {
    fail row.error("up_to_percent must be above the one in the row before")
  }

  tables[at].bands.push(band)
}
