// Reads the CSV files that the trading desk keeps.
import csv

// What's wrong with a file, in words for the desk.
pub data BadSheet { message: Text }

pub data Row<T> { line: Int, value: T }

spec fn is_filled_in(cells: [List<u8>]) -> Bool {
  any cell in cells {
    any char in utf8_chars(cell) { not is_blank_char(char) }
  }
}

// How many of the CSV text's rows have something in them.
spec fn filled_count(text: [u8]) -> Int { csv.table_of(text, ',').count(row => is_filled_in(row)) }

spec fn below_header(text: Str) -> [u8] {
  csv.after_records(csv.without_bom(text, true), ',', false, 1)
}

pub fn rows<T: csv.Csv + Owned>(text: Str) -> List<Row<T>> {
  // Every row that the desk filled in, even partly, is returned or stops the run.
  claim if succeeds { result.size == filled_count(below_header(text)) }

  decode_rows<T>(text) catch e { fail BadSheet { message: "{e}" } }
}

pub fn Row.error(self, message: Str) -> BadSheet {
  BadSheet { message: "{message}, on line {@line}" }
}

fn decode_rows<T: csv.Csv + Owned>(text: Str) -> List<Row<T>> {
  claim if succeeds { result.size == filled_count(below_header(text)) }

  var reader = csv.named_reader(text, ','), decoded = List<Row<T>>()
  reader.rename_columns(name => name.trim().lower_ascii())

  // Without this, an empty file would pass for one that has no rows.
  for column in csv.column_names<T>() {
    if not reader.names.has(column) { fail MissingColumn { column } }
  }

  while reader.next() {
    invariant reader.separator_byte() == ',' and not reader.is_exact()
    invariant decoded.size + filled_count(reader.remaining()) == filled_count(below_header(text))

    if reader.row.all(cell => cell.is_blank()) { continue }
    value = reader.decode<T>(csv.RecordOptions { trim_cells: true })
    decoded.push(Row { line: reader.line, value })
  }

  decoded
}

type MissingColumn { column: Text }

MissingColumn is Shown {
  fn text(self) -> Text { "the header has no column {@column}" }
}
