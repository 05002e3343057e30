// Reads the CSV files that the trading desk keeps.
import csv

// What's wrong with a file, in words for the desk.
pub data BadSheet { message: Text }

pub data Row<T> { line: Int, value: T }

pub fn rows<T: csv.Csv + Owned>(text: Str) -> List<Row<T>> {
  decode_rows<T>(text) catch e { fail BadSheet { message: "{e}" } }
}

pub fn Row.error(self, message: Str) -> BadSheet {
  BadSheet { message: "{message}, on line {@line}" }
}

fn decode_rows<T: csv.Csv + Owned>(text: Str) -> List<Row<T>> {
  var reader = csv.named_reader(text, ','), decoded = List<Row<T>>()
  reader.rename_columns(name => name.trim().lower_ascii())

  // Without this, an empty file would pass for one that has no rows.
  for column in csv.column_names<T>() {
    if not reader.names.has(column) { fail MissingColumn { column } }
  }

  while reader.next() {
    if reader.row.all(cell => cell.is_blank()) { continue }
    value = reader.decode<T>(csv.RecordOptions { trim_cells: true })
    decoded.push(Row { line: reader.line, value })
  }

  decoded
}

type MissingColumn { column: Text }

MissingColumn is Shown {
  fn text(self) -> Text { "the header has no column {@column}" }
}
