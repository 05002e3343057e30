// Reads the CSV files that the trading desk keeps.
import csv

// What's wrong with a file, in words for the desk.
pub data BadSheet { message: Text }

pub data Row<T> { line: Int, value: T }

spec fn is_filled_in(cells: [List<u8>]) -> Bool {
  any cell in cells {
    any char in utf8_chars(cell) { not is_blank_char(char) }
  }
}

// How many of the CSV text's rows have something in them.
spec fn filled_count(text: [u8]) -> Int { csv.table_of(text, ',').count(row => is_filled_in(row)) }

pub fn rows<T: csv.Csv + Owned>(text: Str) -> List<Row<T>> {
  // Every row that the desk filled in, even partly, is the header, is returned or stops the run.
  claim if succeeds { 1 + result.size == filled_count(csv.without_bom(text, true)) }

  decode_rows<T>(text) catch e { fail BadSheet { message: "{e}" } }
}

pub fn Row.error(self, message: Str) -> BadSheet {
  BadSheet { message: "{message}, on line {@line}" }
}

// A named reader would refuse empty rows that are short or come first, and extra columns that share
// a name, so the header is read here.
fn decode_rows<T: csv.Csv + Owned>(text: Str) -> List<Row<T>> {
  claim if succeeds { 1 + result.size == filled_count(csv.without_bom(text, true)) }

  needed = csv.column_names<T>()
  var reader = csv.reader(text, ','), header: Header? = none, decoded = List<Row<T>>()
  while reader.next() {
    invariant reader.separator_byte() == ',' and not reader.is_exact()
    invariant Int(header is not none) + decoded.size + filled_count(reader.remaining())
      == filled_count(csv.without_bom(text, true))

    if reader.row.all(cell => cell.is_blank()) { continue }
    if header is some(columns) {
      decoded.push(Row { line: reader.line, value: columns.decode<T>(reader.row, reader.line) })
    } else {
      header = Header.read(reader.row, reader.line, needed)
    }
  }

  // Without this, an empty file would pass for one that has no rows.
  if header is none { fail MissingColumn { column: needed[0] } }
  decoded
}

// How many columns a file has, and the names and positions of those that are needed.
data Header { width: Int, names: List<Text>, positions: List<Int> }

fn Header.read(cells: [Text], line: Size, needed: [Text]) -> Header {
  headings = cells.map(cell => cell.trim().lower_ascii())
  if needed.any(column => headings.count(heading => heading == column) > 1) {
    fail csv.ParseError { line, kind: :duplicate_column }
  }

  positions = needed.map(column => headings.find(column) else fail MissingColumn { column })
  Header { width: cells.size, names: copy needed, positions }
}

// The library only decodes what it has read itself, so it's given a file of just the needed cells.
fn Header.decode<T: csv.Csv + Owned>(self, cells: [Text], line: Size) -> T {
  if cells.size != @width { fail csv.ParseError { line, kind: :wrong_cell_count } }

  var text = ""
  csv.add_exact_row(edit text, @names, ',')
  csv.add_exact_row(edit text, @positions.map(at => cells[at]), ',')
  var reader = csv.named_reader(text, ',')
  _ = reader.next()
  reader.decode<T>(csv.RecordOptions { trim_cells: true }) catch e {
    fail csv.RecordError { ..e, line }
  }
}

type MissingColumn { column: Text }

MissingColumn is Shown {
  fn text(self) -> Text { "the header has no column {@column}" }
}
