// These go through the real readers of both of the desk's files.
import ./contracts
import ./deductions
import ./samples { contracts_csv, tables_csv }

// One line for each row that the program took from the file.
fn rows_used(lines: [Text]) -> List<Text> {
  text = lines.join("\n")
  if text.starts_with("contract") {
    return contracts.parse_book(text).still_open().map(contract => "{contract}")
  }

  deductions.parse_tables(text).flat_map(table => table.bands.map(band => "{table.factor} {band}"))
}

fn lines_of(text: Str) -> List<Text> { text.lines().map(line => Text(line)) }

test "empty rows change nothing, wherever they are and however many" {
  filled = lines_of(each(tables_csv, contracts_csv))
  commas = ",".repeat(filled[0].count(","))
  empty_row: Text = each("", commas, commas.replace(",", " ,\t"), "\"\"{commas}")
  at = each(1..=filled.size)
  var lines = copy filled
  for _ in 0..each(1, 2, 50) { lines.insert(at, empty_row) }

  expect rows_used(lines) == rows_used(filled)
  expect rows_used(lines).size == filled.size - 1
}

test "a row with only some of its cells filled in is refused, whichever they are" {
  var lines = lines_of(each(tables_csv, contracts_csv))
  at = each(1..lines.size)
  var cells = lines[at].split(',').map(cell => Text(cell))
  blank: Text = each("", " ")
  blanked = each(1..(1 << cells.size) - 1)  // A bit for each cell.
  for column, edit cell in cells {
    if ((blanked >> column) & 1) == 1 { cell = blank }
  }

  lines[at] = cells.join(",")
  _ = rows_used(lines) catch e {
    expect e.message.ends_with("on line {at + 1}")
    return
  }

  panic("the file was accepted")
}

test "a row with only a note is refused" {
  expect rows_used(["contract,seller,signed,open_kg,note", ",,,,PC-101 to come"]) fails _
}
