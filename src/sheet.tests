// These go through the real readers of both of the desk's files.
import ./contracts
import ./deductions
import ./samples { contracts_csv, tables_csv }

// One line for each row that the program took from the file.
fn rows_used(lines: [Text]) -> List<Text> {
  text = lines.join("\n")
  if text.starts_with("contract") {
    return contracts.parse_book(text).still_open().map(contract => "{contract}")
  }

  deductions.parse_tables(text).flat_map(table => table.bands.map(band => "{table.factor} {band}"))
}

fn lines_of(text: Str) -> List<Text> { text.lines().map(line => Text(line)) }

test "empty rows change nothing, wherever they are and however many" {
  filled = lines_of(each(tables_csv, contracts_csv))
  commas = ",".repeat(filled[0].count(","))
  empty_row: Text = each("", commas, commas.replace(",", " ,\t"), "\"\"{commas}")
  at = each(1..=filled.size)
  var lines = copy filled
  for _ in 0..each(1, 2, 50) { lines.insert(at, empty_row) }

  expect rows_used(lines) == rows_used(filled)
  expect rows_used(lines).size == filled.size - 1
}

test "a row with only some of its cells filled in is refused, whichever they are" {
  var lines = lines_of(each(tables_csv, contracts_csv))
  at = each(1..lines.size)
  var cells = lines[at].split(',').map(cell => Text(cell))
  blank: Text = each("", " ")
  blanked = each(1..(1 << cells.size) - 1)  // A bit for each cell.
  for column, edit cell in cells {
    if ((blanked >> column) & 1) == 1 { cell = blank }
  }

  lines[at] = cells.join(",")
  _ = rows_used(lines) catch e {
    expect e.message.ends_with("on line {at + 1}")
    return
  }

  panic("the file was accepted")
}

test "a row with only a note is refused" {
  expect rows_used(["contract,seller,signed,open_kg,note", ",,,,PC-101 to come"]) fails _
}

type Small = Int where 0 <= it <= 7

// What a spreadsheet or an editor may add to a file, and where.
type Clutter =
  | empty_row(at: Small, cells: List<Blank>)
  | column(at: Small, heading: Heading, note: Note)

table Blank | cell: Str {
  nothing   | ""
  spaces    | " \t"
  quoted    | "\" \""
}

table Heading | cell: Str {
  nothing     | ""
  notes       | "notes"
  capitals    | " NOTES"
}

table Note  | cell: Str {
  nothing   | ""
  word      | "late"
  two_lines | "\"a,\nb\""
}

// The columns are added first, so that the empty rows may have any width.
fn cluttered(plain: [Text], clutter: [Clutter]) -> List<Text> {
  var cells = plain.map(line => line.split(',').map(cell => Text(cell)))
  for each in clutter {
    :column(at, heading, note) = each else continue
    for index, edit row in cells {
      row.insert(at % (row.size + 1), if index == 0 { heading.cell } else { note.cell })
    }
  }

  for each in clutter {
    :empty_row(at, blanks) = each else continue
    cells.insert(at % (cells.size + 1), blanks.map(blank => Text(blank.cell)))
  }

  cells.map(row => row.join(","))
}

test "empty rows and extra columns, of any kind and anywhere, change nothing" (
  clutter: List<Clutter>,
) {
  expect deductions.parse_tables(cluttered(lines_of(tables_csv), clutter).join("\n"))
    == deductions.parse_tables(tables_csv)
  expect contracts.parse_book(cluttered(lines_of(contracts_csv), clutter).join("\r\n")).all()
    == contracts.parse_book(contracts_csv).all()
}

test "a mistake is reported at its own line, whatever is around it" (clutter: List<Clutter>) {
  for (right, wrong, marker) in [
    ("OTHER,BENTO", "OTHER,=", "OTHER"),
    ("OTHER,", "OTHER,,", "OTHER"),
    ("OTHER,BENTO", "OTHER", "OTHER"),
    ("OTHER,BENTO", "NEW,BENTO", "BENTO"),
    ("open_kg", "open_kg, Seller", "open_kg"),
  ] {
    lines = cluttered(lines_of(contracts_csv.replace(right, wrong)), clutter)
    at = lines.find_where(line => line.contains(marker)) else panic("expected the wrong row")
    number = 1 + lines[..at].sum(line => 1 + line.count("\n"))
    _ = contracts.parse_book(lines.join("\n")) catch e {
      expect e.message.ends_with("on line {number}")
      continue
    }

    panic("the file was accepted")
  }
}
