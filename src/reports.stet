// Writes the results as CSV. A visit has the same number in every file: its place in arrival order.
import csv
import ./chain { ForgottenCounts }
import ./contracts { Book, Contract }
import ./deductions { Table }
import ./ledger { Ledger }
import ./scale_log { Entry }
import ./settlement { Problem, Settlement, Ticket }
import ./slips { Mismatch }
import ./visits { Visit }

pub data Report { file_name: Text, contents: Text }

// `own_log` is the number of this run's log in its chain.
pub fn all(tickets: [Ticket], tables: [Table], book: Book, own_log: Int) -> List<Report> {
  [
    Report { file_name: "settlements.csv", contents: settlements(tickets, tables, own_log) },
    Report { file_name: "allocations.csv", contents: allocations(tickets, own_log) },
    Report { file_name: "incomplete.csv", contents: incomplete(tickets, own_log) },
    Report { file_name: "open-contracts.csv", contents: open_contracts(book) },
  ]
}

pub fn summary(tickets: [Ticket], own_log: Int) -> Text {
  settled = tickets.count(ticket => ticket.outcome is :settled(_))
  incomplete = tickets.count(ticket => ticket.outcome is :incomplete(_))
  earlier = tickets.count(ticket => ticket.outcome is :already_settled)
  total = tickets.size.with_noun("visit", "visits")
  figures = "{total}: {settled.with_commas()} settled, {incomplete.with_commas()} incomplete"
  if own_log == 1 { figures } else { "{figures}, {earlier.with_commas()} already settled" }
}

// The summary's second line.
pub fn forgetting_summary(counts: ForgottenCounts) -> Text {
  total = counts.visits.with_noun("visit", "visits")
  "forgot {total}, {counts.not_settled.with_commas()} not settled"
}

pub fn warnings(
  tickets: [Ticket],
  tables: [Table],
  book: Book,
  ledger: Ledger,
  mismatches: [Mismatch],
) -> List<Text> {
  sellers =
    slips.unknown_sellers(tickets, book, ledger).entry_list().sorted_by(entry => Str(entry.key))
  factors = slips.unknown_factors(tickets, tables).map(factor => factor.lower()).sorted()
  rows = mismatches.sorted_by(row => Str(row.contract))
  sellers.map(entry => "{entry.key} has no contract, so {entry.value} kg is surplus")
    + factors.map(factor => "{factor} has no table, so nothing was deducted for it")
    + rows.map(row => describe_mismatch(row))
}

fn describe_mismatch(row: Mismatch) -> Text {
  if row.row_kg < row.left_kg {
    "{row.contract} is lowered to {row.row_kg} kg open, from {row.left_kg}"
  } else {
    "{row.contract} starts with {row.left_kg} kg open, not {row.row_kg}"
  }
}

// No cell needs protection from a spreadsheet, since each begins with a letter or a digit.
fn new_sheet() -> csv.Writer { csv.Writer.for_programs(',', line_ending: :lf) }

const visit_columns: List<Text> = ["visit", "time", "truck", "seller", "log_lines"]

fn line_label(entry: Entry, own_log: Int) -> Text {
  if entry.log == own_log { "{entry.line}" } else { "log{entry.log}:{entry.line}" }
}

fn visit_cells(index: Int, visit: Visit, own_log: Int) -> List<Text> {
  first = visit.first()
  seller: Text = if first.step is :gross(code, _) { "{code}" } else { "" }
  lines = visit.entries.map(entry => line_label(entry, own_log)).join(" ")
  ["{index + 1}", first.timestamp, "{first.truck}", seller, lines]
}

fn settlements(tickets: [Ticket], tables: [Table], own_log: Int) -> Text {
  var sheet = new_sheet()
  sheet.write_row(visit_columns + weight_columns(tables))
  for index, ticket in tickets {
    :settled(done) = ticket.outcome else continue
    sheet.write_row(visit_cells(index, ticket.visit, own_log) + weight_cells(done))
  }

  sheet.take_text()
}

fn weight_columns(tables: [Table]) -> List<Text> {
  var columns: List<Text> = ["gross_kg", "tare_kg", "net_kg"]
  for table in tables {
    factor = table.factor.lower()
    columns.append(["{factor}_reading", "{factor}_rate", "{factor}_deducted_kg"])
  }

  columns + ["accepted_kg", "allocated_kg", "surplus_kg"]
}

fn weight_cells(done: Settlement) -> List<Text> {
  load = done.load
  var cells: List<Text> = ["{load.gross_kg}", "{load.tare_kg}", "{load.net_kg()}"]
  for deduction in done.grading.deductions {
    cells.append(["{deduction.reading}", "{deduction.rate}", "{deduction.kg}"])
  }

  allocated_kg = done.assignment.allocations.sum(allocation => allocation.kg)
  cells + ["{done.grading.accepted_kg}", "{allocated_kg}", "{done.assignment.surplus_kg}"]
}

fn allocations(tickets: [Ticket], own_log: Int) -> Text {
  var sheet = new_sheet()
  sheet.write_row(visit_columns + ["contract", "kg"])
  for index, ticket in tickets {
    :settled(done) = ticket.outcome else continue
    for share in done.assignment.allocations {
      sheet.write_row(
        visit_cells(index, ticket.visit, own_log) + ["{share.contract}", "{share.kg}"]
      )
    }
  }

  sheet.take_text()
}

fn incomplete(tickets: [Ticket], own_log: Int) -> Text {
  var sheet = new_sheet()
  sheet.write_row(visit_columns + ["problem"])
  for index, ticket in tickets {
    :incomplete(problem) = ticket.outcome else continue
    sheet.write_row(visit_cells(index, ticket.visit, own_log) + [describe(problem)])
  }

  sheet.take_text()
}

fn describe(problem: Problem) -> Text {
  match problem {
    :shares_a_line => "shares a line with a settled visit"
    :defect(:missing(gaps)) => gaps.map(gap => "no {gap.prefix}").join(" and ")
    :defect(:several_tests) => "more than one TEST"
    :defect(:overstayed) => "too long between GROSS and TARE"
    :defect(:impossible_tare(gross_kg, tare_kg)) =>
      "tare of {tare_kg} kg is impossible with gross of {gross_kg} kg"
    :defect(:impossible_gross(gross_kg)) => "gross of {gross_kg} kg is impossible"
    :ungraded(:no_reading(factor)) => "no {factor.lower()} reading"
    :ungraded(:off_table(factor, reading)) => "{factor.lower()} of {reading}% is beyond its table"
  }
}

// This has the same columns as the desk's file, so that it can be the next run's input.
fn open_contracts(book: Book) -> Text {
  var sheet = new_sheet()
  sheet.write_header<Contract>()
  for contract in book.still_open() {
    sheet.write_record(contract) catch _ { panic("a contract fits its own columns") }
  }

  sheet.take_text()
}
