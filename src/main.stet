// The command. It's the only module that reads or writes files.
import cli
import file_trees
import io
import system
import ./chain { Chain }
import ./contracts
import ./deductions
import ./reports { Report }
import ./scale_log { Entry, LogTime }
import ./sheet { BadSheet }
import ./slips

// Settles the truck visits in a scale log against the trading desk's open contracts.
data Options {
  log: cli.File,            // the shared log of GROSS, TEST and TARE lines
  deductions: cli.File,     // CSV of factor,up_to_percent,deduct_percent
  contracts: cli.File,      // CSV of contract,seller,signed,open_kg
  out: cli.File,            // a new folder for the results
  after: cli.File?,         // an earlier run's folder of results, to go on from
  max_stay: Duration = 4h,  // list a visit as incomplete if it took longer, such as 4h
  forget_before: LogTime?,  // after the run, forget the visits that ended before this time
}

Options is cli.Cli {
  out as "--out FOLDER", after as "--after FOLDER", forget_before as "--forget-before TIME"
}

// The file in a run's folder that holds all that a later run needs.
const chain_file = "chain.bin"

// The ways that a run can fail, with the lines to show the user.
type Failure = bad_input(List<Text>) | not_saved(Text)

fn main() -> u8 {
  // Repeats are refused, or all but the last of several logs or tables would be ignored.
  options = cli.read<Options>("settle", reject_repeats: true) catch e { return cli.report(e) }
  run(options) catch failure {
    match failure {
      :bad_input(messages) => {
        for message in messages { io.print_error("settle: {message}") }
        return 1
      }
      :not_saved(message) => {
        io.print_error("settle: {message}")
        return 3
      }
    }
  }

  0
}

fn run(options: Options) {
  var chain = if options.after is some(folder) { read_chain(folder) } else { Chain.new() }
  tables = read_sheet(options.deductions, deductions.parse_tables)
  var book = read_sheet(options.contracts, contracts.parse_book)
  log = read_log(options.log, chain)

  // This comes first, since settling changes both the book and the ledger.
  mismatches = slips.mismatched_rows(book, chain.ledger)
  tickets = chain.settle(log, tables, edit book, options.max_stay)
  var summary = reports.summary(tickets, chain.log_count)
  warnings = reports.warnings(tickets, tables, book, chain.ledger, mismatches)
  files = reports.all(tickets, tables, book, chain.log_count)

  // This comes last, so that it can't change the run's own results.
  if options.forget_before is some(cutoff) {
    summary.add("\n{reports.forgetting_summary(chain.forget_before(cutoff.moment))}")
  }

  if options.after is some(followed) { check_is_outside(options.out, followed) }
  save(options.out, files, chain.into_bytes())

  // The run has succeeded by now, and its exit code has to say so.
  io.write_stdout("{summary}\n") catch _ {
    io.print_error("settle: the results were saved, but their summary couldn't be printed")
  }

  for warning in warnings { io.print_error("settle: warning: {warning}") }
}

fn read_chain(folder: cli.File) -> Chain {
  contents = io.read("{folder.path()}/{chain_file}") catch e {
    fail Failure.bad_input(["can't go on from {folder}: {e.unquoted()}"])
  }

  Chain.from_bytes(contents) else fail Failure.bad_input([
    "can't go on from {folder}: its {chain_file} is damaged or cut short",
  ])
}

fn read_sheet<T: Owned>(file: cli.File, parse: fn(Str) -> T fails BadSheet) -> T {
  text = io.read_text(file.path()) catch e { fail Failure.bad_input(["{e.unquoted()}"]) }
  parse(text) catch e { fail Failure.bad_input(["{file}: {e.message}"]) }
}

fn read_log(file: cli.File, chain: Chain) -> List<Entry> {
  claim if succeeds { chain.can_add(result) }

  bytes = io.read(file.path()) catch e { fail Failure.bad_input(["{e.unquoted()}"]) }
  scale_log.parse(bytes, chain.log_count + 1) catch e {
    fail Failure.bad_input(e.lines.map(bad => "{file}: {bad.flaw.message}, on line {bad.line}"))
  }
}

// The folder that's followed is never changed. If it's `out` itself, `save` says that it exists.
fn check_is_outside(out: cli.File, followed: cli.File) {
  is_inside = (io.is_within(out.path(), followed.path())
      and not io.is_within(followed.path(), out.path())) catch e {
    fail Failure.not_saved("couldn't save the results in {out}: {e.unquoted()}")
  }

  if is_inside {
    fail Failure.not_saved("{out} is inside {followed}, which --after never changes")
  }
}

// The folder appears whole or not at all, so its settlements always agree with its open contracts.
// It never replaces an earlier run's results, which the desk may have paid on.
fn save(folder: cli.File, files: [Report], saved_chain: [u8]) {
  options = system.TreeOptions { max_total_bytes: system.no_limit, mode: 0o666 }
  file_trees.save_tree_with(folder.path(), options, tree => {
    for report in files { tree.add_file(report.file_name, add => add(report.contents)) }
    tree.add_file(chain_file, add => add(saved_chain))
  }) catch e {
    if e.code == "exists" {
      fail Failure.not_saved("{folder} already exists, and --out must be a new folder")
    }

    fail Failure.not_saved("couldn't save the results in {folder}: {e.operator_message()}")
  }
}
