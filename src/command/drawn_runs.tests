// The whole command, on days and chains that are drawn from draws.tests.
import server/scenarios { CommandResult, read_file, write_file }
import ../draws
import ../main { cells_of, loads_in, result_names, rows_of, run_log, with_tool }
import ../model

// Writes the desk's files, and returns its options.
fn set_up(desk: draws.Desk) -> Text {
  write_file("tables.csv", draws.tables_of(desk.tables))
  write_file("contracts.csv", draws.contracts_of(desk.deals))
  var options = ""
  if desk.max_stay is some(given) { options.add(" --max-stay {given.minutes()}m") }
  if desk.forget_before is some(cutoff) { options.add(" --forget-before {cutoff.stamp()}") }
  options
}

fn text_of(log: [draws.Line]) -> Text { log.map(line => line.text).join("\n") }

// Runs one log of a chain whose folders are run0, run1 and so on.
fn run_in_chain(index: Int, log: [draws.Line], desk: draws.Desk) -> CommandResult {
  after: Text = if index > 0 { "--after run{index - 1} " } else { "" }
  run_log(text_of(log), "run{index}", after + set_up(desk))
}

fn expect_books(ran: CommandResult, folder: Str, expected: model.Books) {
  expect ran.exit_code == 0
  expect ran.stdout == "{expected.summary}\n"
  expect ran.stderr.lines().map(line => Text(line)) == expected.warnings

  expect rows_of("settlements.csv", folder) == expected.settlements
  expect rows_of("allocations.csv", folder) == expected.allocations
  expect rows_of("incomplete.csv", folder) == expected.incomplete
  expect rows_of("open-contracts.csv", folder) == expected.open
}

fn number_in(text: Str) -> Int { text.to_int() else panic("expected a number") }

type Cuts = List<u8> where it.size <= 4

// Comparisons with the model.

test "the results match a model of what really happened" (
  trips: List<draws.Trip>,
  tables: draws.Tables,
  deals: List<draws.Deal>,
  max_stay: draws.Limit?,
) with scenarios {
  log = draws.log_of(trips)
  desk = draws.Desk { tables, deals: deals.map(deal => some(deal)), max_stay, forget_before: none }
  with_tool(() => {
    expect_books(run_log(text_of(log), "day", set_up(desk)), "day", model.books_of(trips, desk))

    // Apart from reprints, each line of the log is in just one visit, settled or not.
    listed = (cells_of("settlements.csv") + cells_of("incomplete.csv")).flat_map(
      row => row[4].words().map(word => number_in(word))
    )
    expect listed.size == log.count(line => not line.is_reprint)
    for place, line in log { expect listed.has(place + 1) == not line.is_reprint }
  })
}

test "a chain's results match the model's, whatever it forgets and its logs repeat, lose or change" (
  trips: List<draws.Trip>,
  days: draws.Days,
) with scenarios {
  with_tool(() => {
    var past = model.Past {}
    for index, day in days {
      log = day.log_of(trips)
      expect_books(run_in_chain(index, log, day.desk), "run{index}", past.run(log, day.desk))
    }
  })
}

// Rules that must always hold, checked without the model.

test "along a chain, no line is settled twice and no contract is overfilled" (
  trips: List<draws.Trip>,
  days: draws.Days,
) with scenarios {
  logs = days.map(day => day.log_of(trips))
  with_tool(() => {
    var settled = List<draws.Line>(), room = Map<Text, Int>()
    for index, day in days {
      expect run_in_chain(index, logs[index], day.desk).exit_code == 0
      for row in cells_of("contracts.csv", ".") {
        _ = room.get_or_insert(row[0], number_in(row[3]))
      }

      for row in cells_of("allocations.csv", "run{index}") { room[row[5]] -= number_in(row[6]) }
      expect room.all((_, kg) => kg >= 0)

      for row in cells_of("settlements.csv", "run{index}") {
        for label in row[4].words() {
          line = match label.trim_prefix("log").cut(':') {
            (log, some(number)) => logs[number_in(log) - 1][number_in(number) - 1]
            (number, none) => logs[index][number_in(number) - 1]
          }

          expect not settled.any(earlier => earlier.repeats(line))
          settled.push(line)
        }
      }
    }
  })
}

test "along a chain, a contract loses weight only to its loads, or with a warning" (
  trips: List<draws.Trip>,
  days: draws.Days,
) with scenarios {
  with_tool(() => {
    var left_kg = Map<Text, Int>()
    for index, day in days {
      ran = run_in_chain(index, day.log_of(trips), day.desk)
      shares = cells_of("allocations.csv", "run{index}")
      still_open = cells_of("open-contracts.csv", "run{index}")
      for id in cells_of("contracts.csv", ".").map(row => row[0]) {
        given_kg = shares.filter(row => row[5] == id).sum(row => number_in(row[6]))
        open_kg = still_open.filter(row => row[0] == id).sum(row => number_in(row[3]))
        if left_kg.get(id) is some(had_kg) and given_kg + open_kg != had_kg {
          expect ran.stderr.contains(
            "{id} is lowered to {given_kg + open_kg} kg open, from {had_kg}\n"
          )
        }

        left_kg[id] = open_kg
      }
    }
  })
}

test "--forget-before never changes its own run's results or warnings" (
  trips: List<draws.Trip>,
  days: draws.Days,
) with scenarios {
  with_tool(
    () => for index, day in days {
      log = day.log_of(trips)
      after: Text = if index > 0 { "--after run{index - 1}" } else { "" }
      options = after + set_up(draws.Desk { ..day.desk, forget_before: none })
      plain = run_log(text_of(log), "plain{index}", options)
      ran = run_in_chain(index, log, day.desk)
      expect ran.exit_code == 0
        and ran.stdout.starts_with(plain.stdout)
        and ran.stderr == plain.stderr
      for name in result_names {
        expect read_file("run{index}/{name}") == read_file("plain{index}/{name}")
      }
    }
  )
}

test "a log in order of time, cut anywhere, settles the same loads as one run" (
  trips: List<draws.Trip>,
  desk: draws.Desk,
  cuts: Cuts,
) with scenarios {
  log = draws.log_of(trips).sorted_by(line => line.minute)
  edges = (cuts.map(cut => Int(cut) % (log.size + 1)) + [0, log.size]).sorted()
  with_tool(() => {
    var loads = List<Text>()
    for index in 0..edges.size - 1 {
      expect run_in_chain(index, log[edges[index]..edges[index + 1]], desk).exit_code == 0
      loads.append(loads_in("run{index}"))
    }

    expect run_log(text_of(log), "whole", set_up(desk)).exit_code == 0
    expect loads.sorted() == loads_in("whole").sorted()
  })
}
