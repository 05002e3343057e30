// A run's folder appears whole or not at all. chains.tests has the same for later runs.
import server/scenarios {
  CommandResult, check_all_or_nothing, check_concurrent, run_command, write_file,
}
import ../main { command, rows_of, run_log, usual_trip, with_tool }

test "earlier results are never replaced" with scenarios {
  with_tool(() => {
    expect run_command(command()).exit_code == 0

    // Unsaved, it gets no warning.
    expect run_log(each("", usual_trip("A", seller: "NOBODY"))) == CommandResult {
      exit_code: 3,
      stderr: "settle: day already exists, and --out must be a new folder\n",
    }

    expect rows_of("settlements.csv").size == 2
  })
}

test "whatever fails, the results are whole or absent" with scenarios {
  with_tool(() => check_all_or_nothing(command()))
}

test "two runs into one folder don't mix their results" with scenarios {
  with_tool(() => {
    write_file("empty.log", "")
    check_concurrent(command(), command().replace("scale.log", "empty.log"), busy: ["busy"])
  })
}
