// Tests joining and settling. The tests in chain/ use the helpers at the top of this file too.
import time
import ./samples { contracts_csv, empty, full, gross, sample, sampled, tables_csv, tare, trip }

// What a run makes of the visits that it takes up.
data Run { tickets: List<Ticket> }

// Makes the chain's next run. The tests of chains all run their logs through this.
fn Chain.run(
  edit self,
  log: Str,
  tables: Str = tables_csv,
  contract_rows: Str = contracts_csv,
) -> Run {
  var book = contracts.parse_book(contract_rows)
  entries = scale_log.parse(log, @log_count + 1)
  Run { tickets: @settle(entries, deductions.parse_tables(tables), edit book, 4h) }
}

fn Chain.forget_at(edit self, clock: Str) -> ForgottenCounts {
  @forget_before(time.parse(samples.at(clock)) else panic("expected hours and minutes"))
}

// Runs each log as the command does. It settles, forgets if it has a time for that, and saves.
fn chain_of(logs: [Text], forget_at: Str? = none) -> Chain {
  var chain = Chain.new()
  for log in logs {
    _ = chain.run(log)
    if forget_at is some(clock) { _ = chain.forget_at(clock) }
    chain = Chain.from_bytes(chain.into_bytes()) else panic("the chain didn't read back")
  }

  chain
}

fn last_run(logs: [Text], forget_at: Str? = none) -> Run {
  var chain = chain_of(logs[..logs.size - 1], forget_at)
  chain.run(logs[logs.size - 1])
}

// Each visit's lines, as LOG:LINE.
fn Run.visits(self) -> List<Text> {
  @tickets.map(ticket => ticket.visit.entries.map(entry => "{entry.log}:{entry.line}").join(" "))
}

fn Run.outcomes(self) -> List<Text> {
  @tickets.map(ticket => match ticket.outcome {
    :settled(_) => Text("settled")
    :already_settled => "already settled"
    :incomplete(:shares_a_line) => "shares a line"
    :incomplete(_) => "incomplete"
  })
}

// Which visits a run takes up.

test "a visit is assembled from several logs, and an empty one counts" {
  expect last_run([full, "", empty, sampled]).visits() == ["1:1 4:1 3:1"]
}

test "only the visits that have a line in the latest log are taken up" {
  expect last_run([gross("07:00", "B") + full + sampled, gross("09:00", "C") + empty]).visits()
    == ["1:2 1:3 2:2", "2:1"]
  expect last_run([trip("A"), ""]).visits().is_empty()
}

test "a reprint takes up its visit, under the line where it first appeared" {
  reprint = "TARE 2027-01-08T05:40:00-03:00 a 12000kg\n"
  expect last_run([trip("A"), empty, reprint]).visits() == ["1:1 1:2 1:3"]
  expect last_run([full, full, ""]).visits().is_empty()
}

test "equal times go by the order of the logs before that of their lines" {
  expect last_run(["\n\n{full}", sample("08:00", "A")]).visits() == ["1:3 2:1"]
  expect last_run(["\n\n{full}", gross("08:00", "B") + sampled]).visits() == ["1:3 2:2", "2:1"]
}

test "the part of a visit that a new line cuts off isn't taken up" {
  expect last_run([trip("A"), gross("08:05", "A")]).visits() == ["2:1 1:2 1:3"]
}

// Settling each line once.

test "a visit is settled by the run that gets its last line, and by no later one" {
  expect last_run([full + empty]).outcomes() == ["incomplete"]
  expect last_run([full + empty, sampled]).outcomes() == ["settled"]
  expect last_run([full + empty, sampled, "", each(full, sampled, empty, trip("A"))]).outcomes()
    == ["already settled"]
}

test "a visit that mixes settled lines with others is incomplete, each time that it's given" {
  other = each(sample("08:20", "A"), gross("08:00", "A", 42_500), tare("08:39", "A"))
  expect last_run([trip("A"), other]).outcomes() == ["shares a line"]
  expect last_run([trip("A"), other, other]).outcomes() == ["shares a line"]
}

test "what's left of a settled visit is still already settled" {
  expect last_run([trip("A"), trip("A") + gross("08:05", "A")]).outcomes()
    == ["already settled", "shares a line"]
  expect last_run([trip("A"), gross("08:20", "A") + tare("08:30", "A"), trip("A")]).outcomes()
    == ["already settled", "already settled"]
}

test "a tare that's changed but not timed earlier is a visit of its own" {
  expect last_run([trip("A"), full + sampled + tare("08:40", "A", 11_000)]).outcomes()
    == ["already settled", "incomplete"]
}

// Contracts along a chain.

// Makes a run for each file of contracts, with one load of 30,000 kg from ANA, and returns where
// the last one's went.
fn last_shares(files: [Text]) -> List<Text> {
  var chain = Chain.new(), shares = List<Text>()
  for day, rows in files {
    run = chain.run(trip("T{day}"), contract_rows: "contract,seller,signed,open_kg\n{rows}")
    :settled(done) = run.tickets[0].outcome else panic("expected a settlement")
    shares = done.assignment.allocations.map(each => "{each.contract} {each.kg}")
  }

  shares
}

fn row(id: Str, kg: Int, seller: Str = "ANA", day: Int = 1) -> Text {
  "{id},{seller},2026-01-0{day},{kg}\n"
}

test "a contract starts with the smaller of its row's weight and what the chain left it" {
  expect last_shares([row("C", 40_000), row("c", each(10_000, 10_001, 99_000))]) == ["C 10000"]
  expect last_shares([row("C", 40_000), row("C", 9999)]) == ["C 9999"]
}

test "a contract that a row has lowered can't be raised again" {
  expect last_shares([row("C", 99_000), row("C", 30_007), row("C", 99_000)]) == ["C 7"]
}

test "a contract is remembered when it's filled or omitted, and filled only when it's listed" {
  expect last_shares([row("C", 5), "", row("C", 5) + row("D", 8)]) == ["D 8"]
  expect last_shares([row("C", 30_005), ""]).is_empty()
  expect last_shares([row("C", 30_005), "", row("C", 30_005)]) == ["C 5"]
}

test "a contract is matched by name alone, and has its latest row's seller and date" {
  expect last_shares([row("C", 5, "BENTO"), row("C", 99_000)]) == ["C 5"]
  expect last_shares([row("C", 99_000), row("C", 99_000, "BENTO")]).is_empty()
  expect last_shares([row("C", 99_000), row("C", 99_000, day: 3) + row("D", 8, day: 2)])
    == ["D 8", "C 29992"]
}
