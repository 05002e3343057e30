import time
import ./model
import ./samples { contracts_csv, empty, full, gross, sample, sampled, tables_csv, tare, trip }

// What a run makes of the visits that it takes up.
data Run { tickets: List<Ticket> }

// Makes the chain's next run. The tests of chains all run their logs through this.
fn Chain.run(
  edit self,
  log: Str,
  tables: Str = tables_csv,
  contract_rows: Str = contracts_csv,
) -> Run {
  var book = contracts.parse_book(contract_rows)
  entries = scale_log.parse(log, @log_count + 1)
  Run { tickets: @settle(entries, deductions.parse_tables(tables), edit book, 4h) }
}

fn Chain.forget_at(edit self, clock: Str) -> ForgottenCounts {
  @forget_before(time.parse(samples.at(clock)) else panic("expected hours and minutes"))
}

// Runs each log as the command does. It settles, forgets if it has a time for that, and saves.
fn chain_of(logs: [Text], forget_at: Str? = none) -> Chain {
  var chain = Chain.new()
  for log in logs {
    _ = chain.run(log)
    if forget_at is some(clock) { _ = chain.forget_at(clock) }
    chain = Chain.from_bytes(chain.into_bytes()) else panic("the chain didn't read back")
  }

  chain
}

fn last_run(logs: [Text], forget_at: Str? = none) -> Run {
  var chain = chain_of(logs[..logs.size - 1], forget_at)
  chain.run(logs[logs.size - 1])
}

// Each visit's lines, as LOG:LINE.
fn Run.visits(self) -> List<Text> {
  @tickets.map(ticket => ticket.visit.entries.map(entry => "{entry.log}:{entry.line}").join(" "))
}

fn Run.outcomes(self) -> List<Text> {
  @tickets.map(ticket => match ticket.outcome {
    :settled(_) => Text("settled")
    :already_settled => "already settled"
    :incomplete(:shares_a_line) => "shares a line"
    :incomplete(_) => "incomplete"
  })
}

test "a visit is assembled from several logs, and an empty one counts" {
  expect last_run([full, "", empty, sampled]).visits() == ["1:1 4:1 3:1"]
}

test "only the visits that have a line in the latest log are taken up" {
  expect last_run([gross("07:00", "B") + full + sampled, gross("09:00", "C") + empty]).visits()
    == ["1:2 1:3 2:2", "2:1"]
  expect last_run([trip("A"), ""]).visits().is_empty()
}

test "a reprint takes up its visit, under the line where it first appeared" {
  reprint = "TARE 2027-01-08T05:40:00-03:00 a 12000kg\n"
  expect last_run([trip("A"), empty, reprint]).visits() == ["1:1 1:2 1:3"]
  expect last_run([full, full, ""]).visits().is_empty()
}

test "equal times go by the order of the logs before that of their lines" {
  expect last_run(["\n\n{full}", sample("08:00", "A")]).visits() == ["1:3 2:1"]
  expect last_run(["\n\n{full}", gross("08:00", "B") + sampled]).visits() == ["1:3 2:2", "2:1"]
}

test "the part of a visit that a new line cuts off isn't taken up" {
  expect last_run([trip("A"), gross("08:05", "A")]).visits() == ["2:1 1:2 1:3"]
}

test "a visit is settled by the run that gets its last line, and by no later one" {
  expect last_run([full + empty]).outcomes() == ["incomplete"]
  expect last_run([full + empty, sampled]).outcomes() == ["settled"]
  expect last_run([full + empty, sampled, "", each(full, sampled, empty, trip("A"))]).outcomes()
    == ["already settled"]
}

test "a visit that mixes settled lines with others is incomplete, each time that it's given" {
  other = each(sample("08:20", "A"), gross("08:00", "A", 42_500), tare("08:39", "A"))
  expect last_run([trip("A"), other]).outcomes() == ["shares a line"]
  expect last_run([trip("A"), other, other]).outcomes() == ["shares a line"]
}

test "what's left of a settled visit is still already settled" {
  expect last_run([trip("A"), trip("A") + gross("08:05", "A")]).outcomes()
    == ["already settled", "shares a line"]
  expect last_run([trip("A"), gross("08:20", "A") + tare("08:30", "A"), trip("A")]).outcomes()
    == ["already settled", "already settled"]
}

test "a tare that's changed but not timed earlier is a visit of its own" {
  expect last_run([trip("A"), full + sampled + tare("08:40", "A", 11_000)]).outcomes()
    == ["already settled", "incomplete"]
}

// Makes a run for each file of contracts, with one load of 30,000 kg from ANA, and returns where
// the last one's went.
fn last_shares(files: [Text]) -> List<Text> {
  var chain = Chain.new(), shares = List<Text>()
  for day, rows in files {
    run = chain.run(trip("T{day}"), contract_rows: "contract,seller,signed,open_kg\n{rows}")
    :settled(done) = run.tickets[0].outcome else panic("expected a settlement")
    shares = done.assignment.allocations.map(each => "{each.contract} {each.kg}")
  }

  shares
}

fn row(id: Str, kg: Int, seller: Str = "ANA", day: Int = 1) -> Text {
  "{id},{seller},2026-01-0{day},{kg}\n"
}

test "a contract starts with the smaller of its row's weight and what the chain left it" {
  expect last_shares([row("C", 40_000), row("c", each(10_000, 10_001, 99_000))]) == ["C 10000"]
  expect last_shares([row("C", 40_000), row("C", 9999)]) == ["C 9999"]
}

test "a contract that a row has lowered can't be raised again" {
  expect last_shares([row("C", 99_000), row("C", 30_007), row("C", 99_000)]) == ["C 7"]
}

test "a contract is remembered when it's filled or omitted, and filled only when it's listed" {
  expect last_shares([row("C", 5), "", row("C", 5) + row("D", 8)]) == ["D 8"]
  expect last_shares([row("C", 30_005), ""]).is_empty()
  expect last_shares([row("C", 30_005), "", row("C", 30_005)]) == ["C 5"]
}

test "a contract is matched by name alone, and has its latest row's seller and date" {
  expect last_shares([row("C", 5, "BENTO"), row("C", 99_000)]) == ["C 5"]
  expect last_shares([row("C", 99_000), row("C", 99_000, "BENTO")]).is_empty()
  expect last_shares([row("C", 99_000), row("C", 99_000, day: 3) + row("D", 8, day: 2)])
    == ["D 8", "C 29992"]
}

test "a forgotten load is never settled again, whole or in part" {
  (log, outcome) = each(
    (trip("A"), "already settled"),
    (gross("08:00", "A", 42_500) + sampled + empty, "shares a line"),
    (full + sample("08:20", "A") + tare("08:50", "A"), "shares a line"),
    (gross("07:50", "A") + sampled + tare("08:50", "A"), "shares a line"),
    (gross("07:50", "A") + sample("08:20", "A") + empty, "shares a line"),
  )
  var chain = chain_of([trip("A")], forget_at: "09:00")
  expect chain.run(log).outcomes() == [outcome]
  expect chain.run(log).outcomes() == [outcome]
  not_settled = Int(outcome != "already settled")
  expect chain.forget_at("09:00") == ForgottenCounts { visits: 1, not_settled }
  expect chain.run(trip("A")).outcomes() == ["already settled"]
}

test "any part of a forgotten load is already settled, and doesn't count as not settled" {
  var chain = chain_of([trip("A")], forget_at: "09:00")
  expect chain.run(empty).outcomes() == ["already settled"]
  expect chain.forget_at("09:00") == ForgottenCounts { visits: 1, not_settled: 0 }
  expect chain.run(full).outcomes() == ["already settled"]
  expect chain.run(empty).outcomes() == ["already settled"]
  expect chain.run(sampled).outcomes() == ["already settled"]
}

test "a visit shares a line with a forgotten load, whatever else is wrong with it" {
  var chain = chain_of([trip("A")], forget_at: "09:00")
  expect chain.run(each(empty, trip("A")) + sample("08:20", "A")).outcomes() == ["shares a line"]
  expect chain.forget_at("09:00") == ForgottenCounts { visits: 1, not_settled: 1 }
}

test "an old load that was never settled still can be, if all of it is given" {
  var chain = chain_of([each(full + empty, trip("A", hour: "07"))], forget_at: "09:00")
  expect chain.run(trip("A")).outcomes() == ["settled"]
}

const next_test = sample("09:10", "A")
const next_tare = tare("09:40", "A")

test "an old load is settled when it's given whole, whichever line came late and was forgotten" {
  next_gross = gross("09:00", "A")
  (first_log, late) = each(
    (sampled + empty, full),
    (sampled + empty + next_gross, full),
    (full + empty, sampled),
    (full + empty + next_gross, sampled),
    (full + sampled + next_gross, empty),  // With no later trip, these would be kept.
  )
  expect last_run([first_log, trip("A")], forget_at: "09:00").outcomes() == ["settled"]
  expect last_run([first_log, late, trip("A")], forget_at: "09:00").outcomes() == ["settled"]
}

test "a forgotten GROSS takes no line from after its visit, whenever that line comes" {
  first_log = full + each(empty, gross("08:50", "A") + tare("08:55", "A"))
  expect last_run([first_log, full + next_test + next_tare], forget_at: "09:00").outcomes()
    == ["incomplete", "incomplete"]
  expect last_run([first_log, next_test + next_tare, full], forget_at: "09:00").outcomes()
    == ["incomplete"]
  expect last_run([first_log, full, next_test + next_tare], forget_at: "09:00").outcomes()
    == ["incomplete"]
  expect last_run([first_log, full + sampled + next_tare], forget_at: "09:00").outcomes()
    == ["incomplete", "incomplete"]
}

test "a paid load's line doesn't join a later visit, even one that came after it was forgotten" {
  expect last_run([trip("A"), next_tare, each(full, sampled) + next_test], forget_at: "09:00")
      .outcomes()
    == ["already settled", "incomplete"]
}

test "a TEST that was forgotten by itself doesn't join a later visit" {
  expect last_run(
    [trip("A"), sample("08:20", "A"), next_tare, sample("08:20", "A") + next_test],
    forget_at: "09:00",
  ).outcomes() == ["incomplete", "incomplete"]
}

test "a forgotten TARE comes before a GROSS with its time that the chain got later" {
  expect last_run(
    [trip("A"), gross("08:40", "A"), empty + next_test + next_tare],
    forget_at: "09:00",
  ).outcomes() == ["already settled", "settled"]
}

test "a forgotten TARE comes before a new GROSS with its time, even if it's reprinted after it" {
  next_trip = gross("08:40", "A") + sample("08:40", "A") + empty + next_tare
  expect last_run([trip("A"), next_trip], forget_at: "09:00").outcomes()
    == ["already settled", "settled"]
}

test "a late TEST that's timed with a forgotten weighing goes by its log's order" {
  expect last_run(
    [full + empty, full + sample(each("08:00", "08:40"), "A") + empty],
    forget_at: "09:00",
  ).outcomes() == ["settled"]
}

test "a forgotten GROSS that was replaced at the same time stays replaced" {
  replaced = gross("08:00", "A", 52_000)
  first_log = replaced + full + empty
  expect last_run([first_log, replaced + sampled + empty], forget_at: "09:00").outcomes()
    == ["incomplete", "incomplete"]
  expect last_run([first_log, full, replaced + sampled + empty], forget_at: "09:00").outcomes()
    == ["incomplete", "settled"]
}

// One truck's lines, a few minutes apart or none, so that they tie and its trips run together.
data Printed { minutes_later: Few, step: Few }
type Few = Int where 0 <= it <= 2

// No two of them are reprints.
fn lines_of(printed: [Printed]) -> List<Text> {
  var lines = List<Text>(), minute = 0
  for at, line in printed {
    minute += line.minutes_later
    clock = "{(minute / 60).zero_pad(2)}:{(minute % 60).zero_pad(2)}"
    lines.push(match line.step {
      0 => gross(clock, "A", 42_000 + at)
      1 => sample(clock, "A", "moisture=14% damage=8% f{at}=1%")
      else => tare(clock, "A", 12_000 + at)
    })
  }

  lines
}

fn events_in(visit: Visit) -> List<Event> { visit.entries.map(entry => entry.event()) }

// Each later log repeats some of the first one's lines, in any order.
type Repeats = List<List<u8>> where it.size <= 3

fn repeated(lines: [Text], picks: [u8]) -> Text {
  picks.map(pick => lines[Int(pick) % lines.size]).join("")
}

test "a forgotten line that's given again never joins or splits a visit that was kept" (
  printed: List<Printed>,
  repeats: Repeats,
) {
  if printed.is_empty() { return }
  lines = lines_of(printed)
  var whole = Chain.new()
  first_visits = whole.run(lines.join("")).tickets.map(ticket => ticket.visit)
  for cutoff in first_visits.map(visit => visit.last().time + 1s) {
    var chain = copy whole
    _ = chain.forget_before(cutoff)
    for picks in repeats {
      for ticket in chain.run(repeated(lines, picks)).tickets {
        if ticket.visit.entries.any(entry => entry.log == 1) {
          expect first_visits.has(ticket.visit)
        }
      }
    }
  }
}

fn Run.loads_paid(self) -> List<List<Event>> {
  @tickets.filter(ticket => ticket.outcome is :settled(_)).map(ticket => events_in(ticket.visit))
}

type ShortLog = List<Printed> where it.size <= 12

// The log stays in order of time, since the reprint has the time of the line before it.
fn expect_cuts_change_nothing(printed: [Printed]) {
  lines = lines_of(printed)
  var whole = Chain.new()
  expected = whole.run(lines.join("")).loads_paid()
  for first in 0..lines.size {
    for again in first + 1..=lines.size {
      if again > first + 1 and printed[again - 1].minutes_later > 0 { break }
      for cut in first + 1..=again {
        var chain = Chain.new()
        earlier = chain.run(lines[..cut].join("")).loads_paid()
        _ = chain.forget_at("23:00")
        rest = lines[cut..again] + [lines[first]] + lines[again..]
        expect earlier + chain.run(rest.join("")).loads_paid() == expected
      }
    }
  }
}

test "a log that's cut and forgotten settles what one run does, wherever a reprint falls" (
  printed: ShortLog,
) {
  expect_cuts_change_nothing(printed)
}

test "any five lines from a stopped clock, cut and forgotten, settle what one run does" {
  steps: [Few; 5] = [each(0, 1, 2), each(0, 1, 2), each(0, 1, 2), each(0, 1, 2), each(0, 1, 2)]
  expect_cuts_change_nothing(steps.map(step => Printed { minutes_later: 0, step }))
}

test "whatever is forgotten and repeated, no load is paid on another visit's line" (
  trips: List<model.Trip>,
  cutoff: model.Cutoff,
  repeats: Repeats,
) {
  lines = model.log_of(trips).map(line => "{line.text}\n")
  if lines.is_empty() { return }

  // The first run's table is too narrow for some loads, which the later runs may then pay.
  header = "factor,up_to_percent,deduct_percent\n"
  var chain = Chain.new()
  first_visits = chain.run(lines.join(""), "{header}moisture,13.99,0").tickets
    .map(ticket => events_in(ticket.visit))
  for picks in repeats {
    _ = chain.forget_before(time.parse(cutoff.stamp()) else panic("expected a time"))
    for ticket in chain.run(repeated(lines, picks), "{header}moisture,100,0").tickets {
      if ticket.outcome is :settled(_) {
        expect first_visits.any(own => events_in(ticket.visit).all(event => own.has(event)))
      }
    }
  }
}
