import ./samples { contracts_csv, gross, sample, tables_csv, tare }

const full = gross("08:00", "A")
const sampled = sample("08:10", "A")
const empty = tare("08:40", "A")

// The visits that the last of these logs takes up, with each line as LOG:LINE.
fn taken_up(logs: [Text]) -> List<Text> {
  var chain = Chain.new(), arrivals = List<Visit>()
  for log in logs {
    arrivals = chain.take_up(scale_log.parse(log, chain.log_count + 1))
  }

  arrivals.map(visit => visit.entries.map(entry => "{entry.log}:{entry.line}").join(" "))
}

test "a visit is assembled from several logs, and an empty one counts" {
  expect taken_up([full, "", empty, sampled]) == ["1:1 4:1 3:1"]
}

test "only the visits that have a line in the latest log are taken up" {
  expect taken_up([gross("07:00", "B") + full + sampled, gross("09:00", "C") + empty])
    == ["1:2 1:3 2:2", "2:1"]
  expect taken_up([full + sampled + empty, ""]).is_empty()
}

test "a reprint takes up its visit, under the line where it first appeared" {
  reprint = "TARE 2027-01-08T05:40:00-03:00 a 12000kg\n"
  expect taken_up([full + sampled + empty, empty, reprint]) == ["1:1 1:2 1:3"]
  expect taken_up([full, full, ""]).is_empty()
}

test "equal times go by the order of the logs before that of their lines" {
  expect taken_up(["\n\n{full}", sample("08:00", "A")]) == ["1:3 2:1"]
  expect taken_up(["\n\n{full}", gross("08:00", "B") + sampled]) == ["1:3 2:2", "2:1"]
}

test "the part of a visit that a new line cuts off isn't taken up" {
  expect taken_up([full + sampled + empty, gross("08:05", "A")]) == ["2:1 1:2 1:3"]
}

// What the last of these logs' runs makes of each visit.
fn outcomes(logs: [Text]) -> List<Text> {
  var chain = Chain.new(), tickets = List<Ticket>()
  for log in logs {
    var book = contracts.parse_book(contracts_csv)
    entries = scale_log.parse(log, chain.log_count + 1)
    tickets = chain.settle(entries, deductions.parse_tables(tables_csv), edit book, 4h)
  }

  tickets.map(ticket => match ticket.outcome {
    :settled(_) => Text("settled")
    :already_settled => "already settled"
    :incomplete(:shares_a_line) => "shares a line"
    :incomplete(_) => "incomplete"
  })
}

const trip = full + sampled + empty

test "a visit is settled by the run that gets its last line, and by no later one" {
  expect outcomes([full + empty]) == ["incomplete"]
  expect outcomes([full + empty, sampled]) == ["settled"]
  expect outcomes([full + empty, sampled, "", each(full, sampled, empty, trip)])
    == ["already settled"]
}

test "a visit that mixes settled lines with others is incomplete, each time that it's given" {
  other = each(sample("08:20", "A"), gross("08:00", "A", 42_500), tare("08:39", "A"))
  expect outcomes([trip, other]) == ["shares a line"]
  expect outcomes([trip, other, other]) == ["shares a line"]
}

test "what's left of a settled visit is still already settled" {
  expect outcomes([trip, trip + gross("08:05", "A")]) == ["already settled", "shares a line"]
  expect outcomes([trip, gross("08:20", "A") + tare("08:30", "A"), trip])
    == ["already settled", "already settled"]
}

test "a tare that's changed but not timed earlier is a visit of its own" {
  expect outcomes([trip, full + sampled + tare("08:40", "A", 11_000)])
    == ["already settled", "incomplete"]
}

// Makes a run for each file of contracts, with one load of 30,000 kg from ANA, and returns where
// the last one's went.
fn last_shares(files: [Text]) -> List<Text> {
  var chain = Chain.new(), shares = List<Text>()
  for day, rows in files {
    var book = contracts.parse_book("contract,seller,signed,open_kg\n{rows}")
    entries = scale_log.parse(trip.replace(" A ", " T{day} "), chain.log_count + 1)
    tickets = chain.settle(entries, deductions.parse_tables(tables_csv), edit book, 4h)
    :settled(done) = tickets[0].outcome else panic("expected a settlement")
    shares = done.assignment.allocations.map(each => "{each.contract} {each.kg}")
  }

  shares
}

fn row(id: Str, kg: Int, seller: Str = "ANA", day: Int = 1) -> Text {
  "{id},{seller},2026-01-0{day},{kg}\n"
}

test "a contract starts with the smaller of its row's weight and what the chain left it" {
  expect last_shares([row("C", 40_000), row("c", each(10_000, 10_001, 99_000))]) == ["C 10000"]
  expect last_shares([row("C", 40_000), row("C", 9999)]) == ["C 9999"]
}

test "a contract that a row has lowered can't be raised again" {
  expect last_shares([row("C", 99_000), row("C", 30_007), row("C", 99_000)]) == ["C 7"]
}

test "a contract is remembered when it's filled or omitted, and filled only when it's listed" {
  expect last_shares([row("C", 5), "", row("C", 5) + row("D", 8)]) == ["D 8"]
  expect last_shares([row("C", 30_005), ""]).is_empty()
  expect last_shares([row("C", 30_005), "", row("C", 30_005)]) == ["C 5"]
}

test "a contract is matched by name alone, and has its latest row's seller and date" {
  expect last_shares([row("C", 5, "BENTO"), row("C", 99_000)]) == ["C 5"]
  expect last_shares([row("C", 99_000), row("C", 99_000, "BENTO")]).is_empty()
  expect last_shares([row("C", 99_000), row("C", 99_000, day: 3) + row("D", 8, day: 2)])
    == ["D 8", "C 29992"]
}

fn chain_of_two_runs() -> Chain {
  var chain = Chain.new()
  for log in [full + empty + gross("08:30", "B"), sampled] {
    var book = contracts.parse_book(contracts_csv)
    entries = scale_log.parse(log, chain.log_count + 1)
    _ = chain.settle(entries, deductions.parse_tables(tables_csv), edit book, 4h)
  }

  chain
}

test "a chain reads back as it was saved" {
  chain = if each(true, false) { chain_of_two_runs() } else { Chain.new() }
  expect Chain.from_bytes(chain.into_bytes()) == chain
}

test "a line with an extreme time or figure is still a reprint once it has been saved" {
  log = each(
    "TARE 0000-01-01T00:00:00-23:59 A 0kg",
    "GROSS 9999-12-31T23:59:59.999999999+23:59 A b 9223372036854775807kg",
    "TEST 2016-12-31T23:59:60Z A z=100% a=0.01%",
  )
  var chain = Chain.new()
  _ = chain.take_up(scale_log.parse(log))
  var next = Chain.from_bytes(chain.into_bytes()) else panic("the chain didn't read back")
  expect next.take_up(scale_log.parse(log, 2)).map(visit => visit.last().place()) == [(1, 1)]
}

test "a saved chain is refused if it's cut short, added to or has any bit changed" {
  saved = chain_of_two_runs().into_bytes()
  expect Chain.from_bytes(saved + [0]) is none
  for at in 0..saved.size {
    expect Chain.from_bytes(saved[..at]) is none
    for bit in 0..8 {
      var damaged = copy saved
      damaged[at] ^= u8(1) << bit
      expect Chain.from_bytes(damaged) is none
    }
  }
}

test "saved lines are refused if they repeat, are out of order or come from a log too many" {
  [first, second] = scale_log.parse(full + empty) else panic("expected two lines")
  expect are_joined([first, second], 1)
  expect not are_joined([first, Entry { ..first, line: 2 }], 1)
  expect not are_joined([second, first], 1)
  expect not are_joined([first, Entry { ..second, log: 2 }], 1)
}
