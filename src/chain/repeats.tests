import time
import ../draws
import ../samples { empty, full, gross, sample, sampled, tare, trip }

const next_test = sample("09:10", "A")
const next_tare = tare("09:40", "A")

// Settled lines still count as settled.

test "a forgotten load is never settled again, whole or in part" {
  (log, outcome) = each(
    (trip("A"), "already settled"),
    (gross("08:00", "A", 42_500) + sampled + empty, "shares a line"),
    (full + sample("08:20", "A") + tare("08:50", "A"), "shares a line"),
    (gross("07:50", "A") + sampled + tare("08:50", "A"), "shares a line"),
    (gross("07:50", "A") + sample("08:20", "A") + empty, "shares a line"),
  )
  var chain = chain_of([trip("A")], forget_at: "09:00")
  expect chain.run(log).outcomes() == [outcome]
  expect chain.run(log).outcomes() == [outcome]
  not_settled = Int(outcome != "already settled")
  expect chain.forget_at("09:00") == ForgottenCounts { visits: 1, not_settled }
  expect chain.run(trip("A")).outcomes() == ["already settled"]
}

test "any part of a forgotten load is already settled, and doesn't count as not settled" {
  var chain = chain_of([trip("A")], forget_at: "09:00")
  expect chain.run(empty).outcomes() == ["already settled"]
  expect chain.forget_at("09:00") == ForgottenCounts { visits: 1, not_settled: 0 }
  expect chain.run(full).outcomes() == ["already settled"]
  expect chain.run(empty).outcomes() == ["already settled"]
  expect chain.run(sampled).outcomes() == ["already settled"]
}

test "a visit shares a line with a forgotten load, whatever else is wrong with it" {
  var chain = chain_of([trip("A")], forget_at: "09:00")
  expect chain.run(each(empty, trip("A")) + sample("08:20", "A")).outcomes() == ["shares a line"]
  expect chain.forget_at("09:00") == ForgottenCounts { visits: 1, not_settled: 1 }
}

// Old loads that are given whole.

test "an old load that was never settled still can be, if all of it is given" {
  var chain = chain_of([each(full + empty, trip("A", hour: "07"))], forget_at: "09:00")
  expect chain.run(trip("A")).outcomes() == ["settled"]
}

test "an old load is settled when it's given whole, whichever line came late and was forgotten" {
  next_gross = gross("09:00", "A")
  (first_log, late) = each(
    (sampled + empty, full),
    (sampled + empty + next_gross, full),
    (full + empty, sampled),
    (full + empty + next_gross, sampled),
    (full + sampled + next_gross, empty),  // With no later trip, these would be kept.
  )
  expect last_run([first_log, trip("A")], forget_at: "09:00").outcomes() == ["settled"]
  expect last_run([first_log, late, trip("A")], forget_at: "09:00").outcomes() == ["settled"]
}

test "a late TEST that's timed with a forgotten weighing goes by its log's order" {
  expect last_run(
    [full + empty, full + sample(each("08:00", "08:40"), "A") + empty],
    forget_at: "09:00",
  ).outcomes() == ["settled"]
}

// Ties.

test "a forgotten TARE comes before a GROSS with its time that the chain got later" {
  expect last_run(
    [trip("A"), gross("08:40", "A"), empty + next_test + next_tare],
    forget_at: "09:00",
  ).outcomes() == ["already settled", "settled"]
}

test "a forgotten TARE comes before a new GROSS with its time, even if it's reprinted after it" {
  next_trip = gross("08:40", "A") + sample("08:40", "A") + empty + next_tare
  expect last_run([trip("A"), next_trip], forget_at: "09:00").outcomes()
    == ["already settled", "settled"]
}

test "a forgotten GROSS that was replaced at the same time stays replaced" {
  replaced = gross("08:00", "A", 52_000)
  first_log = replaced + full + empty
  expect last_run([first_log, replaced + sampled + empty], forget_at: "09:00").outcomes()
    == ["incomplete", "incomplete"]
  expect last_run([first_log, full, replaced + sampled + empty], forget_at: "09:00").outcomes()
    == ["incomplete", "settled"]
}

test "a TEST that was forgotten by itself comes before a new GROSS with its time" {
  stray = sample("08:00", "A")
  expect last_run([stray, full + stray + sampled + empty], forget_at: "09:00").visits()
    == ["2:2", "2:1 2:3 2:4"]
}

test "a TEST that was forgotten by itself stays behind its own load's forgotten GROSS" {
  stray = sample("08:00", "A")
  expect last_run([stray, full + empty, full + stray + empty], forget_at: "09:00").outcomes()
    == ["settled"]
}

test "a forgotten TEST stays behind the GROSS that its load lacked" {
  rest = sample("08:00", "A") + empty
  expect last_run([rest, full + rest], forget_at: "09:00").outcomes() == ["settled"]
}

// Cuts.

test "a forgotten GROSS takes no line from after its visit, whenever that line comes" {
  first_log = full + each(empty, gross("08:50", "A") + tare("08:55", "A"))
  expect last_run([first_log, full + next_test + next_tare], forget_at: "09:00").outcomes()
    == ["incomplete", "incomplete"]
  expect last_run([first_log, next_test + next_tare, full], forget_at: "09:00").outcomes()
    == ["incomplete"]
  expect last_run([first_log, full, next_test + next_tare], forget_at: "09:00").outcomes()
    == ["incomplete"]
  expect last_run([first_log, full + sampled + next_tare], forget_at: "09:00").outcomes()
    == ["incomplete", "incomplete"]
}

test "a forgotten GROSS takes no line of the next visit that's timed with its TARE" {
  next_trips_test = sample("08:40", "A")
  first_log = full + empty + next_trips_test
  expect last_run([first_log + tare("08:50", "A"), full + next_trips_test], forget_at: "09:00")
      .visits()
    == ["2:1", "2:2"]
  expect last_run([first_log + next_tare, full], forget_at: "09:00").visits() == ["2:1"]
}

test "a forgotten GROSS whose visit took no time takes no new line" {
  next_trip = sample("08:00", "A") + tare("08:00", "A", 11_000)
  expect last_run([full + tare("08:00", "A"), full + next_trip], forget_at: "09:00").visits()
    == ["2:1", "2:2 2:3"]
}

test "a load that may still be paid keeps a line of its own that the chain had first" {
  var chain = chain_of([full + sampled + gross("09:00", "A")], forget_at: "09:00")
  expect chain.run(empty).outcomes() == ["incomplete"]
  expect chain.run(full + sampled).outcomes() == ["settled"]
}

test "a paid load's line doesn't join a later visit, even one that came after it was forgotten" {
  expect last_run([trip("A"), next_tare, each(full, sampled) + next_test], forget_at: "09:00")
      .outcomes()
    == ["already settled", "incomplete"]
}

test "a TEST that was forgotten by itself doesn't join a later visit" {
  expect last_run(
    [trip("A"), sample("08:20", "A"), next_tare, sample("08:20", "A") + next_test],
    forget_at: "09:00",
  ).outcomes() == ["incomplete", "incomplete"]
}

// Drawn logs.

// One truck's lines, a few minutes apart or none, so that they tie and its trips run together.
data Printed { minutes_later: Few, step: Few }
type Few = Int where 0 <= it <= 2

// No two of them are reprints.
fn lines_of(printed: [Printed]) -> List<Text> {
  var lines = List<Text>(), minute = 0
  for at, line in printed {
    minute += line.minutes_later
    clock = "{(minute / 60).zero_pad(2)}:{(minute % 60).zero_pad(2)}"
    lines.push(match line.step {
      0 => gross(clock, "A", 42_000 + at)
      1 => sample(clock, "A", "moisture=14% damage=8% f{at}=1%")
      else => tare(clock, "A", 12_000 + at)
    })
  }

  lines
}

fn events_in(visit: Visit) -> List<Event> { visit.entries.map(entry => entry.event()) }

// Each later log repeats some of the first one's lines, in any order.
type Repeats = List<List<u8>> where it.size <= 3

fn repeated(lines: [Text], picks: [u8]) -> Text {
  picks.map(pick => lines[Int(pick) % lines.size]).join("")
}

test "a forgotten line that's given again never joins or splits a visit that was kept" (
  printed: List<Printed>,
  repeats: Repeats,
) {
  if printed.is_empty() { return }
  lines = lines_of(printed)
  var whole = Chain.new()
  first_visits = whole.run(lines.join("")).tickets.map(ticket => ticket.visit)
  for cutoff in first_visits.map(visit => visit.last().time + 1s) {
    var chain = copy whole
    _ = chain.forget_before(cutoff)
    for picks in repeats {
      for ticket in chain.run(repeated(lines, picks)).tickets {
        if ticket.visit.entries.any(entry => entry.log == 1) {
          expect first_visits.has(ticket.visit)
        }
      }
    }
  }
}

fn Run.loads_paid(self) -> List<List<Event>> {
  @tickets.filter(ticket => ticket.outcome is :settled(_)).map(ticket => events_in(ticket.visit))
}

type ShortLog = List<Printed> where it.size <= 12

// The log stays in order of time, since the reprint has the time of the line before it.
fn expect_cuts_change_nothing(printed: [Printed]) {
  lines = lines_of(printed)
  var whole = Chain.new()
  expected = whole.run(lines.join("")).loads_paid()
  for first in 0..lines.size {
    for again in first + 1..=lines.size {
      if again > first + 1 and printed[again - 1].minutes_later > 0 { break }
      for cut in first + 1..=again {
        var chain = Chain.new()
        earlier = chain.run(lines[..cut].join("")).loads_paid()
        _ = chain.forget_at("23:00")
        rest = lines[cut..again] + [lines[first]] + lines[again..]
        expect earlier + chain.run(rest.join("")).loads_paid() == expected
      }
    }
  }
}

test "a log that's cut and forgotten settles what one run does, wherever a reprint falls" (
  printed: ShortLog,
) {
  expect_cuts_change_nothing(printed)
}

test "any five lines from a stopped clock, cut and forgotten, settle what one run does" {
  steps: [Few; 5] = [each(0, 1, 2), each(0, 1, 2), each(0, 1, 2), each(0, 1, 2), each(0, 1, 2)]
  expect_cuts_change_nothing(steps.map(step => Printed { minutes_later: 0, step }))
}

test "whatever is forgotten and repeated, no load is paid on another visit's line" (
  trips: List<draws.Trip>,
  cutoff: draws.Cutoff,
  repeats: Repeats,
) {
  lines = draws.log_of(trips).map(line => "{line.text}\n")
  if lines.is_empty() { return }

  // The first run's table is too narrow for some loads, which the later runs may then pay.
  header = "factor,up_to_percent,deduct_percent\n"
  var chain = Chain.new()
  first_visits = chain.run(lines.join(""), "{header}moisture,13.99,0").tickets
    .map(ticket => events_in(ticket.visit))
  for picks in repeats {
    _ = chain.forget_before(time.parse(cutoff.stamp()) else panic("expected a time"))
    for ticket in chain.run(repeated(lines, picks), "{header}moisture,100,0").tickets {
      if ticket.outcome is :settled(_) {
        expect first_visits.any(own => events_in(ticket.visit).all(event => own.has(event)))
      }
    }
  }
}
