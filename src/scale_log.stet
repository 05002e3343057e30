// Reads the log that the scales and the laboratory share:
//
//   GROSS 2027-01-08T06:10:00-03:00 ABC1D23 BOA-VISTA 42000kg
//   TEST  2027-01-08T06:20:00-03:00 ABC1D23 moisture=15.2% impurities=1.5%
//   TARE  2027-01-08T06:55:00-03:00 ABC1D23 14000kg
//
// Every number ends in its unit, so one that was cut short can't be read as a smaller one.
import time
import ./values { Code, Hundredths, Kg, Percent, Reading, Readings }

pub type Step = gross(seller: Code, kg: Kg) | test(readings: Readings) | tare(kg: Kg)

// One line of the log. `timestamp` is `time` as the log wrote it, in the terminal's own zone.
pub data Entry {
  log: Int,
  line: Int,
  time: Moment,
  timestamp: Text,
  truck: Code,
  step: Step,
  // It was forgotten and given again, and goes before the other lines that have its time. It's
  // false as the line is read, and `mark_ahead` in chain/repeats.stet sets it.
  is_ahead: Bool = false,
}

// A log's number in its chain, and a line's number in that log. Both count from 1.
pub type Place = (Int, Int)

pub fn Entry.place(self) -> Place { (@log, @line) }

// Lines that have the same one tell of the same weighing or test.
pub type Event = (Code, Moment, Step)

pub fn Entry.event(self) -> Event { (@truck, @time, @step) }

// A time that's given elsewhere, but written as a log's line would have it.
pub data LogTime { moment: Moment }

pub LogTime is Shown, FromText {
  misfit = "must be a time with its offset, such as 2027-01-08T06:10:00-03:00"

  fn text(self) -> Text { time.format(@moment) }

  // `time.parse` takes a space in place of the T, but in a log that would end the time.
  fn read(text: Str) -> LogTime? {
    if text.has(' ') { none } else { LogTime { moment: try time.parse(text) } }
  }
}

pub table Flaw     | message: Str {
  not_utf8         | "the line isn't UTF-8"
  unknown_prefix   | "expected GROSS, TEST or TARE"
  too_short        | "expected a prefix, a time, a truck and the step's results"
  bad_time         | "expected a time such as 2027-01-08T06:10:00-03:00"
  bad_truck        | "expected a truck's code, such as ABC1D23"
  bad_gross        | "expected a seller and a weight, such as BOA-VISTA 42000kg"
  bad_tare         | "expected a weight, such as 14000kg"
  bad_reading      | "expected readings such as moisture=14.25%, from 0% to 100%"
  repeated_reading | "a factor has two readings"
  hidden_line      | "a carriage return with no line feed joins a comment to another line"
}

pub data BadLine { line: Int, flaw: Flaw }
pub data BadLog { lines: List<BadLine> }

// No two of the entries come from the same line, and they're in the order of the logs joined.
pub spec fn is_in_log_order(entries: [Entry]) -> Bool {
  every later in 0..entries.size {
    every earlier in 0..later { entries[earlier].place() < entries[later].place() }
  }
}

// The two lines tell of the same weighing or test, however they're spelled.
pub spec fn are_same_event(a: Entry, b: Entry) -> Bool {
  a.truck == b.truck and a.time == b.time and a.step == b.step
}

pub spec fn has_no_reprints(entries: [Entry]) -> Bool {
  every later in 0..entries.size {
    every earlier in 0..later { not are_same_event(entries[earlier], entries[later]) }
  }
}

spec fn lines_of(log: [u8]) -> [List<u8>] { log.parts('\n') }

spec fn after_marks(line: [u8]) -> [u8] {
  decreases line.size

  if line.starts_with("\u{feff}") { after_marks(line[3..]) } else { line }
}

// The line isn't a blank or a comment.
spec fn is_event(line: [u8]) -> Bool {
  content = after_marks(line).trim()
  content.size > 0 and content[0] != '#'
}

// The entries are lines of the log, and each event in it is there under its first line.
spec fn covers_events(entries: [Entry], printed: [Entry]) -> Bool {
  every entry in entries { printed.has(entry) } and every told in printed {
    any entry in entries {
      are_same_event(entry, told) and entry.place() <= told.place()
    }
  }
}

// Returns the entries in the log's order. If any lines are unreadable, it fails with all of them.
// Skipping one could join the halves of two visits.
pub fn parse(log: [u8], number: Int = 1) -> List<Entry> {
  claim if succeeds {
    is_in_log_order(result) and every entry in result { entry.log == number }
  }

  // No weighing or test is counted twice, which would put it in two visits.
  claim if succeeds { has_no_reprints(result) }

  // No weighing or test is dropped, and none is made up.
  claim if succeeds { covers_events(result, parse_lines(log, number)) }

  without_reprints(parse_lines(log, number))
}

fn parse_lines(log: [u8], number: Int) -> List<Entry> {
  claim if succeeds {
    is_in_log_order(result) and every entry in result { entry.log == number }
  }

  // Only blanks and comments are skipped.
  claim if succeeds {
    result.map(entry => entry.line - 1)
      == range_list(0, lines_of(log).size).filter(at => is_event(lines_of(log)[at]))
  }

  var entries = List<Entry>(), bad_lines = List<BadLine>(), line = 0
  for raw in log.split('\n') {
    invariant every entry in entries { entry.log == number and entry.line <= line }
    invariant 0 <= line <= lines_of(log).size and _rest.remaining() == lines_of(log)[line..]
    invariant bad_lines.size > 0
      or entries.map(entry => entry.line - 1)
        == range_list(0, line).filter(at => is_event(lines_of(log)[at]))

    line += 1
    content = without_marks(raw).trim()
    if content.is_empty() or is_comment(content) { continue }
    entries.push(parse_entry(number, line, content)) catch flaw {
      bad_lines.push(BadLine { line, flaw })
    }
  }

  if not bad_lines.is_empty() { fail BadLog { lines: bad_lines } }
  entries
}

// Each of several joined logs may begin with a byte order mark, even one that's otherwise empty.
fn without_marks(line: [u8]) -> [u8] {
  claim result == after_marks(line)

  var rest = line
  while rest.strip_prefix("\u{feff}") is some(after) { rest = after }

  rest
}

// A line that has an earlier one's truck, time and figures is a reprint, and not another weighing.
fn without_reprints(take printed: List<Entry>) -> List<Entry> {
  proved require is_in_log_order(printed)
  claim is_in_log_order(result)
  claim has_no_reprints(result)
  claim covers_events(result, old printed)

  var entries = List<Entry>(), seen = Set<Event>()
  for at, entry in take printed {
    invariant has_no_reprints(entries) and covers_events(entries, (old printed)[..at])
    invariant every kept in entries { seen.has(kept.event()) }
    invariant every event in seen {
      any kept in entries { kept.event() == event }
    }

    if seen.add(entry.event()) { entries.push(entry) }
  }

  entries
}

// An editor shows what follows a bare carriage return as a new line. If a whole log has such line
// endings, a comment at its top mustn't hide every visit.
fn is_comment(content: [u8]) -> Bool {
  content.starts_with("#")
    and content.split('\r').all(part => part.trim().is_empty() or part.trim().starts_with("#"))
}

fn parse_entry(log: Int, line: Int, content: [u8]) -> Entry {
  if content.starts_with("#") { fail Flaw.hidden_line }
  text = content.utf8() else fail Flaw.not_utf8
  words = text.words().list()
  [prefix, timestamp, truck, _, ..] = words else fail Flaw.too_short
  step = parse_step(prefix, words[3..])
  Entry {
    log,
    line,
    time: time.parse(timestamp) else fail Flaw.bad_time,
    timestamp,
    truck: Code.read(truck) else fail Flaw.bad_truck,
    step,
  }
}

fn parse_step(prefix: Str, results: [Str]) -> Step {
  // A figure that has lost its unit may have lost digits too, so it's never read or passed over.
  claim if succeeds {
    match result {
      :test(_) => every word in results { word.ends_with("%") }
      :gross(_, _) => results is [_, weight] and weight.ends_with("kg")
      :tare(_) => results is [weight] and weight.ends_with("kg")
    }
  }

  match prefix {
    "GROSS" => parse_gross(results) else fail Flaw.bad_gross
    "TEST" => :test(parse_readings(results))
    "TARE" => parse_tare(results) else fail Flaw.bad_tare
    else => fail Flaw.unknown_prefix
  }
}

fn parse_gross(results: [Str]) -> Step? {
  [seller, weight] = results else return none
  :gross(try Code.read(seller), try parse_weight(weight))
}

fn parse_tare(results: [Str]) -> Step? {
  [weight] = results else return none
  :tare(try parse_weight(weight))
}

fn parse_weight(word: Str) -> Kg? {
  digits = try word.strip_suffix("kg")
  Kg.of(try digits.parse_digits(10))
}

fn parse_readings(results: [Str]) -> Readings {
  readings = results.map(word => parse_reading(word) else fail Flaw.bad_reading)
  Readings.of(readings) else fail Flaw.repeated_reading
}

fn parse_reading(word: Str) -> Reading? {
  (factor, some(value)) = word.cut('=') else return none
  number = try Hundredths.read(try value.strip_suffix("%"))
  Reading { factor: try Code.read(factor), percent: try Percent.of(number) }
}
