// What a run does with a forgotten line that its log gives again. It joins the chain as a new line
// does, so three things that the chain knew of it have to be worked out again from its trace:
// - whether it was settled, which is `recall`'s job
// - where it stood among the lines that have its time, which is `mark_ahead`'s
// - where its visit ended, which is `cuts_in`'s
//
// Each case below comes with a chain of one truck's logs that needs it, and repeats.tests runs that
// chain. A | begins the next log, [ ] is a visit that's then forgotten, and * is a line given
// again.
part of chain

// Marks the lines that were settled and forgotten, and have since been given again.
fn Chain.recall(edit self) {
  claim identical(self, Chain { ..old self, settled: @settled })
  claim every told: Entry { @has_settled(told) == (old self).has_settled(told) }
  claim @marks_all_settled()

  @settled.add_all(@places_with_settled_traces())
}

spec fn Chain.marks_all_settled(self) -> Bool {
  every entry in @entries { @settled.has(entry.place()) == @has_settled(entry) }
}

fn Chain.places_with_settled_traces(self) -> Set<Place> {
  claim every place: Place {
    result.has(place)
      == any entry in @entries { entry.place() == place and @has_settled_trace(entry) }
  }

  var places = Set<Place>()
  for entry in @entries {
    if @traces.has_settled(entry) { _ = places.add(entry.place()) }
  }

  places
}

// A truck and a time. Lines that have the same one are tied.
type Tie = (Code, Moment)

fn tie_of(entry: Entry) -> Tie { (entry.truck, entry.time) }

// The log's order decides ties, which would put a repeated line last. These are the lines in a tie
// that it may really have come before.
data Rivals {
  // A line from an earlier log that was never forgotten. Here the old TARE would end the new trip:
  //   [GROSS 8:00, TEST, TARE 8:40] | GROSS 8:40 | *TARE 8:40, TEST, TARE 9:40
  kept: Bool = false,

  // A GROSS in this log that was never forgotten. One run would skip this TARE as a reprint:
  //   [GROSS 8:00, TEST, TARE 8:40] | GROSS 8:40, TEST 8:40, *TARE 8:40, TARE 9:40
  new_gross: Bool = false,

  // Another forgotten line, whose visit went on, and so was the last one at that time. Here the
  // load would be paid on the weighing that was replaced:
  //   [GROSS 8:00 52t] [GROSS 8:00 42t, TARE 8:40] | *GROSS 42t | *GROSS 52t, TEST, *TARE
  outlasting: Bool = false,
}

fn rivals_in(log: [Entry], earlier: [Entry], traces: Traces) -> Map<Tie, Rivals> {
  var rivals = Map<Tie, Rivals>()
  for entry in earlier {
    trace = traces.find(entry)
    if trace is :never_forgotten { rivals.get_or_insert(tie_of(entry), Rivals {}).kept = true }
    if trace.went_on() {
      rivals.get_or_insert(tie_of(entry), Rivals {}).outlasting = true
    }
  }

  for entry in log {
    trace = traces.find(entry)
    if trace is :never_forgotten and entry.step is :gross(_, _) {
      rivals.get_or_insert(tie_of(entry), Rivals {}).new_gross = true
    }

    if trace.went_on() {
      rivals.get_or_insert(tie_of(entry), Rivals {}).outlasting = true
    }
  }

  rivals
}

fn goes_ahead(trace: Trace, rivals: Rivals) -> Bool {
  match trace {
    :never_forgotten => false

    // Nothing says that its visit went on, so it came before any rival.
    :settled | :unsettled(:at_once) => rivals.kept or rivals.new_gross or rivals.outlasting

    // An outlasting line may be from its own load, whose lines were forgotten separately:
    //   [TEST 8:00] | [GROSS 8:00, TARE 8:40] | *GROSS, *TEST, *TARE
    :unsettled(:left_open) => rivals.kept or rivals.new_gross

    // No trip began after it at this time, so a new GROSS is the one that its own load lacked:
    //   [TEST 8:00, TARE 8:40] | GROSS 8:00, *TEST, *TARE
    :unsettled(:later(_)) => rivals.kept
  }
}

// This is the only place that sets `is_ahead`. It's saved with the line, so later runs agree.
fn mark_ahead(edit log: List<Entry>, earlier: [Entry], traces: Traces) {
  claim log.size == (old log).size
    and every at, entry in log { entry == Entry { ..(old log)[at], is_ahead: entry.is_ahead } }

  if traces.is_empty() { return }
  rivals = rivals_in(log, earlier, traces)
  for edit entry in log {
    entry.is_ahead =
      rivals.get(tie_of(entry)) is some(tied) and goes_ahead(traces.find(entry), tied)
  }
}

// In order of arrival.
fn Chain.all_visits(self) -> List<Visit> {
  claim every entry: Entry { uses_of(entry, result) == @entries.count_of(entry) }
  claim result == visits.assemble(@entries)
    or result == visits.assemble(@entries, cuts_in(@traces, visits.assemble(@entries)))

  uncut = visits.assemble(@entries)
  cuts = cuts_in(@traces, uncut)
  if cuts.is_empty() { uncut } else { visits.assemble(@entries, cuts) }
}

// Where these visits have to be cut, because the weighing that ended a forgotten line's own visit
// wasn't given with it. Each place is that of a later visit's first line.
fn cuts_in(traces: Traces, arrivals: [Visit]) -> Set<Place> {
  var cuts = Set<Place>()
  if traces.is_empty() { return cuts }
  for visit in arrivals {
    var start = 0
    while start < visit.entries.size {
      rest = visit.entries[start..]
      part = rest[..count_until_end(traces, rest)]
      if start > 0 { _ = cuts.add(part[0].place()) }
      if find_later_visit(traces, part) is some(at) { _ = cuts.add(part[at].place()) }
      start += part.size
    }
  }

  cuts
}

// When a forgotten line's visit ended, which log gave that line again, and whether it's a GROSS
// whose visit took no time, as when another replaced it.
data End { time: Moment, log: Int, took_no_time: Bool }

// How many of the lines come before the end of an unsettled one's forgotten visit.
fn count_until_end(traces: Traces, lines: [Entry]) -> Int {
  var earliest: End? = none
  for at, entry in lines {
    known = traces.find(entry)
    if earliest is some(end) and end.is_before(entry, known) { return at }
    :unsettled(ending) = known else continue
    time_left = ending.time_left() else continue
    time = entry.time + time_left
    if earliest is not some(end) or time < end.time {
      took_no_time = entry.step is :gross(_, _) and ending is :at_once
      earliest = End { time, log: entry.log, took_no_time }
    }
  }

  lines.size
}

// A line that has just the end's time may be the visit's own, unless it's known to be another's.
fn End.is_before(self, entry: Entry, known: Trace) -> Bool {
  is_anothers =
    known.went_on() or (known is :never_forgotten and (@took_no_time or entry.log < @log))
  @time < entry.time or (@time == entry.time and is_anothers)
}

// To save room, a settled line has no end. So the lines after the last forgotten one count as a
// later visit if the chain had any of them first. But a load that may still be paid keeps them.
fn find_later_visit(traces: Traces, lines: [Entry]) -> Int? {
  last = try lines.find_last_where(entry => traces.find(entry) is not :never_forgotten)
  may_be_paid =
    lines[0].step is :gross(_, _) and lines.all(entry => traces.find(entry) is not :settled)
  were_there_first = lines[last + 1..].any(entry => entry.log < lines[last].log)
  if were_there_first and not may_be_paid { last + 1 } else { none }
}
