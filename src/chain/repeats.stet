// What a run does with a forgotten line that its log gives again.
part of chain

// Marks the lines that were settled and forgotten, and have since been given again.
fn Chain.recall(edit self) {
  claim identical(self, Chain { ..old self, settled: @settled })
  claim every told: Entry { @has_settled(told) == (old self).has_settled(told) }
  claim @marks_all_settled()

  @settled.add_all(@places_with_settled_traces())
}

spec fn Chain.marks_all_settled(self) -> Bool {
  every entry in @entries { @settled.has(entry.place()) == @has_settled(entry) }
}

fn Chain.places_with_settled_traces(self) -> Set<Place> {
  claim every place: Place {
    result.has(place)
      == any entry in @entries { entry.place() == place and @has_settled_trace(entry) }
  }

  var places = Set<Place>()
  for entry in @entries {
    if @traces.has_settled(entry) { _ = places.add(entry.place()) }
  }

  places
}

fn mark_ahead(edit log: List<Entry>, places: Set<Place>) {
  claim log.size == (old log).size and every at, entry in log {
    entry == Entry { ..(old log)[at], is_ahead: places.has(entry.place()) }
  }

  for edit entry in log { entry.is_ahead = places.has(entry.place()) }
}

// A truck and a time. Lines that have the same one are tied.
type Tie = (Code, Moment)

fn tie_of(entry: Entry) -> Tie { (entry.truck, entry.time) }

// The places of the log's forgotten lines that came before a line that they're tied with. Otherwise
// the log's order decides, so that an old load can be given whole with a line that it lacked.
fn places_ahead(traces: Traces, log: [Entry], earlier: [Entry]) -> Set<Place> {
  var ahead = Set<Place>()
  if traces.is_empty() { return ahead }

  var kept = Set<Tie>(), ongoing = Set<Tie>(), new_trips = Set<Tie>()
  for entry in earlier {
    known = traces.find(entry)
    if known is :never_forgotten { _ = kept.add(tie_of(entry)) }
    if known.went_on() { _ = ongoing.add(tie_of(entry)) }
  }

  for entry in log {
    known = traces.find(entry)
    if known is :never_forgotten and entry.step is :gross(_, _) { _ = new_trips.add(tie_of(entry)) }
    if known.went_on() { _ = ongoing.add(tie_of(entry)) }
  }

  for entry in log {
    known = traces.find(entry)
    if known is :never_forgotten { continue }
    tie = tie_of(entry)
    ended_later = known is :unsettled(:later(_))
    if kept.has(tie)
        or (ongoing.has(tie) and not known.went_on())
        or (new_trips.has(tie) and not ended_later) {
      _ = ahead.add(entry.place())
    }
  }

  ahead
}

// In order of arrival.
fn Chain.all_visits(self) -> List<Visit> {
  claim every entry: Entry { uses_of(entry, result) == @entries.count_of(entry) }
  claim result == visits.assemble(@entries)
    or result == visits.assemble(@entries, cuts_in(@traces, visits.assemble(@entries)))

  uncut = visits.assemble(@entries)
  cuts = cuts_in(@traces, uncut)
  if cuts.is_empty() { uncut } else { visits.assemble(@entries, cuts) }
}

// Where these visits have to be cut, because the weighing that ended a forgotten line's own visit
// wasn't given with it. Each place is that of a later visit's first line.
fn cuts_in(traces: Traces, arrivals: [Visit]) -> Set<Place> {
  var cuts = Set<Place>()
  if traces.is_empty() { return cuts }
  for visit in arrivals {
    var start = 0
    while start < visit.entries.size {
      rest = visit.entries[start..]
      part = rest[..count_until_end(traces, rest)]
      if start > 0 { _ = cuts.add(part[0].place()) }
      if find_later_visit(traces, part) is some(at) { _ = cuts.add(part[at].place()) }
      start += part.size
    }
  }

  cuts
}

// When a forgotten line's visit ended, which log gave that line again, and whether it's a GROSS
// whose visit took no time, as when another replaced it.
data End { time: Moment, log: Int, took_no_time: Bool }

// How many of the lines come before the end of an unsettled one's forgotten visit.
fn count_until_end(traces: Traces, lines: [Entry]) -> Int {
  var earliest: End? = none
  for at, entry in lines {
    known = traces.find(entry)
    if earliest is some(end) and end.is_before(entry, known) { return at }
    :unsettled(ending) = known else continue
    time_left = ending.time_left() else continue
    time = entry.time + time_left
    if earliest is not some(end) or time < end.time {
      took_no_time = entry.step is :gross(_, _) and ending is :at_once
      earliest = End { time, log: entry.log, took_no_time }
    }
  }

  lines.size
}

// A line that has just the end's time may be the visit's own, unless it's known to be another's.
fn End.is_before(self, entry: Entry, known: Trace) -> Bool {
  is_anothers =
    known.went_on() or (known is :never_forgotten and (@took_no_time or entry.log < @log))
  @time < entry.time or (@time == entry.time and is_anothers)
}

// To save room, a settled line has no end. So the lines after the last forgotten one count as a
// later visit if the chain had any of them first. But a load that may still be paid keeps them.
fn find_later_visit(traces: Traces, lines: [Entry]) -> Int? {
  last = try lines.find_last_where(entry => traces.find(entry) is not :never_forgotten)
  may_be_paid =
    lines[0].step is :gross(_, _) and lines.all(entry => traces.find(entry) is not :settled)
  were_there_first = lines[last + 1..].any(entry => entry.log < lines[last].log)
  if were_there_first and not may_be_paid { last + 1 } else { none }
}
