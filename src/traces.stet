// What a chain keeps of the lines that it forgot, and how those are kept out of their trucks' later
// visits if a log gives them again.
import ./fingerprints { Fingerprint, fingerprint_of }
import ./scale_log { Entry, Place }
import ./values { Code }
import ./visits { Visit }

// When an unsettled line's visit ended, at its TARE or else at its truck's next visit.
type Ending =
  | at_once          // at the line's own time, as for a TARE, or a GROSS that was replaced then
  | later(Duration)  // this long after the line
  | left_open        // It had no TARE, and the truck hadn't come back.

fn Ending.after(time_left: Duration?) -> Ending {
  duration = time_left else return :left_open
  if duration == 0s { :at_once } else { :later(duration) }
}

fn Ending.time_left(self) -> Duration? {
  match self {
    :at_once => 0s
    :later(duration) => duration
    :left_open => none
  }
}

// A line that was forgotten unsettled, and then given again and settled, can be in both halves.
pub type Traces {
  // To save room, these have no Ending.
  settled: Set<Fingerprint>,
  unsettled: Map<Fingerprint, Ending>,
}

pub fn Traces.new() -> Traces { Traces { settled: Set(), unsettled: Map() } }

pub spec fn Traces.counts_as_settled(self, fingerprint: Fingerprint) -> Bool {
  @settled.has(fingerprint)
}

// The line was settled before it was forgotten.
pub fn Traces.has_settled(self, entry: Entry) -> Bool {
  claim result == @counts_as_settled(fingerprint_of(entry.event()))

  not @settled.is_empty() and @settled.has(fingerprint_of(entry.event()))
}

pub fn Traces.add_settled(edit self, entry: Entry) {
  claim every fingerprint: Fingerprint {
    @counts_as_settled(fingerprint)
      == ((old self).counts_as_settled(fingerprint) or fingerprint == fingerprint_of(entry.event()))
  }

  _ = @settled.add(fingerprint_of(entry.event()))
}

// The unsettled lines as they're saved. Many have the same time left, so this takes far less room.
pub type ByTimeLeft = Map<Duration?, List<Fingerprint>>

pub fn Traces.into_saved(take self) -> (Set<Fingerprint>, ByTimeLeft) {
  var groups: ByTimeLeft = Map()
  for fingerprint, ending in @unsettled {
    groups.get_or_insert(ending.time_left(), []).push(fingerprint)
  }

  (take @settled, groups)
}

pub fn Traces.from_saved(take settled: Set<Fingerprint>, groups: ByTimeLeft) -> Traces {
  var unsettled = Map<Fingerprint, Ending>()
  for time_left, group in groups {
    for fingerprint in group { unsettled[fingerprint] = Ending.after(time_left) }
  }

  Traces { settled, unsettled }
}

// What's known of one line.
type Trace = never_forgotten | settled | unsettled(Ending)

fn Traces.is_empty(self) -> Bool { @settled.is_empty() and @unsettled.is_empty() }

fn Traces.find(self, entry: Entry) -> Trace {
  fingerprint = fingerprint_of(entry.event())
  if @settled.has(fingerprint) { return :settled }
  :unsettled(@unsettled.get(fingerprint) else return :never_forgotten)
}

// The line's visit wasn't over at its time, so no other forgotten visit came after it at
// that same time.
fn Trace.went_on(self) -> Bool { self is :unsettled(:later(_) | :left_open) }

// `end` is when the line's visit ended, if it had. A line that has a trace already keeps that one.
pub fn Traces.add_unsettled(edit self, entry: Entry, end: Moment?) {
  claim every fingerprint: Fingerprint {
    @counts_as_settled(fingerprint) == (old self).counts_as_settled(fingerprint)
  }

  if @find(entry) is :never_forgotten {
    @unsettled[fingerprint_of(entry.event())] = Ending.after(end.map(time => time - entry.time))
  }
}

// A truck and a time. Lines that have the same one are tied.
type Tie = (Code, Moment)

fn tie_of(entry: Entry) -> Tie { (entry.truck, entry.time) }

// The places of the log's forgotten lines that came before a line that they're tied with. Otherwise
// the log's order decides, so that an old load can be given whole with a line that it lacked.
pub fn Traces.places_ahead(self, log: [Entry], earlier: [Entry]) -> Set<Place> {
  var ahead = Set<Place>()
  if @is_empty() { return ahead }

  var kept = Set<Tie>(), ongoing = Set<Tie>(), new_trips = Set<Tie>()
  for entry in earlier {
    known = @find(entry)
    if known is :never_forgotten { _ = kept.add(tie_of(entry)) }
    if known.went_on() { _ = ongoing.add(tie_of(entry)) }
  }

  for entry in log {
    known = @find(entry)
    if known is :never_forgotten and entry.step is :gross(_, _) { _ = new_trips.add(tie_of(entry)) }
    if known.went_on() { _ = ongoing.add(tie_of(entry)) }
  }

  for entry in log {
    known = @find(entry)
    if known is :never_forgotten { continue }
    tie = tie_of(entry)
    ended_later = known is :unsettled(:later(_))
    if kept.has(tie)
        or (ongoing.has(tie) and not known.went_on())
        or (new_trips.has(tie) and not ended_later) {
      _ = ahead.add(entry.place())
    }
  }

  ahead
}

// Where these visits have to be cut, because the weighing that ended a forgotten line's own visit
// wasn't given with it. Each place is that of a later visit's first line.
pub fn Traces.cuts_in(self, arrivals: [Visit]) -> Set<Place> {
  var cuts = Set<Place>()
  if @is_empty() { return cuts }
  for visit in arrivals {
    var start = 0
    while start < visit.entries.size {
      rest = visit.entries[start..]
      part = rest[..@count_until_end(rest)]
      if start > 0 { _ = cuts.add(part[0].place()) }
      if @find_later_visit(part) is some(at) { _ = cuts.add(part[at].place()) }
      start += part.size
    }
  }

  cuts
}

// When a forgotten line's visit ended, which log gave that line again, and whether it's a GROSS
// whose visit took no time, as when another replaced it.
data End { time: Moment, log: Int, took_no_time: Bool }

// How many of the lines come before the end of an unsettled one's forgotten visit.
fn Traces.count_until_end(self, lines: [Entry]) -> Int {
  var earliest: End? = none
  for at, entry in lines {
    known = @find(entry)
    if earliest is some(end) and end.is_before(entry, known) { return at }
    :unsettled(ending) = known else continue
    time_left = ending.time_left() else continue
    time = entry.time + time_left
    if earliest is not some(end) or time < end.time {
      took_no_time = entry.step is :gross(_, _) and ending is :at_once
      earliest = End { time, log: entry.log, took_no_time }
    }
  }

  lines.size
}

// A line that has just the end's time may be the visit's own, unless it's known to be another's.
fn End.is_before(self, entry: Entry, known: Trace) -> Bool {
  is_anothers =
    known.went_on() or (known is :never_forgotten and (@took_no_time or entry.log < @log))
  @time < entry.time or (@time == entry.time and is_anothers)
}

// To save room, a settled line has no end. So the lines after the last forgotten one count as a
// later visit if the chain had any of them first. But a load that may still be paid keeps them.
fn Traces.find_later_visit(self, lines: [Entry]) -> Int? {
  last = try lines.find_last_where(entry => @find(entry) is not :never_forgotten)
  may_be_paid = lines[0].step is :gross(_, _) and lines.all(entry => @find(entry) is not :settled)
  were_there_first = lines[last + 1..].any(entry => entry.log < lines[last].log)
  if were_there_first and not may_be_paid { last + 1 } else { none }
}
