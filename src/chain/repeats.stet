// What a run does with a forgotten line that its log gives again. It joins the chain as a new line
// does, so three things that the chain knew of it have to be worked out again from its trace:
// - whether it was settled, which is `recall`'s job
// - where it stood among the lines that have its time, which is `mark_ahead`'s
// - where its visit ended, which is `cuts_in`'s
//
// Each case below comes with one truck's logs that need it, and repeats.tests runs those. In them,
// | begins the next log, [ ] is a visit that's forgotten, and * marks a line that's given again.
part of chain

// Marks the lines that were settled and forgotten, and have since been given again.
fn Chain.recall(edit self) {
  claim identical(self, Chain { ..old self, settled: @settled })
  claim every told: Entry { @has_settled(told) == (old self).has_settled(told) }
  claim @marks_all_settled()

  @settled.add_all(@places_with_settled_traces())
}

spec fn Chain.marks_all_settled(self) -> Bool {
  every entry in @entries { @settled.has(entry.place()) == @has_settled(entry) }
}

fn Chain.places_with_settled_traces(self) -> Set<Place> {
  claim every place: Place {
    result.has(place)
      == any entry in @entries { entry.place() == place and @has_settled_trace(entry) }
  }

  var places = Set<Place>()
  for entry in @entries {
    if @traces.has_settled(entry) { _ = places.add(entry.place()) }
  }

  places
}

// A truck and a time. Lines that have the same one are tied.
type Tie = (Code, Moment)

fn tie_of(entry: Entry) -> Tie { (entry.truck, entry.time) }

// The log's order decides ties, which would put a repeated line last. These are the lines in a tie
// that it may really have come before.
data Rivals {
  // A line from an earlier log that was never forgotten. Here the old TARE would end the new trip:
  //   [GROSS 8:00, TEST, TARE 8:40] | GROSS 8:40 | *TARE 8:40, TEST, TARE 9:40
  kept: Bool = false,

  // A GROSS in this log that was never forgotten. One run would skip this TARE as a reprint:
  //   [GROSS 8:00, TEST, TARE 8:40] | GROSS 8:40, TEST 8:40, *TARE 8:40, TARE 9:40
  new_gross: Bool = false,

  // Another forgotten line, whose visit went on, and so was the last one at that time. Here the
  // load would be paid on the weighing that was replaced:
  //   [GROSS 8:00 52t] [GROSS 8:00 42t, TARE 8:40] | *GROSS 42t | *GROSS 52t, TEST, *TARE
  outlasting: Bool = false,
}

fn rivals_in(log: [Entry], earlier: [Entry], traces: Traces) -> Map<Tie, Rivals> {
  var rivals = Map<Tie, Rivals>()
  for entry in earlier {
    trace = traces.find(entry)
    if trace is :never_forgotten { rivals.get_or_insert(tie_of(entry), Rivals {}).kept = true }
    if trace.went_on() {
      rivals.get_or_insert(tie_of(entry), Rivals {}).outlasting = true
    }
  }

  for entry in log {
    trace = traces.find(entry)
    if trace is :never_forgotten and entry.step is :gross(_, _) {
      rivals.get_or_insert(tie_of(entry), Rivals {}).new_gross = true
    }

    if trace.went_on() {
      rivals.get_or_insert(tie_of(entry), Rivals {}).outlasting = true
    }
  }

  rivals
}

fn goes_ahead(trace: Trace, rivals: Rivals) -> Bool {
  match trace {
    :never_forgotten => false

    // Nothing says that its visit went on, so it came before any rival.
    :settled | :unsettled(:at_once) => rivals.kept or rivals.new_gross or rivals.outlasting

    // An outlasting line may be from its own load, whose lines were forgotten separately:
    //   [TEST 8:00] | [GROSS 8:00, TARE 8:40] | *GROSS, *TEST, *TARE
    :unsettled(:left_open) => rivals.kept or rivals.new_gross

    // No trip began after it at this time, so a new GROSS is the one that its own load lacked:
    //   [TEST 8:00, TARE 8:40] | GROSS 8:00, *TEST, *TARE
    :unsettled(:later(_)) => rivals.kept
  }
}

// This is the only place that sets `is_ahead`. It's saved with the line, so later runs agree.
fn mark_ahead(edit log: List<Entry>, earlier: [Entry], traces: Traces) {
  claim log.size == (old log).size
    and every at, entry in log { entry == Entry { ..(old log)[at], is_ahead: entry.is_ahead } }

  if traces.is_empty() { return }
  rivals = rivals_in(log, earlier, traces)
  for edit entry in log {
    trace = traces.find(entry)
    if trace is :never_forgotten { continue }  // Most lines are, and this saves them a lookup.
    entry.is_ahead = rivals.get(tie_of(entry)) is some(tied) and goes_ahead(trace, tied)
  }
}

// In order of arrival. A cut can only be found in a visit that has been assembled, so if there are
// any, the lines are assembled again. Splitting the visits here would lose `assemble`'s claims.
fn Chain.all_visits(self) -> List<Visit> {
  claim every entry: Entry { uses_of(entry, result) == @entries.count_of(entry) }
  claim result == visits.assemble(@entries)
    or result == visits.assemble(@entries, cuts_in(visits.assemble(@entries), @traces))

  uncut = visits.assemble(@entries)
  cuts = cuts_in(uncut, @traces)
  if cuts.is_empty() { uncut } else { visits.assemble(@entries, cuts) }
}

// If a forgotten line is given without the weighing that ended its visit, it runs on into the
// truck's next. Returns the place of each line that has to begin a visit to prevent that.
fn cuts_in(arrivals: [Visit], traces: Traces) -> Set<Place> {
  var cuts = Set<Place>()
  if traces.is_empty() { return cuts }
  for visit in arrivals {
    var rest = visit.entries[..]
    while not rest.is_empty() {
      size = cut_at_known_end(rest, traces) else rest.size
      if cut_before_kept_lines(rest[..size], traces) is some(at) { _ = cuts.add(rest[at].place()) }
      rest = rest[size..]
      if rest.first() is some(next) { _ = cuts.add(next.place()) }
    }
  }

  cuts
}

// When a forgotten visit ended, as the trace of one of its lines shows.
data End {
  time: Moment,
  // The log that gave that line again.
  log: Int,
  // That line is a GROSS whose visit ended at once, as when another replaced it.
  is_of_lone_gross: Bool,
}

fn end_of(entry: Entry, trace: Trace) -> End? {
  :unsettled(ending) = trace else return none
  End {
    time: entry.time + try ending.time_left(),
    log: entry.log,
    is_of_lone_gross: entry.step is :gross(_, _) and ending is :at_once,
  }
}

// The first kind of cut, at the first line that's outside an unsettled line's forgotten visit.
fn cut_at_known_end(lines: [Entry], traces: Traces) -> Int? {
  var earliest: End? = none
  for at, entry in lines {
    trace = traces.find(entry)
    if earliest is some(end) and end.side_of(entry, trace).is_outside { return at }
    own = end_of(entry, trace) else continue
    if earliest is not some(end) or own.time < end.time { earliest = own }
  }

  none
}

// Where a line stands to the end of a forgotten visit. All but the first two have just its time.
table Side         | is_outside: Bool {
  before           | false

  // This load would be paid on the next trip's test and tare:
  //   [GROSS 8:00, TARE 8:40] | *GROSS, TEST 9:10, TARE 9:40
  after            | true

  // It was forgotten too, in a visit that went on. This TEST is from a trip that lost its GROSS:
  //   [GROSS 8:00, TARE 8:40] [TEST 8:40, TARE 8:50] | *GROSS, *TEST
  outlasting       | true

  // The chain had it first, in a visit that it kept, and which would be split:
  //   [GROSS 8:00, TARE 8:40] TEST 8:40, TARE 9:40 | *GROSS
  kept             | true

  // One run would skip the GROSS as a reprint, and pay nothing on these two new lines:
  //   [GROSS 8:00, TARE 8:00 12t] | *GROSS, TEST 8:00, TARE 8:00 11t
  after_lone_gross | true

  // Any other may be the visit's own, as both this TEST and this TARE are:
  //   [GROSS 8:00, TARE 8:40] | *GROSS, TEST 8:40, *TARE
  maybe_own        | false
}

fn End.side_of(self, entry: Entry, trace: Trace) -> Side {
  if entry.time < @time { return :before }
  if entry.time > @time { return :after }
  match trace {
    :unsettled(:later(_) | :left_open) => :outlasting
    :never_forgotten if entry.log < @log => :kept
    :never_forgotten if @is_of_lone_gross => :after_lone_gross
    :never_forgotten | :settled | :unsettled(:at_once) => :maybe_own
  }
}

// The second kind of cut, which needs no end, since a settled line's trace has none. The lines
// after the last forgotten one are a later visit if the chain had any of them first:
//   [GROSS 8:00, TEST, TARE 8:40] | TARE 9:40 | *GROSS, TEST 9:10
fn cut_before_kept_lines(lines: [Entry], traces: Traces) -> Int? {
  last = try lines.find_last_where(entry => traces.find(entry) is not :never_forgotten)
  were_there_first = lines[last + 1..].any(entry => entry.log < lines[last].log)
  if were_there_first and not may_still_be_paid(lines, traces) { last + 1 } else { none }
}

// Such a load isn't cut, since its GROSS has an end, and a line before that is one that came late:
//   [GROSS 8:00, TEST] GROSS 9:00 | TARE 8:40 | *GROSS 8:00, *TEST
fn may_still_be_paid(lines: [Entry], traces: Traces) -> Bool {
  lines[0].step is :gross(_, _) and not lines.any(entry => traces.has_settled(entry))
}
