// Assembles the log's entries into visits.
import ./scale_log { Entry, Place, is_in_log_order }

// Whether `next` is part of the same visit as the entry before it. Weighing a truck full always
// begins a visit and weighing it empty always ends one, so a lost line spoils only its own visit.
fn continues(previous: Entry, next: Entry, cuts: Set<Place>) -> Bool {
  previous.truck == next.truck
    and previous.step is not :tare(_)
    and next.step is not :gross(_, _)
    and not cuts.has(next.place())
}

// One trip of one truck, which may lack some of its steps.
pub type Visit { pub readonly entries: List<Entry> }
  claim @entries.size > 0
  claim every entry in @entries { entry.truck == @entries[0].truck }
  // Only the first entry can be a full weighing, and only the last an empty one.
  claim every at, entry in @entries {
    if entry.step is :gross(_, _) { at == 0 }
  }
  claim every at, entry in @entries {
    if entry.step is :tare(_) { at == @entries.size - 1 }
  }

pub fn Visit.first(self) -> read Entry { @entries[0] }
pub fn Visit.last(self) -> read Entry { @entries[@entries.size - 1] }

// How many times these visits use an entry of the log.
pub spec fn uses_of(entry: Entry, visits: [Visit]) -> Int {
  visits.sum(visit => visit.entries.count_of(entry))
}

// The order of events. A tie goes to a line that's marked as ahead, and then by the log's order.
spec fn is_before(a: Entry, b: Entry) -> Bool {
  if a.time != b.time { return a.time < b.time }
  if a.is_ahead != b.is_ahead { a.is_ahead } else { a.place() < b.place() }
}

// Of all the truck's lines in the log, `next` is the one that comes just after `previous`.
spec fn are_neighbors(previous: Entry, next: Entry, log: [Entry]) -> Bool {
  previous.truck == next.truck and is_before(previous, next) and every other in log {
    not (other.truck == next.truck and is_before(previous, other) and is_before(other, next))
  }
}

// The visit is a run of its truck's lines in order of time, and skips none of them.
spec fn Visit.is_unbroken(self, log: [Entry]) -> Bool {
  every at in 1..@entries.size { are_neighbors(@entries[at - 1], @entries[at], log) }
}

// The visit isn't the rest of an earlier one. It begins with a full weighing, or just after an
// empty one, or with the truck's first line, or at a cut.
spec fn Visit.begins_a_trip(self, log: [Entry], cuts: Set<Place>) -> Bool {
  first = @entries[0]
  first.step is :gross(_, _) or cuts.has(first.place()) or every previous in log {
    if are_neighbors(previous, first, log) { previous.step is :tare(_) }
  }
}

spec fn Visit.spans_no_cut(self, cuts: Set<Place>) -> Bool {
  every at in 1..@entries.size { not cuts.has(@entries[at].place()) }
}

// The truck wasn't on the scale at any time between the visit's first line and its last.
spec fn Visit.spans_no_weighing(self, log: [Entry]) -> Bool {
  (first, last) = (@entries[0], @entries[@entries.size - 1])
  every other in log {
    if other.truck == first.truck and first.time < other.time < last.time { other.step is :test(_) }
  }
}

// Returns the visits in order of arrival. Entries go by their times and not by their places in the
// log, since the laboratory may print a result after the truck has left or come back. A line
// whose place is in `cuts` always begins a visit.
pub fn assemble(take entries: List<Entry>, cuts: Set<Place> = Set()) -> List<Visit> {
  proved require is_in_log_order(entries)

  // Each entry is in exactly one visit, with its figures unchanged, and none is made up.
  claim every entry: Entry { uses_of(entry, result) == (old entries).count_of(entry) }

  claim every visit in result { visit.is_unbroken(old entries) }
  claim every visit in result { visit.begins_a_trip(old entries, cuts) }
  claim every visit in result { visit.spans_no_cut(cuts) }
  claim result.sorted((a, b) => is_before(a.entries[0], b.entries[0]))

  // A morning's full weighing is never joined to the afternoon's empty one across another weighing.
  claim every visit in result { visit.spans_no_weighing(old entries) }

  entries.sort_by(entry => (Str(entry.truck), entry.time, not entry.is_ahead))
  var visits = cut_into_visits(entries, cuts)
  visits.sort_by(visit => (visit.first().time, not visit.first().is_ahead, visit.first().place()))
  visits
}

spec fn is_by_truck_and_time(entries: [Entry]) -> Bool {
  every later in 0..entries.size {
    every earlier in 0..later {
      (a, b) = (entries[earlier], entries[later])
      Str(a.truck) < Str(b.truck) or (a.truck == b.truck and is_before(a, b))
    }
  }
}

fn cut_into_visits(take entries: List<Entry>, cuts: Set<Place>) -> List<Visit> {
  proved require is_by_truck_and_time(entries)
  claim every entry: Entry { uses_of(entry, result) == (old entries).count_of(entry) }
  claim every visit in result { visit.is_unbroken(old entries) }
  claim every visit in result { visit.begins_a_trip(old entries, cuts) }
  claim every visit in result { visit.spans_no_cut(cuts) }
  claim every visit in result { visit.spans_no_weighing(old entries) }

  var visits = List<Visit>(), current = List<Entry>()
  for at, entry in take entries {
    invariant every each: Entry {
      uses_of(each, visits) + current.count_of(each) == (old entries)[..at].count_of(each)
    }

    invariant current.size <= at and identical(current, (old entries)[at - current.size..at])
    invariant at == 0 or current.size > 0
    invariant current.size == at
      or not continues((old entries)[at - current.size - 1], current[0], cuts)
    invariant every visit in visits { visit.begins_a_trip(old entries, cuts) }

    if current.last() is some(previous) and not continues(previous, entry, cuts) {
      visits.push(Visit { entries: replace(edit current, []) })
    }

    current.push(entry)
  }

  if not current.is_empty() { visits.push(Visit { entries: current }) }
  visits
}
