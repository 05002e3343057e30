// Assembles the log's entries into visits.
import ./scale_log { Entry }

// Whether `next` is part of the same visit as the entry before it. Weighing a truck full always
// begins a visit and weighing it empty always ends one, so a lost line spoils only its own visit.
fn continues(previous: Entry, next: Entry) -> Bool {
  previous.truck == next.truck and previous.step is not :tare(_) and next.step is not :gross(_, _)
}

// One trip of one truck, which may lack some of its steps.
pub type Visit { pub readonly entries: List<Entry> }
  claim @entries.size > 0
  claim every entry in @entries { entry.truck == @entries[0].truck }
  // Only the first entry can be a full weighing, and only the last an empty one.
  claim every at, entry in @entries {
    if entry.step is :gross(_, _) { at == 0 }
  }
  claim every at, entry in @entries {
    if entry.step is :tare(_) { at == @entries.size - 1 }
  }

pub fn Visit.first(self) -> read Entry { @entries[0] }
pub fn Visit.last(self) -> read Entry { @entries[@entries.size - 1] }

// How many times a line of the log is used by these entries.
pub spec fn uses_of(line: Int, entries: [Entry]) -> Int {
  entries.count(entry => entry.line == line)
}

// Returns the visits in order of arrival. Entries go by their times and not by their places in the
// log, since the laboratory may print a result after the truck has left or come back.
pub fn assemble(take entries: List<Entry>) -> List<Visit> {
  // Each line of the log is in exactly one visit.
  claim every line: Int {
    result.sum(visit => uses_of(line, visit.entries)) == uses_of(line, old entries)
  }

  entries.sort_by(entry => (Str(entry.truck), entry.time))
  var visits = cut_into_visits(entries)
  visits.sort_by(visit => (visit.first().time, visit.first().line))
  visits
}

fn cut_into_visits(take entries: List<Entry>) -> List<Visit> {
  claim every line: Int {
    result.sum(visit => uses_of(line, visit.entries)) == uses_of(line, old entries)
  }

  var visits = List<Visit>(), current = List<Entry>()
  for at, entry in take entries {
    invariant every line: Int {
      visits.sum(visit => uses_of(line, visit.entries)) + uses_of(line, current)
        == uses_of(line, (old entries)[..at])
    }

    if current.last() is some(previous) and not continues(previous, entry) {
      visits.push(Visit { entries: replace(edit current, []) })
    }

    current.push(entry)
  }

  if not current.is_empty() { visits.push(Visit { entries: current }) }
  visits
}
