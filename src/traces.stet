// What a chain keeps of the lines that it forgot, so that it knows one that a log gives again.
import ./fingerprints { Fingerprint, fingerprint_of }
import ./scale_log { Entry }

// When an unsettled line's visit ended, at its TARE or else at its truck's next visit.
pub type Ending =
  | at_once          // at the line's own time, as for a TARE, or a GROSS that was replaced then
  | later(Duration)  // this long after the line
  | left_open        // It had no TARE, and the truck hadn't come back.

fn Ending.after(time_left: Duration?) -> Ending {
  duration = time_left else return :left_open
  if duration == 0s { :at_once } else { :later(duration) }
}

pub fn Ending.time_left(self) -> Duration? {
  match self {
    :at_once => 0s
    :later(duration) => duration
    :left_open => none
  }
}

// What's known of one line.
pub type Trace = never_forgotten | settled | unsettled(Ending)

// The line's visit wasn't over at its time, so no other forgotten visit came after it at
// that same time.
pub fn Trace.went_on(self) -> Bool { self is :unsettled(:later(_) | :left_open) }

// A line that was forgotten unsettled, and then given again and settled, can be in both halves.
pub type Traces {
  // To save room, these have no Ending.
  settled: Set<Fingerprint>,
  unsettled: Map<Fingerprint, Ending>,
}

pub fn Traces.new() -> Traces { Traces { settled: Set(), unsettled: Map() } }

pub fn Traces.is_empty(self) -> Bool { @settled.is_empty() and @unsettled.is_empty() }

pub fn Traces.find(self, entry: Entry) -> Trace {
  fingerprint = fingerprint_of(entry.event())
  if @settled.has(fingerprint) { return :settled }
  :unsettled(@unsettled.get(fingerprint) else return :never_forgotten)
}

pub spec fn Traces.counts_as_settled(self, fingerprint: Fingerprint) -> Bool {
  @settled.has(fingerprint)
}

// The line was settled before it was forgotten.
pub fn Traces.has_settled(self, entry: Entry) -> Bool {
  claim result == @counts_as_settled(fingerprint_of(entry.event()))

  not @settled.is_empty() and @settled.has(fingerprint_of(entry.event()))
}

pub fn Traces.add_settled(edit self, entry: Entry) {
  claim every fingerprint: Fingerprint {
    @counts_as_settled(fingerprint)
      == ((old self).counts_as_settled(fingerprint) or fingerprint == fingerprint_of(entry.event()))
  }

  _ = @settled.add(fingerprint_of(entry.event()))
}

// `end` is when the line's visit ended, if it had. A line that has a trace already keeps that one.
pub fn Traces.add_unsettled(edit self, entry: Entry, end: Moment?) {
  claim every fingerprint: Fingerprint {
    @counts_as_settled(fingerprint) == (old self).counts_as_settled(fingerprint)
  }

  if @find(entry) is :never_forgotten {
    @unsettled[fingerprint_of(entry.event())] = Ending.after(end.map(time => time - entry.time))
  }
}

// The unsettled lines as they're saved. Many have the same time left, so this takes far less room.
pub type ByTimeLeft = Map<Duration?, List<Fingerprint>>

pub fn Traces.into_saved(take self) -> (Set<Fingerprint>, ByTimeLeft) {
  var groups: ByTimeLeft = Map()
  for fingerprint, ending in @unsettled {
    groups.get_or_insert(ending.time_left(), []).push(fingerprint)
  }

  (take @settled, groups)
}

pub fn Traces.from_saved(take settled: Set<Fingerprint>, groups: ByTimeLeft) -> Traces {
  var unsettled = Map<Fingerprint, Ending>()
  for time_left, group in groups {
    for fingerprint in group { unsettled[fingerprint] = Ending.after(time_left) }
  }

  Traces { settled, unsettled }
}
