// --forget-before. It finds the chain's old visits, and swaps each of their lines for a trace.
part of chain

// How many visits were forgotten, and how many of those had a line that's in no settlement.
pub data ForgottenCounts { visits: Int, not_settled: Int }

// All of this visit's lines are before the cutoff, and it isn't a truck's last with a GROSS and no
// TARE.
spec fn is_old(arrivals: [Visit], at: Int, cutoff: Moment) -> Bool {
  visit = arrivals.get(at) else return false
  is_last = every later in at + 1..arrivals.size {
    arrivals[later].entries[0].truck != visit.entries[0].truck
  }

  has_gross = any entry in visit.entries { entry.step is :gross(_, _) }
  has_tare = any entry in visit.entries { entry.step is :tare(_) }
  not (is_last and has_gross and not has_tare)
    and every entry in visit.entries { entry.time < cutoff }
}

// Forgets each visit whose lines are all before the cutoff, unless its truck may be in the yard.
pub fn Chain.forget_before(edit self, cutoff: Moment) -> ForgottenCounts {
  spec all = (old self).all_visits()

  // Just the old visits are forgotten, and each of the others is kept whole.
  claim every at, visit in all {
    every entry in visit.entries { @entries.has(entry) == not is_old(all, at, cutoff) }
  }

  claim every entry in @entries { (old @entries).has(entry) }

  // A visit that has a line at or after the cutoff loses none of its lines.
  claim every visit in all {
    if any entry in visit.entries { entry.time >= cutoff } {
      every entry in visit.entries { @entries.has(entry) }
    }
  }

  // Nothing that was settled can be settled again, and only its fingerprint bars any other line.
  claim every told: Entry {
    if (old self).has_settled(told) { @has_settled(told) }
  }

  claim every told: Entry {
    if @has_settled(told) and not (old self).has_settled(told) {
      any entry in old @entries {
        (old @settled).has(entry.place())
          and fingerprint_of(entry.event()) == fingerprint_of(told.event())
      }
    }
  }

  // A visit counts as not settled just if it has a line that the chain never settled.
  claim result.not_settled == old_visits_in(all, cutoff)
    .count(visit => visit.entries.any(entry => not (old self).has_settled(entry)))

  claim @log_count == old @log_count and identical(@ledger, old @ledger)

  arrivals = @all_visits()
  next_arrivals = next_arrivals_in(arrivals)
  old_visits = old_visits_in(arrivals, cutoff)
  proof are_kept_apart(all, @entries)
  not_settled = @count_not_settled(old_visits)
  places = places_in(old_visits)
  proof are_just_the_old(all, @entries, cutoff, old_visits, places)
  @forget_lines(places)
  trace_unsettled(edit @traces, old_visits, next_arrivals)
  ForgottenCounts { visits: old_visits.size, not_settled }
}

spec fn are_the_old(found: [Visit], arrivals: [Visit], cutoff: Moment) -> Bool {
  every visit: Visit {
    found.has(visit) == any at, each in arrivals { each == visit and is_old(arrivals, at, cutoff) }
  }
}

// Returns the visits to forget. It's given all of the chain's, in order of arrival.
fn old_visits_in(take arrivals: List<Visit>, cutoff: Moment) -> List<Visit> {
  claim are_the_old(result, old arrivals, cutoff)

  var found = List<Visit>(), trucks = Set<Code>()
  while arrivals.pop() is some(visit) {
    invariant every truck: Code {
      trucks.has(truck) == any at in arrivals.size..(old arrivals).size {
        (old arrivals)[at].entries[0].truck == truck
      }
    }

    invariant every each: Visit {
      found.has(each) == any at in arrivals.size..(old arrivals).size {
        (old arrivals)[at] == each and is_old(old arrivals, at, cutoff)
      }
    }

    is_last = trucks.add(visit.first().truck)
    may_be_in_yard =
      is_last and visit.first().step is :gross(_, _) and visit.last().step is not :tare(_)
    if visit.entries.all(entry => entry.time < cutoff) and not may_be_in_yard { found.push(visit) }
  }

  found
}

fn Chain.count_not_settled(self, arrivals: [Visit]) -> Int {
  proved require every visit in arrivals {
    every entry in visit.entries { @entries.has(entry) }
  }

  claim result == arrivals.count(visit => visit.entries.any(entry => not @has_settled(entry)))

  prove every entry in @entries {
    @has_settled(entry) == (@settled.has(entry.place()) or @has_settled_trace(entry))
  }

  arrivals.count(visit => visit.entries.any(entry => {
    not @settled.has(entry.place()) and not @traces.has_settled(entry)
  }))
}

spec fn are_places_in(places: Set<Place>, arrivals: [Visit]) -> Bool {
  every place: Place {
    places.has(place) == any visit in arrivals {
      any entry in visit.entries { entry.place() == place }
    }
  }
}

fn places_in(arrivals: [Visit]) -> Set<Place> {
  claim are_places_in(result, arrivals)

  var places = Set<Place>()
  for visit in arrivals {
    for entry in visit.entries { _ = places.add(entry.place()) }
  }

  places
}

// Drops the lines that are at these places, and leaves a trace of the settled ones.
fn Chain.forget_lines(edit self, places: Set<Place>) {
  claim @entries == (old @entries).filter(entry => not places.has(entry.place()))
  claim every place: Place {
    @settled.has(place) == ((old @settled).has(place) and not places.has(place))
  }

  claim every fingerprint: Fingerprint {
    @traces.counts_as_settled(fingerprint)
      == ((old @traces).counts_as_settled(fingerprint) or any entry in old @entries {
        places.has(entry.place())
          and (old @settled).has(entry.place())
          and fingerprint_of(entry.event()) == fingerprint
      })
  }

  claim @log_count == old @log_count and identical(@ledger, old @ledger)

  for entry in @entries {
    if places.has(entry.place()) and @settled.has(entry.place()) { @traces.add_settled(entry) }
  }

  @entries.retain(entry => not places.has(entry.place()))
  @settled.retain(place => not places.has(place))
}

// When each visit that has no TARE was ended by its truck's next, under its last line's place. It's
// given all of the chain's visits, in order of arrival.
fn next_arrivals_in(arrivals: [Visit]) -> Map<Place, Moment> {
  var found = Map<Place, Moment>(), waiting = Map<Code, Place>()
  for visit in arrivals {
    (first, last) = (visit.first(), visit.last())
    if waiting.swap_remove(first.truck) is some(place) { found[place] = first.time }
    if last.step is not :tare(_) { waiting[last.truck] = last.place() }
  }

  found
}

// Leaves a trace of the rest of these visits' lines, so it has to come after `forget_lines`.
fn trace_unsettled(edit kept: Traces, dropped: [Visit], next_arrivals: Map<Place, Moment>) {
  claim every fingerprint: Fingerprint {
    kept.counts_as_settled(fingerprint) == (old kept).counts_as_settled(fingerprint)
  }

  for visit in dropped {
    last = visit.last()
    end = if last.step is :tare(_) { some(last.time) } else { next_arrivals.get(last.place()) }
    for entry in visit.entries { kept.add_unsettled(entry, end) }
  }
}
