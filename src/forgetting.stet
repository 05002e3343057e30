// Decides which of a chain's visits are old enough to forget.
import ./values { Code }
import ./visits { Visit }

// All of this visit's lines are before the cutoff, and it isn't a truck's last with a GROSS and no
// TARE.
pub spec fn is_old(arrivals: [Visit], at: Int, cutoff: Moment) -> Bool {
  visit = arrivals.get(at) else return false
  is_last = every later in at + 1..arrivals.size {
    arrivals[later].entries[0].truck != visit.entries[0].truck
  }

  has_gross = any entry in visit.entries { entry.step is :gross(_, _) }
  has_tare = any entry in visit.entries { entry.step is :tare(_) }
  not (is_last and has_gross and not has_tare)
    and every entry in visit.entries { entry.time < cutoff }
}

pub spec fn are_the_old(found: [Visit], arrivals: [Visit], cutoff: Moment) -> Bool {
  every visit: Visit {
    found.has(visit) == any at, each in arrivals { each == visit and is_old(arrivals, at, cutoff) }
  }
}

// Returns the visits to forget. It's given all of the chain's, in order of arrival.
pub fn old_visits(take arrivals: List<Visit>, cutoff: Moment) -> List<Visit> {
  claim are_the_old(result, old arrivals, cutoff)

  var found = List<Visit>(), trucks = Set<Code>()
  while arrivals.pop() is some(visit) {
    invariant every truck: Code {
      trucks.has(truck) == any at in arrivals.size..(old arrivals).size {
        (old arrivals)[at].entries[0].truck == truck
      }
    }

    invariant every each: Visit {
      found.has(each) == any at in arrivals.size..(old arrivals).size {
        (old arrivals)[at] == each and is_old(old arrivals, at, cutoff)
      }
    }

    is_last = trucks.add(visit.first().truck)
    may_be_in_yard =
      is_last and visit.first().step is :gross(_, _) and visit.last().step is not :tare(_)
    if visit.entries.all(entry => entry.time < cutoff) and not may_be_in_yard { found.push(visit) }
  }

  found
}
