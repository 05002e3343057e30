// Decides which of a chain's visits are old enough to forget.
import ./values { Code }
import ./visits { Visit }

// Returns the visits to forget. It's given all of the chain's, in order of arrival.
pub fn old_visits(take arrivals: List<Visit>, cutoff: Moment) -> List<Visit> {
  var found = List<Visit>(), trucks = Set<Code>()
  while arrivals.pop() is some(visit) {
    is_last = trucks.add(visit.first().truck)
    may_be_in_yard =
      is_last and visit.first().step is :gross(_, _) and visit.last().step is not :tare(_)
    if visit.entries.all(entry => entry.time < cutoff) and not may_be_in_yard { found.push(visit) }
  }

  found
}
