// The lemmas behind the chain's claims. Nothing here runs, or states a rule of its own.
part of chain

proof fn are_kept_apart(arrivals: [Visit], entries: [Entry]) {
  require has_no_reprints(entries)
  require every entry: Entry { uses_of(entry, arrivals) == entries.count_of(entry) }
  claim are_drawn_from(arrivals, entries)

  prove every visit in arrivals {
    every entry in visit.entries { entries.has(entry) }
  }

  prove every entry: Entry { entries.count_of(entry) <= 1 }
  prove every told: Entry { arrivals.count(visit => tells_of(visit.entries, told)) <= 1 } by {
    if entries.find_where(entry => are_same_event(entry, told)) is some(at) {
      first = entries[at]
      prove every visit in arrivals {
        if tells_of(visit.entries, told) { visit.entries.count_of(first) >= 1 }
      }

      prove arrivals.count(visit => tells_of(visit.entries, told)) <= uses_of(first, arrivals)
    }
  }
}

// Follows each contract from its row, through the weight that it starts with, to its new balance.
proof fn is_accounted_for(
  desk: Book,
  opening: Book,
  closing: Book,
  tickets: [Ticket],
  before: Ledger,
  after: Ledger,
) {
  require opening.is_limited(desk, before) and is_carried_forward(opening, closing, tickets)
  require are_given_by(opening, tickets) and is_recorded(closing, before, after)
  claim every row: Contract {
    if desk.lists(row) {
      after.get(row.id) is some(balance)
        and balance.seller == row.seller
        and kg_given(row.id, tickets) + balance.left_kg == starting_kg(row, before)
    }
  } by {
    if desk.contracts_of(row.seller).find_where(each => each == row) is some(at) {
      prove opening.lists(opening.contracts_of(row.seller)[at])
      prove closing.lists(closing.contracts_of(row.seller)[at])
    }
  }

  claim every id: Code {
    if desk.omits(id) {
      kg_given(id, tickets) == 0 and after.get(id) == before.get(id)
    }
  } by {
    prove if desk.omits(id) { opening.omits(id) }
  }

  // Every contract is either listed or omitted.
  claim every id, had in before {
    after.get(id) is some(balance) and kg_given(id, tickets) + balance.left_kg <= had.left_kg
  } by {
    prove desk.omits(id) or any row: Contract { desk.lists(row) and row.id == id }
  }
}

// Once they've been recalled, the settled lines are just those whose places are marked.
proof fn is_heeded(before: Chain, joined: Chain, tickets: [Ticket]) {
  require every told: Entry { joined.has_settled(told) == before.has_settled(told) }
  require joined.marks_all_settled()
  require every ticket in tickets {
    ticket.outcome.heeds(ticket.visit, joined.settled)
      and every entry in ticket.visit.entries { joined.entries.has(entry) }
  }

  claim every ticket in tickets { before.is_heeded_by(ticket) }
}

// A line's place stands for its weighing or test, since the chain has each of those just once.
proof fn is_settled_once(before: Chain, after: Chain, arrivals: [Visit], tickets: [Ticket]) {
  require identical(after.entries, before.entries) and are_drawn_from(arrivals, before.entries)
  require tickets.map(ticket => ticket.visit) == arrivals
  require every ticket in tickets { ticket.outcome.heeds(ticket.visit, before.settled) }
  require identical(after.traces, before.traces)
  require every ticket in tickets {
    if ticket.outcome is :settled(_) {
      every entry in ticket.visit.entries { not before.has_settled_trace(entry) }
    }
  }

  require are_marked(tickets, before.settled, after.settled)
  claim every told: Entry {
    Int(before.has_settled(told)) + tickets.count(ticket => settles(ticket, told))
      == Int(after.has_settled(told))
  }

  prove every ticket in tickets { arrivals.has(ticket.visit) }
  prove every ticket in tickets {
    every entry in ticket.visit.entries { before.entries.has(entry) }
  }

  prove every told: Entry { tickets.count(ticket => settles(ticket, told)) <= 1 } by {
    prove tickets.count(ticket => tells_of(ticket.visit.entries, told))
      == arrivals.count(visit => tells_of(visit.entries, told))
  }

  prove every told: Entry {
    if before.has_settled(told) {
      every ticket in tickets { not settles(ticket, told) }
    }
  }

  prove every told: Entry {
    after.has_settled(told)
      == (before.has_settled(told) or any ticket in tickets { settles(ticket, told) })
  }
}

// No two visits share a place, so forgetting one takes nothing from another.
proof fn are_just_the_old(
  arrivals: [Visit],
  entries: [Entry],
  cutoff: Moment,
  found: [Visit],
  places: Set<Place>,
) {
  require is_in_log_order(entries) and are_drawn_from(arrivals, entries)
  require are_the_old(found, arrivals, cutoff) and are_places_in(places, found)
  claim every at, visit in arrivals {
    every entry in visit.entries { places.has(entry.place()) == is_old(arrivals, at, cutoff) }
  }

  prove every at, visit in arrivals {
    every other_at, other in arrivals {
      every entry in visit.entries {
        if other.entries.has(entry) { at == other_at }
      }
    }
  }
}
