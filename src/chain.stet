// What a chain of runs knows, so that each can go on from the one before. This file joins a log
// to the chain and settles it, and the parts in chain/ do the rest:
// - forgetting.stet drops old visits, and leaves what traces.stet keeps of each line.
// - repeats.stet puts a forgotten line in its place, if a log gives it again.
// - saving.stet writes and reads chain.bin.
// - proofs.stet has the lemmas.
part chain/forgetting, chain/proofs, chain/repeats, chain/saving

import ./contracts { Book, Contract }
import ./deductions { Table }
import ./fingerprints { Fingerprint, fingerprint_of }
import ./ledger { Ledger, is_recorded, starting_kg }
import ./scale_log { Entry, Event, Place, are_same_event, has_no_reprints, is_in_log_order }
import ./settlement { Ticket, are_given_by, is_carried_forward, kg_given }
import ./traces { Trace, Traces }
import ./visits { Visit, uses_of }
import ./values { Code }

pub type Chain {
  pub readonly log_count: Int,
  // Every weighing and test in the chain's logs that isn't forgotten, under the line where it first
  // appeared.
  entries: List<Entry>,
  // The places of those that are in a settlement.
  settled: Set<Place>,
  // All that's left of the lines that were forgotten, since a log may repeat one of any age.
  traces: Traces,
  pub readonly ledger: Ledger,
}
  claim is_in_log_order(@entries) and has_no_reprints(@entries)
  claim every entry in @entries { entry.log <= @log_count }
  claim every place in @settled { place.0 <= @log_count }

pub fn Chain.new() -> Chain {
  Chain { log_count: 0, entries: [], settled: Set(), traces: Traces.new(), ledger: Map() }
}

pub spec fn Chain.can_add(self, log: [Entry]) -> Bool {
  is_in_log_order(log)
    and has_no_reprints(log)
    and every entry in log { entry.log == @log_count + 1 }
}

// The weighing or test is in one of the chain's settlements, under whichever line. A forgotten one
// is known by its fingerprint.
spec fn Chain.has_settled(self, told: Entry) -> Bool {
  @has_settled_trace(told)
    or any entry in @entries { are_same_event(entry, told) and @settled.has(entry.place()) }
}

spec fn Chain.has_settled_trace(self, told: Entry) -> Bool {
  @traces.counts_as_settled(fingerprint_of(told.event()))
}

spec fn Chain.is_heeded_by(self, ticket: Ticket) -> Bool {
  are_all_paid = every entry in ticket.visit.entries { @has_settled(entry) }
  is_any_paid = any entry in ticket.visit.entries { @has_settled(entry) }
  (ticket.outcome is :already_settled) == are_all_paid
    and (ticket.outcome is :incomplete(:shares_a_line)) == (is_any_paid and not are_all_paid)
}

spec fn tells_of(entries: [Entry], told: Entry) -> Bool {
  any entry in entries { are_same_event(entry, told) }
}

spec fn settles(ticket: Ticket, told: Entry) -> Bool {
  ticket.outcome is :settled(_) and tells_of(ticket.visit.entries, told)
}

// Each line is one of the chain's, and no weighing or test is in two of the visits.
spec fn are_drawn_from(arrivals: [Visit], entries: [Entry]) -> Bool {
  every visit in arrivals {
    every entry in visit.entries { entries.has(entry) }
  } and every told: Entry { arrivals.count(visit => tells_of(visit.entries, told)) <= 1 }
}

// Makes the chain's next run, and returns a ticket for each visit that has a line in its log.
pub fn Chain.settle(
  edit self,
  take log: List<Entry>,
  tables: [Table],
  edit book: Book,
  max_stay: Duration,
) -> List<Ticket> {
  proved require @can_add(log)

  // No weighing or test is in two settlements, since this run and all the earlier ones have 0 or 1
  // between them. The chain remembers just those that are in one.
  claim every told: Entry {
    Int((old self).has_settled(told)) + result.count(ticket => settles(ticket, told))
      == Int(@has_settled(told))
  }

  // Forgotten or not, a visit whose lines were all settled is already settled, and one that mixes
  // them with others shares a line. So the desk is never told that a paid load is unpaid.
  claim every ticket in result { (old self).is_heeded_by(ticket) }

  // A listed contract is left its starting weight less what it's given, under its row's seller.
  claim every row: Contract {
    if (old book).lists(row) {
      @ledger.get(row.id) is some(after)
        and after.seller == row.seller
        and kg_given(row.id, result) + after.left_kg == starting_kg(row, old @ledger)
    }
  }

  // One that's omitted gets nothing, and is remembered as it was.
  claim every id: Code {
    if (old book).omits(id) {
      kg_given(id, result) == 0 and @ledger.get(id) == (old @ledger).get(id)
    }
  }

  // So no contract gets more in all than it first had open: none is forgotten, and what it's given
  // always comes out of what it had left.
  claim every id, before in old @ledger {
    @ledger.get(id) is some(after) and kg_given(id, result) + after.left_kg <= before.left_kg
  }

  mark_ahead(edit log, @entries, @traces)
  arrivals = @take_up(log)
  prove every told: Entry { @has_settled(told) == (old self).has_settled(told) }
  @recall()
  spec joined = self
  spec taken = arrivals
  spec desk = book
  book.limit_to(@ledger)
  spec opening = book
  tickets = settlement.settle_all(arrivals, @settled, tables, edit book, max_stay)
  prove every ticket in tickets { taken.has(ticket.visit) }
  prove every ticket in tickets {
    every entry in ticket.visit.entries { @entries.has(entry) }
  }

  mark_settled(edit @settled, tickets)
  ledger.record(edit @ledger, book)

  proof is_heeded(old self, joined, tickets)
  proof is_settled_once(joined, self, taken, tickets)
  proof is_accounted_for(desk, opening, book, tickets, joined.ledger, @ledger)
  tickets
}

spec fn are_marked(tickets: [Ticket], before: Set<Place>, after: Set<Place>) -> Bool {
  every place: Place {
    after.has(place)
      == (before.has(place) or any ticket in tickets {
        ticket.outcome is :settled(_)
          and any entry in ticket.visit.entries { entry.place() == place }
      })
  }
}

fn mark_settled(edit settled: Set<Place>, tickets: [Ticket]) {
  claim are_marked(tickets, old settled, settled)

  for ticket in tickets {
    if ticket.outcome is not :settled(_) { continue }
    for entry in ticket.visit.entries { _ = settled.add(entry.place()) }
  }
}

// Adds the next log, and returns the visits that have a line in it, in order of arrival.
fn Chain.take_up(edit self, take log: List<Entry>) -> List<Visit> {
  proved require @can_add(log)
  claim @is_joined(old self, old log)
  claim are_drawn_from(result, @entries)

  // The visits are those of the joined logs, and it's just those with a line in this one, even a
  // reprint, that are taken up.
  claim result
    == @all_visits().filter(visit => visit.entries.any(entry => tells_of(old log, entry)))

  reprinted = @join(log)
  var arrivals = @all_visits()
  spec all = arrivals
  proof are_kept_apart(all, @entries)
  arrivals.retain(visit => {
    visit.entries.any(entry => entry.log == @log_count or reprinted.has(entry.place()))
  })

  prove every visit in all {
    visit.entries.any(entry => entry.log == @log_count or reprinted.has(entry.place()))
      == visit.entries.any(entry => tells_of(old log, entry))
  }

  arrivals
}

// The chain has gained just the lines of the log that it didn't have in any spelling.
spec fn Chain.is_joined(self, before: Chain, log: [Entry]) -> Bool {
  @entries == before.entries + log.filter(entry => not tells_of(before.entries, entry))
    and @log_count == before.log_count + 1
    and identical(@settled, before.settled)
    and identical(@traces, before.traces)
    and identical(@ledger, before.ledger)
}

// Returns the places of the earlier logs' lines that this one reprints.
fn Chain.join(edit self, take log: List<Entry>) -> Set<Place> {
  proved require @can_add(log)
  claim @is_joined(old self, old log)
  claim every entry in @entries {
    (entry.log == @log_count or result.has(entry.place())) == tells_of(old log, entry)
  }

  first_places = Map.of(@entries, entry => (entry.event(), entry.place()))
  reprinted = Set.of(log.filter_map(entry => first_places.get(entry.event())))
  log.retain(entry => not first_places.has(entry.event()))
  @entries.append(log)
  @log_count += 1
  reprinted
}
