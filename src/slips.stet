// Finds where the desk's files disagree with the loads or the chain, which is probably a slip.
import ./contracts { Book }
import ./deductions { Table }
import ./ledger { Ledger, starting_kg }
import ./settlement { Ticket }
import ./values { Code, Kg }

spec fn is_load_from(ticket: Ticket, seller: Code) -> Bool {
  ticket.outcome is :settled(done) and done.load.seller == seller
}

spec fn surplus_kg_from(ticket: Ticket, seller: Code) -> Int {
  :settled(done) = ticket.outcome else return 0
  if done.load.seller == seller { done.assignment.surplus_kg } else { 0 }
}

// The chain knows contracts of the seller's, and all of those have nothing left.
spec fn has_filled_all(seller: Code, ledger: Ledger) -> Bool {
  (any _, balance in ledger { balance.seller == seller })
    and every _, balance in ledger { balance.seller != seller or balance.left_kg == 0 }
}

fn sellers_who_filled_all(ledger: Ledger) -> Set<Code> {
  claim every seller: Code { result.has(seller) == has_filled_all(seller, ledger) }

  var known = Set<Code>(), still_open = Set<Code>()
  for _, balance in ledger {
    invariant every seller: Code {
      known.has(seller) == any id, seen in ledger { not _rest.has(id) and seen.seller == seller }
    }

    invariant every seller: Code {
      still_open.has(seller) == any id, seen in ledger {
        not _rest.has(id) and seen.seller == seller and seen.left_kg > 0
      }
    }

    _ = known.add(balance.seller)
    if balance.left_kg > 0 { _ = still_open.add(balance.seller) }
  }

  known.difference(still_open)
}

// The total surplus of each seller who has a settled load and no row, unless they've filled all of
// their contracts, which open-contracts.csv then leaves out.
pub fn unknown_sellers(tickets: [Ticket], book: Book, ledger: Ledger) -> Map<Code, Kg> {
  claim every seller: Code {
    result.has(seller)
      == (book.contracts_of(seller).size == 0
        and not has_filled_all(seller, ledger)
        and tickets.any(each => is_load_from(each, seller)))
  }

  claim every seller, kg in result { kg == tickets.sum(each => surplus_kg_from(each, seller)) }

  finished = sellers_who_filled_all(ledger)
  var surplus_kg = Map<Code, Kg>()
  for at, ticket in tickets {
    invariant every seller: Code {
      if not book.has_seller(seller) and not finished.has(seller) {
        (surplus_kg.get(seller) else 0) == tickets[..at].sum(each => surplus_kg_from(each, seller))
      } else {
        not surplus_kg.has(seller)
      }
    }

    :settled(done) = ticket.outcome else continue
    if not book.has_seller(done.load.seller) and not finished.has(done.load.seller) {
      surplus_kg.get_or_insert(done.load.seller, 0) += done.assignment.surplus_kg
    }
  }

  surplus_kg
}

spec fn is_load_tested_for(ticket: Ticket, factor: Code) -> Bool {
  ticket.outcome is :settled(done)
    and any reading in done.load.readings.by_factor { reading.factor == factor }
}

// The factors that were read for a settled load and have no table.
pub fn unknown_factors(tickets: [Ticket], tables: [Table]) -> Set<Code> {
  claim every factor: Code {
    result.has(factor)
      == (tables.all(table => table.factor != factor)
        and tickets.any(each => is_load_tested_for(each, factor)))
  }

  known = Set.of(tables.map(table => table.factor))
  var unknown = Set<Code>()
  for ticket in tickets {
    :settled(done) = ticket.outcome else continue
    for reading in done.load.readings.by_factor {
      if not known.has(reading.factor) { _ = unknown.add(reading.factor) }
    }
  }

  unknown
}

pub data Mismatch { contract: Code, row_kg: Kg, left_kg: Kg }

// The rows that say more or less than earlier runs left.
pub fn mismatched_rows(desk: Book, earlier: Ledger) -> List<Mismatch> {
  claim result.map(found => (found.contract, found.row_kg, some(found.left_kg)))
    == desk.all()
      .filter(row => earlier.get(row.id) is some(balance) and balance.left_kg != row.open_kg)
      .map(row => (row.id, row.open_kg, earlier.get(row.id)?.left_kg))

  // No contract starts with less than the chain left it, unless it's among these.
  claim every row in desk.all() {
    if earlier.get(row.id) is some(balance) and starting_kg(row, earlier) < balance.left_kg {
      any found in result { found.contract == row.id }
    }
  }

  var mismatches = List<Mismatch>()
  for row in desk.all() {
    if earlier.get(row.id) is some(balance) and row.open_kg != balance.left_kg {
      mismatches.push(Mismatch { contract: row.id, row_kg: row.open_kg, left_kg: balance.left_kg })
    }
  }

  mismatches
}
