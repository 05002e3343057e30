// Finds what a settled load has that the desk's files never mention, which is probably a slip.
import ./contracts { Book }
import ./deductions { Table }
import ./settlement { Ticket }
import ./values { Code, Kg }

spec fn is_load_from(ticket: Ticket, seller: Code) -> Bool {
  ticket.outcome is :settled(done) and done.load.seller == seller
}

spec fn surplus_kg_from(ticket: Ticket, seller: Code) -> Int {
  :settled(done) = ticket.outcome else return 0
  if done.load.seller == seller { done.assignment.surplus_kg } else { 0 }
}

// The total surplus of each seller who has a settled load and no contract, open or full.
pub fn unknown_sellers(tickets: [Ticket], book: Book) -> Map<Code, Kg> {
  claim every seller: Code {
    result.has(seller)
      == (book.contracts_of(seller).size == 0 and tickets.any(each => is_load_from(each, seller)))
  }

  claim every seller, kg in result { kg == tickets.sum(each => surplus_kg_from(each, seller)) }

  var surplus_kg = Map<Code, Kg>()
  for ticket in tickets {
    :settled(done) = ticket.outcome else continue
    if not book.has_seller(done.load.seller) {
      surplus_kg.get_or_insert(done.load.seller, 0) += done.assignment.surplus_kg
    }
  }

  surplus_kg
}

spec fn is_load_tested_for(ticket: Ticket, factor: Code) -> Bool {
  ticket.outcome is :settled(done)
    and any reading in done.load.readings.by_factor { reading.factor == factor }
}

// The factors that were read for a settled load and have no table.
pub fn unknown_factors(tickets: [Ticket], tables: [Table]) -> Set<Code> {
  claim every factor: Code {
    result.has(factor)
      == (tables.all(table => table.factor != factor)
        and tickets.any(each => is_load_tested_for(each, factor)))
  }

  known = Set.of(tables.map(table => table.factor))
  var unknown = Set<Code>()
  for ticket in tickets {
    :settled(done) = ticket.outcome else continue
    for reading in done.load.readings.by_factor {
      if not known.has(reading.factor) { _ = unknown.add(reading.factor) }
    }
  }

  unknown
}
