// Settles each visit, or says why it can't be settled.
import ./contracts { Assignment, Book, Contract, are_only_filled }
import ./deductions { Grading, Table, Ungraded, deducted_kg, follows_tables }
import ./loads { Defect, Load }
import ./scale_log { Place }
import ./values { Code }
import ./visits { Visit }

pub type Settlement {
  pub readonly load: Load,
  pub readonly grading: Grading,
  pub readonly assignment: Assignment,
}
  // Deductions, contract allocations and surplus add up to the net kilograms exactly.
  claim deducted_kg(@grading.deductions) + @assignment.total_kg() == @load.gross_kg - @load.tare_kg
  // The accepted weight that the desk sees is the one that was assigned.
  claim @grading.accepted_kg == @assignment.total_kg()
  // Both weights are ones that a real truck can have.
  claim 1000 <= @load.tare_kg < @load.gross_kg <= 120_000

pub type Problem = shares_a_line | defect(Defect) | ungraded(Ungraded)
pub type Outcome = settled(Settlement) | incomplete(Problem) | already_settled
pub data Ticket { visit: Visit, outcome: Outcome }

spec fn can_be_settled(
  visit: Visit,
  used: Set<Place>,
  tables: [Table],
  max_stay: Duration,
) -> Bool {
  every entry in visit.entries { not used.has(entry.place()) }
    and loads.is_complete(visit, max_stay)
    and visit.entries[1].step is :test(readings)
    and every table in tables { table.covers(readings) }
}

// Earlier runs' lines come before any other reason.
pub spec fn Outcome.heeds(self, visit: Visit, used: Set<Place>) -> Bool {
  are_all_used = every entry in visit.entries { used.has(entry.place()) }
  is_any_used = any entry in visit.entries { used.has(entry.place()) }
  (self is :already_settled) == are_all_used
    and (self is :incomplete(:shares_a_line)) == (is_any_used and not are_all_used)
}

// A visit is settled just when it can be. Its settlement has its own weights and readings, and the
// deductions that the tables give.
spec fn Outcome.fits(
  self,
  visit: Visit,
  used: Set<Place>,
  tables: [Table],
  max_stay: Duration,
) -> Bool {
  :settled(settlement) = self else return not can_be_settled(visit, used, tables, max_stay)
  load = settlement.load
  can_be_settled(visit, used, tables, max_stay)
    and load.is_from(visit)
    and follows_tables(
      settlement.grading.deductions,
      tables,
      load.readings,
      load.gross_kg - load.tare_kg,
    )
}

spec fn Outcome.kg_for(self, seller: Code, contract: Code) -> Int {
  :settled(settlement) = self else return 0
  if settlement.load.seller == seller { settlement.assignment.kg_for(contract) } else { 0 }
}

// All that these tickets give to a contract, whoever their sellers are.
pub spec fn kg_given(id: Code, tickets: [Ticket]) -> Int {
  tickets.sum(ticket => if ticket.outcome is :settled(done) {
    done.assignment.kg_for(id)
  } else {
    0
  })
}

// What's left of one of the desk's contracts once these tickets have had their shares.
spec fn kg_left(contract: Contract, tickets: [Ticket]) -> Int {
  contract.open_kg - tickets.sum(ticket => ticket.outcome.kg_for(contract.seller, contract.id))
}

// The rules for the latest of these tickets, given its seller's contracts at the start of the run.
// Only the tickets so far count, so a later load can't take an earlier one's place.
spec fn takes_its_turn(assignment: Assignment, contracts: [Contract], so_far: [Ticket]) -> Bool {
  // No contract gets anything while one that's older, or ahead of it in the book, is open.
  every at, filled in contracts {
    assignment.kg_for(filled.id) == 0 or every other_at, other in contracts {
      if other.signed < filled.signed or other_at < at { kg_left(other, so_far) == 0 }
    }
  }
    // Nothing is surplus while any is open.
    and (assignment.surplus_kg == 0
      or every contract in contracts { kg_left(contract, so_far) == 0 })
}

spec fn are_served_in_turn(tickets: [Ticket], opening: Book) -> Bool {
  every at, ticket in tickets {
    if ticket.outcome is :settled(done) {
      takes_its_turn(done.assignment, opening.contracts_of(done.load.seller), tickets[..at + 1])
    }
  }
}

// The closing book has the opening one's contracts, each with just what the tickets left of it.
pub spec fn is_carried_forward(opening: Book, closing: Book, tickets: [Ticket]) -> Bool {
  every seller: Code {
    are_only_filled(opening.contracts_of(seller), closing.contracts_of(seller))
      and every at, contract in opening.contracts_of(seller) {
        closing.contracts_of(seller)[at].open_kg == kg_left(contract, tickets)
      }
  }
}

// Only the book's contracts get anything, and each only from its own seller.
pub spec fn are_given_by(book: Book, tickets: [Ticket]) -> Bool {
  every id: Code {
    if book.omits(id) { kg_given(id, tickets) == 0 }
  }
    and every row: Contract {
      if book.lists(row) {
        kg_given(row.id, tickets) == row.open_kg - kg_left(row, tickets)
      }
    }
}

spec fn Outcome.keeps_to(self, book: Book) -> Bool {
  :settled(done) = self else return true
  every id: Code {
    done.assignment.kg_for(id) == 0
      or any contract in book.contracts_of(done.load.seller) { contract.id == id }
  }
}

// A step of `settle_all`'s proof, from each load's own contracts to the totals for the whole book.
proof fn gives_only_to_own(book: Book, tickets: [Ticket]) {
  require every ticket in tickets { ticket.outcome.keeps_to(book) }
  claim are_given_by(book, tickets)

  prove every id: Code {
    if book.omits(id) { kg_given(id, tickets) == 0 }
  }
}

// Earlier visits get first call on the contracts. `used` has the lines that earlier runs settled.
pub fn settle_all(
  take arrivals: List<Visit>,
  used: Set<Place>,
  tables: [Table],
  edit book: Book,
  max_stay: Duration,
) -> List<Ticket> {
  claim result.map(ticket => ticket.visit) == old arrivals
  claim every ticket in result { ticket.outcome.fits(ticket.visit, used, tables, max_stay) }
  claim every ticket in result { ticket.outcome.heeds(ticket.visit, used) }

  // A load with no test result is never settled.
  claim every ticket in result {
    if ticket.outcome is :settled(_) {
      any entry in ticket.visit.entries { entry.step is :test(_) }
    }
  }

  // Nor is one whose truck stayed too long, since its test and tare may be another trip's.
  claim every ticket in result {
    if ticket.outcome is :settled(_) {
      ticket.visit.last().time - ticket.visit.first().time <= max_stay
    }
  }

  // No contract gets more than it has open.
  claim every contract: Contract {
    if (old book).lists(contract) { kg_given(contract.id, result) <= contract.open_kg }
  }

  // Each load in turn fills its seller's oldest open contract first, and only the rest is surplus.
  claim are_served_in_turn(result, old book)

  // A load goes only to its own seller's contracts.
  claim are_given_by(old book, result)

  // A contract falls by just what it's given. This is the balance that `Chain.settle` builds on.
  claim is_carried_forward(old book, book, result)

  var tickets = List<Ticket>()
  for at, visit in take arrivals {
    invariant tickets.map(ticket => ticket.visit) == (old arrivals)[..at]
    invariant is_carried_forward(old book, book, tickets)
    invariant are_served_in_turn(tickets, old book)
    invariant every ticket in tickets { ticket.outcome.keeps_to(old book) }

    spec earlier = tickets
    outcome = settle(visit, used, tables, edit book, max_stay)
    spec latest = outcome
    prove latest.keeps_to(old book)
    tickets.push(Ticket { visit, outcome })
    prove every contract: Contract {
      kg_left(contract, tickets)
        == kg_left(contract, earlier) - latest.kg_for(contract.seller, contract.id)
    }

    prove is_carried_forward(old book, book, tickets)
    prove if latest is :settled(done) {
      takes_its_turn(done.assignment, (old book).contracts_of(done.load.seller), tickets)
    }
  }

  proof gives_only_to_own(old book, tickets)
  tickets
}

// Its claims are only steps in proving those of `settle_all`, which state the rules.
fn settle(
  visit: Visit,
  used: Set<Place>,
  tables: [Table],
  edit book: Book,
  max_stay: Duration,
) -> Outcome {
  claim result.fits(visit, used, tables, max_stay) and result.heeds(visit, used)

  // The step toward `are_served_in_turn`.
  claim match result {
    :settled(done) => done.assignment.goes_oldest_first(
      (old book).contracts_of(done.load.seller),
      book.contracts_of(done.load.seller),
    )
    :incomplete(_) | :already_settled => identical(book, old book)
  }

  // The step toward `are_given_by`.
  claim result.keeps_to(old book)

  // The step toward `is_carried_forward`.
  claim every seller: Code {
    are_only_filled((old book).contracts_of(seller), book.contracts_of(seller))
      and every at, contract in (old book).contracts_of(seller) {
        book.contracts_of(seller)[at].open_kg + result.kg_for(seller, contract.id)
          == contract.open_kg
      }
  }

  if visit.entries.all(entry => used.has(entry.place())) { return :already_settled }
  if visit.entries.any(entry => used.has(entry.place())) { return :incomplete(:shares_a_line) }

  load = loads.load_of(visit, max_stay) catch defect { return :incomplete(:defect(defect)) }
  grading = deductions.grade(tables, load.readings, load.net_kg()) catch reason {
    return :incomplete(:ungraded(reason))
  }

  assignment = book.assign(load.seller, grading.accepted_kg)
  proof contracts.open_kg_by_id((old book).contracts_of(load.seller))
  proof contracts.open_kg_by_id(book.contracts_of(load.seller))
  :settled(Settlement { load, grading, assignment })
}
