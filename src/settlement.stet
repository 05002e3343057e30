// Settles each visit, or says why it can't be settled.
import ./contracts { Assignment, Book, open_kg_of }
import ./deductions { Grading, Table, Ungraded, deducted_kg, follows_tables }
import ./loads { Defect, Load }
import ./values { Code }
import ./visits { Visit }

pub type Settlement {
  pub readonly load: Load,
  pub readonly grading: Grading,
  pub readonly assignment: Assignment,
}
  // Deductions, contract allocations and surplus add up to the net kilograms exactly.
  claim deducted_kg(@grading.deductions) + @assignment.total_kg() == @load.gross_kg - @load.tare_kg

pub type Problem = defect(Defect) | ungraded(Ungraded)
pub type Outcome = settled(Settlement) | incomplete(Problem)
pub data Ticket { visit: Visit, outcome: Outcome }

spec fn can_be_settled(visit: Visit, tables: [Table], max_stay: Duration?) -> Bool {
  loads.is_complete(visit, max_stay)
    and visit.entries[1].step is :test(readings)
    and every table in tables { table.covers(readings) }
}

// A visit is settled just when it can be. Its settlement has its own weights and readings, and the
// deductions that the tables give.
spec fn Outcome.fits(self, visit: Visit, tables: [Table], max_stay: Duration?) -> Bool {
  :settled(settlement) = self else return not can_be_settled(visit, tables, max_stay)
  load = settlement.load
  can_be_settled(visit, tables, max_stay)
    and load.is_from(visit)
    and follows_tables(
      settlement.grading.deductions,
      tables,
      load.readings,
      load.gross_kg - load.tare_kg,
    )
}

spec fn Outcome.kg_for(self, seller: Code, contract: Code) -> Int {
  :settled(settlement) = self else return 0
  if settlement.load.seller == seller { settlement.assignment.kg_for(contract) } else { 0 }
}

// Earlier visits get first call on the contracts.
pub fn settle_all(
  take arrivals: List<Visit>,
  tables: [Table],
  edit book: Book,
  max_stay: Duration? = none,
) -> List<Ticket> {
  claim result.map(ticket => ticket.visit) == old arrivals
  claim every ticket in result { ticket.outcome.fits(ticket.visit, tables, max_stay) }

  // A load with no test result is never settled.
  claim every ticket in result {
    if ticket.outcome is :settled(_) {
      any entry in ticket.visit.entries { entry.step is :test(_) }
    }
  }

  // All the loads together give no contract more than it had open, and the rest stays open.
  claim every seller: Code, id: Code {
    result.sum(ticket => ticket.outcome.kg_for(seller, id))
        + open_kg_of(id, book.contracts_of(seller))
      == open_kg_of(id, (old book).contracts_of(seller))
  }

  var tickets = List<Ticket>()
  for at, visit in take arrivals {
    invariant tickets.map(ticket => ticket.visit) == (old arrivals)[..at]

    outcome = settle(visit, tables, edit book, max_stay)
    tickets.push(Ticket { visit, outcome })
  }

  tickets
}

fn settle(visit: Visit, tables: [Table], edit book: Book, max_stay: Duration?) -> Outcome {
  claim result.fits(visit, tables, max_stay)
  claim every seller: Code, id: Code {
    result.kg_for(seller, id) + open_kg_of(id, book.contracts_of(seller))
      == open_kg_of(id, (old book).contracts_of(seller))
  }

  claim match result {
    :settled(done) => done.assignment.fills(
      (old book).contracts_of(done.load.seller),
      book.contracts_of(done.load.seller),
    )
    :incomplete(_) => identical(book, old book)
  }

  load = loads.load_of(visit, max_stay) catch defect { return :incomplete(:defect(defect)) }
  grading = deductions.grade(tables, load.readings, load.net_kg()) catch reason {
    return :incomplete(:ungraded(reason))
  }

  assignment = book.assign(load.seller, grading.accepted_kg)
  :settled(Settlement { load, grading, assignment })
}
