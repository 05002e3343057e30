// The desk's open purchase contracts, and how a load's accepted weight is assigned to them.
import csv
import time
import ./ledger { Ledger, starting_kg }
import ./sheet
import ./values { Code, Kg }

pub data Contract { id: Code, seller: Code, signed: time.Date, open_kg: Kg }

pub Contract is csv.Csv { id as "contract" }

pub data Allocation { contract: Code, kg: Kg }

// The surplus is what none of the seller's contracts had room for.
pub data Assignment { allocations: List<Allocation>, surplus_kg: Kg }

pub spec fn Assignment.total_kg(self) -> Int { @allocations.sum(each => each.kg) + @surplus_kg }

pub spec fn Assignment.kg_for(self, id: Code) -> Int {
  @allocations.sum(each => if each.contract == id { each.kg } else { 0 })
}

pub spec fn open_kg_of(id: Code, contracts: [Contract]) -> Int {
  contracts.sum(each => if each.id == id { each.open_kg } else { 0 })
}

// Turns what's claimed of an id into a fact about its one contract.
pub proof fn open_kg_by_id(contracts: [Contract]) {
  require contracts.all_distinct(contract => contract.id)
  claim every contract in contracts { open_kg_of(contract.id, contracts) == contract.open_kg }
}

spec fn is_oldest_first(contracts: [Contract]) -> Bool {
  every later in 0..contracts.size {
    every earlier in 0..later { contracts[earlier].signed <= contracts[later].signed }
  }
}

// They're the same contracts, and none has more weight open than it had.
pub spec fn are_only_filled(before: [Contract], after: [Contract]) -> Bool {
  after.size == before.size and every at, contract in after {
    contract == Contract { ..before[at], open_kg: contract.open_kg }
      and contract.open_kg <= before[at].open_kg
  }
}

// The rules for one load, given its seller's contracts before and after it.
spec fn Assignment.fills(self, before: [Contract], after: [Contract]) -> Bool {
  are_only_filled(before, after)
    // Each contract's open weight falls by just what it's allocated.
    and every id: Code {
      open_kg_of(id, after) + @kg_for(id) == open_kg_of(id, before)
    }
    and @goes_oldest_first(before, after)
}

pub spec fn Assignment.goes_oldest_first(self, before: [Contract], after: [Contract]) -> Bool {
  after.size == before.size
    // No contract gets anything while an older one is still open.
    and every at, filled in after {
      filled.open_kg == before[at].open_kg
        or every older in after { older.signed >= filled.signed or older.open_kg == 0 }
    }
    // Of those that were signed on the same day, the one that's listed first is filled first.
    and every at, filled in after {
      filled.open_kg == before[at].open_kg or every earlier in 0..at { after[earlier].open_kg == 0 }
    }
    // Nothing is surplus while any is still open.
    and (@surplus_kg == 0 or every contract in after { contract.open_kg == 0 })
}

// The first `count` of the contracts have nothing open.
spec fn are_full(contracts: [Contract], count: Int) -> Bool {
  0 <= count <= contracts.size and every at in 0..count { contracts[at].open_kg == 0 }
}

pub type Book {
  by_seller: Map<Code, List<Contract>>,
  // How many of each seller's oldest contracts are known to be full, so that a load can skip them.
  full_counts: Map<Code, Int> = Map(),
}
  claim every seller, contracts in @by_seller {
    contracts.size > 0
      and is_oldest_first(contracts)
      and every contract in contracts { contract.seller == seller }
  }
  // An allocation names a contract by its id, so that has to mean just one.
  claim every _, contracts in @by_seller { contracts.all_distinct(contract => contract.id) }
  // A chain knows a contract by its id alone, so no two sellers share one.
  claim every seller, own in @by_seller {
    every other, theirs in @by_seller {
      other == seller or every a in own {
        every b in theirs { a.id != b.id }
      }
    }
  }
  claim every seller, contracts in @by_seller {
    are_full(contracts, @full_counts.get(seller) else 0)
  }

pub spec fn Book.contracts_of(self, seller: Code) -> [Contract] { @by_seller.get(seller) else [] }

pub spec fn Book.lists(self, contract: Contract) -> Bool {
  @contracts_of(contract.seller).has(contract)
}

pub spec fn Book.omits(self, id: Code) -> Bool {
  every seller: Code {
    every contract in @contracts_of(seller) { contract.id != id }
  }
}

// Each seller has just their own contracts from the list, unchanged, and those that were signed on
// the same day are still in the list's order.
spec fn Book.holds(self, contracts: [Contract]) -> Bool {
  every seller: Code {
    keeps_ties(
      @contracts_of(seller),
      contracts.filter(contract => contract.seller == seller),
      (a, b) => a.signed < b.signed,
    )
  }
}

pub fn Book.new(contracts: [Contract]) -> Book {
  proved require contracts.all_distinct(contract => contract.id)
  claim result.holds(contracts)

  // No contract is dropped, which would turn its seller's loads into surplus.
  claim every contract in contracts { result.contracts_of(contract.seller).has(contract) }

  var by_seller = contracts.group_by(contract => contract.seller)
  for _, edit own in by_seller { own.sort_by(contract => contract.signed) }
  Book { by_seller }
}

// A contract counts even if it has nothing open.
pub fn Book.has_seller(self, seller: Code) -> Bool {
  claim result == (@contracts_of(seller).size > 0)

  @by_seller.has(seller)
}

pub fn Book.all(self) -> List<Contract> {
  claim every contract: Contract { result.has(contract) == @lists(contract) }

  var all = List<Contract>()
  for _, own in @by_seller {
    invariant every contract: Contract {
      all.has(contract) == (@lists(contract) and not _rest.has(contract.seller))
    }

    all.extend(own)
  }

  all
}

spec fn are_limited(contracts: [Contract], rows: [Contract], ledger: Ledger) -> Bool {
  are_only_filled(rows, contracts)
    and every at, row in rows { contracts[at].open_kg == starting_kg(row, ledger) }
}

pub spec fn Book.is_limited(self, desk: Book, ledger: Ledger) -> Bool {
  every seller: Code {
    are_limited(@contracts_of(seller), desk.contracts_of(seller), ledger)
  }
}

// Starts each contract with no more than earlier runs left it.
pub fn Book.limit_to(edit self, ledger: Ledger) {
  claim @is_limited(old self, ledger)

  for _, edit own in @by_seller { limit_each(edit own, ledger) }
}

fn limit_each(edit contracts: List<Contract>, ledger: Ledger) {
  claim are_limited(contracts, old contracts, ledger)

  for edit contract in contracts {
    if ledger.get(contract.id) is some(balance) {
      contract.open_kg = min(contract.open_kg, balance.left_kg)
    }
  }
}

pub fn Book.assign(edit self, seller: Code, kg: Kg) -> Assignment {
  claim result.total_kg() == kg
  claim result.fills((old self).contracts_of(seller), @contracts_of(seller))

  // One seller's grain never goes to another's contract.
  claim every other: Code {
    other == seller or @contracts_of(other) == (old self).contracts_of(other)
  }

  edit contracts = @by_seller.get(seller) else return Assignment { allocations: [], surplus_kg: kg }
  edit full_count = @full_counts.get_or_insert(seller, 0)
  fill_in_order(edit contracts, edit full_count, kg)
}

// `at` is the first contract that may have room, both before and afterward.
fn fill_in_order(edit contracts: List<Contract>, edit at: Int, kg: Kg) -> Assignment {
  proved require is_oldest_first(contracts) and are_full(contracts, at)
  claim are_full(contracts, at)
  claim result.total_kg() == kg
  claim result.fills(old contracts, contracts)

  var assignment = Assignment { allocations: [], surplus_kg: kg }
  while assignment.surplus_kg > 0 and at < contracts.size {
    // Weight only moves from a contract to its allocation.
    invariant every id: Code {
      open_kg_of(id, contracts) + assignment.kg_for(id) == open_kg_of(id, old contracts)
    }

    // The contracts before `at` are full, and those after it are untouched.
    invariant are_only_filled(old contracts, contracts) and are_full(contracts, at)
    invariant every later in at + 1..contracts.size { contracts[later] == (old contracts)[later] }

    share_kg = min(assignment.surplus_kg, contracts[at].open_kg)
    if share_kg > 0 {
      contracts[at].open_kg -= share_kg
      assignment.surplus_kg -= share_kg
      assignment.allocations.push(Allocation { contract: contracts[at].id, kg: share_kg })
    }

    if contracts[at].open_kg == 0 { at += 1 }
  }

  assignment
}

// The contracts that still have weight open, by seller and then oldest first.
pub fn Book.still_open(self) -> List<Contract> {
  // The next run gets every contract that has weight left and no other, in the same order.
  claim every seller: Code {
    result.filter(contract => contract.seller == seller)
      == @contracts_of(seller).filter(contract => contract.open_kg > 0)
  }

  var open = List<Contract>()
  sellers = @by_seller.keys().sorted_by(seller => Str(seller))
  prove sellers.all_distinct(seller => seller)
  prove every seller: Code { sellers.has(seller) == @by_seller.has(seller) }
  for at, next in sellers {
    invariant every seller: Code {
      open.filter(contract => contract.seller == seller)
        == if sellers[..at].has(seller) {
          @contracts_of(seller).filter(contract => contract.open_kg > 0)
        } else {
          []
        }
    }

    own = @by_seller[next].filter(contract => contract.open_kg > 0)
    prove every seller: Code {
      own.filter(contract => contract.seller == seller) == if seller == next { own } else { [] }
    }

    open.append(own)
  }

  open
}

// Reads a CSV file with a row for each contract.
pub fn parse_book(text: Str) -> Book {
  claim if succeeds {
    result.holds(sheet.rows<Contract>(text).map(row => row.value))
  }

  rows = sheet.rows<Contract>(text)
  var ids = Set<Code>()
  for at, row in rows {
    invariant every earlier in rows[..at] { ids.has(earlier.value.id) }
    invariant rows[..at].all_distinct(earlier => earlier.value.id)

    if not ids.add(row.value.id) { fail row.error("contract {row.value.id} is listed twice") }
  }

  Book.new(rows.map(row => row.value))
}
