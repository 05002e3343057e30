// What a chain of runs has left of each contract that it ever had, even one that's filled or
// omitted.
import ./contracts { Book, Contract }
import ./values { Code, Kg }

// The seller is the one in the contract's latest row.
pub data Balance { seller: Code, left_kg: Kg }

// A balance for each contract's name.
pub type Ledger = Map<Code, Balance>

// The smaller of the row's weight and what the chain left its contract.
pub spec fn starting_kg(row: Contract, ledger: Ledger) -> Int {
  balance = ledger.get(row.id) else return row.open_kg
  if balance.left_kg < row.open_kg { balance.left_kg } else { row.open_kg }
}

// The book's contracts have its sellers and weights, and the others keep their balances.
pub spec fn is_recorded(closing: Book, before: Ledger, after: Ledger) -> Bool {
  every contract: Contract {
    if closing.lists(contract) {
      after.get(contract.id) == Balance { seller: contract.seller, left_kg: contract.open_kg }
    }
  }
    and every id: Code {
      if closing.omits(id) { after.get(id) == before.get(id) }
    }
}

pub fn record(edit ledger: Ledger, closing: Book) {
  claim is_recorded(closing, old ledger, ledger)

  listed = closing.all()
  prove every a in listed {
    every b in listed { a.id != b.id or a == b }
  }

  for at, contract in listed {
    invariant every done in listed[..at] {
      ledger.get(done.id) == Balance { seller: done.seller, left_kg: done.open_kg }
    }

    invariant every id: Code {
      ledger.get(id) == (old ledger).get(id) or any done in listed[..at] { done.id == id }
    }

    ledger[contract.id] = Balance { seller: contract.seller, left_kg: contract.open_kg }
  }
}
