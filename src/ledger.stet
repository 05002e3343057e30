// What a chain of runs has left of each contract that it ever had, even one that's filled or
// omitted.
import ./contracts { Book }
import ./values { Code, Kg }

// The seller is the one in the contract's latest row.
pub data Balance { seller: Code, left_kg: Kg }

// A balance for each contract's name.
pub type Ledger = Map<Code, Balance>

// Contracts that aren't in the book keep their balances.
pub fn record(edit ledger: Ledger, closing: Book) {
  for contract in closing.all() {
    ledger[contract.id] = Balance { seller: contract.seller, left_kg: contract.open_kg }
  }
}
