import ./samples { contracts_csv }

const header = "contract,seller,signed,open_kg\n"

fn Book.deliver(edit self, seller: Code, kg: Kg) -> Text {
  assignment = @assign(seller, kg)
  shares = assignment.allocations.map(each => "{each.contract} {each.kg}, ").join("")
  "{shares}surplus {assignment.surplus_kg}"
}

fn Book.balances(self) -> List<Text> { @still_open().map(each => "{each.id} {each.open_kg}") }

fn complaint(text: Str) -> Text {
  _ = parse_book(text) catch e { return e.message }
  "accepted"
}

test "loads fill the seller's oldest contract, then the next, and then are surplus" {
  var book = parse_book(contracts_csv)
  expect book.deliver("ANA", 15_000) == "OLD 15000, surplus 0"
  expect book.balances() == ["OLD 5000", "NEW 25000", "OTHER 90000"]
  expect book.deliver("ANA", 15_000) == "OLD 5000, NEW 10000, surplus 0"
  expect book.deliver("ANA", 15_001) == "NEW 15000, surplus 1"
  expect book.deliver("ANA", 7) == "surplus 7"
  expect book.balances() == ["OTHER 90000"]
}

test "a contract that's full from the start hides none of those around it" {
  var book = parse_book(
    "{header}A,ANA,2026-01-01,0\nB,ANA,2026-01-02,3\nC,ANA,2026-01-03,0\nD,ANA,2026-01-04,2"
  )
  expect book.deliver("ANA", 1) == "B 1, surplus 0"
  expect book.deliver("ANA", 2) == "B 2, surplus 0"
  expect book.deliver("ANA", 3) == "D 2, surplus 1"
}

test "no contract is allocated nothing" {
  var book = parse_book(contracts_csv)
  expect book.deliver("ANA", 0) == "surplus 0"
  expect book.deliver("ANA", 20_000) == "OLD 20000, surplus 0"
}

test "a seller with no contract delivers only surplus" {
  var book = parse_book(each(contracts_csv, header))
  expect book.deliver("CARLA", 500) == "surplus 500"
}

test "contracts of the same day are filled in the file's order" {
  var book = parse_book("{header}Z,ana,2026-05-01,1\nA,Ana,2026-05-01,1\nF,ANA,9999-12-31,1")
  expect book.deliver("ANA", 3) == "Z 1, A 1, F 1, surplus 0"
}

test "the open contracts are listed by seller, then by age, and then in the file's order" {
  book = parse_book(
    "{header}B1,B,2026-01-01,1\nZ,A,2026-05-01,2\nFULL,A,2026-01-01,0\n"
      + "Y,A,2026-05-01,3\nOLD,A,2026-04-30,4"
  )
  expect book.balances() == ["OLD 4", "Z 2", "Y 3", "B1 1"]
}

test "a mistake in the contracts is explained" {
  expect complaint("") == "the header has no column contract"
  expect complaint("{header}c1,A,2026-05-01,1\nC1,B,2026-05-02,1")
    == "contract C1 is listed twice, on line 3"
  expect complaint("{header}C1,A,2026-05-01,-1") == "open_kg: can't be negative, on line 2"
  expect complaint("{header}C1,A,01/05/2026,1").starts_with("signed: ")
}

test "a weight with a thousands mark isn't read as a fraction" {
  expect complaint("{header}C1,A,2026-05-01,20.000").starts_with("open_kg: ")
}

test "a note may span lines" {
  book = parse_book("{header.trim()},note\nA,ANA,2026-01-01,1,\"one\ntwo\"\nB,ANA,2026-01-02,2,")
  expect book.balances() == ["A 1", "B 2"]
}
