import ./samples { contracts_csv, gross, sample, tables_csv, tare, trip }
import ./scale_log

// Where each visit's accepted weight went.
fn destinations(log: [Text]) -> List<Text> {
  var book = contracts.parse_book(contracts_csv)
  arrivals = visits.assemble(scale_log.parse(log.join("")))
  settle_all(arrivals, Set(), deductions.parse_tables(tables_csv), edit book, 4h).map(ticket => {
    :settled(done) = ticket.outcome else return Text("incomplete")
    shares = done.assignment.allocations.map(each => "{each.contract} {each.kg}, ").join("")
    "{shares}surplus {done.assignment.surplus_kg}"
  })
}

test "only the weight that's left after deductions fills contracts" {
  expect destinations([trip("A", readings: "moisture=18% damage=20%")])
    == ["OLD 20000, NEW 5650, surplus 0"]
}

test "the truck that arrived first gets the older contract, even if it leaves last" {
  expect destinations([
    trip("A", readings: "moisture=14% damage=0%"),
    gross("07:00", "B", 13_000),
    sample("09:00", "B"),
    tare("09:30", "B"),
  ]) == ["OLD 1000, surplus 0", "OLD 19000, NEW 11000, surplus 0"]
}

test "a load that wasn't fully tested takes nothing from the contracts" {
  expect destinations([
    gross("07:00", "A") + tare("07:30", "A"),
    trip("B", readings: "moisture=14%"),
    trip("C", readings: "moisture=25% damage=0%"),
    trip("D", readings: "moisture=14% damage=0%"),
  ]) == ["incomplete", "incomplete", "incomplete", "OLD 20000, NEW 10000, surplus 0"]
}
