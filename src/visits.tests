import ./samples { gross, sample, tare }

// The line numbers of each visit.
fn lines_by_visit(log: [Text]) -> List<List<Int>> {
  assemble(scale_log.parse(log.join(""))).map(visit => visit.entries.map(entry => entry.line))
}

fn two_trips() -> List<Text> {
  [
    gross("08:00", "A"),
    sample("08:10", "A"),
    tare("08:40", "A"),
    gross("14:00", "A"),
    sample("14:10", "A"),
    tare("14:40", "A"),
  ]
}

test "an empty log has no visits" { expect lines_by_visit([]).is_empty() }

test "trucks that overlap are told apart, and listed by arrival" {
  expect lines_by_visit([
    gross("08:00", "B"),
    gross("08:05", "A"),
    sample("08:10", "A"),
    sample("08:15", "B"),
    tare("08:30", "A"),
    tare("08:40", "B"),
  ]) == [[1, 4, 6], [2, 3, 5]]
}

test "a truck that comes twice makes two visits" {
  expect lines_by_visit(two_trips()) == [[1, 2, 3], [4, 5, 6]]
}

test "a lost line is never made up from the truck's other trip" {
  lost = each(1..=6)
  var log = two_trips()
  log[lost - 1] = "\n"
  trips: List<List<Int>> = [[1, 2, 3], [4, 5, 6]]
  expect lines_by_visit(log) == trips.map(trip => trip.filter(line => line != lost))
}

test "a result that's printed late joins the visit in which it was sampled" {
  var log = two_trips()
  late = log.remove(1)
  log.push(late)
  expect lines_by_visit(log) == [[1, 6, 2], [3, 4, 5]]
}

test "a sample that's timed between two trips joins neither" {
  var log = two_trips()
  log[1] = sample("11:00", "A")
  expect lines_by_visit(log) == [[1, 3], [2], [4, 5, 6]]
}

test "lines with the same time keep the log's order" {
  expect lines_by_visit([
    gross("08:00", "B"),
    tare("08:00", "B"),
    gross("08:00", "A"),
    gross("08:00", "B", 41_000),
    sample("08:00", "B"),
  ]) == [[1, 2], [3], [4, 5]]
}

test "a late result that's timed with the tare comes after the visit" {
  expect lines_by_visit([gross("08:00", "A"), tare("08:40", "A"), sample("08:40", "A")])
    == [[1, 2], [3]]
}

test "a result that's timed with the gross but printed first comes before the visit" {
  expect lines_by_visit([sample("08:00", "A"), gross("08:00", "A"), tare("08:40", "A")])
    == [[1], [2, 3]]
}

test "a truck that's weighed again keeps its last gross and its first tare" {
  expect lines_by_visit([
    gross("08:00", "A"),
    gross("08:02", "A", 41_000),
    sample("08:10", "A"),
    tare("08:40", "A"),
    tare("08:42", "A", 11_000),
  ]) == [[1], [2, 3, 4], [5]]
}

test "a visit lasts through midnight and a change of the clocks" {
  expect lines_by_visit([
    "GROSS 2027-11-06T23:50:00-05:00 A ANA 42000kg\n",
    "TEST 2027-11-07T01:50:00-05:00 A moisture=14%\n",
    "TARE 2027-11-07T01:10:00-06:00 A 12000kg\n",
  ]) == [[1, 2, 3]]
}
