import ../samples { empty, full, gross, sample, sampled, tare, trip }

// The lines that the log's chain keeps.
fn kept_at(clock: Str, log: Text) -> List<Int> {
  chain_of([log], forget_at: clock).entries.map(entry => entry.line)
}

test "a visit is kept whole until all its lines are before the cutoff" {
  expect kept_at(each("07:00", "08:00", "08:20", "08:40"), trip("A")) == [1, 2, 3]
  expect kept_at("08:41", trip("A")).is_empty()
  expect kept_at("08:41", gross("07:00", "B") + trip("A") + tare("09:00", "B")) == [1, 5]
}

test "a truck's last visit is kept if it has a GROSS and no TARE" {
  expect kept_at("23:00", full + sampled + trip("B")) == [1, 2]
  expect kept_at("23:00", gross("09:00", "A") + trip("A")) == [1]
  expect kept_at("23:00", gross("08:00", "A", 41_000) + full) == [2]
  expect kept_at("07:30", gross("07:00", "A") + trip("A")) == [2, 3, 4]
  expect kept_at("23:00", each(sampled, empty, sampled + empty, full + empty)).is_empty()
}

test "a forgotten visit isn't settled if any of its lines is in no settlement" {
  var chain = chain_of([trip("A") + trip("B") + tare("08:00", "C"), sample("08:20", "B")])
  expect chain.forget_at("08:00") == ForgottenCounts { visits: 0, not_settled: 0 }
  expect chain.forget_at("09:00") == ForgottenCounts { visits: 3, not_settled: 2 }
  expect chain.settled.is_empty()
}

test "later runs go on without the forgotten visits, and logs and lines keep their numbers" {
  var chain = chain_of([full + empty, gross("07:00", "B")])
  _ = chain.forget_at("09:00")
  expect chain.run(sampled + tare("07:30", "B")).visits() == ["2:1 3:2", "3:1"]
}
