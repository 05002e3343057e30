import ../samples { empty, full, gross, sample, sampled, trip }

// Of its visits that are settled and those that aren't, it has forgotten some and kept some.
fn chain_of_two_runs() -> Chain {
  earlier = trip("A", hour: "07") + gross("06:00", "B") + sample("06:00", "C")
  var chain = chain_of([earlier + full + empty + gross("08:30", "B"), sampled])
  _ = chain.forget_at("08:00")
  chain
}

test "a chain reads back as it was saved" {
  chain = if each(true, false) { chain_of_two_runs() } else { Chain.new() }
  expect Chain.from_bytes(chain.into_bytes()) == chain
}

test "a line with an extreme time or figure is still a reprint once it has been saved" {
  log = each(
    "TARE 0000-01-01T00:00:00-23:59 A 0kg",
    "GROSS 9999-12-31T23:59:59.999999999+23:59 A b 9223372036854775807kg",
    "TEST 2016-12-31T23:59:60Z A z=100% a=0.01%",
  )
  expect last_run([log, log]).visits() == ["1:1"]
}

test "a saved chain is refused if it's cut short, added to or has any bit changed" {
  saved = chain_of_two_runs().into_bytes()
  expect Chain.from_bytes(saved + [0]) is none
  for at in 0..saved.size {
    expect Chain.from_bytes(saved[..at]) is none
    for bit in 0..8 {
      var damaged = copy saved
      damaged[at] ^= u8(1) << bit
      expect Chain.from_bytes(damaged) is none
    }
  }
}

test "saved lines are refused if they repeat, are out of order or come from a log too many" {
  [first, second] = scale_log.parse(full + empty) else panic("expected two lines")
  expect are_joined([first, second], 1)
  expect not are_joined([first, Entry { ..first, line: 2 }], 1)
  expect not are_joined([second, first], 1)
  expect not are_joined([first, Entry { ..second, log: 2 }], 1)
}
