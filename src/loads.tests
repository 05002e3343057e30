import ./samples { empty, full, sample, sampled, tare, trip }
import ./scale_log

fn load_in(log: [Text], max_stay: Duration = 4h) -> Load {
  [visit] = visits.assemble(scale_log.parse(log.join(""))) else panic("expected one visit")
  load_of(visit, max_stay)
}

test "a complete visit's net weight is its gross less its tare" {
  expect load_in([trip("A")]).net_kg() == 30_000
}

test "every missing step is named" {
  expect load_in([sampled, empty]) fails :missing([:gross])
  expect load_in([full, empty]) fails :missing([:test])
  expect load_in([full, sampled]) fails :missing([:tare])
  expect load_in([full, sampled, sample("08:20", "A")]) fails :missing([:tare])
  expect load_in([full]) fails :missing([:test, :tare])
  expect load_in([sampled]) fails :missing([:gross, :tare])
  expect load_in([empty]) fails :missing([:gross, :test])
}

test "two trips that lost the weighings between them aren't taken for one" {
  expect load_in([full, sampled, sample("14:10", "A"), tare("14:40", "A")]) fails :several_tests
}

test "a limit on the stay catches a morning's gross that meets an afternoon's tare" {
  expect load_in([full, sample("14:10", "A"), tare("14:40", "A")], max_stay: 3h) fails :overstayed
  expect load_in([trip("A")], max_stay: 39m) fails :overstayed
  expect load_in([trip("A")], max_stay: 40m).net_kg() == 30_000
}

test "an empty truck weighs at least 1,000 kg, and less than a full one" {
  expect load_in([
    full,
    sampled,
    tare("08:40", "A", each(0, 999, 42_000, 42_001)),
  ]) fails :impossible_tare(42_000, _)
  expect load_in([full, sampled, tare("08:40", "A", 41_999)]).net_kg() == 1
}
