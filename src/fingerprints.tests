import ./samples { gross, sample, tare }

fn fingerprints(log: [Text]) -> List<Fingerprint> {
  log.map(line => fingerprint_of(scale_log.parse(line)[0].event()))
}

const lines: List<Text> = [gross("08:00", "A"), sample("08:00", "A"), tare("08:00", "A")]

// If this fails, the lines that saved chains have forgotten could be settled again.
test "fingerprints are the ones that earlier releases saved" {
  expect fingerprints(lines) == [0xc9fd06cf528a92f7, 0xa4c5507241f24daf, 0x0b0a127c76a80c21]
}

test "a reprint has its line's fingerprint, however it's spelled" {
  expect fingerprints(lines) == fingerprints([
    "GROSS 2027-01-08T05:00:00-03:00 a ana 042000kg",
    sample("08:00", "a", "DAMAGE=8.00% moisture=14.0%"),
    "TARE  2027-01-08T08:00:00.000Z  A  12000kg",
  ])
}

test "a line that differs in any part has another fingerprint" {
  others = [
    gross("08:01", "A"),
    gross("08:00", "B"),
    gross("08:00", "A", 42_001),
    gross("08:00", "AA", seller: "NA"),
    gross("08:00", "A", seller: "BENTO"),
    sample("08:00", "A", "moisture=14.01% damage=8%"),
    sample("08:00", "A", "moisture=8% damage=14%"),
    sample("08:00", "A", "moisture=14% dirt=8%"),
    sample("08:00", "A", "moisture=14%"),
    tare("08:00", "A", 42_000),
  ]
  expect Set.of(fingerprints(lines + others)).size == lines.size + others.size
}
