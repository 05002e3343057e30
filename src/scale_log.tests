import ./samples { results }

const noon = "2027-01-08T12:00:00-03:00"

const visit_lines: List<Text> = [
  "GROSS {noon} abc1 boa-vista 42000kg",
  "TEST {noon} ABC1 moisture=15.25% Damage=0%",
  "TARE {noon} ABC1 14000kg",
]

fn flaw_in(line: [u8]) -> Flaw? {
  _ = parse(line) catch bad { return bad.lines[0].flaw }
  none
}

test "each step is read from its line" {
  entries = parse(visit_lines.join("\n"))
  expect entries.map(entry => entry.step) == [
    :gross("BOA-VISTA", 42_000),
    :test(results([("MOISTURE", 15.25), ("DAMAGE", 0)])),
    :tare(14_000),
  ]
  expect entries.all(entry => entry.truck == "ABC1" and entry.timestamp == noon)
  expect time.parse("2027-01-08T15:00:00Z") == entries[0].time
}

test "comments and blank lines are skipped, but keep their line numbers" {
  entries = parse("\u{feff}# Friday\r\n\r\n  TARE\t{noon}   ABC1 14000kg \r\n")
  expect entries.map(entry => entry.line) == [3]
}

// A log that's accepted by itself, and that's empty or ends with a line ending.
data Piece { has_mark: Bool, ends_in_cr_lf: Bool, lines: List<Kind> }
type Kind = weighing | indented | comment | blank

fn Piece.text_for(self, truck: Int) -> Text {
  var text: Text = if @has_mark { "\u{feff}" } else { "" }
  for at, kind in @lines {
    if kind is :indented { text.add("  ") }
    if kind is :weighing | :indented { text.add("TARE {noon} T{truck} {at}kg") }
    if kind is :comment { text.add("# Friday") }
    text.add(if @ends_in_cr_lf { "\r\n" } else { "\n" })
  }

  text
}

test "logs that are joined are read as they are alone, apart from their lines' numbers" (
  pieces: List<Piece>,
) {
  var joined = "", expected = List<Entry>(), lines_before = 0
  for truck, piece in pieces {
    text = piece.text_for(truck)
    expected.append(parse(text).map(entry => Entry { ..entry, line: lines_before + entry.line }))
    joined.add(text)
    lines_before += piece.lines.size
  }

  expect parse(joined) == expected
}

test "a comment doesn't hide the lines after a bare carriage return" {
  expect flaw_in((["# Friday"] + visit_lines).join("\r")) == :hidden_line
  expect flaw_in("# Friday\r# checked\r\r\n") is none
}

test "a line that's printed twice counts once" {
  entries = parse((visit_lines + visit_lines + ["TARE {noon} ABC1 14020kg"]).join("\r\n"))
  expect entries.map(entry => entry.line) == [1, 2, 3, 7]
}

test "a line that differs in its truck, its time or any figure isn't a reprint" {
  other = each(
    "GROSS {noon} ABC2 BOA-VISTA 42000kg",
    "GROSS 2027-01-08T12:00:00Z ABC1 BOA-VISTA 42000kg",
    "GROSS {noon} ABC1 SANTA-FE 42000kg",
    "TEST {noon} ABC1 moisture=15.26% damage=0%",
    "TEST {noon} ABC1 moisture=15.25%",
    "TARE {noon} ABC1 42000kg",
  )
  expect parse((visit_lines + [other]).join("\n")).map(entry => entry.line) == [1, 2, 3, 4]
}

test "each flaw is named" {
  expect flaw_in([0xff]) == :not_utf8
  expect flaw_in("GR0SS {noon} ABC1 ANA 42000kg") == :unknown_prefix
  expect flaw_in("TEST {noon} ABC1") == :too_short
  expect flaw_in("TARE {each("2027-01-08T12:00:00", "2027-02-30T12:00:00Z")} A 1kg") == :bad_time
  expect flaw_in("TARE {noon} =A1 1kg") == :bad_truck
  expect flaw_in("GROSS {noon} ABC1 {each("42000kg", "ANA 42t", "BOA VISTA 1kg")}") == :bad_gross
  expect flaw_in("TEST {noon} ABC1 damage=1% DAMAGE=1%") == :repeated_reading
  expect flaw_in("TEST {noon} ABC1 damage=1% moisture=9% damage=2%") == :repeated_reading
}

test "a weight is a whole number of kilograms" {
  weight = each("14000", "kg", "-1kg", "14.000kg", "9223372036854775808kg", "1kg 2kg")
  expect flaw_in("TARE {noon} ABC1 {weight}") == :bad_tare
}

test "a reading is a percentage with up to two decimal places" {
  reading = each("damage", "=1%", "damage=%", "damage=-1%", "damage=100.01%", "damage=1.005%")
  expect flaw_in("TEST {noon} ABC1 {reading}") == :bad_reading
}

test "every bad line is reported" {
  _ = parse("what\n{visit_lines[0]}\nTARE noon ABC1 1kg") catch bad {
    expect bad.lines
      == [BadLine { line: 1, flaw: :too_short }, BadLine { line: 3, flaw: :bad_time }]
    return
  }

  panic("the log was accepted")
}

test "a weighing that was cut short is refused" {
  line = visit_lines[each(0, 2)]
  for size in 1..line.size { expect flaw_in(line.bytes[..size]) is not none }
}

test "a reading that was cut short is refused, wherever it is in its line" (percent: Percent) {
  for reading in ["damage={percent}%", "damage={percent.units / 100}%"] {
    expect flaw_in("TEST {noon} ABC1 {reading}") is none
    for size in 1..reading.size {
      cut = reading[..size]
      for readings in ["{cut}", "moisture=14% {cut}", "{cut} moisture=14%"] {
        expect flaw_in("TEST {noon} ABC1 {readings}") == :bad_reading
      }
    }
  }
}

test "a damaged line is read or reported, and never dropped" (position: u16, new_byte: u8) {
  for line in visit_lines {
    var damaged = copy line.bytes
    damaged[Int(position) % line.size] = new_byte
    if damaged[0] != '#' {
      expect flaw_in(damaged) is not none or parse(damaged).size == 1
    }
  }
}
