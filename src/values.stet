// The small values that the log, the deduction tables and the contracts have in common.

pub type Kg = Int where it >= 0, "can't be negative"

pub type Hundredths = Decimal(2)
pub type Percent = Hundredths where 0 <= it <= 100, "must be from 0 to 100"

// Identifies a truck, a seller, a contract or a tested factor. It's kept in upper case, so that the
// scale and the desk needn't agree on that. It can't begin as a spreadsheet formula does.
pub type Code = distinct Text

const code_characters = ascii_set_where(c => c is 'A'..='Z' | '0'..='9' | '-' | '_' | '.' | '/')

pub Code is Shown, FromText {
  misfit = "must be letters, digits and - _ . /, beginning with a letter or a digit"

  fn text(self) -> Text { Text(self) }

  fn read(text: Str) -> Code? {
    upper = text.upper_ascii()
    if upper.get(0) is not some('A'..='Z' | '0'..='9') { return none }
    if upper.bytes.all(c => code_characters.has(c)) { Code(upper) } else { none }
  }
}

pub fn Code.lower(self) -> Text { Str(self).lower_ascii() }

pub data Reading { factor: Code, percent: Percent }

// A test's result for each factor, such as moisture. They're kept in order of factor, so that two
// tests with the same results are equal however they were printed.
pub type Readings { pub readonly by_factor: List<Reading> }
  claim @by_factor.sorted((a, b) => Str(a.factor) < Str(b.factor))
  claim @by_factor.all_distinct(reading => reading.factor)

pub Readings is StandIn {
  rejection = "a factor has two readings"

  fn stand_in(self) -> List<Reading> { copy @by_factor }
  fn from_stand_in(take readings: List<Reading>) -> Readings? { Readings.of(readings) }
}

// Returns none if a factor has two readings.
pub fn Readings.of(take readings: List<Reading>) -> Readings? {
  readings.sort_by(reading => Str(reading.factor))
  for at in 1..readings.size {
    if readings[at - 1].factor == readings[at].factor { return none }
  }

  Readings { by_factor: readings }
}

pub fn Readings.get(self, factor: Code) -> Percent? {
  claim (result is none) == every reading in @by_factor { reading.factor != factor }
  claim every reading in @by_factor {
    if reading.factor == factor { result == reading.percent }
  }

  @by_factor.first_where(reading => reading.factor == factor)?.percent
}

expect Code.read("abc-1d23") == Code("ABC-1D23")
expect Code.read("12.345.678/0001-95") == Code("12.345.678/0001-95")
expect Code.read(each("", "two words", "=A1", "-A", "a,b", "são")) is none
