// Inputs that several tests share. Times are hours and minutes on 8 January 2027.
import ./values { Code, Percent, Reading, Readings }

// Neither has a deduction in `tables_csv`.
const clean_readings = "moisture=14% damage=8%"

pub fn gross(clock: Str, truck: Str, kg: Int = 42_000, seller: Str = "ANA") -> Text {
  "GROSS {at(clock)} {truck} {seller} {kg}kg\n"
}

pub fn sample(clock: Str, truck: Str, readings: Str = clean_readings) -> Text {
  "TEST {at(clock)} {truck} {readings}\n"
}

pub fn tare(clock: Str, truck: Str, kg: Int = 12_000) -> Text {
  "TARE {at(clock)} {truck} {kg}kg\n"
}

pub fn at(clock: Str) -> Text { "2027-01-08T{clock}:00Z" }

// A whole trip, which arrives on the hour, is sampled at ten past and leaves at twenty to.
pub fn trip(
  truck: Str,
  gross_kg: Int = 42_000,
  tare_kg: Int = 12_000,
  seller: Str = "ANA",
  readings: Str = clean_readings,
  hour: Str = "08",
) -> Text {
  gross("{hour}:00", truck, gross_kg, seller)
    + sample("{hour}:10", truck, readings)
    + tare("{hour}:40", truck, tare_kg)
}

// The three lines of `trip("A")`.
pub const full = gross("08:00", "A")
pub const sampled = sample("08:10", "A")
pub const empty = tare("08:40", "A")

expect trip("A") == full + sampled + empty

pub fn results(pairs: [(Code, Percent)]) -> Readings {
  Readings.of(pairs.map(((factor, percent)) => Reading { factor, percent }))
    else panic("expected each factor once")
}

pub const tables_csv = """
  factor,up_to_percent,deduct_percent
  moisture,14,0
  moisture,15,1.5
  moisture,18,10
  damage,8,0
  damage,20,5
  """

pub const contracts_csv = """
  contract,seller,signed,open_kg
  NEW,ANA,2026-12-01,25000
  OTHER,BENTO,2026-01-01,90000
  OLD,ANA,2026-09-15,20000
  """
