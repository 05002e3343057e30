// A slow and obvious model of the terminal. It starts from the trips that really happened, so it
// needs no way of pairing lines, and it uses none of the program's code.

type Small = Int where 0 <= it <= 2
type Weight = Int where 1 <= it <= 400

// Percentages are in hundredths. A reading is one of a few levels around its factor's usual value,
// so that it's often on the edge of a band.
type Rate = Int where 0 <= it <= 10_000
type Level = Int where 0 <= it <= 4

const top_level = 4

pub table Factor | lowest: Int {
  moisture       | 1398
  impurities     | 0
  damage         | 9995
}

pub type Mishap =
  | nothing
  | late_result
  | reprint
  | lost_gross
  | lost_test
  | lost_tare
  | beyond_table(Factor)

pub data Trip {
  truck: Small,
  seller: Small,
  net: Weight,
  moisture: Level,
  impurities: Level,
  damage: Level,
  mishap: Mishap,
}

pub data Deal { seller: Small, day: Small, kg: Weight }

// Each level above the lowest either begins a band with a new rate, or is in the band below.
pub data Table { factor: Factor, lowest_rate: Rate, changes: [Rate?; 4] }
pub type Tables = List<Table> where 1 <= it.size <= 3

fn percent(hundredths: Int) -> Text { "{hundredths / 100}.{(hundredths % 100).zero_pad(2)}" }

// A factor that was drawn twice keeps its first table.
fn declared(tables: [Table]) -> List<Table> {
  var kept = List<Table>()
  for table in tables {
    if not kept.any(earlier => earlier.factor == table.factor) { kept.push(table) }
  }

  kept
}

fn Table.rate_at(self, level: Int) -> Int {
  var rate: Int = @lowest_rate
  for change in @changes[..level] { rate = change else rate }
  rate
}

pub fn tables_of(tables: [Table]) -> Text {
  var text = "factor,up_to_percent,deduct_percent\n"
  for table in declared(tables) {
    for level in 0..=top_level {
      if level < top_level and table.changes[level] is none { continue }
      up_to = percent(table.factor.lowest + level)
      text.add("{table.factor.name},{up_to},{percent(table.rate_at(level))}\n")
    }
  }

  text
}

fn Trip.level(self, factor: Factor) -> Int {
  if @mishap == :beyond_table(factor) { return top_level + 1 }
  match factor {
    :moisture => @moisture
    :impurities => @impurities
    :damage => @damage
  }
}

fn Trip.reading(self, factor: Factor) -> Text { percent(factor.lowest + @level(factor)) }

// A trip, with the minute at which the truck arrived.
pub data Arrival { minute: Int, trip: Trip }

// Each truck comes once an hour, and is in the yard at the same time as the others.
pub fn schedule(trips: [Trip]) -> List<Arrival> {
  var arrivals = List<Arrival>()
  for index, trip in trips {
    hour = trips[..index].count(earlier => earlier.truck == trip.truck)
    arrivals.push(Arrival { minute: hour * 60 + 2 - trip.truck, trip })
  }

  arrivals.sorted_by(arrival => arrival.minute)
}

fn stamp(minute: Int) -> Text { "{Moment.from_seconds(minute * 60)}" }

// No two trips have the same tare, so a weighing that's taken from the wrong one shows.
fn Arrival.tare(self) -> Int { 9000 + @minute }

pub fn log_of(arrivals: [Arrival]) -> List<Text> {
  var printed = List<(Int, Text)>()
  for arrival in arrivals {
    Arrival { minute, trip } = arrival
    gross = "GROSS {stamp(minute)} T{trip.truck} S{trip.seller} {arrival.tare() + trip.net}kg"
    readings = Factor.all.map(factor => "{factor.name}={trip.reading(factor)}%").join(" ")
    tested = "TEST {stamp(minute + 10)} T{trip.truck} {readings}"
    tare = "TARE {stamp(minute + 30)} T{trip.truck} {arrival.tare()}kg"
    result_delay = if trip.mishap is :late_result { 75 } else { 10 }
    if trip.mishap is not :lost_gross { printed.push((minute, gross)) }
    if trip.mishap is not :lost_test { printed.push((minute + result_delay, tested)) }
    if trip.mishap is not :lost_tare { printed.push((minute + 30, tare)) }
    if trip.mishap is :reprint {
      printed.append([gross, tested, tare].map(line => (minute + 65, line)))
    }
  }

  printed.sorted_by(((minute, _)) => minute).map(((_, line)) => line)
}

pub fn contracts_of(deals: [Deal]) -> Text {
  var text = "contract,seller,signed,open_kg\n"
  for index, deal in deals { text.add("{contract_row(index, deal, deal.kg)}\n") }
  text
}

fn contract_row(index: Int, deal: Deal, kg: Int) -> Text {
  "C{index},S{deal.seller},2026-01-0{deal.day + 1},{kg}"
}

// The expected rows, without the columns that number the visits and the log's lines.
pub data Books { settlements: List<Text> = [], allocations: List<Text> = [], open: List<Text> = [] }

pub fn books_of(arrivals: [Arrival], drawn_tables: [Table], deals: [Deal]) -> Books {
  tables = declared(drawn_tables)
  var books = Books {}, room: List<Int> = deals.map(deal => Int(deal.kg))
  for arrival in arrivals {
    trip = arrival.trip
    if trip.mishap is :lost_gross | :lost_test | :lost_tare { continue }
    if tables.any(table => trip.level(table.factor) > top_level) { continue }

    var accepted: Int = trip.net, deductions = ""
    for table in tables {
      rate = table.rate_at(trip.level(table.factor))
      exact = accepted * rate
      kg = exact / 10_000 + if exact % 10_000 >= 5000 { 1 } else { 0 }
      deductions.add("{trip.reading(table.factor)},{percent(rate)},{kg},")
      accepted -= kg
    }

    shares = deliver(trip.seller, accepted, deals, edit room)
    allocated = shares.values().sum()

    who = "{stamp(arrival.minute)},T{trip.truck},S{trip.seller}"
    books.settlements.push(
      "{who},{arrival.tare() + trip.net},{arrival.tare()},{trip.net},"
        + "{deductions}{accepted},{allocated},{accepted - allocated}"
    )
    for index, kg in shares { books.allocations.push("{who},C{index},{kg}") }
  }

  for seller in 0..=2 {
    for day in 0..=2 {
      for index, deal in deals {
        if deal.seller == seller and deal.day == day and room[index] > 0 {
          books.open.push(contract_row(index, deal, room[index]))
        }
      }
    }
  }

  books
}

// Gives each kilogram in turn to the seller's oldest deal that has room for it.
fn deliver(seller: Int, kg: Int, deals: [Deal], edit room: List<Int>) -> Map<Int, Int> {
  var shares = Map<Int, Int>()
  for _ in 0..kg {
    var oldest: Int? = none
    for index, deal in deals {
      if deal.seller != seller or room[index] == 0 { continue }
      if oldest is some(best) and deals[best].day <= deal.day { continue }
      oldest = index
    }

    chosen = oldest else break
    room[chosen] -= 1
    shares.increment(chosen)
  }

  shares
}
