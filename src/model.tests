// A slow and obvious model of the terminal. It starts from the trips that really happened, so it
// needs no way of pairing lines, and it uses none of the program's code.

type Small = Int where 0 <= it <= 2
type Weight = Int where 1 <= it <= 400
type Reading = Int where 7 <= it <= 19

pub type Mishap = nothing | late_result | reprint | lost_gross | lost_test | lost_tare

pub data Trip {
  truck: Small,
  seller: Small,
  net: Weight,
  moisture: Reading,
  damage: Reading,
  mishap: Mishap,
}

pub data Deal { seller: Small, day: Small, kg: Weight }

// A trip, with the minute at which the truck arrived.
pub data Arrival { minute: Int, trip: Trip }

// Each truck comes once an hour, and is in the yard at the same time as the others.
pub fn schedule(trips: [Trip]) -> List<Arrival> {
  var arrivals = List<Arrival>()
  for index, trip in trips {
    hour = trips[..index].count(earlier => earlier.truck == trip.truck)
    arrivals.push(Arrival { minute: hour * 60 + 2 - trip.truck, trip })
  }

  arrivals.sorted_by(arrival => arrival.minute)
}

fn stamp(minute: Int) -> Text { "{Moment.from_seconds(minute * 60)}" }

// No two trips have the same tare, so a weighing that's taken from the wrong one shows.
fn Arrival.tare(self) -> Int { 9000 + @minute }

pub fn log_of(arrivals: [Arrival]) -> List<Text> {
  var printed = List<(Int, Text)>()
  for arrival in arrivals {
    Arrival { minute, trip } = arrival
    gross = "GROSS {stamp(minute)} T{trip.truck} S{trip.seller} {arrival.tare() + trip.net}kg"
    tested =
      "TEST {stamp(minute + 10)} T{trip.truck} damage={trip.damage}% moisture={trip.moisture}%"
    tare = "TARE {stamp(minute + 30)} T{trip.truck} {arrival.tare()}kg"
    result_delay = if trip.mishap is :late_result { 75 } else { 10 }
    if trip.mishap is not :lost_gross { printed.push((minute, gross)) }
    if trip.mishap is not :lost_test { printed.push((minute + result_delay, tested)) }
    if trip.mishap is not :lost_tare { printed.push((minute + 30, tare)) }
    if trip.mishap is :reprint {
      printed.append([gross, tested, tare].map(line => (minute + 65, line)))
    }
  }

  printed.sorted_by(((minute, _)) => minute).map(((_, line)) => line)
}

pub fn contracts_of(deals: [Deal]) -> Text {
  var text = "contract,seller,signed,open_kg\n"
  for index, deal in deals { text.add("{contract_row(index, deal, deal.kg)}\n") }
  text
}

fn contract_row(index: Int, deal: Deal, kg: Int) -> Text {
  "C{index},S{deal.seller},2026-01-0{deal.day + 1},{kg}"
}

// The expected rows, without the columns that number the visits and the log's lines.
pub data Books { settlements: List<Text> = [], allocations: List<Text> = [], open: List<Text> = [] }

// The rates are those of `samples.tables_csv`.
pub fn books_of(arrivals: [Arrival], deals: [Deal]) -> Books {
  var books = Books {}, room: List<Int> = deals.map(deal => Int(deal.kg))
  for arrival in arrivals {
    trip = arrival.trip
    if trip.mishap is :lost_gross | :lost_test | :lost_tare or trip.moisture > 18 { continue }

    (water_rate, water_per_mille) = if trip.moisture <= 14 {
      ("0.00", 0)
    } else if trip.moisture == 15 {
      ("1.50", 15)
    } else {
      ("10.00", 100)
    }

    (damage_rate, damage_per_mille) = if trip.damage <= 8 { ("0.00", 0) } else { ("5.00", 50) }
    water = (trip.net * water_per_mille + 500) / 1000
    damaged = ((trip.net - water) * damage_per_mille + 500) / 1000
    accepted = trip.net - water - damaged
    shares = deliver(trip.seller, accepted, deals, edit room)
    allocated = shares.values().sum()

    who = "{stamp(arrival.minute)},T{trip.truck},S{trip.seller}"
    books.settlements.push(
      "{who},{arrival.tare() + trip.net},{arrival.tare()},{trip.net},"
        + "{trip.moisture}.00,{water_rate},{water},{trip.damage}.00,{damage_rate},{damaged},"
        + "{accepted},{allocated},{accepted - allocated}"
    )
    for index, kg in shares { books.allocations.push("{who},C{index},{kg}") }
  }

  for index, kg in room {
    if kg > 0 { books.open.push(contract_row(index, deals[index], kg)) }
  }

  books
}

// Gives each kilogram in turn to the seller's oldest deal that has room for it.
fn deliver(seller: Int, kg: Int, deals: [Deal], edit room: List<Int>) -> Map<Int, Int> {
  var shares = Map<Int, Int>()
  for _ in 0..kg {
    var oldest: Int? = none
    for index, deal in deals {
      if deal.seller != seller or room[index] == 0 { continue }
      if oldest is some(best) and deals[best].day <= deal.day { continue }
      oldest = index
    }

    chosen = oldest else break
    room[chosen] -= 1
    shares.increment(chosen)
  }

  shares
}
