// The trips, tables and contracts that tests draw, and the logs and files that are made from them.
// model.tests works out what a run should make of those.

type Small = Int where 0 <= it <= 2
type Minutes = Int where 0 <= it <= 5
type Weight = Int where 1 <= it <= 400
type Room = Int where 0 <= it <= 400

// Percentages are in hundredths. A reading is one of a few levels around its factor's usual value,
// so that it's often on the edge of a band.
type Rate = Int where 0 <= it <= 10_000
type Level = Int where 0 <= it <= 4

pub const top_level = 4

// With a few minutes more, this comes to a little under four hours, just that, or a little over.
const long_wait = 238

// What's given as --max-stay.
pub data Limit { is_long: Bool, extra: Minutes }

pub fn Limit.minutes(self) -> Int {
  @extra + if @is_long { long_wait } else { 0 }
}

// What's given as --forget-before. It's often at one of the log's lines, or just beside one.
pub data Cutoff { long_waits: Small, extra: [Minutes; 2], zone: Zone }

pub fn Cutoff.minute(self) -> Int { @long_waits * long_wait + @extra[0] + @extra[1] }
pub fn Cutoff.stamp(self) -> Text { stamp_of(@minute(), @zone) }

pub table Factor | lowest: Int {
  moisture       | 1398
  impurities     | 0
  damage         | 9995
}

type Spelling = same | spaced | lower_case | in_utc | more_zeros

type Mishap =
  | long_absence
  | long_stay
  | late_result
  | reprint(Spelling)
  | lost_gross
  | lost_test
  | lost_tare
  | second_test
  | no_reading(Factor)
  | beyond_table(Factor)
  | off_the_scale
  | very_light(Small)
  | very_heavy(Small)
  | no_heavier_when_full(Small)

type Mishaps = List<Mishap> where it.size <= 2

table Zone | offset: Str | minutes: Int {
  utc      | "Z"         | 0
  brasilia | "-03:00"    | -180
  delhi    | "+05:30"    | 330
}

// Without a mishap, the waits are a few minutes or none, so lines often have the same time.
pub data Trip {
  truck: Small,
  minutes_away: Small,
  minutes_to_sample: Small,
  minutes_to_unload: Small,
  zones: [Zone; 3],
  seller: Small,
  net: Weight,
  moisture: Level,
  impurities: Level,
  damage: Level,
  mishaps: Mishaps,
}

pub data Deal { seller: Small, day: Small, kg: Room }

// Each level above the lowest either begins a band with a new rate, or is in the band below.
pub data Table { factor: Factor, lowest_rate: Rate, changes: [Rate?; 4] }
pub type Tables = List<Table> where 1 <= it.size <= 3

pub fn percent(hundredths: Int) -> Text { "{hundredths / 100}.{(hundredths % 100).zero_pad(2)}" }

// A factor that was drawn twice keeps its first table.
pub fn declared(tables: [Table]) -> List<Table> {
  var kept = List<Table>()
  for table in tables {
    if not kept.any(earlier => earlier.factor == table.factor) { kept.push(table) }
  }

  kept
}

pub fn Table.rate_at(self, level: Int) -> Int {
  var rate: Int = @lowest_rate
  for change in @changes[..level] { rate = change else rate }
  rate
}

pub fn tables_of(tables: [Table]) -> Text {
  var text = "factor,up_to_percent,deduct_percent\n"
  for table in declared(tables) {
    for level in 0..=top_level {
      if level < top_level and table.changes[level] is none { continue }
      up_to = percent(table.factor.lowest + level)
      text.add("{table.factor.name},{up_to},{percent(table.rate_at(level))}\n")
    }
  }

  text
}

// A deal's place in the list is its name. One that's none is omitted from the file.
pub fn contracts_of(deals: [Deal?]) -> Text {
  var text = "contract,seller,signed,open_kg\n"
  for index, deal in listed(deals) { text.add("{contract_row(index, deal, deal.kg)}\n") }
  text
}

pub fn listed(deals: [Deal?]) -> Map<Int, Deal> {
  var rows = Map<Int, Deal>()
  for index, row in deals {
    if row is some(deal) { rows[index] = deal }
  }

  rows
}

pub fn contract_row(index: Int, deal: Deal, kg: Int) -> Text {
  "C{index},S{deal.seller},2026-01-0{deal.day + 1},{kg}"
}

pub type Event = gross(seller: Int, kg: Int) | test(Map<Factor, Int>) | tare(kg: Int)

// A line of the log. `trip` is the trip's place in the list that was drawn.
pub data Line {
  trip: Int,
  truck: Int,
  minute: Int,
  stamp: Text,
  event: Event,
  protein: Int,
  text: Text,
  is_reprint: Bool = false,
}

pub fn Line.repeats(self, other: Line) -> Bool {
  (@truck, @minute, @event, @protein) == (other.truck, other.minute, other.event, other.protein)
}

fn Line.reprinted(self, spelling: Spelling) -> Line {
  text = match spelling {
    :same => @text
    :spaced => @text.replace(" ", " \t")
    :lower_case => @text.replace(" T", " t").replace(" S", " s")
    :in_utc => @text.replace(@stamp, stamp_of(@minute, :utc))
    :more_zeros => @text.replace("=", "=0")
  }

  stamp = if spelling == :in_utc { stamp_of(@minute, :utc) } else { @stamp }
  Line { ..self, stamp, text, is_reprint: true }
}

// The day begins just before midnight in UTC, so the zones differ in their dates too.
fn stamp_of(minute: Int, zone: Zone) -> Text {
  local = Moment.from_seconds((24 * 60 - 3 + minute + zone.minutes) * 60)
  "{local}".replace("Z", zone.offset)
}

fn Trip.levels(self) -> Map<Factor, Int> {
  var levels = Map<Factor, Int>()
  levels[:moisture] = @moisture
  levels[:impurities] = @impurities
  levels[:damage] = @damage
  for mishap in @mishaps {
    if mishap is :beyond_table(factor) { levels[factor] = top_level + 1 }
    if mishap is :no_reading(factor) { _ = levels.swap_remove(factor) }
  }

  levels
}

fn Trip.delay(self, mishap: Mishap) -> Int {
  if @mishaps.has(mishap) { long_wait } else { 0 }
}

// No two ordinary trips have the same tare, so a weighing that's taken from the wrong one shows.
fn Trip.weights(self, index: Int) -> (Int, Int) {
  var tare = 9000 + index
  var gross = tare + @net
  for mishap in @mishaps {
    if mishap is :no_heavier_when_full(less) { gross = 9000 + index - less }
    if mishap is :off_the_scale { tare = 0 }
    if mishap is :very_light(more) { tare = 999 + more }
    if mishap is :very_heavy(more) { gross = 119_999 + more }
  }

  (gross, tare)
}

// Every test has a protein reading of its own, which has no table, so that none is a reprint.
fn Trip.line(self, index: Int, minute: Int, event: Event, protein: Int = 0) -> Line {
  zone = @zones[
    match event {
      :gross(_, _) => 0
      :test(_) => 1
      :tare(_) => 2
    }
  ]
  stamp = stamp_of(minute, zone)
  who = "{stamp} T{@truck}"
  text = match event {
    :gross(seller, kg) => "GROSS {who} S{seller} {kg}kg"
    :test(levels) => "TEST {who} protein={percent(protein)}% "
      + levels.map((factor, level) => "{factor.name}={percent(factor.lowest + level)}%").join(" ")
    :tare(kg) => "TARE {who} {kg}kg"
  }

  Line { trip: index, truck: @truck, minute, stamp, event, protein, text }
}

// The log, in the order that it was printed.
pub fn log_of(trips: [Trip]) -> List<Line> {
  var printed = List<(Int, Line)>(), last_left = [0; 3]
  for index, trip in trips {
    arrived = last_left[trip.truck] + trip.minutes_away + trip.delay(:long_absence)
    sampled = arrived + trip.minutes_to_sample

    // A trip takes some time, or two could print the same line. A late result's sample is timed
    // before the tare, or the tie would put it after the visit, as visits.tests shows.
    has_late_result = trip.mishaps.has(:late_result)
    earliest = if has_late_result { sampled + 1 } else { arrived + 1 }
    left = max(sampled + trip.minutes_to_unload + trip.delay(:long_stay), earliest)
    last_left[trip.truck] = left

    (gross, tare) = trip.weights(index)
    var lines = List<Line>()
    if not trip.mishaps.has(:lost_gross) {
      lines.push(trip.line(index, arrived, :gross(trip.seller, gross)))
    }

    if not trip.mishaps.has(:lost_test) {
      lines.push(trip.line(index, sampled, :test(trip.levels()), 2 * index))
    }

    if trip.mishaps.has(:second_test) {
      lines.push(trip.line(index, sampled, :test(trip.levels()), 2 * index + 1))
    }

    if not trip.mishaps.has(:lost_tare) { lines.push(trip.line(index, left, :tare(tare))) }

    for line in lines {
      is_late = has_late_result and line.event is :test(_)
      printed.push((line.minute + if is_late { 7 } else { 0 }, line))
      for mishap in trip.mishaps {
        if mishap is :reprint(spelling) { printed.push((left + 8, line.reprinted(spelling))) }
      }
    }
  }

  printed.sorted_by(((minute, _)) => minute).map(((_, line)) => line)
}

// What a run is given besides its log.
pub data Desk { tables: Tables, deals: List<Deal?>, max_stay: Limit?, forget_before: Cutoff? }

// What a run's log has in place of a line that was printed. Most lines are there, so that many
// visits are settled, and later logs then repeat them or disagree with them.
type Fate = Int where 0 <= it <= 9

pub data Day { fates: [Fate; 7], desk: Desk }
pub type Days = List<Day> where it.size <= 4

pub fn Day.log_of(self, trips: [Trip]) -> List<Line> {
  var log = List<Line>()
  for place, line in log_of(trips) {
    match @fates[place % 7] {
      1 | 2 | 3 => {}
      4 => log.push(trips[line.trip].changed(line))
      5 => log.insert(0, line.reprinted(:in_utc))
      else => log.push(line)
    }
  }

  log
}

// A weighing with another weight, or a retest.
fn Trip.changed(self, line: Line) -> Line {
  match line.event {
    :gross(seller, kg) => @line(line.trip, line.minute, :gross(seller, kg + 1))
    :test(_) => @line(line.trip, line.minute, line.event, line.protein + 5000)
    :tare(kg) => @line(line.trip, line.minute - 1, :tare(kg + 1))
  }
}
