// A slow and obvious model of the terminal. It starts from the trips that really happened, so it
// knows which lines belong together, and it uses none of the program's code.

type Small = Int where 0 <= it <= 2
type Minutes = Int where 0 <= it <= 5
type Weight = Int where 1 <= it <= 400
type Room = Int where 0 <= it <= 400

// Percentages are in hundredths. A reading is one of a few levels around its factor's usual value,
// so that it's often on the edge of a band.
type Rate = Int where 0 <= it <= 10_000
type Level = Int where 0 <= it <= 4

const top_level = 4

const default_stay = 4 * 60

// With a few minutes more, this comes to a little under four hours, just that, or a little over.
const long_wait = 238

// What's given as --max-stay.
pub data Limit { is_long: Bool, extra: Minutes }

pub fn Limit.minutes(self) -> Int {
  @extra + if @is_long { long_wait } else { 0 }
}

// What's given as --forget-before. It's often at one of the log's lines, or just beside one.
pub data Cutoff { long_waits: Small, extra: [Minutes; 2], zone: Zone }

fn Cutoff.minute(self) -> Int { @long_waits * long_wait + @extra[0] + @extra[1] }
pub fn Cutoff.stamp(self) -> Text { stamp_of(@minute(), @zone) }

pub table Factor | lowest: Int {
  moisture       | 1398
  impurities     | 0
  damage         | 9995
}

type Spelling = same | spaced | lower_case | in_utc | more_zeros

type Mishap =
  | long_absence
  | long_stay
  | late_result
  | reprint(Spelling)
  | lost_gross
  | lost_test
  | lost_tare
  | second_test
  | no_reading(Factor)
  | beyond_table(Factor)
  | off_the_scale
  | very_light(Small)
  | very_heavy(Small)
  | no_heavier_when_full(Small)

type Mishaps = List<Mishap> where it.size <= 2

table Zone | offset: Str | minutes: Int {
  utc      | "Z"         | 0
  brasilia | "-03:00"    | -180
  delhi    | "+05:30"    | 330
}

// Without a mishap, the waits are a few minutes or none, so lines often have the same time.
pub data Trip {
  truck: Small,
  minutes_away: Small,
  minutes_to_sample: Small,
  minutes_to_unload: Small,
  zones: [Zone; 3],
  seller: Small,
  net: Weight,
  moisture: Level,
  impurities: Level,
  damage: Level,
  mishaps: Mishaps,
}

pub data Deal { seller: Small, day: Small, kg: Room }

// Each level above the lowest either begins a band with a new rate, or is in the band below.
pub data Table { factor: Factor, lowest_rate: Rate, changes: [Rate?; 4] }
pub type Tables = List<Table> where 1 <= it.size <= 3

fn percent(hundredths: Int) -> Text { "{hundredths / 100}.{(hundredths % 100).zero_pad(2)}" }

// A factor that was drawn twice keeps its first table.
fn declared(tables: [Table]) -> List<Table> {
  var kept = List<Table>()
  for table in tables {
    if not kept.any(earlier => earlier.factor == table.factor) { kept.push(table) }
  }

  kept
}

fn Table.rate_at(self, level: Int) -> Int {
  var rate: Int = @lowest_rate
  for change in @changes[..level] { rate = change else rate }
  rate
}

pub fn tables_of(tables: [Table]) -> Text {
  var text = "factor,up_to_percent,deduct_percent\n"
  for table in declared(tables) {
    for level in 0..=top_level {
      if level < top_level and table.changes[level] is none { continue }
      up_to = percent(table.factor.lowest + level)
      text.add("{table.factor.name},{up_to},{percent(table.rate_at(level))}\n")
    }
  }

  text
}

// A deal's place in the list is its name. One that's none is omitted from the file.
pub fn contracts_of(deals: [Deal?]) -> Text {
  var text = "contract,seller,signed,open_kg\n"
  for index, deal in listed(deals) { text.add("{contract_row(index, deal, deal.kg)}\n") }
  text
}

fn listed(deals: [Deal?]) -> Map<Int, Deal> {
  var rows = Map<Int, Deal>()
  for index, row in deals {
    if row is some(deal) { rows[index] = deal }
  }

  rows
}

fn contract_row(index: Int, deal: Deal, kg: Int) -> Text {
  "C{index},S{deal.seller},2026-01-0{deal.day + 1},{kg}"
}

pub type Event = gross(seller: Int, kg: Int) | test(Map<Factor, Int>) | tare(kg: Int)

// A line of the log. `trip` is the trip's place in the list that was drawn.
pub data Line {
  trip: Int,
  truck: Int,
  minute: Int,
  stamp: Text,
  event: Event,
  protein: Int,
  text: Text,
  is_reprint: Bool = false,
}

fn Line.reprinted(self, spelling: Spelling) -> Line {
  text = match spelling {
    :same => @text
    :spaced => @text.replace(" ", " \t")
    :lower_case => @text.replace(" T", " t").replace(" S", " s")
    :in_utc => @text.replace(@stamp, stamp_of(@minute, :utc))
    :more_zeros => @text.replace("=", "=0")
  }

  stamp = if spelling == :in_utc { stamp_of(@minute, :utc) } else { @stamp }
  Line { ..self, stamp, text, is_reprint: true }
}

// The day begins just before midnight in UTC, so the zones differ in their dates too.
fn stamp_of(minute: Int, zone: Zone) -> Text {
  local = Moment.from_seconds((24 * 60 - 3 + minute + zone.minutes) * 60)
  "{local}".replace("Z", zone.offset)
}

fn Trip.levels(self) -> Map<Factor, Int> {
  var levels = Map<Factor, Int>()
  levels[:moisture] = @moisture
  levels[:impurities] = @impurities
  levels[:damage] = @damage
  for mishap in @mishaps {
    if mishap is :beyond_table(factor) { levels[factor] = top_level + 1 }
    if mishap is :no_reading(factor) { _ = levels.swap_remove(factor) }
  }

  levels
}

fn Trip.delay(self, mishap: Mishap) -> Int {
  if @mishaps.has(mishap) { long_wait } else { 0 }
}

// No two ordinary trips have the same tare, so a weighing that's taken from the wrong one shows.
fn Trip.weights(self, index: Int) -> (Int, Int) {
  var tare = 9000 + index
  var gross = tare + @net
  for mishap in @mishaps {
    if mishap is :no_heavier_when_full(less) { gross = 9000 + index - less }
    if mishap is :off_the_scale { tare = 0 }
    if mishap is :very_light(more) { tare = 999 + more }
    if mishap is :very_heavy(more) { gross = 119_999 + more }
  }

  (gross, tare)
}

// Every test has a protein reading of its own, which has no table, so that none is a reprint.
fn Trip.line(self, index: Int, minute: Int, event: Event, protein: Int = 0) -> Line {
  zone = @zones[
    match event {
      :gross(_, _) => 0
      :test(_) => 1
      :tare(_) => 2
    }
  ]
  stamp = stamp_of(minute, zone)
  who = "{stamp} T{@truck}"
  text = match event {
    :gross(seller, kg) => "GROSS {who} S{seller} {kg}kg"
    :test(levels) => "TEST {who} protein={percent(protein)}% "
      + levels.map((factor, level) => "{factor.name}={percent(factor.lowest + level)}%").join(" ")
    :tare(kg) => "TARE {who} {kg}kg"
  }

  Line { trip: index, truck: @truck, minute, stamp, event, protein, text }
}

// The log, in the order that it was printed.
pub fn log_of(trips: [Trip]) -> List<Line> {
  var printed = List<(Int, Line)>(), last_left = [0; 3]
  for index, trip in trips {
    arrived = last_left[trip.truck] + trip.minutes_away + trip.delay(:long_absence)
    sampled = arrived + trip.minutes_to_sample

    // A trip takes some time, or two could print the same line. A late result's sample is timed
    // before the tare, or the tie would put it after the visit, as visits.tests shows.
    has_late_result = trip.mishaps.has(:late_result)
    earliest = if has_late_result { sampled + 1 } else { arrived + 1 }
    left = max(sampled + trip.minutes_to_unload + trip.delay(:long_stay), earliest)
    last_left[trip.truck] = left

    (gross, tare) = trip.weights(index)
    var lines = List<Line>()
    if not trip.mishaps.has(:lost_gross) {
      lines.push(trip.line(index, arrived, :gross(trip.seller, gross)))
    }

    if not trip.mishaps.has(:lost_test) {
      lines.push(trip.line(index, sampled, :test(trip.levels()), 2 * index))
    }

    if trip.mishaps.has(:second_test) {
      lines.push(trip.line(index, sampled, :test(trip.levels()), 2 * index + 1))
    }

    if not trip.mishaps.has(:lost_tare) { lines.push(trip.line(index, left, :tare(tare))) }

    for line in lines {
      is_late = has_late_result and line.event is :test(_)
      printed.push((line.minute + if is_late { 7 } else { 0 }, line))
      for mishap in trip.mishaps {
        if mishap is :reprint(spelling) { printed.push((left + 8, line.reprinted(spelling))) }
      }
    }
  }

  printed.sorted_by(((minute, _)) => minute).map(((_, line)) => line)
}

// What a run's log has in place of a line that was printed. Most lines are there, so that many
// visits are settled, and later logs then repeat them or disagree with them.
type Fate = Int where 0 <= it <= 9

pub data Day { fates: [Fate; 7], desk: Desk }
pub type Days = List<Day> where it.size <= 4

pub fn Day.log_of(self, trips: [Trip]) -> List<Line> {
  var log = List<Line>()
  for place, line in log_of(trips) {
    match @fates[place % 7] {
      1 | 2 | 3 => {}
      4 => log.push(trips[line.trip].changed(line))
      5 => log.insert(0, line.reprinted(:in_utc))
      else => log.push(line)
    }
  }

  log
}

// A weighing with another weight, or a retest.
fn Trip.changed(self, line: Line) -> Line {
  match line.event {
    :gross(seller, kg) => @line(line.trip, line.minute, :gross(seller, kg + 1))
    :test(_) => @line(line.trip, line.minute, line.event, line.protein + 5000)
    :tare(kg) => @line(line.trip, line.minute - 1, :tare(kg + 1))
  }
}

// Each visit's places in the log, in order of arrival. A visit is what's left of one trip, except
// that nothing separates a trip that lost its tare from the truck's next if that lost its gross.
fn visits_in(log: [Line], trip_count: Int) -> List<List<Int>> {
  var visits = List<List<Int>>()
  for trip in 0..trip_count {
    var places = List<Int>()
    for place, line in log {
      if line.trip == trip and not line.is_reprint { places.push(place) }
    }

    places.sort_by(place => log[place].minute)
    first = places.first() else continue
    previous = visits.find_last_where(visit => log[visit[0]].truck == log[first].truck)
    if previous is some(at)
        and not visits[at].any(place => log[place].event is :tare(_))
        and not places.any(place => log[place].event is :gross(_, _)) {
      visits[at].append(places)
    } else {
      visits.push(places)
    }
  }

  visits.sorted_by(visit => (log[visit[0]].minute, visit[0]))
}

data Load { seller: Int, gross: Int, tare: Int, levels: Map<Factor, Int> }
data Refusal { reason: Text }

// Fails with the first reason that applies, in README.md's order.
fn load_in(visit: [Line], tables: [Table], max_stay: Limit?) -> Load {
  var missing = List<Text>()
  for prefix in ["GROSS", "TEST", "TARE"] {
    if not visit.any(line => line.text.starts_with(prefix)) { missing.push("no {prefix}") }
  }

  if not missing.is_empty() { fail Refusal { reason: missing.join(" and ") } }
  [:gross(seller, gross), :test(levels), :tare(tare)] = visit.map(line => line.event)
    else fail Refusal { reason: "more than one TEST" }

  if visit[2].minute > visit[0].minute + (max_stay?.minutes() else default_stay) {
    fail Refusal { reason: "too long between GROSS and TARE" }
  }

  if not (1000 <= tare < gross) {
    fail Refusal { reason: "tare of {tare} kg is impossible with gross of {gross} kg" }
  }

  if gross > 120_000 { fail Refusal { reason: "gross of {gross} kg is impossible" } }

  for table in tables {
    name = table.factor.name
    level = levels.get(table.factor) else fail Refusal { reason: "no {name} reading" }
    if level > top_level {
      reading = percent(table.factor.lowest + level)
      fail Refusal { reason: "{name} of {reading}% is beyond its table" }
    }
  }

  Load { seller, gross, tare, levels }
}

// The expected summary, rows of the four results, and lines on standard error.
pub data Books {
  summary: Text = "",
  settlements: List<Text> = [],
  allocations: List<Text> = [],
  incomplete: List<Text> = [],
  open: List<Text> = [],
  warnings: List<Text> = [],
}

// What a run is given besides its log.
pub data Desk { tables: Tables, deals: List<Deal?>, max_stay: Limit?, forget_before: Cutoff? }

// A line, with its log's number and its own.
data Logged { line: Line, log: Int, number: Int, is_ahead: Bool = false }

// A line that was forgotten, and the minute at which its visit was over, if it was.
data Gone { line: Line, was_paid: Bool, end: Int? }

// All that has happened in a chain. `joined` leaves out the lines that it forgot, but
// `paid` has every line that it ever settled, and `room` and `sellers` each deal that it ever had.
pub data Past {
  log_count: Int = 0,
  joined: List<Logged> = [],
  paid: List<Line> = [],
  gone: List<Gone> = [],
  room: Map<Int, Int> = Map(),
  sellers: Map<Int, Int> = Map(),
}

pub fn books_of(trips: [Trip], desk: Desk) -> Books {
  log = log_of(trips)
  visits = visits_in(log, trips.size)
    .map(places => places.map(place => Logged { line: log[place], log: 1, number: place + 1 }))
  var past = Past { log_count: 1 }
  past.settle(visits, desk)
}

pub fn Line.repeats(self, other: Line) -> Bool {
  (@truck, @minute, @event, @protein) == (other.truck, other.minute, other.event, other.protein)
}

fn Past.has_paid(self, line: Line) -> Bool { @paid.any(earlier => earlier.repeats(line)) }

fn Past.first_forgotten(self, line: Line) -> Gone? {
  @gone.first_where(each => each.line.repeats(line))
}

fn Past.forgot(self, line: Line) -> Bool { @first_forgotten(line) is not none }

fn Past.forgot_paid(self, line: Line) -> Bool {
  @gone.any(each => each.line.repeats(line) and each.was_paid)
}

// The line was forgotten unpaid, and its visit lasted beyond it.
fn Past.went_on(self, line: Line) -> Bool {
  @first_forgotten(line) is some(gone) and not @forgot_paid(line) and gone.end != line.minute
}

fn Line.ties(self, other: Line) -> Bool { @truck == other.truck and @minute == other.minute }

fn Past.is_ahead(self, line: Line, own_log: [Line]) -> Bool {
  earlier = @joined.filter(each => each.log < @log_count).map(each => each.line)
  follows_kept = earlier.any(other => other.ties(line) and not @forgot(other))
  is_outlasted = (earlier + own_log).any(other => other.ties(line) and @went_on(other))
  meets_new_trip =
    own_log.any(other => other.ties(line) and other.event is :gross(_, _) and not @forgot(other))
  ended_later = @went_on(line) and @first_forgotten(line)?.end is not none
  @forgot(line)
    and (follows_kept
      or (is_outlasted and not @went_on(line))
      or (meets_new_trip and not ended_later))
}

// An unpaid line of the visit was forgotten, and its own visit was over before the next line.
fn Past.was_over(self, visit: [Logged], next: Logged) -> Bool {
  ends = visit
    .filter(each => not @forgot_paid(each.line))
    .filter_map(each => (try @first_forgotten(each.line)).end.map(end => (end, each.log)))
  (end, log) = ends.min_by(((minute, _)) => minute) else return false
  if next.line.minute != end { return next.line.minute > end }
  first = visit[0].line
  took_no_time = first.event is :gross(_, _)
    and not @forgot_paid(first)
    and @first_forgotten(first)?.end == first.minute
  @went_on(next.line) or (not @forgot(next.line) and (next.log < log or took_no_time))
}

// Takes forgotten lines off the front of a visit that the chain had, unless they make it a load.
fn Past.parts_of(self, visit: List<Logged>) -> List<List<Logged>> {
  last = visit.find_last_where(each => @forgot(each.line)) else return [visit]
  (front, back) = (copy visit[..=last], copy visit[last + 1..])
  if front[0].line.event is :gross(_, _) and not front.any(each => @forgot_paid(each.line)) {
    return [visit]
  }

  if back.any(each => each.log < visit[last].log) { [front, back] } else { [visit] }
}

fn Logged.turn(self) -> (Int, Bool, Int, Int) { (@line.minute, not @is_ahead, @log, @number) }

// A run that follows the past's. Its log may have any lines, so its visits can't be told from
// trips.
pub fn Past.run(edit self, own_log: [Line], desk: Desk) -> Books {
  @log_count += 1
  for place, line in own_log {
    if not @joined.any(earlier => earlier.line.repeats(line)) {
      is_ahead = @is_ahead(line, own_log)
      @joined.push(Logged { line, log: @log_count, number: place + 1, is_ahead })
    }
  }

  var visits = List<List<Logged>>()
  for next in @joined.sorted_by(each => each.turn()) {
    if visits.find_last_where(visit => visit[0].line.truck == next.line.truck) is some(at)
        and not visits[at].any(each => each.line.event is :tare(_))
        and next.line.event is not :gross(_, _)
        and not @was_over(visits[at], next) {
      visits[at].push(next)
    } else {
      visits.push([next])
    }
  }

  visits = visits.flat_map(visit => @parts_of(visit)).sorted_by(visit => visit[0].turn())
  taken_up = visits.filter(visit => visit.any(each => own_log.any(line => line.repeats(each.line))))
  var books = @settle(taken_up, desk)
  if desk.forget_before is some(cutoff) { books.summary.add("\n{@forget(visits, cutoff)}") }
  books
}

// Returns the summary's second line.
fn Past.forget(edit self, visits: [List<Logged>], cutoff: Cutoff) -> Text {
  var count = 0, not_settled = 0
  for at, visit in visits {
    lines = visit.map(each => each.line)
    if lines.any(line => line.minute >= cutoff.minute()) { continue }
    next = visits[at + 1..].first_where(later => later[0].line.truck == lines[0].truck)
    if next is none
        and lines.any(line => line.event is :gross(_, _))
        and not lines.any(line => line.event is :tare(_)) {
      continue
    }

    count += 1
    if lines.any(line => not @has_paid(line)) { not_settled += 1 }
    @joined.retain(each => not visit.has(each))
    end = lines.first_where(line => line.event is :tare(_))?.minute
      else next.map(later => later[0].line.minute)
    for line in lines { @gone.push(Gone { line, was_paid: @has_paid(line), end }) }
  }

  "forgot {count} visit{if count == 1 { "" } else { "s" }}, {not_settled} not settled"
}

fn Past.settle(edit self, visits: [List<Logged>], desk: Desk) -> Books {
  (tables, deals) = (declared(desk.tables), listed(desk.deals))
  var books = Books {}, settled = List<(Load, Int)>(), settled_before = 0, changed = List<Text>()
  for index, deal in deals {
    left = @room.get(index) else Int(deal.kg)
    if deal.kg > left {
      changed.push("C{index} starts with {left} kg open, not {deal.kg}")
    }

    if deal.kg < left {
      changed.push("C{index} is lowered to {deal.kg} kg open, from {left}")
    }

    @room[index] = min(left, Int(deal.kg))
    @sellers[index] = deal.seller
  }

  for number, visit in visits {
    lines = visit.map(each => each.line)
    first = lines[0]
    seller: Text = if first.event is :gross(code, _) { "S{code}" } else { "" }
    labels = visit.map(each => {
      mark: Text = if each.log < @log_count { "log{each.log}:" } else { "" }
      "{mark}{each.number}"
    })

    who = "{number + 1},{first.stamp},T{first.truck},{seller},{labels.join(" ")}"

    shared_count = lines.count(line => @has_paid(line))
    if shared_count == lines.size {
      settled_before += 1
      continue
    }

    if shared_count > 0 {
      books.incomplete.push("{who},shares a line with a settled visit")
      continue
    }

    load = load_in(lines, tables, desk.max_stay) catch refusal {
      books.incomplete.push("{who},{refusal.reason}")
      continue
    }

    @paid.extend(lines)
    net = load.gross - load.tare
    var accepted = net, deductions = ""
    for table in tables {
      level = load.levels[table.factor]
      rate = table.rate_at(level)
      exact = accepted * rate
      kg = exact / 10_000 + if exact % 10_000 >= 5000 { 1 } else { 0 }
      deductions.add("{percent(table.factor.lowest + level)},{percent(rate)},{kg},")
      accepted -= kg
    }

    settled.push((load, accepted))
    shares = deliver(load.seller, accepted, deals, edit @room)
    allocated = shares.values().sum()
    books.settlements.push(
      "{who},{load.gross},{load.tare},{net},"
        + "{deductions}{accepted},{allocated},{accepted - allocated}"
    )
    for index, kg in shares { books.allocations.push("{who},C{index},{kg}") }
  }

  for seller in 0..=2 {
    for day in 0..=2 {
      for index, deal in deals {
        if deal.seller == seller and deal.day == day and @room[index] > 0 {
          books.open.push(contract_row(index, deal, @room[index]))
        }
      }
    }
  }

  books.summary = "{visits.size} visit{if visits.size == 1 { "" } else { "s" }}: "
    + "{settled.size} settled, {books.incomplete.size} incomplete"
  if @log_count > 1 { books.summary.add(", {settled_before} already settled") }
  books.warnings =
    (@warnings_of(settled, tables, deals) + changed.sorted()).map(text => "settle: warning: {text}")
  books
}

// Each settled load comes with its accepted weight.
fn Past.warnings_of(
  self,
  settled: [(Load, Int)],
  tables: [Table],
  deals: Map<Int, Deal>,
) -> List<Text> {
  var warnings = List<Text>()
  for seller in 0..=2 {
    weights = settled.filter(((load, _)) => load.seller == seller).map(((_, kg)) => kg)
    known = @sellers.keys().filter(index => @sellers[index] == seller)
    has_filled_all = known.size > 0 and known.all(index => @room[index] == 0)
    if weights.size > 0
        and not deals.any((_, deal) => deal.seller == seller)
        and not has_filled_all {
      warnings.push("S{seller} has no contract, so {weights.sum()} kg is surplus")
    }
  }

  for name in ["damage", "impurities", "moisture", "protein"] {
    was_read = settled.any(((load, _)) => {
      name == "protein" or load.levels.any((factor, _) => factor.name == name)
    })

    if was_read and not tables.any(table => table.factor.name == name) {
      warnings.push("{name} has no table, so nothing was deducted for it")
    }
  }

  warnings
}

// Gives each kilogram in turn to the seller's oldest deal that has room for it.
fn deliver(seller: Int, kg: Int, deals: Map<Int, Deal>, edit room: Map<Int, Int>) -> Map<Int, Int> {
  var shares = Map<Int, Int>()
  for _ in 0..kg {
    var oldest: Int? = none
    for index, deal in deals {
      if deal.seller != seller or room[index] == 0 { continue }
      if oldest is some(best) and deals[best].day <= deal.day { continue }
      oldest = index
    }

    chosen = oldest else break
    room[chosen] -= 1
    shares.increment(chosen)
  }

  shares
}
