// A slow and obvious model of the command, which uses none of the program's code. It finds visits
// in two ways. `books_of` is for one run, and knows from the drawn trips which lines belong
// together. `Past.run` is for a chain, whose logs may lose, change or repeat any line, so it goes
// by the rules in README.md and NOTES.md.
import ./draws {
  Cutoff, Deal, Desk, Factor, Limit, Line, Table, Trip, contract_row, declared, listed, log_of,
  percent, top_level,
}

const default_stay = 4 * 60

// Each visit's places in the log, in order of arrival. A visit is what's left of one trip, except
// that nothing separates a trip that lost its tare from the truck's next if that lost its gross.
fn visits_in(log: [Line], trip_count: Int) -> List<List<Int>> {
  var visits = List<List<Int>>()
  for trip in 0..trip_count {
    var places = List<Int>()
    for place, line in log {
      if line.trip == trip and not line.is_reprint { places.push(place) }
    }

    places.sort_by(place => log[place].minute)
    first = places.first() else continue
    previous = visits.find_last_where(visit => log[visit[0]].truck == log[first].truck)
    if previous is some(at)
        and not visits[at].any(place => log[place].event is :tare(_))
        and not places.any(place => log[place].event is :gross(_, _)) {
      visits[at].append(places)
    } else {
      visits.push(places)
    }
  }

  visits.sorted_by(visit => (log[visit[0]].minute, visit[0]))
}

data Load { seller: Int, gross: Int, tare: Int, levels: Map<Factor, Int> }
data Refusal { reason: Text }

// Fails with the first reason that applies, in README.md's order.
fn load_in(visit: [Line], tables: [Table], max_stay: Limit?) -> Load {
  var missing = List<Text>()
  for prefix in ["GROSS", "TEST", "TARE"] {
    if not visit.any(line => line.text.starts_with(prefix)) { missing.push("no {prefix}") }
  }

  if not missing.is_empty() { fail Refusal { reason: missing.join(" and ") } }
  [:gross(seller, gross), :test(levels), :tare(tare)] = visit.map(line => line.event)
    else fail Refusal { reason: "more than one TEST" }

  if visit[2].minute > visit[0].minute + (max_stay?.minutes() else default_stay) {
    fail Refusal { reason: "too long between GROSS and TARE" }
  }

  if not (1000 <= tare < gross) {
    fail Refusal { reason: "tare of {tare} kg is impossible with gross of {gross} kg" }
  }

  if gross > 120_000 { fail Refusal { reason: "gross of {gross} kg is impossible" } }

  for table in tables {
    name = table.factor.name
    level = levels.get(table.factor) else fail Refusal { reason: "no {name} reading" }
    if level > top_level {
      reading = percent(table.factor.lowest + level)
      fail Refusal { reason: "{name} of {reading}% is beyond its table" }
    }
  }

  Load { seller, gross, tare, levels }
}

// The expected summary, rows of the four results, and lines on standard error.
pub data Books {
  summary: Text = "",
  settlements: List<Text> = [],
  allocations: List<Text> = [],
  incomplete: List<Text> = [],
  open: List<Text> = [],
  warnings: List<Text> = [],
}

// A line, with its log's number and its own.
data Logged { line: Line, log: Int, number: Int, is_ahead: Bool = false }

// A line that was forgotten, and the minute at which its visit was over, if it was.
data Gone { line: Line, was_paid: Bool, end: Int? }

// All that has happened in a chain. `joined` leaves out the lines that it forgot, but
// `paid` has every line that it ever settled, and `room` and `sellers` each deal that it ever had.
pub data Past {
  log_count: Int = 0,
  joined: List<Logged> = [],
  paid: List<Line> = [],
  gone: List<Gone> = [],
  room: Map<Int, Int> = Map(),
  sellers: Map<Int, Int> = Map(),
}

pub fn books_of(trips: [Trip], desk: Desk) -> Books {
  log = log_of(trips)
  visits = visits_in(log, trips.size)
    .map(places => places.map(place => Logged { line: log[place], log: 1, number: place + 1 }))
  var past = Past { log_count: 1 }
  past.settle(visits, desk)
}

fn Past.has_paid(self, line: Line) -> Bool { @paid.any(earlier => earlier.repeats(line)) }

fn Past.first_forgotten(self, line: Line) -> Gone? {
  @gone.first_where(each => each.line.repeats(line))
}

fn Past.forgot(self, line: Line) -> Bool { @first_forgotten(line) is not none }

fn Past.forgot_paid(self, line: Line) -> Bool {
  @gone.any(each => each.line.repeats(line) and each.was_paid)
}

// The line was forgotten unpaid, and its visit lasted beyond it.
fn Past.went_on(self, line: Line) -> Bool {
  @first_forgotten(line) is some(gone) and not @forgot_paid(line) and gone.end != line.minute
}

fn Line.ties(self, other: Line) -> Bool { @truck == other.truck and @minute == other.minute }

fn Past.is_ahead(self, line: Line, own_log: [Line]) -> Bool {
  earlier = @joined.filter(each => each.log < @log_count).map(each => each.line)
  follows_kept = earlier.any(other => other.ties(line) and not @forgot(other))
  is_outlasted = (earlier + own_log).any(other => other.ties(line) and @went_on(other))
  meets_new_trip =
    own_log.any(other => other.ties(line) and other.event is :gross(_, _) and not @forgot(other))
  ended_later = @went_on(line) and @first_forgotten(line)?.end is not none
  @forgot(line)
    and (follows_kept
      or (is_outlasted and not @went_on(line))
      or (meets_new_trip and not ended_later))
}

// An unpaid line of the visit was forgotten, and its own visit was over before the next line.
fn Past.was_over(self, visit: [Logged], next: Logged) -> Bool {
  ends = visit
    .filter(each => not @forgot_paid(each.line))
    .filter_map(each => (try @first_forgotten(each.line)).end.map(end => (end, each.log)))
  (end, log) = ends.min_by(((minute, _)) => minute) else return false
  if next.line.minute != end { return next.line.minute > end }
  first = visit[0].line
  took_no_time = first.event is :gross(_, _)
    and not @forgot_paid(first)
    and @first_forgotten(first)?.end == first.minute
  @went_on(next.line) or (not @forgot(next.line) and (next.log < log or took_no_time))
}

// Takes forgotten lines off the front of a visit that the chain had, unless they make it a load.
fn Past.parts_of(self, visit: List<Logged>) -> List<List<Logged>> {
  last = visit.find_last_where(each => @forgot(each.line)) else return [visit]
  (front, back) = (copy visit[..=last], copy visit[last + 1..])
  if front[0].line.event is :gross(_, _) and not front.any(each => @forgot_paid(each.line)) {
    return [visit]
  }

  if back.any(each => each.log < visit[last].log) { [front, back] } else { [visit] }
}

fn Logged.turn(self) -> (Int, Bool, Int, Int) { (@line.minute, not @is_ahead, @log, @number) }

// A run that follows the past's. Its log may have any lines, so its visits can't be told from
// trips.
pub fn Past.run(edit self, own_log: [Line], desk: Desk) -> Books {
  @log_count += 1
  for place, line in own_log {
    if not @joined.any(earlier => earlier.line.repeats(line)) {
      is_ahead = @is_ahead(line, own_log)
      @joined.push(Logged { line, log: @log_count, number: place + 1, is_ahead })
    }
  }

  var visits = List<List<Logged>>()
  for next in @joined.sorted_by(each => each.turn()) {
    if visits.find_last_where(visit => visit[0].line.truck == next.line.truck) is some(at)
        and not visits[at].any(each => each.line.event is :tare(_))
        and next.line.event is not :gross(_, _)
        and not @was_over(visits[at], next) {
      visits[at].push(next)
    } else {
      visits.push([next])
    }
  }

  visits = visits.flat_map(visit => @parts_of(visit)).sorted_by(visit => visit[0].turn())
  taken_up = visits.filter(visit => visit.any(each => own_log.any(line => line.repeats(each.line))))
  var books = @settle(taken_up, desk)
  if desk.forget_before is some(cutoff) { books.summary.add("\n{@forget(visits, cutoff)}") }
  books
}

// Returns the summary's second line.
fn Past.forget(edit self, visits: [List<Logged>], cutoff: Cutoff) -> Text {
  var count = 0, not_settled = 0
  for at, visit in visits {
    lines = visit.map(each => each.line)
    if lines.any(line => line.minute >= cutoff.minute()) { continue }
    next = visits[at + 1..].first_where(later => later[0].line.truck == lines[0].truck)
    if next is none
        and lines.any(line => line.event is :gross(_, _))
        and not lines.any(line => line.event is :tare(_)) {
      continue
    }

    count += 1
    if lines.any(line => not @has_paid(line)) { not_settled += 1 }
    @joined.retain(each => not visit.has(each))
    end = lines.first_where(line => line.event is :tare(_))?.minute
      else next.map(later => later[0].line.minute)
    for line in lines { @gone.push(Gone { line, was_paid: @has_paid(line), end }) }
  }

  "forgot {count} visit{if count == 1 { "" } else { "s" }}, {not_settled} not settled"
}

fn Past.settle(edit self, visits: [List<Logged>], desk: Desk) -> Books {
  (tables, deals) = (declared(desk.tables), listed(desk.deals))
  var books = Books {}, settled = List<(Load, Int)>(), settled_before = 0, changed = List<Text>()
  for index, deal in deals {
    left = @room.get(index) else Int(deal.kg)
    if deal.kg > left {
      changed.push("C{index} starts with {left} kg open, not {deal.kg}")
    }

    if deal.kg < left {
      changed.push("C{index} is lowered to {deal.kg} kg open, from {left}")
    }

    @room[index] = min(left, Int(deal.kg))
    @sellers[index] = deal.seller
  }

  for number, visit in visits {
    lines = visit.map(each => each.line)
    first = lines[0]
    seller: Text = if first.event is :gross(code, _) { "S{code}" } else { "" }
    labels = visit.map(each => {
      mark: Text = if each.log < @log_count { "log{each.log}:" } else { "" }
      "{mark}{each.number}"
    })

    who = "{number + 1},{first.stamp},T{first.truck},{seller},{labels.join(" ")}"

    shared_count = lines.count(line => @has_paid(line))
    if shared_count == lines.size {
      settled_before += 1
      continue
    }

    if shared_count > 0 {
      books.incomplete.push("{who},shares a line with a settled visit")
      continue
    }

    load = load_in(lines, tables, desk.max_stay) catch refusal {
      books.incomplete.push("{who},{refusal.reason}")
      continue
    }

    @paid.extend(lines)
    net = load.gross - load.tare
    var accepted = net, deductions = ""
    for table in tables {
      level = load.levels[table.factor]
      rate = table.rate_at(level)
      exact = accepted * rate
      kg = exact / 10_000 + if exact % 10_000 >= 5000 { 1 } else { 0 }
      deductions.add("{percent(table.factor.lowest + level)},{percent(rate)},{kg},")
      accepted -= kg
    }

    settled.push((load, accepted))
    shares = deliver(load.seller, accepted, deals, edit @room)
    allocated = shares.values().sum()
    books.settlements.push(
      "{who},{load.gross},{load.tare},{net},"
        + "{deductions}{accepted},{allocated},{accepted - allocated}"
    )
    for index, kg in shares { books.allocations.push("{who},C{index},{kg}") }
  }

  for seller in 0..=2 {
    for day in 0..=2 {
      for index, deal in deals {
        if deal.seller == seller and deal.day == day and @room[index] > 0 {
          books.open.push(contract_row(index, deal, @room[index]))
        }
      }
    }
  }

  books.summary = "{visits.size} visit{if visits.size == 1 { "" } else { "s" }}: "
    + "{settled.size} settled, {books.incomplete.size} incomplete"
  if @log_count > 1 { books.summary.add(", {settled_before} already settled") }
  books.warnings =
    (@warnings_of(settled, tables, deals) + changed.sorted()).map(text => "settle: warning: {text}")
  books
}

// Each settled load comes with its accepted weight.
fn Past.warnings_of(
  self,
  settled: [(Load, Int)],
  tables: [Table],
  deals: Map<Int, Deal>,
) -> List<Text> {
  var warnings = List<Text>()
  for seller in 0..=2 {
    weights = settled.filter(((load, _)) => load.seller == seller).map(((_, kg)) => kg)
    known = @sellers.keys().filter(index => @sellers[index] == seller)
    has_filled_all = known.size > 0 and known.all(index => @room[index] == 0)
    if weights.size > 0
        and not deals.any((_, deal) => deal.seller == seller)
        and not has_filled_all {
      warnings.push("S{seller} has no contract, so {weights.sum()} kg is surplus")
    }
  }

  for name in ["damage", "impurities", "moisture", "protein"] {
    was_read = settled.any(((load, _)) => {
      name == "protein" or load.levels.any((factor, _) => factor.name == name)
    })

    if was_read and not tables.any(table => table.factor.name == name) {
      warnings.push("{name} has no table, so nothing was deducted for it")
    }
  }

  warnings
}

// Gives each kilogram in turn to the seller's oldest deal that has room for it.
fn deliver(seller: Int, kg: Int, deals: Map<Int, Deal>, edit room: Map<Int, Int>) -> Map<Int, Int> {
  var shares = Map<Int, Int>()
  for _ in 0..kg {
    var oldest: Int? = none
    for index, deal in deals {
      if deal.seller != seller or room[index] == 0 { continue }
      if oldest is some(best) and deals[best].day <= deal.day { continue }
      oldest = index
    }

    chosen = oldest else break
    room[chosen] -= 1
    shares.increment(chosen)
  }

  shares
}
