// What a chain of runs knows, so that each can go on from the one before.
import bytes { Bytes }
import crc
import ./contracts { Book }
import ./deductions { Table }
import ./ledger { Ledger }
import ./scale_log { Entry, Event, Place, has_no_reprints, is_in_log_order }
import ./settlement { Ticket }
import ./visits { Visit }

pub type Chain {
  pub readonly log_count: Int,
  // Every weighing and test in the chain's logs, under the line where it first appeared. None is
  // ever dropped, since a log may repeat a line of any age.
  entries: List<Entry>,
  // The places of those that are in a settlement.
  settled: Set<Place>,
  pub readonly ledger: Ledger,
}
  claim is_in_log_order(@entries) and has_no_reprints(@entries)
  claim every entry in @entries { entry.log <= @log_count }

pub fn Chain.new() -> Chain {
  Chain { log_count: 0, entries: [], settled: Set(), ledger: Map() }
}

pub spec fn Chain.can_add(self, log: [Entry]) -> Bool {
  is_in_log_order(log)
    and has_no_reprints(log)
    and every entry in log { entry.log == @log_count + 1 }
}

// Makes the chain's next run, and returns a ticket for each visit that has a line in its log.
pub fn Chain.settle(
  edit self,
  take log: List<Entry>,
  tables: [Table],
  edit book: Book,
  max_stay: Duration,
) -> List<Ticket> {
  proved require @can_add(log)

  arrivals = @take_up(log)
  book.limit_to(@ledger)
  tickets = settlement.settle_all(arrivals, @settled, tables, edit book, max_stay)
  mark_settled(edit @settled, tickets)
  ledger.record(edit @ledger, book)
  tickets
}

fn mark_settled(edit settled: Set<Place>, tickets: [Ticket]) {
  for ticket in tickets {
    if ticket.outcome is not :settled(_) { continue }
    for entry in ticket.visit.entries { _ = settled.add(entry.place()) }
  }
}

// Adds the next log, and returns the visits that have a line in it, in order of arrival.
fn Chain.take_up(edit self, take log: List<Entry>) -> List<Visit> {
  proved require @can_add(log)

  reprinted = @join(log)
  var arrivals = visits.assemble(@entries)
  arrivals.retain(visit => {
    visit.entries.any(entry => entry.log == @log_count or reprinted.has(entry.place()))
  })

  arrivals
}

// Returns the places of the earlier logs' lines that this one reprints.
fn Chain.join(edit self, take log: List<Entry>) -> Set<Place> {
  proved require @can_add(log)

  first_places = Map.of(@entries, entry => (entry.event(), entry.place()))
  reprinted = Set.of(log.filter_map(entry => first_places.get(entry.event())))
  log.retain(entry => not first_places.has(entry.event()))
  @entries.append(log)
  @log_count += 1
  reprinted
}

// A chain as it's saved. A reader would test Chain's own claims on each pair of entries, which
// would take hours for a season.
data Saved { log_count: Int, entries: List<Entry>, settled: Set<Place>, ledger: Ledger }

Saved is Bytes { is_saved = true }

// The bytes end with a checksum, since a damaged weight or name could still be a valid one.
pub fn Chain.into_bytes(take self) -> List<u8> {
  Chain { log_count, entries, settled, ledger } = take self
  var contents = bytes.encode(Saved { log_count, entries, settled, ledger })
  contents.put_be32(crc.crc32(0, contents))
  contents
}

// Returns none if the bytes are damaged or cut short.
pub fn Chain.from_bytes(contents: [u8]) -> Chain? {
  checksum = try contents.be32(contents.size - 4)
  body = contents[..contents.size - 4]
  if crc.crc32(0, body) != checksum { return none }

  Saved { log_count, entries, settled, ledger } = try bytes.try_decode<Saved>(body)
  if not are_joined(entries, log_count) { return none }
  Chain { log_count, entries, settled, ledger }
}

fn are_joined(entries: [Entry], log_count: Int) -> Bool {
  claim if result { is_in_log_order(entries) and has_no_reprints(entries) }
  claim if result {
    every entry in entries { entry.log <= log_count }
  }

  var seen = Set<Event>()
  for at, entry in entries {
    if entry.log > log_count or not seen.add(entry.event()) { return false }
    if at > 0 and entry.place() <= entries[at - 1].place() { return false }
  }

  true
}
