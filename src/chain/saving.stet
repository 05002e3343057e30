// Writes a chain as the bytes of chain.bin, and reads it back.
part of chain

import bytes { Bytes }
import crc

// A chain as it's saved. A reader would test Chain's own claims on each pair of entries, which
// would take hours for a season.
data Saved {
  log_count: Int,
  entries: List<Entry>,
  settled: Set<Place>,
  settled_traces: Set<Fingerprint> = Set(),
  unsettled_traces: traces.ByTimeLeft = Map(),
  ledger: Ledger,
}

// The traces keep the names that earlier releases saved them under.
Saved is Bytes {
  is_saved = true
  settled_traces as "forgotten"
  unsettled_traces as "forgotten_unsettled"
}

// The bytes end with a checksum, since a damaged weight or name could still be a valid one.
pub fn Chain.into_bytes(take self) -> List<u8> {
  Chain { log_count, entries, settled, traces: own_traces, ledger } = take self
  (settled_traces, unsettled_traces) = own_traces.into_saved()
  var contents =
    bytes.encode(Saved { log_count, entries, settled, settled_traces, unsettled_traces, ledger })

  contents.put_be32(crc.crc32(0, contents))
  contents
}

// Returns none if the bytes are damaged or cut short.
pub fn Chain.from_bytes(contents: [u8]) -> Chain? {
  checksum = try contents.be32(contents.size - 4)
  body = contents[..contents.size - 4]
  if crc.crc32(0, body) != checksum { return none }

  Saved { log_count, entries, settled, settled_traces, unsettled_traces, ledger } =
    try bytes.try_decode<Saved>(body)
  if not are_joined(entries, log_count) or settled.any(((log, _)) => log > log_count) {
    return none
  }

  Chain {
    log_count,
    entries,
    settled,
    traces: Traces.from_saved(settled_traces, unsettled_traces),
    ledger,
  }
}

fn are_joined(entries: [Entry], log_count: Int) -> Bool {
  claim if result { is_in_log_order(entries) and has_no_reprints(entries) }
  claim if result {
    every entry in entries { entry.log <= log_count }
  }

  var seen = Set<Event>()
  for at, entry in entries {
    if entry.log > log_count or not seen.add(entry.event()) { return false }
    if at > 0 and entry.place() <= entries[at - 1].place() { return false }
  }

  true
}
