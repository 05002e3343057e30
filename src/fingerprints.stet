// How a chain knows a line that it has forgotten, if a log gives it again.
import xxh
import ./scale_log { Event }

// A reprint always has its line's fingerprint. Any other line has it by one chance in 2^64.
pub type Fingerprint = u64

// Fingerprints are saved, so how they're worked out must never change.
pub fn fingerprint_of(event: Event) -> Fingerprint {
  (truck, time, step) = event
  who = with_number(xxh.xxh64(Str(truck)), time.micros())
  match step {
    :gross(seller, kg) => with_number(xxh.xxh64(Str(seller), with_number(who, 1)), kg)
    :test(readings) => {
      var hash = with_number(who, 2)
      for reading in readings.by_factor {
        hash = with_number(xxh.xxh64(Str(reading.factor), hash), reading.percent.units)
      }

      hash
    }
    :tare(kg) => with_number(with_number(who, 3), kg)
  }
}

fn with_number(hash: u64, number: Int) -> u64 { xxh.xxh64(u64.wrap(number).le_bytes(), hash) }
