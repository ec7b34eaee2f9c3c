// What false readings can do to a silo's books, over any series of calls to a real Silo. It isn't
// in the C library.

import ./pasta { Grams, Lot, Time, max_total }
import ./silo { Silo }

pub data Reading { now: Time, level: Grams, was_packing: Bool, soon: Time }

// The silo after some readings, and the lots that come due between them.
pub fn after_readings(before: Silo, readings: [Reading], error: Grams) -> Silo {
  proved require before.is_working and before.weight() <= max_total

  // **A false reading unpacks nothing.** Once the level is back where it was, or where the lots
  // that have come due would have brought it, no less is packed.
  claim if result.level + result.booked <= before.level + before.booked {
    result.books.packed >= before.books.packed
  }

  var silo = before
  for reading in readings {
    silo.land(reading.now)
    silo.read_level(reading.level, reading.was_packing, reading.soon, error)
  }

  silo
}
