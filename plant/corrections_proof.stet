// The proof that false readings unpack nothing, over any series of them in a real Silo. It isn't in
// the C library.

import ./pasta { Grams, Time, max_total }
import ./silo { Silo }

pub data Reading { now: Time, level: Grams, was_packing: Bool, soon: Time }

// The silo after some readings, and the lots that come due between them.
pub fn after_readings(before: Silo, readings: [Reading], error: Grams) -> Silo {
  proved require before.is_working and before.weight() <= max_total

  // **A false reading unpacks nothing.** Once the level is back where it was, or where the lots
  // that have come due would have brought it, no less is packed.
  claim if result.level + result.booked <= before.level + before.booked {
    result.books.packed >= before.books.packed
  }

  var silo = before
  for reading in readings {
    invariant silo.books.packed + silo.owed >= before.books.packed
    invariant silo.final_scrap() == before.final_scrap()
      and (silo.has_held_scrap or silo.final_packed() == before.final_packed())
    invariant if silo.awaits_cleaning { silo.books.packed >= before.books.packed }
    invariant dry_weight(silo) == dry_weight(before)

    silo.land(reading.now)
    silo.read_level(reading.level, reading.was_packing, reading.soon, error)
  }

  silo
}

spec fn dry_weight(silo: Silo) -> Int {
  silo.booked + silo.books.stored + silo.books.packed + silo.books.scrapped
}
