// Which account each gram belongs in. Only claims use these, so they share no code with the books.

import ./books { Books, dry_by, due_of, moisture_by, weight_of }
import ./pasta { Lot, Time }
import ./silo { Silo }

// Each account is the sum of the silos' own, and of what has no silo.
pub spec fn adds_up(books: Books, silos: [Silo], unrouted: [Lot], spilled: Books) -> Bool {
  books.drying == weight_of(unrouted) + silos.sum(silo => weight_of(silo.incoming))
    and books.moisture_lost == spilled.moisture_lost + silos.sum(silo => silo.books.moisture_lost)
    and books.stored == silos.sum(silo => silo.books.stored)
    and books.packed == silos.sum(silo => silo.books.packed)
    and books.scrapped == spilled.scrapped + silos.sum(silo => silo.books.scrapped)
}

// The lots that came due have lost their moisture and are stored, and nothing else has moved.
pub spec fn has_stored_arrivals(silo: Silo, was: Silo, now: Time) -> Bool {
  landed = due_of(was.incoming, dry_by(now))
  silo.level == was.level + landed
    and silo.books.stored == was.books.stored + landed
    and silo.books.moisture_lost == was.books.moisture_lost + due_of(was.incoming, moisture_by(now))
    and silo.books.packed == was.books.packed
    and silo.books.scrapped == was.books.scrapped
    and silo.owed == if silo.is_working { was.owed } else { 0 }
}

// What it will hold by any later time is the same as before the lots that came due had landed.
pub spec fn has_kept_later_lots(silo: Silo, was: Silo, now: Time) -> Bool {
  every time: Time {
    time < now
      or silo.level + due_of(silo.incoming, dry_by(time))
        == was.level + due_of(was.incoming, dry_by(time))
  }
}

// Whether a reading is to be put down to the sensor's error, or to lots that are due by `soon`.
pub spec fn is_noise(
  reading: Int,
  silo: Silo,
  had_packer: Bool,
  now: Time,
  soon: Time,
  error: Int,
) -> Bool {
  expected = silo.level + due_of(silo.incoming, dry_by(now))
  with_early = silo.level + due_of(silo.incoming, dry_by(soon))
  least = if had_packer { expected } else { expected - 2 * error }
  reading > 0
    and silo.is_working
    and (with_early > 0 or silo.last_reading > 0)
    and least <= reading <= with_early + 2 * error
}

// The lots that came due have landed, and then the books have followed a reading.
pub spec fn has_booked_reading(
  silo: Silo,
  was: Silo,
  now: Time,
  reading: Int,
  had_packer: Bool,
) -> Bool {
  moisture = due_of(was.incoming, moisture_by(now))
  if silo.level != reading or silo.books.moisture_lost != was.books.moisture_lost + moisture {
    return false
  }

  fall = was.books.stored + due_of(was.incoming, dry_by(now)) - reading
  packed = silo.books.packed - was.books.packed
  scrapped = silo.books.scrapped - was.books.scrapped
  if silo.books.stored + packed + scrapped != reading + fall { return false }

  // Pasta that's to be thrown out moves only between the stock and the scrap.
  if silo.has_held_scrap {
    return packed == 0 and silo.owed == 0 and fall <= scrapped <= max(fall, 0)
  }

  // A rise takes back no more than itself, and no packed pasta while there's scrap that isn't
  // final.
  if fall < 0 {
    return fall <= packed + scrapped
      and packed <= 0
      and scrapped <= 0
      and (packed == 0 or silo.books.scrapped == silo.final_scrap())
      and silo.owed == if was.is_working { was.owed - packed } else { 0 }
  }

  if not was.is_working { return packed == 0 and scrapped == fall }

  // A fall first gives back what rises took from the packed weight.
  rest = max(fall - was.owed, 0)
  silo.owed == max(was.owed - fall, 0) and scrapped == if had_packer { 0 } else { rest }
}

// The lots that came due with no silo have lost their moisture and are scrap.
pub spec fn has_spilled(spilled: Books, was: Books, unrouted: [Lot], now: Time) -> Bool {
  spilled.scrapped == was.scrapped + due_of(unrouted, dry_by(now))
    and spilled.moisture_lost == was.moisture_lost + due_of(unrouted, moisture_by(now))
}
