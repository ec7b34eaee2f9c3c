// What happens to the lots that come out of the dryers.

import ./accounts { has_kept_later_lots, has_spilled, has_stored_arrivals }
import ./books { Books, Measure, dry_of, due_of, moisture_of, weight_of }
import ./pasta { Lot, Pasta, Time, max_total }
import ./routing { due_in, load_of, weight_in }
import ./silo { Silo }

// Each silo takes in those of its lots that are due.
pub fn land_all(edit silos: [Silo], now: Time) {
  proved require weight_in(silos) <= max_total
  claim weight_in(silos) == weight_in(old silos)
  claim every at, was in old silos {
    silos[at].has_only_landed(was) and has_stored_arrivals(silos[at], was, now)
  }

  claim every at, was in old silos {
    every lot in silos[at].incoming { lot.due > now and was.incoming.has(lot) }
  }

  claim every at, was in old silos { has_kept_later_lots(silos[at], was, now) }
  claim every measure: Measure {
    due_in(silos, measure) == due_in(old silos, measure) - due_in(old silos, measure.until(now))
  }

  for edit silo in silos { silo.land(now) }
}

// Scraps the lots that are due and have no silo.
pub fn spill(edit unrouted: List<Lot>, edit spilled: Books, now: Time) {
  proved require weight_of(unrouted) + spilled.total() <= max_total
  claim weight_of(unrouted) + spilled.total() == weight_of(old unrouted) + (old spilled).total()
  claim unrouted == (old unrouted).filter(lot => lot.due > now)
  claim every pasta: Pasta { load_of(unrouted, pasta) <= load_of(old unrouted, pasta) }
  claim has_spilled(spilled, old spilled, old unrouted, now)
  claim every measure: Measure {
    due_of(unrouted, measure)
      == due_of(old unrouted, measure) - due_of(old unrouted, measure.until(now))
  }

  due = unrouted.filter(lot => lot.due <= now)
  unrouted.retain(lot => lot.due > now)
  prove due.sum(lot => lot.dry) + due.sum(lot => lot.moisture)
    == weight_of(due)
    <= max_total - spilled.total()
  spilled.scrapped += dry_of(due)
  spilled.moisture_lost += moisture_of(due)
}
