// The five accounts that pressed pasta can be in.

import ./pasta { Lot, Pasta, Time, Total, max_total }

// Where the pressed pasta is now, in grams. Pasta that's drying counts at its pressed weight.
pub data Books {
  drying: Total = 0,
  moisture_lost: Total = 0,
  stored: Total = 0,
  packed: Total = 0,
  scrapped: Total = 0,
}

pub spec fn Books.total(self) -> Int { @drying + @moisture_lost + @stored + @packed + @scrapped }

pub fn Books.plus(self, other: Books) -> Books {
  proved require @total() + other.total() <= max_total
  claim result.total() == @total() + other.total()

  Books {
    drying: @drying + other.drying,
    moisture_lost: @moisture_lost + other.moisture_lost,
    stored: @stored + other.stored,
    packed: @packed + other.packed,
    scrapped: @scrapped + other.scrapped,
  }
}

pub spec fn weight_of(lots: [Lot]) -> Int { lots.sum(lot => lot.dry + lot.moisture) }

pub fn dry_of(lots: [Lot]) -> Total {
  proved require lots.sum(lot => lot.dry) <= max_total

  lots.sum(lot => lot.dry)
}

pub fn moisture_of(lots: [Lot]) -> Total {
  proved require lots.sum(lot => lot.moisture) <= max_total

  lots.sum(lot => lot.moisture)
}

// For claims, a way to weigh lots: by the dry pasta or the moisture in those that are due by a
// time.
// With an origin, it counts only the lots that have that origin.
pub data Measure { due_by: Time, is_dry: Bool, origin: Origin? = none }
pub data Origin { line: Size, pasta: Pasta, is_tainted: Bool }

pub spec fn dry_by(time: Time) -> Measure { Measure { due_by: time, is_dry: true } }
pub spec fn moisture_by(time: Time) -> Measure { Measure { due_by: time, is_dry: false } }

// The same, but only of the lots that have come out by `now`.
pub spec fn Measure.until(self, now: Time) -> Measure {
  Measure { ..self, due_by: min(@due_by, now) }
}

pub spec fn Measure.of_lot(self, lot: Lot) -> Int {
  if @origin is some(it)
      and (it.line != lot.line or it.pasta != lot.pasta or it.is_tainted != lot.is_tainted) {
    return 0
  }

  if lot.due > @due_by { 0 } else if @is_dry { lot.dry } else { lot.moisture }
}

pub spec fn due_of(lots: [Lot], measure: Measure) -> Int { lots.sum(lot => measure.of_lot(lot)) }
