// The five accounts that pressed pasta can be in.

import ./pasta { Lot, Total }

// Where the pressed pasta is now, in grams. Pasta that's drying counts at its pressed weight.
pub data Books {
  drying: Total = 0,
  moisture_lost: Total = 0,
  stored: Total = 0,
  packed: Total = 0,
  scrapped: Total = 0,
}

pub spec fn Books.total(self) -> Int { @drying + @moisture_lost + @stored + @packed + @scrapped }

pub fn Books.plus(self, other: Books) -> Books {
  claim result.total() == @total() + other.total()

  Books {
    drying: @drying + other.drying,
    moisture_lost: @moisture_lost + other.moisture_lost,
    stored: @stored + other.stored,
    packed: @packed + other.packed,
    scrapped: @scrapped + other.scrapped,
  }
}

pub spec fn weight_of(lots: [Lot]) -> Int { lots.sum(lot => lot.dry + lot.moisture) }
