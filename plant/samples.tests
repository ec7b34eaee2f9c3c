// Pasta and silos for the tests of this folder.

import ./pasta { Grams, Lot, Pasta, Product, Time }
import ./silo { Silo }

pub const penne = Pasta { product: Product { shape: 1, recipe: 0 }, has_egg: false, dry_yield: 800 }
pub const fusilli = Pasta { ..penne, product: Product { shape: 2, recipe: 0 } }
pub const farfalle = Pasta { ..penne, product: Product { shape: 3, recipe: 0 } }
pub const spelt_penne = Pasta { ..penne, product: Product { shape: 1, recipe: 2 } }
pub const egg_penne = Pasta { ..penne, product: Product { shape: 1, recipe: 1 }, has_egg: true }
pub const egg_fusilli = Pasta { ..egg_penne, product: Product { shape: 2, recipe: 1 } }

pub fn lot_of(pasta: Pasta, dry: Grams, due: Time = 100) -> Lot {
  Lot { line: 0, pasta, due, dry, moisture: dry / 4 }
}

pub fn empty_silos(count: Size) -> List<Silo> { List.filled(count, Silo.new(1000)) }

pub fn silo_holding(pasta: Pasta, grams: Grams) -> Silo {
  var silo = Silo.new(1000)
  silo.switch_to(pasta)
  silo.book(lot_of(pasta, grams))
  silo.land(100)
  silo
}

// A reading with no error, and no lot that may have landed early.
pub fn read_exactly(edit silo: Silo, level: Grams, was_packing: Bool) {
  silo.read_level(level, was_packing, soon: 0, error: 0)
}

pub fn pack_down(edit silo: Silo, to: Grams) { read_exactly(edit silo, to, was_packing: true) }

pub fn full_silos(contents: [Pasta]) -> List<Silo> {
  contents.map(pasta => silo_holding(pasta, 1000))
}

// A silo with more of its pasta due at time 1,500.
pub fn filling(pasta: Pasta, level: Int) -> Silo {
  var silo = silo_holding(pasta, 500)
  pack_down(edit silo, to: level)
  silo.book(lot_of(pasta, 100, due: 1500))
  silo
}
