// What makes the pasta in a plant agree with its recipes, its lines and its clock. It's proved that
// every plant keeps to this, and a save that doesn't is refused.

import ./effects { is_pasta_of }
import ./line { Line }
import ./pasta { Lot, Pasta, Time }
import ./setup { Setup }
import ./silo { Silo }

// What the lots and the silos have to agree with.
pub data Site { setup: Setup, lines: List<Line>, now: Time }

// Whether it's of one of the recipes, with that recipe's egg and moisture.
pub spec fn is_known(pasta: Pasta, setup: Setup) -> Bool {
  is_pasta_of(pasta, pasta.product, setup)
}

// Whether it's still in the dryer of one of the lines, which is marked if the lot has egg.
pub spec fn is_drying(lot: Lot, site: Site) -> Bool {
  line = site.lines.get(lot.line) else return false
  is_known(lot.pasta, site.setup)
    and site.now < lot.due <= line.empty_at
    and (line.has_egg or not lot.pasta.has_egg)
}

pub spec fn are_drying(lots: [Lot], site: Site) -> Bool {
  every lot in lots { is_drying(lot, site) }
}

pub spec fn are_sound(silos: [Silo], site: Site) -> Bool {
  every silo in silos {
    are_drying(silo.incoming, site) and if silo.pasta is some(pasta) { is_known(pasta, site.setup) }
  }
}

pub spec fn is_sound(
  silos: [Silo],
  unrouted: [Lot],
  setup: Setup,
  lines: List<Line>,
  now: Time,
) -> Bool {
  site = Site { setup, lines, now }
  are_sound(silos, site) and are_drying(unrouted, site)
}
