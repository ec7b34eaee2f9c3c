// Packers and situations for the tests of this folder. The packers do 600 grams an hour, which is
// 10 in a period.

import ./packer { Packer }
import ./packing { Packing }
import ./pasta { Pasta, Time }
import ./samples { empty_silos, penne }
import ./silo { Silo }
import ./situation { Situation }

// If room is short, it's penne's.
pub fn at(
  now: Time,
  is_short: Bool = false,
  at_risk: [(Pasta, Time)] = [],
  clearing: Size? = none,
) -> Situation {
  Situation {
    now,
    period: 60,
    shortest_run: 1000,
    short_of_room: if is_short { Set.of([penne]) } else { Set() },
    clearing,
    at_risk: Map.of_pairs(at_risk),
  }
}

// Packers that began on the first silos at time 0, one on each.
pub fn busy_packers(count: Size, silos: [Silo]) -> Packing {
  var packing = Packing.new(List.filled(count, Packer.new(600)), silos.size)
  packing.assign(silos[..count] + empty_silos(silos.size - count), at(0))
  packing
}

// The silo that each packer has been given.
pub fn silos_of(packing: Packing) -> List<Size?> { packing.packers.map(packer => packer.silo) }
