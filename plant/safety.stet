// What makes an order harmless. Only claims use these, so they share no code with the planner.

import ./line { Line }
import ./orders { Arrival, PackerOrder, PressOrder }
import ./packer { Packer }
import ./silo { Silo }

// Pasta goes only to a silo that's given over to its product, and plain pasta only to a clean one.
pub spec fn is_safe_arrival(arrival: Arrival, silos: [Silo]) -> Bool {
  :silo(at) = arrival.destination else return true
  silo = silos.get(at) else return false
  pasta = silo.pasta else return false
  pasta.product == arrival.product and pasta.has_egg == silo.has_egg
}

// A packer is told the product that its silo holds, and packs plain pasta only if it's clean.
pub spec fn is_safe_packing(order: PackerOrder, packer: Packer, silos: [Silo]) -> Bool {
  :pack(pack) = order else return true
  silo = silos.get(pack.silo) else return false
  pasta = silo.pasta else return false
  pasta.product == pack.product and pasta.has_egg == packer.has_egg and not silo.awaits_cleaning
}

// A press runs only on a job, and on a plain one only if its line is clean.
pub spec fn is_safe_pressing(order: PressOrder, line: Line) -> Bool {
  order.rate == 0 or (line.job is some(job) and (job.pasta.has_egg or not line.has_egg))
}
