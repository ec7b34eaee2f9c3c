// What makes an order harmless. Only claims use these, so they share no code with the planner.

import ./line { Line }
import ./orders as instructions { Arrival, Orders, PackerOrder, PressOrder }
import ./packer { Packer }
import ./pasta { Lot, Time }
import ./silo { Silo }

// Pasta goes only to a silo that's given over to its product, and plain pasta only to a clean one.
pub spec fn is_safe_arrival(arrival: Arrival, silos: [Silo]) -> Bool {
  :silo(at) = arrival.destination else return true
  silo = silos.get(at) else return false
  pasta = silo.pasta else return false
  pasta.product == arrival.product and pasta.has_egg == silo.has_egg
}

// How many of the lots in the dryers an arrival describes.
pub spec fn lots_like(arrival: Arrival, silos: [Silo], unrouted: [Lot]) -> Int {
  match arrival.destination {
    :silo(at) => if at < silos.size {
      silos[at].incoming.count(lot => describes(arrival, lot))
    } else {
      0
    }
    :no_room => unrouted.count(lot => describes(arrival, lot) and not lot.is_tainted)
    :tainted => unrouted.count(lot => describes(arrival, lot) and lot.is_tainted)
  }
}

pub spec fn describes(arrival: Arrival, lot: Lot) -> Bool {
  arrival.line == lot.line
    and arrival.product == lot.pasta.product
    and arrival.grams == lot.dry
    and arrival.due == lot.due
}

// No pasta is sent to a silo that's out of use, or that couldn't hold all that's booked into it.
pub spec fn has_room_for_bookings(silo: Silo) -> Bool {
  if silo.incoming.size == 0 { return true }
  is_in_service = silo.is_working and not silo.awaits_cleaning
  is_in_service and silo.level + silo.incoming.sum(lot => lot.dry) <= silo.capacity
}

// A packer is told the product that its silo holds, and packs plain pasta only if it's clean. The
// silo has pasta in it, and isn't out of use.
pub spec fn is_safe_packing(order: PackerOrder, packer: Packer, silos: [Silo]) -> Bool {
  // **A broken machine gets no work,** and nor does a jammed one.
  if not packer.is_working or packer.speed == 0 { return order is :idle }

  :pack(pack) = order else return true
  silo = silos.get(pack.silo) else return false
  pasta = silo.pasta else return false
  is_ready = not silo.holds_nothing() and silo.is_working and not silo.awaits_cleaning
  is_ready and pasta.product == pack.product and pasta.has_egg == packer.has_egg
}

// **A silo has at most one packer.**
pub spec fn share_no_silo(orders: [PackerOrder]) -> Bool {
  every first in 0..orders.size {
    every second in 0..first {
      if orders[first] is :pack(one) and orders[second] is :pack(other) { one.silo != other.silo }
    }
  }
}

// A press runs only if it's working and has a job, and no faster than that asks. It runs a plain
// one only if its line is clean.
pub spec fn is_safe_pressing(order: PressOrder, line: Line) -> Bool {
  if order.rate == 0 { return true }
  job = line.job else return false
  line.is_working and 0 < order.rate <= job.rate and (job.pasta.has_egg or not line.has_egg)
}

// Whether it's good plain pasta that would come out after what its line pressed now.
pub spec fn is_overtaken_plain(lot: Lot, lines: [Line], now: Time) -> Bool {
  line = lines.get(lot.line) else return false
  not lot.pasta.has_egg and not lot.is_tainted and now + line.drying_time < lot.due
}

// No press is told to make egg pasta that would come out ahead of plain pasta among these lots.
pub spec fn keeps_egg_behind(orders: [PressOrder], lots: [Lot], lines: [Line], now: Time) -> Bool {
  every lot in lots {
    if is_overtaken_plain(lot, lines, now) and lines.get(lot.line)?.job?.pasta.has_egg == true {
      orders.get(lot.line)?.rate == 0
    }
  }
}

// No pasta in the dryers lacks a silo, and none in the silos is to be thrown out.
pub spec fn scraps_nothing(orders: Orders) -> Bool {
  orders.grams_at_risk == 0
    and every arrival in orders.arrivals { arrival.destination is :silo(_) or arrival.grams == 0 }
    and every order in orders.silos { order is not :empty_to_scrap }
}
