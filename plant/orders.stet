// What the library tells the supervisor to do.

import ./packer { Packer }
import ./pasta { Lot, Product }
import ./safety { describes, is_safe_arrival, lots_like }
import ./silo { Silo }

pub type Destination =
  | silo(Size)
  // Scrap, since no silo has room. A later plan may still find one.
  | no_room
  // Scrap, since it's plain pasta that followed egg through a line that wasn't cleaned.
  | tainted

// Pasta that's in a dryer, and where to send it when it comes out. `grams` is its dry weight.
pub data Arrival { line: Size, product: Product, grams: Int, due: Int, destination: Destination }

pub type Pace =
  | full_speed
  | slowed
  // It's stopped, since the silos couldn't take what it would make.
  | no_room
  // It has no job, or it's broken.
  | idle
  // Its job has no egg, and egg pasta is still in its dryer. Or its job has egg, which would
  // overtake plain pasta there since the drying time was shortened.
  | emptying
  // Its job has no egg, and can start once the line is reported cleaned.
  | clean

// `rate` is the most that the press may make of its job, in pressed grams an hour.
pub data PressOrder { pace: Pace, rate: Int }

// Each plan's order replaces the last, so an order to clean can be withdrawn before it's done.
pub type SiloOrder =
  // It needs nothing. If this follows `clean` before a cleaning was reported, don't clean it.
  | carry_on
  // It has pasta in it that the library can't explain. Once it reads 0, it's ordered cleaned.
  | empty_to_scrap
  // It's out of use until it's reported cleaned. But if it was emptied of good egg pasta and then
  // reads above 0, the order is withdrawn and that pasta is packed. So report it broken while it's
  // being cleaned, if its sensor could then read above 0.
  | clean

pub fn silo_order(silo: Silo) -> SiloOrder {
  if not silo.awaits_cleaning { return :carry_on }
  if silo.is_empty() { :clean } else { :empty_to_scrap }
}

pub data Pack { silo: Size, product: Product }

pub type PackerOrder =
  | idle
  // It has had egg pasta, and plain pasta is next. Report when it has been cleaned.
  | clean
  // Change over first, if it's set up for another product.
  | pack(Pack)

pub fn packer_order(packer: Packer) -> PackerOrder {
  if packer.source() is some(silo) and packer.pasta is some(pasta) {
    return :pack(Pack { silo, product: pasta.product })
  }

  if packer.awaits_cleaning() { :clean } else { :idle }
}

pub data Orders {
  // Plan again by this time, or stop the presses.
  expires_at: Int,
  // What will come out of the dryers by then, earliest first.
  arrivals: List<Arrival>,
  // These three have an order for each machine, by its position in the setup.
  presses: List<PressOrder>,
  silos: List<SiloOrder>,
  packers: List<PackerOrder>,
  // The dry pasta in the dryers that has no room yet, however far off it is.
  grams_at_risk: Int,
}

// Lists the lots in the dryers whose line and time are wanted, earliest first.
pub fn arrivals(
  silos: [Silo],
  unrouted: [Lot],
  is_wanted: pure fn(Int, Int) -> Bool,
) -> List<Arrival> {
  claim every each in result { is_safe_arrival(each, silos) }
  claim every each: Arrival {
    result.count_of(each)
      == if is_wanted(each.line, each.due) { lots_like(each, silos, unrouted) } else { 0 }
  }

  claim if every lot in unrouted { lot.dry == 0 } {
    every each in result { each.destination is :silo(_) or each.grams == 0 }
  }

  var found = List<Arrival>()
  for at, silo in silos {
    invariant every each: Arrival {
      found.count_of(each)
        == if is_wanted(each.line, each.due) { lots_like(each, silos[..at], []) } else { 0 }
    }

    spec earlier = found
    for done, lot in silo.incoming {
      invariant every each: Arrival {
        is_listed = is_wanted(each.line, each.due) and each.destination == :silo(at)
        found.count_of(each)
          == earlier.count_of(each)
            + if is_listed { silo.incoming[..done].count(it => describes(each, it)) } else { 0 }
      }

      if is_wanted(lot.line, lot.due) { found.push(arrival(lot, :silo(at))) }
    }
  }

  for done, lot in unrouted {
    invariant every each: Arrival {
      found.count_of(each)
        == if is_wanted(each.line, each.due) { lots_like(each, silos, unrouted[..done]) } else { 0 }
    }

    if is_wanted(lot.line, lot.due) {
      found.push(arrival(lot, if lot.is_tainted { :tainted } else { :no_room }))
    }
  }

  found.sort_by_int(each => each.due)
  found
}

fn arrival(lot: Lot, destination: Destination) -> Arrival {
  Arrival { line: lot.line, product: lot.pasta.product, grams: lot.dry, due: lot.due, destination }
}
