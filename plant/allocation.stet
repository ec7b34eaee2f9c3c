// Shares the empty silos among the products that are drying with no room, and then those that the
// presses are to make. It has egg silos cleaned before they're needed.

import ./books { Measure, weight_of }
import ./pasta { Lot, Pasta, Total, max_total }
import ./routing { all_keep_promises, are_replanned, due_in, weight_in }
import ./setup { max_machines }
import ./silo { Silo }
import ./soundness { Site, are_drying, are_sound, is_known }

pub data Allocation {
  // The products that have less room than they want.
  short_of_room: Set<Pasta>,
  // A silo to empty next, for a product that has none.
  clearing: Size?,
}

// A product's claim on the empty silos: the dry grams that it has in the dryers with no room, and
// the further room that its presses lack.
data Need { pasta: Pasta, at_risk: Total, shortfall: Total, silo_count: Int }

fn Need.is_met(self) -> Bool { @at_risk == 0 and @shortfall == 0 }

// `wanted_room` has the dry grams of free room that each product's presses would like.
pub fn allocate(edit silos: [Silo], wanted_room: Map<Pasta, Int>, unrouted: [Lot]) -> Allocation {
  proved require silos.size <= max_machines and every _, room in wanted_room { room >= 0 }
  proved require weight_of(unrouted) <= max_total
  claim if result.clearing is some(at) { at < silos.size }
  claim are_replanned(silos, old silos)
  claim weight_in(silos) == weight_in(old silos)
  claim every measure: Measure { due_in(silos, measure) == due_in(old silos, measure) }
  claim if all_keep_promises(old silos) { all_keep_promises(silos) }
  claim every site: Site {
    if are_sound(old silos, site)
        and are_drying(unrouted, site)
        and every pasta, _ in wanted_room { is_known(pasta, site.setup) } {
      are_sound(silos, site)
    }
  }

  var spares = List<Size>()
  for at, silo in silos {
    if silo.is_working and silo.is_vacant() { spares.push(at) }
  }

  var needs = needs_of(silos, wanted_room, unrouted)

  // A press can wait, but a dryer can't. After that, the product with the fewest silos goes first,
  // so that a jammed one can't take them all.
  while needs.find_min_by(need => (need.is_met(), need.at_risk == 0, need.silo_count))
      is some(neediest) {
    invariant every need in needs { need.silo_count + spares.size <= 2 * silos.size }
    invariant every spare in spares { spare < silos.size and silos[spare].is_vacant() }
    invariant if all_keep_promises(old silos) { all_keep_promises(silos) }

    edit need = needs[neediest]
    if need.is_met() { break }

    best = spares.find_min_by(at => drawbacks(silos[at], need.pasta, wanted_room)) else break
    edit silo = silos[spares.remove(best)]
    if silo.can_switch_to(need.pasta) { silo.switch_to(need.pasta) } else { silo.order_cleaning() }

    // A silo that's being cleaned counts, or every plan would send another to be cleaned.
    saved = min(need.at_risk, silo.capacity)
    need.at_risk -= saved
    need.shortfall = max(need.shortfall - (silo.capacity - saved), 0)
    need.silo_count += 1
  }

  // While egg pasta is being made, its silos can be used again as they are.
  if not wanted_room.any((pasta, _) => pasta.has_egg) {
    for at in spares {
      if silos[at].has_egg { silos[at].order_cleaning() }
    }
  }

  is_starved = needs.any(need => need.silo_count == 0)
  Allocation {
    short_of_room: Set.of(needs.filter(need => not need.is_met()).map(need => need.pasta)),
    clearing: if is_starved { quickest_to_clear(silos, wanted_room) } else { none },
  }
}

fn needs_of(silos: [Silo], wanted_room: Map<Pasta, Int>, unrouted: [Lot]) -> List<Need> {
  proved require silos.size <= max_machines and every _, room in wanted_room { room >= 0 }
  proved require weight_of(unrouted) <= max_total
  claim every need in result {
    wanted_room.has(need.pasta) or unrouted.any(lot => lot.pasta == need.pasta)
  }

  claim every need in result { 0 <= need.silo_count <= silos.size }

  var at_risk = Map<Pasta, Total>()
  for at, lot in unrouted {
    invariant every _, grams in at_risk { grams <= weight_of(unrouted[..at]) }
    invariant every pasta, _ in at_risk { unrouted.any(lot => lot.pasta == pasta) }

    if not lot.is_tainted and lot.dry > 0 { at_risk.get_or_insert(lot.pasta, 0) += lot.dry }
  }

  products = wanted_room.keys() + at_risk.keys().filter(pasta => not wanted_room.has(pasta))
  products.map(pasta => {
    room = silos.sum(silo => if silo.is_vacant() { 0 } else { Int(silo.room_for(pasta)) })
    Need {
      pasta,
      at_risk: at_risk.get(pasta) else 0,
      shortfall: max((wanted_room.get(pasta) else 0) - room, 0),
      silo_count: silos_in_use(silos, pasta),
    }
  })
}

fn silos_in_use(silos: [Silo], pasta: Pasta) -> Int {
  silos.count(silo => silo.pasta == pasta and silo.is_usable() and not silo.is_vacant())
}

// What counts against giving an empty silo to this pasta, worst first.
fn drawbacks(silo: Silo, pasta: Pasta, wanted_room: Map<Pasta, Int>) -> (Bool, Bool, Bool, Bool) {
  if not silo.can_switch_to(pasta) { return (true, not silo.awaits_cleaning, false, false) }

  is_wanted_by_another = silo.pasta is some(last) and last != pasta and wanted_room.has(last)
  (false, silo.has_egg != pasta.has_egg, silo.pasta != pasta, is_wanted_by_another)
}

// A press that outruns its packer refills each silo as room appears, so none would ever come free
// unless it was closed. A product that's being made keeps its last silo.
fn quickest_to_clear(silos: [Silo], wanted_room: Map<Pasta, Int>) -> Size? {
  var candidates = List<Size>()
  for at, silo in silos {
    pasta = silo.pasta else continue
    can_be_spared = not wanted_room.has(pasta) or silos_in_use(silos, pasta) > 1
    if silo.is_usable() and not silo.is_vacant() and can_be_spared { candidates.push(at) }
  }

  candidates.min_by(at => silos[at].level + silos[at].booked)
}
