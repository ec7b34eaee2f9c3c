// Chooses a silo for each lot in the dryers.

import ./books { Measure, due_of, weight_of }
import ./pasta { Lot, Pasta, Time }
import ./silo { Silo }
import ./soundness { Site, are_drying, are_sound, is_drying }

pub spec fn weight_in(silos: [Silo]) -> Int { silos.sum(silo => silo.weight()) }

pub spec fn due_in(silos: [Silo], measure: Measure) -> Int {
  silos.sum(silo => due_of(silo.incoming, measure))
}

// What's to come out of the dryers, whether or not it has a silo.
pub spec fn all_due(silos: [Silo], unrouted: [Lot], measure: Measure) -> Int {
  due_in(silos, measure) + due_of(unrouted, measure)
}

// The room that's set aside for this pasta, and not yet promised to any lot.
pub spec fn room_in(silos: [Silo], pasta: Pasta) -> Int {
  silos.sum(silo => Int(silo.room_for(pasta)))
}

// The dry weight of the lots of this pasta that are fit for a silo.
pub spec fn load_of(lots: [Lot], pasta: Pasta) -> Int {
  lots.sum(lot => if lot.pasta == pasta and not lot.is_tainted { Int(lot.dry) } else { 0 })
}

pub spec fn none_tainted(lots: [Lot]) -> Bool {
  every lot in lots { not lot.is_tainted }
}

// No silo is due more than it can hold, and one that's out of use is due nothing.
pub spec fn all_keep_promises(silos: [Silo]) -> Bool {
  every silo in silos { silo.can_keep_promises() }
}

pub spec fn are_replanned(silos: [Silo], before: [Silo]) -> Bool {
  silos.size == before.size and every at, silo in silos { silo.is_replanned(before[at]) }
}

spec fn stay_sound(silos: [Silo], unrouted: [Lot], old_silos: [Silo], old_unrouted: [Lot]) -> Bool {
  every site: Site {
    if are_sound(old_silos, site) and are_drying(old_unrouted, site) {
      are_sound(silos, site) and are_drying(unrouted, site)
    }
  }
}

// Finds room for the unrouted lots, and for any that a silo can no longer take. What has no room
// stays in `unrouted`. The silo that's `clearing` is used last.
pub fn route(edit silos: [Silo], edit unrouted: List<Lot>, clearing: Size?) {
  claim are_replanned(silos, old silos)
  claim if none_tainted(old unrouted) { none_tainted(unrouted) }
  claim stay_sound(silos, unrouted, old silos, old unrouted)
  claim weight_in(silos) + weight_of(unrouted) == weight_in(old silos) + weight_of(old unrouted)
  claim every measure: Measure {
    all_due(silos, unrouted, measure) == all_due(old silos, old unrouted, measure)
  }

  // **No silo overflows.**
  claim all_keep_promises(silos)

  // **A jam costs no pasta.** Pasta that fits in the room set aside for it is always given a silo.
  claim every pasta: Pasta {
    if all_keep_promises(old silos) and load_of(old unrouted, pasta) <= room_in(old silos, pasta) {
      load_of(unrouted, pasta) == 0
    }
  }

  recall_excess(edit silos, edit unrouted)

  // A press was promised the room in its own product's silos, so that's used before any silo
  // changes hands. Otherwise a press that made too much could take it.
  book_all(edit silos, edit unrouted, clearing, may_switch: false)
  book_all(edit silos, edit unrouted, clearing, may_switch: true)

  // What comes out first gets the room, since the packers may yet make more for the rest.
  recall_later_lots(edit silos, edit unrouted)
  book_all(edit silos, edit unrouted, clearing, may_switch: false)
}

fn recall_excess(edit silos: [Silo], edit unrouted: List<Lot>) {
  claim are_replanned(silos, old silos)
  claim if none_tainted(old unrouted) { none_tainted(unrouted) }
  claim stay_sound(silos, unrouted, old silos, old unrouted)
  claim weight_in(silos) + weight_of(unrouted) == weight_in(old silos) + weight_of(old unrouted)
  claim every measure: Measure {
    all_due(silos, unrouted, measure) == all_due(old silos, old unrouted, measure)
  }

  claim all_keep_promises(silos)
  claim if all_keep_promises(old silos) { identical(silos, old silos) and unrouted == old unrouted }

  for edit silo in silos { unrouted.append(silo.shed()) }
}

// Recalls the lots that are due after an unrouted one of the same pasta.
fn recall_later_lots(edit silos: [Silo], edit unrouted: List<Lot>) {
  claim are_replanned(silos, old silos)
  claim if none_tainted(old unrouted) { none_tainted(unrouted) }
  claim stay_sound(silos, unrouted, old silos, old unrouted)
  claim weight_in(silos) + weight_of(unrouted) == weight_in(old silos) + weight_of(old unrouted)
  claim every measure: Measure {
    all_due(silos, unrouted, measure) == all_due(old silos, old unrouted, measure)
  }

  claim if all_keep_promises(old silos) { all_keep_promises(silos) }
  claim every pasta: Pasta {
    if load_of(old unrouted, pasta) == 0 { load_of(unrouted, pasta) == 0 }
  }

  first_due = first_due_of_each(unrouted)
  for edit silo in silos {
    invariant every pasta: Pasta {
      if not first_due.has(pasta) { load_of(unrouted, pasta) == 0 }
    }

    if silo.pasta is some(pasta) and first_due.get(pasta) is some(due) {
      unrouted.append(silo.recall(due + 1, Int.max_value()))
    }
  }
}

// When the first of each pasta is due, of the lots that are fit for a silo and need any room.
pub fn first_due_of_each(lots: [Lot]) -> Map<Pasta, Time> {
  claim every pasta: Pasta { result.has(pasta) == (load_of(lots, pasta) > 0) }

  var first_due = Map<Pasta, Time>()
  for at, lot in lots {
    invariant every pasta: Pasta { first_due.has(pasta) == (load_of(lots[..at], pasta) > 0) }

    if lot.is_tainted or lot.dry == 0 { continue }
    edit due = first_due.get_or_insert(lot.pasta, lot.due)
    due = min(due, lot.due)
  }

  first_due
}

fn book_all(edit silos: [Silo], edit unrouted: List<Lot>, clearing: Size?, may_switch: Bool) {
  claim are_replanned(silos, old silos)
  claim if none_tainted(old unrouted) { none_tainted(unrouted) }
  claim stay_sound(silos, unrouted, old silos, old unrouted)
  claim weight_in(silos) + weight_of(unrouted) == weight_in(old silos) + weight_of(old unrouted)
  claim every measure: Measure {
    all_due(silos, unrouted, measure) == all_due(old silos, old unrouted, measure)
  }

  claim if all_keep_promises(old silos) { all_keep_promises(silos) }
  claim every pasta: Pasta { load_of(unrouted, pasta) <= load_of(old unrouted, pasta) }
  claim every pasta: Pasta {
    if not may_switch {
      load_of(unrouted, pasta) == max(load_of(old unrouted, pasta) - room_in(old silos, pasta), 0)
    }
  }

  var lots = replace(edit unrouted, [])
  lots.sort_by_int(lot => lot.due)
  for at, lot in lots {
    invariant weight_in(silos) + weight_of(unrouted) == weight_in(old silos) + weight_of(lots[..at])
    invariant every measure: Measure {
      all_due(silos, unrouted, measure) == all_due(old silos, lots[..at], measure)
    }

    invariant every pasta: Pasta { load_of(unrouted, pasta) <= load_of(lots[..at], pasta) }
    invariant may_switch or every pasta: Pasta {
      left = room_in(old silos, pasta) - load_of(lots[..at], pasta)
      room_in(silos, pasta) == max(left, 0) and load_of(unrouted, pasta) == max(-left, 0)
    }

    if lot.is_tainted {
      unrouted.push(lot)
    } else if book(edit silos, lot, clearing, may_switch) is some(rest) {
      unrouted.push(rest)
    }
  }
}

// Spreads a lot over as many silos as it needs, and returns any part that has no room.
fn book(edit silos: [Silo], lot: Lot, clearing: Size?, may_switch: Bool) -> Lot? {
  require not lot.is_tainted
  claim are_replanned(silos, old silos)
  claim weight_in(silos) + (result?.weight() else 0) == weight_in(old silos) + lot.weight()
  claim every measure: Measure {
    left = if result is some(rest) { measure.of_lot(rest) } else { 0 }
    due_in(silos, measure) + left == due_in(old silos, measure) + measure.of_lot(lot)
  }

  claim if all_keep_promises(old silos) { all_keep_promises(silos) }
  claim if result is some(rest) {
    rest.pasta == lot.pasta and not rest.is_tainted and rest.dry <= lot.dry
  }

  claim every site: Site {
    if are_sound(old silos, site) and is_drying(lot, site) {
      are_sound(silos, site) and if result is some(rest) { is_drying(rest, site) }
    }
  }

  claim if result is not none { room_in(silos, lot.pasta) == 0 }
  claim every pasta: Pasta {
    placed = if pasta == lot.pasta { lot.dry - (result?.dry else 0) } else { 0 }
    if not may_switch { room_in(silos, pasta) == room_in(old silos, pasta) - placed }
  }

  var rest = lot
  loop {
    decreases rest.dry
    invariant if all_keep_promises(old silos) { all_keep_promises(silos) }

    invariant every measure: Measure {
      due_in(silos, measure) + measure.of_lot(rest)
        == due_in(old silos, measure) + measure.of_lot(lot)
    }

    at = best_silo(silos, rest.pasta, clearing, may_switch) else return rest
    edit silo = silos[at]
    if silo.pasta != rest.pasta { silo.switch_to(rest.pasta) }

    room = silo.room_for(rest.pasta)
    if rest.dry <= room {
      silo.book(rest)
      return none
    }

    (part, remainder) = rest.split(room)
    silo.book(part)
    rest = remainder
  }
}

// Keeps to the silo that's being filled until it's full, so that the others get a chance to empty.
fn best_silo(silos: [Silo], pasta: Pasta, clearing: Size?, may_switch: Bool) -> Size? {
  claim if result is none {
    every silo in silos { silo.room_for(pasta) == 0 }
  }

  claim if result is some(at) {
    at < silos.size
      and silos[at].capacity > 0
      and (silos[at].room_for(pasta) > 0 or (may_switch and silos[at].can_switch_to(pasta)))
  }

  var candidates = List<Size>()
  for at, silo in silos {
    // This makes the proof quick.
    invariant every chosen in candidates {
      chosen < at
        and silos[chosen].capacity > 0
        and (silos[chosen].room_for(pasta) > 0
          or (may_switch and silos[chosen].can_switch_to(pasta)))
    }

    can_switch = may_switch and silo.capacity > 0 and silo.can_switch_to(pasta)
    if silo.room_for(pasta) > 0 or can_switch { candidates.push(at) }
  }

  candidates.min_by(at => {
    silo = silos[at]
    last_due: Int = silo.incoming.last()?.due else -1
    (
      silo.pasta != pasta,
      clearing == at,
      -last_due,
      silo.is_vacant(),
      silo.has_egg != pasta.has_egg,
    )
  })
}
