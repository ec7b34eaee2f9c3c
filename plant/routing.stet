// Chooses a silo for each lot in the dryers.

import ./books { weight_of }
import ./pasta { Lot, Pasta, Time }
import ./silo { Silo }

pub spec fn weight_in(silos: [Silo]) -> Int { silos.sum(silo => silo.weight()) }

// The room that's set aside for this pasta, and not yet promised to any lot.
pub spec fn room_in(silos: [Silo], pasta: Pasta) -> Int {
  silos.sum(silo => Int(silo.room_for(pasta)))
}

// Finds room for the unrouted lots, and for any that a silo can no longer take. What has no room
// stays in `unrouted`. The silo that's `clearing` is used last.
pub fn route(edit silos: [Silo], edit unrouted: List<Lot>, clearing: Size?) {
  claim weight_in(silos) + weight_of(unrouted) == weight_in(old silos) + weight_of(old unrouted)

  for edit silo in silos { unrouted.append(silo.shed()) }

  // A press was promised the room in its own product's silos, so that's used before any silo
  // changes hands. Otherwise a press that made too much could take it.
  book_all(edit silos, edit unrouted, clearing, may_switch: false)
  book_all(edit silos, edit unrouted, clearing, may_switch: true)

  // What comes out first gets the room, since the packers may yet make more for the rest.
  first_due = first_due_of_each(unrouted)
  for edit silo in silos {
    if silo.pasta is some(pasta) and first_due.get(pasta) is some(due) {
      unrouted.append(silo.recall(due + 1, Int.max_value()))
    }
  }

  book_all(edit silos, edit unrouted, clearing, may_switch: false)
}

fn first_due_of_each(lots: [Lot]) -> Map<Pasta, Time> {
  var first_due = Map<Pasta, Time>()
  for lot in lots {
    if lot.is_tainted { continue }
    edit due = first_due.get_or_insert(lot.pasta, lot.due)
    due = min(due, lot.due)
  }

  first_due
}

fn book_all(edit silos: [Silo], edit unrouted: List<Lot>, clearing: Size?, may_switch: Bool) {
  claim weight_in(silos) + weight_of(unrouted) == weight_in(old silos) + weight_of(old unrouted)

  var lots = replace(edit unrouted, [])
  lots.sort_by_int(lot => lot.due)
  for at, lot in lots {
    invariant weight_in(silos) + weight_of(unrouted) == weight_in(old silos) + weight_of(lots[..at])

    if lot.is_tainted {
      unrouted.push(lot)
    } else if book(edit silos, lot, clearing, may_switch) is some(rest) {
      unrouted.push(rest)
    }
  }
}

// Spreads a lot over as many silos as it needs, and returns any part that has no room.
fn book(edit silos: [Silo], lot: Lot, clearing: Size?, may_switch: Bool) -> Lot? {
  require not lot.is_tainted
  claim weight_in(silos) + (result?.weight() else 0) == weight_in(old silos) + lot.weight()

  var rest = lot
  loop {
    at = best_silo(silos, rest.pasta, clearing, may_switch) else return rest
    edit silo = silos[at]
    if silo.pasta != rest.pasta { silo.switch_to(rest.pasta) }

    room = silo.room_for(rest.pasta)
    if rest.dry <= room {
      silo.book(rest)
      return none
    }

    (part, remainder) = rest.split(room)
    silo.book(part)
    rest = remainder
  }
}

// Keeps to the silo that's being filled until it's full, so that the others get a chance to empty.
fn best_silo(silos: [Silo], pasta: Pasta, clearing: Size?, may_switch: Bool) -> Size? {
  var candidates = List<Size>()
  for at, silo in silos {
    can_switch = may_switch and silo.capacity > 0 and silo.can_switch_to(pasta)
    if silo.room_for(pasta) > 0 or can_switch { candidates.push(at) }
  }

  candidates.min_by(at => {
    silo = silos[at]
    last_due: Int = silo.incoming.last()?.due else -1
    (
      silo.pasta != pasta,
      clearing == at,
      -last_due,
      silo.is_vacant(),
      silo.has_egg != pasta.has_egg,
    )
  })
}
