// Has a packer take its own product's silos in turn. That isn't a changeover, and its run goes on.

import ./moves { is_taken, possible_moves }
import ./outlet { Outlet }
import ./packer { Packer }
import ./pasta { Pasta, Time, hour, max_total }
import ./placement { are_fit, are_reassigned, is_well_placed }
import ./silo { Silo }
import ./situation { Situation }

// Sends each packer that's done with its silo to the one of its product that has waited longest, if
// any is waiting. A product that `needs_room` passes over a silo that's over its capacity.
pub fn go_on(
  edit packers: [Packer],
  take are_done: List<Bool>,
  silos: [Silo],
  outlets: [Outlet],
  now: Time,
  needs_room: Map<Pasta, Time> = Map(),
) {
  proved require are_done.size == packers.size and outlets.size == silos.size
  proved require are_fit(packers, silos)
  claim are_fit(packers, silos) and are_reassigned(packers, old packers)

  if not are_done.has(true) { return }

  var moves = possible_moves(packers, silos)
  moves.retain(move => are_done[move.packer] and packers[move.packer].pasta == move.pasta)
  moves.sort_by(move => outlets[move.silo].waiting_since)
  for move in moves {
    // Such a silo has no room to give until the excess has been packed.
    silo = silos[move.silo]
    if silo.level > silo.capacity and needs_room.has(move.pasta) { continue }

    if are_done[move.packer] and not is_taken(packers, move.silo) {
      packers[move.packer].assign(move.silo, move.pasta, now)
      are_done[move.packer] = false
    }
  }
}

// A silo that's refilled as it's packed may never run out, so a packer goes on when its turn there
// is over.
pub fn take_turns(edit packers: [Packer], silos: [Silo], outlets: [Outlet], situation: Situation) {
  proved require outlets.size == silos.size and are_fit(packers, silos)
  proved require every silo in silos { silo.books.total() <= max_total }
  claim are_fit(packers, silos) and are_reassigned(packers, old packers)

  are_done = packers.map(packer => is_turn_over(packer, silos, outlets, situation))
  go_on(edit packers, are_done, silos, outlets, situation.now, needs_room: situation.at_risk)
}

// Whether more is on its way to a packer's silo, and too little is left of what it found there to
// keep it busy for a period.
fn is_turn_over(packer: Packer, silos: [Silo], outlets: [Outlet], situation: Situation) -> Bool {
  proved require outlets.size == silos.size and is_well_placed(packer, silos)
  proved require every silo in silos { silo.books.total() <= max_total }

  at = packer.source() else return false
  silo = silos[at]
  if not outlets[at].has_packer or silo.booked == 0 or situation.clearing == at { return false }

  newer = silo.landed() - outlets[at].landed_before_turn
  newer > silo.level - (packer.speed * situation.period).ceil_div(hour)
}
