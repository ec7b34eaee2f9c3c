// Ranks every move that the packers could make, and makes the best of those that are wanted.

import ./backlogs { Opening }
import ./helping { Crews }
import ./leaving { Tie, should_leave, tie_of }
import ./moves { Move, is_taken, possible_moves }
import ./outlet { Outlet }
import ./packer { Packer }
import ./pasta { Time }
import ./placement { are_fit, are_reassigned }
import ./rescues { Risk }
import ./setup { max_machines }
import ./silo { Silo }
import ./situation { Situation }

pub fn make_best_moves(
  edit packers: [Packer],
  risks: [Risk],
  silos: [Silo],
  outlets: [Outlet],
  situation: Situation,
) {
  proved require packers.size <= max_machines and outlets.size == silos.size <= max_machines
  proved require are_fit(packers, silos)
  claim are_fit(packers, silos) and are_reassigned(packers, old packers)

  var ties = packers.map(packer => tie_of(packer, packers, silos, outlets, situation))
  var crews = Crews(packers, silos, situation), moves = possible_moves(packers, silos)
  moves.sort_by(move => {
    opening = opening_of(move, outlets, situation)
    drawbacks(packers[move.packer], ties[move.packer], opening, crews, situation)
  })

  for move in moves {
    tie = ties[move.packer]
    if tie is :settled or is_taken(packers, move.silo) { continue }

    opening = opening_of(move, outlets, situation)
    is_own_product = packers[move.packer].pasta == move.pasta
    is_wanted = if is_own_product {
      packers[move.packer].silo is none or opening.is_clearing
    } else {
      should_leave(move.packer, tie, opening, packers, crews, risks, situation)
    }

    if not is_wanted { continue }

    goes_on = is_own_product and not opening.is_clearing
    packers[move.packer].assign(move.silo, move.pasta, situation.now)
    ties[move.packer] = tie.after_move(goes_on)
    if not goes_on { crews = Crews(packers, silos, situation) }
  }
}

fn opening_of(move: Move, outlets: [Outlet], situation: Situation) -> Opening {
  proved require move.silo < outlets.size <= max_machines

  Opening {
    pasta: move.pasta,
    waiting_since: outlets[move.silo].waiting_since,
    is_clearing: situation.clearing == move.silo,
    silo_count: outlets.size,
  }
}

// What counts against a move. The least comes first, and each field outweighs those after it.
data Drawbacks {
  // How firm a tie it breaks. A move that needs no changeover breaks none, and has -1.
  tie_broken: Int,
  urgency: Int,
  // When its silo began to wait, if turns go by age. Otherwise it's now, which is the last place.
  place_in_turn: Time,
  // Cheap changeovers come first, which groups the shapes.
  changeover: Int,
  // These two give the oldest pasta the fastest packer.
  waiting_since: Time,
  slowness: Int,
}

Drawbacks is Ordered

// How soon a silo needs a packer, soonest first.
type Urgency = being_cleared | cannot_wait | ordinary

fn drawbacks(
  packer: Packer,
  tie: Tie,
  opening: Opening,
  crews: Crews,
  situation: Situation,
) -> Drawbacks {
  // When room is short, turns go by age, or a few recipes of one shape could shut out the rest. A
  // free packer still groups the shapes, until a silo is overdue.
  goes_by_age = situation.is_room_short() and (tie is :loose or opening.is_overdue(situation))
  changeover = packer.changeover_to(opening.pasta)
  Drawbacks {
    tie_broken: if changeover is :not_needed { -1 } else { Int(tie) },
    urgency: Int(urgency_of(opening, crews, situation)),
    place_in_turn: if goes_by_age { opening.waiting_since } else { situation.now },
    changeover: Int(changeover),
    waiting_since: opening.waiting_since,
    slowness: -packer.speed,
  }
}

fn urgency_of(opening: Opening, crews: Crews, situation: Situation) -> Urgency {
  if opening.is_clearing { return :being_cleared }
  if crews.is_urgent(opening, situation) { :cannot_wait } else { :ordinary }
}
