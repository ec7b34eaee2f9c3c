// Decides when a packer may leave its product. Staying saves a changeover, but staying for good
// would leave the other products' silos to fill up.

import ./backlogs { has_caught_up }
import ./packer { Packer }
import ./pasta { Pasta }
import ./setup { max_machines }
import ./silo { Silo }
import ./situation { Situation }

pub type Tie =
  // It has nothing to stay for.
  | free
  // It has had its turn, and gives way to a product that has no packer.
  | loose
  | bound
  // It has been given a silo, and hasn't yet been told to pack there.
  | starting

pub fn is_being_packed(packers: [Packer], pasta: Pasta) -> Bool {
  packers.any(packer => packer.silo is not none and packer.pasta == pasta)
}

// How firmly one of the packers is tied to the product that it's set up for.
pub fn tie_of(packer: Packer, packers: [Packer], silos: [Silo], situation: Situation) -> Tie {
  proved require silos.size <= max_machines

  pasta = packer.pasta else return :free
  is_more_due = is_due_by(silos, pasta, situation.now + situation.run())
  has_had_turn = situation.has_lasted_a_run(packer.run_began)

  if packer.silo is none and (not is_more_due or is_being_packed(packers, pasta)) { return :free }

  // A run that's coming to its end is finished.
  if not is_more_due or not has_had_turn { return :bound }

  // Runs of equal length could give a fast press too little of the packer ever to regain its pace.
  is_catching_up = situation.packers_keep_up
    and situation.dry_rates.has(pasta)
    and situation.now - packer.run_began < silos.size * situation.run()
  gives_way = has_caught_up(packer, pasta, silos, situation)
    or (situation.is_room_short() and not is_catching_up)
  if gives_way { :loose } else { :bound }
}

// Whether its run began for other pasta at risk, and is too new to drop for this. Otherwise two
// products could take the packer from each other at every plan.
pub fn is_held_from(packer: Packer, at_risk: Pasta, situation: Situation) -> Bool {
  if packer.rescuing is none or packer.rescuing == at_risk { return false }
  packer.awaits_cleaning() or not situation.has_lasted_a_run(packer.run_began)
}

// A press with next to no room can go on making lots that dry to nothing, which don't count.
fn is_due_by(silos: [Silo], pasta: Pasta, time: Int) -> Bool {
  silos.any(
    silo => silo.pasta == pasta and silo.incoming.any(lot => lot.due <= time and lot.dry > 0)
  )
}
