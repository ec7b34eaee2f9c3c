// Decides when a packer leaves its product. Staying saves a changeover, but staying for good would
// leave the other products' silos to fill up. Only a rescue moves a packer without asking here.

import ./backlogs { Opening, has_caught_up }
import ./helping { Crews }
import ./outlet { Outlet }
import ./packer { Packer }
import ./pasta { Pasta }
import ./rescues { Risk, needed_for }
import ./setup { max_machines }
import ./silo { Silo }
import ./situation { Situation }

// How firmly a packer is tied to the product that it's set up for, weakest first.
pub type Tie =
  // It has no silo, and nothing to stay for.
  | free
  // It has had its turn, and gives way to a product that has no packer.
  | loose
  | bound
  // It has been given a silo, and hasn't yet been told to pack there.
  | starting
  // This plan has chosen its silo.
  | settled

// A packer moves once in a plan. But a loose one that only `goes_on` to its product's next silo may
// still have to give way.
pub fn Tie.after_move(self, goes_on: Bool) -> Tie {
  if self is :loose and goes_on { :loose } else { :settled }
}

// Whether the packer with this number leaves its product for a silo of another. The last packer
// that's making room for pasta at risk never does.
pub fn should_leave(
  number: Size,
  tie: Tie,
  opening: Opening,
  packers: [Packer],
  crews: Crews,
  risks: [Risk],
  situation: Situation,
) -> Bool {
  proved require number < packers.size

  has_reason_to_leave(number, tie, opening, packers, crews, situation)
    and needed_for(packers[number], packers, risks) is none
}

// The first rule that applies decides.
fn has_reason_to_leave(
  number: Size,
  tie: Tie,
  opening: Opening,
  packers: [Packer],
  crews: Crews,
  situation: Situation,
) -> Bool {
  proved require number < packers.size

  // If it was cleaned for its silo, leaving now would waste that.
  if tie is :starting { return false }

  packer = packers[number]
  if crews.prospect(number, packer, opening) is some(prospect) {
    if not situation.has_lasted_a_run(packer.run_began) { return false }
    if prospect.wastes_cleaning(packer) { return false }
    if prospect.gives_helper_back(situation) or prospect.goes_to_help(situation) { return true }
    if prospect.is_still_helping() { return false }
  }

  match tie {
    :free => packer.pasta is none
      or opening.is_backlog(situation)
      or not is_being_packed(packers, opening.pasta)
    :loose => not is_being_packed(packers, opening.pasta)
    :bound | :starting | :settled => false
  }
}

pub fn tie_of(
  packer: Packer,
  packers: [Packer],
  silos: [Silo],
  outlets: [Outlet],
  situation: Situation,
) -> Tie {
  proved require silos.size <= max_machines
  proved require if packer.silo is some(at) { at < outlets.size }

  if packer.silo is some(at) and not outlets[at].has_packer { return :starting }

  pasta = packer.pasta else return :free
  is_more_due = is_due_by(silos, pasta, situation.now + situation.run())
  if packer.silo is none and (not is_more_due or is_being_packed(packers, pasta)) { return :free }

  // A product that's coming to its end is finished, and any other has a whole run.
  if not is_more_due or not situation.has_lasted_a_run(packer.run_began) { return :bound }
  if has_caught_up(packer, pasta, silos, situation) { return :loose }
  if not situation.is_room_short() { return :bound }

  // Runs of equal length could give a fast press too little of the packer ever to regain its pace.
  is_catching_up = situation.packers_keep_up
    and situation.dry_rates.has(pasta)
    and situation.now - packer.run_began < silos.size * situation.run()
  if is_catching_up { :bound } else { :loose }
}

fn is_being_packed(packers: [Packer], pasta: Pasta) -> Bool {
  packers.any(packer => packer.silo is not none and packer.pasta == pasta)
}

// A press with next to no room can go on making lots that dry to nothing, which don't count.
fn is_due_by(silos: [Silo], pasta: Pasta, time: Int) -> Bool {
  silos.any(
    silo => silo.pasta == pasta and silo.incoming.any(lot => lot.due <= time and lot.dry > 0)
  )
}
