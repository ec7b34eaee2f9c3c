// Where a packer may be put. Only claims use these, so they share no code with the planner.

import ./packer { Packer }
import ./silo { Silo }

pub spec fn have_own_silos(packers: [Packer]) -> Bool {
  every first in 0..packers.size {
    every second in 0..packers.size {
      first == second or packers[first].silo is none or packers[first].silo != packers[second].silo
    }
  }
}

// Whether all that has changed is which silos and pasta the packers have been given.
pub spec fn are_reassigned(packers: [Packer], before: [Packer]) -> Bool {
  packers.size == before.size and every at, packer in packers {
    was = before[at]
    packer.speed == was.speed
      and packer.is_working == was.is_working
      and (packer.has_egg or not was.has_egg)
  }
}

// Each step of a plan leaves the packers like this.
pub spec fn are_fit(packers: [Packer], silos: [Silo]) -> Bool {
  have_own_silos(packers) and every packer in packers {
    is_well_placed(packer, silos)
      and (packer.silo is none or (packer.is_working and packer.speed > 0))
  }
}

// This reads the fields themselves, so that a slip in `packable` can't change it too.
pub spec fn is_well_placed(packer: Packer, silos: [Silo]) -> Bool {
  at = packer.silo else return true
  silo = silos.get(at) else return false
  silo.pasta == packer.pasta
    and not silo.holds_nothing()
    and silo.is_working
    and not silo.awaits_cleaning
}
