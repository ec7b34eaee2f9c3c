// The packers, and what they've done with each silo. A plan assigns them in a few steps, each of
// which has its own module, with as few changeovers as will keep the plant moving.

import bytes { Bytes }
import ./choosing { make_best_moves }
import ./moves { is_taken, release_stranded }
import ./outlet { Outlet }
import ./packer { Packer }
import ./pasta { Grams, Time, max_total }
import ./placement { are_reassigned, have_own_silos, is_well_placed }
import ./rescues { rescue, risks_of }
import ./setup { max_machines }
import ./silo { Silo }
import ./situation { Situation }
import ./turns { take_turns }

pub type Packing { pub readonly packers: List<Packer>, outlets: List<Outlet> }
  where packers.size <= max_machines and outlets.size <= max_machines
  // **A silo has at most one packer.**
  // allow(slow-guard): A reader refuses more than 1,000 packers before it tests this.
  claim have_own_silos(@packers)
  claim every packer in @packers {
    (packer.silo is none) or (packer.silo is some(at) and at < @outlets.size)
  }
  claim every method { @outlets.size == old @outlets.size }

pub Packing is Bytes

// Whether the last plan told a packer to draw from a silo.
pub spec fn Packing.has_packer(self, silo: Int) -> Bool { @outlets.get(silo)?.has_packer == true }

// Whether a packer has had such an order at any time since the silo's last reading.
pub spec fn Packing.was_drawn(self, silo: Int) -> Bool { @outlets.get(silo)?.was_drawn == true }

pub spec fn Packing.silo_count(self) -> Int { @outlets.size }

pub fn Packing.new(take packers: List<Packer>, silo_count: Size) -> Packing {
  proved require packers.size <= max_machines and silo_count <= max_machines
  proved require every packer in packers { packer.silo is none }

  Packing { packers, outlets: List.filled(silo_count, Outlet {}) }
}

// The same, with some idle packers and empty silos after the ones that it has.
pub fn Packing.extended(self, packers: [Packer], silo_count: Size) -> Packing {
  proved require @packers.size + packers.size <= max_machines
  proved require @silo_count() + silo_count <= max_machines
  proved require every packer in packers { packer.silo is none }

  Packing { packers: @packers + packers, outlets: @outlets + List.filled(silo_count, Outlet {}) }
}

pub fn Packing.set_speed(edit self, packer: Size, speed: Grams) {
  require packer < @packers.size

  @packers[packer].speed = speed
}

pub fn Packing.set_working(edit self, packer: Size, is_working: Bool) {
  require packer < @packers.size

  @packers[packer].is_working = is_working
}

pub fn Packing.clean(edit self, packer: Size, now: Time) {
  require packer < @packers.size and @packers[packer].source() is none

  @packers[packer].clean(now)
}

// Says whether a packer may have drawn from a silo since its last reading, and starts afresh.
pub fn Packing.note_reading(edit self, silo: Size) -> Bool {
  proved require silo < @silo_count()

  @outlets[silo].note_reading()
}

// Gives each packer its silo for the next period. Pasta at risk has the first claim on them.
pub fn Packing.assign(edit self, silos: [Silo], situation: Situation) {
  proved require silos.size == @silo_count() and silos.size <= max_machines
  proved require if situation.clearing is some(at) { at < silos.size }
  proved require every silo in silos { silo.books.total() <= max_total }
  claim are_reassigned(@packers, old @packers)
  claim every at in 0..silos.size {
    @has_packer(at) == @packers.any(packer => packer.source() == at)
      and @was_drawn(at) == (@has_packer(at) or (old self).was_drawn(at))
  }

  claim every packer in @packers { is_well_placed(packer, silos) }

  // **A broken machine gets no work.**
  claim every packer in @packers {
    packer.silo is none or (packer.is_working and packer.speed > 0)
  }

  were_released = release_stranded(edit @packers, silos)
  risks = risks_of(silos, situation)
  rescue(edit @packers, were_released, risks, silos, @outlets, situation)
  make_best_moves(edit @packers, risks, silos, @outlets, situation)
  take_turns(edit @packers, silos, @outlets, situation)

  for at, silo in silos {
    has_packer = @packers.any(packer => packer.source() == at)
    @outlets[at].note_plan(silo, is_taken(@packers, at), has_packer, situation.now)
  }
}
