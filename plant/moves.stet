// Which packers can stay where they are, and where any of them could go.

import ./packer { Packer }
import ./pasta { Pasta }
import ./placement { are_fit, are_reassigned, have_own_silos }
import ./silo { Silo }

// A packer that could go to a silo.
pub data Move { packer: Size, silo: Size, pasta: Pasta }

// Takes each packer off its silo if it can't go on packing there, and says which those were.
pub fn release_stranded(edit packers: [Packer], silos: [Silo]) -> List<Bool> {
  proved require have_own_silos(packers)
  proved require every packer in packers {
    if packer.silo is some(at) { at < silos.size }
  }

  claim are_fit(packers, silos) and are_reassigned(packers, old packers)
  claim result.size == packers.size

  var were_released = List.filled(packers.size, false)
  for number, edit packer in packers {
    if packer.silo is some(at) and not (packer.can_run() and silos[at].packable() == packer.pasta) {
      packer.release()
      were_released[number] = true
    }
  }

  were_released
}

pub fn is_taken(packers: [Packer], silo: Size) -> Bool {
  packers.any(packer => packer.silo == silo)
}

// Every working packer, with every silo that has pasta to pack and isn't taken.
pub fn possible_moves(packers: [Packer], silos: [Silo]) -> List<Move> {
  claim every move in result {
    move.silo < silos.size and silos[move.silo].packable() == move.pasta
  }

  claim every move in result {
    move.packer < packers.size and packers[move.packer].can_run()
  }

  var moves = List<Move>()
  for at, silo in silos {
    pasta = silo.packable() else continue
    if is_taken(packers, at) { continue }

    for number, packer in packers {
      if packer.can_run() { moves.push(Move { packer: number, silo: at, pasta }) }
    }
  }

  moves
}
