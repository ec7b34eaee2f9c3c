// Assigns the packers to silos, with as few changeovers as will keep the plant moving.

import ./packer { Packer }
import ./pasta { Pasta, Time }
import ./silo { Silo }

pub type Packing { pub packers: List<Packer>, outlets: List<Outlet> }

// What the packers have done with one silo.
data Outlet {
  // When it last had a packer, or nothing to pack.
  waiting_since: Time = 0,
  // A packer may have drawn from it since its last reading.
  was_drawn: Bool = false,
}

// A packer that could go to a silo.
data Move { packer: Size, silo: Size, pasta: Pasta }

// What a move costs, cheapest first.
type Changeover = not_needed | recipe | shape | cleaning

pub fn Packing.new(take packers: List<Packer>, silo_count: Size) -> Packing {
  Packing { packers, outlets: List.filled(silo_count, Outlet {}) }
}

// Says whether a packer may have drawn from a silo since its last reading, and starts afresh.
pub fn Packing.note_reading(edit self, silo: Size) -> Bool {
  replace(edit @outlets[silo].was_drawn, false) or @packers.any(packer => packer.source() == silo)
}

pub fn Packing.assign(edit self, silos: [Silo], now: Time) {
  for edit packer in @packers {
    // A silo's next reading may come after its packer has left.
    if packer.source() is some(at) { @outlets[at].was_drawn = true }
    if packer.silo is some(at) and not (packer.can_run() and packable(silos[at]) == packer.pasta) {
      packer.release()
    }
  }

  var moves = @possible_moves(silos)
  moves.sort_by(move => @drawbacks(move))
  for move in moves {
    if @packers[move.packer].silo is none and not @is_taken(move.silo) {
      @packers[move.packer].assign(move.silo, move.pasta, now)
    }
  }

  for at, silo in silos {
    if @is_taken(at) or packable(silo) is none { @outlets[at].waiting_since = now }
  }
}

// What a packer could take from a silo now.
fn packable(silo: Silo) -> Pasta? {
  if silo.is_usable() and silo.level > 0 { silo.pasta } else { none }
}

fn Packing.is_taken(self, silo: Size) -> Bool { @packers.any(packer => packer.silo == silo) }

fn Packing.possible_moves(self, silos: [Silo]) -> List<Move> {
  var moves = List<Move>()
  for at, silo in silos {
    pasta = packable(silo) else continue
    if @is_taken(at) { continue }

    for number, packer in @packers {
      if packer.can_run() { moves.push(Move { packer: number, silo: at, pasta }) }
    }
  }

  moves
}

// Cheap changeovers come first, which groups the shapes. Then the oldest pasta gets the fastest
// packer.
fn Packing.drawbacks(self, move: Move) -> (Int, Int, Int) {
  packer = @packers[move.packer]
  (Int(changeover(packer, move.pasta)), @outlets[move.silo].waiting_since, -packer.speed)
}

fn changeover(packer: Packer, pasta: Pasta) -> Changeover {
  if packer.would_taint(pasta) { return :cleaning }

  // One that has never run is tried before one that would lose its shape.
  last = packer.pasta else return :recipe
  if last == pasta { return :not_needed }
  if last.product.shape == pasta.product.shape { :recipe } else { :shape }
}
