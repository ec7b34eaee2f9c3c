// Whether a packer has caught up, and whether a waiting silo is a backlog or is overdue. The usual
// rules and the rules on helping measure each a little differently, so the two are side by side.
//
// Both measures of waiting have one more difference. The usual rules take the shortest run as the
// setup gives it, and helping counts it as at least a period. That shows only if it's shorter.

import ./packer { Packer }
import ./pasta { Pasta, Time, hour }
import ./setup { max_machines }
import ./silo { Silo }
import ./situation { Situation }

// A silo that has pasta and no packer.
pub data Opening {
  pasta: Pasta,
  waiting_since: Time,
  // It's being emptied for another product.
  is_clearing: Bool,
  // How many silos the plant has, each of which may want a run.
  silo_count: Size where it <= max_machines,
}

// It asks whether the product can be left, so all its silos count, at their expected levels.
pub fn has_caught_up(packer: Packer, pasta: Pasta, silos: [Silo], situation: Situation) -> Bool {
  proved require silos.size <= max_machines

  stock = silos.sum(silo => if silo.pasta == pasta and silo.is_usable() { silo.level } else { 0 })
  stock <= packed_in_period(packer, situation)
}

// It asks whether this one packer can be spared, so another packer's silo doesn't count. `waiting`
// is the least that's in its product's silos that have no packer.
pub fn has_caught_up_for_helping(
  packer: Packer,
  waiting: Int,
  silos: [Silo],
  situation: Situation,
) -> Bool {
  proved require if packer.silo is some(at) { at < silos.size }

  at_hand = if packer.silo is some(at) { least_in(silos[at], situation) } else { 0 }
  waiting <= packed_in_period(packer, situation) - at_hand
}

// A sensor that always read high would otherwise keep a packer from ever helping.
pub fn least_in(silo: Silo, situation: Situation) -> Int {
  max(silo.level - situation.sensor_error, 0)
}

fn packed_in_period(packer: Packer, situation: Situation) -> Int {
  packer.speed * situation.period / hour
}

fn Opening.wait(self, situation: Situation) -> Int { situation.now - @waiting_since }

// A product has two silos for a while whenever one fills up, which alone isn't a backlog. This is
// for a packer with nothing to do, so any product's lack of room is reason enough.
pub fn Opening.is_backlog(self, situation: Situation) -> Bool {
  situation.is_room_short() or @wait(situation) >= situation.shortest_run
}

// A helper leaves work of its own, so it has to be this product that lacks room.
pub fn Opening.is_backlog_for_helping(self, situation: Situation) -> Bool {
  situation.short_of_room.has(@pasta) or @wait(situation) >= situation.run()
}

// It has waited long enough for every silo to have a run. This only ranks the moves, and a silo
// that's being cleared has a higher rank already.
pub fn Opening.is_overdue(self, situation: Situation) -> Bool {
  @wait(situation) >= @silo_count * situation.shortest_run
}

// This can take a packer from a product with help, which a silo that's being cleared may do too.
pub fn Opening.is_overdue_for_helping(self, situation: Situation) -> Bool {
  @is_clearing or @wait(situation) >= @silo_count * situation.run()
}
