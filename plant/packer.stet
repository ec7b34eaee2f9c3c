// One packing machine. Only this module can change one, so its claims hold whatever the planner
// decides.

import bytes { Bytes }
import ./pasta { Grams, Pasta, Time }

pub type Packer {
  // In dry grams an hour.
  pub speed: Grams,
  pub is_working: Bool = true,
  // What it's set up for, and since when.
  pub readonly pasta: Pasta? = none,
  pub readonly run_began: Time = 0,
  // The pasta at risk that it changed over for, if that's how its run began.
  pub readonly rescuing: Pasta? = none,
  pub readonly silo: Size? = none,
  // Egg pasta has been sent here since the last cleaning.
  pub readonly has_egg: Bool = false,
}
  claim if @silo is not none { @pasta is not none }
  // **No egg in plain pasta.**
  claim if @silo is not none and @pasta is some(pasta) and pasta.has_egg { @has_egg }
  claim every method except [clean] {
    if old @has_egg { @has_egg }
  }

pub Packer is Bytes

pub fn Packer.new(speed: Grams) -> Packer { Packer { speed } }

pub fn Packer.can_run(self) -> Bool { @is_working and @speed > 0 }

pub fn Packer.would_taint(self, pasta: Pasta) -> Bool { @has_egg and not pasta.has_egg }

// What it takes to set a packer to some pasta, cheapest first.
pub type Changeover = not_needed | recipe | shape | cleaning

pub fn Packer.changeover_to(self, pasta: Pasta) -> Changeover {
  if @would_taint(pasta) { return :cleaning }

  // One that has never run is tried before one that would lose its shape.
  last = @pasta else return :recipe
  if last == pasta { return :not_needed }
  if last.product.shape == pasta.product.shape { :recipe } else { :shape }
}

// The silo that it's drawing from. One that has a silo but needs a cleaning first has none.
pub fn Packer.source(self) -> Size? {
  // **No egg in plain pasta.**
  claim if result is not none { @pasta is some(pasta) and pasta.has_egg == @has_egg }

  if @would_taint(try @pasta) { none } else { @silo }
}

// Whether it has been given a silo, and can't start there until it has been cleaned.
pub fn Packer.awaits_cleaning(self) -> Bool { @silo is not none and @source() is none }

pub fn Packer.assign(edit self, silo: Size, pasta: Pasta, now: Time, rescuing: Pasta? = none) {
  if @pasta != pasta { (@run_began, @rescuing) = (now, rescuing) }
  (@pasta, @silo) = (pasta, silo)
  if pasta.has_egg { @has_egg = true }
}

pub fn Packer.release(edit self) { @silo = none }

// Another packer has taken its place, so its run for pasta at risk never began.
pub fn Packer.stand_down(edit self) { (@silo, @rescuing) = (none, none) }

pub fn Packer.clean(edit self, now: Time) {
  require @source() is none

  // The wait for a cleaning isn't part of the run.
  if @awaits_cleaning() { @run_began = now }
  @has_egg = false
}
