// What the supervisor tells the library while the plant runs.

import ./pasta { Product }

// A line is a press and its dryer.
pub type Machine = line(Int) | silo(Int) | packer(Int)

// What a press is to make from now on, and its full rate in pressed grams an hour. A rate of 0
// ends its job.
pub data Job { line: Int, product: Product, rate: Int }

// What a press has put into its dryer since this was last reported.
pub data Pressed { line: Int, product: Product, grams: Int }

// A reading of 0 has to mean that the silo is really empty.
pub data Level { silo: Int, grams: Int }

// How fast a packer goes when it has pasta, in dry grams an hour. 0 means that it's jammed, so
// don't report 0 for one that's idle or changing over.
pub data Speed { packer: Int, rate: Int }

// How long a line takes to dry the pasta that's reported pressed from now on. It has to be longer
// than the period. Report what has already been pressed first.
pub data DryingTime { line: Int, seconds: Int }

pub type Report =
  | job(Job)
  | pressed(Pressed)
  | level(Level)
  | speed(Speed)
  | broke_down(Machine)
  | repaired(Machine)
  | cleaned(Machine)
  | drying_time(DryingTime)

// Why a call was refused. A refused call changes nothing.
pub type Refusal =
  // The time is earlier than the last call's, or is over 2^56.
  | bad_time
  | unknown_machine
  | unknown_recipe
  // A weight or a rate is negative, or is over 1,000,000,000, or the total pressed wouldn't fit in
  // 64 bits. Or a drying time is no longer than the period, or is over 1,000,000.
  | out_of_range
  // The machine has pasta in it or on its way, so it can't have been cleaned.
  | in_use
