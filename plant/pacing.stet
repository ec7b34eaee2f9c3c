// Decides how much room the presses need.

import ./line { Line }
import ./pasta { Pasta, hour }

// The rate that the presses would like to make each product at, all together.
fn wanted_rates(lines: [Line]) -> Map<Pasta, Int> {
  var rates = Map<Pasta, Int>()
  for line in lines {
    if line.ready_job() is some(job) { rates.get_or_insert(job.pasta, 0) += job.rate }
  }

  rates
}

// The free room that would let each product be pressed at its full rate for `warning_time`.
pub fn wanted_room(lines: [Line], warning_time: Int) -> Map<Pasta, Int> {
  var room = wanted_rates(lines)
  for pasta, edit amount in room {
    amount = ((amount * warning_time).ceil_div(hour) * pasta.dry_yield).ceil_div(1000)
  }

  room
}
