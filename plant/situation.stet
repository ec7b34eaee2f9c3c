// The facts of one plan that the packers' moves depend on.

import ./pasta { Grams, Pasta, Seconds, Time }

pub data Situation {
  now: Time,
  period: Seconds,
  shortest_run: Seconds,
  sensor_error: Grams = 0,
  // The products that have less room than they want.
  short_of_room: Set<Pasta> = Set(),
  // When each product's first pasta with no room is due.
  at_risk: Map<Pasta, Time> = Map(),
  // A silo that's to be emptied before the others.
  clearing: Size? = none,
  // The dry grams an hour that each product's jobs ask for, of those that are ready to run.
  dry_rates: Map<Pasta, Int> = Map(),
  // The working packers together are faster than all those jobs.
  packers_keep_up: Bool = false,
}

// Whether it's short for any product. Pasta at risk counts even if a silo is being cleaned for it.
pub fn Situation.is_room_short(self) -> Bool {
  not @short_of_room.is_empty() or not @at_risk.is_empty()
}

// Lots can come a period apart, so a shorter look could take a steady run for one that's ending.
pub fn Situation.run(self) -> Seconds { max(@shortest_run, @period) }

pub fn Situation.has_lasted_a_run(self, began: Time) -> Bool { @now - began >= @run() }
