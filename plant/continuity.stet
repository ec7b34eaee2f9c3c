// What a restore keeps of each machine that was saved, and how one that wasn't starts. Only claims
// use these, so they share no code with the restore.

import ./books { Books }
import ./line { Line }
import ./packer { Packer }
import ./silo { Silo }

// Only a new line takes its drying time from the setup.
pub spec fn line_carries_on(line: Line, saved: Line?, given_time: Int) -> Bool {
  was = saved else return is_new_line(line) and line.drying_time == given_time
  line.drying_time == was.drying_time
    and line.is_working == was.is_working
    and line.has_egg == was.has_egg
    and line.job == was.job
    and line.empty_at == was.empty_at
    and line.remainder == was.remainder
}

spec fn is_new_line(line: Line) -> Bool {
  line.is_working
    and not line.has_egg
    and line.job is none
    and line.empty_at == 0
    and line.remainder is none
}

pub spec fn silo_carries_on(silo: Silo, saved: Silo?) -> Bool {
  was = saved else return is_new_silo(silo)
  silo.is_working == was.is_working
    and silo.has_egg == was.has_egg
    and silo.awaits_cleaning == was.awaits_cleaning
    and silo.has_held_scrap == was.has_held_scrap
    and silo.pasta == was.pasta
    and silo.level == was.level
    and silo.last_reading == was.last_reading
    and silo.incoming == was.incoming
    and silo.books == was.books
    and silo.owed == was.owed
    and silo.final_scrap() == was.final_scrap()
}

spec fn is_new_silo(silo: Silo) -> Bool {
  silo.is_working
    and not silo.has_egg
    and not silo.awaits_cleaning
    and silo.holds_nothing()
    and silo.pasta is none
    and silo.incoming.size == 0
    and silo.books == Books {}
}

// Only a new packer takes its speed from the setup.
pub spec fn packer_carries_on(packer: Packer, saved: Packer?, given_speed: Int) -> Bool {
  if saved is some(was) { return identical(packer, was) }
  packer.is_working and not packer.has_egg and packer.silo is none and packer.speed == given_speed
}
