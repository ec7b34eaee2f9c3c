// What the drawn tests of backlogs and of helping share. Their weights are in grams.

import /plant/pasta { hour }
import ./factory { Factory, turn }

pub type Rate = Int where 600 <= it <= 3000
pub type Capacity = Int where 500 <= it <= 3000
pub type JamHours = Int where 1 <= it <= 12

// How much more there is of something than the presses need, in percent.
pub type Margin = Int where 10 <= it <= 60

pub fn with_margin(needed: Int, margin: Margin) -> Int { needed * (100 + margin) / 100 }

// What's left of plain pasta.
pub fn dried(grams: Int) -> Int { grams * 4 / 5 }

pub fn jam_all(edit factory: Factory, jam: JamHours) {
  for packer in 0..factory.baggers.size { factory.set_speed(packer, 0) }
  _ = factory.run(jam * hour / turn)
  for packer, speed in copy factory.setup.packer_speeds { factory.set_speed(packer, speed) }
}
