// What the supervisor says about the plant when it starts. Weights are in grams, rates in grams an
// hour, and times in seconds. Each number is checked here, so that a bad one can't stop the caller.

import ./line { Line }
import ./pasta { max_grams, max_seconds }
import ./validity { can_replace, is_first_misfit, is_good_setup }

// The most lines, silos or packers that a plant can have, of each kind.
pub const max_machines = 1000

pub data Recipe {
  has_egg: Bool,
  // The grams of water that a kilogram of pressed pasta loses in the dryer, from 0 to 999.
  moisture_per_kilo: Int,
}

// A press and the dryer that it feeds.
pub data LineSetup {
  // The time from the press to the silo, until another is reported. It has to be longer than
  // Setup.period.
  drying_time: Int,
  // The press can't run below this rate, so it stops instead.
  slowest_rate: Int,
}

// A machine or a recipe is known by its position in one of these lists.
pub data Setup {
  recipes: List<Recipe>,
  lines: List<LineSetup>,
  silo_capacities: List<Int>,
  // Each packer's speed, until another is reported.
  packer_speeds: List<Int>,
  // The longest time from one plan to the next. Orders are good for this long.
  period: Int,
  // How early the presses slow down, which is at least one period. Each product is given free room
  // for this long at its full rate, if there is any.
  warning_time: Int,
  // How long a packer stays with a product that's still coming, before it may change over. The
  // changeover is part of this time, so make it much longer than one. A run lasts at least a
  // period, even if this is less.
  shortest_run: Int,
  // The most that a reading of any silo's level may be off by, in either direction.
  sensor_error: Int,
}

// The part of a setup that's out of range, with its position if it has one.
pub type BadSetup =
  | recipe(Size)
  | line(Size)
  | silo(Size)
  | packer(Size)
  | timing
  | too_many_machines
  | sensor_error

pub fn is_grams(number: Int) -> Bool { 0 <= number <= max_grams }

pub fn Setup.fault(self) -> BadSetup? {
  claim (result is none) == is_good_setup(self)

  counts = [@lines.size, @silo_capacities.size, @packer_speeds.size]
  if counts.any(count => count > max_machines) { return :too_many_machines }
  if not 1 <= @period <= @warning_time <= max_seconds { return :timing }
  if not 0 <= @shortest_run <= max_seconds { return :timing }

  if @recipes.find_where(recipe => not 0 <= recipe.moisture_per_kilo < 1000) is some(at) {
    return :recipe(at)
  }

  // A lot has to stay in its dryer until a plan has said where it goes.
  for at, line in @lines {
    if not (@period < line.drying_time <= max_seconds and is_grams(line.slowest_rate)) {
      return :line(at)
    }
  }

  if @silo_capacities.find_where(grams => not 1 <= grams <= max_grams) is some(at) {
    return :silo(at)
  }

  if @packer_speeds.find_where(rate => not is_grams(rate)) is some(at) { return :packer(at) }
  if not is_grams(@sensor_error) { return :sensor_error }

  none
}

// A part of a saved plant's setup that a new one lacks, or changes in a way that it may not. Or a
// line whose current drying time is no longer than the new period.
pub type Misfit = recipe(Size) | line(Size) | silo(Size) | packer(Size)

// The first thing that stops a plant that was saved with another setup, and with these lines, from
// having this one.
pub fn Setup.misfit(self, saved: Setup, lines: [Line]) -> Misfit? {
  proved require lines.size == saved.lines.size
  claim (result is none) == can_replace(self, saved, lines)
  claim if result is some(misfit) { is_first_misfit(misfit, self, saved, lines) }

  for at, recipe in saved.recipes {
    if @recipes.get(at) != recipe { return :recipe(at) }
  }

  for at, line in saved.lines {
    if @lines.get(at)?.drying_time != line.drying_time { return :line(at) }
    if lines[at].drying_time <= @period { return :line(at) }
  }

  if @silo_capacities.size < saved.silo_capacities.size { return :silo(@silo_capacities.size) }
  if @packer_speeds.size < saved.packer_speeds.size { return :packer(@packer_speeds.size) }

  none
}
