// The products, the setup and the reports that the tests of a whole plant share. Weights are in
// grams, as the library's are, unless a parameter says that it's in kilograms.

import /plant/books { Books }
import /plant/pasta { Product, hour }
import /plant/reports { DryingTime, Job, Level, Pressed, Report, Speed }
import /plant/setup { LineSetup, Recipe, Setup }

pub const kilo = 1000
pub const day = 24 * hour

pub fn clock(hours: Int, minutes: Int, seconds: Int = 0) -> Int {
  hours * hour + minutes * 60 + seconds
}

pub const plain = Recipe { has_egg: false, moisture_per_kilo: 200 }
pub const egg = Recipe { has_egg: true, moisture_per_kilo: 200 }

pub const penne = Product { shape: 1, recipe: 0 }
pub const fusilli = Product { shape: 2, recipe: 0 }
pub const farfalle = Product { shape: 3, recipe: 0 }
pub const egg_penne = Product { shape: 1, recipe: 1 }
pub const egg_fusilli = Product { shape: 2, recipe: 1 }

pub const one_hour = LineSetup { drying_time: hour, slowest_rate: 0 }
pub const four_hours = LineSetup { drying_time: 4 * hour, slowest_rate: 0 }

pub const usual = Setup {
  recipes: [plain, egg],
  lines: [four_hours],
  silo_capacities: [3000 * kilo, 3000 * kilo],
  packer_speeds: [600 * kilo],
  period: 60,
  warning_time: hour,
  shortest_run: hour,
  sensor_error: 20 * kilo,
}

pub const one_silo = Setup { ..usual, silo_capacities: [3000 * kilo] }
pub const jammed = Setup { ..usual, packer_speeds: [0] }

// For recipes that keep the sums simple, since a lot lands at the weight that was pressed.
pub const no_moisture = Recipe { has_egg: false, moisture_per_kilo: 0 }

pub fn job(product: Product, rate: Int, line: Int = 0) -> Report {
  :job(Job { line, product, rate })
}

pub fn pressed(product: Product, grams: Int, line: Int = 0) -> Report {
  :pressed(Pressed { line, product, grams })
}

pub fn level(silo: Int, grams: Int) -> Report { :level(Level { silo, grams }) }

pub fn speed(packer: Int, rate: Int) -> Report { :speed(Speed { packer, rate }) }

pub fn drying_time(line: Int, seconds: Int) -> Report { :drying_time(DryingTime { line, seconds }) }

// The books, from their weights in kilograms.
pub fn books(
  drying: Int = 0,
  moisture_lost: Int = 0,
  stored: Int = 0,
  packed: Int = 0,
  scrapped: Int = 0,
) -> Books {
  Books {
    drying: drying * kilo,
    moisture_lost: moisture_lost * kilo,
    stored: stored * kilo,
    packed: packed * kilo,
    scrapped: scrapped * kilo,
  }
}
