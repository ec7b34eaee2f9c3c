// A plant for worked examples, which plans once a minute. Its pasta loses no moisture, each silo
// holds 3,000 kg, and its one packer does 600 kg an hour. Weights here are in kilograms.

import /plant/books { Books }
import /plant/orders as instructions { Orders }
import /plant/pasta { Product, hour }
import /plant/reports { Level, Pressed, Report, Speed }
import /plant/setup { LineSetup, Recipe, Setup }
import /silorouter { Plant }

pub const kilo = 1000
pub const penne = Product { shape: 1, recipe: 0 }
pub const fusilli = Product { shape: 2, recipe: 0 }

pub fn clock(hours: Int, minutes: Int, seconds: Int = 0) -> Int {
  hours * hour + minutes * 60 + seconds
}

pub data Bench { plant: Plant, now: Int = 0 }

pub fn Bench.new(error: Int, silos: Size = 1, lines: Size = 1, drying_time: Int = hour) -> Bench {
  setup = Setup {
    recipes: [Recipe { has_egg: false, moisture_per_kilo: 0 }],
    lines: List.filled(lines, LineSetup { drying_time, slowest_rate: 0 }),
    silo_capacities: List.filled(silos, 3000 * kilo),
    packer_speeds: [600 * kilo],
    period: 60,
    warning_time: hour,
    shortest_run: hour,
    sensor_error: error * kilo,
  }

  Bench { plant: Plant.new(setup) }
}

pub fn Bench.report(edit self, report: Report) { @plant.report(@now, report) }

pub fn Bench.plan(edit self) -> Orders { @plant.plan(@now) }

pub fn Bench.jam(edit self) { @report(:speed(Speed { packer: 0, rate: 0 })) }

pub fn Bench.press(edit self, product: Product, kilos: Int, line: Int = 0) {
  @report(:pressed(Pressed { line, product, grams: kilos * kilo }))
}

pub fn Bench.read(edit self, kilos: Int, silo: Int = 0) {
  @report(:level(Level { silo, grams: kilos * kilo }))
}

// Plans now, and on each minute before `time`.
pub fn Bench.wait_until(edit self, time: Int) {
  while @now < time {
    _ = @plan()
    @now = min((@now / 60 + 1) * 60, time)
  }
}

// What's stored, packed and scrapped.
pub fn Bench.books(self) -> (Int, Int, Int) {
  Books { stored, packed, scrapped, .. } = @plant.books()
  expect stored % kilo == 0 and packed % kilo == 0 and scrapped % kilo == 0
  (stored / kilo, packed / kilo, scrapped / kilo)
}
