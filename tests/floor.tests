// A plant for long worked examples, which follows its orders and reports exact levels each minute.
// Rates here are in kilograms an hour.

import /plant/orders as instructions { Orders }
import /plant/pasta { Product, hour }
import /plant/reports { Job, Level, Pressed, Speed }
import /plant/setup { LineSetup, Recipe, Setup }
import /silorouter { Plant }
import ./bench { Bench, kilo, penne }

pub const egg_penne = Product { shape: 1, recipe: 1 }
pub const four_hours = LineSetup { drying_time: 4 * hour, slowest_rate: 0 }

pub const usual = Setup {
  recipes: [
    Recipe { has_egg: false, moisture_per_kilo: 200 },
    Recipe { has_egg: true, moisture_per_kilo: 200 },
  ],
  lines: [four_hours],
  silo_capacities: [3000 * kilo, 3000 * kilo],
  packer_speeds: [600 * kilo],
  period: 60,
  warning_time: hour,
  shortest_run: hour,
  sensor_error: 20 * kilo,
}

// `levels` and `speeds` are the real ones, in grams.
pub data Floor { bench: Bench, levels: List<Int>, speeds: List<Int> }

pub fn Floor.new(setup: Setup) -> Floor {
  Floor {
    bench: Bench { plant: Plant.new(setup) },
    levels: setup.silo_capacities.map(_ => 0),
    speeds: setup.packer_speeds,
  }
}

pub fn Floor.make_penne(edit self, rate: Int) {
  @bench.report(:job(Job { line: 0, product: penne, rate: rate * kilo }))
}

pub fn Floor.set_speed(edit self, rate: Int) {
  @speeds[0] = rate * kilo
  @bench.report(:speed(Speed { packer: 0, rate: rate * kilo }))
}

// Plans, and returns the orders once they've been followed.
pub fn Floor.run_minute(edit self) -> Orders {
  orders = @bench.plan()
  @bench.now += 60
  for packer, order in orders.packers {
    :pack(pack) = order else continue
    @levels[pack.silo] -= min(@levels[pack.silo], @speeds[packer] / 60)
  }

  for lot in orders.arrivals {
    if lot.destination is :silo(silo) { @levels[silo] += lot.grams }
  }

  @bench.report(:pressed(Pressed { line: 0, product: penne, grams: orders.presses[0].rate / 60 }))
  for silo, grams in @levels { @bench.report(:level(Level { silo, grams })) }
  orders
}

pub fn Floor.run_until(edit self, time: Int) {
  while @bench.now < time { _ = @run_minute() }
}
