// A plant for long worked examples, which follows its orders and reports exact levels each minute.
// It fails the test if a lot has no silo, or a packer is sent to an empty one.
// Rates here are in kilograms an hour.

import /plant/orders as instructions { Orders }
import /plant/pasta { Product }
import /plant/setup { Setup }
import ./bench { Bench }
import ./fixtures { job, kilo, level, pressed, speed }

// The product is none until its first job. The weight is in grams.
pub data Press { product: Product? = none, pressed: Int = 0 }

// The real speed is in grams an hour. Its first product isn't a changeover.
pub data Packer { speed: Int, product: Product? = none, changed_over_at: List<Int> = [] }

// `levels` are the real ones, in grams. A packer packs nothing during a changeover.
pub data Floor {
  bench: Bench,
  presses: List<Press>,
  levels: List<Int>,
  packers: List<Packer>,
  changeover_time: Int,
}

pub fn Floor.new(setup: Setup, changeover_time: Int = 0) -> Floor {
  Floor {
    bench: Bench(setup),
    presses: setup.lines.map(_ => Press {}),
    levels: setup.silo_capacities.map(_ => 0),
    packers: setup.packer_speeds.map(rate => Packer { speed: rate }),
    changeover_time,
  }
}

pub fn Floor.make(edit self, product: Product, rate: Int, line: Int = 0) {
  @presses[line].product = product
  @bench.report(job(product, rate * kilo, line))
}

// It's for every packer.
pub fn Floor.set_speed(edit self, rate: Int) {
  for packer in 0..@packers.size {
    @packers[packer].speed = rate * kilo
    @bench.report(speed(packer, rate * kilo))
  }
}

// Plans, and returns the orders once they've been followed.
pub fn Floor.run_minute(edit self) -> Orders {
  orders = @bench.plan()
  for number, order in orders.packers {
    :pack(pack) = order else continue
    expect @levels[pack.silo] > 0
    edit packer = @packers[number]
    if replace(edit packer.product, pack.product) is some(last) and last != pack.product {
      packer.changed_over_at.push(@bench.now)
    }

    if packer.changed_over_at.last() is some(time) and @bench.now < time + @changeover_time {
      continue
    }

    @levels[pack.silo] -= min(@levels[pack.silo], packer.speed / 60)
  }

  @bench.now += 60
  for lot in orders.arrivals {
    :silo(silo) = lot.destination else panic("pasta came out with no silo")
    @levels[silo] += lot.grams
  }

  for line, order in orders.presses {
    product = @presses[line].product else continue
    @presses[line].pressed += order.rate / 60
    @bench.report(pressed(product, order.rate / 60, line))
  }

  for silo, grams in @levels { @bench.report(level(silo, grams)) }
  orders
}

pub fn Floor.run_until(edit self, time: Int) {
  while @bench.now < time { _ = @run_minute() }
}
