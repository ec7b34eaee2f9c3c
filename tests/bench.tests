// A plant and its clock, for worked examples. Weights here are in kilograms.

import /plant/books { Books }
import /plant/orders as instructions { Orders }
import /plant/pasta { Product }
import /plant/reports { Report }
import /plant/setup { Setup }
import /silorouter { Plant }
import ./fixtures { kilo, level, pressed, speed }

pub data Bench { plant: Plant, now: Int = 0 }

pub fn Bench.new(setup: Setup) -> Bench { Bench { plant: Plant.new(setup) } }

pub fn Bench.report(edit self, report: Report) { @plant.report(@now, report) }

pub fn Bench.plan(edit self) -> Orders { @plant.plan(@now) }

pub fn Bench.report_and_plan(edit self, time: Int, report: Report) -> Orders {
  @now = time
  @report(report)
  @plan()
}

pub fn Bench.restart(edit self, setup: Setup) { @plant = Plant.restore(@plant.save(), setup) }

pub fn Bench.jam(edit self) { @report(speed(0, 0)) }

pub fn Bench.press(edit self, product: Product, kilos: Int, line: Int = 0) {
  @report(pressed(product, kilos * kilo, line))
}

pub fn Bench.press_and_plan(edit self, product: Product, kilos: Int, line: Int = 0) {
  @press(product, kilos, line)
  _ = @plan()
}

pub fn Bench.read(edit self, kilos: Int, silo: Int = 0) { @report(level(silo, kilos * kilo)) }

// Plans now, and on each minute before `time`.
pub fn Bench.wait_until(edit self, time: Int) {
  while @now < time {
    _ = @plan()
    @now = min((@now / 60 + 1) * 60, time)
  }
}

// Before each reading, it plans and waits for a minute.
pub fn Bench.read_each_minute(edit self, readings: [Int]) {
  for kilos in readings {
    @wait_until(@now + 60)
    @read(kilos)
  }
}

// What's stored, packed and scrapped.
pub fn Bench.books(self) -> (Int, Int, Int) {
  Books { stored, packed, scrapped, .. } = @plant.books()
  expect stored % kilo == 0 and packed % kilo == 0 and scrapped % kilo == 0
  (stored / kilo, packed / kilo, scrapped / kilo)
}
