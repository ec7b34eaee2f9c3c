// How the packer makes room for pasta that's at risk. Weights here are in kilograms.

import /plant/orders as instructions { Orders, Pack }
import /plant/setup { Setup }
import ./bench { Bench }
import ./fixtures { clock, four_hours, fusilli, kilo, no_moisture, penne, usual }

// Three silos and two lines, with what's really in each silo.
data Floor { bench: Bench, levels: [Int; 3] = [0; 3] }

// Plans and follows the orders each minute before `time`, and returns the last of them.
fn Floor.run_until(edit self, time: Int) -> Orders {
  loop {
    orders = @bench.plan()
    @bench.now += 60
    if orders.packers[0] is :pack(pack) { @levels[pack.silo] -= 10 }
    for arrival in orders.arrivals {
      :silo(silo) = arrival.destination else panic("pasta came out with no silo")
      @levels[silo] += arrival.grams / kilo
    }

    for silo, kilos in @levels { @bench.read(kilos, silo) }
    if @bench.now >= time { return orders }
  }
}

// At 4:02 the packer has just begun on silo 0, and the silo for this much more penne has broken.
fn floor_after_breakdown(kilos: Int) -> Floor {
  setup = Setup {
    ..usual,
    recipes: [no_moisture],
    lines: [four_hours, four_hours],
    silo_capacities: List.filled(3, 3000 * kilo),
    sensor_error: 0,
  }

  var floor = Floor { bench: Bench(setup) }
  floor.bench.press(fusilli, 3000)
  _ = floor.run_until(clock(0, 1))
  floor.bench.press(penne, 3000, line: 1)
  expect floor.run_until(clock(4, 2)).packers == [:pack(Pack { silo: 0, product: fusilli })]

  floor.bench.press(penne, kilos, line: 1)
  expect floor.bench.plan().grams_at_risk == 0
  floor.bench.report(:broke_down(:silo(2)))
  floor
}

test "a packer drops a new run to make room for pasta that has lost its silo" {
  var floor = floor_after_breakdown(1000)
  orders = floor.bench.plan()
  expect orders.grams_at_risk == 1000 * kilo
  expect orders.packers == [:pack(Pack { silo: 1, product: penne })]

  _ = floor.run_until(clock(5, 42))
  expect floor.bench.plan().grams_at_risk == 0
  _ = floor.run_until(clock(9, 0))
  expect floor.bench.books().2 == 0
}

test "a run that began for pasta at risk isn't dropped for more until the shortest run is up" {
  var floor = floor_after_breakdown(100)
  _ = floor.run_until(clock(4, 12))
  expect floor.bench.plan().grams_at_risk == 0

  _ = floor.run_until(clock(4, 20))
  floor.bench.press(fusilli, 100)
  for minute in 21..=62 {
    orders = floor.run_until(clock(4, minute))
    expect orders.grams_at_risk == 80 * kilo
    expect orders.packers == [:pack(Pack { silo: 1, product: penne })]
  }

  expect floor.bench.plan().packers == [:pack(Pack { silo: 0, product: fusilli })]
  _ = floor.run_until(clock(9, 0))
  expect floor.bench.books().2 == 0
}
