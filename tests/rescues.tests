// How the packers make room for pasta that's at risk. Weights here are in kilograms.

import /plant/orders as instructions { Pack }
import /plant/setup { Setup }
import ./fixtures { clock, egg_penne, four_hours, fusilli, kilo, no_moisture, penne, usual }
import ./floor { Floor }

// At 4:02 the packer has just begun on silo 0, and the silo for this much more penne has broken.
fn floor_after_breakdown(kilos: Int) -> Floor {
  var floor = Floor(Setup {
    ..usual,
    recipes: [no_moisture],
    lines: [four_hours, four_hours],
    silo_capacities: List.filled(3, 3000 * kilo),
    sensor_error: 0,
  })

  floor.bench.press(fusilli, 3000)
  floor.run_until(clock(0, 1))
  floor.bench.press(penne, 3000, line: 1)
  floor.run_until(clock(4, 1))
  expect floor.run_minute().packers == [:pack(Pack { silo: 0, product: fusilli })]

  floor.bench.press(penne, kilos, line: 1)
  expect floor.bench.plan().grams_at_risk == 0
  floor.bench.report(:broke_down(:silo(2)))
  floor
}

test "a packer drops a new run to make room for pasta that has lost its silo" {
  var floor = floor_after_breakdown(1000)
  orders = floor.bench.plan()
  expect orders.grams_at_risk == 1000 * kilo
  expect orders.packers == [:pack(Pack { silo: 1, product: penne })]

  floor.run_until(clock(5, 42))
  expect floor.bench.plan().grams_at_risk == 0
  floor.run_until(clock(9, 0))
  expect floor.bench.books().2 == 0
}

test "a run that began for pasta at risk isn't dropped for more until the shortest run is up" {
  var floor = floor_after_breakdown(100)
  floor.run_until(clock(4, 12))
  expect floor.bench.plan().grams_at_risk == 0

  floor.run_until(clock(4, 20))
  floor.bench.press(fusilli, 100)
  while floor.bench.now < clock(5, 2) {
    orders = floor.run_minute()
    expect orders.grams_at_risk == 80 * kilo
    expect orders.packers == [:pack(Pack { silo: 1, product: penne })]
  }

  expect floor.bench.plan().packers == [:pack(Pack { silo: 0, product: fusilli })]
  floor.run_until(clock(9, 0))
  expect floor.bench.books().2 == 0
}

test "a repaired packer saves the pasta that another is being cleaned for" {
  var floor = Floor(Setup {
    ..usual,
    lines: [four_hours, four_hours],
    silo_capacities: List.filled(3, 3000 * kilo),
    packer_speeds: List.filled(2, 1200 * kilo),
  })

  floor.bench.report(:broke_down(:packer(1)))
  floor.bench.press(egg_penne, 125)
  floor.run_until(clock(0, 10))
  floor.bench.press(penne, 3750, line: 1)
  floor.run_until(clock(1, 0))
  floor.bench.press(penne, 1000, line: 1)

  floor.run_until(clock(4, 5))
  expect floor.levels[0] == 0
  floor.bench.report(:broke_down(:silo(0)))
  floor.run_until(clock(4, 10))
  floor.bench.report(:broke_down(:silo(2)))
  expect floor.run_minute().packers == [:clean, :idle]

  floor.bench.report(:repaired(:packer(1)))
  expect floor.run_minute().packers == [:idle, :pack(Pack { silo: 1, product: penne })]
  floor.run_until(clock(5, 10))
  floor.bench.report(:cleaned(:packer(0)))
  floor.run_until(clock(9, 0))
  expect floor.bench.books() == (0, 3900, 0)
}
