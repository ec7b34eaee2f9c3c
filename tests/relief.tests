// A clean packer takes over from one that's waiting for its cleaning. Weights here are in
// kilograms.

import /plant/orders as instructions { Pack }
import /plant/setup { Setup }
import ./fixtures { clock, egg_penne, four_hours, kilo, penne, usual }
import ./floor { Floor }

test "a repaired packer saves the pasta that another is being cleaned for" {
  var floor = Floor(Setup {
    ..usual,
    lines: [four_hours, four_hours],
    silo_capacities: List.filled(3, 3000 * kilo),
    packer_speeds: List.filled(2, 1200 * kilo),
  })

  floor.bench.report(:broke_down(:packer(1)))
  floor.bench.press(egg_penne, 125)
  floor.run_until(clock(0, 10))
  floor.bench.press(penne, 3750, line: 1)
  floor.run_until(clock(1, 0))
  floor.bench.press(penne, 1000, line: 1)

  floor.run_until(clock(4, 5))
  expect floor.levels[0] == 0
  floor.bench.report(:broke_down(:silo(0)))
  floor.run_until(clock(4, 10))
  floor.bench.report(:broke_down(:silo(2)))
  expect floor.run_minute().packers == [:clean, :idle]

  floor.bench.report(:repaired(:packer(1)))
  expect floor.run_minute().packers == [:idle, :pack(Pack { silo: 1, product: penne })]
  floor.run_until(clock(5, 10))
  floor.bench.report(:cleaned(:packer(0)))
  floor.run_until(clock(9, 0))
  expect floor.bench.books() == (0, 3900, 0)
}
