// How the packers work off a backlog.

import /plant/orders as instructions { Pack, PackerOrder }
import /plant/pasta { hour }
import /plant/setup { LineSetup, Setup }
import ./bench { Bench }
import ./draws { Capacity, JamHours, Margin, Rate, dried, jam_all, with_margin }
import ./factory { Factory, turn }
import ./fixtures { clock, day, four_hours, fusilli, kilo, level, penne, pressed, usual }
import ./floor { Floor }

test "a press regains its pace after a jam, though its packer is only a little faster" {
  set_time_limit(120s)
  var floor = Floor(Setup {
    ..usual,
    lines: [LineSetup { ..four_hours, slowest_rate: each(200, 0) * kilo }],
    packer_speeds: [1200 * kilo],
  })

  floor.make(penne, 1400)
  floor.run_until(clock(10, 0))
  floor.set_speed(0)
  floor.run_until(clock(10 + each(2..11), 0))
  floor.set_speed(1200)
  floor.run_until(4 * day)
  while floor.bench.now < 30 * day { expect floor.run_minute().presses[0].pace is :full_speed }
  expect floor.bench.plant.books().packed >= 780_000 * kilo
}

test "no silo waits for a day, though the packer is slower than the press" {
  var floor = Floor(Setup { ..usual, silo_capacities: List.filled(3, 3000 * kilo) })
  var waiting_since = [0; 3]
  floor.make(penne, 1000)
  while floor.bench.now < 30 * day {
    if floor.run_minute().packers[0] is :pack(pack) { waiting_since[pack.silo] = floor.bench.now }
    for silo, grams in floor.levels {
      if grams == 0 { waiting_since[silo] = floor.bench.now }
      expect floor.bench.now - waiting_since[silo] < day
    }
  }

  expect floor.bench.plant.books().packed >= 425_000 * kilo
}

test "a spare packer joins another once a silo has waited the shortest run, even one under a period" {
  shortest_run = each(0, 60)
  var bench = Bench(Setup {
    ..usual,
    silo_capacities: List.filled(3, 3000 * kilo),
    packer_speeds: List.filled(2, 600 * kilo),
    shortest_run,
  })

  bench.press_and_plan(penne, 3750)
  bench.press_and_plan(fusilli, 125)
  _ = bench.report_and_plan(clock(0, 1, 30), pressed(penne, 125 * kilo))
  expect bench.plant.plan(clock(4, 0)).packers
    == [:pack(Pack { silo: 0, product: penne }), :pack(Pack { silo: 1, product: fusilli })]
  expect bench.report_and_plan(clock(4, 1, 29), level(1, 0)).packers[1] is :idle

  joins = PackerOrder.pack(Pack { silo: 2, product: penne })
  for now in [clock(4, 1, 30), clock(4, 2, 28)] {
    expect bench.plant.plan(now).packers[1] == if shortest_run == 0 { joins } else { :idle }
  }

  expect bench.plant.plan(clock(4, 2, 29)).packers[1] == joins
}

type SiloCount = Int where 2 <= it <= 4

// After a jam, the packer has five days to work off the backlog.
fn expect_recovery(take factory: Factory, jam: JamHours) {
  _ = factory.run(60)
  jam_all(edit factory, jam)
  _ = factory.run(5 * day / turn)
  for orders in factory.run(day / turn) {
    expect orders.presses.all(press => press.pace is :full_speed | :idle)
  }
}

test "no jam slows a press for good, if its packer is faster and its silos are large enough" (
  rate: Rate,
  silos: SiloCount,
  margins: (Margin, Margin),
  jam: JamHours,
) {
  // The line dries for two hours, and the warning time is one.
  room = with_margin(3 * dried(rate), margins.0)
  var factory = Factory(List.filled(silos, room / silos), [with_margin(dried(rate), margins.1)])
  factory.start_job(1, penne, rate)
  expect_recovery(factory, jam)
}

test "no jam slows a press for good, if two products share a packer that's faster than both" (
  rates: (Rate, Rate),
  margin: Margin,
  jam: JamHours,
) {
  // Changeovers take up to a twelfth of the packer's time, and each silo holds two hours' pasta.
  both = dried(rates.0 + rates.1)
  var factory = Factory(List.filled(6, 2 * both), [with_margin(both * 12 / 11, margin)])
  factory.start_job(0, penne, rates.0)
  factory.start_job(1, fusilli, rates.1)
  expect_recovery(factory, jam)
}

test "no silo waits for good, whatever the rates, the speed and the jam" (
  rates: (Rate, Rate),
  speed: Rate,
  capacities: [Capacity; 4],
  jam: JamHours,
) {
  var factory = Factory(copy capacities[..], [speed])
  factory.start_job(0, penne, rates.0)
  factory.start_job(1, each(penne, fusilli), rates.1)

  // That's long enough for each silo to have a shortest run, and to be packed out twice.
  longest = capacities.sum(grams => factory.setup.shortest_run + 2 * grams * hour / speed)
  jam_all(edit factory, jam)

  var waiting_since = [factory.now; 4]
  for _ in 0..3 * longest / turn {
    if factory.run(1)[0].packers[0] is :pack(pack) { waiting_since[pack.silo] = factory.now }
    for silo, bin in factory.bins {
      if bin.grams == 0 { waiting_since[silo] = factory.now }
      expect factory.now - waiting_since[silo] <= longest
    }
  }
}
