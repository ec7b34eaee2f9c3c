// How the packers work off a backlog.

import /plant/pasta { Product, hour }
import /plant/setup { LineSetup, Setup }
import ./factory { Factory, turn }
import ./fixtures { clock, day, egg_penne, four_hours, fusilli, kilo, penne, usual }
import ./floor { Floor }

test "a press regains its pace after a jam, though its packer is only a little faster" {
  set_time_limit(120s)
  var floor = Floor(Setup {
    ..usual,
    lines: [LineSetup { ..four_hours, slowest_rate: each(200, 0) * kilo }],
    packer_speeds: [1200 * kilo],
  })

  floor.make(penne, 1400)
  floor.run_until(clock(10, 0))
  floor.set_speed(0)
  floor.run_until(clock(10 + each(2..11), 0))
  floor.set_speed(1200)
  floor.run_until(4 * day)
  while floor.bench.now < 30 * day { expect floor.run_minute().presses[0].pace is :full_speed }
  expect floor.bench.plant.books().packed >= 780_000 * kilo
}

test "no silo waits for a day, though the packer is slower than the press" {
  var floor = Floor(Setup { ..usual, silo_capacities: List.filled(3, 3000 * kilo) })
  var waiting_since = [0; 3]
  floor.make(penne, 1000)
  while floor.bench.now < 30 * day {
    if floor.run_minute().packers[0] is :pack(pack) { waiting_since[pack.silo] = floor.bench.now }
    for silo, grams in floor.levels {
      if grams == 0 { waiting_since[silo] = floor.bench.now }
      expect floor.bench.now - waiting_since[silo] < day
    }
  }

  expect floor.bench.plant.books().packed >= 425_000 * kilo
}

type Rate = Int where 600 <= it <= 3000
type JamHours = Int where 1 <= it <= 12
type SiloCount = Int where 2 <= it <= 4

// How much more there is of something than the presses need, in percent.
type Margin = Int where 10 <= it <= 60

fn with_margin(needed: Int, margin: Margin) -> Int { needed * (100 + margin) / 100 }

fn dried(grams: Int) -> Int { grams * 4 / 5 }

// After a jam, the packer has five days to work off the backlog.
fn expect_recovery(take factory: Factory, jam: JamHours) {
  _ = factory.run(60)
  factory.set_speed(0, 0)
  _ = factory.run(jam * hour / turn)
  factory.set_speed(0, factory.setup.packer_speeds[0])
  _ = factory.run(5 * day / turn)
  for orders in factory.run(day / turn) {
    expect orders.presses.all(press => press.pace is :full_speed | :idle)
  }
}

test "no jam slows a press for good, if its packer is faster and its silos are large enough" (
  rate: Rate,
  silos: SiloCount,
  margins: (Margin, Margin),
  jam: JamHours,
) {
  // The line dries for two hours, and the warning time is one.
  room = with_margin(3 * dried(rate), margins.0)
  var factory = Factory(List.filled(silos, room / silos), [with_margin(dried(rate), margins.1)])
  factory.start_job(1, penne, rate)
  expect_recovery(factory, jam)
}

test "no jam slows a press for good, if two products share a packer that's faster than both" (
  rates: (Rate, Rate),
  margin: Margin,
  jam: JamHours,
) {
  // Changeovers take up to a twelfth of the packer's time, and each silo holds two hours' pasta.
  both = dried(rates.0 + rates.1)
  var factory = Factory(List.filled(6, 2 * both), [with_margin(both * 12 / 11, margin)])
  factory.start_job(0, penne, rates.0)
  factory.start_job(1, fusilli, rates.1)
  expect_recovery(factory, jam)
}

type Capacity = Int where 500 <= it <= 3000

test "no silo waits for good, whatever the rates, the speed and the jam" (
  rates: (Rate, Rate),
  speed: Rate,
  capacities: [Capacity; 4],
  jam: JamHours,
) {
  var factory = Factory(copy capacities[..], [speed])
  factory.start_job(0, penne, rates.0)
  factory.start_job(1, each(penne, fusilli), rates.1)

  // That's long enough for each silo to have a shortest run, and to be packed out twice.
  longest = capacities.sum(grams => factory.setup.shortest_run + 2 * grams * hour / speed)
  factory.set_speed(0, 0)
  _ = factory.run(jam * hour / turn)
  factory.set_speed(0, speed)

  var waiting_since = [factory.now; 4]
  for _ in 0..3 * longest / turn {
    if factory.run(1)[0].packers[0] is :pack(pack) { waiting_since[pack.silo] = factory.now }
    for silo, bin in factory.bins {
      if bin.grams == 0 { waiting_since[silo] = factory.now }
      expect factory.now - waiting_since[silo] <= longest
    }
  }
}

type JobRates = List<Rate> where 1 <= it.size <= 4
type Share = Int where 1 <= it <= 4
type Shares = List<Share> where 2 <= it.size <= 3

// It makes a shape at each rate. Its packers divide this much speed by their shares.
fn factory_making(
  rates: [Int],
  speed: Int,
  shares: [Share],
  take capacities: List<Int>,
) -> Factory {
  speeds = shares.map(share => speed * share / shares.sum())
  var factory = Factory(capacities, speeds, line_count: rates.size)
  for line, rate in rates {
    factory.start_job(line, Product { shape: line, recipe: 0 }, rate)
  }

  factory
}

fn jam_all(edit factory: Factory, jam: JamHours) {
  for packer in 0..factory.baggers.size { factory.set_speed(packer, 0) }
  _ = factory.run(jam * hour / turn)
  for packer, speed in copy factory.setup.packer_speeds { factory.set_speed(packer, speed) }
}

fn expect_full_speed(rates: [Int], shares: [Share], margin: Margin, jam: JamHours?) {
  // Changeovers take up to a twelfth of the packers' time, and each silo holds two hours' pasta.
  all = dried(rates.sum())
  capacities = List.filled(shares.size + 2 * rates.size + 2, 2 * all)
  var factory = factory_making(rates, with_margin(all * 12 / 11, margin), shares, capacities)
  _ = factory.run(60)
  if jam is some(hours) { jam_all(edit factory, hours) }
  _ = factory.run(7 * day / turn)
  for orders in factory.run(day / turn) {
    expect orders.presses.all(press => press.pace is :full_speed)
  }
}

test "no press is slowed for good while the packers together have time to spare" (
  rates: JobRates,
  shares: Shares,
  margin: Margin,
  jam: JamHours,
) {
  expect_full_speed(rates, shares, margin, if each(false, true) { jam } else { none })
}

test "a fast helper doesn't stay on a trickle while a slow packer has the backlog's silo" {
  expect_full_speed([997, 1221, 1137, 600], shares: [4, 1], margin: 18, jam: 1)
}

test "no silo waits for good while packers help, however little room and time they have" (
  rates: [Rate; 3],
  shares: Shares,
  percent_to_spare: u8,
  capacities: [Capacity; 6],
  jam: JamHours,
) {
  speed = dried(rates.sum()) * (100 + Int(percent_to_spare)) / 100
  var factory = factory_making(rates, speed, shares, copy capacities[..])
  jam_all(edit factory, jam)

  // That's long enough for each silo to have a shortest run, and to be packed out twice.
  slowest = factory.setup.packer_speeds.min() else panic("it has packers")
  longest = capacities.sum(grams => factory.setup.shortest_run + 2 * grams * hour / slowest)
  is_help_needed = factory.setup.packer_speeds.all(it => it < dried(max(rates[1], rates[2])))
  var waiting_since = [factory.now; 6]
  for elapsed in 0..3 * longest by turn {
    // What's left of a job that's over has no press to speak for it. Packers that each keep up with
    // a product of their own needn't leave for it until they've caught up.
    if is_help_needed and elapsed / turn == longest / turn { factory.start_job(0, penne, 0) }

    for order in factory.run(1)[0].packers {
      if order is :pack(pack) { waiting_since[pack.silo] = factory.now }
    }

    for silo, bin in factory.bins {
      if bin.grams == 0 { waiting_since[silo] = factory.now }
      expect factory.now - waiting_since[silo] <= longest
    }
  }
}

// How much of a packer's time a product takes, in percent.
type Load = Int where 5 <= it <= 45

// Two packers of 2,400 grams an hour, and a product that's too fast for either.
fn factory_with_fast(fast: Product, slow: Product, loads: (Load, Load)) -> Factory {
  var factory = Factory(List.filled(6, 3000), [2400, 2400])
  factory.start_job(0, slow, 30 * loads.0)
  factory.start_job(1, fast, 30 * (100 + loads.1))
  _ = factory.run(60)
  factory
}

test "no run is cut short to help, or to go back, even after a jam" (
  loads: (Load, Load),
  jam: JamHours,
) {
  var factory = factory_with_fast(penne, fusilli, loads)
  jam_all(edit factory, jam)
  for _ in 0..3 * day / turn {
    began = factory.baggers.map(bagger => bagger.run_began)
    _ = factory.run(1)
    for packer, bagger in factory.baggers {
      length = bagger.run_began - began[packer]
      expect length == 0 or length >= factory.setup.shortest_run
    }
  }
}

test "no packer goes between egg and plain pasta to help, even after a jam" (
  loads: (Load, Load),
  jam: JamHours,
) {
  (fast, slow) = each((fusilli, egg_penne), (egg_penne, fusilli))
  var factory = factory_with_fast(fast, slow, loads)
  jam_all(edit factory, jam)
  _ = factory.run(3 * day / turn)
  expect factory.changeovers == 2  // Each packer is set up once.
}
