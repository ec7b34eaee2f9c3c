// How a packer with time to spare helps a product that's too fast for another. A Floor's rates
// are in kilograms an hour, and a Factory's in grams.

import /plant/pasta { Product, hour }
import /plant/setup { Setup }
import ./draws { Capacity, JamHours, Margin, Rate, dried, jam_all, with_margin }
import ./factory { Factory, turn }
import ./fixtures {
  clock, day, egg_fusilli, egg_penne, farfalle, four_hours, fusilli, kilo, penne, usual,
}
import ./floor { Floor }

const month = 30 * day
const ton = 1000 * kilo

// It has a line, a packer and four silos for each job, and a changeover takes ten minutes.
fn floor_making(jobs: [(Product, Int)], capacity: Int = 3000, speed: Int = 1200) -> Floor {
  setup = Setup {
    ..usual,
    lines: List.filled(jobs.size, four_hours),
    silo_capacities: List.filled(4 * jobs.size, capacity * kilo),
    packer_speeds: List.filled(jobs.size, speed * kilo),
  }

  var floor = Floor(setup, changeover_time: 600)
  for line, (product, rate) in jobs { floor.make(product, rate, line) }
  floor
}

// How much a line has pressed in a month, as a percentage of this rate.
fn percent_pressed(floor: Floor, line: Int, rate: Int) -> Int {
  100 * floor.presses[line].pressed / (rate * kilo * month / hour)
}

fn expect_all_to_keep_pace(take floor: Floor, rates: [Int]) {
  floor.run_until(month)
  for line, rate in rates { expect percent_pressed(floor, line, rate) >= 95 }
  for packer in floor.packers {
    times = packer.changed_over_at
    for at in 1..times.size { expect times[at] - times[at - 1] >= hour }
  }

  expect floor.bench.plant.books().scrapped == 0
}

// Runs for a month, with these lines always at full speed and each packer on its first product.
fn run_without_help(edit floor: Floor, steady_lines: [Int]) {
  while floor.bench.now < month {
    orders = floor.run_minute()
    expect steady_lines.all(line => orders.presses[line].pace is :full_speed)
    expect not orders.packers.has(:clean)
  }

  expect floor.packers.all(packer => packer.changed_over_at.is_empty())
  expect floor.bench.plant.books().scrapped == 0
}

test "a line that's too fast for one packer keeps its pace, and so does its helper's" {
  set_time_limit(120s)
  expect_all_to_keep_pace(floor_making([(penne, 2000), (fusilli, 400)]), [2000, 400])
}

test "a line that's too fast for one packer regains its pace after a jam" {
  set_time_limit(120s)
  var floor = floor_making([(penne, 2000), (fusilli, 400)])
  floor.run_until(clock(10, 0))
  floor.set_speed(0)
  floor.run_until(clock(each(13, 20), 0))
  floor.set_speed(1200)
  expect_all_to_keep_pace(floor, [2000, 400])
}

test "three packers keep up with three lines, though one is too fast for any of them" {
  set_time_limit(120s)
  jobs = [(penne, 3000), (fusilli, 1000), (farfalle, 500)]
  expect_all_to_keep_pace(floor_making(jobs, capacity: 4000, speed: 1500), [3000, 1000, 500])
}

test "no packer changes over while each keeps up with its own product" {
  set_time_limit(120s)
  var floor = floor_making([(penne, 1400), (fusilli, 400)])
  run_without_help(edit floor, steady_lines: [0, 1])
}

test "no packer helps if that would take a cleaning" {
  set_time_limit(120s)
  var floor = floor_making([(penne, 2000), (egg_fusilli, 400)])
  run_without_help(edit floor, steady_lines: [1])
  expect percent_pressed(floor, 0, 2000) == 76
}

test "no packer helps if the packers together can't keep up" {
  set_time_limit(120s)
  var floor = floor_making([(penne, 2000), (fusilli, 1400)])
  run_without_help(edit floor, steady_lines: [1])
  expect floor.bench.plant.books().packed / ton == 1661
}

test "changeovers don't waste the packers of a plant that has little to spare" {
  set_time_limit(120s)
  var floor = floor_making([(penne, 1600), (fusilli, 1350)])
  floor.run_until(month)
  books = floor.bench.plant.books()
  expect books.packed >= 1600 * ton and books.scrapped == 0
}

type JobRates = List<Rate> where 1 <= it.size <= 4
type Share = Int where 1 <= it <= 4
type Shares = List<Share> where 2 <= it.size <= 3

// It makes a shape at each rate. Its packers divide this much speed by their shares.
fn factory_making(
  rates: [Int],
  speed: Int,
  shares: [Share],
  take capacities: List<Int>,
) -> Factory {
  speeds = shares.map(share => speed * share / shares.sum())
  var factory = Factory(capacities, speeds, line_count: rates.size)
  for line, rate in rates {
    factory.start_job(line, Product { shape: line, recipe: 0 }, rate)
  }

  factory
}

fn expect_full_speed(rates: [Int], shares: [Share], margin: Margin, jam: JamHours?) {
  // Changeovers take up to a twelfth of the packers' time, and each silo holds two hours' pasta.
  all = dried(rates.sum())
  capacities = List.filled(shares.size + 2 * rates.size + 2, 2 * all)
  var factory = factory_making(rates, with_margin(all * 12 / 11, margin), shares, capacities)
  _ = factory.run(60)
  if jam is some(hours) { jam_all(edit factory, hours) }
  _ = factory.run(7 * day / turn)
  for orders in factory.run(day / turn) {
    expect orders.presses.all(press => press.pace is :full_speed)
  }
}

test "no press is slowed for good while the packers together have time to spare" (
  rates: JobRates,
  shares: Shares,
  margin: Margin,
  jam: JamHours,
) {
  expect_full_speed(rates, shares, margin, if each(false, true) { jam } else { none })
}

test "a fast helper doesn't stay on a trickle while a slow packer has the backlog's silo" {
  expect_full_speed([997, 1221, 1137, 600], shares: [4, 1], margin: 18, jam: 1)
}

test "no silo waits for good while packers help, however little room and time they have" (
  rates: [Rate; 3],
  shares: Shares,
  percent_to_spare: u8,
  capacities: [Capacity; 6],
  jam: JamHours,
) {
  speed = dried(rates.sum()) * (100 + Int(percent_to_spare)) / 100
  var factory = factory_making(rates, speed, shares, copy capacities[..])
  jam_all(edit factory, jam)

  // That's long enough for each silo to have a shortest run, and to be packed out twice.
  slowest = factory.setup.packer_speeds.min() else panic("it has packers")
  longest = capacities.sum(grams => factory.setup.shortest_run + 2 * grams * hour / slowest)
  is_help_needed = factory.setup.packer_speeds.all(it => it < dried(max(rates[1], rates[2])))
  var waiting_since = [factory.now; 6]
  for elapsed in 0..3 * longest by turn {
    // What's left of a job that's over has no press to speak for it. Packers that each keep up with
    // a product of their own needn't leave for it until they've caught up.
    if is_help_needed and elapsed / turn == longest / turn { factory.start_job(0, penne, 0) }

    for order in factory.run(1)[0].packers {
      if order is :pack(pack) { waiting_since[pack.silo] = factory.now }
    }

    for silo, bin in factory.bins {
      if bin.grams == 0 { waiting_since[silo] = factory.now }
      expect factory.now - waiting_since[silo] <= longest
    }
  }
}

// How much of a packer's time a product takes, in percent.
type Load = Int where 5 <= it <= 45

// Two packers of 2,400 grams an hour, and a product that's too fast for either.
fn factory_with_fast(fast: Product, slow: Product, loads: (Load, Load)) -> Factory {
  var factory = Factory(List.filled(6, 3000), [2400, 2400])
  factory.start_job(0, slow, 30 * loads.0)
  factory.start_job(1, fast, 30 * (100 + loads.1))
  _ = factory.run(60)
  factory
}

test "no run is cut short to help, or to go back, even after a jam" (
  loads: (Load, Load),
  jam: JamHours,
) {
  var factory = factory_with_fast(penne, fusilli, loads)
  jam_all(edit factory, jam)
  for _ in 0..3 * day / turn {
    began = factory.baggers.map(bagger => bagger.run_began)
    _ = factory.run(1)
    for packer, bagger in factory.baggers {
      length = bagger.run_began - began[packer]
      expect length == 0 or length >= factory.setup.shortest_run
    }
  }
}

test "no packer goes between egg and plain pasta to help, even after a jam" (
  loads: (Load, Load),
  jam: JamHours,
) {
  (fast, slow) = each((fusilli, egg_penne), (egg_penne, fusilli))
  var factory = factory_with_fast(fast, slow, loads)
  jam_all(edit factory, jam)
  _ = factory.run(3 * day / turn)
  expect factory.changeovers == 2  // Each packer is set up once.
}
