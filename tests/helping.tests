// How a packer with time to spare helps a product that's too fast for another. Rates here are in
// kilograms an hour.

import /plant/pasta { Product, hour }
import /plant/setup { Setup }
import ./fixtures { clock, day, egg_fusilli, farfalle, four_hours, fusilli, kilo, penne, usual }
import ./floor { Floor }

const month = 30 * day
const ton = 1000 * kilo

// It has a line, a packer and four silos for each job, and a changeover takes ten minutes.
fn floor_making(jobs: [(Product, Int)], capacity: Int = 3000, speed: Int = 1200) -> Floor {
  setup = Setup {
    ..usual,
    lines: List.filled(jobs.size, four_hours),
    silo_capacities: List.filled(4 * jobs.size, capacity * kilo),
    packer_speeds: List.filled(jobs.size, speed * kilo),
  }

  var floor = Floor(setup, changeover_time: 600)
  for line, (product, rate) in jobs { floor.make(product, rate, line) }
  floor
}

// How much a line has pressed in a month, as a percentage of this rate.
fn percent_pressed(floor: Floor, line: Int, rate: Int) -> Int {
  100 * floor.presses[line].pressed / (rate * kilo * month / hour)
}

fn expect_all_to_keep_pace(take floor: Floor, rates: [Int]) {
  floor.run_until(month)
  for line, rate in rates { expect percent_pressed(floor, line, rate) >= 95 }
  for packer in floor.packers {
    times = packer.changed_over_at
    for at in 1..times.size { expect times[at] - times[at - 1] >= hour }
  }

  expect floor.bench.plant.books().scrapped == 0
}

// Runs for a month, with these lines always at full speed and each packer on its first product.
fn run_without_help(edit floor: Floor, steady_lines: [Int]) {
  while floor.bench.now < month {
    orders = floor.run_minute()
    expect steady_lines.all(line => orders.presses[line].pace is :full_speed)
    expect not orders.packers.has(:clean)
  }

  expect floor.packers.all(packer => packer.changed_over_at.is_empty())
  expect floor.bench.plant.books().scrapped == 0
}

test "a line that's too fast for one packer keeps its pace, and so does its helper's" {
  set_time_limit(120s)
  expect_all_to_keep_pace(floor_making([(penne, 2000), (fusilli, 400)]), [2000, 400])
}

test "a line that's too fast for one packer regains its pace after a jam" {
  set_time_limit(120s)
  var floor = floor_making([(penne, 2000), (fusilli, 400)])
  floor.run_until(clock(10, 0))
  floor.set_speed(0)
  floor.run_until(clock(each(13, 20), 0))
  floor.set_speed(1200)
  expect_all_to_keep_pace(floor, [2000, 400])
}

test "three packers keep up with three lines, though one is too fast for any of them" {
  set_time_limit(120s)
  jobs = [(penne, 3000), (fusilli, 1000), (farfalle, 500)]
  expect_all_to_keep_pace(floor_making(jobs, capacity: 4000, speed: 1500), [3000, 1000, 500])
}

test "no packer changes over while each keeps up with its own product" {
  set_time_limit(120s)
  var floor = floor_making([(penne, 1400), (fusilli, 400)])
  run_without_help(edit floor, steady_lines: [0, 1])
}

test "no packer helps if that would take a cleaning" {
  set_time_limit(120s)
  var floor = floor_making([(penne, 2000), (egg_fusilli, 400)])
  run_without_help(edit floor, steady_lines: [1])
  expect percent_pressed(floor, 0, 2000) == 76
}

test "no packer helps if the packers together can't keep up" {
  set_time_limit(120s)
  var floor = floor_making([(penne, 2000), (fusilli, 1400)])
  run_without_help(edit floor, steady_lines: [1])
  expect floor.bench.plant.books().packed / ton == 1661
}

test "changeovers don't waste the packers of a plant that has little to spare" {
  set_time_limit(120s)
  var floor = floor_making([(penne, 1600), (fusilli, 1350)])
  floor.run_until(month)
  books = floor.bench.plant.books()
  expect books.packed >= 1600 * ton and books.scrapped == 0
}
