// Worked examples of a change of drying time. There are two lines that dry for four hours, two
// silos of 3,000 kg and a jammed packer. Pasta loses a fifth of its weight. Weights here are in
// kilograms.

import /plant/books { Books }
import /plant/pasta { Product, hour }
import /plant/reports { DryingTime, Job, Refusal, Report }
import /plant/setup { LineSetup, Recipe, Setup }
import /silorouter { Plant }
import ./bench { Bench, clock, kilo, penne }

const plain = Recipe { has_egg: false, moisture_per_kilo: 200 }
const four_hours = LineSetup { drying_time: 4 * hour, slowest_rate: 0 }

const usual = Setup {
  recipes: [plain],
  lines: [four_hours, four_hours],
  silo_capacities: [3000 * kilo, 3000 * kilo],
  packer_speeds: [0],
  period: 60,
  warning_time: hour,
  shortest_run: hour,
  sensor_error: 20 * kilo,
}

const egg_penne = Product { shape: 1, recipe: 1 }
const with_egg = Setup { ..usual, recipes: [plain, Recipe { ..plain, has_egg: true }] }

fn new_bench(given: Setup = usual) -> Bench { Bench { plant: Plant.new(given) } }

fn drying_time(seconds: Int, line: Int = 0) -> Report { :drying_time(DryingTime { line, seconds }) }

fn job(product: Product, line: Int = 0) -> Report { :job(Job { line, product, rate: 600 * kilo }) }

fn Bench.press_and_plan(edit self, kilos: Int, line: Int = 0, product: Product = penne) {
  @press(product, kilos, line)
  _ = @plan()
}

fn Bench.drying_times(self) -> List<Int> { @plant.status().lines.map(line => line.drying_time) }

// Each lot's dry weight, and when it's due.
fn Bench.dryer(self, line: Int = 0) -> List<(Int, Int)> {
  lots = @plant.dryer_contents(line)
  expect lots.all(lot => lot.grams % kilo == 0 and lot.destination is :silo(_))
  lots.map(lot => (lot.grams / kilo, lot.due))
}

fn books(drying: Int, moisture_lost: Int, stored: Int) -> Books {
  Books { drying: drying * kilo, moisture_lost: moisture_lost * kilo, stored: stored * kilo }
}

test "a longer time holds back its own line's pasta, and no other's" {
  var bench = new_bench()
  bench.report(drying_time(5 * hour))
  for line in 0..2 { bench.press_and_plan(1000, line) }
  expect bench.drying_times() == [5 * hour, 4 * hour]

  _ = bench.plant.plan(clock(4, 0))
  expect bench.plant.books() == books(1000, 200, 800)
  _ = bench.plant.plan(clock(5, 0))
  expect bench.plant.books() == books(0, 400, 1600)
}

test "with a shorter time, pasta is expected when it comes, and isn't thrown out" {
  var bench = new_bench()
  bench.report(drying_time(3 * hour))
  bench.press_and_plan(1000)
  expect bench.plant.plan(clock(2, 58)).arrivals == []
  expect bench.plant.plan(clock(2, 59)).arrivals.map(lot => (lot.grams, lot.due, lot.destination))
    == [(800 * kilo, clock(3, 0), :silo(0))]

  bench.now = clock(3, 0)
  bench.read(800)
  expect bench.plant.books() == books(0, 200, 800)
  expect bench.plan().silos == [:carry_on, :carry_on]
}

test "the order of the reports decides a lot's time, even at the same moment" {
  var bench = new_bench()
  bench.press_and_plan(1000)
  bench.now = clock(1, 0)
  bench.press_and_plan(500)
  bench.report(drying_time(6 * hour))
  bench.press_and_plan(250)
  expect bench.dryer() == [(800, clock(4, 0)), (400, clock(5, 0)), (200, clock(7, 0))]
}

test "a time that's set on a broken line outlasts its repair and a new job" {
  var bench = new_bench()
  bench.report(:broke_down(:line(0)))
  bench.report(drying_time(5 * hour))
  bench.now = clock(0, 30)
  bench.report(:repaired(:line(0)))
  bench.report(job(penne))
  bench.now = clock(1, 0)
  bench.press_and_plan(1000)
  expect bench.dryer() == [(800, clock(6, 0))]
}

test "a bad time is refused with the first reason, and changes nothing" {
  var bench = new_bench()
  save = bench.plant.save()
  (now, report, reason) = each(
    (0, drying_time(each(60, 0, -1, 1_000_001)), Refusal.out_of_range),
    (hour, drying_time(60), Refusal.out_of_range),
    (0, drying_time(0, line: each(2, -1)), Refusal.unknown_machine),
    (-1, drying_time(0, line: 2), Refusal.bad_time),
  )

  var refused: Refusal? = none
  bench.plant.report(now, report) catch refusal { refused = refusal }
  expect refused == reason and bench.plant.save() == save
}

test "any time from just over the period to a million seconds is accepted" {
  seconds = each(61, 1_000_000)
  var bench = new_bench()
  bench.report(drying_time(seconds))
  bench.press_and_plan(1000)
  expect bench.dryer() == [(800, seconds)]
}

test "a line isn't empty until its slowest lot is out, though a later one overtakes that" {
  var bench = new_bench(with_egg)
  bench.press_and_plan(1000, product: egg_penne)
  bench.report(drying_time(hour))
  bench.press_and_plan(500, product: egg_penne)
  bench.report(job(penne))
  expect bench.dryer() == [(400, clock(1, 0)), (800, clock(4, 0))]

  for now in [clock(1, 0), clock(3, 59, 59)] {
    expect bench.plant.plan(now).presses[0].pace is :emptying
    expect bench.plant.report(now, :cleaned(:line(0))) fails :in_use
  }

  bench.now = clock(4, 0)
  expect bench.plan().presses[0].pace is :clean
  bench.report(:cleaned(:line(0)))
  expect bench.plant.books() == books(0, 300, 1200) and bench.drying_times() == [hour, 4 * hour]
}
