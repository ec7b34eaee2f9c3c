// Pasta that turns up in a silo after it has read 0. Weights here are in kilograms.

import /plant/orders as instructions { Orders, Pack }
import /plant/setup { Setup }
import /silorouter { Plant }
import ./bench { Bench }
import ./fixtures {
  clock, egg_penne, four_hours, fusilli, job, kilo, level, one_silo, penne, usual,
}
import ./old_saves { bytes_of, v1_ordered_cleaned, v1_ordered_scrapped }

fn Bench.read_next_minute(edit self, kilos: Int) -> Orders {
  @now += 60
  @read(kilos)
  @plan()
}

// Silo 0 had 2,000 kg of egg pasta and the packer, and has read 0 at 4:01. Any second line has a
// plain job.
fn ordered_cleaned(setup: Setup) -> Bench {
  var bench = Bench(setup)
  bench.press(egg_penne, 2500)
  bench.wait_until(clock(1, 0))
  if setup.lines.size > 1 { bench.report(job(penne, 600 * kilo, line: 1)) }

  bench.wait_until(clock(3, 59))
  _ = bench.read_next_minute(2000)
  expect bench.read_next_minute(0).silos[0] is :clean
  bench
}

fn expect_packed_after_all(take bench: Bench) {
  orders = bench.read_next_minute(1980)
  expect orders.silos[0] is :carry_on and bench.plant.status().silos[0].has_egg
  expect orders.packers == [:pack(Pack { silo: 0, product: egg_penne })]
  expect bench.books() == (1980, 20, 0)
  expect bench.read_next_minute(0).silos[0] is :clean
}

test "egg pasta is packed after a false 0, even if plain pasta is waiting for its silo" {
  setup = each(usual, Setup { ..one_silo, lines: [four_hours, four_hours] })
  expect_packed_after_all(ordered_cleaned(setup))
}

test "egg pasta that turns up while its silo is broken is packed after the repair" {
  var bench = ordered_cleaned(usual)
  _ = bench.report_and_plan(clock(4, 2), :broke_down(:silo(0)))
  orders = bench.read_next_minute(1980)
  expect orders.silos[0] is :carry_on and orders.packers == [:idle]
  expect bench.books() == (1980, 20, 0)

  repaired = bench.report_and_plan(clock(4, 4), :repaired(:silo(0)))
  expect repaired.packers == [:pack(Pack { silo: 0, product: egg_penne })]
  expect bench.plant.status().silos[0].has_egg
}

test "pasta that turns up in a silo that's gone to another job is thrown out, but stays packed" {
  var bench = Bench(one_silo)
  bench.press_and_plan(penne, 2500)
  _ = bench.report_and_plan(clock(4, 0), level(0, 2000 * kilo))
  _ = bench.read_next_minute(0)
  _ = bench.report_and_plan(clock(4, 1), job(fusilli, 600 * kilo))

  orders = bench.read_next_minute(1980)
  expect orders.silos == [:empty_to_scrap] and orders.packers == [:idle]
  expect orders.presses[0].pace is :no_room and bench.books() == (0, 2000, 0)
  expect bench.read_next_minute(0).silos == [:clean] and bench.books() == (0, 2000, 0)
}

test "pasta that turns up after a cleaning is thrown out, however often it reads 0" {
  var bench = ordered_cleaned(usual)
  bench.report(:cleaned(:silo(0)))
  expect bench.plan().packers == [:idle]
  for kilos in [300, 0, 300] {
    orders = bench.read_next_minute(kilos)
    expect orders.silos[0] == if kilos == 0 { :clean } else { :empty_to_scrap }
    expect orders.packers == [:idle] and bench.books() == (0, 2000, 0)
  }
}

test "egg pasta that lands on unexplained pasta doesn't make it fit to pack after a 0" {
  var bench = Bench(one_silo)
  bench.press(egg_penne, 2500)
  _ = bench.plan()
  bench.read(300)
  bench.now = clock(4, 0)
  for kilos in [2300, 0, 2300, 0] {
    orders = bench.read_next_minute(kilos)
    expect orders.silos[0] == if kilos == 0 { :clean } else { :empty_to_scrap }
  }

  expect bench.books() == (0, 0, 2000)
}

type Kilos = Int where 1 <= it <= 3000
type Event = reading(Kilos) | zero | cleaned | plain_job(Bool) | broken(Bool) | restart | plan

test "an emptied egg silo's pasta is packed until a cleaning is reported, and then thrown out" (
  events: List<Event>,
) {
  setup = Setup { ..one_silo, lines: [four_hours, four_hours] }
  var bench = ordered_cleaned(setup), has_pasta = false, was_cleaned = false, is_broken = false
  for event in events {
    match event {
      :reading(kilos) => {
        bench.read(kilos)
        has_pasta = true
      }
      :zero => {
        bench.read(0)
        has_pasta = false
      }
      :cleaned => if not has_pasta {
        bench.report(:cleaned(:silo(0)))
        was_cleaned = true
      }
      :plain_job(is_on) => bench.report(job(penne, if is_on { kilo } else { 0 }, line: 1))
      :broken(breaks) => {
        bench.report(if breaks { :broke_down(:silo(0)) } else { :repaired(:silo(0)) })
        is_broken = breaks
      }
      :restart => bench.restart(setup)
      :plan => {
        orders = bench.plan()
        is_good = has_pasta and not was_cleaned
        expect (orders.silos[0] is :empty_to_scrap) == (has_pasta and was_cleaned)
        expect (orders.packers[0] is :pack(_)) == (is_good and not is_broken)
        expect bench.plant.status().silos[0].has_egg != was_cleaned
      }
    }
  }
}

fn restored(hex: [Text]) -> Bench {
  plant = Plant.restore(bytes_of(hex), one_silo)
  Bench { now: plant.status().now, plant }
}

test "an order to clean that version 1 saved is withdrawn too" {
  expect_packed_after_all(restored(v1_ordered_cleaned))
}

test "what version 1 ordered thrown out is booked as scrap, even after a false reading" {
  var bench = restored(v1_ordered_scrapped)
  expect bench.books() == (1980, 20, 0)
  _ = bench.read_next_minute(each(0, 1980, 2500))
  expect bench.read_next_minute(1000).silos == [:empty_to_scrap]
  expect bench.read_next_minute(0).silos == [:clean]
  expect bench.books() == (0, 20, 1980)
}
