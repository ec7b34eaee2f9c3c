// How often pasta is reported makes no difference to its moisture.

import /plant/pasta { hour }
import /plant/setup { LineSetup, Recipe, Setup }
import /silorouter { Plant }
import ./bench { Bench }
import ./fixtures {
  books, drying_time, four_hours, fusilli, jammed, job, kilo, level, penne, pressed, usual,
}

test "a press that reports each second loses its recipe's moisture, even across restarts" {
  set_time_limit(120s)
  restarts = each(false, true)
  var plant = Plant.new(jammed)
  for now in 1..=hour {
    grams = 1000 * kilo * now / hour - plant.total_pressed()
    plant.report(now, pressed(penne, grams))
    if restarts { plant = Plant.restore(plant.save(), jammed) }
    if now % 60 == 0 { _ = plant.plan(now) }
  }

  _ = plant.plan(6 * hour)
  expect plant.books() == books(moisture_lost: 200, stored: 800)
}

test "a part of a gram is carried only on its own line, and until another product is pressed" {
  var plant = Plant.new(Setup { ..jammed, lines: [four_hours, four_hours] })
  (line, grams, dry) = each((1, 1, 1), (0, 0, 1), (0, 1, 0))
  plant.report(0, pressed(penne, 1))
  plant.report(1, pressed(fusilli, grams, line))
  plant.report(2, pressed(penne, 1))
  expect plant.dryer_contents(0).sum(lot => lot.grams) == dry
}

test "a part of a gram outlasts a restart, a new drying time and a breakdown" {
  var bench = Bench(usual)
  for now, product in [penne, penne, fusilli, penne, penne] {
    _ = bench.report_and_plan(now, pressed(product, 3))
  }

  expect bench.plant.dryer_contents(0).map(lot => lot.grams) == [2, 2, 2, 2, 2]

  bench.restart(usual)
  events = [drying_time(0, 5 * hour), :broke_down(:line(0)), :repaired(:line(0)), pressed(penne, 3)]
  for report in events { _ = bench.report_and_plan(5, report) }
  expect bench.plant.dryer_contents(0).map(lot => lot.grams) == [2, 2, 2, 2, 2, 3]
}

// Each press makes penne at the rate that it's told to, and reports its whole grams at an interval
// that divides the period. The real pasta loses exactly its recipe's moisture, and the readings are
// exact.
fn expect_harmless_jam(setup: Setup, rates: [Int], interval: Int, end: Int) {
  var plant = Plant.new(setup)
  for line, rate in rates { plant.report(0, job(penne, rate, line)) }

  // These are in 3,600ths of a gram, and then in milligrams.
  var unreported = rates.map(_ => 0)
  var drying = Map<(Size, Int), Int>(), levels = setup.silo_capacities.map(_ => 0)
  for start in 0..end by setup.period {
    orders = plant.plan(start)
    expect orders.grams_at_risk == 0
    for now in start + interval..=start + setup.period by interval {
      for line, press in orders.presses {
        unreported[line] += press.rate * interval
        grams = unreported[line] / hour
        unreported[line] %= hour
        if grams == 0 { continue }

        plant.report(now, pressed(penne, grams, line))
        due = now + setup.lines[line].drying_time
        drying[(line, due)] = grams * (1000 - setup.recipes[0].moisture_per_kilo)
      }
    }

    // What the library has wrong about a lot's weight lands with its first part.
    for lot in orders.arrivals { drying[(lot.line, lot.due)] -= lot.grams * 1000 }
    for lot in orders.arrivals {
      error = drying.swap_remove((lot.line, lot.due)) else 0
      if lot.destination is :silo(silo) { levels[silo] += lot.grams * 1000 + error }
    }

    for silo, milligrams in levels {
      expect milligrams <= (setup.silo_capacities[silo] + setup.sensor_error) * 1000
      plant.report(start + setup.period, level(silo, milligrams.ceil_div(1000)))
    }
  }

  expect plant.books().scrapped == 0
  expect plant.books().stored > setup.silo_capacities.sum() * 9 / 10
}

test "a jam costs no pasta, though the press reports each second" {
  set_time_limit(120s)
  setup = Setup {
    ..jammed,
    lines: [LineSetup { ..four_hours, slowest_rate: 300 * kilo }],
    silo_capacities: List.filled(2, 20_000 * kilo),
    sensor_error: 5 * kilo,
  }

  expect_harmless_jam(setup, [1000 * kilo], interval: 1, end: 70 * hour)
}

type Rate = Int where 10 * kilo <= it <= 1000 * kilo
type Moisture = Int where 0 <= it <= 500

test "no way of reporting makes a jam cost pasta, though several presses share the last gram of room" (
  rates: [Rate; 3],
  moisture_per_kilo: Moisture,
) {
  count = each(1, 3)
  setup = Setup {
    ..jammed,
    recipes: [Recipe { has_egg: false, moisture_per_kilo }],
    lines: List.filled(count, LineSetup { drying_time: 120, slowest_rate: 0 }),
    silo_capacities: List.filled(2, rates[..count].sum() / 20),
    warning_time: 60,
    sensor_error: 2 * count,
  }

  expect_harmless_jam(setup, rates[..count], interval: each(1, 20, 60), end: hour / 3)
}
