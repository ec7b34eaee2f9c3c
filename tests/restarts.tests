// Worked examples of a restart, with the usual setup.

import /plant/orders as instructions { Arrival, Pack }
import /plant/pasta { Product, hour }
import /plant/setup { LineSetup, Recipe, Setup }
import /plant/status { LineStatus, PackerStatus, SiloStatus, Status }
import /silorouter { Plant }
import ./bench { Bench }
import ./fixtures {
  books, clock, day, egg, egg_penne, four_hours, fusilli, job, kilo, level, one_hour, one_silo,
  penne, plain, speed, usual,
}
import ./floor { Floor }
import ./old_saves { bytes_of, v1_jammed, v2_jammed }

// At 4:00 the packer is jammed, and silo 0 has 2,000 kg of egg penne with 800 kg on its way.
fn jammed_save() -> List<u8> {
  var bench = Bench(usual)
  bench.jam()
  bench.press_and_plan(egg_penne, 2500)
  bench.now = clock(2, 0)
  bench.press_and_plan(egg_penne, 1000)
  bench.now = clock(4, 0)
  _ = bench.plan()
  bench.plant.save()
}

fn restored(given: Setup = usual) -> Bench {
  Bench { plant: Plant.restore(jammed_save(), given), now: clock(4, 0) }
}

// Part of the lot that's due at 6:00.
fn arrival(kilos: Int, silo: Size) -> Arrival {
  Arrival {
    line: 0,
    product: egg_penne,
    grams: kilos * kilo,
    due: clock(6, 0),
    destination: :silo(silo),
  }
}

const empty_silo = SiloStatus {
  is_working: true,
  has_egg: false,
  level: 0,
  incoming: 0,
  product: none,
}

test "a restored plant has the books, lots, marks and clock that were saved" {
  var bench = restored()
  expect bench.plant.books() == books(drying: 1000, moisture_lost: 500, stored: 2000)
  expect bench.plant.dryer_contents(0) == [arrival(800, silo: 0)]
  expect bench.plant.status() == Status {
    now: clock(4, 0),
    lines: [LineStatus { is_working: true, has_egg: true, job: none, drying_time: 4 * hour }],
    silos: [
      SiloStatus {
        is_working: true,
        has_egg: true,
        level: 2000 * kilo,
        incoming: 800 * kilo,
        product: egg_penne,
      },
      empty_silo,
    ],
    packers: [PackerStatus { is_working: true, has_egg: false, speed: 0 }],
  }

  expect bench.plant.save() == jammed_save()
  expect bench.plant.report(clock(3, 59), speed(0, 0)) fails :bad_time

  bench.now = clock(4, 1)
  bench.read(2000)
  expect bench.plan().silos == [:carry_on, :carry_on]
}

test "a save has the same bytes on any machine, and one that was stored can still be read" {
  expect jammed_save() == bytes_of(v2_jammed)

  stored = bytes_of(each(v1_jammed, v2_jammed))
  expect Plant.restore(stored, usual).save() == jammed_save()
  expect Plant.restore(stored, usual).status() == restored().plant.status()
}

test "pasta that came due during a restart has landed, and the egg line has to be cleaned" {
  var bench = Bench { ..restored(), now: clock(7, 0) }
  bench.report(job(fusilli, 600 * kilo))
  expect bench.plan().presses[0].pace is :clean
  expect bench.plant.books() == books(moisture_lost: 700, stored: 2800)
}

test "after a shorter restart, the egg line waits for its dryer to empty" {
  var bench = Bench { ..restored(), now: clock(5, 0) }
  bench.report(job(fusilli, 600 * kilo))
  expect bench.plan().presses[0].pace is :emptying
}

test "restarts after every call keep what's packed, and what a false reading owes to it" {
  var bench = restored()
  bench.report(speed(0, 600 * kilo))
  bench.restart(usual)
  expect bench.plan().packers == [:pack(Pack { silo: 0, product: egg_penne })]
  bench.restart(usual)

  bench.now = clock(5, 0)
  bench.read(1400)
  bench.restart(usual)
  expect bench.plant.books() == books(drying: 1000, moisture_lost: 500, stored: 1400, packed: 600)

  bench.report(speed(0, 0))
  bench.restart(usual)
  _ = bench.plan()
  for kilos in [1400, 2000, 1400] {
    bench.restart(usual)
    bench.now += 60
    bench.read(kilos)
  }

  bench.restart(usual)
  expect bench.plant.books() == books(drying: 1000, moisture_lost: 500, stored: 1400, packed: 600)
}

test "a packer that's added starts work, and an old one keeps its saved speed" {
  var bench = restored(Setup {
    ..usual,
    silo_capacities: List.filled(3, 3000 * kilo),
    packer_speeds: [900 * kilo, 600 * kilo],
  })

  expect bench.plan().packers == [:idle, :pack(Pack { silo: 0, product: egg_penne })]
  expect bench.plant.status().packers.map(packer => packer.speed) == [0, 600 * kilo]
  expect bench.plant.status().silos[2] == empty_silo
  expect bench.plant.books() == books(drying: 1000, moisture_lost: 500, stored: 2000)
}

test "a restore that adds a silo remembers which silos have had a packer" {
  var bench = Bench(usual)
  bench.press_and_plan(penne, 2500)
  orders = bench.report_and_plan(clock(4, 0), level(0, 2000 * kilo))
  expect orders.packers == [:pack(Pack { silo: 0, product: penne })]

  bench.restart(Setup { ..usual, silo_capacities: List.filled(3, 3000 * kilo) })
  _ = bench.report_and_plan(clock(5, 0), level(0, 1400 * kilo))
  expect bench.books() == (1400, 600, 0)
}

test "a line that's added is clean, and can make a recipe that's added" {
  spelt_penne = Product { shape: 1, recipe: 2 }
  var bench = restored(Setup {
    ..usual,
    recipes: [plain, egg, Recipe { has_egg: false, moisture_per_kilo: 100 }],
    lines: [four_hours, one_hour],
  })

  expect bench.plant.status().lines[1]
    == LineStatus { is_working: true, has_egg: false, job: none, drying_time: hour }
  bench.press_and_plan(spelt_penne, 1000, line: 1)
  expect bench.plant.dryer_contents(1) == [
    Arrival {
      line: 1,
      product: spelt_penne,
      grams: 900 * kilo,
      due: clock(5, 0),
      destination: :silo(1),
    },
  ]
}

test "a new period, warning time, error and slowest rate apply at once" {
  slowest = each(0, 500)
  var bench = restored(Setup {
    ..usual,
    lines: [LineSetup { ..four_hours, slowest_rate: slowest * kilo }],
    period: 120,
    warning_time: 10 * hour,
    sensor_error: 50 * kilo,
  })

  // The 3,200 kg of room would take 4,000 kg of pressed pasta.
  bench.read(2100)
  bench.report(job(egg_penne, 600 * kilo))
  orders = bench.plan()
  expect orders.expires_at == clock(4, 2)
  expect orders.presses[0].rate == max(400, slowest) * kilo
}

const smaller_silo = Setup { ..usual, silo_capacities: [2500 * kilo, 3000 * kilo] }

test "what no longer fits in a silo goes to another" {
  var bench = restored(smaller_silo)
  expect bench.plan().grams_at_risk == 0
  expect bench.plant.dryer_contents(0) == [arrival(500, silo: 0), arrival(300, silo: 1)]
}

test "what no longer fits in a silo is at risk if no other has room" {
  var bench = restored(smaller_silo)
  bench.report(:broke_down(:silo(1)))
  expect bench.plan().grams_at_risk == 300 * kilo
}

test "a lot that comes due before the next plan lands where it was sent, though it no longer fits" {
  var bench = Bench { ..restored(smaller_silo), now: clock(6, 0) }
  _ = bench.plan()
  expect bench.plant.status().silos.map(silo => silo.level) == [2800 * kilo, 0]
}

test "a setup that doesn't fit the save is refused, with the first part that's missing or changed" {
  save = jammed_save()
  quicker = LineSetup { ..four_hours, drying_time: 3 * hour }
  expect Plant.restore(save, one_silo) fails :misfit(:silo(1))
  expect Plant.restore(save, Setup { ..usual, lines: [quicker] }) fails :misfit(:line(0))
  expect Plant.restore(save, Setup {
    ..usual,
    lines: [quicker],
    recipes: [plain, plain],
  }) fails :misfit(:recipe(1))

  damper = Recipe { ..plain, moisture_per_kilo: 201 }
  expect Plant.restore(save, Setup { ..usual, recipes: [damper] }) fails :misfit(:recipe(0))
  expect Plant.restore(save, Setup { ..usual, recipes: [plain] }) fails :misfit(:recipe(1))
  expect Plant.restore(save, Setup { ..one_silo, lines: [] }) fails :misfit(:line(0))
  expect Plant.restore(save, Setup { ..one_silo, packer_speeds: [] }) fails :misfit(:silo(1))
  expect Plant.restore(save, Setup { ..usual, packer_speeds: [] }) fails :misfit(:packer(0))
}

test "a bad setup is refused before the save is read" {
  save = each(jammed_save(), [])
  expect Plant.restore(save, Setup { ..one_silo, period: 0 }) fails :bad_setup(:timing)
  expect Plant.restore(save, Setup { ..usual, packer_speeds: [-1] }) fails :bad_setup(:packer(0))
}

test "a save that's cut short, added to or changed in any byte is unreadable" {
  given = each(usual, one_silo)
  save = jammed_save()
  for size in 0..save.size { expect Plant.restore(save[..size], given) fails :unreadable }

  for at in 0..=save.size {
    var longer = copy save
    longer.insert(at, 0)
    expect Plant.restore(longer, given) fails :unreadable
  }

  var changed = copy save
  for at, byte in save {
    for flipped in 1..256 {
      changed[at] = byte ^ u8(flipped)
      expect Plant.restore(changed, given) fails :unreadable
    }

    changed[at] = byte
  }
}

test "a save is still small after 30 days of work" {
  var floor = Floor { ..Floor(usual), bench: restored(), levels: [2000 * kilo, 0] }
  floor.set_speed(600)
  floor.make(egg_penne, 600)
  floor.run_until(clock(4, 0) + 30 * day)
  floor.make(egg_penne, 0)
  floor.run_until(clock(16, 0) + 30 * day)

  kilos = 3500 + 30 * 24 * 600
  expect floor.bench.plant.books() == books(moisture_lost: kilos / 5, packed: kilos / 5 * 4)
  expect floor.bench.plant.save().size < 4000
}
