// Worked examples of a restart. There's one line that dries for four hours, two silos of 3,000 kg
// and a packer that does 600 kg an hour. Pasta loses a fifth of its weight. Weights here are in
// kilograms.

import /plant/books { Books }
import /plant/orders as instructions { Arrival, Pack }
import /plant/pasta { Product, hour }
import /plant/reports { Job, Level, Pressed, Report, Speed }
import /plant/setup { LineSetup, Recipe, Setup }
import /plant/status { LineStatus, PackerStatus, SiloStatus, Status }
import /silorouter { Plant }
import ./bench { Bench, clock, fusilli, kilo }

const egg_penne = Product { shape: 1, recipe: 1 }
const plain = Recipe { has_egg: false, moisture_per_kilo: 200 }
const egg = Recipe { has_egg: true, moisture_per_kilo: 200 }
const line = LineSetup { drying_time: 4 * hour, slowest_rate: 0 }

const usual = Setup {
  recipes: [plain, egg],
  lines: [line],
  silo_capacities: [3000 * kilo, 3000 * kilo],
  packer_speeds: [600 * kilo],
  period: 60,
  warning_time: hour,
  shortest_run: hour,
  sensor_error: 20 * kilo,
}

// At 4:00 the packer is jammed, and silo 0 has 2,000 kg of egg penne with 800 kg on its way.
fn jammed_save() -> List<u8> {
  var bench = Bench { plant: Plant.new(usual) }
  bench.jam()
  bench.press(egg_penne, 2500)
  _ = bench.plan()
  bench.now = clock(2, 0)
  bench.press(egg_penne, 1000)
  _ = bench.plan()
  bench.now = clock(4, 0)
  _ = bench.plan()
  bench.plant.save()
}

fn restored() -> Bench {
  Bench { plant: Plant.restore(jammed_save()), now: clock(4, 0) }
}

fn restart(edit bench: Bench) { bench.plant = Plant.restore(bench.plant.save()) }

fn books(drying: Int, moisture_lost: Int, stored: Int, packed: Int, scrapped: Int) -> Books {
  Books {
    drying: drying * kilo,
    moisture_lost: moisture_lost * kilo,
    stored: stored * kilo,
    packed: packed * kilo,
    scrapped: scrapped * kilo,
  }
}

fn speed(kilos: Int) -> Report { :speed(Speed { packer: 0, rate: kilos * kilo }) }

fn job(product: Product, kilos: Int) -> Report {
  :job(Job { line: 0, product, rate: kilos * kilo })
}

// Part of the lot that's due at 6:00.
fn arrival(kilos: Int, silo: Size) -> Arrival {
  Arrival {
    line: 0,
    product: egg_penne,
    grams: kilos * kilo,
    due: clock(6, 0),
    destination: :silo(silo),
  }
}

const empty_silo = SiloStatus {
  is_working: true,
  has_egg: false,
  level: 0,
  incoming: 0,
  product: none,
}

test "a restored plant has the books, lots, marks and clock that were saved" {
  var bench = restored()
  expect bench.plant.books() == books(1000, 500, 2000, 0, 0)
  expect bench.plant.dryer_contents(0) == [arrival(800, silo: 0)]
  expect bench.plant.status() == Status {
    now: clock(4, 0),
    lines: [LineStatus { is_working: true, has_egg: true, job: none }],
    silos: [
      SiloStatus {
        is_working: true,
        has_egg: true,
        level: 2000 * kilo,
        incoming: 800 * kilo,
        product: egg_penne,
      },
      empty_silo,
    ],
    packers: [PackerStatus { is_working: true, has_egg: false, speed: 0 }],
  }

  expect bench.plant.save() == jammed_save()
  expect bench.plant.report(clock(3, 59), speed(0)) fails :bad_time

  bench.now = clock(4, 1)
  bench.read(2000)
  expect bench.plan().silos == [:carry_on, :carry_on]
}

test "pasta that came due during a restart has landed, and the egg line has to be cleaned" {
  var bench = Bench { ..restored(), now: clock(7, 0) }
  bench.report(job(fusilli, 600))
  expect bench.plan().presses[0].pace is :clean
  expect bench.plant.books() == books(0, 700, 2800, 0, 0)
}

test "after a shorter restart, the egg line waits for its dryer to empty" {
  var bench = Bench { ..restored(), now: clock(5, 0) }
  bench.report(job(fusilli, 600))
  expect bench.plan().presses[0].pace is :emptying
}

test "restarts after every call keep what's packed, and what a false reading owes to it" {
  var bench = restored()
  bench.report(speed(600))
  restart(edit bench)
  expect bench.plan().packers == [:pack(Pack { silo: 0, product: egg_penne })]
  restart(edit bench)

  bench.now = clock(5, 0)
  bench.read(1400)
  restart(edit bench)
  expect bench.plant.books() == books(1000, 500, 1400, 600, 0)

  bench.report(speed(0))
  restart(edit bench)
  _ = bench.plan()
  for kilos in [1400, 2000, 1400] {
    restart(edit bench)
    bench.now += 60
    bench.read(kilos)
  }

  restart(edit bench)
  expect bench.plant.books() == books(1000, 500, 1400, 600, 0)
}

test "a save that's cut short, added to or changed in any byte is unreadable" {
  save = jammed_save()
  for size in 0..save.size { expect Plant.restore(save[..size]) fails :unreadable }

  for at in 0..=save.size {
    var longer = copy save
    longer.insert(at, 0)
    expect Plant.restore(longer) fails :unreadable
  }

  var changed = copy save
  for at, byte in save {
    for flipped in 1..256 {
      changed[at] = byte ^ u8(flipped)
      expect Plant.restore(changed) fails :unreadable
    }

    changed[at] = byte
  }
}

test "a save is still small after 30 days of work" {
  var bench = restored(), levels = [2000 * kilo, 0]
  bench.report(speed(600))
  bench.report(job(egg_penne, 600))
  end = bench.now + 30 * 24 * hour
  while bench.now < end + 12 * hour {
    if bench.now == end { bench.report(job(egg_penne, 0)) }
    orders = bench.plan()
    bench.now += 60
    if orders.packers[0] is :pack(pack) {
      levels[pack.silo] = max(levels[pack.silo] - 10 * kilo, 0)
    }

    for lot in orders.arrivals {
      if lot.destination is :silo(silo) { levels[silo] += lot.grams }
    }

    grams = orders.presses[0].rate / 60
    bench.report(:pressed(Pressed { line: 0, product: egg_penne, grams }))
    for silo, level in levels { bench.report(:level(Level { silo, grams: level })) }
  }

  pressed = 3500 + 30 * 24 * 600
  expect bench.plant.books() == books(0, pressed / 5, 0, pressed / 5 * 4, 0)
  expect bench.plant.save().size < 4000
}
