// How the books count a silo that breaks, is dumped and is repaired. Weights here are in kilograms.

import random
import /plant/pasta { hour }
import /plant/setup { Setup }
import ./bench { Bench }
import ./fixtures { books, clock, kilo, one_hour, one_silo, penne, plain }

fn Bench.break_silo(edit self) { @report(:broke_down(:silo(0))) }

fn Bench.repair_silo(edit self) { @report(:repaired(:silo(0))) }

// At 1:01, its one silo holds 1,990 kg of penne, and its one packer is on it and has packed 10.
fn packing_plant(error: Int = 0) -> Bench {
  setup = Setup { ..one_silo, recipes: [plain], lines: [one_hour], sensor_error: error * kilo }
  var bench = Bench(setup)
  bench.press_and_plan(penne, 2500)
  bench.now = clock(1, 0)
  expect bench.plan().packers[0] is :pack(_)
  bench.now = clock(1, 1)
  bench.read(1990)
  expect bench.plant.books() == books(moisture_lost: 500, stored: 1990, packed: 10)
  bench
}

test "a dump is scrapped, though a packer is on the silo" {
  var bench = packing_plant()
  bench.break_silo()
  bench.read(0)
  expect bench.plant.books() == books(moisture_lost: 500, packed: 10, scrapped: 1990)
}

test "a dump is scrapped after a plan has taken the packer off" {
  var bench = packing_plant()
  bench.break_silo()
  expect bench.plan().packers == [:idle]
  bench.now += 60
  bench.read(0)
  expect bench.plant.books() == books(moisture_lost: 500, packed: 10, scrapped: 1990)
}

test "what left between the last reading and a breakdown is scrapped" {
  var bench = packing_plant()
  bench.wait_until(clock(1, 1, 30))
  bench.break_silo()
  bench.now = clock(1, 2)
  bench.read(1985)
  expect bench.plant.books() == books(moisture_lost: 500, stored: 1985, packed: 10, scrapped: 5)
}

test "a fall that's reported just before a breakdown is packed" {
  var bench = packing_plant()
  bench.wait_until(clock(1, 1, 30))
  bench.read(1985)
  bench.break_silo()
  bench.now = clock(1, 2)
  bench.read(1985)
  expect bench.plant.books() == books(moisture_lost: 500, stored: 1985, packed: 15)
}

test "a sensor's noise doesn't add up while the silo is broken" {
  var bench = packing_plant()
  bench.break_silo()
  bench.read_each_minute([1980, 1990])
  expect bench.plant.books() == books(moisture_lost: 500, stored: 1990, packed: 10)
}

test "a rise after a repair takes back packed pasta, and none of the dump" {
  var bench = packing_plant()
  bench.break_silo()
  bench.read_each_minute([1200])
  bench.repair_silo()
  bench.read_each_minute([1190])
  expect bench.plant.books() == books(moisture_lost: 500, stored: 1190, packed: 20, scrapped: 790)

  bench.read(1195)
  expect bench.plant.books() == books(moisture_lost: 500, stored: 1195, packed: 15, scrapped: 790)
}

test "a dump stays scrapped when the same pasta fills the silo again" {
  var bench = packing_plant()
  bench.break_silo()
  bench.read_each_minute([1990, 0])
  bench.repair_silo()
  bench.press_and_plan(penne, 1000)
  bench.now = clock(2, 3)
  bench.read_each_minute([780])
  _ = bench.plan()
  bench.read(790)
  expect bench.plant.books() == books(moisture_lost: 700, stored: 790, packed: 20, scrapped: 1990)
}

test "a dump stays scrapped when the silo breaks again" {
  var bench = packing_plant()
  bench.break_silo()
  bench.read(1200)
  bench.repair_silo()
  bench.break_silo()
  for kilos in [1100, 1205] { bench.read(kilos) }
  expect bench.plant.books() == books(moisture_lost: 500, stored: 1205, packed: 5, scrapped: 790)
}

test "nine hours of a noisy sensor take none of a dump back" {
  var bench = packing_plant(), noise = random.new(1)
  bench.break_silo()
  bench.read(0)
  bench.repair_silo()
  bench.press_and_plan(penne, 1000)

  // The packer takes 10 kg a minute, and each hour's lot brings the silo back to 800 kg.
  for hours in 1..=9 {
    bench.now = clock(1, 1) + hours * hour
    bench.press_and_plan(penne, 750)
    for minutes in 1..60 {
      bench.now += 60
      bench.read(800 - 10 * minutes + noise.below(31) - 15)
      _ = bench.plan()
    }
  }

  expect bench.plant.books().scrapped == 1990 * kilo
}

test "a repair of a silo that isn't broken makes no scrap final" {
  var bench = packing_plant()
  bench.report(:broke_down(:packer(0)))
  _ = bench.plan()
  for kilos in [1990, 1980] { bench.read(kilos) }
  bench.repair_silo()
  expect bench.plant.books() == books(moisture_lost: 500, stored: 1980, packed: 10, scrapped: 10)

  bench.now += 60
  bench.read(1990)
  expect bench.plant.books() == books(moisture_lost: 500, stored: 1990, packed: 10)
}

// A plain model of that silo's books, written from the rules in README.md and NOTES.md.
data Ledger {
  error: Int,
  expected: Int = 1990,
  last_reading: Int = 1990,
  stored: Int = 1990,
  packed: Int = 10,
  final_scrap: Int = 0,
  new_scrap: Int = 0,
  owed: Int = 0,
  is_broken: Bool = false,
  has_packer: Bool = true,
  had_packer_since_reading: Bool = true,
}

fn Ledger.read_level(edit self, kilos: Int) {
  had_packer = replace(edit @had_packer_since_reading, @has_packer)
  was_empty = replace(edit @last_reading, kilos) == 0
  if kilos > 0 and not @is_broken and not was_empty {
    if @expected <= kilos <= @expected + 2 * @error { return }
    if @expected - 2 * @error <= kilos <= @expected and not had_packer { return }
  }

  @expected = kilos
  is_packing = had_packer and not @is_broken
  while @stored > kilos {
    @stored -= 1
    if @owed > 0 and not @is_broken {
      (@owed, @packed) = (@owed - 1, @packed + 1)
    } else if is_packing {
      @packed += 1
    } else {
      @new_scrap += 1
    }
  }

  while @stored < kilos and @new_scrap + @packed > 0 {
    @stored += 1
    if @new_scrap > 0 { @new_scrap -= 1 } else { (@owed, @packed) = (@owed + 1, @packed - 1) }
  }
}

type Kilos = Int where 0 <= it <= 2100
type Event = reading(Kilos) | breakdown | repair | plan | packer_broken(Bool)

test "the books match a plain model through any readings, breakdowns and repairs" (
  events: List<Event>,
) {
  error = each(0, 1, 20, 400)
  var bench = packing_plant(error), ledger = Ledger { error }
  for event in events {
    bench.now += 10
    match event {
      :reading(kilos) => {
        bench.read(kilos)
        ledger.read_level(kilos)
      }
      :breakdown => {
        bench.break_silo()
        ledger.is_broken = true
      }
      :repair => {
        bench.repair_silo()
        if ledger.is_broken {
          ledger.final_scrap += replace(edit ledger.new_scrap, 0)
          ledger.owed = 0
        }

        ledger.is_broken = false
      }
      :plan => {
        ledger.has_packer = bench.plan().packers[0] is :pack(_)
        if ledger.has_packer { ledger.had_packer_since_reading = true }
      }
      :packer_broken(is_broken) => {
        bench.report(if is_broken { :broke_down(:packer(0)) } else { :repaired(:packer(0)) })
      }
    }

    scrapped = ledger.final_scrap + ledger.new_scrap
    expect bench.plant.books()
      == books(moisture_lost: 500, stored: ledger.stored, packed: ledger.packed, scrapped: scrapped)
  }
}
