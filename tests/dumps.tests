// How the books count a silo that breaks, is dumped and is repaired. Weights here are in kilograms.

import random
import /plant/books { Books }
import /plant/pasta { Product, hour }
import /plant/reports { Level, Pressed }
import /plant/setup { LineSetup, Recipe, Setup }
import /silorouter { Plant }

const kilo = 1000
const penne = Product { shape: 1, recipe: 0 }

type Step = press(Int) | level(Int) | broken | repaired | plan

fn Plant.follow(edit self, now: Int, steps: [Step]) {
  for step in steps {
    match step {
      :press(kilos) =>
        @report(now, :pressed(Pressed { line: 0, product: penne, grams: kilos * kilo }))
      :level(kilos) => @report(now, :level(Level { silo: 0, grams: kilos * kilo }))
      :broken => @report(now, :broke_down(:silo(0)))
      :repaired => @report(now, :repaired(:silo(0)))
      :plan => _ = @plan(now)
    }
  }
}

fn books(stored: Int, packed: Int, scrapped: Int, moisture_lost: Int = 500) -> Books {
  Books {
    moisture_lost: moisture_lost * kilo,
    stored: stored * kilo,
    packed: packed * kilo,
    scrapped: scrapped * kilo,
  }
}

// At 3,660 s, its one silo holds 1,990 kg of penne, and its one packer is on it and has packed 10.
fn packing_plant(error: Int = 0) -> Plant {
  var plant = Plant.new(Setup {
    recipes: [Recipe { has_egg: false, moisture_per_kilo: 200 }],
    lines: [LineSetup { drying_time: hour, slowest_rate: 0 }],
    silo_capacities: [3000 * kilo],
    packer_speeds: [600 * kilo],
    period: 60,
    warning_time: hour,
    shortest_run: hour,
    sensor_error: error * kilo,
  })

  plant.follow(0, [:press(2500), :plan])
  expect plant.plan(3600).packers[0] is :pack(_)
  plant.follow(3660, [:level(1990)])
  expect plant.books() == books(stored: 1990, packed: 10, scrapped: 0)
  plant
}

test "a dump is scrapped, though a packer is on the silo" {
  var plant = packing_plant()
  plant.follow(3660, [:broken, :level(0)])
  expect plant.books() == books(stored: 0, packed: 10, scrapped: 1990)
}

test "a dump is scrapped after a plan has taken the packer off" {
  var plant = packing_plant()
  plant.follow(3660, [:broken])
  expect plant.plan(3660).packers == [:idle]
  plant.follow(3720, [:level(0)])
  expect plant.books() == books(stored: 0, packed: 10, scrapped: 1990)
}

test "what left between the last reading and a breakdown is scrapped" {
  var plant = packing_plant()
  plant.follow(3660, [:plan])
  plant.follow(3690, [:broken])
  plant.follow(3720, [:level(1985)])
  expect plant.books() == books(stored: 1985, packed: 10, scrapped: 5)
}

test "a fall that's reported just before a breakdown is packed" {
  var plant = packing_plant()
  plant.follow(3660, [:plan])
  plant.follow(3690, [:level(1985), :broken])
  plant.follow(3720, [:level(1985)])
  expect plant.books() == books(stored: 1985, packed: 15, scrapped: 0)
}

test "a sensor's noise doesn't add up while the silo is broken" {
  var plant = packing_plant()
  plant.follow(3660, [:broken, :plan])
  plant.follow(3720, [:level(1980), :plan])
  plant.follow(3780, [:level(1990)])
  expect plant.books() == books(stored: 1990, packed: 10, scrapped: 0)
}

test "a rise after a repair takes back packed pasta, and none of the dump" {
  var plant = packing_plant()
  plant.follow(3660, [:broken, :plan])
  plant.follow(3720, [:level(1200), :repaired, :plan])
  plant.follow(3780, [:level(1190)])
  expect plant.books() == books(stored: 1190, packed: 20, scrapped: 790)

  plant.follow(3780, [:level(1195)])
  expect plant.books() == books(stored: 1195, packed: 15, scrapped: 790)
}

test "a dump stays scrapped when the same pasta fills the silo again" {
  var plant = packing_plant()
  plant.follow(3660, [:broken, :plan])
  plant.follow(3720, [:level(1990), :plan])
  plant.follow(3780, [:level(0), :repaired, :press(1000), :plan])
  plant.follow(7380, [:plan])
  plant.follow(7440, [:level(780), :plan, :level(790)])
  expect plant.books() == books(stored: 790, packed: 20, scrapped: 1990, moisture_lost: 700)
}

test "a dump stays scrapped when the silo breaks again" {
  var plant = packing_plant()
  plant.follow(3660, [:broken, :level(1200), :repaired, :broken, :level(1100), :level(1205)])
  expect plant.books() == books(stored: 1205, packed: 5, scrapped: 790)
}

test "nine hours of a noisy sensor take none of a dump back" {
  var plant = packing_plant(), noise = random.new(1)
  plant.follow(3660, [:broken, :level(0), :repaired, :press(1000), :plan])

  // The packer takes 10 kg a minute, and each hour's lot brings the silo back to 800 kg.
  for hours in 1..=9 {
    start = 3660 + hours * hour
    plant.follow(start, [:press(750), :plan])
    for minutes in 1..60 {
      reading = 800 - 10 * minutes + noise.below(31) - 15
      plant.follow(start + 60 * minutes, [:level(reading), :plan])
    }
  }

  expect plant.books().scrapped == 1990 * kilo
}

test "a repair of a silo that isn't broken makes no scrap final" {
  var plant = packing_plant()
  plant.report(3660, :broke_down(:packer(0)))
  plant.follow(3660, [:plan, :level(1990), :level(1980), :repaired])
  expect plant.books() == books(stored: 1980, packed: 10, scrapped: 10)

  plant.follow(3720, [:level(1990)])
  expect plant.books() == books(stored: 1990, packed: 10, scrapped: 0)
}

// A plain model of that silo's books, written from the rules in NOTES.md.
data Ledger {
  error: Int,
  expected: Int = 1990,
  last_reading: Int = 1990,
  stored: Int = 1990,
  packed: Int = 10,
  final_scrap: Int = 0,
  new_scrap: Int = 0,
  owed: Int = 0,
  is_broken: Bool = false,
  has_packer: Bool = true,
  had_packer_since_reading: Bool = true,
}

fn Ledger.read_level(edit self, kilos: Int) {
  had_packer = replace(edit @had_packer_since_reading, @has_packer)
  was_empty = replace(edit @last_reading, kilos) == 0
  if kilos > 0 and not @is_broken and not was_empty {
    if @expected <= kilos <= @expected + 2 * @error { return }
    if @expected - 2 * @error <= kilos <= @expected and not had_packer { return }
  }

  @expected = kilos
  is_packing = had_packer and not @is_broken
  while @stored > kilos {
    @stored -= 1
    if @owed > 0 and not @is_broken {
      (@owed, @packed) = (@owed - 1, @packed + 1)
    } else if is_packing {
      @packed += 1
    } else {
      @new_scrap += 1
    }
  }

  while @stored < kilos and @new_scrap + @packed > 0 {
    @stored += 1
    if @new_scrap > 0 { @new_scrap -= 1 } else { (@owed, @packed) = (@owed + 1, @packed - 1) }
  }
}

type Kilos = Int where 0 <= it <= 2100
type Event = reading(Kilos) | breakdown | repair | plan | packer_broken(Bool)

test "the books match a plain model through any readings, breakdowns and repairs" (
  events: List<Event>,
) {
  error = each(0, 1, 20, 400)
  var plant = packing_plant(error), ledger = Ledger { error }, now = 3660
  for event in events {
    now += 10
    match event {
      :reading(kilos) => {
        plant.follow(now, [:level(kilos)])
        ledger.read_level(kilos)
      }
      :breakdown => {
        plant.follow(now, [:broken])
        ledger.is_broken = true
      }
      :repair => {
        plant.follow(now, [:repaired])
        if ledger.is_broken {
          ledger.final_scrap += replace(edit ledger.new_scrap, 0)
          ledger.owed = 0
        }

        ledger.is_broken = false
      }
      :plan => {
        ledger.has_packer = plant.plan(now).packers[0] is :pack(_)
        if ledger.has_packer { ledger.had_packer_since_reading = true }
      }
      :packer_broken(is_broken) => {
        plant.report(now, if is_broken { :broke_down(:packer(0)) } else { :repaired(:packer(0)) })
      }
    }

    scrapped = ledger.final_scrap + ledger.new_scrap
    expect plant.books() == books(ledger.stored, ledger.packed, scrapped)
  }
}
