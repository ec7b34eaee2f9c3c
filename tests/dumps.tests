// How the books count a silo that breaks, is dumped and is repaired. Weights here are in kilograms.

import /plant/books { Books }
import /plant/pasta { Product, hour }
import /plant/reports { Level, Pressed }
import /plant/setup { LineSetup, Recipe, Setup }
import /silorouter { Plant }

const kilo = 1000
const penne = Product { shape: 1, recipe: 0 }

type Step = press(Int) | level(Int) | broken | repaired | plan

fn Plant.follow(edit self, now: Int, steps: [Step]) {
  for step in steps {
    match step {
      :press(kilos) =>
        @report(now, :pressed(Pressed { line: 0, product: penne, grams: kilos * kilo }))
      :level(kilos) => @report(now, :level(Level { silo: 0, grams: kilos * kilo }))
      :broken => @report(now, :broke_down(:silo(0)))
      :repaired => @report(now, :repaired(:silo(0)))
      :plan => _ = @plan(now)
    }
  }
}

fn books(stored: Int, packed: Int, scrapped: Int, moisture_lost: Int = 500) -> Books {
  Books {
    moisture_lost: moisture_lost * kilo,
    stored: stored * kilo,
    packed: packed * kilo,
    scrapped: scrapped * kilo,
  }
}

// At 3,660 s, its one silo holds 1,990 kg of penne, and its one packer is on it and has packed 10.
fn packing_plant() -> Plant {
  var plant = Plant.new(Setup {
    recipes: [Recipe { has_egg: false, moisture_per_kilo: 200 }],
    lines: [LineSetup { drying_time: hour, slowest_rate: 0 }],
    silo_capacities: [3000 * kilo],
    packer_speeds: [600 * kilo],
    period: 60,
    warning_time: hour,
    shortest_run: hour,
  })

  plant.follow(0, [:press(2500), :plan])
  expect plant.plan(3600).packers[0] is :pack(_)
  plant.follow(3660, [:level(1990)])
  expect plant.books() == books(stored: 1990, packed: 10, scrapped: 0)
  plant
}

test "a dump is scrapped, though a packer is on the silo" {
  var plant = packing_plant()
  plant.follow(3660, [:broken, :level(0)])
  expect plant.books() == books(stored: 0, packed: 10, scrapped: 1990)
}

test "a dump is scrapped after a plan has taken the packer off" {
  var plant = packing_plant()
  plant.follow(3660, [:broken])
  expect plant.plan(3660).packers == [:idle]
  plant.follow(3720, [:level(0)])
  expect plant.books() == books(stored: 0, packed: 10, scrapped: 1990)
}

test "what left between the last reading and a breakdown is scrapped" {
  var plant = packing_plant()
  plant.follow(3660, [:plan])
  plant.follow(3690, [:broken])
  plant.follow(3720, [:level(1985)])
  expect plant.books() == books(stored: 1985, packed: 10, scrapped: 5)
}

test "a fall that's reported just before a breakdown is packed" {
  var plant = packing_plant()
  plant.follow(3660, [:plan])
  plant.follow(3690, [:level(1985), :broken])
  plant.follow(3720, [:level(1985)])
  expect plant.books() == books(stored: 1985, packed: 15, scrapped: 0)
}

test "a sensor's noise doesn't add up while the silo is broken" {
  var plant = packing_plant()
  plant.follow(3660, [:broken, :plan])
  plant.follow(3720, [:level(1980), :plan])
  plant.follow(3780, [:level(1990)])
  expect plant.books() == books(stored: 1990, packed: 10, scrapped: 0)
}
