import ./packer_samples { at }
import ./pasta { Pasta, Product }
import ./samples {
  egg_penne, filling, full_silos, fusilli, lot_of, pack_down, penne, read_exactly, silo_holding,
  spelt_penne,
}

// A packer that last packed this pasta at time 0, and is now idle.
fn set_up_for(pasta: Pasta) -> Packer {
  var packer = Packer.new(600)
  packer.assign(0, pasta, now: 0)
  packer.release()
  packer
}

fn Packing.sources(self) -> List<Size?> { @packers.map(packer => packer.source()) }

test "each packer takes the product that it's set up for" {
  var packing = Packing.new([set_up_for(penne), set_up_for(fusilli)], 2)
  packing.assign(full_silos([fusilli, penne]), at(0))
  expect packing.sources() == [1, 0]
}

test "a packer finishes its product, then its shape, and then changes over" {
  var silos = full_silos([fusilli, spelt_penne, penne, penne])
  var packing = Packing.new([set_up_for(penne)], 4)
  for expected in [2, 3, 1, 0] {
    packing.assign(silos, at(0))
    expect packing.sources() == [expected]
    pack_down(edit silos[expected], to: 0)
  }

  packing.assign(silos, at(0))
  expect packing.sources() == [none]
}

test "the faster packer is used, and the other takes over when it jams or breaks" {
  silos = full_silos([penne])
  var packing = Packing.new([Packer.new(100), Packer.new(200)], 1)
  packing.assign(silos, at(0))
  expect packing.sources() == [none, 0]

  if each(false, true) {
    packing.packers[1].speed = 0
  } else {
    packing.packers[1].is_working = false
  }

  packing.assign(silos, at(0))
  expect packing.sources() == [0, none]
}

test "an egg packer takes plain pasta only as a last resort, and after a cleaning" {
  var packing = Packing.new([set_up_for(egg_penne), set_up_for(fusilli)], 2)
  packing.assign(full_silos([penne]), at(0))
  expect packing.sources() == [none, 0]

  packing.assign(full_silos([penne, spelt_penne]), at(0))
  expect packing.sources() == [none, 0]
  packing.packers[0].clean(0)
  expect packing.sources() == [1, 0]
}

test "nothing is packed from a silo that's broken or waiting to be cleaned" {
  var silos = full_silos([penne]), packing = Packing.new([set_up_for(penne)], 1)
  packing.assign(silos, at(0))
  if each(false, true) { silos[0].set_working(false) } else { silos[0].order_cleaning() }
  packing.assign(silos, at(0))
  expect packing.sources() == [none]
}

test "a reading that comes after the packer has left still counts as packing, once" {
  silos = full_silos([penne])
  var packing = Packing.new([set_up_for(penne)], 1)
  expect not packing.note_reading(0)

  packing.assign(silos, at(0))
  packing.packers[0].speed = 0
  packing.assign(silos, at(60))
  expect packing.note_reading(0)
  expect not packing.note_reading(0)
}

test "a packer waits for more of its product, but only until it has had its turn" {
  silos = [filling(penne, 0), silo_holding(fusilli, 1000)]
  now = each(499, 500, 999, 1000)
  var packing = Packing.new([set_up_for(penne)], 2)
  packing.assign(silos, at(now))
  expect packing.sources() == [if 500 <= now < 1000 { none } else { 1 }]
}

test "a busy packer gives way after its turn, if it has caught up or room is short" {
  level = each(10, 11)
  now = each(999, 1000)
  is_short = each(false, true)
  silos = [filling(penne, level), silo_holding(fusilli, 1000)]
  var packing = Packing.new([set_up_for(penne)], 2)
  packing.assign(silos, at(0))
  packing.assign(silos, at(now, is_short))
  gives_way = now == 1000 and (level == 10 or is_short)
  expect packing.sources() == [if gives_way { 1 } else { 0 }]
}

test "a packer gives way however short the shortest run is" {
  silos = [filling(penne, 500), silo_holding(fusilli, 1000)]
  situation = Situation { ..at(1440, is_short: true), shortest_run: each(0, 59, 60) }
  var packing = Packing.new([set_up_for(penne)], 2)
  for now in [1380, 1440] { packing.assign(silos, Situation { ..situation, now }) }

  expect packing.sources() == [1]
}

test "a packer that was cleaned for a product packs it before it gives way" {
  silos = [filling(penne, 500), silo_holding(egg_penne, 1000)]
  situation = Situation { ..at(1380, is_short: true), shortest_run: 0 }
  var packing = Packing.new([set_up_for(egg_penne)], 2)
  packing.assign([silos[0], Silo.new(1000)], situation)
  packing.clean(0, now: 1380)
  packing.assign(silos, Situation { ..situation, now: 1440 })
  expect packing.sources() == [0]
}

test "a packer doesn't leave the last of a product behind" {
  silos = [silo_holding(penne, 1), silo_holding(fusilli, 1000)]
  var packing = Packing.new([set_up_for(penne)], 2)
  for now in [0, 5000] { packing.assign(silos, at(now, is_short: true)) }
  expect packing.sources() == [0]
}

test "when room is short, the pasta that has waited longest is next, whatever its shape" {
  is_short = each(false, true)
  var silos = [filling(penne, 10), filling(spelt_penne, 0), silo_holding(fusilli, 1000)]
  var packing = Packing.new([set_up_for(penne)], 3)
  packing.assign(silos, at(10))
  read_exactly(edit silos[1], 500, was_packing: false)
  packing.assign(silos, at(1000, is_short))
  expect packing.sources() == [if is_short { 2 } else { 1 }]
}

test "cheaper changeovers can't keep a product from its turn when room is short" {
  var silos = full_silos([penne, spelt_penne, fusilli])
  var packing = Packing.new([set_up_for(penne)], 3), turns = List<Size>()

  // Each silo is packed out within the shortest run, and the one before it is then full again.
  for now in 0..20_000 by 500 {
    packing.assign(silos, at(now, is_short: true))
    silo = packing.sources()[0] else panic("two silos are full")
    turns.push(silo)
    silos = full_silos([penne, spelt_penne, fusilli])
    pack_down(edit silos[silo], to: 0)
  }

  expect turns[..6] == [0, 1, 0, 1, 0, 1]
  expect turns.has(2)
}

// A product whose silo takes `stock` plans to pack out, and is full again `gap` plans later.
data Cycle {
  shape: Int where 0 <= it <= 2,
  has_egg: Bool,
  stock: Int where 1 <= it <= 5,
  gap: Int where 1 <= it <= 12,
}

type Plans = Int where 0 <= it <= 10

test "when room is short, no mix of products keeps one waiting for more than two rounds" (
  cycles: [Cycle; 5],
  run: Plans,
) {
  products = List.filled_by(cycles.size, recipe => {
    Pasta {
      ..penne,
      product: Product { shape: cycles[recipe].shape, recipe },
      has_egg: cycles[recipe].has_egg,
    }
  })

  var silos = List.filled_by(cycles.size, at => silo_holding(products[at], cycles[at].stock))
  var packing = Packing.new([Packer.new(600)], silos.size), waits = List.filled(silos.size, 0)

  // In a round, each product has a cleaning, a shortest run, and time to finish its silo.
  round = silos.size * (1 + run + 5)
  for plan in 0..4 * round {
    now = 60 * plan
    for edit silo in silos { silo.land(now) }
    packing.assign(silos, Situation { ..at(now, is_short: true), shortest_run: 60 * run })
    source = packing.sources()[0]
    if source is none { packing.clean(0, now) }

    for number, edit silo in silos {
      waits[number] = if source == number or silo.level == 0 { 0 } else { waits[number] + 1 }
      expect waits[number] <= 2 * round
      if source != number { continue }

      cycle = cycles[number]
      pack_down(edit silo, to: silo.level - 1)
      if silo.level == 0 {
        silo.book(lot_of(products[number], cycle.stock, now + 60 * (1 + cycle.gap)))
      }
    }
  }
}

test "a second packer changes over to help only with a real backlog" {
  now = each(999, 1000)
  is_short = each(false, true)
  var packing = Packing.new([set_up_for(penne), set_up_for(fusilli)], 2)
  packing.assign(full_silos([penne, penne]), at(now, is_short))
  expect packing.sources() == [0, if now == 1000 or is_short { 1 } else { none }]
}

test "a packer moves to a silo of its product that's being cleared" {
  silos = full_silos([penne, penne])
  var packing = Packing.new([set_up_for(penne)], 2)
  packing.assign(silos, at(0))
  packing.assign(silos, at(60, is_short: true, clearing: 1))
  expect packing.sources() == [1]
}

// At 1,500 the packer has left this much of the 500 that it found in silo 0, and 100 has landed
// there. Silo 2 has waited longer than silo 1.
fn after_turn(left: Int, is_more_coming: Bool = true) -> (Packing, List<Silo>) {
  var silos: List<Silo> = [filling(penne, 500), Silo.new(1000), silo_holding(penne, 1000)]
  var packing = Packing.new([set_up_for(penne)], 3)
  packing.assign(silos, at(10))
  silos[1] = silo_holding(penne, 1000)
  silos[0].land(1500)
  pack_down(edit silos[0], to: left + 100)
  if is_more_coming { silos[0].book(lot_of(penne, 100, due: 2000)) }
  (packing, silos)
}

test "a packer leaves a silo that's being refilled once it has packed what it found there" {
  left = each(0, 9, 10)
  is_more_coming = each(false, true)
  var (packing, silos) = after_turn(left, is_more_coming)
  packing.assign(silos, at(1500))
  expect packing.sources() == [if left < 10 and is_more_coming { 2 } else { 0 }]
  expect packing.packers[0].run_began == 0
}

test "a packer whose turn is over stays on a silo that's being cleared" {
  var (packing, silos) = after_turn(0)
  packing.assign(silos, at(1500, is_short: true, clearing: 0))
  expect packing.sources() == [0]
}

test "a silo that's over its capacity misses its turn only while its product has pasta at risk" {
  is_at_risk = each(false, true)
  var (packing, silos) = after_turn(0)
  var situation = at(1500, is_short: true)
  if is_at_risk { situation.at_risk[penne] = 5000 }
  read_exactly(edit silos[2], 1200, was_packing: false)
  packing.assign(silos, situation)
  expect packing.sources() == [if is_at_risk { 1 } else { 2 }]
}

test "giving way to another product comes before the next silo's turn" {
  var (packing, silos) = after_turn(0)
  silos[1] = silo_holding(fusilli, 1000)
  packing.assign(silos, at(1500, is_short: true))
  expect packing.sources() == [1]
}

// No more than the packer does in a period.
type Trickle = Int where 1 <= it <= 10

test "a packer gives way after its run, though each plan finds a new lot in its product's other silo" (
  grams: Trickle,
  is_short: Bool,
) {
  var packing = Packing.new([set_up_for(penne)], 3)
  for plan, now in [840, 900, 960, 1020] {
    var silos = [filling(penne, 0), filling(penne, 0), silo_holding(fusilli, 1000)]
    silos[plan % 2] = filling(penne, grams)
    packing.assign(silos, at(now, is_short))
    expect packing.sources() == [if now < 1000 { plan % 2 } else { 2 }]
  }
}

test "a packer whose silo runs out goes on with a backlog after its run, unless room is short" {
  is_short = each(false, true)
  silos = [filling(penne, 0), filling(penne, 11), silo_holding(fusilli, 1000)]
  var packing = Packing.new([set_up_for(penne)], 3)
  packing.assign(silos, at(1000, is_short))
  expect packing.sources() == [if is_short { 2 } else { 1 }]
}

test "a packer that can catch up stays until it has, for up to a shortest run for each silo" {
  level = each(10, 11)
  now = each(1199, 1200)
  silos = [filling(penne, level), silo_holding(fusilli, 1000)]
  situation = Situation {
    ..at(now, is_short: true),
    shortest_run: 600,
    dry_rates: Map.of_pairs([(penne, 500)]),
    packers_keep_up: true,
  }

  var packing = Packing.new([set_up_for(penne)], 2)
  packing.assign(silos, at(0))
  packing.assign(silos, situation)
  expect packing.sources() == [if level == 10 or now == 1200 { 1 } else { 0 }]
}
