import ./packing { Packing }
import ./pasta { Pasta }
import ./samples { egg_penne, fusilli, lot_of, penne, silo_holding, spelt_penne }

fn full_silos(contents: [Pasta]) -> List<Silo> { contents.map(pasta => silo_holding(pasta, 1000)) }

fn at(now: Time, at_risk: [(Pasta, Time)] = [], clearing: Size? = none) -> Situation {
  Situation {
    now,
    period: 60,
    shortest_run: 1000,
    is_short: true,
    clearing,
    at_risk: Map.of_pairs(at_risk),
  }
}

// Packers that began on the first silos at time 0, one on each.
fn busy_packers(count: Size, silos: [Silo]) -> Packing {
  var packing = Packing.new(List.filled(count, Packer.new(600)), silos.size)
  packing.assign(silos[..count] + List.filled(silos.size - count, Silo.new(1000)), at(0))
  packing
}

fn Packing.silos(self) -> List<Size?> { @packers.map(packer => packer.silo) }

test "an idle packer goes to pasta at risk, though it needs a cleaning and a busy one doesn't" {
  var silos = full_silos([spelt_penne, egg_penne, penne]), packing = busy_packers(2, silos)
  silos[1].read_level(0, was_packing: true, soon: 0)
  packing.assign(silos, at(60, [(penne, 5000)]))
  expect packing.silos() == [0, 2] and packing.packers[1].source() is none
}

test "of the busy packers, the one with the cheapest changeover drops its run" {
  silos = full_silos([egg_penne, fusilli, spelt_penne, penne])
  var packing = busy_packers(3, silos)
  packing.assign(silos, at(60, [(penne, 5000)]))
  expect packing.silos() == [0, 1, 3]
}

test "a packer that drops egg pasta is cleaned first, and the wait isn't part of its run" {
  silos = full_silos([egg_penne, penne])
  var packing = busy_packers(1, silos)
  packing.assign(silos, at(60, [(penne, 9000)]))
  expect packing.silos() == [1] and packing.packers[0].source() is none

  packing.assign(silos, at(2000, [(penne, 9000), (egg_penne, 8000)]))
  packing.clean(0, now: 2000)
  now = each(2999, 3000)
  packing.assign(silos, at(now, [(penne, 9000), (egg_penne, 8000)]))
  expect packing.packers[0].source() == if now < 3000 { 1 } else { 0 }
}

test "the pasta that's due first gets the packer, even from other pasta at risk" {
  silos = full_silos([penne, fusilli, spelt_penne])
  var packing = busy_packers(1, silos)
  (due, expected) = each((4000, 0), (5000, 0), (5001, 2))
  packing.assign(silos, at(60, [(fusilli, 6000), (spelt_penne, 5000), (penne, due)]))
  expect packing.silos() == [expected]
}

test "a product that's in no silo gets a packer on the one that's being cleared" {
  var silos = full_silos([fusilli, spelt_penne]), packing = busy_packers(1, silos)
  packing.assign(silos, at(60, [(penne, 5000)], clearing: 1))
  expect packing.silos() == [1]

  // That run is new, but it began for the same pasta.
  silos[0] = silo_holding(penne, 1000)
  packing.assign(silos, at(120, [(penne, 5000)]))
  expect packing.silos() == [0]
}

test "only the last packer that's making room for pasta at risk is kept from giving way" {
  var silos = full_silos([penne, penne, fusilli, spelt_penne]), packing = busy_packers(2, silos)
  silos[0].read_level(500, was_packing: true, soon: 0)
  silos[0].book(lot_of(penne, 500, due: 1500))
  packing.assign(silos, at(1000, [(penne, 5000)]))
  expect packing.silos() == [3, 1]
}

test "a run that began for pasta at risk goes on in its product's next silo" {
  var silos = full_silos([fusilli, penne, penne]), packing = busy_packers(1, silos)
  packing.assign(silos, at(60, [(penne, 5000)]))
  silos[1].read_level(0, was_packing: true, soon: 0)
  packing.assign(silos, at(120, [(fusilli, 5000)]))
  expect packing.silos() == [2]

  silos[2].read_level(0, was_packing: true, soon: 0)
  packing.assign(silos, at(180, [(fusilli, 5000)]))
  expect packing.silos() == [0]
}

test "a silo that's over its capacity is the last choice for making room" {
  var silos = full_silos([fusilli, penne, penne]), packing = busy_packers(1, silos)
  silos[1].read_level(1200, was_packing: false, soon: 0)
  packing.assign(silos, at(60, [(penne, 5000)]))
  expect packing.silos() == [2]
}
