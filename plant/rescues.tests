import ./packer_samples { at, busy_packers, silos_of }
import ./pasta { Pasta }
import ./samples {
  egg_penne, full_silos, fusilli, lot_of, pack_down, penne, read_exactly, silo_holding, spelt_penne,
}

test "an idle packer goes to pasta at risk, though it needs a cleaning and a busy one doesn't" {
  var silos = full_silos([spelt_penne, egg_penne, penne]), packing = busy_packers(2, silos)
  pack_down(edit silos[1], to: 0)
  packing.assign(silos, at(60, at_risk: [(penne, 5000)]))
  expect silos_of(packing) == [0, 2] and packing.packers[1].source() is none
}

test "of the busy packers, the one with the cheapest changeover drops its run" {
  silos = full_silos([egg_penne, fusilli, spelt_penne, penne])
  var packing = busy_packers(3, silos)
  packing.assign(silos, at(60, at_risk: [(penne, 5000)]))
  expect silos_of(packing) == [0, 1, 3]
}

test "a packer that drops egg pasta is cleaned first, and the wait isn't part of its run" {
  silos = full_silos([egg_penne, penne])
  var packing = busy_packers(1, silos)
  packing.assign(silos, at(60, at_risk: [(penne, 9000)]))
  expect silos_of(packing) == [1] and packing.packers[0].source() is none

  packing.assign(silos, at(2000, at_risk: [(penne, 9000), (egg_penne, 8000)]))
  packing.clean(0, now: 2000)
  now = each(2999, 3000)
  packing.assign(silos, at(now, at_risk: [(penne, 9000), (egg_penne, 8000)]))
  expect packing.packers[0].source() == if now < 3000 { 1 } else { 0 }
}

test "the pasta that's due first gets the packer, even from other pasta at risk" {
  silos = full_silos([penne, fusilli, spelt_penne])
  var packing = busy_packers(1, silos)
  (due, expected) = each((4000, 0), (5000, 0), (5001, 2))
  packing.assign(silos, at(60, at_risk: [(fusilli, 6000), (spelt_penne, 5000), (penne, due)]))
  expect silos_of(packing) == [expected]
}

test "a product that's in no silo gets a packer on the one that's being cleared" {
  var silos = full_silos([fusilli, spelt_penne]), packing = busy_packers(1, silos)
  packing.assign(silos, at(60, at_risk: [(penne, 5000)], clearing: 1))
  expect silos_of(packing) == [1]

  // That run is new, but it began for the same pasta.
  silos[0] = silo_holding(penne, 1000)
  packing.assign(silos, at(120, at_risk: [(penne, 5000)]))
  expect silos_of(packing) == [0]
}

test "only the last packer that's making room for pasta at risk is kept from giving way" {
  var silos = full_silos([penne, penne, fusilli, spelt_penne]), packing = busy_packers(2, silos)
  pack_down(edit silos[0], to: 500)
  silos[0].book(lot_of(penne, 500, due: 1500))
  packing.assign(silos, at(1000, at_risk: [(penne, 5000)]))
  expect silos_of(packing) == [3, 1]
}

test "a run that began for pasta at risk goes on in its product's next silo" {
  var silos = full_silos([fusilli, penne, penne]), packing = busy_packers(1, silos)
  packing.assign(silos, at(60, at_risk: [(penne, 5000)]))
  pack_down(edit silos[1], to: 0)
  packing.assign(silos, at(120, at_risk: [(fusilli, 5000)]))
  expect silos_of(packing) == [2]

  pack_down(edit silos[2], to: 0)
  packing.assign(silos, at(180, at_risk: [(fusilli, 5000)]))
  expect silos_of(packing) == [0]
}

test "a silo that's over its capacity is the last choice for making room" {
  var silos = full_silos([fusilli, penne, penne]), packing = busy_packers(1, silos)
  read_exactly(edit silos[1], 1200, was_packing: false)
  packing.assign(silos, at(60, at_risk: [(penne, 5000)]))
  expect silos_of(packing) == [2]
}

test "a packer that's waiting for its cleaning is relieved only by one that's idle and clean" {
  (other, is_idle) = (each(fusilli, egg_penne), each(false, true))
  var silos = full_silos([egg_penne, other, penne]), packing = busy_packers(2, silos)
  pack_down(edit silos[0], to: 0)

  // It may have been sent there before the pasta was at risk.
  packing.assign(silos, each(at(60, is_short: true), at(60, at_risk: [(penne, 5000)])))
  expect silos_of(packing) == [2, 1]

  if is_idle { pack_down(edit silos[1], to: 0) }
  packing.assign(silos, at(120, at_risk: [(penne, 5000)]))
  expect silos_of(packing)
    == if not is_idle { [2, 1] } else if other.has_egg { [2, none] } else { [none, 2] }
}

test "the pasta that's due first gets the one clean packer, and the other is cleaned for the rest" {
  var silos = full_silos([egg_penne, fusilli, penne, spelt_penne]), packing = busy_packers(2, silos)
  pack_down(edit silos[0], to: 0)
  packing.assign(silos, at(60, at_risk: [(penne, 5000)]))

  due = each(4000, 6000)
  pack_down(edit silos[1], to: 0)
  packing.assign(silos, at(120, at_risk: [(penne, 5000), (spelt_penne, due)]))
  expect silos_of(packing) == if due < 5000 { [2, 3] } else { [3, 2] }
}

test "a chosen packer is relieved though another has started, unless other pasta has none" {
  var silos = full_silos([egg_penne, egg_penne, fusilli, penne, penne]) + [Silo.new(1000)]
  var packing = busy_packers(3, silos)
  for silo in 0..2 { pack_down(edit silos[silo], to: 0) }
  packing.assign(silos, at(60, at_risk: [(penne, 5000)]))
  packing.clean(1, now: 90)

  is_other_at_risk = each(false, true)
  var situation = at(120, at_risk: [(penne, 5000)])
  if is_other_at_risk {
    silos[5] = silo_holding(spelt_penne, 1000)
    situation.at_risk[spelt_penne] = 6000
  }

  pack_down(edit silos[2], to: 0)
  packing.assign(silos, situation)
  expect silos_of(packing) == if is_other_at_risk { [3, 4, 5] } else { [none, 4, 3] }
}

test "a packer that was relieved isn't kept from other pasta at risk" {
  var silos = full_silos([egg_penne, fusilli, penne, penne]), packing = busy_packers(2, silos)
  for silo in 0..2 {
    pack_down(edit silos[silo], to: 0)
    packing.assign(silos, at(60 + silo, at_risk: [(penne, 5000)]))
  }

  expect silos_of(packing) == [3, 2]
  silos[0] = silo_holding(egg_penne, 1000)
  packing.assign(silos, at(120, at_risk: [(penne, 5000), (egg_penne, 6000)]))
  expect silos_of(packing) == [0, 2]
}

const products = [penne, fusilli, spelt_penne, egg_penne]

type OneOfThree = Int where 0 <= it < 3
type OneOfFour = Int where 0 <= it < 4
type Due = Int where 1 <= it <= 3

// What can change between two plans, with three packers, four silos and four products.
type Change =
  | filled(OneOfFour, OneOfFour)
  | emptied(OneOfFour)
  | at_risk(OneOfFour, Due?)
  | clearing(OneOfFour?)
  | speed(OneOfThree, Bool)
  | cleaned(OneOfThree)
  | waited

// Whether a packer is on a silo that makes room for this pasta.
fn helps(packer: Packer, pasta: Pasta, silos: [Silo], situation: Situation) -> Bool {
  at = packer.silo else return false
  if silos[at].level == 0 or packer.speed == 0 { return false }

  is_in_a_silo = silos.any(silo => silo.pasta == pasta and silo.level > 0)
  if is_in_a_silo {
    packer.pasta == pasta and silos[at].pasta == pasta
  } else {
    situation.clearing == at
  }
}

// When the first pasta is due that this packer alone makes room for.
fn first_served(packer: Packer, packers: [Packer], silos: [Silo], situation: Situation) -> Time? {
  situation.at_risk
    .filter_map((pasta, due) => {
      is_alone = packers.count(other => helps(other, pasta, silos, situation)) == 1
      if is_alone and helps(packer, pasta, silos, situation) { due } else { none }
    })
    .min()
}

test "the packers follow the rules on pasta at risk, whatever changes between plans" (
  changes: List<Change>,
) {
  var silos = full_silos(products), packing = busy_packers(3, silos)
  var situation = at(0, is_short: true, at_risk: [(egg_penne, 100_002)])
  for packer in 0..each(0..3) { packing.set_speed(packer, 0) }

  // The pasta at risk that each packer's run began for, and when it was set up or cleaned.
  var rescues: [(Pasta, Time)?; 3] = [none; 3]
  for change in changes {
    match change {
      :filled(silo, product) => if silos[silo].level == 0 {
        // More is always about to come, so that a packer may give way.
        silos[silo] = silo_holding(products[product], 500)
        silos[silo].book(lot_of(products[product], 500))
      }
      :emptied(silo) => silos[silo] = Silo.new(1000)
      :at_risk(product, some(due)) => situation.at_risk[products[product]] = 100_000 + due
      :at_risk(product, none) => _ = situation.at_risk.swap_remove(products[product])
      :clearing(silo) => situation.clearing = silo
      :speed(packer, is_running) => packing.set_speed(packer, if is_running { 600 } else { 0 })
      :cleaned(number) => if packing.packers[number].silo is not none
          and packing.packers[number].source() is none {
        packing.clean(number, situation.now)
        if edit rescues[number] is some(rescue) { rescue.1 = situation.now }
      }
      :waited => situation.now += 400
    }

    situation.now += 100
    before = copy packing.packers
    packing.assign(silos, situation)
    packers = packing.packers
    for number, packer in packers {
      was = before[number]

      // One that's relieved while it waits for its cleaning has had no run.
      was_waiting = was.silo is not none and was.source() is none and was.speed > 0
      if was_waiting and packers.any(other => other.source() == was.silo) { rescues[number] = none }
      if packer.pasta == was.pasta { continue }

      // A new run for pasta at risk is dropped only for the same pasta, or when it has run out.
      has_work = was.silo is some(at) and silos[at].level > 0
      if has_work and rescues[number] is some((pasta, began)) and situation.now - began < 1000 {
        expect packer.rescuing == pasta
      }

      // No packer drops its run for pasta at risk while another stands idle.
      if has_work and packer.rescuing is not none {
        expect packers.all(other => other.silo is not none or other.speed == 0)
      }

      rescues[number] = packer.rescuing.map(pasta => (pasta, situation.now))
    }

    for pasta, due in situation.at_risk {
      // It never waits for a cleaning while a packer that needs none stands idle.
      helpers = packers.filter(packer => helps(packer, pasta, silos, situation))
      if not helpers.is_empty() {
        expect helpers.any(packer => packer.source() is not none)
          or packers.all(other => other.silo is not none or other.speed == 0 or other.has_egg)
        continue
      }

      is_clearing = situation.clearing is some(at) and silos[at].level > 0
      if not is_clearing and not silos.any(silo => silo.pasta == pasta and silo.level > 0) {
        continue
      }

      // It has no packer only if each is held, or is the last for pasta that's due no later. It
      // loses its last one only to pasta that's due sooner.
      had_packer = before.filter(packer => helps(packer, pasta, silos, situation)).size > 0
      var is_outranked = false
      for number, packer in packers {
        if packer.speed == 0 { continue }
        expect packer.silo is not none

        is_held = rescues[number] is some((other, began))
          and other != pasta
          and (situation.now - began < 1000 or packer.source() is none)
        first: Int = first_served(packer, packers, silos, situation) else Int.max_value()
        expect is_held or first <= due
        if first < due { is_outranked = true }
      }

      expect is_outranked or not had_packer
    }
  }
}
