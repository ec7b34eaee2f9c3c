// Sends packers to make room for pasta at risk, which is drying with no room in any silo.

import ./outlet { Outlet }
import ./packer { Packer }
import ./pasta { Pasta, Time }
import ./placement { are_fit, are_reassigned }
import ./silo { Silo }
import ./situation { Situation }
import ./turns { go_on }

// One product's pasta at risk: when the first of it is due, and the silos that it needs packed.
pub data Risk { pasta: Pasta, due: Time, silos: List<Size> }

// The earliest comes first. A product that's in no silo needs the one that's being cleared, since
// pasta at risk has the first claim on an empty silo.
pub fn risks_of(silos: [Silo], situation: Situation) -> List<Risk> {
  proved require if situation.clearing is some(at) { at < silos.size }
  claim every risk in result {
    every at in risk.silos { at < silos.size }
  }

  var risks = List<Risk>()
  for pasta, due in situation.at_risk {
    var holders = List<Size>()
    for at, silo in silos {
      if silo.packable() == pasta { holders.push(at) }
    }

    if holders.is_empty() and situation.clearing is some(at) { holders.push(at) }
    risks.push(Risk { pasta, due, silos: holders })
  }

  risks.sort_by_int(risk => risk.due)
  risks
}

// Gives a packer to each product at risk that has none, in the order that they're due. The
// packers that `were_released` have just lost their silos.
pub fn rescue(
  edit packers: [Packer],
  take were_released: List<Bool>,
  risks: [Risk],
  silos: [Silo],
  outlets: [Outlet],
  situation: Situation,
) {
  proved require were_released.size == packers.size and outlets.size == silos.size
  proved require are_fit(packers, silos)
  proved require every risk in risks {
    every at in risk.silos { at < silos.size }
  }

  claim are_fit(packers, silos) and are_reassigned(packers, old packers)

  if risks.is_empty() { return }

  // A packer whose silo has just run out isn't idle if there's another of its product to go on to.
  go_on(edit packers, were_released, silos, outlets, situation.now)

  for risk in risks {
    if risk.is_served(packers) { continue }
    relieve(edit packers, risk, silos, situation.now)
    if risk.packer_count(packers) > 0 { continue }

    // A silo that's over its capacity has no room to give until the excess has been packed.
    at = risk.silos.min_by(at => {
      (silos[at].level + silos[at].booked - silos[at].capacity, outlets[at].waiting_since)
    }) else continue

    pasta = silos[at].packable() else continue
    number = rescuer(packers, pasta, risk, risks, situation) else continue
    packers[number].assign(at, pasta, situation.now, rescuing: risk.pasta)
  }

  // Pasta that has another packer at work already has the last claim on the idle ones.
  for risk in risks { relieve(edit packers, risk, silos, situation.now) }
}

// An idle packer that needs no cleaning takes the place of one that pasta at risk is waiting for.
fn relieve(edit packers: [Packer], risk: Risk, silos: [Silo], now: Time) {
  proved require are_fit(packers, silos)
  claim are_fit(packers, silos) and are_reassigned(packers, old packers)

  awaited = risk.awaited_packer(packers) else return
  at = packers[awaited].silo else never    // It's on one of the risk's silos.
  pasta = silos[at].packable() else never  // It's well placed.

  var ready = List<Size>()
  for number, packer in packers {
    if packer.can_run() and packer.silo is none and not packer.would_taint(pasta) {
      ready.push(number)
    }
  }

  number =
    ready.min_by(it => (Int(packers[it].changeover_to(pasta)), -packers[it].speed)) else return
  packers[awaited].stand_down()
  packers[number].assign(at, pasta, now, rescuing: risk.pasta)
}

// The packer to set to this pasta for one of the risks. An idle one is best, then one that no pasta
// at risk needs, and last the one whose pasta has the longest to wait.
fn rescuer(
  packers: [Packer],
  pasta: Pasta,
  risk: Risk,
  risks: [Risk],
  situation: Situation,
) -> Size? {
  claim if result is some(number) { number < packers.size and packers[number].can_run() }

  var candidates = List<(Size, Int)>()
  for number, packer in packers {
    if not packer.can_run() { continue }

    drops_run = packer.silo is not none and packer.pasta != pasta
    if drops_run and is_held_from(packer, risk.pasta, situation) { continue }

    needed = if drops_run { needed_for(packer, packers, risks) } else { none }
    deadline: Int = needed else Int.max_value()
    if deadline > risk.due { candidates.push((number, deadline)) }
  }

  best = try candidates.min_by(((number, deadline)) => {
    packer = packers[number]
    (packer.silo is not none, -deadline, Int(packer.changeover_to(pasta)), -packer.speed)
  })

  best.0
}

fn Risk.packer_count(self, packers: [Packer]) -> Int {
  packers.count(packer => packer.silo is some(at) and @silos.has(at))
}

// Whether a packer is making room for it, and isn't just waiting to be cleaned.
fn Risk.is_served(self, packers: [Packer]) -> Bool {
  packers.any(packer => packer.source() is some(at) and @silos.has(at))
}

// The packer whose cleaning it's waiting for. That's the one that was chosen for it, or else any
// that's on its silos, if none of them has started.
fn Risk.awaited_packer(self, packers: [Packer]) -> Size? {
  chosen = packers.find_where(packer => packer.rescuing == @pasta and @awaits(packer))
  if chosen is not none or @is_served(packers) { return chosen }
  packers.find_where(packer => @awaits(packer))
}

fn Risk.awaits(self, packer: Packer) -> Bool {
  packer.awaits_cleaning() and packer.silo is some(at) and @silos.has(at)
}

// When the first pasta is due that only this one of the packers is making room for.
pub fn needed_for(packer: Packer, packers: [Packer], risks: [Risk]) -> Time? {
  at = try packer.silo
  risks.first_where(risk => risk.silos.has(at) and risk.packer_count(packers) == 1)?.due
}

// Whether its run began for other pasta at risk, and is too new to drop for this. Otherwise two
// products could take the packer from each other at every plan.
fn is_held_from(packer: Packer, at_risk: Pasta, situation: Situation) -> Bool {
  if packer.rescuing is none or packer.rescuing == at_risk { return false }
  packer.awaits_cleaning() or not situation.has_lasted_a_run(packer.run_began)
}
