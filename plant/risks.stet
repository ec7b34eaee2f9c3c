// Works out where a packer would make room for the pasta that's drying with none.

import ./packer { Packer }
import ./pasta { Pasta, Time }
import ./silo { Silo }
import ./situation { Situation }

// One product's pasta at risk: when the first of it is due, and the silos that it needs packed.
pub data Risk { pasta: Pasta, due: Time, silos: List<Size> }

// The earliest comes first. A product that's in no silo needs the one that's being cleared, since
// pasta at risk has the first claim on an empty silo.
pub fn risks_of(silos: [Silo], situation: Situation) -> List<Risk> {
  proved require if situation.clearing is some(at) { at < silos.size }
  claim every risk in result {
    every at in risk.silos { at < silos.size }
  }

  var risks = List<Risk>()
  for pasta, due in situation.at_risk {
    var holders = List<Size>()
    for at, silo in silos {
      if silo.packable() == pasta { holders.push(at) }
    }

    if holders.is_empty() and situation.clearing is some(at) { holders.push(at) }
    risks.push(Risk { pasta, due, silos: holders })
  }

  risks.sort_by_int(risk => risk.due)
  risks
}

pub fn Risk.packer_count(self, packers: [Packer]) -> Int {
  packers.count(packer => packer.silo is some(at) and @silos.has(at))
}

// Whether a packer is making room for it, and isn't just waiting to be cleaned.
pub fn Risk.is_served(self, packers: [Packer]) -> Bool {
  packers.any(packer => packer.source() is some(at) and @silos.has(at))
}

// The packer whose cleaning it's waiting for. That's the one that was chosen for it, or else any
// that's on its silos, if none of them has started.
pub fn Risk.awaited_packer(self, packers: [Packer]) -> Size? {
  chosen = packers.find_where(packer => packer.rescuing == @pasta and @awaits(packer))
  if chosen is not none or @is_served(packers) { return chosen }
  packers.find_where(packer => @awaits(packer))
}

fn Risk.awaits(self, packer: Packer) -> Bool {
  packer.awaits_cleaning() and packer.silo is some(at) and @silos.has(at)
}

// When the first pasta is due that only this one of the packers is making room for.
pub fn needed_for(packer: Packer, packers: [Packer], risks: [Risk]) -> Time? {
  at = try packer.silo
  risks.first_where(risk => risk.silos.has(at) and risk.packer_count(packers) == 1)?.due
}

// Whether its run began for other pasta at risk, and is too new to drop for this. Otherwise two
// products could take the packer from each other at every plan.
pub fn is_held_from(packer: Packer, at_risk: Pasta, situation: Situation) -> Bool {
  if packer.rescuing is none or packer.rescuing == at_risk { return false }
  packer.awaits_cleaning() or not situation.has_lasted_a_run(packer.run_began)
}
