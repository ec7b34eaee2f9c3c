// **A jam costs no pasta,** over a whole shift. A Shift passes any series of calls on to a real
// Plant, and only holds back one in which the supervisor hasn't done its part. So its claims are
// about every shift that has no such lapse, whatever the packers do. It isn't in the C library.

part of silorouter

// What the proof doesn't cover.
pub type Lapse =
  // The last orders expired before this call. If a restart has shortened the period since, and then
  // a drying time was set, they expire before pasta that was pressed at that moment would be due.
  | late
  // A press made another product than its job at the last plan, or more than a period of its rate.
  | disobeyed
  | silo_broke
  // A reading is higher than the sensor's error and pasta that's a period early could explain.
  | read_high
  // A restart lowers a silo's capacity.
  | silo_shrank

// What a press may still make under the last orders, in pressed grams, and the room for it.
data Quota { pasta: Pasta?, grams: Total, room: Total }

pub type Shift { plant: Plant, expires_at: Time = latest_call, quotas: List<Quota> = [] }
  // No pasta has ever come out of a dryer with no silo to go to.
  claim @plant.spilled.scrapped == 0
  // The rest is what keeps that true. All that's drying has room, and so has all that may be
  // pressed.
  claim @plant.has_room_for_all() and every silo in @plant.silos { silo.is_working }
  claim every pasta: Pasta { has_room_for_quotas(@plant, @quotas, pasta) }
  // What has no silo yet won't come out before the next plan, and nor will what's pressed next.
  claim every lot in @plant.unrouted { lot.dry == 0 or lot.due > @expires_at }
  claim every at, quota in @quotas {
    @plant.lines.get(at) is some(line)
      and is_fit(quota, line, @plant.setup)
      and @expires_at < @plant.now + line.drying_time
  }

spec fn quota_of(quotas: [Quota], pasta: Pasta) -> Int {
  quotas.sum(quota => if quota.pasta == pasta { quota.room } else { 0 })
}

spec fn has_room_for_quotas(plant: Plant, quotas: [Quota], pasta: Pasta) -> Bool {
  spare_room = room_in(plant.silos, pasta) - load_of(plant.unrouted, pasta)
  quota_of(quotas, pasta) <= spare_room
}

// Whether the line can press its quota without tainting it, and it would dry to just its room.
spec fn is_fit(quota: Quota, line: Line, setup: Setup) -> Bool {
  pasta = quota.pasta else return true
  effects.is_pasta_of(pasta, pasta.product, setup)
    and (quota.grams == 0 or pasta.has_egg or not line.has_egg)
    and quota.room == dried(quota.grams, pasta, line)
}

spec fn dried(grams: Int, pasta: Pasta, line: Line) -> Int {
  (effects.carried_by(line, pasta.product) + grams * pasta.dry_yield) / 1000
}

pub fn Shift.new(setup: Setup) -> Shift fails BadSetup { Shift { plant: Plant.new(setup) } }

pub fn Shift.plan(edit self, now: Int) -> Orders fails Refusal | Lapse {
  claim if succeeds { scraps_nothing(result) }

  if now > @expires_at { fail Lapse.late }
  orders = @plant.plan(now)
  @expires_at = orders.expires_at
  @quotas = quotas_of(@plant.lines, orders.presses, @plant.setup.period)
  orders
}

fn quotas_of(lines: [Line], presses: [PressOrder], period: Seconds) -> List<Quota> {
  proved require presses.size == lines.size
    and every press in presses { 0 <= press.rate <= max_grams }
  claim result.size == lines.size
  claim every at, quota in result {
    quota.pasta == lines[at].job?.pasta and quota.grams == presses[at].rate * period / hour
  }

  claim every at, quota in result {
    if quota.pasta is some(pasta) { quota.room == dried(quota.grams, pasta, lines[at]) }
  }

  claim every pasta: Pasta {
    quota_of(result, pasta) <= ordered_load(lines, presses, period, pasta)
  }

  var quotas = List<Quota>()
  for at, line in lines {
    invariant quotas.size == at
    invariant every pasta: Pasta {
      quota_of(quotas, pasta) <= ordered_load(lines, presses[..at], period, pasta)
    }

    quotas.push(quota_at(presses[at].rate, line, period))
  }

  quotas
}

fn quota_at(rate: Grams, line: Line, period: Seconds) -> Quota {
  claim result.room <= load_at(rate, line, period)

  grams = rate * period / hour
  pasta = line.job?.pasta else return Quota { pasta: none, grams, room: 0 }
  Quota { pasta, grams, room: (line.carried(pasta) + grams * pasta.dry_yield) / 1000 }
}

pub fn Shift.report(edit self, now: Int, report: Report) fails Refusal | Lapse {
  // Orders last their full time, unless a restart has shortened the period.
  claim if old @expires_at <= now + old @plant.setup.period { @expires_at == old @expires_at }

  if @lapse(now, report) is some(lapse) { fail lapse }

  spec was = @plant
  @plant.report(now, report)
  prove every at, silo in was.silos { @plant.silos[at].has_kept_room(silo) }
  proof room_is_kept(@plant.silos, was.silos)
  proof load_grows_by_lot(@plant, was, report)
  if report is :drying_time(drying) and drying.line < @quotas.size {
    @expires_at = min(@expires_at, now + drying.seconds - 1)
  }

  if report is :pressed(pressed) and pressed.grams > 0 {
    lot = @plant.unrouted[@plant.unrouted.size - 1]
    spec quotas = @quotas
    prove @quotas[pressed.line].pasta == lot.pasta and not lot.is_tainted and lot.due > @expires_at
    @quotas[pressed.line].grams -= pressed.grams
    @quotas[pressed.line].room -= lot.dry
    prove every pasta: Pasta {
      quota_of(@quotas, pasta)
        == quota_of(quotas, pasta) - if pasta == lot.pasta { lot.dry } else { 0 }
    }
  }

  prove every pasta: Pasta {
    has_room_for_quotas(@plant, @quotas, pasta) and quota_of(@quotas, pasta) >= 0
  }
}

// Saves the plant, and restores it with a setup that may be another.
pub fn Shift.restart(edit self, setup: Setup) fails BadRestore | Lapse {
  plant = Plant.restore(@plant.save(), setup)
  prove plant.carries_on(@plant)
  for at, was in @plant.silos {
    if plant.silos[at].capacity < was.capacity { fail Lapse.silo_shrank }
  }

  proof room_only_grows(plant.silos, @plant.silos)
  @plant = plant
}

proof fn room_only_grows(silos: [Silo], before: [Silo]) {
  require silos.size >= before.size
  require every at, silo in silos { continuity.silo_carries_on(silo, before.get(at)) }
  require every at, was in before { silos[at].capacity >= was.capacity }
  claim every pasta: Pasta { room_in(silos, pasta) >= room_in(before, pasta) }
  claim if all_keep_promises(before) { all_keep_promises(silos) }
}

proof fn room_is_kept(silos: [Silo], before: [Silo]) {
  require silos.size == before.size and every at, was in before { silos[at].has_kept_room(was) }
  claim every pasta: Pasta { room_in(silos, pasta) >= room_in(before, pasta) }
  claim if all_keep_promises(before) { all_keep_promises(silos) }
}

proof fn load_grows_by_lot(plant: Plant, was: Plant, report: Report) {
  require plant.unrouted_follow(was, report)
  claim every pasta: Pasta {
    is_pressed = report is :pressed(pressed) and pressed.grams > 0
    added = if is_pressed and plant.unrouted.last() is some(lot) and lot.pasta == pasta {
      Int(lot.dry)
    } else {
      0
    }

    load_of(plant.unrouted, pasta) <= load_of(was.unrouted, pasta) + added
  }
}

fn Shift.lapse(self, now: Int, report: Report) -> Lapse? {
  if now > @expires_at { return :late }

  match report {
    :pressed(pressed) if pressed.grams > 0 => {
      quota = @quotas.get(pressed.line) else return :disobeyed
      if quota.pasta?.product != pressed.product or pressed.grams > quota.grams {
        return :disobeyed
      }
    }
    :level(level) => if @plant.silos.get(level.silo) is some(silo) {
      // The reading that the level came from may have been as low as this one is high. But a silo
      // that can only be empty reads exactly 0.
      most = silo.level + landed_by(silo, now + @plant.setup.period)
      noise = if most > 0 { 2 * @plant.setup.sensor_error } else { 0 }
      if level.grams > most + noise { return :read_high }
    }
    :broke_down(:silo(_)) => return :silo_broke
    else => {}
  }

  none
}

fn landed_by(silo: Silo, time: Int) -> Grams {
  claim if 0 <= time <= max_time { result == due_of(silo.incoming, dry_by(time)) }

  dry_of(silo.incoming.filter(lot => lot.due <= time))
}
