// The terms that the plant's claims are written in. They aren't in the C library.

part of silorouter

spec fn Plant.is_saved_as(self, save: [u8]) -> Bool {
  envelope.is_intact(save) and bytes.spells(envelope.contents_of(save), self)
}

// It has the saved plant's clock, accounts, lots and machines, and any other machine is new.
spec fn Plant.carries_on(self, saved: Plant) -> Bool {
  @now == saved.now
    and @pressed == saved.pressed
    and @spilled == saved.spilled
    and @unrouted == saved.unrouted
    and @lines.size >= saved.lines.size
    and @silos.size >= saved.silos.size
    and @packing.packers.size >= saved.packing.packers.size
    and every at, line in @lines {
      continuity.line_carries_on(line, saved.lines.get(at), @setup.lines[at].drying_time)
    }
    and every at, silo in @silos { continuity.silo_carries_on(silo, saved.silos.get(at)) }
    and every at, packer in @packing.packers {
      continuity.packer_carries_on(packer, saved.packing.packers.get(at), @setup.packer_speeds[at])
    }
}

spec fn Plant.accepts(self, report: Report) -> Bool {
  not validity.names_unknown_machine(report, @setup)
    and not validity.names_unknown_recipe(report, @setup)
    and not validity.is_out_of_range(report, @pressed, @setup.period)
    and not validity.cleans_machine_in_use(report, @now, @lines, @silos, @packing.packers)
}

spec fn Plant.machines_follow(self, was: Plant, report: Report) -> Bool {
  every at, line in @lines {
    was.lines.get(at) is some(before)
      and effects.line_follows(line, before, at, report, @now, @setup)
  }
    and every at, silo in @silos {
      was.silos.get(at) is some(before) and effects.silo_follows(silo, before, at, report)
    }
    and every at, packer in @packing.packers {
      was.packing.packers.get(at) is some(before)
        and effects.packer_follows(packer, before, at, report)
    }
}

// Only a silo's own reading packs or scraps its pasta, and that starts its packer's record afresh.
spec fn Plant.books_follow(self, was: Plant, report: Report) -> Bool {
  has_spilled(@spilled, was.spilled, was.unrouted, @now)
    and @silos.size == was.silos.size
    and every at, before in was.silos {
      had_packer = was.packing.was_drawn(at)
      has_packer = was.packing.has_packer(at)
      @packing.has_packer(at) == has_packer
        and if report is :level(it) and it.silo == at {
          @packing.was_drawn(at) == has_packer
            and if is_noise(it.grams, before, had_packer, @now, @soon(), @setup.sensor_error) {
              has_stored_arrivals(@silos[at], before, @now)
            } else {
              has_booked_reading(@silos[at], before, @now, it.grams, had_packer)
            }
        } else {
          has_stored_arrivals(@silos[at], before, @now) and @packing.was_drawn(at) == had_packer
        }
    }
}

spec fn Plant.room_follows(self, was: Plant, report: Report) -> Bool {
  @silos.size == was.silos.size and every at, before in was.silos {
    @silos[at].has_kept_room(before)
      or effects.takes_room(report, at, before, @now, @soon(), @setup.sensor_error)
  }
}

// Pressed pasta has no silo until the next plan.
spec fn Plant.unrouted_follow(self, was: Plant, report: Report) -> Bool {
  waiting = if @now == was.now { was.unrouted } else { was.unrouted.filter(lot => lot.due > @now) }
  if report is :pressed(pressed) and pressed.grams > 0 {
    lot = @unrouted.last() else return false
    @unrouted == waiting + [lot] and effects.is_lot_of(lot, pressed, was.lines, @now, @setup)
  } else {
    @unrouted == waiting
  }
}

// All that's in the dryers is fit for a silo and has room in one, and no silo holds unknown pasta.
spec fn Plant.has_room_for_all(self) -> Bool {
  all_keep_promises(@silos)
    and none_tainted(@unrouted)
    and every silo in @silos { silo.holds_nothing() or not silo.awaits_cleaning }
    and every pasta: Pasta { load_of(@unrouted, pasta) <= room_in(@silos, pasta) }
}

// The pasta that's due by this time may have landed already.
spec fn Plant.soon(self) -> Time { @now + @setup.period }

spec fn Plant.due(self, measure: Measure) -> Int { all_due(@silos, @unrouted, measure) }

// The part of that which will still be in the dryers at `now`.
spec fn Plant.due_after(self, now: Time, measure: Measure) -> Int {
  @due(measure) - @due(measure.until(now))
}
