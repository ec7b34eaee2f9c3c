// Brings the plant up to date with the clock, and with a report that has been accepted.

part of silorouter

// Applies a report that has been accepted, once the plant has advanced to its time.
fn Plant.record(edit self, report: Report) {
  proved require @accepts(report)
  claim @now == old @now and @machines_follow(old self, report) and @books_follow(old self, report)
  claim @room_follows(old self, report) and @unrouted_follow(old self, report)
  claim @pressed == old @pressed + if report is :pressed(it) { it.grams } else { 0 }
  claim every measure: Measure {
    @due(measure)
      == (old self).due(measure) + effects.pressed_part(report, @now, old @lines, @setup, measure)
  }

  prove @due(dry_by(@now)) == 0 and @due(moisture_by(@now)) == 0
  prove every silo in @silos {
    due_of(silo.incoming, dry_by(@now)) == 0 and due_of(silo.incoming, moisture_by(@now)) == 0
  }

  now = @now
  match report {
    :job(job) => {
      pasta = @pasta_of(job.product)
      @lines[job.line].job = if job.rate > 0 { PressJob { pasta, rate: job.rate } } else { none }
    }
    :pressed(pressed) => {
      if pressed.grams == 0 { return }
      pasta = @pasta_of(pressed.product)
      @unrouted.push(@lines[pressed.line].press(pressed.line, pasta, pressed.grams, now))
      @pressed += pressed.grams
    }
    :level(level) => {
      was_packing = @packing.note_reading(level.silo)
      soon = now + @setup.period
      @silos[level.silo].read_level(level.grams, was_packing, soon, @setup.sensor_error)
    }
    :speed(speed) => @packing.set_speed(speed.packer, speed.rate)
    :broke_down(machine) => @set_working(machine, false)
    :repaired(machine) => @set_working(machine, true)
    :cleaned(:line(line)) => @lines[line].clean(now)
    :cleaned(:silo(silo)) => @silos[silo].clean()
    :cleaned(:packer(packer)) => @packing.clean(packer, now)
    :drying_time(drying) => @lines[drying.line].drying_time = drying.seconds
  }
}

fn Plant.pasta_of(self, product: Product) -> Pasta {
  proved require 0 <= product.recipe < @setup.recipes.size

  recipe = @setup.recipes[product.recipe]
  Pasta { product, has_egg: recipe.has_egg, dry_yield: 1000 - recipe.moisture_per_kilo }
}

fn Plant.set_working(edit self, machine: Machine, is_working: Bool) {
  proved require @has(machine)

  match machine {
    :line(line) => @lines[line].is_working = is_working
    :silo(silo) => @silos[silo].set_working(is_working)
    :packer(packer) => @packing.set_working(packer, is_working)
  }
}

// Moves the lots that are due out of the dryers, to wherever the last plan sent them.
fn Plant.advance(edit self, now: Time) {
  proved require not validity.is_bad_time(now, @now)
  claim every at, was in old @silos {
    @silos[at].has_only_landed(was) and has_stored_arrivals(@silos[at], was, now)
  }

  claim every at, was in old @silos { has_kept_later_lots(@silos[at], was, now) }
  claim has_spilled(@spilled, old @spilled, old @unrouted, now)
  claim if (old self).has_room_for_all() { @has_room_for_all() }
  claim @unrouted
    == if now == old @now { old @unrouted } else { (old @unrouted).filter(lot => lot.due > now) }
  claim @now == now
    and @pressed == old @pressed
    and @lines == old @lines
    and identical(@packing, old @packing)
  claim every measure: Measure { @due(measure) == (old self).due_after(now, measure) }

  prove @due(dry_by(@now)) == 0 and @due(moisture_by(@now)) == 0

  if now == @now { return }
  @now = now
  land_all(edit @silos, now)
  spill(edit @unrouted, edit @spilled, now)
}
