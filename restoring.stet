// Carries a saved plant over to the setup of a restore.

part of silorouter

// New machines are empty, clean and working. An old line keeps its drying time, and an old packer
// its speed.
fn Plant.with_setup(self, setup: Setup) -> Plant {
  proved require validity.is_good_setup(setup) and validity.can_replace(setup, @setup, @lines)
  claim result.setup == setup and result.carries_on(self)
  claim if setup == @setup { identical(result, self) }

  var lines = List<Line>(), silos = List<Silo>()
  for at, given in setup.lines {
    invariant lines.size == at
    invariant every done, line in lines {
      continuity.line_carries_on(line, @lines.get(done), setup.lines[done].drying_time)
    }

    line = @lines.get(at) else Line.new(given.drying_time, given.slowest_rate)
    lines.push(line.with_slowest_rate(given.slowest_rate))
  }

  for at, capacity in setup.silo_capacities {
    invariant silos.size == at and weight_in(silos) == weight_in(@silos[..min(at, @silos.size)])
    invariant every done, silo in silos { continuity.silo_carries_on(silo, @silos.get(done)) }

    silo = @silos.get(at) else Silo.new(capacity)
    silos.push(silo.with_capacity(capacity))
  }

  spec was = Site { setup: @setup, lines: @lines, now: @now }
  spec site = Site { setup, lines, now: @now }
  prove every pasta: Pasta {
    if is_known(pasta, @setup) { is_known(pasta, setup) }
  }

  prove every lot: Lot {
    if is_drying(lot, was) { is_drying(lot, site) }
  }

  new_packers = setup.packer_speeds[@packing.packers.size..].map(speed => Packer.new(speed))
  packing = @packing.extended(new_packers, silos.size - @silos.size)
  Plant { ..self, setup, lines, silos, packing }
}
