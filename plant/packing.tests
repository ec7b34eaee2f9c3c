import ./samples { egg_penne, fusilli, penne, silo_holding, spelt_penne }

// A packer that last packed this pasta at time 0, and is now idle.
fn set_up_for(pasta: Pasta) -> Packer {
  var packer = Packer.new(600)
  packer.assign(0, pasta, now: 0)
  packer.release()
  packer
}

fn full_silos(contents: [Pasta]) -> List<Silo> { contents.map(pasta => silo_holding(pasta, 1000)) }

fn Packing.sources(self) -> List<Size?> { @packers.map(packer => packer.source()) }

test "each packer takes the product that it's set up for" {
  var packing = Packing.new([set_up_for(penne), set_up_for(fusilli)], 2)
  packing.assign(full_silos([fusilli, penne]), 0)
  expect packing.sources() == [1, 0]
}

test "a packer finishes its product, then its shape, and then changes over" {
  var silos = full_silos([fusilli, spelt_penne, penne, penne])
  var packing = Packing.new([set_up_for(penne)], 4)
  for expected in [2, 3, 1, 0] {
    packing.assign(silos, 0)
    expect packing.sources() == [expected]
    silos[expected].read_level(0, was_packing: true, soon: 0)
  }

  packing.assign(silos, 0)
  expect packing.sources() == [none]
}

test "the faster packer is used, and the other takes over when it jams or breaks" {
  silos = full_silos([penne])
  var packing = Packing.new([Packer.new(100), Packer.new(200)], 1)
  packing.assign(silos, 0)
  expect packing.sources() == [none, 0]

  if each(false, true) {
    packing.packers[1].speed = 0
  } else {
    packing.packers[1].is_working = false
  }

  packing.assign(silos, 0)
  expect packing.sources() == [0, none]
}

test "an egg packer takes plain pasta only as a last resort, and after a cleaning" {
  var packing = Packing.new([set_up_for(egg_penne), set_up_for(fusilli)], 2)
  packing.assign(full_silos([penne]), 0)
  expect packing.sources() == [none, 0]

  packing.assign(full_silos([penne, spelt_penne]), 0)
  expect packing.sources() == [none, 0]
  packing.packers[0].clean(0)
  expect packing.sources() == [1, 0]
}

test "nothing is packed from a silo that's broken or waiting to be cleaned" {
  var silos = full_silos([penne]), packing = Packing.new([set_up_for(penne)], 1)
  packing.assign(silos, 0)
  if each(false, true) { silos[0].set_working(false) } else { silos[0].order_cleaning() }
  packing.assign(silos, 0)
  expect packing.sources() == [none]
}

test "a reading that comes after the packer has left still counts as packing, once" {
  silos = full_silos([penne])
  var packing = Packing.new([set_up_for(penne)], 1)
  expect not packing.note_reading(0)

  packing.assign(silos, 0)
  packing.packers[0].speed = 0
  packing.assign(silos, 60)
  expect packing.note_reading(0)
  expect not packing.note_reading(0)
}
