import ./samples {
  egg_fusilli, egg_penne, fusilli, lot_of, pack_down, penne, read_exactly, silo_holding,
  spelt_penne,
}

test "a lot takes its room at once, and lands when it's due" {
  var silo = Silo.new(1000)
  silo.switch_to(penne)
  silo.book(lot_of(penne, 400))
  silo.land(99)
  expect silo.room_for(penne) == 600 and silo.level == 0
  expect not silo.can_switch_to(fusilli)

  silo.land(100)
  expect silo.room_for(penne) == 600 and silo.level == 400
  expect silo.books == Books { stored: 400, moisture_lost: 100 }
}

test "another shape or recipe has to wait for the last gram to go" {
  other = each(fusilli, spelt_penne, egg_penne)
  var silo = silo_holding(penne, 400)
  pack_down(edit silo, to: 1)
  expect silo.room_for(other) == 0 and not silo.can_switch_to(other)

  pack_down(edit silo, to: 0)
  expect silo.can_switch_to(other)
}

test "only egg pasta can follow egg pasta without a cleaning" {
  var silo = silo_holding(egg_penne, 400)
  pack_down(edit silo, to: 0)
  expect silo.can_switch_to(egg_fusilli)

  silo.switch_to(egg_fusilli)
  expect not silo.can_switch_to(penne)

  silo.clean()
  expect silo.can_switch_to(penne)
}

test "a fall in a working silo is packed if a packer was on it, and otherwise scrapped" {
  var silo = silo_holding(penne, 400)
  read_exactly(edit silo, 300, was_packing: true)
  read_exactly(edit silo, 270, was_packing: false)
  expect silo.books == Books { stored: 270, packed: 100, scrapped: 30, moisture_lost: 100 }
}

test "a sensor's noise doesn't add up in the books" {
  was_packing = each(false, true)
  var silo = silo_holding(penne, 400)
  for level in [390, 410, 0, 405, 395, 400] { read_exactly(edit silo, level, was_packing) }
  expect silo.books == Books { stored: 400, moisture_lost: 100 }
  expect silo.is_usable()
}

test "a high reading takes room, but invents no pasta and leaves earlier products alone" {
  var silo = silo_holding(penne, 400)
  pack_down(edit silo, to: 0)
  silo.switch_to(fusilli)
  silo.book(lot_of(fusilli, 200))
  silo.land(100)
  read_exactly(edit silo, 900, was_packing: false)
  expect silo.room_for(fusilli) == 100
  expect silo.books == Books { stored: 200, packed: 400, moisture_lost: 150 }
}

test "pasta that nothing explains closes the silo until it's cleaned" {
  var silo = silo_holding(penne, 400)
  pack_down(edit silo, to: 0)
  silo.switch_to(fusilli)
  read_exactly(edit silo, 400, was_packing: false)
  read_exactly(edit silo, 0, was_packing: false)
  expect silo.room_for(fusilli) == 0

  silo.clean()
  expect silo.room_for(fusilli) == 1000
}

test "the first pieces of a lot that's nearly due aren't a surprise" {
  soon = each(99, 100)
  var silo = Silo.new(1000)
  silo.switch_to(penne)
  silo.book(lot_of(penne, 400, due: 100))
  silo.read_level(50, was_packing: false, soon, error: 0)
  expect silo.is_usable() == (soon == 100)
}
