import ./samples { egg_penne, empty_silos, fusilli, lot_of, pack_down, penne, read_exactly }

// Routes these lots, and returns those that have no room.
fn send(edit silos: [Silo], take lots: List<Lot>) -> List<Lot> {
  route(edit silos, edit lots, clearing: none)
  lots
}

fn bookings(silos: [Silo]) -> List<Int> { silos.map(silo => Int(silo.booked)) }

test "a lot is split between silos, and what has no room is left over" {
  var silos = empty_silos(2)
  expect send(edit silos, [lot_of(penne, 2400)]) == [lot_of(penne, 400)]
  expect bookings(silos) == [1000, 1000]
}

test "two products never share a silo, however much room it has" {
  var silos = empty_silos(2)
  left = send(edit silos, [lot_of(penne, 4), lot_of(fusilli, 8), lot_of(egg_penne, 12)])
  expect left == [lot_of(egg_penne, 12)]
  expect bookings(silos) == [4, 8]
}

test "filling stays with one silo, though the one before it has room again" {
  var silos = empty_silos(2)
  expect send(edit silos, [lot_of(penne, 1200)]) == []
  silos[0].land(100)
  pack_down(edit silos[0], to: 500)
  expect send(edit silos, [lot_of(penne, 100, due: 200)]) == []
  expect bookings(silos) == [0, 300]
}

test "an earlier lot can't take the silo that was held for another product" {
  var silos = empty_silos(1)
  silos[0].switch_to(penne)
  left = send(edit silos, [lot_of(fusilli, 400, due: 1), lot_of(penne, 400, due: 2)])
  expect left == [lot_of(fusilli, 400, due: 1)]
}

test "a broken silo's lots move, and the earliest get what room there is" {
  var silos = empty_silos(2)
  expect send(edit silos, [lot_of(penne, 1000, due: 1), lot_of(penne, 600, due: 2)]) == []
  silos[0].set_working(false)
  expect send(edit silos, []) == [lot_of(penne, 600, due: 2)]
  expect silos[0].incoming == []
  expect silos[1].incoming == [lot_of(penne, 400, due: 1), lot_of(penne, 600, due: 1)]
}

test "a high reading moves only what no longer fits" {
  var silos = empty_silos(2)
  expect send(edit silos, [lot_of(penne, 400, due: 1), lot_of(penne, 600, due: 2)]) == []
  silos[0].land(1)
  read_exactly(edit silos[0], 440, was_packing: false)
  expect send(edit silos, []) == []
  expect bookings(silos) == [560, 40]
}

test "the silo that's being cleared is used only when the others are full" {
  var silos = empty_silos(2), lots: List<Lot> = [lot_of(penne, 1100)]
  for edit silo in silos { silo.switch_to(penne) }
  route(edit silos, edit lots, clearing: 0)
  expect bookings(silos) == [100, 1000]
}

test "tainted pasta gets no silo" {
  var silos = empty_silos(1)
  tainted = Lot { ..lot_of(penne, 400), is_tainted: true }
  expect send(edit silos, [tainted]) == [tainted]
}
