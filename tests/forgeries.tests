// Saves that have been tampered with, and then given the right size and checksum. Each has to be
// refused, or give a plant that's safe to run.

import /plant/envelope { unwrap, wrap }
import /plant/orders as instructions { Arrival }
import /plant/pasta { Product, hour }
import /plant/setup { Setup }
import /silorouter { Plant }
import ./fixtures { egg_penne, job, level, one_hour, penne, pressed, usual }

// Small numbers keep its save short, so that every change to it can be tried.
const tiny = Setup {
  ..usual,
  lines: [one_hour, one_hour],
  silo_capacities: [100, 100, 100],
  packer_speeds: [60, 60],
  sensor_error: 0,
}

// Both products are being packed. Some lots have a silo, one has no room, and one is tainted.
fn true_contents() -> List<u8> {
  var plant = Plant.new(tiny)
  plant.report(0, job(penne, 100, line: 1))
  plant.report(0, pressed(egg_penne, 125))
  plant.report(0, pressed(penne, 25, line: 1))
  for now in [0, hour] { _ = plant.plan(now) }
  plant.report(hour, pressed(egg_penne, 150))
  plant.report(hour, pressed(penne, 10))
  plant.report(hour, pressed(penne, 25, line: 1))
  plant.report(hour, level(1, 15))
  expect plant.plan(hour).grams_at_risk == 20

  save = plant.save()
  copy (unwrap(save) else panic("it was just made"))
}

// This panics, and so fails the test, if the recipe isn't one of the setup's.
fn has_egg(product: Product) -> Bool { tiny.recipes[product.recipe].has_egg }

fn drying(plant: Plant) -> List<Arrival> { plant.dryer_contents(0) + plant.dryer_contents(1) }

fn expect_consistent(plant: Plant) {
  books = plant.books()
  dried = books.moisture_lost + books.stored + books.packed + books.scrapped
  expect books.drying + dried == plant.total_pressed()

  status = plant.status()
  lots = drying(plant)
  expect (books.drying > 0) == (lots.size > 0)
  for lot in lots {
    expect status.now < lot.due <= status.now + 1_000_000
    expect not has_egg(lot.product) or status.lines[lot.line].has_egg
  }

  for at, silo in status.silos {
    expect silo.incoming
      == lots.sum(lot => if lot.destination == :silo(at) { lot.grams } else { 0 })
    if silo.product is some(product) { expect silo.has_egg == has_egg(product) }
  }
}

fn expect_safe_plan(edit plant: Plant, now: Int) {
  orders = plant.plan(now)
  status = plant.status()
  for lot in orders.arrivals {
    expect lot.line < 2
    if lot.destination is :silo(at) { expect status.silos[at].product == lot.product }
  }

  for at, order in orders.packers {
    :pack(pack) = order else continue
    expect status.silos[pack.silo].product == pack.product
    expect status.packers[at].has_egg == has_egg(pack.product)
  }

  for at, order in orders.presses {
    line = status.lines[at]
    if order.rate > 0 {
      expect line.job is some(job) and (has_egg(job.product) or not line.has_egg)
    }

    if order.pace is :clean { expect plant.dryer_contents(at).is_empty() }
  }
}

// Returns whether it was accepted.
fn expect_harmless(contents: [u8]) -> Bool {
  var plant = Plant.restore(wrap(contents), tiny) catch _ { return false }
  expect_consistent(plant)

  start = plant.status().now
  plant.report(start, job(penne, 100))
  for wait in [0, hour - 1, hour, 2 * hour] {
    now = min(start + wait, 1 << 56)
    expect_safe_plan(edit plant, now)
    expect_consistent(plant)
    if wait == hour { plant.report(now, level(0, 0)) }
  }

  true
}

test "no change to one byte gives a plant that does harm" {
  contents = true_contents()
  expect expect_harmless(contents)

  var forged = copy contents, accepted = 0
  for at, byte in contents {
    for flipped in 1..256 {
      forged[at] = byte ^ u8(flipped)
      if expect_harmless(forged) { accepted += 1 }
    }

    forged[at] = byte
  }

  // Many changes, such as one to a packer's speed, give a plant that could be real.
  expect accepted > 1000
}

// The first byte of a value has its kind in three bits, and then 31 if a number follows in 8 bytes.
test "no huge number or list, in any place, gives a plant that does harm" {
  contents = true_contents()
  kind: u8 = each(0, 32, 64, 96, 128, 160)
  number: u64 = each(1 << 56, 1 << 60, (1 << 63) - 1, 1 << 63)
  for at in 0..contents.size {
    for end in at + 1..=min(at + 3, contents.size) {
      _ = expect_harmless(concat([contents[..at], [kind + 31], number.le_bytes(), contents[end..]]))
    }
  }
}

test "no changes to several bytes give a plant that does harm" (changes: List<(u16, u8)>) {
  var forged = true_contents()
  for (place, byte) in changes {
    // A change is kept if it's accepted, so that the next one builds on it.
    at = Int(place) % forged.size
    was = replace(edit forged[at], byte)
    if not expect_harmless(forged) { forged[at] = was }
  }
}
