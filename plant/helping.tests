import ./packer_samples { at, busy_packers, silos_of }
import ./packing { Packing }
import ./samples {
  egg_fusilli, egg_penne, farfalle, filling, fusilli, pack_down, penne, silo_holding, spelt_penne,
}

// The packers together keep up with these dry rates, and these products are short of room.
fn making(rates: [(Pasta, Int)], now: Time, short: [Pasta] = []) -> Situation {
  Situation {
    ..at(now),
    short_of_room: Set.of(short),
    dry_rates: Map.of_pairs(rates),
    packers_keep_up: true,
  }
}

// Penne has a packer, and a second silo. The other packer has this much fusilli left.
fn backlog(left: Int = 10) -> List<Silo> {
  [filling(penne, 500), filling(fusilli, left), silo_holding(penne, 1000)]
}

const too_fast: List<(Pasta, Int)> = [(penne, 800), (fusilli, 100)]

test "a packer helps once it has had its run and caught up, if the other is too slow" {
  now = each(999, 1000)
  left = each(10, 11)
  rate = each(600, 601)
  var packing = busy_packers(2, backlog())
  packing.assign(backlog(left), making([(penne, rate), (fusilli, 100)], now, short: [penne]))
  expect silos_of(packing) == [0, if now == 1000 and left == 10 and rate == 601 { 2 } else { 1 }]
}

test "a sensor that reads high doesn't keep a packer from helping" {
  left = each(30, 31)
  var packing = busy_packers(2, backlog())
  packing.assign(backlog(left), Situation { ..making(too_fast, 1000), sensor_error: 20 })
  expect silos_of(packing) == [0, if left == 30 { 2 } else { 1 }]
}

test "a product with room isn't helped until one of its silos has waited for a shortest run" {
  now = each(1099, 1100)
  var packing = busy_packers(2, backlog())
  packing.assign(backlog()[..2] + [Silo.new(1000)], making(too_fast, 100))
  packing.assign(backlog(), making(too_fast, now))
  expect silos_of(packing) == [0, if now == 1100 { 2 } else { 1 }]
}

test "no more packers help than it takes to keep up" {
  rate = each(1200, 1201)
  silos = [filling(penne, 500), filling(fusilli, 10), filling(farfalle, 10)]
    + List.filled(2, silo_holding(penne, 1000))
  var packing = busy_packers(3, silos)
  packing.assign(silos, making([(penne, rate), (fusilli, 100), (farfalle, 100)], 1000))
  expect packing.packers.count(packer => packer.pasta == penne) == if rate == 1200 { 2 } else { 3 }
}

// The fusilli packer has gone to help at time 1,000.
fn helped(silos: [Silo], rates: [(Pasta, Int)] = too_fast, count: Size = 2) -> Packing {
  var packing = busy_packers(count, silos)
  packing.assign(silos, making(rates, 1000))
  expect packing.packers[1].pasta == penne
  packing
}

test "the helper's product gets a packer back when it's short of room, but not within a run" {
  now = each(1999, 2000)
  short = each(penne, fusilli)
  var packing = helped(backlog())
  packing.assign(backlog(300), making(too_fast, now, short: [short]))
  expect silos_of(packing).has(1) == (now == 2000 and short == fusilli)
  expect packing.packers.any(packer => packer.pasta == penne)
}

test "the helper's product gets a packer back once it has waited a shortest run for each silo" {
  var silos = backlog(), packing = busy_packers(2, silos)
  packing.assign(silos, making(too_fast, 999))
  packing.assign(silos, making(too_fast, 1000))
  now = each(3998, 3999)
  packing.assign(backlog(300), making(too_fast, now))
  expect silos_of(packing).has(1) == (now == 3999)
}

test "a helper whose silo runs out still has its shortest run" {
  now = each(1999, 2000)
  var silos = backlog(), packing = helped(silos)
  pack_down(edit silos[2], to: 0)
  packing.assign(silos, making(too_fast, now))
  expect silos_of(packing) == [0, if now == 2000 { 1 } else { none }]
}

test "what's left of a job that's over is packed before a cheaper changeover to help" {
  silos = [
    filling(penne, 500),
    filling(spelt_penne, 10),
    silo_holding(penne, 1000),
    silo_holding(fusilli, 100),
  ]

  var packing = busy_packers(2, silos)
  packing.assign(silos, making([(penne, 800), (spelt_penne, 100)], 1000))
  expect silos_of(packing) == [0, 3]
}

test "a packer with nothing due doesn't leave a product that's being made, if that takes a cleaning" {
  (fast, own) = each((penne, egg_fusilli), (egg_penne, fusilli))
  is_being_made = each(false, true)
  var silos = [filling(fast, 500), silo_holding(own, 10), silo_holding(fast, 1000)]
  var packing = busy_packers(2, silos), situation = making([(fast, 800)], 1000, short: [fast])
  pack_down(edit silos[1], to: 0)
  if is_being_made { situation.dry_rates[own] = 100 }
  packing.assign(silos, situation)
  expect silos_of(packing) == [0, if is_being_made { none } else { 2 }]
}

test "a spare packer is still cleaned to help, since its product doesn't need it back" {
  var silos = [
    filling(penne, 500),
    filling(egg_fusilli, 500),
    silo_holding(egg_fusilli, 10),
    silo_holding(penne, 1000),
  ]

  var packing = busy_packers(3, silos)
  pack_down(edit silos[2], to: 0)
  packing.assign(silos, making([(penne, 800), (egg_fusilli, 100)], 1000))
  expect silos_of(packing) == [0, 1, 3]
}

test "an egg packer isn't cleaned to stand in for a helper" {
  silos = backlog()[..2] + [filling(egg_penne, 10), silo_holding(penne, 1000)]
  rates = too_fast + [(egg_penne, 100)]
  var packing = helped(silos, rates, count: 3)
  packing.assign(silos, making(rates, 1060, short: [fusilli]))
  expect silos_of(packing) == [0, 3, 2]
}

test "pasta at risk takes a helper back at once" {
  var packing = helped(backlog()), situation = making(too_fast, 1060, short: [fusilli])
  situation.at_risk[fusilli] = 5000
  packing.assign(backlog(), situation)
  expect silos_of(packing).has(1)
}

test "no packer leaves pasta at risk to help, even if it has another" {
  is_at_risk = each(false, true)
  silos = [
    filling(penne, 500),
    filling(fusilli, 500),
    filling(fusilli, 500),
    silo_holding(penne, 1000),
  ]

  var packing = busy_packers(3, silos)
  var situation = making([(penne, 800), (fusilli, 700)], 1000, short: [penne, fusilli])
  if is_at_risk { situation.at_risk[fusilli] = 5000 }
  packing.assign(silos, situation)
  expect silos_of(packing).has(3) != is_at_risk
}

test "a helper goes back once it has caught up, though the other packer's silo is full" {
  left = each(10, 11)
  var silos = backlog(), packing = helped(silos)
  silos[2] = filling(penne, left)
  packing.assign(silos, making(too_fast, 2000))
  expect silos_of(packing) == [0, if left == 10 { 1 } else { 2 }]
}
