// Which readings are believed, and what they do to the books. Weights here are in kilograms.

import /plant/orders as instructions { Pack, PackerOrder, SiloOrder }
import /plant/setup { Setup }
import ./bench { Bench }
import ./fixtures {
  clock, fusilli, jammed, job, kilo, level, no_moisture, one_hour, one_silo, penne, speed, usual,
}

// It has one silo, and its pasta dries for an hour and loses no moisture.
fn bench_with(error: Int) -> Bench {
  Bench(Setup { ..one_silo, recipes: [no_moisture], lines: [one_hour], sensor_error: error * kilo })
}

// At 1:01 its silo holds 2,000 kg and has no packer, and the rest of its room is promised.
fn full_plant(error: Int) -> Bench {
  var bench = bench_with(error)
  bench.jam()
  bench.press(penne, 2000)
  bench.wait_until(clock(1, 0))
  bench.press(penne, 1000)
  bench.wait_until(clock(1, 1))
  bench
}

test "a sensor that wavers within its error costs no pasta, and moves nothing in the books" {
  var bench = full_plant(error: 20)
  for kilos in [2040, 1960, 2040] {
    bench.read(kilos)
    expect bench.plan().grams_at_risk == 0 and bench.books() == (2000, 0, 0)
    bench.now += 60
  }

  bench.wait_until(clock(2, 0))
  expect bench.plan().grams_at_risk == 0 and bench.books() == (3000, 0, 0)
}

test "a reading that the error can't explain is believed in full" {
  (error, kilos, at_risk, expected) =
    each((20, 2041, 41, (2000, 0, 0)), (20, 1959, 0, (1959, 0, 41)), (0, 2001, 1, (2000, 0, 0)))

  var bench = full_plant(error)
  bench.read(kilos)
  expect bench.plan().grams_at_risk == at_risk * kilo and bench.books() == expected
}

test "pasta that lands early takes no more room than it was promised" {
  (kilos, at_risk) = each((2985, 0), (3000, 0), (3001, 30))
  var bench = bench_with(error: 0)
  bench.jam()
  bench.press(penne, 2970)
  bench.wait_until(clock(0, 2))
  bench.press(penne, 30)
  bench.wait_until(clock(1, 1, 30))
  bench.read(kilos)
  expect bench.plan().grams_at_risk == at_risk * kilo

  bench.now = clock(1, 2)
  _ = bench.plan()
  expect bench.books() == (3000 - at_risk, 0, at_risk)
}

test "the least reading of an empty silo is believed, if nothing is due within a period" {
  var bench = bench_with(error: 20)
  bench.jam()
  if each(false, true) {
    bench.press(penne, 30)
    bench.wait_until(clock(0, 58, 59))
  }

  bench.read(10)
  expect bench.plan().silos == [:empty_to_scrap]
}

// Its silo broke when half of a 30 kg lot had landed early. At 1:01 it's repaired, and its line is
// given a job of fusilli.
fn plant_with_early_pasta() -> Bench {
  var bench = bench_with(error: 20)
  bench.jam()
  bench.press(penne, 30)
  bench.wait_until(clock(0, 59, 30))
  bench.read(15)
  bench.report(:broke_down(:silo(0)))
  bench.wait_until(clock(1, 1))
  bench.report(:repaired(:silo(0)))
  bench.report(job(fusilli, 600 * kilo))
  bench
}

test "a silo whose last reading was above 0 isn't taken for empty, though nothing came due" {
  var bench = plant_with_early_pasta()
  expect bench.plan().presses[0].pace is :no_room
  expect bench.report(:cleaned(:silo(0))) fails :in_use

  bench.wait_until(clock(1, 2))
  bench.read(15)
  expect bench.plan().presses[0].pace is :no_room

  bench.wait_until(clock(1, 3))
  bench.read(0)
  expect bench.plan().presses[0].pace is :full_speed
}

test "pasta that landed early is packed out, so that its silo isn't lost for good" {
  var bench = plant_with_early_pasta()
  bench.report(speed(0, 600 * kilo))
  expect bench.plan().packers == [:pack(Pack { silo: 0, product: penne })]
}

// 2,000 kg has been packed from its silo, which holds 1,000 kg and has no packer.
fn partly_packed_plant() -> Bench {
  var bench = bench_with(error: 20)
  bench.press(penne, 3000)
  bench.wait_until(clock(4, 20))
  bench.read(1000)
  bench.jam()
  bench
}

test "a false high reading doesn't turn packed pasta into scrap" {
  var bench = partly_packed_plant()
  bench.read_each_minute([1000, 3000, 1000])
  expect bench.books() == (1000, 2000, 0)

  bench.read_each_minute([900])
  expect bench.books() == (900, 2000, 100)
}

// This is the last part of rule 11 in NOTES.md.
test "a false reading that's corrected in steps leaves the last small one stored, and not scrapped" {
  var bench = partly_packed_plant()
  bench.read_each_minute([1000, 3000, 1030, 1000])
  expect bench.books() == (1030, 1970, 0)

  bench.read_each_minute([980])
  expect bench.books() == (980, 2000, 20)
}

test "a broken silo's fall is all scrap, and after its repair nothing is owed" {
  var bench = partly_packed_plant()
  bench.read_each_minute([1000, 3000])
  bench.report(:broke_down(:silo(0)))
  bench.read_each_minute([2500])
  bench.report(:repaired(:silo(0)))
  expect bench.books() == (2500, 0, 500)

  bench.read_each_minute([2400])
  expect bench.books() == (2400, 0, 600)
}

// README.md gives the rest as limits.

test "pasta that's packed before it's due can be booked as scrap" {
  var bench = bench_with(error: 0)
  bench.press(penne, 1000)
  bench.wait_until(clock(0, 59))
  bench.read(10)
  expect bench.plan().packers == [:pack(Pack { silo: 0, product: penne })]

  // The packer takes 5 kg and jams, and the rest of the lot lands on time.
  bench.now = clock(0, 59, 30)
  bench.jam()
  _ = bench.plan()
  bench.read(5)
  bench.wait_until(clock(1, 0))
  bench.read(995)
  expect bench.books() == (995, 0, 5)
}

test "a false high reading can turn scrap that isn't final into packed pasta" {
  var bench = Bench(jammed)
  bench.press_and_plan(penne, 2500)
  _ = bench.report_and_plan(clock(4, 0), level(0, 2000 * kilo))
  _ = bench.report_and_plan(clock(4, 1), level(0, 1500 * kilo))
  expect bench.books() == (1500, 0, 500)

  _ = bench.report_and_plan(clock(4, 2), speed(0, 600 * kilo))
  _ = bench.report_and_plan(clock(4, 3), level(0, 2500 * kilo))
  expect bench.books() == (2000, 0, 0)
  _ = bench.report_and_plan(clock(4, 4), level(0, 1480 * kilo))
  expect bench.books() == (1480, 520, 0)
}

test "any amount of unknown pasta is packed if a lot is due in its silo within a period" {
  (minute, silo_order, packer_order) = each(
    (58, SiloOrder.empty_to_scrap, PackerOrder.idle),
    (59, SiloOrder.carry_on, PackerOrder.pack(Pack { silo: 0, product: penne })),
  )

  var bench = Bench(usual)
  bench.press_and_plan(penne, 16)
  orders = bench.report_and_plan(clock(3, minute), level(0, 2000 * kilo))
  expect orders.silos[0] == silo_order and orders.packers == [packer_order]
  expect bench.books() == (0, 0, 0)
}
