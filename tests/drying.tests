// Worked examples of a change of drying time.

import /plant/pasta { hour }
import /plant/reports { Refusal }
import /plant/setup { LineSetup, Setup }
import /silorouter { Plant }
import ./bench { Bench }
import ./fixtures {
  books, clock, drying_time, egg, egg_penne, four_hours, jammed, job, kilo, penne, plain,
}
import ./old_saves { bytes_of, v1_before_drying_times }

const two_lines = Setup { ..jammed, recipes: [plain], lines: [four_hours, four_hours] }
const with_egg = Setup { ..two_lines, recipes: [plain, egg] }

fn Bench.drying_times(self) -> List<Int> { @plant.status().lines.map(line => line.drying_time) }

// Each lot's dry weight, and when it's due.
fn Bench.dryer(self, line: Int = 0) -> List<(Int, Int)> {
  lots = @plant.dryer_contents(line)
  expect lots.all(lot => lot.grams % kilo == 0 and lot.destination is :silo(_))
  lots.map(lot => (lot.grams / kilo, lot.due))
}

test "a longer time holds back its own line's pasta, and no other's" {
  var bench = Bench(two_lines)
  bench.report(drying_time(0, 5 * hour))
  for line in 0..2 { bench.press_and_plan(penne, 1000, line) }
  expect bench.drying_times() == [5 * hour, 4 * hour]

  _ = bench.plant.plan(clock(4, 0))
  expect bench.plant.books() == books(drying: 1000, moisture_lost: 200, stored: 800)
  _ = bench.plant.plan(clock(5, 0))
  expect bench.plant.books() == books(moisture_lost: 400, stored: 1600)
}

test "with a shorter time, pasta is expected when it comes, and isn't thrown out" {
  var bench = Bench(two_lines)
  bench.report(drying_time(0, 3 * hour))
  bench.press_and_plan(penne, 1000)
  expect bench.plant.plan(clock(2, 58)).arrivals == []
  expect bench.plant.plan(clock(2, 59)).arrivals.map(lot => (lot.grams, lot.due, lot.destination))
    == [(800 * kilo, clock(3, 0), :silo(0))]

  bench.now = clock(3, 0)
  bench.read(800)
  expect bench.plant.books() == books(moisture_lost: 200, stored: 800)
  expect bench.plan().silos == [:carry_on, :carry_on]
}

test "the order of the reports decides a lot's time, even at the same moment" {
  var bench = Bench(two_lines)
  bench.press_and_plan(penne, 1000)
  bench.now = clock(1, 0)
  bench.press_and_plan(penne, 500)
  bench.report(drying_time(0, 6 * hour))
  bench.press_and_plan(penne, 250)
  expect bench.dryer() == [(800, clock(4, 0)), (400, clock(5, 0)), (200, clock(7, 0))]
}

test "a time that's set on a broken line outlasts its repair and a new job" {
  var bench = Bench(two_lines)
  bench.report(:broke_down(:line(0)))
  bench.report(drying_time(0, 5 * hour))
  bench.now = clock(0, 30)
  bench.report(:repaired(:line(0)))
  bench.report(job(penne, 600 * kilo))
  bench.now = clock(1, 0)
  bench.press_and_plan(penne, 1000)
  expect bench.dryer() == [(800, clock(6, 0))]
}

test "a bad time is refused with the first reason, and changes nothing" {
  var bench = Bench(two_lines)
  save = bench.plant.save()
  (now, report, reason) = each(
    (0, drying_time(0, each(60, 0, -1, 1_000_001)), Refusal.out_of_range),
    (hour, drying_time(0, 60), Refusal.out_of_range),
    (0, drying_time(each(2, -1), 0), Refusal.unknown_machine),
    (-1, drying_time(2, 0), Refusal.bad_time),
  )

  var refused: Refusal? = none
  bench.plant.report(now, report) catch refusal { refused = refusal }
  expect refused == reason and bench.plant.save() == save
}

test "any time from just over the period to a million seconds is accepted" {
  seconds = each(61, 1_000_000)
  var bench = Bench(two_lines)
  bench.report(drying_time(0, seconds))
  bench.press_and_plan(penne, 1000)
  expect bench.dryer() == [(800, seconds)]
}

test "a line isn't empty until its slowest lot is out, though a later one overtakes that" {
  var bench = Bench(with_egg)
  bench.press_and_plan(egg_penne, 1000)
  bench.report(drying_time(0, hour))
  bench.press_and_plan(egg_penne, 500)
  bench.report(job(penne, 600 * kilo))
  expect bench.dryer() == [(400, clock(1, 0)), (800, clock(4, 0))]

  for now in [clock(1, 0), clock(3, 59, 59)] {
    expect bench.plant.plan(now).presses[0].pace is :emptying
    expect bench.plant.report(now, :cleaned(:line(0))) fails :in_use
  }

  bench.now = clock(4, 0)
  expect bench.plan().presses[0].pace is :clean
  bench.report(:cleaned(:line(0)))
  expect bench.plant.books() == books(moisture_lost: 300, stored: 1200)
    and bench.drying_times() == [hour, 4 * hour]
}

test "an egg job waits until its pasta can't overtake plain pasta, and other jobs don't" {
  var bench = Bench(with_egg)
  bench.press_and_plan(penne, 1000)
  bench.report(drying_time(0, 3 * hour))
  bench.report(job(penne, 600 * kilo))
  expect bench.plan().presses[0].pace is :full_speed

  for line in 0..2 { bench.report(job(egg_penne, 600 * kilo, line)) }
  expect bench.plant.plan(clock(0, 59, 59)).presses.map(press => press.pace)
    == [:emptying, :full_speed]
  expect bench.plant.plan(clock(1, 0)).presses.all(press => press.pace is :full_speed)
}

test "an egg job also waits for plain pasta that has no silo yet" {
  var bench = Bench(Setup { ..with_egg, silo_capacities: [] })
  bench.press_and_plan(penne, 1000)
  bench.report(drying_time(0, 3 * hour))
  bench.report(job(egg_penne, 600 * kilo))
  expect bench.plan().presses[0].pace is :emptying
}

test "an egg job doesn't wait for egg pasta, or for plain pasta that's already tainted" {
  var bench = Bench(with_egg)
  for product in [egg_penne, penne] { bench.press_and_plan(product, 500) }
  bench.report(drying_time(0, 3 * hour))
  bench.report(job(egg_penne, 600 * kilo))
  expect bench.plan().presses[0].pace is :full_speed
}

test "egg pasta that's pressed anyway has the new time, and the plain pasta keeps its silo" {
  var bench = Bench(with_egg)
  bench.press_and_plan(penne, 1000)
  bench.report(drying_time(0, 3 * hour))
  bench.press_and_plan(egg_penne, 500)
  expect bench.dryer() == [(400, clock(3, 0)), (800, clock(4, 0))]
}

test "a restored line keeps its current time, and the setup has to give the one that it gave" {
  var bench = Bench(two_lines)
  bench.report(drying_time(0, 5 * hour))
  save = bench.plant.save()
  bench = Bench { plant: Plant.restore(save, two_lines), now: clock(1, 0) }
  expect bench.drying_times() == [5 * hour, 4 * hour]
  bench.press_and_plan(penne, 1000)
  expect bench.dryer() == [(800, clock(6, 0))]

  five_hours = LineSetup { ..four_hours, drying_time: 5 * hour }
  changed = Setup { ..two_lines, lines: [five_hours, four_hours] }
  expect Plant.restore(save, changed) fails :misfit(:line(0))
}

test "a save is restored while its dryer has pasta that takes longer than any time in it" {
  var bench = Bench(two_lines)
  for seconds in [1_000_000, 61] {
    bench.report(drying_time(0, seconds))
    bench.press_and_plan(penne, 1000)
  }

  bench.restart(two_lines)
  expect bench.dryer() == [(800, 61), (800, 1_000_000)]
}

fn save_with_ten_minutes(line: Int) -> List<u8> {
  var bench = Bench(two_lines)
  bench.report(drying_time(line, 10 * 60))
  bench.plant.save()
}

test "a restore's period has to be shorter than each line's current time" {
  save = save_with_ten_minutes(line: 1)
  slow = Setup { ..two_lines, period: each(10 * 60, 11 * 60) }
  expect Plant.restore(save, slow) fails :misfit(:line(1))
  expect Plant.restore(save, Setup { ..slow, silo_capacities: [3000 * kilo] }) fails :misfit(
    :line(1)
  )

  bench = Bench { plant: Plant.restore(save, Setup { ..two_lines, period: each(9 * 60, 599) }) }
  expect bench.drying_times() == [4 * hour, 10 * 60]
}

test "the first line that doesn't fit is named, whichever the reason" {
  too_quick = each(0, 1)
  var setup = Setup { ..two_lines, period: 10 * 60 }
  setup.lines[1 - too_quick].drying_time = 5 * hour
  expect Plant.restore(save_with_ten_minutes(too_quick), setup) fails :misfit(:line(0))
}

test "a save from before this report opens, and its lines' times can be changed" {
  stored = bytes_of(v1_before_drying_times)
  var bench = Bench { plant: Plant.restore(stored, two_lines), now: clock(1, 0) }
  expect bench.drying_times() == [4 * hour, 4 * hour]

  bench.report(drying_time(0, 5 * hour))
  bench.press_and_plan(penne, 500)
  expect bench.dryer() == [(800, clock(4, 0)), (400, clock(6, 0))]
}
