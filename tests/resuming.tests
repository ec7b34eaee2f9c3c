// A supervisor that stops, and resumes by the steps in README.md.

import /plant/orders as instructions { Orders, Pack }
import /plant/pasta { Product }
import /plant/reports { Report }
import /silorouter { Plant }
import ./bench { Bench }
import ./fixtures { clock, drying_time, fusilli, job, kilo, level, penne, pressed, speed, usual }

type Entry = report(Report) | plan

// `record` has what has happened since the save, with the times.
data Supervisor { bench: Bench, save: List<u8>, record: List<(Int, Entry)> = [] }

fn Supervisor.new(take bench: Bench) -> Supervisor {
  Supervisor { save: bench.plant.save(), bench }
}

// Records something that happens while the supervisor is stopped.
fn Supervisor.note(edit self, time: Int, report: Report) { @record.push((time, :report(report))) }

fn Supervisor.report_and_plan(edit self, time: Int, report: Report) {
  _ = @bench.report_and_plan(time, report)
  @record.extend([(time, :report(report)), (time, :plan)])
}

// Keep this the same as "How to resume".
fn Supervisor.resume(edit self, now: Int, levels: [Int]) -> Orders {
  @bench = Bench { plant: Plant.restore(@save, usual), now }
  for (time, entry) in @record {
    match entry {
      :report(report) => @bench.plant.report(time, report)
      :plan => _ = @bench.plant.plan(time)
    }
  }

  for silo, kilos in levels { @bench.read(kilos, silo) }
  @bench.plan()
}

// It saves at 4:00, when silo 0 has this much penne and has just got the packer.
fn packing_penne(kilos: Int) -> Supervisor {
  var bench = Bench(usual)
  bench.report(pressed(penne, kilos * kilo * 5 / 4))
  _ = bench.plan()
  bench.now = clock(4, 0)
  bench.read(kilos)
  expect bench.plan().packers == [:pack(Pack { silo: 0, product: penne })]
  Supervisor(bench)
}

test "a silo that changed its shape after the save is packed as the new one" {
  var supervisor = packing_penne(10)
  supervisor.report_and_plan(clock(4, 1), level(0, 0))
  supervisor.report_and_plan(clock(4, 1), job(fusilli, 1200 * kilo))
  for minute in 2..=60 {
    supervisor.report_and_plan(clock(4, minute), pressed(fusilli, 20 * kilo))
  }

  orders = supervisor.resume(clock(9, 30), [944, 0])
  expect orders.packers == [:pack(Pack { silo: 0, product: fusilli })]
  expect supervisor.bench.books() == (944, 10, 0)
}

test "a silo that was dumped during the stop is booked as scrap" {
  var supervisor = packing_penne(2000)
  supervisor.note(clock(4, 1), :broke_down(:silo(0)))
  supervisor.note(clock(4, 20), level(0, 0))
  supervisor.note(clock(4, 30), :repaired(:silo(0)))
  _ = supervisor.resume(clock(5, 0), [0, 0])
  expect supervisor.bench.books() == (0, 0, 2000)
}

test "with no record, a silo that the operators can't vouch for is dumped, and none of it packed" {
  var supervisor = packing_penne(2000)
  for report in [:broke_down(:silo(0)), level(0, 0), :repaired(:silo(0))] {
    supervisor.note(clock(9, 30), report)
  }

  expect supervisor.resume(clock(9, 30), [0, 0]).packers == [:idle]
  expect supervisor.bench.books() == (0, 0, 2000)
}

type OneOfTwo = Int where 0 <= it < 2
type Kilos = Int where 0 <= it <= 3000
type Minutes = Int where 0 <= it <= 300

type Event =
  | job(OneOfTwo, Kilos)
  | pressed(OneOfTwo, Kilos)
  | level(OneOfTwo, Kilos)
  | emptied(OneOfTwo)
  | speed(Kilos)
  | drying_time(Minutes)
  | broke_down(OneOfTwo)
  | repaired(OneOfTwo)

fn Event.report(self) -> Report {
  match self {
    :job(shape, kilos) => job(Product { shape, recipe: 0 }, kilos * kilo)
    :pressed(shape, kilos) => pressed(Product { shape, recipe: 0 }, kilos * kilo)
    :level(silo, kilos) => level(silo, kilos * kilo)
    :emptied(silo) => level(silo, 0)
    :speed(kilos) => speed(0, kilos * kilo)
    :drying_time(minutes) => drying_time(0, clock(0, 2 + minutes))
    :broke_down(silo) => :broke_down(:silo(silo))
    :repaired(silo) => :repaired(:silo(silo))
  }
}

test "the steps give the plant of a supervisor that never forgot anything" (
  before_stop: List<(Minutes, Event)>,
  during_stop: List<(Minutes, Event)>,
  levels: [Kilos; 2],
) {
  var supervisor = packing_penne(2000)
  for (minutes, event) in before_stop {
    supervisor.report_and_plan(supervisor.bench.now + 60 * minutes, event.report())
  }

  var steady = copy supervisor.bench
  for (minutes, event) in during_stop {
    steady.now += 60 * minutes
    steady.report(event.report())
    supervisor.note(steady.now, event.report())
  }

  for silo, kilos in levels { steady.read(kilos, silo) }
  expect supervisor.resume(steady.now, levels) == steady.plan()
  expect supervisor.bench.plant.books() == steady.plant.books()
  expect supervisor.bench.plant.save() == steady.plant.save()
}
