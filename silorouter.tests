import ./plant/orders { Pack }
import ./plant/setup { LineSetup, Recipe }
import ./plant/status { JobStatus, LineStatus, PackerStatus, SiloStatus }
import ./tests/bench { Bench }
import ./tests/fixtures {
  clock, drying_time, egg_penne, fusilli, jammed, job, kilo, level, one_hour, penne, pressed, speed,
  usual,
}

// Pasta dries for an hour and loses a fifth of its weight. Each silo holds 1,000 grams.
fn small_setup(silos: Size = 2) -> Setup {
  Setup {
    ..usual,
    lines: [one_hour, one_hour],
    silo_capacities: List.filled(silos, 1000),
    packer_speeds: [600],
    sensor_error: 0,
  }
}

test "a setup that's out of range is refused, with the part that's wrong" {
  good = small_setup()
  expect Plant.new(Setup { ..good, period: each(0, Int.max_value()) }) fails :timing
  expect Plant.new(Setup { ..good, warning_time: each(59, 1_000_001) }) fails :timing
  expect Plant.new(Setup { ..good, shortest_run: each(-1, 1_000_001) }) fails :timing
  expect Plant.new(Setup { ..good, period: hour }) fails :line(0)
  expect Plant.new(Setup { ..good, silo_capacities: [1, each(0, 1_000_000_001)] }) fails :silo(1)
  expect Plant.new(Setup { ..good, packer_speeds: [-1] }) fails :packer(0)
  expect Plant.new(small_setup(silos: 1001)) fails :too_many_machines
  expect Plant.new(Setup { ..good, sensor_error: each(-1, 1_000_000_001) }) fails :sensor_error

  water = Recipe { has_egg: false, moisture_per_kilo: each(-1, 1000) }
  expect Plant.new(Setup { ..good, recipes: [water] }) fails :recipe(0)
}

test "a bad report is refused, with the reason" {
  var plant = Plant.new(small_setup())
  plant.report(10, pressed(penne, 100))
  expect plant.report(each(9, Int.max_value()), pressed(penne, 1)) fails :bad_time
  expect plant.report(10, pressed(penne, 1, line: each(-1, 2))) fails :unknown_machine
  expect plant.report(10, pressed(Product { shape: 1, recipe: 2 }, 1)) fails :unknown_recipe
  expect plant.report(10, pressed(penne, each(-1, 1_000_000_001))) fails :out_of_range
  expect plant.report(10, job(penne, -1)) fails :out_of_range
  expect plant.report(10, speed(1, 0)) fails :unknown_machine
  expect plant.report(10, speed(0, -1)) fails :out_of_range
  expect plant.report(10, level(2, 0)) fails :unknown_machine
  expect plant.report(10, level(0, -1)) fails :out_of_range
  expect plant.report(10, :broke_down(:silo(2))) fails :unknown_machine
  expect plant.books() == Books { drying: 100 }
}

test "pasta that the books couldn't count is refused" {
  // It takes over nine billion reports to get this far.
  so_far = Int.max_value() - 100
  var plant = Plant {
    ..Plant.new(small_setup()),
    pressed: so_far,
    spilled: Books { scrapped: so_far },
  }

  expect plant.report(0, pressed(penne, 101)) fails :out_of_range

  plant.report(0, pressed(penne, 100))
  _ = plant.plan(0)
  plant.report(hour, level(0, 0))
  expect plant.books() == Books { moisture_lost: 20, scrapped: Int.max_value() - 20 }
}

test "pasta that comes out with no silo is scrapped" {
  var plant = Plant.new(small_setup(silos: 0))
  plant.report(0, pressed(penne, 500))
  plant.report(hour - 1, pressed(penne, 0))
  expect plant.books() == Books { drying: 500 }

  plant.report(hour, pressed(penne, 0))
  expect plant.books() == Books { moisture_lost: 100, scrapped: 400 }
  expect plant.total_pressed() == 500
}

test "a line can't have been cleaned while there's pasta in its dryer" {
  var plant = Plant.new(small_setup())
  plant.report(0, pressed(egg_penne, 500))
  expect plant.report(hour - 1, :cleaned(:line(0))) fails :in_use
  plant.report(hour, :cleaned(:line(0)))
}

test "pasta is announced in the period before it comes out, and is then stored" {
  var plant = Plant.new(small_setup())
  plant.report(0, pressed(penne, 500, line: 1))
  expected = Arrival { line: 1, product: penne, grams: 400, due: hour, destination: :silo(0) }
  expect plant.plan(hour - 61).arrivals == []
  expect plant.dryer_contents(0) == [] and plant.dryer_contents(1) == [expected]
  expect plant.plan(hour - 60).arrivals == [expected]

  expect plant.plan(hour).arrivals == []
  expect plant.books() == Books { moisture_lost: 100, stored: 400 }
  expect plant.dryer_contents(2) fails :unknown_machine
  expect plant.plan(hour - 1) fails :bad_time
}

test "pasta with no room is flagged hours ahead, and saved if room appears" {
  var plant = Plant.new(small_setup())
  plant.report(0, pressed(penne, 2000))
  plant.report(0, :broke_down(:silo(0)))
  expect plant.plan(0).grams_at_risk == 600
  expect plant.dryer_contents(0).map(each => each.destination) == [:silo(1), :no_room]

  plant.report(600, :repaired(:silo(0)))
  expect plant.plan(600).grams_at_risk == 0
  _ = plant.plan(hour)
  expect plant.books() == Books { moisture_lost: 400, stored: 1600 }
}

test "plain pasta that follows egg through a line is scrapped, unless the line was cleaned" {
  is_cleaned = each(false, true)
  var plant = Plant.new(small_setup())
  plant.report(0, pressed(egg_penne, 500))
  _ = plant.plan(0)
  if is_cleaned { plant.report(hour, :cleaned(:line(0))) }

  plant.report(hour, pressed(penne, 500))
  expect plant.plan(hour).grams_at_risk == 0
  expect plant.dryer_contents(0)[0].destination == if is_cleaned { :silo(1) } else { :tainted }
  _ = plant.plan(2 * hour)
  expect plant.books().scrapped == if is_cleaned { 0 } else { 400 }
}

test "a silo can't have been cleaned while it has pasta in it or on its way" {
  var plant = Plant.new(small_setup())
  plant.report(0, pressed(egg_penne, 500))
  _ = plant.plan(0)
  expect plant.report(each(0, hour), :cleaned(:silo(0))) fails :in_use
  plant.report(hour, level(0, 0))
  plant.report(hour, :cleaned(:silo(0)))
}

test "a silo is cleaned between an egg job and a plain one" {
  var plant = Plant.new(small_setup(silos: 1))
  plant.report(0, pressed(egg_penne, 500))
  plant.report(0, job(penne, 100, line: 1))
  expect plant.plan(0).silos == [:carry_on]

  plant.report(hour, level(0, 0))
  expect plant.plan(hour).silos == [:clean]
  plant.report(hour, :cleaned(:silo(0)))
  expect plant.plan(hour).silos == [:carry_on]
}

test "an empty egg silo is cleaned for plain pasta that has lost its silo, ahead of an egg job" {
  var plant = Plant.new(small_setup())
  plant.report(0, pressed(egg_penne, 500))
  _ = plant.plan(0)
  plant.report(hour, pressed(penne, 500, line: 1))
  _ = plant.plan(hour)

  plant.report(hour, job(egg_penne, 100))
  plant.report(hour, job(penne, each(0, 100), line: 1))
  plant.report(hour, level(0, 0))
  plant.report(hour, :broke_down(:silo(1)))
  orders = plant.plan(hour)
  expect orders.grams_at_risk == 400
  expect orders.silos == [:clean, :carry_on] and orders.presses[0].pace is :no_room

  plant.report(hour + 60, :cleaned(:silo(0)))
  expect plant.plan(hour + 60).grams_at_risk == 0
  _ = plant.plan(2 * hour)
  expect plant.books() == Books { moisture_lost: 200, stored: 400, packed: 400 }
}

test "the emptiest silo is packed out for pasta that has lost its silo, though its job is over" {
  var plant = Plant.new(small_setup(silos: 3))
  plant.report(0, pressed(fusilli, 1375))
  _ = plant.plan(0)
  plant.report(hour, pressed(penne, 500))
  expect plant.plan(hour).packers == [:pack(Pack { silo: 0, product: fusilli })]

  // The packer needs ten minutes for silo 1, and for silo 0 longer than the penne has left to dry.
  plant.report(hour, :broke_down(:silo(2)))
  expect plant.plan(hour).packers == [:pack(Pack { silo: 1, product: fusilli })]
  plant.report(hour + 600, level(1, 0))
  expect plant.plan(hour + 600).grams_at_risk == 0
}

test "pasta that's found in a silo at the start is thrown out, and the silo is cleaned" {
  var plant = Plant.new(small_setup(silos: 1))
  plant.report(0, level(0, 300))
  expect plant.plan(0).silos == [:empty_to_scrap]
  plant.report(60, level(0, 0))
  expect plant.plan(60).silos == [:clean]
  expect plant.books() == Books {}
}

test "a packer starts out jammed if its setup gives a speed of 0" {
  var bench = Bench(jammed)
  bench.press_and_plan(penne, 2500)
  expect bench.report_and_plan(clock(4, 0), level(0, 2000 * kilo)).packers == [:idle]
  expect bench.plant.status().packers[0].speed == 0

  orders = bench.report_and_plan(clock(4, 1), speed(0, 600 * kilo))
  expect orders.packers == [:pack(Pack { silo: 0, product: penne })]
}

test "a packer packs egg pasta, is cleaned, and then packs plain pasta" {
  var plant = Plant.new(small_setup())
  plant.report(0, pressed(egg_penne, 500))
  plant.report(0, pressed(penne, 250, line: 1))
  expect plant.plan(0).packers == [:idle]
  expect plant.plan(hour).packers == [:pack(Pack { silo: 0, product: egg_penne })]
  expect plant.report(hour, :cleaned(:packer(0))) fails :in_use

  plant.report(2 * hour, level(0, 0))
  expect plant.plan(2 * hour).packers == [:clean]
  plant.report(2 * hour, :cleaned(:packer(0)))
  expect plant.plan(2 * hour).packers == [:pack(Pack { silo: 1, product: penne })]

  plant.report(3 * hour, level(1, 0))
  expect plant.books() == Books { moisture_lost: 150, packed: 600 }
}

test "a packer that has just been cleaned has packed nothing until a plan tells it to" {
  var plant = Plant.new(small_setup())
  plant.report(0, pressed(egg_penne, 500))
  plant.report(0, pressed(penne, 250, line: 1))
  for now in [0, hour] { _ = plant.plan(now) }
  plant.report(2 * hour, level(0, 0))
  expect plant.plan(2 * hour).packers == [:clean]
  plant.report(2 * hour + 30, :cleaned(:packer(0)))

  // The next plan either doesn't come before the reading, or takes the packer off the silo.
  if each(false, true) {
    plant.report(2 * hour + 40, speed(0, 0))
    expect plant.plan(2 * hour + 40).packers == [:idle]
  }

  plant.report(2 * hour + 50, level(1, 170))
  expect plant.books() == Books { moisture_lost: 150, stored: 170, packed: 400, scrapped: 30 }
}

test "a press waits for its dryer to empty and be cleaned before a plain job" {
  var plant = Plant.new(small_setup())
  plant.report(0, pressed(egg_penne, 500))
  plant.report(0, job(penne, 100))
  expect plant.plan(hour - 1).presses.map(press => press.pace) == [:emptying, :idle]
  expect plant.plan(hour).presses[0] == PressOrder { pace: :clean, rate: 0 }

  plant.report(hour, :cleaned(:line(0)))
  expect plant.plan(hour).presses[0] == PressOrder { pace: :full_speed, rate: 100 }
  plant.report(hour, each(:broke_down(:line(0)), job(penne, 0)))
  expect plant.plan(hour).presses[0] == PressOrder { pace: :idle, rate: 0 }
}

test "the status shows each machine as of the last call that was accepted" {
  var plant = Plant.new(small_setup())
  plant.report(0, pressed(egg_penne, 500))
  plant.report(0, job(fusilli, 70, line: 1))
  _ = plant.plan(0)
  plant.report(60, pressed(egg_penne, 125))
  _ = plant.plan(hour)
  for machine in [Machine.line(1), :silo(1), :packer(0)] {
    plant.report(hour + 1, :broke_down(machine))
  }

  plant.report(hour + 2, speed(0, 450))
  expect plant.report(hour + 3, speed(1, 0)) fails :unknown_machine
  expect plant.status() == Status {
    now: hour + 2,
    lines: [
      LineStatus { is_working: true, has_egg: true, job: none, drying_time: hour },
      LineStatus {
        is_working: false,
        has_egg: false,
        job: JobStatus { product: fusilli, rate: 70 },
        drying_time: hour,
      },
    ],
    silos: [
      SiloStatus { is_working: true, has_egg: true, level: 400, incoming: 100, product: egg_penne },
      SiloStatus { is_working: false, has_egg: false, level: 0, incoming: 0, product: none },
    ],
    packers: [PackerStatus { is_working: false, has_egg: true, speed: 450 }],
  }
}

test "a silo shows a product while that's in it or on its way" {
  var plant = Plant.new(small_setup(silos: 1))
  plant.report(0, pressed(penne, 500))
  _ = plant.plan(0)
  expect plant.status().silos[0].product == penne

  // The first pieces land early, and then the rest of the lot loses its silo.
  plant.report(hour - 10, level(0, 30))
  plant.report(hour - 10, :broke_down(:silo(0)))
  _ = plant.plan(hour - 10)
  expect plant.status().silos[0]
    == SiloStatus { is_working: false, has_egg: false, level: 0, incoming: 0, product: penne }

  plant.report(hour, level(0, 0))
  expect plant.status().silos[0].product is none
}

test "a silo that's to be emptied to scrap shows no product, though it was given one" {
  var plant = Plant.new(small_setup(silos: 1))
  plant.report(0, pressed(penne, 500))
  _ = plant.plan(0)
  plant.report(60, level(0, 300))
  expect plant.status().silos[0].product is none
  expect plant.plan(60).silos == [:empty_to_scrap]
  expect plant.status().silos[0]
    == SiloStatus { is_working: true, has_egg: false, level: 300, incoming: 0, product: none }
}

test "the proof of a whole shift covers all that the orders allow, and no more" {
  var shift = Shift.new(Setup { ..small_setup(), sensor_error: 3 })
  shift.report(0, job(penne, 600))
  expect shift.plan(0).presses[0].rate == 600

  shift.report(30, pressed(penne, 5))
  expect shift.report(
    60,
    each(pressed(penne, 6), pressed(egg_penne, 1), pressed(penne, 1, line: 1)),
  ) fails Lapse.disobeyed
  shift.report(60, pressed(penne, 5))
  expect shift.plan(61) fails Lapse.late
  for now in 60..=hour by 60 { _ = shift.plan(now) }

  // 4 grams are due by now, and 4 more within a period.
  expect shift.report(hour + 30, each(level(0, 15), level(1, 1))) fails Lapse.read_high
  shift.report(hour + 30, level(0, 14))
  expect shift.report(hour + 30, :broke_down(:silo(0))) fails Lapse.silo_broke
  shift.report(hour + 30, each(:broke_down(:packer(0)), :broke_down(:line(0)), speed(0, 0)))
}

test "the proof of a whole shift covers a restart, unless it lowers a capacity" {
  var shift = Shift.new(small_setup())
  shift.restart(Setup { ..small_setup(), silo_capacities: [1000, 1001, 5], period: 30 })
  expect shift.restart(Setup {
    ..small_setup(),
    silo_capacities: [1000, 1000, 5],
  }) fails Lapse.silo_shrank
}

test "a drying time cuts a shift's orders short only after a restart has shortened the period" {
  var shift = Shift.new(small_setup())
  shift.report(0, drying_time(0, 61))
  _ = shift.plan(1000)
  shift.report(1000, drying_time(0, 61))
  _ = shift.plan(1060)

  shift.restart(Setup { ..small_setup(), period: 10 })
  shift.report(1060, drying_time(0, 30))
  expect shift.plan(1090) fails Lapse.late
  _ = shift.plan(1089)
}

type Few = Int where 0 <= it <= 1
type Amount = Int where 0 <= it <= 2500

// Unlike most generated reports, these name machines that exist.
type Call =
  | any_report(Report)
  | start(Few, Few, Amount)
  | press(Few, Few, Amount)
  | reading(Few, Amount)
  | emptied(Few)
  | retime(Few, Amount)
  | plan

// It's none for a plan.
fn Call.report(self) -> Report? {
  match self {
    :any_report(report) => report
    :start(line, recipe, rate) => job(Product { shape: 0, recipe }, rate, line)
    :press(line, recipe, grams) => pressed(Product { shape: 0, recipe }, grams, line)
    :reading(silo, grams) => level(silo, grams)
    :emptied(silo) => level(silo, 0)
    :retime(line, extra) => drying_time(line, 61 + 3 * extra)
    :plan => none
  }
}

test "no order of calls stops the library or unbalances the books, however the sensors lie" (
  calls: List<(Amount, Call)>,
) {
  var plant = Plant.new(small_setup()), now = 0
  for (delay, call) in calls {
    now += delay
    report = call.report() else {
      _ = plant.plan(now)
      continue
    }

    plant.report(now, report) catch _ { expect call is :any_report(_) }
    books = plant.books()
    dried = books.moisture_lost + books.stored + books.packed + books.scrapped
    expect books.drying + dried == plant.total_pressed()
  }
}

fn refusal_of(edit plant: Plant, now: Int, report: Report) -> Refusal? {
  plant.report(now, report) catch refusal { return refusal }
  none
}

test "a plant that's restarted after every call answers as one that never is" (
  calls: List<(Amount, Call)>,
) {
  var steady = Plant.new(small_setup()), restarted = Plant.new(small_setup()), now = 0
  for (delay, call) in calls {
    now += delay
    if call.report() is some(report) {
      expect refusal_of(edit restarted, now, report) == refusal_of(edit steady, now, report)
    } else {
      expect restarted.plan(now) == steady.plan(now)
    }

    restarted = Plant.restore(restarted.save(), small_setup())
    expect restarted.status() == steady.status() and restarted.books() == steady.books()
    expect restarted.save() == steady.save()
  }
}

test "the largest numbers and the latest time don't overflow" {
  (most, longest) = (1_000_000_000, 1_000_000)
  var plant = Plant.new(Setup {
    recipes: [Recipe { has_egg: false, moisture_per_kilo: each(0, 999) }],
    lines: List.filled(1000, LineSetup { drying_time: longest, slowest_rate: most }),
    silo_capacities: List.filled(1000, most),
    packer_speeds: [most],
    period: each(1, longest - 1),
    warning_time: longest,
    shortest_run: longest,
    sensor_error: most,
  })

  end = 1 << 56
  for line in 0..1000 { plant.report(0, job(penne, most, line)) }
  for now in [0, end] {
    plant.report(now, pressed(penne, most))
    expect (plant.plan(now).packers[0] is :idle) == (now == 0)
  }

  expect plant.books().drying == most
}

test "a drying time changes no lot and no other line, whatever came before" (
  calls: List<(Amount, Call)>,
  line: Few,
  extra: Amount,
) {
  var plant = Plant.new(small_setup()), now = 0
  for (delay, call) in calls {
    now += delay
    if call.report() is some(report) { _ = refusal_of(edit plant, now, report) }
    _ = plant.plan(now)
  }

  before = copy plant
  var status = plant.status()
  status.lines[line].drying_time = 61 + extra
  plant.report(now, drying_time(line, 61 + extra))
  expect plant.status() == status and plant.books() == before.books()
  for at in 0..2 { expect plant.dryer_contents(at) == before.dryer_contents(at) }
}
