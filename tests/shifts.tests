// Whole shifts in a simulated factory, which checks the rules on every turn.

import /plant/pasta { Product, hour }
import /plant/setup { Setup }
import ./factory { Conditions, Factory, turn }
import ./fixtures { egg_penne, fusilli, penne }

type OneOfTwo = Int where 0 <= it < 2
type OneOfThree = Int where 0 <= it < 3
type Amount = Int where 0 <= it <= 3000
type DryingSeconds = Int where turn < it <= 18 * turn
type Turns = Int where 1 <= it <= 20

data Choice { line: OneOfTwo, shape: OneOfTwo, recipe: OneOfThree, amount: Amount }

fn Choice.product(self) -> Product { Product { shape: @shape, recipe: @recipe } }

// What can happen while the silos work and the presses do as they're told.
type Event =
  | job(Choice)
  | speed(OneOfTwo, Amount)
  | packer_broken(OneOfTwo, Bool)
  | drying_time(OneOfTwo, DryingSeconds)

type Mishap =
  | ordinary(Event)
  | silo_broken(OneOfThree, Bool)
  | dumped(OneOfThree, Amount)
  | pressed_anyway(Choice)

fn Factory.meet(edit self, event: Event) {
  match event {
    :job(choice) => @start_job(choice.line, choice.product(), choice.amount)
    :speed(packer, rate) => @set_speed(packer, rate)
    :packer_broken(packer, is_broken) => @set_packer_broken(packer, is_broken)
    :drying_time(line, seconds) => @set_drying_time(line, seconds)
  }
}

const capacities: List<Int> = [1000, 700, 1500]

fn busy_factory(conditions: Conditions, sensor_error: u8 = 0) -> Factory {
  var factory = Factory(capacities, [600, 900], conditions, sensor_error: sensor_error)
  factory.start_job(0, egg_penne, 900)
  factory.start_job(1, fusilli, 600)
  factory
}

// Once the jobs are over and everything works, no pasta may be left behind.
fn Factory.wind_down(edit self) {
  for line in 0..2 { @start_job(line, penne, 0) }

  for number in 0..@baggers.size {
    @set_packer_broken(number, false)
    @set_speed(number, 3000)
  }

  for silo in 0..3 { @set_silo_broken(silo, false) }

  // The last pasta may have to wait for a packer to be cleaned. A packer does 500 grams in a turn,
  // so room that was added at a restart takes longer.
  added_room = @setup.silo_capacities.sum() - capacities.sum()
  @conditions.is_irregular = false
  _ = @run(50 + Int(@conditions.cleaning_time).ceil_div(10) + added_room.ceil_div(500))
  expect @books.drying == 0 and @books.stored == 0
}

test "no run of jams and job changes costs any pasta" (
  conditions: Conditions,
  steps: List<(Event, Turns)>,
) {
  var factory = busy_factory(each(Conditions {}, conditions))
  for (event, turns) in steps {
    factory.meet(event)
    expect factory.run(turns).all(orders => orders.grams_at_risk == 0)
  }

  factory.wind_down()
  expect factory.books.scrapped == 0 and factory.lapse is none
}

test "no run of jams costs any pasta, though the sensors waver and lots land early" (
  conditions: Conditions,
  error: u8,
  steps: List<(Event, Turns)>,
) {
  (sensor_error, lands_early) = each((error, false), (error, true), (u8(0), true))
  var factory = busy_factory(conditions, sensor_error)
  factory.lands_early = lands_early
  for (event, turns) in steps {
    factory.meet(event)
    expect factory.run(turns).all(orders => orders.grams_at_risk == 0)
  }

  factory.wind_down()
  expect factory.books.scrapped == 0 and factory.lapse is none

  // Early landing can still put packed pasta in the wrong account, as README.md says.
  if not lands_early { expect factory.plant.books() == factory.books }
}

// What a restart can change without putting any pasta at risk.
type Refit =
  | nothing
  | new_silo(Amount)
  | new_packer(Amount)
  | larger_silo(OneOfThree, Amount)
  | timing(Turns, Turns)

fn refitted(take setup: Setup, refit: Refit) -> Setup {
  match refit {
    :nothing => {}
    :new_silo(grams) => setup.silo_capacities.push(300 + grams)
    :new_packer(speed) => setup.packer_speeds.push(600 + speed)
    :larger_silo(silo, grams) => setup.silo_capacities[silo] += grams
    :timing(warning, run) => (setup.warning_time, setup.shortest_run) = (warning * turn, run * turn)
  }

  setup
}

test "no run of jams costs any pasta, though the plant is restarted and enlarged" (
  conditions: Conditions,
  sensor_error: u8,
  steps: List<(Event, Refit, Turns)>,
) {
  var factory = busy_factory(conditions, sensor_error)
  for (event, refit, turns) in steps {
    factory.meet(event)
    factory.restart(refitted(factory.setup, refit))
    expect factory.run(turns).all(orders => orders.grams_at_risk == 0)
  }

  factory.wind_down()
  expect factory.plant.books() == factory.books
  expect factory.books.scrapped == 0 and factory.lapse is none
}

test "a two-day jam with noisy sensors scraps nothing, in the plant or in the books" {
  var factory = Factory(List.filled(3, 3000), [900], Conditions { seed: 1 }, sensor_error: 50)
  factory.start_job(0, penne, 900)
  _ = factory.run(30)
  factory.set_speed(0, 0)
  _ = factory.run(48 * 6)
  expect factory.stranded == 0 and factory.plant.books().scrapped == 0 and factory.lapse is none
  expect factory.books.stored > 9000 - 3 * 50
}

test "broken silos and disobedient presses never mix, taint or lose pasta" (
  conditions: Conditions,
  sensor_error: u8,
  steps: List<(Mishap, Turns)>,
) {
  is_ideal = each(true, false)
  var factory = if is_ideal {
    busy_factory(Conditions {})
  } else {
    busy_factory(conditions, sensor_error)
  }

  for (mishap, turns) in steps {
    match mishap {
      :ordinary(event) => factory.meet(event)
      :silo_broken(silo, is_broken) => factory.set_silo_broken(silo, is_broken)
      :dumped(silo, grams) => factory.dump(silo, grams)
      :pressed_anyway(choice) => factory.press(choice.line, choice.product(), choice.amount + 1)
    }

    _ = factory.run(turns)
  }

  factory.wind_down()
}

test "a healthy plant runs at full speed, and its packers never change over" {
  var factory = Factory(List.filled(6, 1500), [900, 900])
  factory.start_job(0, penne, 900)
  factory.start_job(1, fusilli, 600)
  expect factory.run(300).all(orders => orders.presses.all(press => press.pace is :full_speed))
  expect factory.changeovers == 2  // Each packer is set up once.
}

test "a line that changes between thick and thin shapes packs all that it presses" {
  var factory = Factory(List.filled(6, 3000), [900, 900])
  for (product, hours) in [(penne, 5), (fusilli, 3), (penne, 5), (egg_penne, 1), (fusilli, 4)] {
    factory.set_drying_time(0, hours * hour)
    factory.start_job(0, product, 900)
    expect factory.run(48).last()?.presses.first()?.pace == :full_speed
  }

  factory.wind_down()
  expect factory.books.packed > 20_000 and factory.books.scrapped == 0 and factory.lapse is none
}

test "a jam slows the press while the silos are far from full, and it recovers afterward" {
  var factory = Factory(List.filled(3, 1000), [900])
  factory.start_job(1, penne, 600)
  _ = factory.run(30)
  factory.set_speed(0, 0)
  for _ in 0..60 {
    if factory.run(1)[0].presses[1].pace is not :full_speed { break }
  }

  expect 1000 < factory.books.stored < 1800

  expect factory.run(60)[59].presses[1].pace is :no_room
  expect factory.books.stored > 2980 and factory.books.scrapped == 0

  factory.set_speed(0, 900)
  expect factory.run(2)[1].presses[1].pace is :full_speed
}

test "one overworked packer serves two products in long runs" {
  var factory = Factory(List.filled(4, 1500), [600])
  factory.start_job(0, penne, 900)
  factory.start_job(1, fusilli, 900)
  _ = factory.run(300)
  expect factory.changeovers <= 300 / 12
  expect [penne, fusilli].all(product => (factory.packed.get(product) else 0) > 10_000)
}

type Rate = Int where 300 <= it <= 3000
type ShortestRun = Int where 0 <= it <= 24 * turn

fn expect_both_packed_daily(take factory: Factory, first: Product, rates: (Rate, Rate)) {
  factory.start_job(0, first, rates.0)
  factory.start_job(1, fusilli, rates.1)
  for day in 1..=3 {
    factory.packed = Map()
    while factory.now < day * 24 * hour { _ = factory.run(1) }
    expect [first, fusilli].all(product => (factory.packed.get(product) else 0) > 0)
  }
}

test "one packer keeps coming back to both products, whatever the rates and the shortest run" (
  conditions: Conditions,
  shortest_run: ShortestRun,
  speed: Rate,
  rates: (Rate, Rate),
) {
  factory = Factory([1000, 700, 1500], [speed], conditions, shortest_run)
  expect_both_packed_daily(factory, each(penne, egg_penne), rates)
}

test "a product whose press only dribbles is packed, though a changeover outlasts the shortest run" {
  conditions = Conditions { is_irregular: true, cleaning_time: 242, seed: 188 }
  factory = Factory([1000, 700, 1500], [300], conditions, shortest_run: 0)
  expect_both_packed_daily(factory, egg_penne, (300, 2160))
}

test "a new job gets a silo, though a faster press has filled them all" {
  (first, second) = each((penne, fusilli), (egg_penne, fusilli), (penne, egg_penne))
  var factory = Factory(List.filled(3, 1000), [600])
  factory.start_job(0, first, 3000)
  _ = factory.run(60)
  factory.start_job(1, second, 600)
  _ = factory.run(60)
  expect factory.packed.has(second)
}
