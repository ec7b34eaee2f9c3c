// A factory that follows the library's orders, and fails the test if they'd do any harm. It keeps
// its own account of what's really in each machine, and shares no logic with the library.

import random
import /plant/books { Books }
import /plant/orders as instructions { Arrival, Orders }
import /plant/pasta { Product, hour }
import /plant/reports { DryingTime, Job, Level, Machine, Pressed, Report, Speed }
import /plant/setup { LineSetup, Recipe, Setup }
import /silorouter { Lapse, Plant, Shift }

// A full turn is the plant's period, and there are six in an hour.
pub const turn = 600

// How far the factory is from the ideal one, which the defaults describe.
pub data Conditions {
  // Each turn lasts anything from no time at all to a full period.
  is_irregular: Bool = false,
  cleaning_time: u8 = 0,  // In minutes.
  seed: u8 = 0,
}

const recipes: List<Recipe> = [
  Recipe { has_egg: false, moisture_per_kilo: 200 },
  Recipe { has_egg: true, moisture_per_kilo: 230 },
  Recipe { has_egg: false, moisture_per_kilo: 170 },
]

fn has_egg(product: Product) -> Bool { recipes[product.recipe].has_egg }

fn dried(product: Product, grams: Int) -> Int {
  grams * (1000 - recipes[product.recipe].moisture_per_kilo) / 1000
}

pub data Batch { product: Product, due: Int, pressed: Int, dry: Int, is_tainted: Bool }

pub data Dryer {
  drying_time: Int,
  job: Product? = none,
  batches: List<Batch> = [],
  has_egg: Bool = false,
  // What it last pressed, and how much since it pressed anything else.
  product: Product? = none,
  pressed: Int = 0,
}

pub data Bin {
  product: Product? = none,
  grams: Int = 0,
  has_egg: Bool = false,
  is_broken: Bool = false,
}

pub data Bagger {
  speed: Int,
  product: Product? = none,
  has_egg: Bool = false,
  is_broken: Bool = false,
  // When it was last cleaned or changed over.
  run_began: Int = 0,
}

pub data Factory {
  conditions: Conditions,
  // Any part of a lot may land up to a period before it's due. That's only simulated for lots that
  // keep their silos.
  lands_early: Bool = false,
  // What has landed of the lots that aren't due yet, by their silo and time.
  early: Map<(Size, Int), Int> = Map(),
  chance: random.Rng,
  setup: Setup,
  plant: Plant,
  // It's given the same calls until the first lapse, to show which shifts the proof covers.
  shift: Shift,
  lapse: Lapse? = none,
  dryers: List<Dryer>,
  bins: List<Bin>,
  baggers: List<Bagger>,
  // When each cleaning that's under way will be done.
  cleanings: Map<Machine, Int> = Map(),
  books: Books = Books {},
  packed: Map<Product, Int> = Map(),
  // The scrap that came out of a dryer and had no silo.
  stranded: Int = 0,
  changeovers: Int = 0,
  now: Int = 0,
}

// Its dryers take one hour and two at first, by turns. A reading is off by up to `sensor_error`
// grams, and each silo has that much headroom.
pub fn Factory.new(
  take silo_capacities: List<Int>,
  take packer_speeds: List<Int>,
  conditions: Conditions = Conditions {},
  shortest_run: Int = 12 * turn,
  sensor_error: u8 = 0,
  line_count: Size = 2,
) -> Factory {
  kinds = [
    LineSetup { drying_time: 6 * turn, slowest_rate: 0 },
    LineSetup { drying_time: 12 * turn, slowest_rate: 120 },
  ]

  lines = List.filled_by(line_count, line => kinds[line % 2])
  setup = Setup {
    recipes,
    lines,
    silo_capacities,
    packer_speeds,
    period: turn,
    warning_time: 6 * turn,
    shortest_run,
    sensor_error,
  }

  Factory {
    conditions,
    chance: random.new(conditions.seed),
    plant: Plant.new(setup),
    shift: Shift.new(setup),
    dryers: lines.map(line => Dryer { drying_time: line.drying_time }),
    bins: setup.silo_capacities.map(_ => Bin {}),
    baggers: setup.packer_speeds.map(speed => Bagger { speed }),
    setup,
  }
}

fn Factory.report(edit self, report: Report) {
  @plant.report(@now, report)
  if @lapse is none {
    @shift.report(@now, report) catch Lapse(lapse) { @lapse = lapse }
  }
}

fn Factory.plan(edit self) -> Orders {
  orders = @plant.plan(@now)
  if @lapse is none { expect @shift.plan(@now) == orders }
  orders
}

// With the same setup, `shift` carries on without a restart, and has to give the same orders.
pub fn Factory.restart(edit self, setup: Setup) {
  @plant = Plant.restore(@plant.save(), setup)
  if setup != @setup and @lapse is none {
    @shift.restart(setup) catch Lapse(lapse) { @lapse = lapse }
  }

  @bins.grow_to(setup.silo_capacities.size, Bin {})
  for speed in setup.packer_speeds[@baggers.size..] { @baggers.push(Bagger { speed }) }
  @setup = setup
}

pub fn Factory.start_job(edit self, line: Int, product: Product, rate: Int) {
  @dryers[line].job = product
  @report(:job(Job { line, product, rate }))
}

pub fn Factory.set_drying_time(edit self, line: Int, seconds: Int) {
  @dryers[line].drying_time = seconds
  @report(:drying_time(DryingTime { line, seconds }))
}

pub fn Factory.set_speed(edit self, packer: Int, rate: Int) {
  @baggers[packer].speed = rate
  @report(:speed(Speed { packer, rate }))
}

pub fn Factory.set_packer_broken(edit self, packer: Int, is_broken: Bool) {
  @baggers[packer].is_broken = is_broken
  @report(if is_broken { :broke_down(:packer(packer)) } else { :repaired(:packer(packer)) })
}

pub fn Factory.set_silo_broken(edit self, silo: Int, is_broken: Bool) {
  @bins[silo].is_broken = is_broken
  @report(if is_broken { :broke_down(:silo(silo)) } else { :repaired(:silo(silo)) })
}

// Throws out up to this much of a silo's pasta, and leaves the silo broken.
pub fn Factory.dump(edit self, silo: Int, most: Int) {
  @set_silo_broken(silo, true)
  grams = min(@bins[silo].grams, most)
  @bins[silo].grams -= grams
  @books.stored -= grams
  @books.scrapped += grams
  @read_sensor(silo)
}

// Only a silo that's really empty reads 0.
fn Factory.read_sensor(edit self, silo: Int) {
  bin = @bins[silo]
  error = @setup.sensor_error
  reading = if bin.grams == 0 {
    0
  } else {
    max(bin.grams + @chance.below(2 * error + 1) - error, 1)
  }

  @report(:level(Level { silo, grams: reading }))
}

pub fn Factory.press(edit self, line: Int, product: Product, grams: Int) {
  _ = @cleanings.swap_remove(:line(line))
  edit dryer = @dryers[line]
  due = @now + dryer.drying_time
  if replace(edit dryer.product, product) != product { dryer.pressed = 0 }
  dry = dried(product, dryer.pressed + grams) - dried(product, dryer.pressed)
  dryer.pressed += grams
  is_tainted = dryer.has_egg and not has_egg(product)
  dryer.batches.push(Batch { product, due, pressed: grams, dry, is_tainted })
  if has_egg(product) { dryer.has_egg = true }

  @books.drying += grams
  @report(:pressed(Pressed { line, product, grams }))
}

// Runs for a number of turns, and returns the orders of each.
pub fn Factory.run(edit self, turns: Int) -> List<Orders> {
  var history = List<Orders>()
  for _ in 0..turns {
    orders = @plan()
    @check_arrivals(orders)
    @check_empty_silos(orders)
    @check_rescues(orders)

    seconds = @turn_length()
    @now += seconds
    @run_packers(orders, seconds)
    @run_cleaners(orders)
    @run_dryers(orders.arrivals)
    if @lands_early { @land_early() }
    @run_presses(orders, seconds)
    for silo in 0..@bins.size { @read_sensor(silo) }

    @check_books()
    history.push(orders)
  }

  history
}

fn Factory.check_books(self) {
  books = @plant.books()
  error = @setup.sensor_error
  if error == 0 and not @lands_early { expect books == @books }

  // Noise can move pasta between the other three accounts, but it mustn't add up in the stock.
  expect books.drying == @books.drying and books.moisture_lost == @books.moisture_lost
  noise = error * @bins.count(bin => bin.grams > 0)
  if @lands_early {
    // The books don't have what's early, unless a reading that included it was believed. Then they
    // count it again when it's due, until a reading is more than twice the error below them.
    expect -noise - @early.values().sum() <= books.stored - @books.stored <= 3 * noise
  } else {
    expect (books.stored - @books.stored).abs() <= noise
  }
}

// The two extremes are the likeliest lengths to go wrong, so they come up often.
fn Factory.turn_length(edit self) -> Int {
  if not @conditions.is_irregular { return turn }
  (@chance.below(2 * turn) - turn / 4).clamp(0, turn)
}

fn Factory.run_packers(edit self, orders: Orders, seconds: Int) {
  for number, order in orders.packers {
    :pack(pack) = order else continue
    edit bagger = @baggers[number]
    edit bin = @bins[pack.silo]
    expect bin.product == pack.product and not bin.is_broken and not bagger.is_broken
    expect has_egg(pack.product) or not bagger.has_egg
    expect orders.packers.count(other => other == order) == 1
    if has_egg(pack.product) { bagger.has_egg = true }

    // Going back to work spoils a cleaning that isn't finished.
    _ = @cleanings.swap_remove(:packer(number))

    // A changeover takes a turn.
    if replace(edit bagger.product, pack.product) != pack.product {
      bagger.run_began = @now - seconds
      @changeovers += 1
      continue
    }

    grams = min(bin.grams, bagger.speed * seconds / hour)
    bin.grams -= grams
    @books.stored -= grams
    @books.packed += grams
    @packed.get_or_insert(pack.product, 0) += grams
  }
}

// A cleaning that has begun is finished and reported, even if the orders no longer ask for it.
fn Factory.run_cleaners(edit self, orders: Orders) {
  for line, order in orders.presses {
    if order.rate > 0 { _ = @cleanings.swap_remove(:line(line)) }
    if order.pace is not :clean { continue }
    expect @dryers[line].batches.is_empty()
    @start_cleaning(:line(line))
  }

  for silo, order in orders.silos {
    if order is :carry_on { continue }
    expect order is :clean and @bins[silo].grams == 0
    @start_cleaning(:silo(silo))
  }

  for packer, order in orders.packers {
    if order is not :clean { continue }
    @start_cleaning(:packer(packer))
    @baggers[packer].run_began = @now
  }

  for machine in @cleanings.keys() {
    if @cleanings[machine] > @now { continue }
    _ = @cleanings.swap_remove(machine)
    match machine {
      :line(line) => @dryers[line].has_egg = false
      :silo(silo) => @bins[silo].has_egg = false
      :packer(packer) => @baggers[packer].has_egg = false
    }

    @report(:cleaned(machine))
  }
}

fn Factory.start_cleaning(edit self, machine: Machine) {
  _ = @cleanings.get_or_insert(machine, @now + 60 * Int(@conditions.cleaning_time))
}

// The arrivals are exactly what will come out of the dryers before the orders expire, each at its
// time, and only tainted pasta is called that.
fn Factory.check_arrivals(self, orders: Orders) {
  expect orders.expires_at == @now + turn

  var unlisted = Map<(Int, Product, Int, Bool), Int>()
  for line, dryer in @dryers {
    for batch in dryer.batches {
      if batch.due > orders.expires_at { continue }
      unlisted.get_or_insert((line, batch.product, batch.due, batch.is_tainted), 0) += batch.dry
    }
  }

  for arrival in orders.arrivals {
    key = (Int(arrival.line), arrival.product, arrival.due, arrival.destination is :tainted)
    unlisted.get_or_insert(key, 0) -= arrival.grams
  }

  expect unlisted.all((_, grams) => grams == 0)
}

// While any pasta has no room, an empty silo is being cleaned for it, unless enough others are.
fn Factory.check_empty_silos(self, orders: Orders) {
  if orders.grams_at_risk == 0 { return }

  drying = @drying()
  var room_to_come = 0, unused_room = 0
  for silo, bin in @bins {
    if bin.is_broken or bin.grams > 0 or drying.any(lot => lot.destination == :silo(silo)) {
      continue
    }

    capacity = @setup.silo_capacities[silo]
    if orders.silos[silo] is :clean { room_to_come += capacity } else { unused_room += capacity }
  }

  expect unused_room == 0 or room_to_come >= orders.grams_at_risk
}

// Pasta at risk is never left without a packer that could have made room for it. The orders don't
// say why a packer is being cleaned or began its run, so those get the benefit of the doubt.
fn Factory.check_rescues(self, orders: Orders) {
  if orders.grams_at_risk == 0 { return }

  at_risk = @drying().filter(lot => lot.destination is :no_room and lot.grams > 0)
  for lot in at_risk {
    is_served = orders.packers.any(order => order is :pack(it) and it.product == lot.product)
    if is_served or not @can_pack(lot.product) { continue }

    // A packer that's being cleaned for it excuses all but one that could start at once.
    is_promised = orders.packers.has(:clean) and not has_egg(lot.product)
    for number, order in orders.packers {
      bagger = @baggers[number]
      if bagger.is_broken or bagger.speed == 0 or order is :clean { continue }
      if is_promised and (order is not :idle or bagger.has_egg) { continue }
      :pack(pack) = order else panic("a packer is idle while pasta is at risk")

      // A product that's in no silo may be having this one packed out for it.
      has_worthier_work = at_risk.any(other => {
        other.due <= lot.due and (other.product == pack.product or not @can_pack(other.product))
      })

      is_new_run = @now - bagger.run_began < max(@setup.shortest_run, turn)
      expect has_worthier_work or is_new_run
    }
  }
}

fn Factory.can_pack(self, product: Product) -> Bool {
  @bins.any(bin => bin.product == product and bin.grams > 0 and not bin.is_broken)
}

fn Factory.run_dryers(edit self, arrivals: [Arrival]) {
  for edit dryer in @dryers {
    for batch in dryer.batches {
      if batch.due > @now { continue }
      @books.drying -= batch.pressed
      @books.moisture_lost += batch.pressed - batch.dry
    }

    dryer.batches.retain(batch => batch.due > @now)
  }

  for arrival in arrivals {
    if arrival.due > @now { continue }
    match arrival.destination {
      :silo(silo) => {
        edit early = @early.get_or_insert((silo, arrival.due), 0)
        landed = min(early, arrival.grams)
        early -= landed
        @fill(silo, arrival.product, arrival.grams - landed)
      }
      :no_room | :tainted => {
        @books.scrapped += arrival.grams
        @stranded += arrival.grams
      }
    }
  }

  @early.retain((_, grams) => grams > 0)
}

// All of a lot and none of it are the likeliest parts to go wrong, so they come up often.
fn Factory.land_early(edit self) {
  for lot in @drying() {
    :silo(silo) = lot.destination else continue
    if not @now < lot.due <= @now + turn or @early.has((silo, lot.due)) { continue }

    grams = (@chance.below(2 * lot.grams + 1) - lot.grams / 2).clamp(0, lot.grams)
    if grams == 0 { continue }
    @early[(silo, lot.due)] = grams
    @fill(silo, lot.product, grams)
  }
}

fn Factory.drying(self) -> List<Arrival> {
  var lots = List<Arrival>()
  for line in 0..@dryers.size { lots.append(@plant.dryer_contents(line)) }
  lots
}

fn Factory.fill(edit self, silo: Int, product: Product, grams: Int) {
  edit bin = @bins[silo]
  expect bin.grams == 0 or bin.product == product
  expect has_egg(product) or not bin.has_egg
  expect bin.grams + grams <= @setup.silo_capacities[silo] + @setup.sensor_error
    and not bin.is_broken
  expect not @cleanings.has(:silo(silo))

  bin = Bin { product, grams: bin.grams + grams, has_egg: has_egg(product) }
  @books.stored += grams
}

fn Factory.run_presses(edit self, orders: Orders, seconds: Int) {
  for line, order in orders.presses {
    grams = order.rate * seconds / hour
    if grams == 0 { continue }
    product = @dryers[line].job else panic("a press with no job was told to run")
    expect has_egg(product) or not @dryers[line].has_egg

    // Plain pasta never follows egg out of a dryer, either.
    due = @now + @dryers[line].drying_time
    overtaken = @dryers[line].batches.filter(batch => batch.due > due and not batch.is_tainted)
    expect not has_egg(product) or overtaken.all(batch => has_egg(batch.product))

    @press(line, product, grams)
  }
}
