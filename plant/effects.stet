// What an accepted report does to each machine. Only claims use these, so they share no code with
// the plant.

import ./accounts { is_noise }
import ./books { Measure, dry_by, due_of }
import ./line { Line, PressJob }
import ./packer { Packer }
import ./pasta { Lot, Pasta, Product, Time }
import ./reports { Job, Machine, Pressed, Report }
import ./setup { Setup }
import ./silo { Silo }

pub spec fn line_follows(
  line: Line,
  was: Line,
  at: Size,
  report: Report,
  now: Time,
  setup: Setup,
) -> Bool {
  has_right_job = if report is :job(job) and job.line == at {
    is_job(line.job, job, setup)
  } else {
    line.job == was.job
  }

  got_egg = report is :pressed(it)
    and it.line == at
    and it.grams > 0
    and setup.recipes.get(it.product.recipe)?.has_egg == true

  is_fed = report is :pressed(pressed) and pressed.line == at and pressed.grams > 0
  drying_time = if report is :drying_time(it) and it.line == at {
    it.seconds
  } else {
    was.drying_time
  }

  has_right_job
    and line.drying_time == drying_time
    and remainder_follows(line, was, at, report, setup)
    and line.empty_at
      == if is_fed { max(was.empty_at, now + was.drying_time) } else { was.empty_at }
    and line.is_working == is_working_after(was.is_working, :line(at), report)
    and line.has_egg == (got_egg or has_egg_after(was.has_egg, :line(at), report))
}

// Only pasta that's pressed on a line changes what it carries into its next lot.
spec fn remainder_follows(line: Line, was: Line, at: Size, report: Report, setup: Setup) -> Bool {
  if report is :pressed(it) and it.line == at and it.grams > 0 {
    carried_by(line, it.product) == dry_milligrams(it, was, setup) % 1000
      and (line.remainder is none or line.remainder?.product == it.product)
  } else {
    line.remainder == was.remainder
  }
}

// The milligrams of this product that rounding has left out of the line's lots.
pub spec fn carried_by(line: Line, product: Product) -> Int {
  remainder = line.remainder else return 0
  if remainder.product == product { remainder.milligrams } else { 0 }
}

// What a report's pasta dries to, together with what its line carries.
spec fn dry_milligrams(pressed: Pressed, line: Line, setup: Setup) -> Int {
  recipe = setup.recipes.get(pressed.product.recipe) else return 0
  carried_by(line, pressed.product) + pressed.grams * (1000 - recipe.moisture_per_kilo)
}

pub spec fn silo_follows(silo: Silo, was: Silo, at: Size, report: Report) -> Bool {
  last_reading = if report is :level(it) and it.silo == at { it.grams } else { was.last_reading }
  silo.pasta == was.pasta
    and silo.last_reading == last_reading
    and (not was.awaits_cleaning or cleaning_follows(silo, was, at, report))
    and silo.is_working == is_working_after(was.is_working, :silo(at), report)
    and silo.has_egg == has_egg_after(was.has_egg, :silo(at), report)
}

// An order to clean a silo stands until it's cleaned, or its own egg pasta turns up again.
spec fn cleaning_follows(silo: Silo, was: Silo, at: Size, report: Report) -> Bool {
  has_turned_up =
    report is :level(it) and it.silo == at and it.grams > 0 and was.may_still_hold_egg()
  silo.awaits_cleaning != (report == :cleaned(:silo(at)) or has_turned_up)
}

pub spec fn packer_follows(packer: Packer, was: Packer, at: Size, report: Report) -> Bool {
  speed = if report is :speed(it) and it.packer == at { it.rate } else { was.speed }
  packer.speed == speed
    and packer.silo == was.silo
    and packer.pasta == was.pasta
    and packer.is_working == is_working_after(was.is_working, :packer(at), report)
    and packer.has_egg == has_egg_after(was.has_egg, :packer(at), report)
}

// A machine is broken from its own breakdown until its own repair.
spec fn is_working_after(was_working: Bool, machine: Machine, report: Report) -> Bool {
  report == :repaired(machine) or (was_working and report != :broke_down(machine))
}

// **No egg in plain pasta.** Only a machine's own cleaning takes its mark off.
spec fn has_egg_after(had_egg: Bool, machine: Machine, report: Report) -> Bool {
  had_egg and report != :cleaned(machine)
}

spec fn is_job(recorded: PressJob?, job: Job, setup: Setup) -> Bool {
  kept = recorded else return job.rate == 0
  kept.rate == job.rate and is_pasta_of(kept.pasta, job.product, setup)
}

pub spec fn is_pasta_of(pasta: Pasta, product: Product, setup: Setup) -> Bool {
  recipe = setup.recipes.get(product.recipe) else return false
  pasta.product == product
    and pasta.has_egg == recipe.has_egg
    and pasta.dry_yield + recipe.moisture_per_kilo == 1000
}

// What a report adds to the dryers. It's due one drying time later, less its recipe's moisture.
pub spec fn pressed_part(
  report: Report,
  now: Int,
  lines: [Line],
  setup: Setup,
  measure: Measure,
) -> Int {
  :pressed(pressed) = report else return 0
  line = lines.get(pressed.line) else return 0
  recipe = setup.recipes.get(pressed.product.recipe) else return 0
  if now + line.drying_time > measure.due_by { return 0 }
  if measure.origin is some(it) {
    if it.line != pressed.line or not is_pasta_of(it.pasta, pressed.product, setup) { return 0 }
    if it.is_tainted != (line.has_egg and not recipe.has_egg) { return 0 }
  }

  dry = dry_milligrams(pressed, line, setup) / 1000
  if measure.is_dry { dry } else { pressed.grams - dry }
}

// Whether it's the lot that this report put into its line's dryer.
pub spec fn is_lot_of(lot: Lot, pressed: Pressed, lines: [Line], now: Time, setup: Setup) -> Bool {
  line = lines.get(pressed.line) else return false
  is_pasta_of(lot.pasta, pressed.product, setup)
    and lot.line == pressed.line
    and lot.due == now + line.drying_time
    and lot.dry == dry_milligrams(pressed, line, setup) / 1000
    and lot.is_tainted == (line.has_egg and not lot.pasta.has_egg)
}

// A silo loses room only by its breakdown, or by a high reading that isn't noise.
pub spec fn takes_room(
  report: Report,
  at: Size,
  silo: Silo,
  now: Time,
  soon: Time,
  error: Int,
) -> Bool {
  if report == :broke_down(:silo(at)) { return true }
  report is :level(it)
    and it.silo == at
    and it.grams > silo.level + due_of(silo.incoming, dry_by(now))
    and not is_noise(it.grams, silo, had_packer: true, now, soon, error)
}
