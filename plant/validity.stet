// Which setups and reports are good. Only claims use these, so they share no code, and no constant,
// with the checks that they judge.

import ./line { Line }
import ./packer { Packer }
import ./reports { Machine, Report }
import ./setup { Misfit, Setup }
import ./silo { Silo }

pub spec fn is_good_setup(setup: Setup) -> Bool {
  setup.lines.size <= 1000
    and setup.silo_capacities.size <= 1000
    and setup.packer_speeds.size <= 1000
    and 1 <= setup.period <= setup.warning_time <= 1_000_000
    and 0 <= setup.shortest_run <= 1_000_000
    and 0 <= setup.sensor_error <= 1_000_000_000
    and every recipe in setup.recipes { 0 <= recipe.moisture_per_kilo <= 999 }
    and every line in setup.lines {
      setup.period < line.drying_time <= 1_000_000 and 0 <= line.slowest_rate <= 1_000_000_000
    }
    and every capacity in setup.silo_capacities { 1 <= capacity <= 1_000_000_000 }
    and every speed in setup.packer_speeds { 0 <= speed <= 1_000_000_000 }
}

// Whether a plant that was saved with one setup, and these lines, may be restored with another.
pub spec fn can_replace(setup: Setup, saved: Setup, lines: [Line]) -> Bool {
  keeps_recipes(setup, saved, saved.recipes.size)
    and keeps_lines(setup, saved, lines, saved.lines.size)
    and setup.silo_capacities.size >= saved.silo_capacities.size
    and setup.packer_speeds.size >= saved.packer_speeds.size
}

// Whether this part doesn't fit, and all those before it do.
pub spec fn is_first_misfit(misfit: Misfit, setup: Setup, saved: Setup, lines: [Line]) -> Bool {
  has_recipes = keeps_recipes(setup, saved, saved.recipes.size)
  has_lines = has_recipes and keeps_lines(setup, saved, lines, saved.lines.size)
  has_silos = has_lines and setup.silo_capacities.size >= saved.silo_capacities.size
  match misfit {
    :recipe(at) => keeps_recipes(setup, saved, at)
      and setup.recipes.get(at) != saved.recipes.get(at)
      and at < saved.recipes.size
    :line(at) => has_recipes
      and keeps_lines(setup, saved, lines, at)
      and not keeps_line(setup, saved, lines, at)
      and at < saved.lines.size
    :silo(at) => has_lines and at == setup.silo_capacities.size and at < saved.silo_capacities.size
    :packer(at) => has_silos and at == setup.packer_speeds.size and at < saved.packer_speeds.size
  }
}

spec fn keeps_recipes(setup: Setup, saved: Setup, count: Int) -> Bool {
  count <= setup.recipes.size
    and count <= saved.recipes.size
    and every at in 0..count { setup.recipes[at] == saved.recipes[at] }
}

spec fn keeps_lines(setup: Setup, saved: Setup, lines: [Line], count: Int) -> Bool {
  count <= setup.lines.size and every at in 0..count { keeps_line(setup, saved, lines, at) }
}

// The setup gives the drying time that the saved one gave, and its period is under the current one.
spec fn keeps_line(setup: Setup, saved: Setup, lines: [Line], at: Int) -> Bool {
  given = setup.lines.get(at) else return false
  line = lines.get(at) else return false
  saved.lines.get(at)?.drying_time == given.drying_time and setup.period < line.drying_time
}

pub spec fn is_bad_time(now: Int, last_call: Int) -> Bool { now < last_call or now > 1 << 56 }

pub spec fn names_unknown_machine(report: Report, setup: Setup) -> Bool {
  (number, count) = match report {
    :job(job) => (job.line, setup.lines.size)
    :pressed(pressed) => (pressed.line, setup.lines.size)
    :drying_time(drying) => (drying.line, setup.lines.size)
    :level(level) => (level.silo, setup.silo_capacities.size)
    :speed(speed) => (speed.packer, setup.packer_speeds.size)
    :broke_down(machine) | :repaired(machine) | :cleaned(machine) => place_of(machine, setup)
  }

  number < 0 or number >= count
}

// A machine's number, and how many of its kind there are.
spec fn place_of(machine: Machine, setup: Setup) -> (Int, Int) {
  match machine {
    :line(number) => (number, setup.lines.size)
    :silo(number) => (number, setup.silo_capacities.size)
    :packer(number) => (number, setup.packer_speeds.size)
  }
}

pub spec fn names_unknown_recipe(report: Report, setup: Setup) -> Bool {
  match report {
    :job(job) => setup.recipes.get(job.product.recipe) is none
    :pressed(pressed) => setup.recipes.get(pressed.product.recipe) is none
    :level(_) | :speed(_) | :broke_down(_) | :repaired(_) | :cleaned(_) | :drying_time(_) => false
  }
}

pub spec fn is_out_of_range(report: Report, pressed_so_far: Int, period: Int) -> Bool {
  if report is :pressed(it) and pressed_so_far + it.grams >= 1 << 63 { return true }

  amount = match report {
    :job(job) => job.rate
    :pressed(pressed) => pressed.grams
    :level(level) => level.grams
    :speed(speed) => speed.rate
    :drying_time(drying) => return drying.seconds <= period or drying.seconds > 1_000_000
    :broke_down(_) | :repaired(_) | :cleaned(_) => 0
  }

  amount < 0 or amount > 1_000_000_000
}

// Whether it says that a machine was cleaned while it had pasta in it or on its way.
pub spec fn cleans_machine_in_use(
  report: Report,
  now: Int,
  lines: [Line],
  silos: [Silo],
  packers: [Packer],
) -> Bool {
  :cleaned(machine) = report else return false
  match machine {
    :line(at) => lines.get(at) is some(line) and now < line.empty_at
    :silo(at) =>
      silos.get(at) is some(silo) and (not silo.holds_nothing() or silo.incoming.size > 0)
    // One with egg in it and plain pasta next is only waiting for this cleaning.
    :packer(at) => packers.get(at) is some(packer)
      and packer.silo is not none
      and packer.pasta is some(pasta)
      and (pasta.has_egg or not packer.has_egg)
  }
}
