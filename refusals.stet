// Why a report or a plan is refused. These check a call before it changes anything.

part of silorouter

fn Plant.refusal(self, now: Int, report: Report) -> Refusal? {
  if not @is_valid_time(now) { return :bad_time }

  match report {
    :job(job) => return @press_refusal(job.line, job.product, job.rate)
    :pressed(pressed) => {
      if @press_refusal(pressed.line, pressed.product, pressed.grams) is some(refusal) {
        return refusal
      }

      if pressed.grams > max_total - @pressed { return :out_of_range }
    }
    :level(level) => {
      if not @has(:silo(level.silo)) { return :unknown_machine }
      if not is_grams(level.grams) { return :out_of_range }
    }
    :speed(speed) => {
      if not @has(:packer(speed.packer)) { return :unknown_machine }
      if not is_grams(speed.rate) { return :out_of_range }
    }
    :broke_down(machine) | :repaired(machine) => if not @has(machine) { return :unknown_machine }
    :cleaned(machine) => {
      if not @has(machine) { return :unknown_machine }
      if @is_in_use(machine, now) { return :in_use }
    }
    :drying_time(drying) => {
      if not @has(:line(drying.line)) { return :unknown_machine }
      if not @setup.period < drying.seconds <= max_seconds { return :out_of_range }
    }
  }

  none
}

fn Plant.press_refusal(self, line: Int, product: Product, grams: Int) -> Refusal? {
  if not @has(:line(line)) { return :unknown_machine }
  if not 0 <= product.recipe < @setup.recipes.size { return :unknown_recipe }
  if is_grams(grams) { none } else { :out_of_range }
}

fn Plant.is_valid_time(self, now: Int) -> Bool { @now <= now <= latest_call }

fn Plant.has(self, machine: Machine) -> Bool {
  match machine {
    :line(line) => 0 <= line < @lines.size
    :silo(silo) => 0 <= silo < @silos.size
    :packer(packer) => 0 <= packer < @packing.packers.size
  }
}

fn Plant.is_in_use(self, machine: Machine, now: Time) -> Bool {
  proved require @has(machine)

  match machine {
    :line(line) => not @lines[line].is_empty(now)
    :silo(silo) => not @silos[silo].is_vacant()
    :packer(packer) => @packing.packers[packer].source() is not none
  }
}
