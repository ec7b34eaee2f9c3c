// Decides how much room the presses need, and how fast they may run with the room that they have.

import ./effects { carried_by }
import ./line { Line, Milligrams }
import ./orders { PressOrder }
import ./packer { Packer }
import ./pasta { Grams, Pasta, Seconds, Time, hour, max_grams }
import ./routing { room_in }
import ./safety { is_safe_pressing }
import ./setup { max_machines }
import ./silo { Silo }

// The most that all the machines of one kind can hold together, or make in an hour.
const max_combined = max_machines * max_grams

// The rate that the presses would like to make each product at, all together.
fn wanted_rates(lines: [Line]) -> Map<Pasta, Int> {
  proved require lines.size <= max_machines
  claim every _, rate in result { 0 < rate <= max_combined }
  claim every line in lines {
    if line.ready_job() is some(job) { (result.get(job.pasta) else 0) >= job.rate }
  }

  var rates = Map<Pasta, Int>()
  for at, line in lines {
    invariant every _, rate in rates { 0 < rate <= at * max_grams }

    if line.ready_job() is some(job) { rates.get_or_insert(job.pasta, 0) += job.rate }
  }

  rates
}

// The free room that would let each product be pressed at its full rate for `warning_time`.
pub fn wanted_room(lines: [Line], warning_time: Seconds) -> Map<Pasta, Int> {
  proved require lines.size <= max_machines
  claim every _, grams in result { grams >= 0 }
  claim every pasta, _ in result { lines.any(line => line.job?.pasta == pasta) }

  var room = wanted_rates(lines)
  for pasta, edit amount in room {
    amount = ((amount * warning_time).ceil_div(hour) * pasta.dry_yield).ceil_div(1000)
  }

  room
}

// The dry grams an hour that the presses would like to make of each product.
pub fn dry_rates(lines: [Line]) -> Map<Pasta, Int> {
  proved require lines.size <= max_machines

  var rates = wanted_rates(lines)
  for pasta, edit rate in rates { rate = (rate * pasta.dry_yield).ceil_div(1000) }
  rates
}

// Whether the working packers together are faster than all the jobs that are ready to run.
pub fn packers_keep_up(lines: [Line], packers: [Packer]) -> Bool {
  proved require lines.size <= max_machines and packers.size <= max_machines

  milligrams = lines.sum(line => {
    if line.ready_job() is some(job) { job.rate * job.pasta.dry_yield } else { 0 }
  })

  speed = packers.sum(packer => if packer.can_run() { Int(packer.speed) } else { 0 })
  speed > milligrams / 1000
}

// The facts of one plan that the presses' rates depend on.
pub data Outlook {
  now: Time,
  period: Seconds where it > 0,
  warning_time: Seconds where it > 0,
  // A silo that's being emptied for another product, so its room isn't offered.
  clearing: Size? = none,
  // The lines that have plain pasta in the dryer which anything pressed now would overtake.
  with_slower_plain: Set<Size> = Set(),
}

// The whole grams of room that a press could fill in a period, with what its line carries.
pub spec fn load_at(rate: Int, line: Line, period: Int) -> Int {
  job = line.job else return 0
  most = carried_by(line, job.pasta.product) * hour + rate * period * job.pasta.dry_yield
  if rate > 0 { (most + 1000 * hour - 1) / (1000 * hour) } else { 0 }
}

// The room that all the presses together could fill with this pasta under their orders.
pub spec fn ordered_load(lines: [Line], orders: [PressOrder], period: Int, pasta: Pasta) -> Int {
  range_list(0, min(lines.size, orders.size)).sum(at => {
    if lines[at].job?.pasta == pasta { load_at(orders[at].rate, lines[at], period) } else { 0 }
  })
}

pub fn pace(lines: [Line], silos: [Silo], packers: [Packer], outlook: Outlook) -> List<PressOrder> {
  proved require lines.size <= max_machines
    and silos.size <= max_machines
    and packers.size <= max_machines
  proved require if outlook.clearing is some(at) { at < silos.size }
  claim result.size == lines.size

  // **A jam costs no pasta.**
  claim every pasta: Pasta {
    ordered_load(lines, result, outlook.period, pasta) <= room_in(silos, pasta)
  }

  // **No egg in plain pasta, and a broken machine gets no work.**
  claim every at, line in lines { is_safe_pressing(result[at], line) }
  claim every at, line in lines {
    if outlook.with_slower_plain.has(at) and line.job?.pasta.has_egg == true {
      result[at].rate == 0
    }
  }

  wanted = wanted_rates(lines)
  var orders = List<PressOrder>(), reserved = Map<Pasta, Int>()
  for at, line in lines {
    invariant orders.size == at
    invariant every pasta: Pasta {
      ordered_load(lines, orders, outlook.period, pasta) == (reserved.get(pasta) else 0)
    }

    invariant every pasta: Pasta { 0 <= (reserved.get(pasta) else 0) <= room_in(silos, pasta) }

    job = line.ready_job() else {
      orders.push(order_to_wait(line, outlook.now))
      continue
    }

    if job.pasta.has_egg and outlook.with_slower_plain.has(at) {
      orders.push(PressOrder { pace: :emptying, rate: 0 })
      continue
    }

    // With its packers running, a product keeps its rate on very little room. When they stop, its
    // presses slow down at once, so that the room lasts for the warning time.
    room = open_room(silos, job.pasta, outlook.clearing)
    steady = packing_rate(packers, job.pasta) + rate_to_fill(room, job.pasta, outlook.warning_time)
    all_wanted = wanted.get(job.pasta) else never  // Each ready job was counted.
    share = share_of(min(steady, all_wanted), job.rate, all_wanted)

    taken = reserved.get(job.pasta) else 0
    carried = line.carried(job.pasta)
    limit = rate_to_fill(max(room - taken, 0), job.pasta, outlook.period, carried)
    order = order_to_press(job.rate, line.slowest_rate, share, limit)
    reserved[job.pasta] = taken + room_to_run(order.rate, job.pasta, outlook.period, carried)
    orders.push(order)
  }

  orders
}

fn open_room(silos: [Silo], pasta: Pasta, clearing: Size?) -> Int {
  proved require silos.size <= max_machines
  proved require if clearing is some(at) { at < silos.size }
  claim 0 <= result <= room_in(silos, pasta) and result <= max_combined

  room = silos.sum(silo => Int(silo.room_for(pasta)))
  if clearing is some(at) { room - silos[at].room_for(pasta) } else { room }
}

// The pressing rate that would fill this much room in this many seconds, on top of what's carried.
fn rate_to_fill(room: Int, pasta: Pasta, seconds: Seconds, carried: Milligrams = 0) -> Int {
  require 0 <= room <= max_combined and seconds > 0

  if room == 0 { return 0 }
  (room * 1000 - carried) * hour / (pasta.dry_yield * seconds)
}

// The room that a press could fill. It's rounded up, since each line's lots are in whole grams.
fn room_to_run(rate: Grams, pasta: Pasta, seconds: Seconds, carried: Milligrams) -> Int {
  if rate == 0 { return 0 }
  most = i128(rate) * seconds * pasta.dry_yield + carried * hour
  Int((most + 1000 * hour - 1) / (1000 * hour))
}

// The pressing rate that this pasta's packers keep up with.
fn packing_rate(packers: [Packer], pasta: Pasta) -> Int {
  proved require packers.size <= max_machines
  claim 0 <= result <= max_combined * 1000

  dry = packers.sum(packer => {
    if packer.source() is not none and packer.pasta == pasta { Int(packer.speed) } else { 0 }
  })

  dry * 1000 / pasta.dry_yield
}

// One press's part of what all the presses of its product are granted.
fn share_of(granted: Int, wanted: Grams, all_wanted: Int) -> Int {
  require 0 <= granted <= all_wanted and all_wanted > 0
  claim 0 <= result <= wanted

  Int(i128(granted) * wanted / all_wanted)
}

// A press that can't go as slowly as its share keeps to its slowest rate until the room runs out.
fn order_to_press(wanted: Int, slowest: Int, share: Int, limit: Int) -> PressOrder {
  least = min(max(slowest, 1), wanted)
  if limit < least { return PressOrder { pace: :no_room, rate: 0 } }

  rate = min(max(share, least), limit)
  PressOrder { pace: if rate < wanted { :slowed } else { :full_speed }, rate }
}

fn order_to_wait(line: Line, now: Time) -> PressOrder {
  needs_cleaning = line.job is some(job) and line.would_taint(job.pasta)
  if not needs_cleaning { return PressOrder { pace: :idle, rate: 0 } }
  PressOrder { pace: if line.is_empty(now) { :clean } else { :emptying }, rate: 0 }
}
