import ./line { PressJob }
import ./pasta { DryYield, Grams }
import ./samples { fusilli, penne, silo_holding }

const outlook = Outlook { now: 0, period: 360, warning_time: hour }

fn making(pasta: Pasta, rate: Grams, slowest_rate: Grams = 0) -> Line {
  var line = Line.new(4 * hour, slowest_rate)
  line.job = PressJob { pasta, rate }
  line
}

fn with_room(grams: Grams) -> List<Silo> { [silo_holding(penne, 1000 - grams)] }

fn packing(pasta: Pasta, speed: Grams) -> Packer {
  var packer = Packer.new(speed)
  packer.assign(0, pasta, now: 0)
  packer
}

fn rates(orders: [PressOrder]) -> List<Int> { orders.map(order => order.rate) }

test "with no packer, a press slows down once its room would last less than the warning time" {
  lines = [making(penne, 1000)]
  expect pace(lines, with_room(800), [], outlook) == [PressOrder { pace: :full_speed, rate: 1000 }]
  expect pace(lines, with_room(799), [], outlook) == [PressOrder { pace: :slowed, rate: 998 }]
  expect pace(lines, with_room(200), [], outlook) == [PressOrder { pace: :slowed, rate: 250 }]
  expect pace(lines, with_room(0), [], outlook) == [PressOrder { pace: :no_room, rate: 0 }]
}

test "its own packer's speed keeps a press going, but never beyond the room that's there" {
  lines = [making(penne, 1000)]
  expect rates(pace(lines, with_room(200), [packing(penne, 800)], outlook)) == [1000]
  expect rates(pace(lines, with_room(200), [packing(penne, 400)], outlook)) == [750]
  expect rates(pace(lines, with_room(200), [packing(fusilli, 800)], outlook)) == [250]
  expect rates(pace(lines, with_room(40), [packing(penne, 800)], outlook)) == [500]
}

test "a press keeps to its slowest rate, and then stops" {
  lines = [making(penne, 1000, slowest_rate: 500)]
  expect rates(pace(lines, with_room(40), [], outlook)) == [500]
  expect rates(pace(lines, with_room(39), [], outlook)) == [0]
}

test "two presses of one product share its room, and another product has none of it" {
  lines = [making(penne, 3000), making(fusilli, 1000), making(penne, 1000)]
  expect rates(pace(lines, with_room(800), [], outlook)) == [750, 0, 250]

  stubborn = List.filled(2, making(penne, 1000, slowest_rate: 500))
  expect rates(pace(stubborn, with_room(60), [], outlook)) == [500, 0]
}

test "the room in a silo that's being cleared isn't offered" {
  silos = with_room(400) + with_room(200)
  expect rates(pace([making(penne, 1000)], silos, [], Outlook { ..outlook, clearing: 0 })) == [250]
}

test "the room that a product asks for is enough for its full rate" (
  rate: u16,
  dry_yield: DryYield,
  extra_time: u16,
) {
  pasta = Pasta { ..penne, dry_yield }
  lines = [making(pasta, Int(rate) + 1)]
  warning_time = outlook.period + extra_time
  var silo = Silo.new(wanted_room(lines, warning_time).get(pasta) else panic("it has a job"))
  silo.switch_to(pasta)
  expect pace(lines, [silo], [], Outlook { ..outlook, warning_time })[0].pace is :full_speed
}

test "the packers keep up only if the working ones are faster than all the presses together" {
  lines = [making(penne, 1000), making(fusilli, 500)]
  var packers = [Packer.new(1200), Packer.new(1)]
  expect dry_rates(lines) == Map.of_pairs([(penne, 800), (fusilli, 400)])
  expect packers_keep_up(lines, packers)

  packers[1].is_working = false
  expect not packers_keep_up(lines, packers)
}
