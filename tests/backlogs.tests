// How the packers work off a backlog.

import /plant/pasta { hour }
import /plant/setup { LineSetup, Setup }
import ./bench { clock, kilo }
import ./floor { Floor, four_hours, usual }

const day = 24 * hour

test "a press regains its pace after a jam, though its packer is only a little faster" {
  set_time_limit(120s)
  var floor = Floor(Setup {
    ..usual,
    lines: [LineSetup { ..four_hours, slowest_rate: each(200, 0) * kilo }],
    packer_speeds: [1200 * kilo],
  })

  floor.make_penne(1400)
  floor.run_until(clock(10, 0))
  floor.set_speed(0)
  floor.run_until(clock(10 + each(2..11), 0))
  floor.set_speed(1200)
  floor.run_until(4 * day)
  while floor.bench.now < 30 * day { expect floor.run_minute().presses[0].pace is :full_speed }
  expect floor.bench.plant.books().packed >= 780_000 * kilo
}

test "no silo waits for a day, though the packer is slower than the press" {
  var floor = Floor(Setup { ..usual, silo_capacities: List.filled(3, 3000 * kilo) })
  var waiting_since = [0; 3]
  floor.make_penne(1000)
  while floor.bench.now < 30 * day {
    if floor.run_minute().packers[0] is :pack(pack) { waiting_since[pack.silo] = floor.bench.now }
    for silo, grams in floor.levels {
      if grams == 0 { waiting_since[silo] = floor.bench.now }
      expect floor.bench.now - waiting_since[silo] < day
    }
  }

  expect floor.bench.plant.books().packed >= 425_000 * kilo
}
