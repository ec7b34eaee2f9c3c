# Pasta Silo Router

A library that a pasta plant's C supervisor calls. The supervisor keeps the sensors, conveyors and
clock. The library tracks what's inside each dryer, chooses silos for it, assigns the packers, orders
cleaning, and says how fast each press may run.

Pasta gets its room in a silo *before* it's pressed, so a jam at the packers slows the presses and
never strands what's already drying. NOTES.md has the rules and the owner's decisions.

## Build it and run the demo

    stet release silorouter.stet --lib c -o dist/c
    cc -O2 -iquote dist/c hosts/c/supervisor.c dist/c/libsilorouter.a -pthread -o dist/supervisor
    dist/supervisor

The demo runs a simulated plant for a day and a half. Part of what it prints:

    15:00  * both packers jam
    18:22  press 0: slowed (5684 kg in the silos)
    22:32  press 0: stopped for lack of room (12677 kg in the silos)
    27:00  * the jam is cleared
    27:01  press 0: full speed (17288 kg in the silos)

## Calling it
Start from hosts/c/supervisor.c. The generated dist/c/silorouter.h documents each type. Weights are in
grams, rates in grams an hour, and times in seconds on a clock that never jumps.

| Call | What it does |
|-|-|
| `silorouter_Plant_new` | Starts an empty, clean plant from its recipes, lines, silos and packers |
| `silorouter_Plant_report` | Records a job, pasta pressed, a level, a packing speed, a breakdown, a repair or a cleaning |
| `silorouter_Plant_plan` | Returns the orders for the next period. Free them with `silorouter_drop_Orders` |
| `silorouter_Plant_dryer_contents` | Lists what's in a dryer, and where it will go. Free it with `silorouter_drop_ArrivalList` |
| `silorouter_Plant_books`, `silorouter_Plant_total_pressed` | Account for every gram |
| `silorouter_drop_Plant` | Frees the plant |

The supervisor has to do its part:
- At least once a period, report what was pressed and the levels, then plan, and follow the orders.
  Start a new job only after the next plan. If the orders expire, stop the presses.
- Report a level of 0 when a silo is really empty, and only then. That's what frees it.
- To dump a silo, report it broken, then its level, and only then its repair. Any fall that's reported
  while it's broken is scrapped, even what was packed between the last reading and the breakdown, since
  the reports can't tell how much that was. To have those last kilograms counted as packed, report the
  level first, and then the breakdown.
- Keep the period short. Each report of pressed pasta is taken to land all at once, one drying time
  later, so give each silo a capacity that leaves headroom for that and for the sensor's error.
- Smooth the readings. The library believes a reading that's too high, and in a long jam it then sends
  pasta to scrap that would have fitted in the headroom. So work out the level that you last reported
  plus the arrivals that have come due since. If a reading is above that by no more than twice the
  sensor's error, plus any pasta that has landed early, report that sum in its place.
- Use a plant from one thread at a time.

## What's proved
These are about the library's picture of the plant, which is only as true as the reports.
- **No mixing.** A silo's product changes only while it's empty, and only a reading can empty it. An
  order sends pasta only to a silo of its product, and tells a packer the product of its silo.
- **No egg in plain pasta.** Egg marks a line, a silo or a packer until it's cleaned, and no order gives
  plain pasta to one that's marked. Plain pasta that's pressed on a marked line anyway is flagged, and
  no silo takes a flagged lot.
- **Nothing goes missing.** Drying, moisture lost, stored, packed and scrapped always add up to exactly
  what was reported pressed.
- **A dump is never packed.** Nothing adds to a silo's packed weight while it's broken, and all the
  stored pasta that a reading then finds gone is scrapped.
- **A repair makes scrap final.** Once a broken silo is repaired, its scrap never falls below what it was
  at the repair.
- **No silo overflows.** After a plan, all that's booked into a silo fits on top of its level, and
  nothing is booked into a broken one.
- **The presses never outrun the room.** What a plan lets them make in a period fits in room that's
  already set aside, even if no packer runs. Pasta that fits that room is given a silo, unless a silo
  has meanwhile lost room that it had promised.
- **A refused report or plan changes nothing.**

## What's only tested
- That those steps add up, over whole shifts, to a jam never costing any pasta. A simulated factory
  follows the orders through random jams, job changes, breakdowns and dumps, and checks the rules on
  each turn.
- That the listed arrivals are exactly what comes out of the dryers, and that each gram is in the right
  one of the five accounts. What a rising reading takes back is checked against a plain model.
- The choices: which silo, which packer, when to change over or clean, how early to slow down, and that
  a healthy plant runs at full speed.
- Which reports and setups are refused, that a report reaches the right machine and recipe, and the C
  interface, up to 1,000 machines of each kind.

Indexes and arithmetic are checked at run time. A failed check, an invalid `kind` in a report or a lack
of memory aborts the process, unless the call is inside `silorouter_TRY` (see silorouter_rt.h).

## Where things are
silorouter.stet has the exports, and plant/ has the rest, with its tests beside it. tests/ has the
simulated factory and the tests of dumps, and test/hosts.sh builds and runs the C programs in hosts/c/.
