# Pasta Silo Router

Pasta that enters a factory's dryer comes out hours later, whether or not there's room for it. This library
makes sure that there is. It tracks what's inside each dryer, chooses silos for it, sends packing machines to
empty them, orders cleaning after egg pasta, and says how fast each press may run. It also accounts for every
gram that was pressed.

It's written in Stet, for the plant's *supervisor* to call. That's a program in C, which keeps the sensors, the
conveyors and the clock. The supervisor *reports* what has happened, asks for a *plan*, and follows the plan's
*orders*. It does that at least once in each *period*, which is typically a minute.

## How it sees a plant
A *line* is a press and its dryer. The supervisor gives each line a *job*, which is a rate and a *product*, and
a product is a shape and a recipe. The pasta of one report from a press is a *lot*, which is due out of the dryer
one drying time later. Every dryer can reach every silo, and every *packer* can pack any shape from any silo.

Pasta gets its room in a silo before it's pressed. So a jam at the packers slows the presses, and never strands
what's already drying. It also means that a plant runs at full speed only if its silos can hold all that's in its
dryers. If something else takes a lot's room, such as a broken silo, that pasta is *at risk* until it has room again.

The library groups the packers' work, so that they seldom change over from one product to another. A packer with
time to spare helps a product that's too fast for its own packers. The library never chooses what a press makes.

The *books* say how much pasta is drying, lost as moisture, stored, packed and scrapped. The moisture is the
recipe's figure, and the packed weight comes from the silos' levels, since nothing counts the bags.

NOTES.md has the rules that must always hold, and the finer rules that this page leaves out.

## A first program
This program sets up a plant, reports a job, asks for a plan and reads the press's order. Weights are in grams,
rates are in grams an hour, and times are in seconds on a clock that never jumps.

```c
#include <inttypes.h>
#include <stdio.h>

#include "silorouter.h"

enum { KG = 1000, MINUTE = 60, HOUR = 3600 };

int main(void) {
  // The plant has one recipe, one line, two silos and one packer.
  silorouter_Recipe recipes[] = {{.has_egg = false, .moisture_per_kilo = 200}};
  silorouter_LineSetup lines[] = {{.drying_time = 4 * HOUR, .slowest_rate = 0}};
  int64_t capacities[] = {3000 * KG, 3000 * KG}, speeds[] = {600 * KG};
  silorouter_Setup setup = {
      .recipes = {.data = recipes, .size = 1},
      .lines = {.data = lines, .size = 1},
      .silo_capacities = {.data = capacities, .size = 2},
      .packer_speeds = {.data = speeds, .size = 1},
      .period = MINUTE,
      .warning_time = HOUR,
      .shortest_run = HOUR,
      .sensor_error = 20 * KG,
  };
  silorouter_PlantOrBadSetup made = silorouter_Plant_new(&setup);
  if (made.kind != silorouter_PlantOrBadSetup_ok) return 1;
  silorouter_Plant plant = made.ok;

  // Line 0 is to make shape 1 from recipe 0. A shape is any number that you choose.
  int64_t now = 0;
  silorouter_Report job = {
      .kind = silorouter_Report_job,
      .job = {.line = 0, .product = {.shape = 1, .recipe = 0}, .rate = 700 * KG},
  };
  if (silorouter_Plant_report(&plant, now, &job).kind != silorouter_NothingOrRefusal_ok) return 1;

  silorouter_OrdersOrRefusal plan = silorouter_Plant_plan(&plant, now);
  if (plan.kind != silorouter_OrdersOrRefusal_ok) return 1;
  printf("Line 0 may press %" PRId64 " kg an hour for the next %" PRId64 " seconds.\n",
         plan.ok.presses.data[0].rate / KG, plan.ok.expires_at - now);

  silorouter_drop_Orders(&plan.ok);
  silorouter_drop_Plant(&plant);
  return 0;
}
```

Save it as example.c in this folder, and then build the library and run it:

    stet release silorouter.stet --lib c -o dist/c
    cc -O2 -iquote dist/c example.c dist/c/libsilorouter.a -pthread -o dist/example
    dist/example

It prints this:

```text
Line 0 may press 700 kg an hour for the next 60 seconds.
```

## Running a plant
The orders also say where each lot goes as it comes out, which silo each packer is to empty, and what has to be
cleaned. hosts/c/supervisor.c is a whole supervisor that follows them, so start from that. It builds in the same
way, and runs a simulated plant for a day and a half. This is part of what it prints:

    15:00  * both packers jam
    18:22  press 0: slowed (5684 kg in the silos)
    22:32  press 0: stopped for lack of room (12677 kg in the silos)
    27:00  * the jam is cleared
    27:01  press 0: full speed (17288 kg in the silos)

These are the calls. The generated header, dist/c/silorouter.h, explains each type and each field of the setup.

| Call | What it does |
|-|-|
| `silorouter_Plant_new` | Starts a plant, which is taken to be empty and clean, from its recipes, lines, silos, packers and sensors' error |
| `silorouter_Plant_report` | Records a job, pasta pressed, a level, a packing speed, a breakdown, a repair, a cleaning or a drying time |
| `silorouter_Plant_plan` | Returns the orders for the next period. Free them with `silorouter_drop_Orders` |
| `silorouter_Plant_dryer_contents` | Lists what's in a dryer, and where it will go. Free it with `silorouter_drop_ArrivalList` |
| `silorouter_Plant_books`, `silorouter_Plant_total_pressed` | Account for every gram |
| `silorouter_Plant_status` | Gives the clock, and each machine's state, marks and work, and each line's current drying time. Free it with `silorouter_drop_Status` |
| `silorouter_Plant_save` | Gives the whole state as bytes, for you to store. Free them with `silorouter_drop_U8List` |
| `silorouter_Plant_restore` | Makes a plant from a save and a setup |
| `silorouter_drop_Plant` | Frees the plant |

The supervisor has to do its part:
- At least once a period, report what was pressed and the levels, then plan, and follow the orders.
  Start a new job only after the next plan. If the orders expire, stop the presses.
- Plan again as soon as you've reported a breakdown. Until then the old orders stand, and pasta that
  comes due is taken to land in a broken silo.
- Report a level of 0 when a silo is really empty, and only then. That's what frees it.
- To dump a silo, report it broken, then its level, and only then its repair. Any fall that's reported
  while it's broken is scrapped, even what was packed between the last reading and the breakdown, since
  the reports can't tell how much that was. To have those last kilograms counted as packed, report the
  level first, and then the breakdown.
- Give the most that a reading can be off by as `sensor_error`, and report the readings as they are.
  The library doesn't believe a rise that the error, or pasta that lands up to a period early, could
  explain, nor a small dip in a silo with no packer. NOTES.md has the exact rule.
- Keep the period short, and give each silo a capacity that leaves headroom (see Limits).
- Use a plant from one thread at a time.

## Changing a drying time
Thick shapes dry more slowly than thin ones, so report a line's new time, in seconds, when its shape changes:

    silorouter_Report report = {.kind = silorouter_Report_drying_time,
                                .drying_time = {.line = 0, .seconds = 5 * 3600}};
    silorouter_Plant_report(&plant, now, &report);

**Report what has been pressed before you change the time.** Pasta that's reported afterward, even at the same
moment, is due exactly the new time after its own report. What's already in the dryer keeps its due time.

- The time stands until you report another, whatever the job. The line may be running, idle or broken.
- It has to be longer than the period, and at most 1,000,000 seconds, or it's refused as `out_of_range`. A
  bad clock or an unknown line is refused first.
- With a shorter time, new pasta can come out before old. The line can be cleaned only once all of it is out.
- Plan again as soon as you've shortened a time. An egg job is then told `emptying` until its pasta can't
  overtake plain pasta in the dryer.

## Restarting
**When to save.** Save after each plan, before you act on its orders, and again before you stop on
purpose. A save can be made at any point, and changes nothing. It takes about 35 bytes for each lot in
the dryers and at most about 200 a machine, however long the plant has run. The library touches no file, so
write it to a new one, sync that, and rename it over the last. Then a crash can't leave you half a save.

**The clock has to run on across a restart,** and count the time that the supervisor was down, since the
dryers didn't stop. A clock that starts again with the process or the computer won't do. If it's behind
the save, every call is refused for its time, and if it lost time, lots are booked late.

**Keep a record of everything since the last save:** each report and each plan, with its time. Add what
happens while the supervisor is down, from the machines' logs or the operators' notes.

**How to resume.**
1. Restore the last save, with the setup that it had. The plant's clock stands at the last report or plan
   that it accepted.
2. Repeat everything since the save, in order and at the true times. That's every plan that was made, and
   every report: levels, pasta pressed, jobs, speeds, drying times, breakdowns, repairs and cleanings. The
   plans give the orders that they gave before, so don't act on them again.
3. Report what happened during the stop in the same way, with no plans. For a silo that was dumped, report
   its breakdown, then its level after the dump, and only then its repair. Pasta that came due meanwhile is
   booked where the last plan sent it.
4. Report the levels as they are now, and have the operators check `silorouter_Plant_status` against the floor.
5. If the setup is to change, save, and restore with the new one.
6. Plan, and carry on.

**If the record is lost or has gaps,** no call is refused, but the library's picture may be wrong. It may take
a silo for another product than it holds, and have fusilli packed as penne, or egg pasta as plain. It may give
plain pasta to a machine that has had egg, book good pasta as scrap, or book a dump as packed. So keep the
presses and packers stopped, and have the operators do this before step 4:
1. Report each job, speed, drying time and breakdown as it is now.
2. Send to scrap any pasta in a dryer that `dryer_contents` doesn't list, and route the rest as it says.
3. Look in every silo, and compare it with the status. If it was dumped, or holds anything but the product
   that's shown, or nobody can be sure, report it broken. Empty it to scrap, report a level of 0, clean it,
   and only then report its repair.
4. Clean each line, silo and packer that may have had egg and isn't marked for it.

The books still lack the pasta that was never reported, and count as scrap what was packed from such a silo
after the save.

**Changing the setup.** A restore may add recipes, lines, silos and packers at the ends of their lists. It
may change the period, warning time, shortest run, sensors' error, slowest rates and capacities. An old
packer keeps its saved speed, so report a new one. An old line keeps its current drying time, and the setup
still has to give the time that the saved setup gave. A refusal gives the first of these that applies:

| `silorouter_BadRestore` | Why |
|-|-|
| `bad_setup` | The setup would be refused for a new plant, and this says why |
| `unreadable` | The save is damaged, is of an unknown version, or contradicts itself |
| `misfit` | This recipe, line, silo or packer is the first, in that order, that doesn't fit. It's missing, or the setup has changed the recipe or the line's drying time, or the line's current time is no longer than the period |

## Limits
### Room in the silos
- **A silo needs headroom above its capacity.** It needs the sensors' error, since a low reading may be believed.
  That's enough while it gets only the pasta that the library expects, and gets it on time or early. But a real
  rise can pass for noise, as when pasta is damper than its recipe says, and pasta that's late looks like room. To
  allow for those, leave three times the error, plus the most that can land in the silo in a period.
- **Pasta at risk can still be lost.** It gets a packer as soon as the rules allow, but the library doesn't work
  out whether that's in time. A run that began for other pasta at risk keeps its packer for the shortest run. No
  packer can make room in a silo where nothing has landed yet, and the silo that's cleared for pasta at risk may
  still be waiting for its own lot.

### Pasta that isn't what the library expects
- **Any amount of unknown pasta is packed if a lot is due in that silo within a period.** The library takes it
  for the start of that lot, and gives no warning.
- **Pasta that turns up in an emptied silo is packed as its last product,** even days later, unless the silo has
  since been reported cleaned or given to another. That's right if the 0 was false, but it could pack egg pasta
  that a conveyor put there by mistake. It withdraws an order to clean, so report a silo broken while it's being
  cleaned, if its sensor could then read above 0.
- **Egg pasta that overtakes plain pasta isn't flagged.** No plan orders it, but a press may disobey, or run on
  under orders from before its time was shortened. The plain pasta then keeps its silo.

### The books
The accounts always add up, but the readings can't always tell which one a weight belongs in.
- **Lost pasta can be counted as packed.** A real loss after a rise looks like a false reading that's being
  corrected, so a fall first gives back what rises took from the packed weight. A false high reading can also turn
  scrap that isn't final into packed pasta, if a packer is on the silo when it's corrected. Scrap becomes final
  when its silo is repaired, cleaned or given to another product.
- **A small loss isn't booked at once.** With no packer on a silo, the books can show up to twice the error more
  than it reads. If a packer comes next, the difference is counted as packed.
- **Packed pasta can be counted as scrap.** If a silo breaks before a false high reading is corrected, the whole
  fall is scrap. And a lot is only booked when it's due, so if a packer takes some that landed early and leaves,
  the silo is found short with no packer on it. That's scrap, if the shortfall is over twice the error or the silo
  reads 0.
- **A lot isn't divided by a breakdown.** If a silo breaks while a lot is landing, the whole lot is booked
  wherever the rest of it goes.

### The presses
- **A press's pace needn't change smoothly.** It may be started every other minute, or go from full speed to a stop.
- **Presses don't take turns.** With room for only one slowest rate, the first line gets nearly all of it.
- **A plant with little to spare needn't reach full speed.** The library doesn't know how long a changeover takes,
  so it counts that time as spare. If changeovers take more than the packers have left, helping can slow the
  helper's own press as well. A longer shortest run means fewer of them.
- **Nor need it regain quite all its pace after a jam.** The backlog can leave the silos shared out in another
  way, or the packers in another rhythm, in which a press is slowed now and then. That takes several products, or
  a product that's too fast for any one packer.

### The packers
- **No packer helps if that would take a cleaning,** on the way there or back, unless its own product can do
  without it. So a plain press that's too fast for its packers stays slowed while an egg packer has time to spare,
  and the other way round. A fast packer can stay on a slow egg product while slower ones fall behind on plain pasta.
- **Helping takes room.** A silo has at most one packer, so a product that can only get one silo gets no help.
  And the helper's own press is slowed if its silos can't hold what it makes in a shortest run, on top of its
  drying time and the warning time.
- **What's left of a finished job can wait over a day** while the packers only just keep up with their own products.
- **A packer at a crawl keeps its silo,** even at 10 kg an hour while a faster one stands idle. Report its speed
  as 0 to have it relieved.

### Stops and saves
- **The library can't know what happened after the last save unless it's told.** Pasta that was pressed since then
  is in no account and has no silo, and egg that went through a machine leaves no mark. Pasta that no plan has
  given a silo is booked as scrap when it's due, even if you report it afterward.
- **Orders expire while the supervisor is down,** and they list only a period's arrivals. The library takes it
  that later lots went where `dryer_contents` said, so the conveyors need that list to get through a longer stop.
- **A tighter setup can put pasta at risk.** After a capacity is lowered, the next plan moves what no longer fits,
  and a lot that's due before that plan still lands where it was sent. A smaller error or a shorter period applies
  at once, so a reading that's higher than an earlier, rougher one may take room. Plan within the new period, even
  if the last orders run for longer.
- **An earlier version of the library refuses this one's saves** as unreadable. Its own saves still open here.
- **A save's checksum shows damage, not forgery.** Made-up bytes are accepted if they describe a plant that agrees
  with itself. That plant keeps the rules, but needn't match the floor.

### Calls from C
- **An invalid `kind` in a report aborts the process,** and so does a lack of memory, unless the call is inside
  `silorouter_TRY` (see silorouter_rt.h).

## What's proved
These hold for any series of calls, on a new plant or one that's restored from any bytes, unless a rule says
otherwise. They're about the library's picture of the plant, which is only as true as the reports. The proofs
take parts of Stet's standard library on trust, and assume that memory doesn't run out and each `kind` is valid.
- **No mixing.** A silo's product changes only while it's empty and its last reading, if it has had one,
  was 0. Only its own reading can empty it. An order sends pasta only to a silo of its product, and tells
  a packer the product of its silo.
- **No egg in plain pasta.** Egg marks a line, a silo or a packer until its own cleaning is reported, and
  no order gives plain pasta to one that's marked. Plain pasta that's pressed on a marked line anyway is
  flagged, and no silo takes a flagged lot, so it's scrapped. No plan runs an egg job whose pasta would
  come out ahead of unflagged plain pasta in its dryer.
- **Nothing goes missing.** Drying, moisture lost, stored, packed and scrapped always add up to exactly
  what was reported pressed.
- **A new drying time is for new pasta.** A line starts with its setup's time, and only its own report
  changes that. The report changes no lot's weight or due time, and no other line. A line can't be reported
  cleaned while any lot is still in its dryer.
- **How often pasta is reported makes no difference to its moisture.** A line's consecutive reports of one
  product together give the dry weight that one report of their total would. The line carries any part of a
  gram from one to the next, and only pasta that's pressed on that line changes it, even across a restore.
- **A reading is believed exactly when NOTES.md says.** One that isn't leaves the silo's expected level
  and the books as they were.
- **Each gram is in the right account.** Pasta dries for the time that its line had when it was reported,
  and loses its recipe's moisture, to within a gram. It's then stored, or scrapped if it has no silo. After
  that only a believed reading moves it:
  - A rise takes back no more than itself, first from scrap that isn't final, and then from packed pasta.
  - A fall in a working silo first gives back what rises took from the packed weight. The rest is packed
    if the orders have had a packer on the silo since its last reading, and is otherwise scrapped.
  - In a silo that's to be emptied to scrap, a fall is all scrapped, and a rise takes back only scrap.
- **A false reading unpacks nothing.** While a silo works and has nothing to throw out, what a rise takes from
  its packed weight stays owed until falls give it back. Once a working silo's expected level is back where it
  was, plus what has come due, no less is packed than before. That last part is proved when only readings and
  landings come in between. With plans or other reports among them, it's only tested.
- **A dump is never packed, if the silo is reported broken first.** From its breakdown until its repair, no
  call adds to its packed weight, and all the stored pasta that a reading finds gone is scrapped.
- **What's thrown out is never packed.** While a silo is to be emptied to scrap, no call changes its packed
  weight. What a false 0 had already booked as packed stays so, if the silo was then reported cleaned or
  given to another product.
- **An order to clean a silo stands until its cleaning is reported,** unless pasta turns up where good egg
  pasta was emptied. That withdraws it, if the silo hasn't since been given to another product, and has had
  nothing to throw out since its last cleaning.
- **A repair makes scrap final.** Once a broken silo is repaired, its scrap never falls below what it was
  at the repair.
- **No silo overflows.** After a plan, all that's booked into a silo fits on top of its expected level. The
  real silo still needs headroom (see Limits).
- **The arrivals are exactly what's in the dryers,** with the line, product, dry weight and time of what
  was pressed. A plan lists all that's due before it expires, and `dryer_contents` all of one line's. A
  lot that's due later isn't in the plan, even if it starts to land sooner.
- **A silo has at most one packer, and a broken machine gets no work.** No plan runs a broken press,
  fills or packs from a broken silo, or uses a packer that's broken or jammed. No press is told to go
  faster than its job asks.
- **A jam costs no pasta, from a new plant until its first lapse.** Whatever the packers do, no pasta comes
  out of a dryer without a silo, none is ever at risk, and no silo is ordered emptied to scrap. Plans may
  come at uneven times, cleanings may take any time, and drying times may change. The plant may be restored,
  even with another setup, from a save that has every call so far. Each of these is a lapse, and the proof
  says nothing of the plant from then on:
  - A call comes after the last orders have expired, as it does after any stop that's longer than a period.
    If a restore has shortened the period since those orders, and a drying time was then set, they count as
    expired once that time has passed.
  - A press reports more than one period of its ordered rate between two plans, or another product.
  - A silo breaks, or a restore lowers its capacity.
  - A reading is above the silo's expected level by more than twice the error, plus its lots that are
    due within a period. Or it's above 0, in an empty silo with nothing due by then.
- **A bad report does no harm.** A setup, a report or a plan is refused exactly when it has a number out of
  range, a bad time, an unknown machine or recipe, or a cleaning of a machine that's in use. A refused report
  gives a true reason, and a refused call changes nothing. An accepted report reaches its own machine and
  recipe.
- **A restart changes nothing.** Any plant's save is accepted with the same setup, and gives a plant
  that's identical to it.
- **A restore loses nothing.** With any setup that's accepted, the clock, the accounts, the lots, the
  levels, the jobs, the drying times, the egg marks, the breakdowns and the old packers are as they were
  saved. New machines are empty, clean and working.
- **A restore is refused for the right reason.** A bad setup comes first. A save that's cut short, added
  to at its end, changed in any one byte or of another version is unreadable. A true save is refused only
  if the setup doesn't fit it, and the first part that doesn't is named.
- **A restored plant agrees with itself.** Its books add up, each lot is of a real line and recipe and
  isn't yet due, and a line or a silo in use that has egg pasta in it is marked. That's checked on every
  restore, and it's proved that no true save fails the check.
- **No call panics or runs forever.** No index is out of range, and no sum overflows.

## What's only tested
- **The library's choices** of a silo or a packer, and of when to change over, clean or slow down, aren't proved.
  The proofs would allow presses that never ran and packers that never moved. Tests show that a healthy plant runs
  at full speed, that each product gets its turn when room is short, and that every silo is packed out once the
  jobs are over. With one packer and up to two products, they show that the presses regain their pace after a jam,
  and that no silo waits for good.
- **Helping** is tested with up to four products and three packers of unequal speeds. Every press has to reach
  full speed if there's time and room to spare, and no silo may wait for good even if there isn't. With two
  packers, it's tested that helping cuts no run short and takes no cleaning.
- **Saving pasta after a lapse** isn't proved, so the proofs would allow it all to be scrapped. It's tested that
  the empty silos go to it first and are cleaned for it, and that it gets a packer by the rules in NOTES.md. That
  includes never waiting for a cleaning while a clean packer stands idle.
- **The library's picture of the plant** is compared with a simulated factory. That follows the orders through
  random jams, changes of job and drying time, breakdowns and dumps, with uneven plans, slow cleanings and noisy
  sensors, and checks the rules on each turn. Lots land early there only in shifts where no silo breaks.
- **Readings** that are within the error, and pasta that's at most a period early, make no lapse in those tests.
  With noise alone, the books are exactly right once the silos are packed out. Those tests round the moisture as
  the library does. Others weigh the pasta to the milligram, and jam presses that report every second. Exactly how
  much a rising reading takes back is checked against a plain model.
- **Some details of the orders** are only tested. They are that unexplained pasta is noticed and thrown out, that a
  silo is empty when it's ordered cleaned, and that an egg job waits no longer than it has to. So are the order of
  the arrivals, `grams_at_risk` when it isn't 0, and each press's `pace` and slowest rate.
- **Some details of the other calls** are too. They are which part of a bad setup is named, which reason a report
  gets when several apply, that a report leaves each lot its silo, and what the status shows. So is it that a new
  plant's packer starts out jammed if its setup gives a speed of 0.
- **Saves** are tested for their size, and against stored samples, which show that earlier saves open. The form
  doesn't depend on the machine, but the samples have been tried on only one kind. It's also only tested that a
  restore which adds silos remembers which silos have had a packer since their last reading.
- **The C interface** is tested with up to 1,000 machines of each kind.

## Where things are
- silorouter.stet has the plant, its exports and their claims. The other files beside it are parts of that module.
- plant/ has the machines and the planning, with their tests beside them. A plan goes through routing.stet and
  allocation.stet for the silos, packing.stet for the packers, and pacing.stet for the presses.
- plant/packing.stet lists the steps that assign the packers, and plant/leaving.stet decides when one leaves its
  product.
- The claims are written in the terms of claim_terms.stet and, in plant/, of accounts.stet, continuity.stet,
  effects.stet, placement.stet, safety.stet, soundness.stet and validity.stet. Those repeat some of the code on
  purpose, so that one slip can't change both. Claims aren't run, except that a restore tests those on the saved types.
- Each file whose name ends in _proof.stet proves a rule about a whole series of calls.
- saved/ is Stet's record of the saved types, which it checks later changes against, and proofs/ keeps the proofs
  that were slow to find.
- tests/ has the tests of a whole plant, by subject. They share the setup and reports in fixtures.tests, and three
  rigs. A Bench is a plant with a clock, a Floor also follows the orders, and a Factory adds noise and mishaps and
  checks the rules on each turn.
- test/hosts.sh builds and runs the C programs in hosts/c/, and the one on this page.

To check a change, run `stet prove --thorough`, and then `stet test --thorough --scripts`.
