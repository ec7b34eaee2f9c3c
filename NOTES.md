# Notes

## Decisions
SPEC.md is a brief, and the owner has settled what it leaves open.

1. **The presses don't rely on the packers at all.** Pasta may be pressed only if a silo has room for
   it already, since a jam can last longer than the drying. So a plant runs at full speed only if its
   silos can hold all that's in its dryers.
2. **"Any other kind" after egg pasta is any recipe without egg.** One egg product may follow another
   with no cleaning. The rule covers presses, dryers and packers as well as silos.
3. **Plain pasta that's pressed on a line with egg in it, against orders, is scrapped.** It's counted
   as pressed, and goes to scrap when it comes out.
4. **The packed kilograms come from the silos' levels.** The supervisor reports levels and speeds, and
   no bag counts. In a working silo, a fall in the stored weight first gives back to the packed weight
   whatever rises took from it and falls haven't yet returned. The rest is packed if a packer was on the
   silo, and otherwise scrapped. A fall that's reported while the silo is broken is all scrapped, whether
   or not a packer is or was on it. The repair makes the silo's scrap final, and leaves nothing owed.
   Moisture lost is the recipe's figure, and isn't measured.
5. **Grouping shapes doesn't cover the presses.** The supervisor says what each press is to make, and
   the library groups the work of the packers.
6. **Every dryer can reach every silo, and every packer can pack every shape from any silo.**
7. **The supervisor stores a save, and restores the plant from it after a restart.** The library touches
   no file, and knows nothing of what happened after the save unless it's told. So the supervisor repeats
   everything since the save, levels and plans included, and without that record the operators check the
   floor before packing starts. A new plant is taken to be empty and clean.
8. **Pasta that turns up in an emptied silo is packed as its last product,** unless the silo has since
   been reported cleaned or given to another. Throwing it out would make each false 0 cost a silo of good
   pasta. An egg silo's order to clean is withdrawn meanwhile, even if plain pasta is waiting for it, and its
   egg mark stays.
9. **A packer keeps its silo at any speed above 0,** even while a faster one stands idle.
10. **A report with an invalid `kind` aborts the supervisor,** unless the call is inside
    `silorouter_TRY`. That's the one exception to rule 6.
11. **Rule 11 is about the expected level.** A silo with no packer may read 1,000, 3,000, 1,030 and
    1,000 kg, with an error of 20 kg. The last reading is too close to the one before to be believed, so
    30 kg stays stored and isn't packed again until the level next falls. None of it becomes scrap.
12. **Pasta at risk may take the last packer from other pasta at risk that's due later,** unless that
    run began for pasta at risk and the shortest run isn't up.
13. **A restore's smaller error or shorter period applies at once, even if that takes room.** An honest
    reading may then be believed above a level that came from an earlier, rougher reading or landing.
14. **An egg job waits until its pasta can't overtake plain pasta in the dryer,** which it could once a
    drying time is shortened. Egg pasta that's pressed anyway flags nothing. It's due at the new time, and
    the plain pasta keeps its silo.
15. **A product's only packer may stay to work off its backlog,** for up to one shortest run for each silo.
    After a jam, another product may wait that long.

## Rules that must always hold
1. **No mixing.** A silo never holds two shapes or recipes at once. One whose last reading was above 0
   is never taken for empty, whether or not that reading was believed.
2. **No egg in plain pasta.** After egg pasta, a line, a silo or a packer is cleaned before it handles
   pasta without egg.
3. **Nothing goes missing.** Every kilogram reported pressed is drying, moisture lost, stored, packed
   or scrapped.
4. **No silo overflows.** A silo is never sent more than it has room for, above its expected level.
5. **A jam costs no pasta.** If the presses do as they're told, no packer's jam or breakdown, however
   long, sends pasta to scrap. That takes silos that don't break, readings that are within the
   sensors' error and 0 exactly when a silo is empty, and pasta that lands at most a period early.
   A restore that lowers a silo's capacity is an exception, and so is room that decision 13 takes.
6. **A bad report does no harm.** It's refused with a reason, and changes nothing.
7. **A dump is never packed.** No reading of a broken silo adds to the packed weight.
8. **A repair makes scrap final.** What was scrapped from a silo before its repair stays scrapped, even
   if the silo breaks again.
9. **A silo has at most one packer.**
10. **A broken machine gets no work.** No plan runs a broken press, fills or packs from a broken silo,
    or gives a silo to a packer that's broken or whose speed is 0.
11. **A false reading unpacks nothing.** Once a working silo's level is back where it was before a false
    high reading, no less is packed than before.
12. **A restart changes nothing.** With the same setup, a restored plant answers every later call exactly
    as the saved one would have.
13. **A restore loses nothing.** Whatever the setup, one that's accepted loses no gram from any account,
    no lot from a dryer, and no egg mark.
14. **No bytes do harm.** None, even ones made up with care, crash or hang the caller, then or later, or
    give a plant whose books don't add up or whose orders mix products.
15. **A new drying time is for new pasta.** Setting one changes no lot that's already drying, and no other
    line. A plant that never gets that report dries for the times in its setup.
16. **No press is slowed for good while a packer has the time to help it,** after a jam or without one. That
    takes packers that together are faster than the presses, with time left for their changeovers. It takes
    help that needs no cleaning, a silo for each packer on a product, and room for the products that wait. A
    plant with little time or room to spare needn't reach full speed. No silo waits for good while a packer,
    however slow, takes newer pasta of the same product.
17. **What's thrown out is never packed.** No reading of a silo that's to be emptied to scrap adds to the
    packed weight.
18. **How often pasta is reported makes no difference.** A line's consecutive reports of one product together
    give the dry weight that one report of their total would, also across a restore. Rule 5 holds however
    often the presses report.
19. **Helping doesn't leave the helper's own product waiting for good.**

## Other rules
Readings
- A silo's expected level is the last reading that was believed, plus what has come due since. A reading
  that isn't believed takes no room, gives none, and moves nothing in the books.
- A reading isn't believed if it's above that level by at most twice the sensors' error, plus the silo's
  lots that are due within a period. Nor is one that's below it by at most twice the error, if no packer
  has been on the silo since its last reading, believed or not.
- Every other reading is believed in full. So is any reading of 0, of a broken silo, or of an empty silo
  with nothing due within a period.
- A silo whose last reading was above 0 can be given a packer before anything has come due there, and
  can't be reported cleaned.

Silos
- Pasta has no silo until the plan after it's reported, so until then `dryer_contents` says `no_room`.
- A dryer fills one silo until it's full, and a lot may be split between silos. After its time is
  shortened, it may go back to a silo that's still waiting for slower lots, if that has room again.
- When a silo breaks or a high reading is believed, the lots that it can't take go elsewhere. If there
  isn't room for them all, a product's earliest lots come first, and what still has none when it's due
  is scrapped.
- Pasta that was pressed beyond the allowed rate is still counted, and gets a silo if one has room.
- Empty silos go first to pasta that's drying with no room, even if its job is over, and then to the
  product that has the fewest. If a product has none, another's emptiest silo is closed and packed out
  for it, but never the last silo of a product that's being made.
- An empty egg silo is sent for cleaning when plain pasta needs it, or when no egg job is ready to run.
  It's out of use until it's reported cleaned, or decision 8 withdraws the order.
- A rise that's believed takes back scrap that isn't final, and then packed pasta, whether or not the
  silo is broken. It takes only what was counted since that product first landed there. Anything more
  takes up room, but isn't in the books.
- Reporting a repair of a silo that isn't broken changes nothing.
- Pasta in a silo where none of its product has landed or is about to has to be thrown out, and the
  silo cleaned. That includes pasta that's there when the plant starts. So does any more that lands or
  turns up there before the cleaning is reported.
- While a silo is to be emptied to scrap, a fall is all scrapped, and a rise takes back only scrap.

Presses
- A press slows down when its room would last less than the warning time, at its packers' speeds. It
  keeps to its slowest rate until one period's pasta wouldn't fit, and then stops.
- A job that asks for less than its press's slowest rate is given the rate that it asks for.
- Presses that make the same product are each offered a share of the rate that its room and packers allow, in
  proportion to their jobs' rates. A share that's under a press's slowest rate is raised to that. The lines then
  take the period's room in the setup's order, and a later one is slowed further or stopped if too little is left.
- Dry weights are rounded down to whole grams, and a line carries the rest into its next lot, where it needs
  room. If that lot is of another product, the rest is left as moisture lost.
- A broken line's dryer still delivers. A line is cleaned only when it's empty, and may be told to
  clean while it's broken.

Drying times
- Pasta is due one drying time after its own report, by the time that its line had then. The order of the
  reports decides, even at the same moment.
- A line's time stands until another is reported, whatever the job. It may be reported while the line is
  running, idle or broken.
- A time that's no longer than the period, or is over 1,000,000 seconds, is out of range. A bad clock or an
  unknown line is refused first.
- A line is empty once all its lots are out, and the last out needn't be the last that was pressed.
- A press with an egg job is `emptying` while its dryer has plain pasta that's due more than one drying
  time from now, unless that's already tainted. The job keeps its share of the room meanwhile.

Pasta at risk
- When a product has pasta with no room, the next plan puts a packer on a silo that makes room for it,
  unless one is there already. That's a working silo that holds the product, or else the one that's being
  packed out, which goes to pasta at risk first. A silo that's over its capacity is chosen last.
- An idle packer goes if there is one, even if it's waiting for more of its own product. One that can go
  straight on to another silo of its product isn't idle. Otherwise the packer with the cheapest changeover
  drops its run, however new. Either is cleaned first if rule 2 says so.
- While the packer that was chosen is waiting for its cleaning, an idle one that needs none takes its place
  at the next plan. So it does for a packer that was sent there before the pasta was at risk, if no other
  has started. The one that's relieved is free for any work.
- If packers are too few, the product whose pasta at risk is due first gets one first. The last packer
  that's making room for a product leaves it only for pasta at risk that's due sooner, and only if no
  other packer can go.
- A run that began with a changeover for pasta at risk isn't dropped for other pasta at risk until the
  shortest run is up. A wait for a cleaning doesn't count toward that.
- These rules go ahead of the packers' others.

Packers
- A packer counts as being on a silo from the plan that tells it to pack there, until a plan doesn't.
- A packer's next silo is of the same product if possible, then of the same shape, then of any shape,
  and last one that needs a cleaning first. A silo that was closed for another product goes ahead.
- A packer's turn at a silo is over once less than a period's packing is left of what it found there. If
  more is on its way there, it moves to the silo of its product that has waited longest, if any is waiting.
  That isn't a changeover, and its run goes on. It doesn't leave a silo that was closed for another product,
  nor go to one that's over its capacity while its product has pasta at risk.
- When room is short, a packer that changes over takes the silo that has waited longest instead, if it's
  giving way, or if that silo has waited for one shortest run for each silo in the plant.
- A packer stays with a product for the shortest run if more is due within that time. After that it
  gives way to a product with no packer, if it has caught up or room is short. It finishes a product
  that's coming to its end.
- While the working packers together are faster than all the jobs that are ready to run, a shortage of room
  doesn't make a packer give way until it has had one shortest run for each silo in the plant. That's only
  for a product that's still being made, and it still gives way once it has caught up.
- A run lasts at least a period, and includes the changeover. A packer that was cleaned for a product
  is told to pack it before it gives way.
- A spare packer changes over to help another only when room is short, or a silo has waited for as long
  as the shortest run.

Helping
- These rules apply only while the working packers together are faster than all the jobs that are ready to
  run, and some product needs help. One does if its jobs, once dry, are too fast for any one of its packers
  alone, or for the plant's fastest if it has none. They then go ahead of those under Packers.
- A product's packers are the working ones that are set up for it. If it needs help and has several, any of
  them may be the one that goes back.
- No packer leaves a product that's being made before its shortest run is up, even with nothing to pack.
- A packer has caught up if its own silo, and those of its product that have no packer, hold no more than a
  period's packing. The sensors' error is taken off each level for this.
- One that has caught up goes to a product that's too fast for its packers together, if that's short of room
  or the silo has waited for as long as the shortest run. It doesn't leave a product with pasta at risk to help.
- A packer helps even if its own product is short of room, since help is often what frees that room.
- A product can't wait if it's short of room or is no longer being made. Nor can a silo that was closed for
  another product, or has waited for one shortest run for each silo in the plant. One of those whose product
  has no packer goes ahead of cheaper changeovers.
- Once help has lasted for the shortest run, a packer is given up to a product that can't wait, and has no
  packer or too few. One that has caught up goes to any product that has none. The others stay.
- A packer doesn't leave a product that's being made, if going or coming back would need a cleaning. It may
  if the others there keep up without it, so a spare packer may be cleaned to help. It may also go to a product
  with no packer, unless a product of that kind, egg or plain, has a helper to give back.

Saves
- A save is the whole state, with the version of its form, and reads the same on any machine. Its size
  depends on the setup and on what's drying. Saving changes nothing.
- A save of version 1 opens with its lots and books unchanged, and any order to empty a silo to scrap stands.
  It doesn't say whether an empty egg silo has had pasta to throw out, so one where its product has landed
  is taken to have had none.
- A restored plant's clock stands at the last accepted report or plan before the save.
- The setup of a restore may add recipes and machines at the ends of their lists, and new machines are
  empty, clean and working. It may change the period, the warning time, the shortest run, the sensors'
  error, the slowest rates and the capacities. An old packer keeps its saved speed, and an old line its
  current drying time.
- What no longer fits in a silo is moved by the next plan, as after a high reading. A lot that comes due
  before that plan still lands where it was sent.
- A restore is refused for a bad setup, or else for an unreadable save, or else for the first recipe,
  line, silo or packer, in that order, that doesn't fit. One doesn't if it's missing, or is a recipe that
  has changed. Nor does a line whose drying time isn't the one that the saved setup gave, or whose current
  time is no longer than the new period.
- A save is unreadable if it's cut short, added to, changed in any one byte or of an unknown version. So
  is one whose checksum is right but whose plant contradicts itself.

Status
- A line shows its current drying time.
- A silo shows no product if it's empty with nothing on its way, or is to be emptied to scrap. That
  starts with the reading that finds unexplained pasta, and doesn't wait for the plan that gives the order.

Limits, which keep the arithmetic within 64 bits
- A weight, including the sensors' error, is at most 1,000 metric tons, a rate 1,000 metric tons an hour,
  and a span of time 1,000,000 seconds. A plant has at most 1,000 machines of each kind.
- A report of pressed pasta is refused if it would take the total beyond 2^63 - 1 grams.
