# Notes

These are the rules that must always hold, and then the others that neither SPEC.md nor README.md gives.
No question about the spec is open.

## Rules that must always hold
1. **No mixing.** A silo never holds two shapes or recipes at once. One whose last reading was above 0
   is never taken for empty, whether or not that reading was believed.
2. **No egg in plain pasta.** After egg pasta, a line, a silo or a packer is cleaned before it handles
   any recipe without egg. One egg product may follow another with no cleaning.
3. **Nothing goes missing.** Every kilogram reported pressed is drying, moisture lost, stored, packed
   or scrapped.
4. **No silo overflows.** A silo is never sent more than it has room for, above its expected level.
5. **A jam costs no pasta.** If the presses do as they're told, no packer's jam or breakdown, however
   long, sends pasta to scrap. That takes silos that don't break, readings that are within the
   sensors' error and 0 exactly when a silo is empty, and pasta that lands at most a period early.
   The exception is room that a restore takes, by a lower capacity, a smaller error or a shorter period.
6. **A bad report does no harm.** It's refused with a reason, and changes nothing. The one exception is a
   report with an invalid `kind`, which aborts the supervisor unless the call is inside `silorouter_TRY`.
7. **A dump is never packed, and nor is what's thrown out.** No reading adds to the packed weight while its
   silo is broken, or is to be emptied to scrap.
8. **A repair makes scrap final.** What was scrapped from a silo before its repair stays scrapped, even
   if the silo breaks again.
9. **A silo has at most one packer.**
10. **A broken machine gets no work.** No plan runs a broken press, fills or packs from a broken silo,
    or gives a silo to a packer that's broken or whose speed is 0.
11. **A false reading unpacks nothing.** Once a working silo's expected level is back where it was before a
    false high reading, no less is packed than before. If the last step back is too small to be believed,
    that much stays stored until the level next falls, and none of it becomes scrap.
12. **A restart changes nothing.** With the same setup, a restored plant answers every later call exactly
    as the saved one would have.
13. **A restore loses nothing.** Whatever the setup, one that's accepted loses no gram from any account,
    no lot from a dryer, and no egg mark.
14. **No bytes do harm.** None, even ones made up with care, crash or hang the caller, then or later, or
    give a plant whose books don't add up or whose orders mix products.
15. **A new drying time is for new pasta.** Setting one changes no lot that's already drying, and no other
    line. A plant that never gets that report dries for the times in its setup.
16. **No press is slowed for good while a packer has the time to help it,** after a jam or without one. That
    takes packers that together are faster than the presses, with time left for their changeovers. It takes
    help that needs no cleaning, a silo for each packer on a product, and room for the products that wait. A
    plant with little time or room to spare needn't reach full speed.
17. **No silo waits for good** while a packer, however slow, takes newer pasta of the same product. Nor does
    helping leave the helper's own product waiting for good.
18. **How often pasta is reported makes no difference.** A line's consecutive reports of one product together
    give the dry weight that one report of their total would, also across a restore. Rule 5 holds however
    often the presses report.

## Other rules
Readings
- A silo's expected level is the last reading that was believed, plus what has come due since. A reading
  that isn't believed takes no room, gives none, and moves nothing in the books.
- A reading isn't believed if it's above that level by at most twice the sensors' error, plus the silo's
  lots that are due within a period. Nor is one that's below it by at most twice the error, if no packer
  has been on the silo since its last reading, believed or not.
- Every other reading is believed in full. So is any reading of 0, of a broken silo, or of an empty silo
  with nothing due within a period.
- A packer counts as being on a silo from the plan that tells it to pack there, until a plan doesn't.
- A rise takes back only what was counted since that product first landed in the silo, and does so even
  while the silo is broken. Anything more takes up room, but isn't in the books.
- After a repair, no fall gives back what earlier rises took from the packed weight. Reporting a repair of a
  silo that isn't broken changes nothing.

Silos
- Pasta has no silo until the plan after it's reported, so until then `dryer_contents` says `no_room`.
- A dryer fills one silo until it's full, and a lot may be split between silos. After its time is
  shortened, it may go back to a silo that's still waiting for slower lots, if that has room again.
- When a silo breaks or a high reading is believed, the lots that it can't take go elsewhere. If there
  isn't room for them all, a product's earliest lots come first.
- Pasta that was pressed beyond the allowed rate is still counted, and gets a silo if one has room.
- Empty silos go first to pasta at risk, even if its job is over, and then to the product that has the
  fewest. If a product has none, another's emptiest silo is closed and packed out for it, but never the
  last silo of a product that's being made.
- A silo whose last reading was above 0 can be given a packer before anything has come due there, and
  can't be reported cleaned.
- An empty egg silo is sent for cleaning when plain pasta needs it, or when no egg job is ready to run, and
  is then out of use. If its pasta turns up again, the order is withdrawn even though plain pasta is waiting.
- Pasta in a silo where none of its product has landed or is about to has to be thrown out, and the
  silo cleaned. That includes pasta that's there when the plant starts. So does any more that lands or
  turns up there before the cleaning is reported.
- The status shows no product for a silo that's empty with nothing on its way, or is to be emptied to scrap.
  That starts with the reading that finds unexplained pasta, and doesn't wait for the plan that gives the order.
- A save of version 1 opens with its lots and books unchanged, and any order to empty a silo to scrap stands.
  It doesn't say whether an empty egg silo has had pasta to throw out, so one where its product has landed
  is taken to have had none.

Lines
- A press slows down when its room would last less than the warning time, at its packers' speeds. It
  keeps to its slowest rate until one period's pasta wouldn't fit, and then stops.
- A job that asks for less than its press's slowest rate is given the rate that it asks for.
- Presses that make the same product are each offered a share of the rate that its room and packers allow, in
  proportion to their jobs' rates. A share that's under a press's slowest rate is raised to that. The lines then
  take the period's room in the setup's order, and a later one is slowed further or stopped if too little is left.
- A press with an egg job is `emptying` while its dryer has plain pasta that's due more than one drying
  time from now, unless that's already flagged. The job keeps its share of the room meanwhile.
- Dry weights are rounded down to whole grams, and the rest needs room with the line's next lot. If that lot
  is of another product, the rest is left as moisture lost.
- A broken line's dryer still delivers, and the line may be told to clean while it's broken.

Pasta at risk, whose rules go ahead of the packers' others
- When a product has pasta with no room, the next plan puts a packer on a silo that makes room for it,
  unless one is there already. That's a working silo that holds the product, or else the one that's being
  packed out. A silo that's over its capacity is chosen last.
- An idle packer goes if there is one, even if it's waiting for more of its own product. One that can go
  straight on to another silo of its product isn't idle. Otherwise the packer with the cheapest changeover
  drops its run, however new. Either is cleaned first if rule 2 says so.
- While the packer that was chosen is waiting for its cleaning, an idle one that needs none takes its place
  at the next plan. So it does for a packer that was sent there before the pasta was at risk, if no other
  has started. The one that's relieved is free for any work.
- If packers are too few, the product whose pasta at risk is due first gets one first. The last packer
  that's making room for a product leaves it only for pasta at risk that's due sooner, and only if no
  other packer can go.
- A run that began with a changeover for pasta at risk isn't dropped for other pasta at risk until the
  shortest run is up. A wait for a cleaning doesn't count toward that.

Packers
- A run lasts at least a period, and includes the changeover. But where a rule in this list has a silo wait
  for shortest runs, those are as the setup gives them, even if that's less than a period.
- A packer's next silo is of the same product if possible, then of the same shape, then of any shape,
  and last one that needs a cleaning first. A silo that was closed for another product goes ahead.
- A packer's turn at a silo is over once less than a period's packing is left of what it found there. If
  more is on its way there, it moves to the silo of its product that has waited longest, if any is waiting.
  That isn't a changeover, and its run goes on. It doesn't leave a silo that was closed for another product,
  nor go to one that's over its capacity while its product has pasta at risk.
- A packer stays with a product for the shortest run if more is due within that time. After that it
  gives way to a product with no packer, if it has caught up or room is short. It finishes a product
  that's coming to its end, and one that was cleaned for a product is told to pack it before it gives way.
- A packer has caught up if all its product's silos together hold no more than a period's packing.
- While the working packers together are faster than all the jobs that are ready to run, a packer may stay
  to work off the backlog of a product that's still being made. A shortage of room then doesn't make it give
  way until it has had one shortest run for each silo in the plant, so after a jam another product may wait
  that long. It still gives way once it has caught up.
- When room is short, a packer that changes over takes the silo that has waited longest instead, if it's
  giving way, or if that silo has waited for one shortest run for each silo in the plant.
- A spare packer changes over to join another only when room is short, or a silo has waited for as long
  as the shortest run.

Helping
- These rules apply only while the working packers together are faster than all the jobs that are ready to
  run, and some product needs help. One does if its jobs, once dry, are too fast for any one of its packers
  alone, or for the plant's fastest if it has none. They then go ahead of those under Packers, and count
  every shortest run as at least a period.
- A product's packers are the working ones that are set up for it. If it needs help and has several, any of
  them may be the one that goes back.
- No packer leaves a product that's being made before its shortest run is up, even with nothing to pack.
- Here a packer has caught up if its own silo, and those of its product that have no packer, hold no more than
  a period's packing. The sensors' error is taken off each level for this.
- One that has caught up goes to a product that's too fast for its packers together, if that's short of room
  or the silo has waited for as long as the shortest run. It helps even if its own product is short of room,
  since help is often what frees that room, but it doesn't leave a product with pasta at risk to help.
- A product can't wait if it's short of room or is no longer being made. Nor can a silo that was closed for
  another product, or has waited for one shortest run for each silo in the plant. One of those whose product
  has no packer goes ahead of cheaper changeovers.
- Once help has lasted for the shortest run, a packer is given up to a product that can't wait, and has no
  packer or too few. One that has caught up goes to any product that has none. The others stay.
- A packer doesn't leave a product that's being made, if going or coming back would need a cleaning. It may
  if the others there keep up without it, so a spare packer may be cleaned to help. It may also go to a product
  with no packer, unless a product of that kind, egg or plain, has a helper to give back.

The largest numbers, which keep the arithmetic within 64 bits
- A weight, including the sensors' error, is at most 1,000 metric tons, a rate 1,000 metric tons an hour,
  a span of time 1,000,000 seconds, and the clock 2^56 seconds. A plant has at most 1,000 machines of each kind.
- A report of pressed pasta is refused if it would take the total beyond 2^63 - 1 grams.
