# Reviews

## 2027-01-08, of 24cdae0

Three bugs were found. All were seen from C, against a release build.

**What I tried.** 6,000 random factories of up to 18 days each, with jams, breakdowns, slow cleanings and
changeovers, noise, changes of drying time and restarts. None mixed products or overflowed a silo, and none lost
pasta to a jam. A million saves were changed and given a right checksum, and the 41,140 that were accepted ran on
with books that added up. With 1,000 machines of each kind and pasta at risk, the slowest plan took 0.2 s. By hand,
I tried false readings, early and late pasta, and very small lots.

Unless a case says otherwise, lines dry for four hours, silos hold 3,000 kg, and recipes lose 200 g a kilogram. The
period is a minute, the warning time and the shortest run are an hour, and the error is 20 kg.

### Bugs, worst first

**1. One false 0 has a silo of egg pasta thrown out, and the books then call it packed.** There's one line with no
job, two silos, and a packer of 600 kg an hour. A plan follows each step.

| Time | Report | Silo 0's order | Stored, packed, scrapped (kg) |
|-|-|-|-|
| 0:00 | 2,500 kg of egg pasta is pressed | `carry_on` | 0, 0, 0 |
| 4:00 | Silo 0 reads 2,000 kg, and gets the packer | `carry_on` | 2,000, 0, 0 |
| 4:01 | It falsely reads 0 | `clean` | 0, 2,000, 0 |
| 4:02 | It reads 1,980 kg. No cleaning has been reported | **`empty_to_scrap`** | 1,980, 20, 0 |
| 4:03 | It has been emptied as ordered, and reads 0 | `clean` | 0, **2,000, 0** |

- Right: at 4:02 the packer goes back to the silo, as it does if the pasta is plain. The silo hasn't been cleaned or
  given to another product, and decision 8 is there so that a false 0 doesn't cost a silo of good pasta.
- Right, if it's thrown out anyway: 20 kg packed and 1,980 kg scrapped. The library itself ordered it scrapped. It
  gives those books only if the silo is also reported broken first, which `empty_to_scrap` doesn't ask for.

**2. Pasta at risk is scrapped while a clean packer stands idle, because another is waiting to be cleaned.** There are
two lines, three silos, and two packers of 1,200 kg an hour. There's a plan every minute.
- At 0:00 packer 1 is broken, and line 0 presses 125 kg of egg pasta. Line 1 presses 3,750 kg of one plain product
  at 0:10, and 1,000 kg more at 1:00.
- At 4:05 packer 0 has packed the egg pasta. Silo 0 reads 0, and breaks.
- At 4:10 silo 2 breaks, so the 800 kg that's due at 5:00 is at risk. Silo 1 is full of that product, and packer 0 is
  told `clean`. Its cleaning takes an hour.
- At 4:11 packer 1 is repaired. It has never had egg.

Right: packer 1 is told to pack silo 1, and nothing is scrapped. NOTES.md says that the next plan puts a packer there
unless one is there already, that an idle one goes, and that a packer is on a silo only once it's told to pack there.

What it did: every plan up to 5:00 said `clean` and `idle`, and **800 kg was scrapped**. If packer 0 is also reported
broken at 4:11, packer 1 goes at once, and it's all saved. An idle packer was passed over like this, while another was
being cleaned, in 21 of the 2,000 random factories that had silo breakdowns.

**3. Frequent reports of pressed pasta overstate the moisture, and a jam can then cost pasta.** A press makes 1,000 kg
in an hour, and reports each second's 277 or 278 g.
- Right: 200 kg of moisture lost and 800 kg stored, by decision 4. What it did: **201.6 kg and 798.4 kg**. That's
  38 kg a day on one line. With a report each minute, it's too small to matter.
- Give that press a job of 1,000 kg an hour and a slowest rate of 300, two silos of 20,000 kg, a jammed packer and an
  error of 5 kg. It obeys its orders, the pasta loses exactly its recipe's moisture, and the readings are exact.
  Right: no scrap, by rule 5. What it did: **14.8 kg had no room, and was scrapped**. With an error of 20 kg none was,
  but each silo ended 40 kg over its capacity, where README.md says that 20 kg of headroom is enough.

### For the owner to decide
These follow the written rules, or no rule covers them, but each could hurt.

1. **Should a silo be left full for as long as its product runs?** Take three silos, a job of 1,000 kg an hour and a
   packer of 600. After 30 days the packer had been on silo 0 since hour 14, and the other two still held 6 t of the
   first days' pasta. Nothing limits the age of pasta.
2. **Should the orders list pasta that can land before they expire, though it's due later?** With a drying time of
   4:00:30, what's pressed from 0:01 to 0:02 and reported at 0:02 comes out from 4:01:30. The plan at 4:01 lists only
   the lot before it, which may be another product for another silo. Conveyors that go by the arrivals alone would mix
   the two. Only `dryer_contents` says where it goes in time.
3. **Should pasta that's ordered thrown out stay in the books as packed?** In bug 1, make the pasta plain, and have one
   silo and a job for another shape. The false 0 gives the silo to that job, though nothing is pressed for it. So
   decision 8 allows `empty_to_scrap`, but the books end with 2,000 kg packed and none scrapped.
4. **Should a false high reading turn scrap into packed pasta?** A silo of 2,000 kg reads 1,500 kg with no packer, so
   500 kg is scrapped. It gets a packer, and reads 2,500 kg and then 1,480 kg. Now 520 kg is packed, and none scrapped.
5. **Should presses take turns when there's room for only one slowest rate?** Two lines have the same job of 1,000 kg
   an hour and a slowest rate of 400, with one silo and a packer of 300. In a week line 0 pressed 63,368 kg, and line 1
   1,874 kg. NOTES.md says that they share the room in proportion.
6. **Are these named limits acceptable?** Each did what README.md or NOTES.md says.
   - 200 kg that landed early, and was packed before it was due, was booked as scrap.
   - 800 kg that landed a minute late was ordered thrown out, since its silo had read 0 and gone to another job.
   - 16 kg that was pressed under orders after the last save was ordered thrown out, after a stop of five hours.
   - Egg pasta that was pressed after a time was shortened, and before the next plan, was due ahead of 800 kg of plain
     pasta, which kept its silo and wasn't flagged. That's the open question in NOTES.md.

### Slips that no proof or test catches
The program is right in both cases. With both slips made in a copy, `stet prove` and `stet test` still passed.
- A restore that adds a silo forgets which silos have had a packer. Then 600 kg that was packed is booked as scrap.
- A new plant's packer starts at a speed of 1 where the setup says 0. Then a jammed packer is given work.

## 2027-01-08, second review, of 201dcf8

Two more bugs were found. The code is the same as in the review above, whose findings I didn't try again. Both were
seen through the C interface of a release build, and the cases have the same defaults as above.

**What I tried.** I looked at output and at recovery, since the last review looked mostly at safety. 400 random
factories ran for eight days with a jam and without, and 4,000 more with a jam, mixed silo sizes, slow changeovers and
changes of job. None mixed products or lost pasta, but some never got back to speed (bug 2). I followed README.md's
steps for resuming word for word. A plant was handed from thread to thread through 20,000 restores, with each setup
freed at once, and memory didn't grow. Valgrind found nothing in a shorter run. An empty save was refused, and a plant
with no machines gave a plan. With 864,000 lots drying and 45 of 60 silos just broken, a plan took 0.2 s. With 1,000
lines and silos, 500 packers and 500 products at risk, it took 1 s.

### Bugs, worst first

**1. Resuming as README.md says can have one shape packed as another, or a dump counted as packed.** Step 2 of "How to
resume" lists what to report at its true time, and levels aren't in the list. They come last, in step 3. There's one
line, two silos and a packer of 600 kg an hour, and no call is refused in either case.

*Plans that were followed after the save.*
- 12.5 kg of penne is pressed and planned for at 0:00. At 4:00 silo 0 reads 10 kg and gets the packer, and the plant
  is saved.
- At 4:01 silo 0 reads 0, and the line gets a job of fusilli at 1,000 kg an hour. It presses until 5:00, with a plan
  each minute, and those plans send all 787 kg to silo 0. Then the supervisor stops.
- At 9:30 it restores the save, and repeats the job, the pressed pasta and the plans. It then reports the true levels,
  which are 787 kg in silo 0 and 0 in silo 1, and plans.

Right: the repeated plans "give the same orders", as README.md says, and the packer is told to pack fusilli from silo 0.
That's what happens if the reading at 4:01 is repeated too.

What it did: the repeated plans sent the fusilli to silo 1. The packer was told to **pack silo 0 as penne**, and the
books had **787 kg scrapped**. Only the operators' check of the status in step 3 could catch it.

*A dump during the stop.*
- 2,500 kg is pressed and planned for at 0:00. At 4:00 silo 0 reads 2,000 kg and gets the packer. The plant is saved,
  and the supervisor stops.
- The silo breaks at 4:01, is dumped by 4:20, and is repaired at 4:30.
- At 5:00 the supervisor restores the save, and reports the breakdown and the repair, and then the level of 0.

Right: 2,000 kg scrapped, by rule 7. That takes the level before the repair, as "Calling it" says, but the steps for
resuming put it after. What it did: **2,000 kg packed, and none scrapped**.

**2. After a jam is cleared, a press can stay slowed for good, beside a full silo that's never packed.** Run
hosts/c/supervisor.c with two silos, one packer of 1,200 kg an hour, and one line whose slowest rate is 200. Its job is
1,400 kg an hour, which dries to 1,120. The packer jams from 10:00 to 13:00, and nothing else goes wrong.

| After 30 days | Packed | The press, in kg an hour | The packer's last move |
|-|-|-|-|
| With no jam | 802 t | 1,400 | It takes the silos in turn |
| With the jam | **533 t** | **About 930** | To silo 0, at 13:00 on the first day |

Right: the packer is faster than the press, so the backlog is packed and the press gets back to full speed. It does
after a jam of two hours, or of four. SPEC.md slows a press when a jam threatens, and here there's none.

What it did: silo 1 stayed at 3,000 kg to the end, while the packer ran at 62% of its speed on the trickle into silo 0.
A jam of three hours cost **269 t of output**. With a slowest rate of 0, every jam of 3 to 10 whole hours did the same.

In 39 of the 4,000 factories, a press was still slowed a week after the jam, with the packers under 70% busy and a silo
of 900 kg or more untouched for four days. Eight of those had packers that take pasta as it lands, so it isn't peculiar
to the demo. This goes beyond question 1 above, where the packer was too slow and no output was lost.

### For the owner to decide
These follow the written rules, but each could hurt.

1. **Should the silo that's cleared for pasta at risk be one that can't be emptied in time?** Take four silos, a packer
   of 1,200 kg an hour and four shapes. One line presses 3,750 kg at 0:00, 375 kg at 0:05, 1,000 kg at 1:00 and 125 kg
   at 3:00. At 4:10 the third shape's silo breaks. The "emptiest" silo is the one that's waiting for 100 kg at 7:00, so
   the packer stays where it is, and 800 kg is scrapped at 5:00. Packing out the 300 kg silo would have saved it by
   4:25, and that's what happens if the fourth silo is out of use.
2. **Should two tons of unknown pasta be packed because a small lot is nearly due?** A new silo that's waiting for
   12.8 kg at 4:00 reads 2,000 kg. At 3:58 it's ordered emptied to scrap. At 3:59 it gets a packer instead, and no
   warning is given.
3. **Should a press be stopped and started every other minute?** With a slowest rate of 400 kg an hour, three silos
   and a packer of 160, it was started 720 times on the third day. Nothing sets a shortest run or rest for a press.
4. **Should a press go from full speed to a stop without slowing?** Take two silos, a packer of 1,200 kg an hour, and
   slowest rates of 400. Line 0 makes 1,000 kg an hour, and at 10:00 line 1 gets such a job for another shape. Line 0
   is at full speed at 11:14, and stopped at 11:15. Its packer is on the silo that's been closed, and makes it no room.
