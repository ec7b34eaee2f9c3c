# Notes

## Open questions
SPEC.md is a brief, so these were decided here. The owner may want them otherwise.

1. **How much may the presses rely on the packers?** Not at all. Pasta may be pressed only if a silo
   has room for it already, since a jam can last longer than the drying. So a plant runs at full speed
   only if its silos can hold all that's in its dryers.
2. **What is "any other kind" after egg pasta?** Any recipe without egg. One egg product may follow
   another with no cleaning. The rule covers presses, dryers and packers as well as silos.
3. **What becomes of plain pasta that's pressed on a line with egg in it, against orders?** It's
   counted as pressed, and goes to scrap when it comes out.
4. **Where do the packed kilograms come from?** The supervisor reports levels and speeds, and no bag
   counts. So a fall in a silo's level is packed if a packer was on the silo, and otherwise scrapped.
   Moisture lost is the recipe's figure, and isn't measured.
5. **Does grouping shapes cover the presses?** No. The supervisor says what each press is to make, and
   the library groups the work of the packers.
6. **Can every dryer reach every silo, and every packer pack every shape from any silo?** Yes.
7. **What happens when the supervisor restarts?** The library saves nothing, and a new plant is taken
   to be empty and clean. The same calls always give the same answers, so a supervisor that logs its
   calls can replay them.

## Rules that must always hold
1. **No mixing.** A silo never holds two shapes or recipes at once.
2. **No egg in plain pasta.** After egg pasta, a line, a silo or a packer is cleaned before it handles
   pasta without egg.
3. **Nothing goes missing.** Every kilogram reported pressed is drying, moisture lost, stored, packed
   or scrapped.
4. **No silo overflows.** A silo is never sent more than it has room for.
5. **A jam costs no pasta.** If the presses do as they're told, no packer's jam or breakdown, however
   long, sends pasta to scrap.
6. **A bad report does no harm.** It's refused with a reason, and changes nothing.
