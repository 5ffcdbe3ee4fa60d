# Notes

## Rules that must always hold
1. An object always lies wholly inside its cube's loose bounds.
2. A move that keeps an object inside those bounds never re-files it, even if it shrinks, and changes
   just one page. The same goes for an undo or a redo, by the object's final box. History isn't counted
   among the pages.
3. A query lists exactly the objects that testing every box would. A view's planes are worked out in
   floats, and any doubt goes toward listing a box (README.md says by how much).
4. After a kill, a power cut or a full disk, a store that nobody has touched opens by itself, and each
   command has happened entirely or not at all, for the objects and the history together. That covers
   its whole group, or all the steps that it was to undo, redo or forget. If it said that it happened,
   it has.
5. No object is lost, doubled or changed, except as a command asked. Forgetting steps changes neither
   an object nor the cube that it's filed in.
6. A command acts on every id that was selected, or refuses, and a refused command changes nothing.
   Input that's cut off within a line is always refused.
7. A damaged page is reported, and never read as scenery. An older copy of a page in its right place
   isn't damage, apart from rule 8, so it can be read as scenery (README.md gives that limit).
8. A journal that's found not to belong is never applied, or read as scenery. It doesn't belong if it
   would replace an intact page that's neither as it was before that change nor as the change leaves
   it. A store's own journal is never refused, however far or often it was interrupted.
9. After undoing a step, every object is exactly as it was before that step. After redoing it, every
   object is exactly as that step left it. So `forget --through N` is refused if step N is undone and
   isn't the newest, since the later steps were made on top of it.
10. Damaged history is never applied, and doesn't stop `list`, `show`, `view` or `ray`. Steps count as
    damaged if one of their objects isn't as they expect.
11. A command reads and changes only one store, however folders or links are moved meanwhile, and even
    if it's killed.
12. `init` never removes or alters a file of the user's.

## Other rules
**Objects**
- The map reaches 10,000 km from the origin along each axis.
- An id is any unsigned 64-bit number. `add` refuses one that's in use, and the other commands refuse
  one that isn't.
- A box includes its faces, so one that only grazes a ray is listed. It may be flat, or a single point.
- A length that's finer than a millimetre is refused, and never rounded.

**Input**
- Blank lines and lines that start with `#` are skipped. A comment may be in any encoding.
- A listed object in a selection needs a box that `add` would accept. A length after it is a ray's
  distance, so it can't be negative.
- One bad id or line refuses the whole group. A line that's refused is reported by its number.
- A last line with no newline is reported as cut short, whatever else is wrong with it, unless an
  earlier line can't be read. Ids are looked up only after all the input has been read.
- An id that's selected twice is moved or removed once. Two boxes for one id are refused.
- An empty selection on standard input succeeds, and changes nothing.

**Queries**
- A ray has no end, and a box around its start is at distance 0. Half a millimetre is rounded up, and
  the lines are ordered by that rounded distance.
- A camera doesn't roll. Looking straight up or down, its picture's width runs along X.
- A camera's field of view is at most 179 degrees, its aspect at most 100, and its depth at most
  100,000 km.

**The store**
- The root and the page file never shrink. Free pages are used again.
- A change waits for other changes, and for the queries that have begun. A query waits only for a
  change, even one that's itself still waiting. Nobody waits for another command's input or output.
- An `init` that fails may leave a folder with no store.

**History**
- A command that alters nothing leaves the history alone, and works even if that's damaged.
- Steps are numbered from 1, and only forgetting all of them lets a number be used again. The undone
  steps that a new one drops don't count toward the 100 that are kept.
- A store that has no history files, as from an earlier build, has an empty history.
- The N of `--through` is any run of digits, so 0 or a huge number exits with 1, and -1 with 2.
- `history` and a new step need only the list of steps. An undo or a redo also needs the steps that it
  covers.
