# Notes

## Open questions about the spec
- Does "linked stores still work" cover a store's own file that's an absolute link into its folder, or
  that leads through a linked subfolder? Earlier builds followed those, and here they exit with 3. The
  first names the folder by its path, which rule 14 rules out. A direct, relative link works.

## Rules that must always hold
1. An object always lies wholly inside its cube's loose bounds.
2. A move that keeps an object inside those bounds never re-files it, and changes just one page. The
   same goes for an undo or a redo, by the object's final box. History isn't counted among the pages.
3. A query lists exactly the objects that testing every box would. A view's planes are worked out in
   floats, and any doubt goes toward listing a box (README.md says by how much).
4. After a kill or a power cut, a store that nobody has touched opens by itself, and its group has
   moved entirely or stayed put. If the command said that it moved, it has.
5. No object is lost, doubled or changed, except as a command asked. A refused command changes
   nothing.
6. A damaged page is reported, and never read as scenery. An older copy of a page in its right place
   isn't damage, apart from rule 8, so it can be read as scenery (README.md gives that limit).
7. A command acts on every id that was selected, or refuses and changes nothing.
8. A journal that's found not to belong is never applied, or read as scenery. It doesn't belong if it
   would replace an intact page that's neither as it was before that change nor as the change leaves
   it. A store's own journal is never refused, however far or often it was interrupted.
9. After undoing a step, every object is exactly as it was before that step. After redoing it, every
   object is exactly as that step left it.
10. After a kill, a power cut or a full disk, the objects and the history have changed together or
    not at all. An undo or a redo is one change, however many steps it covers.
11. Damaged history is never applied, and doesn't stop `list`, `show`, `view` or `ray`. Steps count as
    damaged if one of their objects isn't as they expect.
12. Forgetting steps never changes an object, or the cube that it's filed in.
13. After a kill, a power cut or a full disk, either all the steps that a `forget` was asked to drop
    are gone, or none is.
14. A command reads and changes only one store, however folders or links are moved meanwhile, and even
    if it's killed.
15. Input that's cut off within a line never changes anything.
16. `init` never removes or alters a file of the user's.
17. `forget --through N` is refused if step N is undone and isn't the newest. The later steps were made
    on top of it, so redoing one without it would break rule 9.

## Other rules
- An object is an id and a box. Models and other properties are left to the editor.
- The map reaches 10,000 km from the origin along each axis, in whole millimetres.
- A view lists a box that's only partly in it.
- The group is what arrives on standard input. Rule 4 doesn't cover a query that's killed while it
  prints, and README.md warns of that.
- A box includes its faces, so one that only grazes a ray or a view is listed. It may be flat, or a
  single point.
- An id is any unsigned 64-bit number. `add` refuses one that's in use, and the other commands refuse
  one that isn't. One bad id or line refuses the whole group.
- A listed object in a selection needs a box that `add` would accept. A length after it is a ray's
  distance, so it can't be negative. A line that's refused is reported by its number.
- A last line with no newline is reported as cut short, whatever else is wrong with it, unless an
  earlier line can't be read. Ids are looked up only after all the input has been read.
- An id that's selected twice is moved or removed once. Two boxes for one id are refused.
- An empty selection on standard input succeeds, and changes nothing.
- Blank lines and lines that start with `#` are skipped. A comment may be in any encoding.
- A length that's finer than a millimetre is refused, and never rounded.
- `list` and `view` print in order of id. `ray` prints the nearest first, by distance to the
  millimetre and then by id. A half is rounded up. A ray has no end, and a box around its start is
  at distance 0.
- A camera doesn't roll. Looking straight up or down, its picture's width runs along X. Its field of
  view is at most 179 degrees, its aspect at most 100, and its depth at most 100,000 km.
- An object that shrinks keeps its cube, as rule 2 requires.
- The root and the page file never shrink. Free pages are used again.
- A change waits for other changes, and for the queries that have begun. A query waits only for a
  change, even one that's itself still waiting. Nobody waits for another command's input or output.
- If a change reaches the journal but not the page file, as on a full disk, the command succeeds with
  a warning. Queries see the change, and the next change finishes it first.
- A journal is also refused if it would cut off an intact page of a longer page file, or if a shorter
  one lacks a page that it overwrites.
- Stores and pending journals from earlier builds still open. Such a journal doesn't say what its
  pages were before, so rule 8 can't find it out by those (README.md gives that limit).
- An `init` that fails may leave a folder with no store, and can be run again there.
- Each `add`, `move`, `place` or `remove` that alters an object is a step, and counts just the objects
  that it altered. One that alters nothing leaves the history alone, and works even if that's damaged.
- Steps are numbered from 1, and only forgetting all of them lets a number be used again. A new step
  drops the undone ones, and then the oldest if there are over 100.
- `forget --through N` drops the kept steps numbered N or lower, and frees their disk space. The later
  ones keep their numbers, counts and states. Through the newest step, done or undone, it's a plain
  `forget`. It exits with 1 if N isn't kept, or is any other undone step (rule 17).
- A store from an earlier build has an empty history.
- The N of `--through` is any run of digits, so 0 or a huge number exits with 1, and -1 with 2.
- `history`, a new step and `forget --through` need only the list of steps. An undo or a redo also
  needs the steps that it covers. A missing file is damage too.
- `forget --through` takes no more memory for large steps than for small ones. But like any change, it
  first finishes one that's pending, and holds that one's journal in memory to do so.
- `check` compares the steps with the objects, so it never passes a history that an undo or a redo
  would refuse.
