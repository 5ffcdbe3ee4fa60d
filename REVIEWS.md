# Reviews

## 2027-01-07, at e8a73ae
One bug was found.

### Bug: restoring a backup during a change splits that change between the two folders
README.md says to restore a backup by moving the old folder away first. Do so while a change runs:

    awk 'BEGIN { for (i = 1; i <= 1000000; i++) print i, i*9 ",0,0", i*9+1 ",1,1" }' > objects
    scenery init map; scenery add map < objects; cp -r map backup
    scenery move map --stdin --by 0,0,500 < objects &    # takes about 1.4 s
    sleep 0.8; mv map old; mv backup map; wait

**The right answer:** the move happens wholly in one folder, objects and history together, or it
fails and changes nothing. The other folder is untouched (NOTES.md, rules 4, 5 and 10).

**What happened,** with each of the sleeps 0.5, 0.8 and 1: it printed `moved 1000000` and exited
with 0, with no warning. In `map` nothing had moved, but `history` listed `2 move 1000000 done`. In
`old` the objects had moved, but there was no such step. `check` and `undo` exited with 3 in both, and
advised `forget`.

It also showed in these ways:
- **A group was left half moved,** which SPEC.md rules out. During a move of 999,999 of those objects
  by 0,0,1, I swapped the folders, and killed it 10 ms after `map/journal` appeared. `list old` showed
  573,216 moved and 426,783 not, and exited with 0. That folder had no journal.
- **The backup's own steps were destroyed.** Back up a small store with four steps, and `forget` in
  the original. Swap the folders half a second into
  `strace -o /dev/null -e inject=fsync:delay_enter=1s:when=3 scenery move map 1 --by 0,0,1`.
  The restored backup's history was just `1 move 1 done`, and its steps 2 to 4 had been deleted.
- **An unrelated map was harmed through a link.** With `cur` a link to a large store A, run
  `ln -sfn B cur` during a move of `cur`. B, which has three objects, gained the step
  `5 move 999999 done` and failed `check`. A got no step, and the move exited with 0.

### For the owner to decide
README.md or NOTES.md names each of these gaps. I tried them, and each could hurt a user.
1. `forget --through N` exits with 1 if N is undone and isn't the newest, where the ticket drops it.
   That's the open question in NOTES.md.
2. A backup that's copied over a killed `forget` loses its history. I backed up steps 1 to 4, made two
   more, killed `forget --through 5` once it had a journal, and copied the backup's files back.
   `history` listed only step 6, and the next move deleted steps 1 to 4 with no warning.
3. A killed nudge is applied to a backup that's copied over the store, if they differ only in other
   pages, and `check` passes. An earlier build's journal is applied even if its page differs: 48 of a
   group of 2,000 were left moved, and `check` passed.
4. An older copy of one page left 48 of a group of 2,000 unmoved in `list`. `check` blamed the history
   and advised `forget`, which would remove the only evidence.
5. If a `view` is killed while it's piped into `remove --stdin`, part of it is removed, with exit 0.
   It was cut only between lines, and 80 tries removed nothing from outside the view.
6. `forget --through` took 140 MB when a move of a million objects was pending, and otherwise 13 MB.
   The ticket asks for no more memory for large steps than for small ones.
7. `init` in a folder with no store deleted my own `history.2024.step`, and replaced my own
   `history.index`, with no warning. `.step` is also the extension of CAD models.

These aren't named there:

8. With only old step 1 damaged, `check` advises plain `forget`. That drops today's steps too, which
   is what `--through` was added to avoid.
9. `forget --through 1 --through 4` takes the last, and so dropped all four steps.
10. With a journal that's cut short, even `list` and `forget` exit with 3. Neither the message nor
    README.md says what to do next.

### Tried, with nothing wrong
- About 43,000 random changes, undos, redos and forgets against a model, with `list`, `history` and
  `check` after each. About 17,000 had a kill, an I/O error or a full disk set for a random system
  call. No stray file outlasted the next change. Power cuts weren't tried.
- 6,000 rays through boxes' corners against exact fractions, and 600 views against clipping each box.
- Two million identical boxes with ids 2^40 apart, and two million spread over the whole map. No
  command took over 6 s.
- Four movers at once, beside `forget --through` and `check`, and queries piped into changes.
- Each kind of file cut short, an earlier build's store and pending journal, a store inside another,
  odd folder names, and a linked folder. A file that's a link out of the folder is refused.
- Odd numbers, ids, lenses and values of N, a byte order mark, CRLF and Unicode spaces.

## 2027-01-07, again, at f78a584
No new bug was found. The code hasn't changed since the review above, so its bug is still open. This
one looked where that one didn't.

### For the owner to decide
The numbers go on from the list above. README.md or NOTES.md names the first three gaps.

11. **A saved listing that's cut short can select an object that was never in it.** A last line with
    no newline is accepted, so the start of an id is read as another id. Below, the view has only ids
    from 50000 up, but object 5007 is removed too, with exit 0. A `view` that runs out of room for its
    output leaves such a file, though it exits with 101. Likewise, `place` took `1 0,0,0 10,10,12`
    without its last digit as a smaller box.

        scenery init map
        awk 'BEGIN { for (i = 1; i <= 100000; i++) print i, i*9 ",0,0", i*9+1 ",1,1" }' | scenery add map
        scenery view map --from 450000,0,0 --toward 450001,0,0 --far 400000 | head -c 2048 > saved
        scenery remove map --stdin < saved

12. A change that has no room to finish can't be taken back. With the page file at a size limit
    (`ulimit -f`), an `add` succeeded with its warning. Then `undo`, `remove` and `forget` all exited
    with 3 until the limit was lifted. Queries still worked, and nothing was lost.
13. A backup with no `history.index` that's copied over the store gets the later steps. After an `add`
    and a `remove` of object 2, I restored one. `check` passed, and `undo` gave it object 2, which it
    had never had.

These aren't named there:

14. A command whose output is lost, as with `> /dev/full`, exits with 101. README.md's table has no
    101, and mentions lost output under 4. A `move` or an `undo` has been made by then.
15. A copy that's made of hard links (`cp -al map backup`) isn't a backup. A later move in `map` moved
    the object in `backup` too, and `check backup` blamed the history.
16. If a file's lines end in CR alone and it starts with a comment, all of it is skipped. `add` prints
    `added 0`, and exits with 0.
17. Only the count of pages has a thousands separator, as in `added 2000000, changed 57,747 pages`.
    That could trip a script that reads the line.

### Tried, with nothing wrong
- About 46,000 power cuts during 2,900 random commands, some of them killed first. Each was rebuilt
  from the program's system calls, by dropping or tearing writes and dropping changes of name that
  hadn't been synced. The objects and the history always agreed, no confirmed change was lost, and
  the next change worked. No real disk lost power.
- About 4,400 runs of `move`, `undo`, `forget --through` and `list`, with SIGINT, SIGTERM, SIGHUP or
  one of six errors at each kind of system call, including the locks and the reading of input. Each
  happened entirely or not at all, and exit codes 0 and 3 always said which.
- 26 million objects, with a 3 GB page file, a 2.2 GB step, and a 4.5 GB journal left by a kill. The
  listing after each undo matched the input. No command took over 49 s or 7 GB.
- About 3,000 bulk changes, undos and redos against a model, on stores of up to 1.5 million objects
  that were emptied and refilled in several orders.
- About 20,000 views of points on and near their sides, against 70-digit arithmetic. These had lenses
  down to 5e-324, and cameras a millimetre off the vertical or 20,000 km out.
- Up to 32 movers in a loop, beside queries. Nobody was shut out: the longest command took 6 s, with
  eight movers of 100,000 objects each.
- Two million ids on one line, 100,000 on the command line, a 30 MB line, UTF-16, closed and
  non-blocking streams, and the output of `show`, `history`, `check` and `move` as a selection.
- Options before the folder's name, `.` and `..` as the store, a file in it whose name isn't UTF-8,
  README.md's way of freeing a full disk, and its limit of 90 bytes of history for each object.
