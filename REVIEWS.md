# Reviews
Bugs 1 to 4 and gap 13 have since been fixed, and so has gap 3, except that `#1: keep` is still a
comment.

## 2027-01-09, at 013eb78
Two bugs were found. No wrong figure, wrong report or panic was.

**What was tried**
- 12,000 random figures of up to 9 joints, with lists, `--joints`, `--weights`, ties, and repeated
  or odd names, against a model in Python. Every report, exit code and saved figure matched.
- 5,000 cut or altered files, odd numbers and lists, links, pipes, closed outputs, signals in
  mid-run, 12 runs at once to one output, and the program's own output as its input.
- 65,535 joints in a chain and in a fan, coordinates of 1e9, and a million poses.

Both bugs use this figure of 6.7 MB, a head with 200 joints in its face. Run the script in test/.

    import player, random
    r = random.Random(2)
    v = lambda s: [r.uniform(-s, s) for _ in range(3)]
    turn = lambda a: [*(q := v(a)), (1 - sum(x * x for x in q)) ** .5, 0, 0, 0]
    joints = [("body", 65535, 1, v(0)), ("head", 0, 0, v(0))]
    joints += [(f"f{i}", 1, 0, v(50)) for i in range(200)]
    poses = [("", [turn(0), turn(.5)] + [turn(.01) for _ in range(200)]) for _ in range(500)]
    points = [(v(60), [(1, 6000), (2 + r.randrange(200), 4000)]) for _ in range(30000)]
    player.write("face.fig", joints, poses, points)

### Bug 1: the original or the list is overwritten, if it's changed and moved to `--out` in mid-run
    cp face.fig in.fig
    marionette simplify in.fig -o out.fig -t 5 -j 198 &    # takes about 10 s
    sleep 2; touch in.fig; mv in.fig out.fig; wait $!

- **Right:** exit code 2, with out.fig still the original, as happens without the `touch`. Rule 7 in
  NOTES.md says that neither the original nor the list is ever overwritten, and README.md says that
  the file is recognized if it's moved to `--out` during the run.
- **Seen:** exit code 0 and no warning. out.fig has 198 joints, and the original is gone.
- The list is lost in the same way. Add `--parts list.txt`, which has `head: 5`, and in mid-run do
  `echo "f1: keep" >> list.txt; mv list.txt out.fig`.

It takes an unlikely pair of steps, but the loss is for good.

### Bug 2: a joint with many children and no string makes a run take minutes
    marionette simplify face.fig -o small.fig -t 5 -j 20

- **Right:** seconds. A throwaway program in C, on one core, chose the same 182 removals with the
  same heirs and costs in 12 s, though it didn't replay the poses after each or save the figure.
- **Seen:** the right figure, after 4 min 37 s on four cores, with nothing printed meanwhile. With a
  list that has just `head: keep`, the program itself writes the same bytes in 30 s.

README.md's formula for the time allows this. But its example of 500 poses and 50,000 points takes
95 s, and a face, hair or a skirt that hangs from one joint is an ordinary figure.

### For the owner to decide
Each of these was seen. None is counted as a bug, since it's documented or could be wanted.

1. **The greedy search can miss a figure that loses nothing.** Take a body with a string, a hand
   that has no points and shifts by 100 mm, and five still fingers with a point each. `-t 99 -j 2`
   removes the hand first, and fails with 6 joints left. With `hand: keep`, `-t 0 -j 2` succeeds.
2. **The tolerance that a failed trim shows may not be enough for the next run.** On the sample,
   `-t 5 --weights 1` fails and shows 14.542 mm. `-t 14.542 --weights 1` removes more joints, fails
   too, and shows 20.279 mm. `-t 30` succeeds, but `-t 50` fails. This bears on the open question in
   NOTES.md.
3. **What a list asks for can be dropped with no warning, and exit code 0.** In each of these, the
   joint that was to be kept was removed:
   - `--parts a.txt --parts b.txt` reads only b.txt.
   - `#1: keep`, for a joint named `#1`, is a comment.
   - A list whose lines end in CR alone, and that begins with a comment, is all one comment.
4. **A mistyped folder in `--out` costs the whole run.** `-o nodir/a.fig` exits with 3 only after
   simplifying, and prints no report.
5. **An original that's piped in isn't protected.** `cat k.fig | marionette simplify /dev/stdin -o
   k.fig -t 50` replaces it. With `< k.fig` it's refused.
6. **Thousands of joints are slow even with one pose and one point.** Taking all but one from a
   chain of 16,000 took 39 s.
7. **A rejection gives no reason.** If a folded shift is out of range, a removal is listed as
   rejected at 0.000 mm, and no tolerance helps. It takes shifts of about 1,000 km.

## 2027-01-09, at 596f7e0
A second look at the same code. Two more bugs were found: a new way to lose the original, and a
slip of 0.001 mm. No saved figure was wrong, and nothing panicked.

**What was tried**
- 600 random figures of 10 to 60 joints and 15 to 50 poses, with lists and `--weights`. The 445 that
  were saved were replayed in Python, and kept their tolerances. Shuffling or doubling poses and
  points, negating turns, and moving the figure by up to 100 m changed no removal, cost or exit code.
- Round numbers that put a distance on half a thousandth, and the same run on 1, 2, 3 and 7 cores.
- A figure of 2.2 GB, 20 million points, 60 joints to a point, and a tolerance for every joint.
- Paths with `..`, dangling links, 255 bytes or no UTF-8, open descriptors, a limit on file size,
  and moves between disks. Names with accents, colons, spaces and control characters.

### Bug 3: the original or the list is overwritten, if it's moved to an `--out` on another disk
This uses face.fig from the review above. `$OTHER` is a folder on another file system, as a memory
stick for the tour would be. It was tried with one that's in memory.

    cp face.fig in.fig
    marionette simplify in.fig -o $OTHER/out.fig -t 5 -j 198 &
    sleep 2; mv in.fig $OTHER/out.fig; wait $!

- **Right:** exit code 2, with out.fig still the original, as happens on one disk. Rule 7 in NOTES.md
  forbids overwriting it, and README.md says that it's recognized if it's moved to `--out` during
  the run, unless it's also changed.
- **Seen:** exit code 0 and no warning. out.fig has 198 joints, and the original is gone.
- The list is lost in the same way, with `--parts list.txt` and `mv list.txt $OTHER/out.fig`.

It's akin to bug 1, but the move alone is enough. It's still unlikely, and the loss is for good.

### Bug 4: a distance that ends in half a thousandth is rounded two ways
Run the script in test/. A jaw drops by 5 mm, and the only point follows it in part.

    import player, math
    joints = [("head", 65535, 1, [0, 0, 0]), ("jaw", 0, 0, [0, 0, 0])]
    for name, nod, y, weight in [("a.fig", 0, 100, 3333), ("b.fig", 10, 500, 1275)]:
        half = math.radians(nod / 2)
        pose = [[math.sin(half), 0, 0, math.cos(half), 0, 0, 0], [0, 0, 0, 1, 0, -5, 0]]
        point = ([0, y, 0], [(0, 10000 - weight), (1, weight)])
        player.write(name, joints, [("open", pose)], [point])

- **Right:** one number for one distance, whichever way a half goes, and a removal that's allowed
  at that tolerance. NOTES.md says that exactly reaching a tolerance is allowed.
- **Seen:** `simplify a.fig -o x.fig -t 5 -j 1` says that the removal costs 1.667, and that the
  figure differs by 1.666 at most. `-t 1.666` then exits with 1.
- **Seen:** `simplify b.fig -o x.fig -t 0.637 -j 1` exits with 1, and lists the jaw as rejected at
  0.637. So the tolerance that the report asks for fails again, with no reason given.

The harm is slight, and it takes round numbers. Of 100 figures made like a.fig, 32 gave two numbers.
Of 225 like b.fig, 2 were rejected at their own cost.

### For the owner to decide
Each of these was seen, and none is counted as a bug. The numbers go on from the review above.

8. **A tolerance line can cover no point, and the report then looks as if it was met.** Take a jaw
   that drops by 10 mm, and a lip with 5,000 on it and 5,000 on the head. With `jaw: 0` and `-t 5`,
   the jaw is removed and the lip is 5 mm out, yet the table of parts says `jaw  0.000  0.000`. That
   follows NOTES.md, but a joint in a face may well have most of no point's weight.
9. **A limit that no tolerance can meet is blamed on rejections.** The sample needs 6 joints: five
   with strings, and the hips that join them. `-t 5 -j 5` says that "every further removal was
   rejected", as if a looser tolerance would do.
10. **With repeated or empty names, the report doesn't say which joints went.** If no joint has a
    name, each row of `removed` and `rejected` is just a distance.
11. **Some names can't be listed as they're shown.** `čelist: keep` is refused with "no joint has
    that name" if the figure stores the háček as a separate character. A name that ends in a space
    can't be listed at all.
12. **A figure that's sent to a descriptor isn't all or nothing, even if that's an ordinary file.**
    With `-o /dev/fd/3 3<>old.fig` and a write that fails, the exit code is 3 and old.fig is left cut
    short. A pipe, as in `-o >(gzip > a.gz)`, is refused with 3, but only after simplifying.
13. **The report can be sent into the original.** `simplify in.fig -o out.fig -t 5 >> in.fig` exits
    with 0, and in.fig is then refused as damaged until the report is cut off it.
14. **Points that follow many joints are slow, and those are what `--weights` is for.** Taking 50 of
    100 joints, with 200 poses and 10,000 points, took 7 s at 4 joints to a point and 77 s at 60.
    README.md's formula allows this.
