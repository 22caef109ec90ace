# Reviews

## 2027-01-09, at 013eb78
Two bugs were found. No wrong figure, wrong report or panic was.

**What was tried**
- 12,000 random figures of up to 9 joints, with lists, `--joints`, `--weights`, ties, and repeated
  or odd names, against a model in Python. Every report, exit code and saved figure matched.
- 5,000 cut or altered files, odd numbers and lists, links, pipes, closed outputs, signals in
  mid-run, 12 runs at once to one output, and the program's own output as its input.
- 65,535 joints in a chain and in a fan, coordinates of 1e9, and a million poses.

Both bugs use this figure of 6.7 MB, a head with 200 joints in its face. Run the script in test/.

    import player, random
    r = random.Random(2)
    v = lambda s: [r.uniform(-s, s) for _ in range(3)]
    turn = lambda a: [*(q := v(a)), (1 - sum(x * x for x in q)) ** .5, 0, 0, 0]
    joints = [("body", 65535, 1, v(0)), ("head", 0, 0, v(0))]
    joints += [(f"f{i}", 1, 0, v(50)) for i in range(200)]
    poses = [("", [turn(0), turn(.5)] + [turn(.01) for _ in range(200)]) for _ in range(500)]
    points = [(v(60), [(1, 6000), (2 + r.randrange(200), 4000)]) for _ in range(30000)]
    player.write("face.fig", joints, poses, points)

### Bug 1: the original or the list is overwritten, if it's changed and moved to `--out` in mid-run
    cp face.fig in.fig
    marionette simplify in.fig -o out.fig -t 5 -j 198 &    # takes about 10 s
    sleep 2; touch in.fig; mv in.fig out.fig; wait $!

- **Right:** exit code 2, with out.fig still the original, as happens without the `touch`. Rule 7 in
  NOTES.md says that neither the original nor the list is ever overwritten, and README.md says that
  the file is recognized if it's moved to `--out` during the run.
- **Seen:** exit code 0 and no warning. out.fig has 198 joints, and the original is gone.
- The list is lost in the same way. Add `--parts list.txt`, which has `head: 5`, and in mid-run do
  `echo "f1: keep" >> list.txt; mv list.txt out.fig`.

It takes an unlikely pair of steps, but the loss is for good.

### Bug 2: a joint with many children and no string makes a run take minutes
    marionette simplify face.fig -o small.fig -t 5 -j 20

- **Right:** seconds. A throwaway program in C, on one core, chose the same 182 removals with the
  same heirs and costs in 12 s, though it didn't replay the poses after each or save the figure.
- **Seen:** the right figure, after 4 min 37 s on four cores, with nothing printed meanwhile. With a
  list that has just `head: keep`, the program itself writes the same bytes in 30 s.

README.md's formula for the time allows this. But its example of 500 poses and 50,000 points takes
95 s, and a face, hair or a skirt that hangs from one joint is an ordinary figure.

### For the owner to decide
Each of these was seen. None is counted as a bug, since it's documented or could be wanted.

1. **The greedy search can miss a figure that loses nothing.** Take a body with a string, a hand
   that has no points and shifts by 100 mm, and five still fingers with a point each. `-t 99 -j 2`
   removes the hand first, and fails with 6 joints left. With `hand: keep`, `-t 0 -j 2` succeeds.
2. **The tolerance that a failed trim shows may not be enough for the next run.** On the sample,
   `-t 5 --weights 1` fails and shows 14.542 mm. `-t 14.542 --weights 1` removes more joints, fails
   too, and shows 20.279 mm. `-t 30` succeeds, but `-t 50` fails. This bears on the open question in
   NOTES.md.
3. **What a list asks for can be dropped with no warning, and exit code 0.** In each of these, the
   joint that was to be kept was removed:
   - `--parts a.txt --parts b.txt` reads only b.txt.
   - `#1: keep`, for a joint named `#1`, is a comment.
   - A list whose lines end in CR alone, and that begins with a comment, is all one comment.
4. **A mistyped folder in `--out` costs the whole run.** `-o nodir/a.fig` exits with 3 only after
   simplifying, and prints no report.
5. **An original that's piped in isn't protected.** `cat k.fig | marionette simplify /dev/stdin -o
   k.fig -t 50` replaces it. With `< k.fig` it's refused.
6. **Thousands of joints are slow even with one pose and one point.** Taking all but one from a
   chain of 16,000 took 39 s.
7. **A rejection gives no reason.** If a folded shift is out of range, a removal is listed as
   rejected at 0.000 mm, and no tolerance helps. It takes shifts of about 1,000 km.
