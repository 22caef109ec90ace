# Notes

## Open questions
None.

## Rules that must always hold
1. No point of the smaller figure strays past its own tolerance, to the nearest 0.001 mm, in any
   recorded pose.
2. A joint where a string attaches is never removed, and nor is a kept joint.
3. Each point's whole-number weights always add up to the same total, 10,000.
4. The joints form one tree, and parents always precede their children.
5. The joints that remain move just as they did, and no pose or point is lost.
6. The report says truly where the written figure differs most, and its table of parts gives that
   figure's true worst distances.
7. A run never saves over, or prints its report into, the original or the list that it names, and
   the output is never left half written.
8. No point of the written figure follows more joints than `--weights` allows.
9. A trimmed point keeps its heaviest joints, and never gains one.
10. Every list that's given is obeyed or refused.
11. One distance has one number, as far as the arithmetic allows. README.md says how far that is.

## Other rules
**Options**
- An option that's given twice, in either spelling and even with the same value, exits with 2, with
  no report. The message has its long name.

**Tolerances**
- A tolerance is the furthest that a point may be from where the *original* figure has it. So it
  covers all removals and trimming together, and small errors can't pile up past it. Exactly
  reaching it is allowed.
- Distances are rounded to 0.001 mm before they're compared or printed, and a half rounds up. So a
  point may pass its tolerance by less than 0.0005 mm, and a tolerance of 0 isn't strictly lossless.
- A tolerance line covers its joint and all that hangs below it in the original. The nearest one
  above wins, whether it's tighter or looser, and `--tolerance` covers the rest.
- A point has the tolerance of its part: the original joint with most of its weight, or the first of
  those in a tie. That stays so after the joint is removed.
- If `--joints` can't be met within the tolerances, the tolerances win. Nothing is written, and the
  report says what stood in the way. If strings and kept joints alone pass it, the message says so.

**Removals**
- All of a removed joint's weights go to its parent or to one of its children.
- The root can be removed only if it has exactly one child, which becomes the root.
- Keeping a joint doesn't keep its children, or change any tolerance. It may inherit weights, and
  gains no string.
- A joint's points are all those with any weight on it, including weight that it has inherited.
- A removal's share is the largest, over the removed joint's points, of the point's distance from
  the original divided by its tolerance. A distance of 0, or having no points, is a share of 0. Any
  other distance against a tolerance of 0 is above all numbers, and such shares tie.
- Each step takes the smallest share that isn't rejected, and shares are compared exactly. Ties go
  to the smaller cost in mm, then to a removal that gives its weights to a parent, and then by the
  file's order.
- The search is greedy. It never takes a removal back, so it can miss a figure that fits.
- A removal is also rejected if a folded shift would be outside the format's range.
- The joints that remain keep their order, names and pivots, and are numbered afresh. Poses and
  points keep their numbers. Names needn't be unique.

**Trimming**
- `--weights N` takes the same numbers as `--joints`. It has no say in which joints are removed.
- After the last removal, a point that follows more than N joints keeps the N on which it then has
  the most weight, and the first in the file in a tie. No joint is removed for being left unused.
- The 10,000 is shared among those N in proportion to their weights. Each share is rounded down, and
  the units left over go to those that lost most by that, or to the first in the file in a tie.
- If trimming takes any point past its own tolerance, nothing is written and the exit code is 1. The
  report is on the trimmed figure, so it shows what tolerance that would need.
- If `--joints` is missed, nothing is trimmed, and the run is as it would be without `--weights`.

**The list of parts**
- It's UTF-8 text, with lines of `NAME: MM` or `NAME: keep`, in any order. A byte-order mark is
  fine. MM is written as for `--tolerance`.
- A line ends with LF, CR or CR LF, in any mix, and with nothing else. So a name that has a CR or an
  LF in it can't be listed.
- A line splits at its last colon, and spaces and tabs around either half are ignored.
- A line is skipped if it has only spaces and tabs, or if its very first character is `#`. So a name
  that begins with `#` is written with a space before it.
- NAME matches exactly, and means every joint of the original with that name, even an empty one. One
  name may have a line of each kind.
- A list that's unreadable or isn't UTF-8, a malformed line, an unknown name, or a name's second
  line of the same kind exits with 2 before any simplifying, with no report. For the last three, the
  message gives the first bad line's text and number, counting every line from 1.

**The report**
- It gives neither joints' numbers nor the reason for a rejection. So a removal whose folded shift
  is out of range may be listed as rejected with a cost that's under the tolerance.
- With `--weights`, its second line says how many points were trimmed, even if none were. The table
  of parts and the differences then describe the trimmed figure, and `removed` and `rejected` don't.
- The `rejected` table lists each joint once, with its best heir, in the order that removals are
  tried. It never lists a kept joint.
- With `--parts`, even an empty list, `removed` and `rejected` end with `used`: the share as a whole
  percentage, rounded up and without commas, or `over` for the share above all numbers.
- The table of parts then comes just before the differences. It has a row for each tolerance line,
  in the list's order, and then `(the rest)`. Each gives the tolerance, and the worst distance among
  the points that take their tolerance from it, or 0.000 if there are none.
- It lists at most five differences, one for each part of the body. Differences of 0 are left out.

**Files**
- A figure with no poses or no points is refused, since every removal would look harmless.
- An existing output file is replaced, unless it's the input, the list of parts or a link to
  either, which exits with 2. The figure is saved before the report is printed.
- If `--out` leads to an ordinary file that has appeared, been replaced or changed since the run
  began, it's left alone, whoever's it is. There's a message, no report, and the exit code is 2, or
  as usual 1 if a limit was missed. That goes for `sample` too.
- Giving that file new permissions, times or another name counts as changing it. Reading it doesn't,
  and if it's removed, the figure is saved.
- `simplify` refuses an `--out` that's the file or pipe that its report goes to, as `/dev/stdout`
  is. A terminal or `/dev/null` may take both.
- If standard output is the figure or the list that's to be read, by any name or link, `simplify`
  and `show` say so and exit with 2 before reading either. A terminal or `/dev/null` may be both.
