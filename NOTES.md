# Notes

## Open questions
None.

## Rules that must always hold
1. No point of the smaller figure strays past its own tolerance, to the nearest 0.001 mm, in any
   recorded pose.
2. A joint where a string attaches is never removed, and nor is a kept joint.
3. Each point's whole-number weights always add up to the same total, 10,000.
4. The joints form one tree, and parents always precede their children.
5. The joints that remain move just as they did, and no pose or point is lost.
6. The report says truly where the written figure differs most, and its table of parts gives that
   figure's true worst distances.
7. A run never saves over, or prints its report into, the original or the list that it names, and
   the output is never left half written.
8. No point of the written figure follows more joints than `--weights` allows. One that's trimmed
   keeps its heaviest joints, and never gains one.
9. Every list that's given is obeyed or refused.
10. One distance has one number, as far as the arithmetic allows. README.md says how far that is.

## Other rules
README.md gives the main rules, and explains the words that are used here.

**Removals**
- The root can be removed only if it has exactly one child, which becomes the root.
- Keeping a joint doesn't keep its children, or change any tolerance. It may inherit weights.
- A removal's cost and share cover every point with any weight on the joint, including weight that
  the joint has inherited.
- A point's share is its distance from the original divided by its tolerance. A distance of 0, or
  having no points, is a share of 0. Any other distance against a tolerance of 0 is above all
  numbers, and such shares tie.
- Of removals with the same share, the one with the smaller cost goes first, then one that gives its
  weights to a parent, and then the file's order decides.
- A removal is rejected if a folded shift would be outside the format's range. The report gives no
  reason, so it may be listed with a cost that's under the tolerance.

**Limits**
- `--joints` and `--weights` each take a whole number from 1 up.
- If `--joints` is missed, nothing is trimmed, with or without `--weights`. If strings and kept
  joints alone pass that limit, the message says so.
- A trimmed point's new weights are rounded down. The units left over go to the joints that lost
  most by that, or to the first in the file in a tie.

**The list of parts**
- It's UTF-8 text, with lines of `NAME: MM` or `NAME: keep`, in any order. A byte-order mark is
  fine. MM is written as for `--tolerance`.
- Only CR and LF end a line, so a name that has one of them in it can't be listed.
- A line splits at its last colon, and spaces and tabs around either half are ignored.
- A line is skipped if it has only spaces and tabs, or if its very first character is `#`. So a name
  that begins with `#` is written with a space before it.
- NAME matches exactly, and means every joint of the original with that name, even an empty one. One
  name may have a line of each kind.
- A list is refused before any simplifying if it's unreadable or isn't UTF-8, or if it has a
  malformed line, an unknown name, or a name's second line of the same kind. For the last three, the
  message gives the first bad line's text and number, counting every line from 1.

**The report**
- It gives joints by name and never by number, though names needn't be unique.
- With `--weights`, it counts the trimmed points even if there are none. The table of parts and the
  differences then describe the trimmed figure, and `removed` and `rejected` don't.
- The `rejected` table lists each joint once, with its best heir, in the order that removals are
  tried. It never lists a kept joint.
- With `--parts`, even an empty list, `removed` and `rejected` end with `used`: the share as a whole
  percentage, rounded up and without commas, or `over` for the share above all numbers.
- The table of parts then comes just before the differences, with its rows in the list's order.
- Differences of 0 are left out.

**The figure**
- A figure with no poses or no points is refused, since every removal would look harmless.
