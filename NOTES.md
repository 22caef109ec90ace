# Notes

## Open questions
- **What does the tolerance measure?** I took it as the furthest that any one point may be from
  where the *original* figure has it, in any recorded pose. So it covers all removals together, and
  small errors can't pile up past it.
- **Which joints may inherit a removed joint's weights?** I give them all to its parent or to one of
  its children, whichever disturbs the poses least. A distant joint might fit the recorded poses
  better, but would tie a foot to a hand.
- **What if the player's joint limit can't be met within the tolerance?** The tolerance wins. Nothing
  is written, since the player couldn't use it, and the report says what stood in the way.
- **What about a figure with no poses or no points?** Every removal would look harmless, so such a
  file is refused.
- **Should it search harder before it says that the limit can't be met?** It never takes a removal
  back, so it can miss a figure that fits. Take a body with a string, a moving hand that no point
  follows, and two fingers that never bend. The hand goes first, at no cost, and then neither finger
  can go, so `-t 0 -j 2` fails. Giving both fingers to the hand would have lost nothing. Looking
  ahead, or letting a sibling inherit, would find more such figures, but take longer.
- **Is 0.001 mm fine enough?** Distances are rounded to that before they're compared, so a point may
  pass the tolerance by up to 0.0005 mm, and `-t 0` isn't strictly lossless. An exact comparison would
  reject harmless removals for a float's rounding.
- **Should the report say why a removal was rejected, and give joints' numbers?** It gives names and
  costs alone. So a removal whose folded shift would pass the format's 1,000 km is listed with a cost
  that may be under the tolerance, and joints that share a name can't be told apart. Either would
  add a column.

## Rules that must always hold
1. No point of the smaller figure strays past the tolerance, to the nearest 0.001 mm, in any
   recorded pose.
2. A joint where a string attaches is never removed.
3. Each point's whole-number weights always add up to the same total, 10,000.
4. The joints form one tree, and parents always precede their children.
5. The joints that remain move just as they did, and no pose or point is lost.
6. The report says truly where the written figure differs most.
7. The original is never overwritten, and the output is never left half written.

## Other rules
- The root can be removed only if it has exactly one child, which becomes the root.
- Of removals that cost the same, one that gives its weights to a parent goes first, and then the
  file's order decides. A removal that costs exactly the tolerance is allowed.
- A removal is also rejected if a folded shift would be outside the format's range.
- The `rejected` table lists each joint once, with its cheapest heir.
- The joints that remain keep their order, names and pivots, and are numbered afresh. Poses and
  points keep their numbers. Names are only labels, and needn't be unique.
- The report lists at most five differences, one for each part of the body. A point's part is the
  original joint that has most of its weight. Differences of 0 are left out.
- An existing output file is replaced, unless it's the input or a link to it. The figure is saved
  before the report is printed.
- `simplify` refuses an `--out` that's the file or pipe that its report goes to, as `/dev/stdout` is.
  A terminal or `/dev/null` may take both.
