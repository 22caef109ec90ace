# Digital Marionette Simplifier
`marionette` removes joints from an animated figure, so that it fits a player that supports only a
few. It folds a removed joint's motion into its children, gives its weights to its parent or to a
child, and reports where the performance changes most. FORMAT.md describes the figure's file.

Build it with `stet build -o marionette`, and try it on the sample:

    $ ./marionette sample --out kasparek.fig
    $ ./marionette simplify kasparek.fig --out touring.fig --tolerance 5 --joints 18
    Removed 6 of 24 joints, which leaves 18.

    removed       weights to      mm
    left fingers  left wrist   0.000
    left toe      left ankle   0.000
    right toe     right ankle  0.000
    left elbow    left wrist   0.000
    neck          chest        2.000
    waist         chest        2.489

    differs most at  point  pose        mm
    waist               88  24 bow   2.489
    neck               250  36 wave  2.000
    hips                64  24 bow   1.644
    head               266  36 wave  1.113
    chest              136  24 bow   0.739

`./marionette show touring.fig` then lists the joints that remain.

- `--tolerance` is how many millimeters any point may stray from the original in any recorded pose.
  Distances are measured to the nearest 0.001 mm.
- `--joints` is the player's limit, and removal stops there. Without it, removal goes on until the
  tolerance allows no more. A `rejected` table then says what each further removal would cost.
- The cost of a removal is how far the removed joint's points end up from the original, at worst.
  Each step takes the cheapest. That's a greedy search, so a smaller figure may exist.
- The exit code is 1 if the limit wasn't met and so nothing was written, 2 for a bad option or
  input, and 3 if the figure or the report couldn't be written.

Time grows with joints removed × poses × points. On four cores, taking 50 joints from a figure with
200 poses and 10,000 points takes 2 s, and taking 160 from one with 500 and 50,000 takes 95 s.

## What's proved
- In every figure that's read or made, each point's weights add up to 10,000, on joints that exist.
- In every such figure, the joints form one tree, and parents precede their children.
- The figure that `simplify` saves has all the original's joints with strings, and no more joints
  than `--joints`. Simplifying keeps the number of poses and of points.
- That figure is either the original, or was measured against the original at every point in every
  pose, and is within the tolerance. This holds because each removal is checked as the program runs.
  The geometry that does the measuring is only tested.
- Each point's largest measured difference is found, with a pose that has it. Choosing and printing
  the report's rows is only tested.
- `simplify` only saves after finding that the output isn't the input's file.

## What's checked on every run
- The bytes that are saved read back as the figure that was measured.

## What's only tested
- Playing poses and measuring distances, against two independent players, one of them in Python.
- That folding leaves the other joints moving as they did, and that the weights go to the heir.
- That the cheapest removal is chosen, and that it doesn't stop while the tolerance allows another.
- The file's layout, and refusing damaged files.
- That a kill, a power loss or a second run leaves the old output or the new one, and never a part.
