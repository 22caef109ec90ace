# Digital Marionette Simplifier
A puppet theater has animated models of its marionettes, but the player in its touring exhibit
supports only a few joints. `marionette` is a command that removes joints from such a model until it
fits. It chooses the joints that the performance will miss least, writes the smaller model, and
reports where that differs most from the original.

## What a figure is
A model is called a **figure**, and FORMAT.md describes its file.

- A figure has a tree of **joints**, such as a shoulder with an elbow below it. Some joints have a
  **string**, where the puppeteer's string attaches. Those are never removed.
- Its **poses** are the recorded performance. Each says how every joint turns and shifts.
- Its **points** are its surface. A point follows one or more joints, and has a **weight** on each.
  Its weights are whole numbers that add up to 10,000.
- A point's **part** of the body is its heaviest joint in the original, which is the one with most
  of its weight, or the first of those in a tie.

When a joint is removed, its motion is folded into its children's, so they still move as they did.
Its weights go to one **heir**, which is its parent or one of its children. So only the points that
followed it move differently. A **tolerance** says how far they may stray.

## Simplifying a figure
Build the program in this folder.
```sh
stet build -o marionette
```
These commands write a sample figure with 24 joints, and then reduce it to 18.
```sh
./marionette sample --out kasparek.fig
./marionette simplify kasparek.fig --out touring.fig --tolerance 5 --joints 18
```
```text
Removed 6 of 24 joints, which leaves 18.

removed       weights to      mm
left fingers  left wrist   0.000
left toe      left ankle   0.000
right toe     right ankle  0.000
left elbow    left wrist   0.000
neck          chest        2.000
waist         chest        2.489

differs most at  point  pose        mm
waist               88  24 bow   2.489
neck               250  36 wave  2.000
hips                64  24 bow   1.644
head               266  36 wave  1.113
chest              136  24 bow   0.739
```

The first table lists each removed joint with its heir and its **cost**, which is how far the
joint's points end up from the original, at worst. The last table lists the parts that differ most.
To see the joints that remain, run `./marionette show touring.fig`.

- `--out` or `-o` names the file for the smaller figure.
- `--tolerance` or `-t` is how many millimeters any point may be from where the original has it, in
  any recorded pose. It covers all the changes together, and a point may reach it exactly.
- `--joints` or `-j` is the player's limit on joints, and removal stops there. Without it, removal
  goes on until the tolerance allows no more. If it ends for that reason, a `rejected` table says
  what each further removal would cost.
- `--parts` and `--weights` are optional too, and have their own sections below.

Each step takes the cheapest removal, and none is ever taken back. That's a greedy search, so a
smaller figure may exist. NOTES.md has the finer rules, such as how ties are settled.

The exit code says how a run ended.
- It's 0 if the command succeeded.
- It's 1 if `--joints` or `--weights` couldn't be met, so nothing was written. The report shows what
  stood in the way. The code is 1 even if that report is lost too.
- It's 2 if an option or an input is bad, or the run would have harmed a file. There's no report.
- It's 3 if the figure or the report couldn't be written. The figure is saved first.

An option that's given twice is a bad option, in either spelling and even with the same value. The
message gives its long name.

## Giving parts their own tolerances
To say what the audience watches, give `--parts` a list of joints. A line with a number sets the
tolerance for that joint and all that hangs below it in the original, in place of `--tolerance`. The
nearest line above a joint wins, whether it's tighter or looser. A line with `keep` makes the joint
a **kept** one, which is never removed.
```sh
cat > face.txt <<'END'
# The face must read from the stalls.
head: 3
jaw: keep
cap: 40
END
./marionette simplify kasparek.fig -o touring.fig -t 15 -j 12 --parts face.txt
```
```text
Removed 12 of 24 joints, which leaves 12.

removed        weights to       mm  used
left fingers   left wrist    0.000    0%
left toe       left ankle    0.000    0%
right toe      right ankle   0.000    0%
left elbow     left wrist    0.000    0%
waist          chest         2.489   17%
cap            head          3.163   18%
right fingers  right wrist   3.120   21%
left ankle     left knee     5.520   37%
right ankle    right knee    5.520   37%
neck           chest         2.000   38%
bell           head         15.799   40%
right elbow    right wrist  13.744   92%

part        allowed      mm
head          3.000   1.113
cap          40.000  15.799
(the rest)   15.000  13.744

differs most at  point  pose         mm
bell               508  4 walk   15.799
right elbow       1106  36 wave  13.744
right shoulder    1090  36 wave  10.579
left toe          1020  4 walk    5.520
right toe         1532  4 walk    5.520
```

`used` is a removal's **share**, which is the most that any of the joint's points uses of its own
tolerance. With a list, each step takes the smallest share, so loose parts are spent before tight
ones. The table of parts gives each tolerance, and the worst distance among the points that have it.
A point has the tolerance of its part, even after that joint is removed.

**A tolerance line covers only the points whose heaviest joint it covers.** If every point that
follows the jaw has more weight on the head, `jaw: 0` covers no point at all. The jaw may then be
removed and the lips may stray, while the table of parts still shows 0.000 for it. To be sure that a
joint stays, use `keep`.

## Limiting how many joints a point follows
Some players also limit how many joints one point follows. With `--weights N`, each point that still
follows more than N after the last removal is **trimmed**. It keeps its N heaviest joints, which
divide the rest of its weight in proportion.
```sh
./marionette simplify kasparek.fig -o rigid.fig -t 15 -j 18 --weights 1
```
```text
Removed 6 of 24 joints, which leaves 18.
Trimmed 408 of 1,536 points.

removed       weights to      mm
left fingers  left wrist   0.000
left toe      left ankle   0.000
right toe     right ankle  0.000
left elbow    left wrist   0.000
neck          chest        2.000
waist         chest        2.489

differs most at  point  pose         mm
hips                64  24 bow   14.542
chest             1026  32 wave  11.468
waist               72  24 bow   11.462
right shoulder    1034  32 wave   9.369
neck               256  24 bow    6.599
```

The tolerances cover trimming too. With `-t 5`, that run writes nothing and exits with 1, and its
report shows the 14.542 mm that trimming would cost. `--weights` has no say in which joints are
removed, so removals leave no room for trimming. A figure with more joints may fit where a smaller
one doesn't.

## What keeps your files safe
Two guards protect the original and the list. Each gives a message, no report and exit code 2.

**The figure isn't saved over them.** `--out` can't be either of them, by any name or link. Nor can
it be the file or pipe that the report goes to, though a terminal or `/dev/null` may take both.

An older output that nobody touched is replaced. But an ordinary file that has appeared at `--out`
since the run began, or been replaced or changed there, is left alone, even if it's another run's
output. That goes for `sample` too, and a run that misses a limit still exits with 1. Giving the
file new permissions, times or another name counts as changing it. Reading or removing it doesn't.

This guard has three limits.
- An original or a list that's piped in, as by `cat k.fig |`, is a file that the run knows nothing
  of. If it's also `--out`, it's replaced like any older output.
- The last look at `--out` comes just before the save. If an older output or a link is there, a file
  that takes its place during the save itself is lost. If the name was free, that file is spared
  too, except on the few disks that have neither links nor a rename that refuses to replace.
- A change is seen by the file's identity, size and times. So one that keeps the size can be missed
  if it comes within a tick of the disk's clock of the change before: a few milliseconds, or 2 s on
  FAT.

**The report isn't printed into them.** `simplify` and `show` refuse to start if standard output is
the figure or the list, by any name or link. A terminal or `/dev/null` is fine.

This guard has four limits.
- With `> k.fig`, the shell empties the file before the program starts. Only `>>` leaves it whole.
- Standard error isn't guarded. With `2>> k.fig` or `>> k.fig 2>&1`, any message goes into the
  file, even this guard's own. Nor is `--help`.
- A file behind a pipe isn't recognized, whether it's piped in or the report is passed on to it, as
  by `| tee -a k.fig`.
- The check is made once, before reading, and needs `/dev/stdout` to lead to standard output.

## Rounding
Distances are rounded to the nearest 0.001 mm before they're compared or printed, and a half rounds
up. So a point may pass its tolerance by less than 0.0005 mm, and a tolerance of 0 isn't strictly
lossless.

A distance is worked out in floating point, and in more than one way. So that a half always rounds
up, anything up to 0.00000001 mm short of a half counts as one. That's more than the arithmetic's
error, unless a figure reaches about 1 km from its origin, or less along a very long chain of
joints. Beyond that, a half may go either way.

A distance that's within that error of 0.00000001 mm short of a half can also still get two numbers,
0.001 apart, or be rejected at its own cost. That takes digits that round numbers don't have.

## Speed
Time grows with joints removed × poses × (points + joints), where a point counts once for each heir
of each joint that it follows. On four cores, taking 50 joints from a figure with 200 poses and
10,000 points takes 2 to 3 s, and taking 160 from one with 500 and 50,000 takes 95 s. Taking nearly
all of 8,000 joints takes 19 s, even with one pose and one point. Trimming a million points with 500
poses adds about 1 s.

A joint with many children, such as a head, counts far less. Its removals are first estimated from a
sample of its points, and only measured in full if they might come first or be reported. That
changes no result. A face with 200 joints, 500 poses and 30,000 points takes about a fifth longer
than it does with `head: keep`. The saving shrinks if the sample misses the few points that matter.

## What's proved
The compiler proves the rules in this section for every input. They take the program's geometry, its
costs and its reading of options and files as given, and "What's only tested" below covers those.
Nothing proves that a run finishes, or how soon.

**Every figure that's read or made**
- Each point's weights add up to 10,000, on joints that exist.
- The joints form one tree, and parents precede their children.

**The list of parts**
- A list that's accepted has no malformed line, and every `keep` and tolerance in it is used. No
  other tolerance is added, and no name has two.
- Its lines are those that it would have if each CR LF and each CR were an LF.
- A point's tolerance is that of the nearest line at or above its part in the original, or else
  `--tolerance`. Its part is the joint with most of its weight, and the first in a tie.

**Each removal**
- The joint has no string and isn't kept, and its heir is its parent or one of its children.
- The heir gains just the removed joint's weight. Every other weight, and each point's position at
  rest, is unchanged.
- In each pose, the removed joint's motion is folded into each of its children's. Every other
  motion is unchanged.
- Of all the allowed removals that aren't rejected, it has the smallest share. Its own is measured
  in full, and the others' may be estimates. Shares are compared exactly, and ties are settled as
  NOTES.md says.
- A removal is only rejected if its share is over 100%, if its motion can't be folded into a
  child's, or if some point is measured past its own tolerance.

**Trimming**
- A point that follows more than N joints keeps just the N with most weight, and the first in a tie.
  It gains none, and each new weight is less than 1 from its exact proportion of 10,000.
- Other points, all joints and poses, each point's position at rest, and the lists of removed and
  rejected joints are unchanged.

**The figure that `simplify` saves**
- It comes from the input by such removals alone, and then by trimming if there's a `--weights`.
  Removals stop only at `--joints`, or when every one that's left is rejected. They never go below
  `--joints`, and nothing is saved that's above it.
- None of its points follows more joints than `--weights` allows.
- It has every joint with a string, and every kept joint. Its joints keep their order, names,
  strings and pivots, and each hangs from its nearest remaining ancestor. That holds even if names
  are repeated.
- It has every pose and every point, in their order.
- It's either the original, or each of its points was measured against the same point of the
  original, in every pose, and is within its own tolerance, to the nearest 0.001 mm. This holds
  because each removal, and the trimming, is checked as the program runs.

**The report**
- When `simplify` succeeds, all that it has printed is the report on the figure that it saved, and
  that ends with the table of differences.
- Each row of differences gives a point, a pose, and the distance that's measured there. No point
  in any pose differs by more than the first row says, or at all if there are no rows.
- There are at most five rows, worst first, and each is for another part of the body and gives its
  worst point. A part that differs is only left out if five others are at least as bad.
- With `--parts`, it has the table of parts, with a row for each tolerance line and one for the
  rest. No point that takes its tolerance from a row differs by more than the row says, in any pose,
  and one of them differs by just that much, unless it says 0.

**Rounding**
- Up to 1 km, a length that's a half, or at most 0.000000004 mm short of one, is rounded up. One
  that's 0.00000002 mm short or more is rounded down.

**Files**
- A run changes at most one file, the one that `--out` names, by one all-or-nothing save. `show`
  changes none. A device, such as `/dev/stdout`, is written directly, so it may get only some bytes.
- Once it has simplified, `simplify` only saves after finding that `--out` isn't the file that the
  input's path or the list's path then leads to.
- It looks at `--out` before it reads anything, and again just before a save that could replace a
  file. It only goes on if the second look finds no ordinary file, or the same as the first.
- It also checks that `--out` isn't where the report is printed, unless that's a device such as a
  terminal.
- No figure or list is read without a check that it isn't where the report is printed, or is such a
  device.

**Exit codes**
- If `simplify` or `sample` is run and exits with 0, its save succeeded. Exit code 1 means that no
  save was tried.
- The code is 1 if more joints remain than `--joints` allows, or if trimming takes a point past its
  tolerance, even if the report can't be printed.

## What's checked on every run
- Every pose is replayed after each removal, and after the trimming, to check that every point is
  within its own tolerance.
- The bytes that are saved read back as the figure that was measured. It's proved that no save
  skips this check.

## What's only tested
**Geometry**
- Playing a pose and measuring a distance are tested against two independent players, one of them in
  Python.
- Tests check that folding leaves the other joints moving as they did, and is only refused if a
  shift would be out of range.
- They check that the arithmetic is exact enough for the rule on rounding, so that a distance has
  the same number in every table and against its tolerance, on figures of round numbers.
- Which of a trimmed point's weights are rounded up is tested against two independent models.

**Costs**

A slip here could choose a worse removal or stop too soon. It couldn't get a figure saved that's
measured past a tolerance.
- Tests check that each removal's cost and share are what it really does to the joint's points, at
  worst. That includes which points, poses and tolerances go into them.
- They check that an estimate is never too high, and that estimates change no removal, rejection or
  cost.
- They check that a joint with many children at most doubles a run's time, in five kinds of figure.

**Options and inputs**
- Tests check how options are read, that a good command or list is accepted, and that an option
  that's given twice isn't.
- They check how a single line of the list is read, such as whether it's a comment, and which line
  is reported as bad. They check that no joint is kept unless the list says so.
- They check how the figure's bytes are read, the file's layout and limits, and that damaged files
  are refused.

**What's printed**
- Tests check the report's `Removed` and `Trimmed` lines, its `removed` and `rejected` tables, its
  layout, and what `show` prints.
- They check what a missed limit is blamed on, and which failures exit with 2 and which with 3.

**Files**
- Tests check that a symbolic or hard link to the input or the list is recognized as that file.
- They check which changes a look at `--out` can see. A file that's moved, written or linked there
  during the run is left alone, and an older output that's only read is still replaced.
- They check that a kill, a power loss or a second run leaves the old output or the new one, and
  never half of one.

## Finding your way in the code
The commands are in src/main.stet, and each module's first comment says what it does. A run of
`simplify` reads its files in inputs.stet. Then simplifier.stet makes removals in the order that
ranking.stet gives, and fitting.stet judges the result against the limits. Last, report.stet writes
the text, and file_guards.stet saves the figure.

`stet prove` proves the claims. `stet test --scripts` runs the .tests files in src/, and the scripts
in test/, which try the built program.
