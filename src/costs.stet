// Measures what removals would do to a figure's points, without making any of them.
import parallel
import ./compare { Distance }
import ./figure { Figure }
import ./parts { Tolerance }
import ./playback
import ./shares { Share }

// `distance` is how far from the original the removed joint's points would then get, at worst, and
// `share` is the most that any of them would use of its own tolerance. An estimate was tried on
// only some of those points, so it may be too low, but never too high.
pub data Candidate {
  joint: Size,
  heir: Size,
  column: Size,  // where it is in its joint's row of the CostTable
  distance: Distance,
  share: Share,
  is_estimate: Bool = false,
}

// A choice of removals. For each of a figure's joints, it lists those to try giving its weights to.
pub type Heirs = List<List<Size>>

// The costs of those removals, with a row for each joint and a column for each of its heirs.
pub type CostTable = List<List<Worst>>

// A point's squared distance from the original in one pose, and its tolerance.
data Stray { square: F64 = 0.0, tolerance: Tolerance = 0 }

fn Stray.share(self) -> Share {
  Share { distance: compare.to_distance(@square.sqrt()), tolerance: @tolerance }
}

// The worst that one removal has done so far: its largest squared distance, and the stray with the
// largest share. Those may be from different points.
pub type Worst { square: F64 = 0.0, strained: Stray = Stray {}, pub is_estimate: Bool = false }

pub fn Worst.distance(self) -> Distance { compare.to_distance(@square.sqrt()) }

pub fn Worst.share(self) -> Share { @strained.share() }

// A stray that's no further and no tighter can't be worse, which saves working out its share.
fn Worst.covers(self, stray: Stray) -> Bool {
  stray.square <= @strained.square and stray.tolerance >= @strained.tolerance
}

fn Worst.include(edit self, stray: Stray) {
  if stray.square > @square { @square = stray.square }
  if not stray.share().is_below(@strained.share()) { @strained = stray }
}

fn Worst.merge(edit self, other: Worst) {
  if not @covers(other.strained) { @include(other.strained) }
  @square = max(@square, other.square)
}

// The poses are split into this many batches, which the cores work on side by side.
pub const pose_batch_count = 16

// Returns the points that follow a joint that has heirs.
pub fn followers(current: Figure, heirs: Heirs) -> List<Size> {
  var points = List<Size>()
  for index, point in current.points {
    if point.influences.any(influence => not heirs[influence.joint].is_empty()) {
      points.push(index)
    }
  }

  points
}

// Returns the worst that giving each joint's weights to each of its `heirs` does to these points.
pub fn measure(
  original: Figure,
  current: Figure,
  tolerances: [Tolerance],
  heirs: Heirs,
  points: [Size],
) -> CostTable {
  parallel.fold(
    current.poses.size,
    pose_batch_count,
    heirs.map(choices => List.filled(choices.size, Worst {})),
    (edit so_far, pose) => try_pose(
      original,
      current,
      tolerances,
      pose,
      heirs,
      points,
      edit so_far,
    ),
    (edit so_far, take later) => {
      for joint, row in later {
        for at, other in row { so_far[joint][at].merge(other) }
      }
    },
  )
}

// Raises each removal's worst to what it would be in this pose. Folding leaves the other joints
// where they were, so a removal only moves a point by the weight that changes hands.
fn try_pose(
  original: Figure,
  current: Figure,
  tolerances: [Tolerance],
  pose: Int,
  heirs: Heirs,
  points: [Size],
  edit worst: CostTable,
) {
  wanted = playback.placements(original, pose)
  placed = playback.placements(current, pose)
  var uncovered = List<(Size, Size, Stray)>()
  for index in points {
    point = current.points[index]
    gap = playback.locate(point, placed) - playback.locate(original.points[index], wanted)
    tolerance = tolerances[index]
    for influence in point.influences {
      fraction = playback.weight_fraction(influence.weight)
      before = placed[influence.joint].transform_point(point.position)
      row = worst[influence.joint]
      for at, heir in heirs[influence.joint] {
        after = placed[heir].transform_point(point.position)
        square = (gap + (after - before) * fraction).length_squared()
        stray = Stray { square, tolerance }
        if not row[at].covers(stray) { uncovered.push((influence.joint, at, stray)) }
      }
    }

    // These are few, but including them in the loop above makes a whole run 7% slower.
    if not uncovered.is_empty() {
      for (joint, at, stray) in uncovered { worst[joint][at].include(stray) }
      uncovered.clear()
    }
  }
}
