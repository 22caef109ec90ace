// Works out what each possible removal would cost, without making any of them.
import parallel
import ./compare { Distance }
import ./figure { Figure }
import ./parts { Tolerance }
import ./playback
import ./shares { Share }

// `distance` is how far from the original the removed joint's points would then get, at worst, and
// `share` is the most that any of them would use of its own tolerance.
pub data Candidate { joint: Size, heir: Size, distance: Distance, share: Share }

// A point's squared distance from the original in one pose, and its tolerance.
data Stray { square: F64 = 0.0, tolerance: Tolerance = 0 }

fn Stray.share(self) -> Share {
  Share { distance: compare.to_distance(@square.sqrt()), tolerance: @tolerance }
}

// The worst that one removal has done so far: its largest squared distance, and the stray with the
// largest share. Those may be from different points.
data Worst { square: F64 = 0.0, strained: Stray = Stray {} }

// A stray that's no further and no tighter can't be worse, which saves working out its share.
fn Worst.covers(self, stray: Stray) -> Bool {
  stray.square <= @strained.square and stray.tolerance >= @strained.tolerance
}

fn Worst.include(edit self, stray: Stray) {
  if stray.square > @square { @square = stray.square }
  if not stray.share().is_below(@strained.share()) { @strained = stray }
}

fn Worst.merge(edit self, other: Worst) {
  if not @covers(other.strained) { @include(other.strained) }
  @square = max(@square, other.square)
}

// How many parts the poses are split into, for the cores to share.
const part_count = 16

// The smaller share goes first, and then the smaller distance. In a tie, weights go to a parent
// before a child, which keeps the joint that really bends. Then the file's order decides.
pub spec fn goes_before(a: Candidate, b: Candidate) -> Bool {
  if a.share.is_below(b.share) { return true }
  if b.share.is_below(a.share) { return false }
  if a.distance != b.distance { return a.distance < b.distance }
  if (a.heir < a.joint) != (b.heir < b.joint) { return a.heir < a.joint }
  a.joint < b.joint or (a.joint == b.joint and a.heir < b.heir)
}

pub spec fn is_ranked(candidates: [Candidate]) -> Bool {
  every later in 0..candidates.size {
    every earlier in 0..later { goes_before(candidates[earlier], candidates[later]) }
  }
}

pub spec fn lists(candidates: [Candidate], joint: Int, heir: Int) -> Bool {
  any candidate in candidates { candidate.joint == joint and candidate.heir == heir }
}

// Returns every removal that `current` allows, but for those of kept joints, with the best first.
pub fn rank(
  original: Figure,
  current: Figure,
  tolerances: [Tolerance],
  kept: Set<Text>,
) -> List<Candidate> {
  require compare.is_comparable(original, current), tolerances.size == original.points.size

  claim every candidate in result {
    current.allows(candidate.joint, candidate.heir)
      and not kept.has(current.joints[candidate.joint].name)
  }

  claim every joint in 0..current.joints.size {
    every heir in 0..current.joints.size {
      if current.allows(joint, heir) and not kept.has(current.joints[joint].name) {
        lists(result, joint, heir)
      }
    }
  }

  claim is_ranked(result)

  var heirs = current.all_heirs()
  for at, joint in current.joints {
    if kept.has(joint.name) { heirs[at].clear() }
  }

  worst = parallel.fold(
    current.poses.size,
    part_count,
    heirs.map(choices => List.filled(choices.size, Worst {})),
    (edit so_far, pose) => try_pose(original, current, tolerances, pose, heirs, edit so_far),
    (edit so_far, take later) => {
      for joint, row in later {
        for at, other in row { so_far[joint][at].merge(other) }
      }
    },
  )

  var candidates = in_file_order(heirs, worst)
  candidates.sort_with((a, b) => is_better(a, b))
  candidates
}

fn is_better(a: Candidate, b: Candidate) -> Bool {
  a.share.is_below(b.share)
    or (not b.share.is_below(a.share)
      and (a.distance, a.heir > a.joint) < (b.distance, b.heir > b.joint))
}

fn in_file_order(heirs: [List<Size>], worst: [List<Worst>]) -> List<Candidate> {
  proved require every choices in heirs { figure.is_rising(choices) }

  claim every candidate in result {
    candidate.joint < heirs.size and heirs[candidate.joint].has(candidate.heir)
  }

  claim every joint, choices in heirs {
    every heir in choices { lists(result, joint, heir) }
  }

  claim is_in_file_order(result)

  var candidates = List<Candidate>()
  for joint, choices in heirs {
    for at, heir in choices {
      // The list holds just the pairs that come before this one, in order.
      invariant every candidate in candidates {
        candidate.joint <= joint and heirs[candidate.joint].has(candidate.heir)
      }

      invariant every candidate in candidates {
        candidate.joint < joint or (at > 0 and candidate.heir <= choices[at - 1])
      }

      // No pair of an earlier joint is missing.
      invariant every done in 0..joint {
        every other in heirs[done] { lists(candidates, done, other) }
      }

      // Nor is an earlier pair of this one.
      invariant every done in 0..at { lists(candidates, joint, choices[done]) }

      candidates.push(Candidate {
        joint,
        heir,
        distance: compare.to_distance(worst[joint][at].square.sqrt()),
        share: worst[joint][at].strained.share(),
      })
    }
  }

  candidates
}

spec fn is_in_file_order(candidates: [Candidate]) -> Bool {
  every later in 0..candidates.size {
    every earlier in 0..later {
      (a, b) = (candidates[earlier], candidates[later])
      a.joint < b.joint or (a.joint == b.joint and a.heir < b.heir)
    }
  }
}

// Raises each candidate's worst to what it would be in this pose. Folding leaves the other joints
// where they were, so a removal only moves a point by the weight that changes hands.
fn try_pose(
  original: Figure,
  current: Figure,
  tolerances: [Tolerance],
  pose: Int,
  heirs: [List<Size>],
  edit worst: [List<Worst>],
) {
  wanted = playback.placements(original, pose)
  placed = playback.placements(current, pose)
  var uncovered = List<(Size, Size, Stray)>()
  for index, point in current.points {
    gap = playback.locate(point, placed) - playback.locate(original.points[index], wanted)
    tolerance = tolerances[index]
    for influence in point.influences {
      share = playback.share(influence.weight)
      before = placed[influence.joint].transform_point(point.position)
      row = worst[influence.joint]
      for at, heir in heirs[influence.joint] {
        after = placed[heir].transform_point(point.position)
        square = (gap + (after - before) * share).length_squared()
        stray = Stray { square, tolerance }
        if not row[at].covers(stray) { uncovered.push((influence.joint, at, stray)) }
      }
    }

    // These are few, but including them in the loop above makes a whole run 7% slower.
    if not uncovered.is_empty() {
      for (joint, at, stray) in uncovered { worst[joint][at].include(stray) }
      uncovered.clear()
    }
  }
}
