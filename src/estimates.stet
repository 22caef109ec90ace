// Saves time on a joint with many points and many heirs, such as a head. Its removals are first
// tried on a sample of its points. That can only understate a cost, so just the estimates that rank
// well have to be settled, by measuring them in full.
import ./costs { Candidate, CostTable, Heirs, followers, measure }
import ./figure { Figure, Point }
import ./parts { Tolerance }

// A trial is one point tried on one heir. Placing a joint in a pose is about as much work as 8.
const trials_per_joint = 8

// Estimates take extra passes over the poses, so a joint only gets them if its trials are this many
// times the rest of the work of a pass.
const min_payoff = 4

// A point takes one trial for each heir, and at least one more to locate it. So a joint with fewer
// heirs than this can't reach that payoff, and its points needn't be gathered.
const min_heirs = min_payoff + 1

// The joints whose removals are estimated, and the points that those are tried on.
pub data Sample { joints: Set<Size> = Set(), points: Set<Size> = Set() }

// Takes some of the points of each joint whose removals are worth estimating. Trying them on all
// its heirs is about as much work as trying all its points on one, or as placing the joints, if
// that's more.
pub fn choose_sample(current: Figure, heirs: Heirs) -> Sample {
  var crowds = Map<Size, List<Size>>()  // the points of each joint that has enough heirs
  for index, point in current.points {
    for influence in point.influences {
      if heirs[influence.joint].size >= min_heirs {
        crowds.get_or_insert(influence.joint, []).push(index)
      }
    }
  }

  var sample = Sample {}
  for joint, points in crowds {
    trials = points.size * heirs[joint].size
    placing = trials_per_joint * current.joints.size
    locating = points.sum(index => current.points[index].influences.size)
    if trials < min_payoff * (placing + locating) { continue }

    _ = sample.joints.add(joint)
    for run in points.chunks(trials / max(points.size, placing)) {
      telling = run.max_by(index => leverage(current.points[index], joint, current))
        else panic("a chunk isn't empty")
      _ = sample.points.add(telling)
    }
  }

  sample
}

// A point with much weight on a joint, and far from its pivot, is likely to miss that joint most.
fn leverage(point: Point, joint: Size, current: Figure) -> F64 {
  F64(point.weight_on(joint)) * (point.position - current.joints[joint].pivot).length()
}

// Measures every removal, but for those of the sample's joints, which it estimates.
pub fn survey(
  original: Figure,
  current: Figure,
  tolerances: [Tolerance],
  heirs: Heirs,
  sample: Sample,
) -> CostTable {
  if sample.joints.is_empty() {
    return measure(original, current, tolerances, heirs, followers(current, heirs))
  }

  var plain = copy heirs, crowded = List.filled(heirs.size, List<Size>())
  for joint in sample.joints { swap(edit plain[joint], edit crowded[joint]) }

  var worst = measure(original, current, tolerances, plain, followers(current, plain))
  var estimated = measure(original, current, tolerances, crowded, sample.points.keys())
  for joint in sample.joints {
    swap(edit worst[joint], edit estimated[joint])
    for edit cost in worst[joint] { cost.is_estimate = true }
  }

  worst
}

// Returns the estimates that could be the next removal, or if there's none within its tolerances,
// their joint's best. It takes at most `per_joint` from each joint.
pub fn doubtful(ranked: [Candidate], per_joint: Int) -> List<Candidate> {
  var doubts = List<Candidate>(), counts = Map<Size, Int>(), settled = Set<Size>()
  for candidate in ranked {
    if not candidate.is_estimate {
      if not candidate.share.is_too_much() { break }
      _ = settled.add(candidate.joint)
    } else if not settled.has(candidate.joint) {
      edit count = counts.get_or_insert(candidate.joint, 0)
      count += 1
      if count <= per_joint { doubts.push(candidate) }
    }
  }

  doubts
}

// Replaces these estimates with their true costs.
pub fn settle(
  original: Figure,
  current: Figure,
  tolerances: [Tolerance],
  doubts: [Candidate],
  edit worst: CostTable,
) {
  var heirs = List.filled(current.joints.size, List<Size>())
  for doubt in doubts { heirs[doubt.joint].push(doubt.heir) }

  // Each joint's row comes back in the order of its doubts, so they're popped from last to first.
  var exact = measure(original, current, tolerances, heirs, followers(current, heirs))
  for doubt in reverse doubts {
    worst[doubt.joint][doubt.column] = exact[doubt.joint].pop() else panic("each was measured")
  }
}
