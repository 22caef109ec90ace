// Works out what each possible removal would cost, without making any of them.
import ./compare { Distance }
import ./costs { Heirs, Worst, followers, measure }
import ./figure { Figure, Point }
import ./parts { Tolerance }
import ./shares { Share }

// `distance` is how far from the original the removed joint's points would then get, at worst, and
// `share` is the most that any of them would use of its own tolerance. An estimate was tried on
// only some of those points, so it may be too low, but never too high.
pub data Candidate {
  joint: Size,
  heir: Size,
  distance: Distance,
  share: Share,
  is_estimate: Bool = false,
}

// Trying every point on every heir is slow for a joint with many of both, such as a head. A quick
// ranking settles for estimates of such a joint's removals, unless they come first.
pub type Effort = quick | full

// A trial is one point tried on one heir. Placing a joint in a pose is about as much work as 8.
const trials_per_joint = 8

// Estimates take extra passes over the poses, so a joint only gets them if its trials are this many
// times the rest of the work of a pass.
const min_payoff = 4

// The smaller share goes first, and then the smaller distance. In a tie, weights go to a parent
// before a child, which keeps the joint that really bends. Then the file's order decides.
pub spec fn goes_before(a: Candidate, b: Candidate) -> Bool {
  if a.share.is_below(b.share) { return true }
  if b.share.is_below(a.share) { return false }
  if a.distance != b.distance { return a.distance < b.distance }
  if (a.heir < a.joint) != (b.heir < b.joint) { return a.heir < a.joint }
  a.joint < b.joint or (a.joint == b.joint and a.heir < b.heir)
}

pub spec fn is_ranked(candidates: [Candidate]) -> Bool {
  every later in 0..candidates.size {
    every earlier in 0..later { goes_before(candidates[earlier], candidates[later]) }
  }
}

pub spec fn lists(candidates: [Candidate], joint: Int, heir: Int) -> Bool {
  any candidate in candidates { candidate.joint == joint and candidate.heir == heir }
}

// Returns every removal that `current` allows, but for those of kept joints, with the best first.
pub fn rank(
  original: Figure,
  current: Figure,
  tolerances: [Tolerance],
  kept: Set<Text>,
  effort: Effort = :full,
) -> List<Candidate> {
  require compare.is_comparable(original, current), tolerances.size == original.points.size

  claim every candidate in result {
    current.allows(candidate.joint, candidate.heir)
      and not kept.has(current.joints[candidate.joint].name)
  }

  claim every joint in 0..current.joints.size {
    every heir in 0..current.joints.size {
      if current.allows(joint, heir) and not kept.has(current.joints[joint].name) {
        lists(result, joint, heir)
      }
    }
  }

  claim is_ranked(result)

  var heirs = current.all_heirs()
  for at, joint in current.joints {
    if kept.has(joint.name) { heirs[at].clear() }
  }

  samples = if effort == :quick { choose_samples(current, heirs) } else { Map<Size, List<Size>>() }
  var worst = survey(original, current, tolerances, heirs, samples)
  var batch = 4
  loop {
    var candidates = in_file_order(heirs, worst)
    candidates.sort_with((a, b) => is_better(a, b))
    doubts = doubtful(candidates, batch)
    if doubts.is_empty() { return candidates }

    // Measuring the best few often shows that the rest don't matter.
    settle(original, current, tolerances, doubts, heirs, edit worst)
    batch *= 4
  }
}

// Returns the estimates that could be the next removal, or if there's none within its tolerances,
// their joint's best. They're grouped by joint, and there are at most `batch` for each.
fn doubtful(ranked: [Candidate], batch: Int) -> Map<Size, List<Size>> {
  var doubts = Map<Size, List<Size>>(), settled = Set<Size>()
  for candidate in ranked {
    if not candidate.is_estimate {
      if not candidate.share.is_too_much() { break }
      _ = settled.add(candidate.joint)
    } else if not settled.has(candidate.joint) {
      edit choices = doubts.get_or_insert(candidate.joint, [])
      if choices.size < batch { choices.push(candidate.heir) }
    }
  }

  doubts
}

// Replaces the estimates for these joints and heirs with their true costs.
fn settle(
  original: Figure,
  current: Figure,
  tolerances: [Tolerance],
  doubts: Map<Size, List<Size>>,
  heirs: Heirs,
  edit worst: [List<Worst>],
) {
  var chosen = List.filled(heirs.size, List<Size>())
  for joint, choices in doubts { chosen[joint] = choices }

  for joint, row in measure(original, current, tolerances, chosen, followers(current, chosen)) {
    for at, exact in row {
      worst[joint][heirs[joint].partition_point(heir => heir < chosen[joint][at])] = exact
    }
  }
}

// Measures every removal, but tries a joint that has a sample on just those points.
fn survey(
  original: Figure,
  current: Figure,
  tolerances: [Tolerance],
  heirs: Heirs,
  samples: Map<Size, List<Size>>,
) -> List<List<Worst>> {
  if samples.is_empty() {
    return measure(original, current, tolerances, heirs, followers(current, heirs))
  }

  var plain: List<List<Size>> = copy heirs
  var crowded = List.filled(heirs.size, List<Size>())
  for joint, _ in samples { swap(edit plain[joint], edit crowded[joint]) }

  var worst = measure(original, current, tolerances, plain, followers(current, plain))
  sampled = Set.of(samples.values().join([])).keys()
  estimates = measure(original, current, tolerances, crowded, sampled)
  for joint, _ in samples {
    worst[joint] = estimates[joint].map(found => Worst { ..found, is_estimate: true })
  }

  worst
}

// Returns some of the points of each joint whose removals are worth estimating. Trying them on all
// its heirs is about as much work as trying all its points on one, or as placing the joints, if
// that's more.
fn choose_samples(current: Figure, heirs: Heirs) -> Map<Size, List<Size>> {
  var crowds = Map<Size, List<Size>>()
  for index, point in current.points {
    for influence in point.influences {
      if heirs[influence.joint].size > min_payoff {
        crowds.get_or_insert(influence.joint, []).push(index)
      }
    }
  }

  var samples = Map<Size, List<Size>>()
  for joint, points in crowds {
    trials = points.size * heirs[joint].size
    placing = trials_per_joint * current.joints.size
    locating = points.sum(index => current.points[index].influences.size)
    if trials < min_payoff * (placing + locating) { continue }

    samples[joint] = points.chunks(trials / max(points.size, placing)).map(run => {
      run.max_by(index => leverage(current.points[index], joint, current))
        else panic("a chunk isn't empty")
    })
  }

  samples
}

// A point with much weight on a joint, and far from its pivot, is likely to miss that joint most.
fn leverage(point: Point, joint: Size, current: Figure) -> F64 {
  F64(point.weight_on(joint)) * (point.position - current.joints[joint].pivot).length()
}

fn is_better(a: Candidate, b: Candidate) -> Bool {
  a.share.is_below(b.share)
    or (not b.share.is_below(a.share)
      and (a.distance, a.heir > a.joint) < (b.distance, b.heir > b.joint))
}

fn in_file_order(heirs: Heirs, worst: [List<Worst>]) -> List<Candidate> {
  proved require every choices in heirs { figure.is_rising(choices) }

  claim every candidate in result {
    candidate.joint < heirs.size and heirs[candidate.joint].has(candidate.heir)
  }

  claim every joint, choices in heirs {
    every heir in choices { lists(result, joint, heir) }
  }

  claim is_in_file_order(result)

  var candidates = List<Candidate>()
  for joint, choices in heirs {
    for at, heir in choices {
      // The list holds just the pairs that come before this one, in order.
      invariant every candidate in candidates {
        candidate.joint <= joint and heirs[candidate.joint].has(candidate.heir)
      }

      invariant every candidate in candidates {
        candidate.joint < joint or (at > 0 and candidate.heir <= choices[at - 1])
      }

      // No pair of an earlier joint is missing.
      invariant every done in 0..joint {
        every other in heirs[done] { lists(candidates, done, other) }
      }

      // Nor is an earlier pair of this one.
      invariant every done in 0..at { lists(candidates, joint, choices[done]) }

      candidates.push(Candidate {
        joint,
        heir,
        distance: worst[joint][at].distance(),
        share: worst[joint][at].share(),
        is_estimate: worst[joint][at].is_estimate,
      })
    }
  }

  candidates
}

spec fn is_in_file_order(candidates: [Candidate]) -> Bool {
  every later in 0..candidates.size {
    every earlier in 0..later {
      (a, b) = (candidates[earlier], candidates[later])
      a.joint < b.joint or (a.joint == b.joint and a.heir < b.heir)
    }
  }
}
