// Puts the removals that a figure allows in order, best first. costs.stet measures them. A quick
// ranking has estimates.stet spare it most of that work for a joint with many points and heirs.
import ./compare
import ./costs { Candidate, CostTable, Heirs }
import ./estimates { Sample }
import ./figure { Figure }
import ./parts { Tolerance }

// A full ranking has no estimates. A quick one has the same first removal, but may have estimates
// further down.
pub type Effort = quick | full

// Estimates are settled in rounds, and each round is a pass over the poses. Such a pass costs
// little more for a few of a joint's heirs than for one, and the best few often show that the rest
// don't matter. If they don't, growing fast keeps the rounds few. These only affect the speed.
const first_round_heirs = 4
const round_growth = 4

// The smaller share goes first, and then the smaller distance. In a tie, weights go to a parent
// before a child, which keeps the joint that really bends. Then the file's order decides.
pub spec fn goes_before(a: Candidate, b: Candidate) -> Bool {
  if a.share.is_below(b.share) { return true }
  if b.share.is_below(a.share) { return false }
  if a.distance != b.distance { return a.distance < b.distance }
  if (a.heir < a.joint) != (b.heir < b.joint) { return a.heir < a.joint }
  a.joint < b.joint or (a.joint == b.joint and a.heir < b.heir)
}

pub spec fn is_ranked(candidates: [Candidate]) -> Bool {
  every later in 0..candidates.size {
    every earlier in 0..later { goes_before(candidates[earlier], candidates[later]) }
  }
}

pub spec fn lists(candidates: [Candidate], joint: Int, heir: Int) -> Bool {
  any candidate in candidates { candidate.joint == joint and candidate.heir == heir }
}

// Returns every removal that `current` allows, but for those of kept joints, with the best first.
pub fn rank(
  original: Figure,
  current: Figure,
  tolerances: [Tolerance],
  kept: Set<Text>,
  effort: Effort,
) -> List<Candidate> {
  require compare.is_comparable(original, current), tolerances.size == original.points.size

  claim every candidate in result {
    current.allows(candidate.joint, candidate.heir)
      and not kept.has(current.joints[candidate.joint].name)
  }

  claim every joint in 0..current.joints.size {
    every heir in 0..current.joints.size {
      if current.allows(joint, heir) and not kept.has(current.joints[joint].name) {
        lists(result, joint, heir)
      }
    }
  }

  claim is_ranked(result)

  var heirs = current.all_heirs()
  for at, joint in current.joints {
    if kept.has(joint.name) { heirs[at].clear() }
  }

  sample = if effort == :quick { estimates.choose_sample(current, heirs) } else { Sample {} }
  var worst = estimates.survey(original, current, tolerances, heirs, sample)
  var per_joint = first_round_heirs
  loop {
    var candidates = in_file_order(heirs, worst)
    candidates.sort_with((a, b) => is_better(a, b))
    doubts = estimates.doubtful(candidates, per_joint)
    if doubts.is_empty() { return candidates }

    estimates.settle(original, current, tolerances, doubts, edit worst)
    per_joint *= round_growth
  }
}

// Unlike `goes_before`, this leaves the last tie to the sort, which is stable and starts from the
// file's order. A sort is much quicker if many items tie, as the removals that cost nothing do.
fn is_better(a: Candidate, b: Candidate) -> Bool {
  a.share.is_below(b.share)
    or (not b.share.is_below(a.share)
      and (a.distance, a.heir > a.joint) < (b.distance, b.heir > b.joint))
}

fn in_file_order(heirs: Heirs, worst: CostTable) -> List<Candidate> {
  proved require every choices in heirs { figure.is_rising(choices) }

  claim every candidate in result {
    candidate.joint < heirs.size and heirs[candidate.joint].has(candidate.heir)
  }

  claim every joint, choices in heirs {
    every heir in choices { lists(result, joint, heir) }
  }

  claim is_in_file_order(result)

  var candidates = List<Candidate>()
  for joint, choices in heirs {
    for at, heir in choices {
      // The list holds just the pairs that come before this one, in order.
      invariant every candidate in candidates {
        candidate.joint <= joint and heirs[candidate.joint].has(candidate.heir)
      }

      invariant every candidate in candidates {
        candidate.joint < joint or (at > 0 and candidate.heir <= choices[at - 1])
      }

      // No pair of an earlier joint is missing.
      invariant every done in 0..joint {
        every other in heirs[done] { lists(candidates, done, other) }
      }

      // Nor is an earlier pair of this one.
      invariant every done in 0..at { lists(candidates, joint, choices[done]) }

      cost = worst[joint][at]
      candidates.push(Candidate {
        joint,
        heir,
        column: at,
        distance: cost.distance(),
        share: cost.share(),
        is_estimate: cost.is_estimate,
      })
    }
  }

  candidates
}

spec fn is_in_file_order(candidates: [Candidate]) -> Bool {
  every later in 0..candidates.size {
    every earlier in 0..later {
      (a, b) = (candidates[earlier], candidates[later])
      a.joint < b.joint or (a.joint == b.joint and a.heir < b.heir)
    }
  }
}
