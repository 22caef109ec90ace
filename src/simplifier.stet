// Removes joints one at a time, always taking the removal that disturbs the poses least.
import ./compare { Distance }
import ./figure { Figure, Name }
import ./ranking { Candidate }

pub type JointLimit = Int where it >= 1

pub data Removal { joint: Name, heir: Name, distance: Distance }

// `rejected` has the best removal of each joint that the tolerance saved. It's empty if the joint
// limit was reached first.
pub data Outcome { figure: Figure, removed: List<Removal>, rejected: List<Removal> }

// Stops at `limit` joints, or sooner if every removal that's left is rejected.
pub fn simplify(original: Figure, tolerance: Distance, limit: JointLimit) -> Outcome {
  claim identical(result.figure, original)
    or compare.stays_within(original, result.figure, tolerance)
  claim figure.string_names(result.figure.joints) == figure.string_names(original.joints)
  claim compare.is_comparable(original, result.figure)
  claim result.figure.joints.size + result.removed.size == original.joints.size
  claim result.figure.joints.size >= min(limit, original.joints.size)

  var current = copy original, removed = List<Removal>()
  while current.joints.size > limit {
    candidates = ranking.rank(original, current)
    (chosen, smaller) = first_accepted(original, current, candidates, tolerance) else {
      rejected = best_of_each_joint(current, candidates)
      return Outcome { figure: current, removed, rejected }
    }

    removed.push(named(current, chosen))
    current = smaller
  }

  Outcome { figure: current, removed, rejected: [] }
}

// The ranking only proposes. What decides is playing every pose of the figure that would be
// written, against the original, so neither rounding nor earlier removals can take it past the
// tolerance.
fn first_accepted(
  original: Figure,
  current: Figure,
  candidates: [Candidate],
  tolerance: Distance,
) -> (Candidate, Figure)? {
  proved require every candidate in candidates { current.allows(candidate.joint, candidate.heir) }

  for candidate in candidates {
    if candidate.distance > tolerance { break }

    smaller = current.without(candidate.joint, candidate.heir) else continue
    if compare.is_within(original, smaller, tolerance) { return (candidate, smaller) }
  }

  none
}

fn best_of_each_joint(current: Figure, candidates: [Candidate]) -> List<Removal> {
  var seen = Set<Size>(), best = List<Removal>()
  for candidate in candidates {
    if seen.add(candidate.joint) { best.push(named(current, candidate)) }
  }

  best
}

fn named(current: Figure, candidate: Candidate) -> Removal {
  Removal {
    joint: current.joints[candidate.joint].name,
    heir: current.joints[candidate.heir].name,
    distance: candidate.distance,
  }
}
