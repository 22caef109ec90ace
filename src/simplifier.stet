// Removes joints one at a time, always taking the removal that uses least of its tolerances, and
// then trims the points that follow too many.
import ./compare { Distance }
import ./costs { Candidate }
import ./figure { Figure, JointLimit, Name }
import ./lineage
import ./parts { Parts, Tolerance }
import ./ranking { Effort }
import ./shares { Share }

pub data Removal { joint: Name, heir: Name, distance: Distance, share: Share }

// `rejected` has the best removal of each joint that could otherwise go. Each takes a point past
// its tolerance, or needs a fold that's out of the format's range. It's empty if the joint limit
// was reached first.
pub data Outcome {
  figure: Figure,
  removed: List<Removal>,
  rejected: List<Removal>,
  trimmed_count: Size? = none,                     // how many points were trimmed, given a limit
  steps: ProofOnly<List<Step>> = proof_only([]),   // what each of `removed` did
  origins: ProofOnly<List<Int>> = proof_only([]),  // each remaining joint's number in the original
  effort: ProofOnly<Effort> = proof_only(:full),   // that of the ranking that `rejected` comes from
}

pub spec data Step { before: Figure, effort: Effort, chosen: Candidate, after: Figure }

// A removal is rejected if its share is too much, if the format can't hold it, or if it takes any
// point past its own tolerance.
spec fn is_rejected(
  original: Figure,
  current: Figure,
  candidate: Candidate,
  tolerances: [Tolerance],
) -> Bool {
  if not current.allows(candidate.joint, candidate.heir) or candidate.share.is_too_much() {
    return true
  }

  smaller = current.without(candidate.joint, candidate.heir) else return true
  not compare.stays_within_each(original, smaller, tolerances)
}

// The step makes the best removal that isn't rejected.
spec fn is_best(original: Figure, step: Step, demands: Parts) -> Bool {
  compare.is_comparable(original, step.before)
    and step.before.allows(step.chosen.joint, step.chosen.heir)
    and figure.is_removal(step.before, step.after, step.chosen.joint, step.chosen.heir)
    and not step.chosen.share.is_too_much()
    and not step.chosen.is_estimate
    and ranking.rank(original, step.before, demands.tolerances(original), demands.kept, step.effort)
      .has(step.chosen)
    and every other in ranking.rank(
      original,
      step.before,
      demands.tolerances(original),
      demands.kept,
      step.effort,
    ) {
      if ranking.goes_before(other, step.chosen) {
        is_rejected(original, step.before, other, demands.tolerances(original))
      }
    }
}

// Each step starts where the one before it ended.
spec fn leads(first: Figure, steps: [Step], last: Figure) -> Bool {
  identical(last, reached(first, steps, steps.size))
    and every at, step in steps { identical(step.before, reached(first, steps, at)) }
}

spec fn reached(first: Figure, steps: [Step], count: Int) -> Figure {
  if 1 <= count <= steps.size { steps[count - 1].after } else { first }
}

spec fn describes(row: Removal, current: Figure, candidate: Candidate) -> Bool {
  current.allows(candidate.joint, candidate.heir)
    and row.joint == current.joints[candidate.joint].name
    and row.heir == current.joints[candidate.heir].name
    and row.distance == candidate.distance
    and row.share == candidate.share
}

// Stops at `limit` joints, or sooner if every removal that's left is rejected.
pub fn simplify(original: Figure, demands: Parts, limit: JointLimit) -> Outcome {
  claim identical(result.figure, original)
    or compare.stays_within_each(original, result.figure, demands.tolerances(original))
  claim figure.string_names(result.figure.joints) == figure.string_names(original.joints)
  claim compare.is_comparable(original, result.figure) and result.trimmed_count is none
  claim result.figure.joints.size + result.removed.size == original.joints.size
  claim result.figure.joints.size >= min(limit, original.joints.size)
  claim lineage.descends(original, result.figure, result.origins)
  claim every at, joint in original.joints {
    if demands.kept.has(joint.name) { result.origins.has(at) }
  }

  claim every row in result.rejected { not demands.kept.has(row.joint) }

  // The figure comes from the original by the listed removals alone, and each was the best.
  claim leads(original, result.steps, result.figure) and result.steps.size == result.removed.size
  claim every step in result.steps { is_best(original, step, demands) }
  claim every at, step in result.steps { describes(result.removed[at], step.before, step.chosen) }

  // It doesn't stop early.
  claim result.figure.joints.size <= limit
    or every candidate in ranking.rank(
      original,
      result.figure,
      demands.tolerances(original),
      demands.kept,
      result.effort,
    ) {
      is_rejected(original, result.figure, candidate, demands.tolerances(original))
    }

  tolerances = demands.tolerances(original)
  var current = copy original, removed = List<Removal>(), effort = Effort.quick
  spec var steps: [Step] = []
  spec var origins = range_list(0, original.joints.size)
  proof lineage.descends_from_itself(original)
  while current.joints.size > limit {
    // The steps so far lead from the original to `current`, and each was the best at the time.
    invariant leads(original, steps, current) and steps.size == removed.size
    invariant every step in steps { is_best(original, step, demands) }

    candidates = ranking.rank(original, current, tolerances, demands.kept, effort)
    accepted = first_accepted(original, current, candidates, tolerances)

    // The report gets the chosen removal, or if there's none, the rejected ones.
    reported = if accepted is some((best, _)) { [best] } else { best_of_each_joint(candidates) }

    // No estimate is acted on or reported. One only comes up if a removal is rejected though its
    // share is fine, which takes a very odd figure, so then the rest of the run does without them.
    if reported.any(candidate => candidate.is_estimate) {
      effort = :full
      continue
    }

    (chosen, smaller) = take accepted else return Outcome {
      figure: current,
      removed,
      rejected: reported.map(candidate => named(current, candidate)),
      steps: proof_only(steps),
      origins: proof_only(origins),
      effort: proof_only(effort),
    }

    removed.push(named(current, chosen))
    spec step = Step { before: current, effort, chosen, after: smaller }
    prove is_best(original, step, demands)
    spec steps = steps + [step]
    proof lineage.descends_after_removal(
      original, current, smaller, origins, chosen.joint, chosen.heir,
    )
    spec origins = origins.without(chosen.joint)
    current = smaller
  }

  Outcome {
    figure: current,
    removed,
    rejected: [],
    steps: proof_only(steps),
    origins: proof_only(origins),
  }
}

// Trims the figure that the removals left. That may take a point past its tolerance.
pub fn Outcome.after_trimming(take self, limit: JointLimit?) -> Outcome {
  claim result.removed == old @removed and result.rejected == old @rejected
  claim if limit is some(most) {
    figure.is_trim(old @figure, result.figure, most)
      and result.trimmed_count == (old @figure).points.count(point => point.influences.size > most)
  } else {
    identical(result, old self)
  }

  most = limit else return self
  count = @figure.points.count(point => point.influences.size > most)
  Outcome { ..self, figure: @figure.trimmed(most), trimmed_count: count }
}

// The ranking only proposes. What decides is playing every pose of the figure that would be
// written, against the original, so neither rounding nor earlier removals can take a point past its
// tolerance.
fn first_accepted(
  original: Figure,
  current: Figure,
  candidates: [Candidate],
  tolerances: [Tolerance],
) -> (Candidate, Figure)? {
  proved require every candidate in candidates { current.allows(candidate.joint, candidate.heir) }
  proved require ranking.is_ranked(candidates), compare.is_comparable(original, current)
  proved require tolerances.size == original.points.size

  claim if result is some((chosen, smaller)) {
    candidates.has(chosen)
      and not chosen.share.is_too_much()
      and identical(current.without(chosen.joint, chosen.heir), some(smaller))
      and compare.stays_within_each(original, smaller, tolerances)
  }

  claim every other in candidates {
    is_passed_over = if result is some((chosen, _)) {
      ranking.goes_before(other, chosen)
    } else {
      true
    }

    if is_passed_over { is_rejected(original, current, other, tolerances) }
  }

  for candidate in candidates {
    if candidate.share.is_too_much() { break }

    smaller = current.without(candidate.joint, candidate.heir) else continue
    if compare.is_within(original, smaller, tolerances) { return (candidate, smaller) }
  }

  none
}

fn best_of_each_joint(candidates: [Candidate]) -> List<Candidate> {
  claim every candidate in result { candidates.has(candidate) }

  var seen = Set<Size>(), best = List<Candidate>()
  for candidate in candidates {
    if seen.add(candidate.joint) { best.push(candidate) }
  }

  best
}

fn named(current: Figure, candidate: Candidate) -> Removal {
  Removal {
    joint: current.joints[candidate.joint].name,
    heir: current.joints[candidate.heir].name,
    distance: candidate.distance,
    share: candidate.share,
  }
}
