// Fits a figure to the player's limits, --joints and --weights, and judges whether it meets them.
import ./compare
import ./figure { Figure, JointLimit }
import ./parts { Parts }
import ./simplifier { Outcome }

// The limit that wasn't met: too many joints remain, or trimming takes a point past its tolerance.
pub type Miss = joints(JointLimit) | weights(JointLimit)

// The outcome is reported either way, but its figure may only be saved if there's no miss.
pub data Verdict { outcome: Outcome, miss: Miss? }

pub fn fit(original: Figure, demands: Parts, joints: JointLimit?, weights: JointLimit?) -> Verdict {
  // A figure with no miss is within its tolerances, has all its strings, and meets both limits.
  spec fitted = result.outcome.figure
  claim if result.miss is none {
    (identical(fitted, original)
        or compare.stays_within_each(original, fitted, demands.tolerances(original)))
      and figure.string_names(fitted.joints) == figure.string_names(original.joints)
  }

  claim if result.miss is none and joints is some(limit) { fitted.joints.size <= limit }
  claim if result.miss is none and weights is some(limit) {
    every point in fitted.points { point.influences.size <= limit }
  }

  // The outcome is the simplifier's, so its claims hold of it. It's trimmed unless too many joints
  // remain, and then the only miss is a point that trimming takes past its tolerance.
  spec untrimmed = simplifier.simplify(original, demands, joints else 1)
  claim if joints is some(limit) and untrimmed.figure.joints.size > limit {
    identical(result.outcome, untrimmed) and result.miss == :joints(limit)
  } else {
    identical(result.outcome, untrimmed.after_trimming(weights))
      and if weights is some(limit)
          and not compare.stays_within_each(original, fitted, demands.tolerances(original)) {
            result.miss == :weights(limit)
          } else {
            result.miss is none
          }
  }

  var outcome = simplifier.simplify(original, demands, joints else 1)
  if joints is some(limit) and outcome.figure.joints.size > limit {
    return Verdict { outcome, miss: :joints(limit) }
  }

  outcome = outcome.after_trimming(weights)
  if weights is some(limit)
      and not compare.is_within(original, outcome.figure, demands.tolerances(original)) {
    return Verdict { outcome, miss: :weights(limit) }
  }

  Verdict { outcome, miss: none }
}
