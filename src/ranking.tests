import ./builders { Recipe, arm }
import ./model

test "the elbow's weights are best given to the wrist, which moves with it" {
  expect rank(arm(), arm()) == [
    Candidate { joint: 1, heir: 2, distance: 0 },
    Candidate { joint: 0, heir: 1, distance: 70.711 },
    Candidate { joint: 1, heir: 0, distance: 76.368 },
  ]
}

// Makes the removal, and plays the result with the plain player.
fn real_cost(original: Figure, current: Figure, candidate: Candidate) -> F64 {
  smaller = current.without(candidate.joint, candidate.heir) else panic("these figures are small")
  var largest = 0.0
  for at, point in current.points {
    if not point.influences.any(influence => influence.joint == candidate.joint) { continue }
    for pose in 0..current.poses.size {
      gap = model.position(smaller, pose, at) - model.position(original, pose, at)
      largest = max(largest, gap.length())
    }
  }

  largest
}

test "each cost is what the removal really does, after earlier removals too" (recipe: Recipe) {
  original = recipe.figure()
  var current = copy original
  loop {
    candidates = rank(original, current)
    expect candidates
      .map(each_one => (each_one.distance, each_one.joint, each_one.heir))
      .is_sorted()
    expect candidates.size
      == List.filled_by(current.joints.size, at => current.heirs(at).size).sum()
    for candidate in candidates {
      expected = real_cost(original, current, candidate)
      expect (F64(candidate.distance.units) / 1000.0 - expected).abs() <= 0.000501
    }

    worst = candidates.last() else break
    current = current.without(worst.joint, worst.heir) else panic("these figures are small")
  }
}
