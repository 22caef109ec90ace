import ./builders { Recipe, arm, joint, point, pose }
import ./model
import ./motion { shifted, still, turned }

test "the elbow's weights are best given to the wrist, which moves with it" {
  expect rank(arm(), arm()) == [
    Candidate { joint: 1, heir: 2, distance: 0 },
    Candidate { joint: 0, heir: 1, distance: 70.711 },
    Candidate { joint: 1, heir: 0, distance: 76.368 },
  ]
}

test "of two joints that move as one, the one that never bends goes first" {
  leg = Figure.new(
    [joint("knee", none, 0.0, true), joint("ankle", 0, 10.0), joint("toe", 1, 20.0)],
    [pose("", [still, turned(0.0, 0.0, 30.0), still])],
    [point(15.0, [(1, 10_000)]), point(25.0, [(2, 10_000)])],
  )
  expect rank(leg, leg)[..2]
    == [Candidate { joint: 2, heir: 1, distance: 0 }, Candidate { joint: 1, heir: 2, distance: 0 }]
}

test "the worst pose sets the cost, wherever it falls among the parts" {
  count = each(1, part_count - 1, part_count, part_count + 1, 2 * part_count + 1, 100)
  for worst in 0..count {
    // Every other pose lifts the eyelid too, so adding up poses or keeping the last would show.
    var poses = List.filled(count, pose("", [still, shifted(0.0, 1.0, 0.0)]))
    poses[worst] = pose("wink", [still, shifted(0.0, 2.0, 0.0)])
    face = Figure.new([joint("head", none, 0.0, true), joint("eyelid", 0)], poses, [
      point(0.0, [(1, 10_000)]),
    ])
    expect rank(face, face) == [Candidate { joint: 1, heir: 0, distance: 2 }]
  }
}

// Makes the removal, and plays the result with the plain player.
fn real_cost(original: Figure, current: Figure, candidate: Candidate) -> F64 {
  smaller = current.without(candidate.joint, candidate.heir) else panic("these figures are small")
  var largest = 0.0
  for at, point in current.points {
    if not point.influences.any(influence => influence.joint == candidate.joint) { continue }
    for pose in 0..current.poses.size {
      gap = model.position(smaller, pose, at) - model.position(original, pose, at)
      largest = max(largest, gap.length())
    }
  }

  largest
}

test "each cost is what the removal really does, after earlier removals too" (recipe: Recipe) {
  original = recipe.figure()
  var current = copy original
  loop {
    candidates = rank(original, current)
    expect candidates
      .map(
        each_one => (
          each_one.distance,
          each_one.heir > each_one.joint,
          each_one.joint,
          each_one.heir,
        )
      )
      .is_sorted()
    expect candidates.size == current.all_heirs().sum(heirs => heirs.size)
    for candidate in candidates {
      expected = real_cost(original, current, candidate)
      expect (F64(candidate.distance.units) / 1000.0 - expected).abs() <= 0.000501
    }

    worst = candidates.last() else break
    current = current.without(worst.joint, worst.heir) else panic("these figures are small")
  }
}
