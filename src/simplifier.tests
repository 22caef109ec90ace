import vectors { vec3 }
import ./builders { Recipe, arm, crane, joint, point, pose }
import ./model
import ./motion { shifted, still }

fn names(puppet: Figure) -> List<Name> { puppet.joints.map(each_joint => each_joint.name) }

test "a removal that changes nothing is made even with no tolerance" {
  outcome = simplify(arm(), 0, 1)
  expect names(outcome.figure) == ["shoulder", "wrist"]
  expect outcome.removed == [Removal { joint: "elbow", heir: "wrist", distance: 0 }]
  expect outcome.rejected == [Removal { joint: "shoulder", heir: "wrist", distance: 70.711 }]
}

test "a removal may reach the tolerance, but not exceed it" {
  expect names(simplify(arm(), 70.711, 1).figure) == ["wrist"]
  expect names(simplify(arm(), 70.710, 1).figure) == ["shoulder", "wrist"]
}

test "it stops at the limit, and leaves a figure that fits as it is" {
  expect simplify(arm(), 1000, 2).removed.size == 1
  outcome = simplify(arm(), 1000, each(3, 4))
  expect outcome.figure == arm() and outcome.removed == [] and outcome.rejected == []
}

test "small errors can't add up past the tolerance" {
  // Each of the two joints lifts the point by 3 mm.
  shared_point = Figure.new(
    [joint("base", none, 0.0, true), joint("a", 0), joint("b", 0)],
    [pose("up", [still, shifted(0.0, 6.0, 0.0), shifted(0.0, 6.0, 0.0)])],
    [point(0.0, [(1, 5_000), (2, 5_000)])],
  )
  outcome = simplify(shared_point, 5, 1)
  expect outcome.removed == [Removal { joint: "a", heir: "base", distance: 3 }]
  expect outcome.rejected == [Removal { joint: "b", heir: "base", distance: 6 }]
}

test "one pose among many saves a joint" {
  var poses = List.filled(100, pose("", [still, still]))
  poses[each(0, 41, 99)] = pose("wink", [still, shifted(0.0, 2.0, 0.0)])
  face = Figure.new([joint("head", none, 0.0, true), joint("eyelid", 0)], poses, [
    point(0.0, [(1, 10_000)]),
  ])
  expect names(simplify(face, 1, 1).figure) == ["head", "eyelid"]
}

test "a joint with a string stays, even if nothing follows it" {
  bare = Figure.new(
    [joint("body", none), joint("hook", 0, 0.0, true), joint("spare", 0)],
    [pose("", [still, shifted(9.0, 0.0, 0.0), still])],
    [point(0.0, [(0, 10_000)])],
  )
  expect names(simplify(bare, 1, 1).figure) == ["body", "hook"]
}

test "a removal whose folded shift is out of range is passed over for a dearer one" {
  (free, dearer) = (
    Removal { joint: "crane", heir: "base", distance: 0 },
    Removal { joint: "bell", heir: "base", distance: 2 },
  )
  expect simplify(crane(5e8), 5, 1).removed == [free, dearer]

  outcome = simplify(crane(5e8 + 0.001), 5, 1)
  expect outcome.removed == [dearer] and outcome.rejected == [free]
  expect names(outcome.figure) == ["base", "crane", "hook"]
}

test "of joints that share a name, the one with the string is the one that stays" {
  twins = Figure.new(
    [joint("x", none, 1.0), joint("x", 0, 2.0), joint("x", 1, 3.0, true), joint("x", 1, 4.0)],
    [pose("", [still, still, still, still])],
    [point(0.0, [(3, 10_000)])],
  )
  expect simplify(twins, 0, 1).figure.joints == [joint("x", none, 3.0, true)]
}

test "a wrong ranking can't get a bad removal through" {
  (bad, good) =
    (Candidate { joint: 1, heir: 0, distance: 0 }, Candidate { joint: 1, heir: 2, distance: 0 })
  expect first_accepted(arm(), arm(), [bad], 1) is none
  expect first_accepted(arm(), arm(), [bad, good], 1) is some((chosen, _)) and chosen == good
}

test "by the plain player, the result is within the tolerance, and no further removal would be" (
  recipe: Recipe,
  millimeters: u8,
) {
  original = recipe.figure()
  smaller = simplify(original, Distance.units(Int(millimeters) * 1000), 1).figure
  expect model.largest_gap(original, smaller) <= F64(millimeters) + 0.000501
  for kept in original.joints {
    if kept.has_string {
      expect smaller.joints.any(other => other.name == kept.name and other.has_string)
    }
  }

  for at, heirs in smaller.all_heirs() {
    for heir in heirs {
      further = smaller.without(at, heir) else panic("these figures are small")
      expect model.largest_gap(original, further) > F64(millimeters)
    }
  }
}

test "after all removals, the joints that remain move just as they did" (recipe: Recipe) {
  original = recipe.figure()
  smaller = simplify(original, each(5, 50, 1_000_000), 1).figure
  for now, kept in smaller.joints {
    was = original.joints.find_where(other => other.name == kept.name) else panic("a new joint")
    for at in 0..original.poses.size {
      // Three points that aren't in a line fix a rigid motion.
      for probe in [vec3(500.0, 0.0, 0.0), vec3(0.0, 500.0, 0.0), vec3(0.0, 0.0, 500.0)] {
        gap = model.place(smaller, at, now, probe) - model.place(original, at, was, probe)
        expect gap.length() < 1e-9
      }
    }
  }
}

test "the rejected list has each removable joint once, with its best heir" (
  recipe: Recipe,
  millimeters: u8,
) {
  original = recipe.figure()
  outcome = simplify(original, Distance.units(Int(millimeters) * 100), 1)
  joints = outcome.figure.joints
  candidates = ranking.rank(original, outcome.figure)
  expect outcome.rejected.map(row => row.distance).is_sorted()
  for at, kept in joints {
    best = candidates
      .filter(candidate => candidate.joint == at)
      .first_items(1)
      .map(candidate => Removal {
        joint: kept.name,
        heir: joints[candidate.heir].name,
        distance: candidate.distance,
      })

    expect outcome.rejected.filter(row => row.joint == kept.name) == best
  }
}
