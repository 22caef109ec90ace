import vectors { vec3 }
import ./builders { Few, Recipe, arm, joint, point, pose }
import ./model

fn refusal(build: fn() fails Invalid) -> Text {
  build() catch e { return e.message }
  "accepted"
}

test "a point's weights add up to the total, with each joint named once and in order" {
  expect point(0.0, [(0, 1), (4, 9_999)]).influences.size == 2
  expect refusal(() => { _ = point(0.0, []) }) == "its weights add up to 0, and not 10000"
  expect refusal(() => { _ = point(0.0, [(0, 2), (1, 9_999)]) })
    == "its weights add up to 10001, and not 10000"
  expect refusal(() => { _ = point(0.0, [(1, 1), (each(0, 1), 9_999)]) })
    == "its joints are repeated or out of order"
}

fn refusal_of_parents(parents: [Size?]) -> Text {
  joints = parents.map(parent => joint("", parent))
  rest = pose("rest", List.filled(parents.size, motion.still))
  refusal(() => { _ = Figure.new(joints, [rest], [point(0.0, [(0, 10_000)])]) })
}

test "the joints form one tree, with parents first" {
  expect refusal_of_parents([none, 0, 0, 1]) == "accepted"
  expect refusal_of_parents([0]) == "joint 0: its parent doesn't precede it"
  expect refusal_of_parents([none, each(1, 2, 9), 0]) == "joint 1: its parent doesn't precede it"
  expect refusal_of_parents([none, 0, none]) == "joint 2: only the first joint may have no parent"
}

test "poses and points have to fit the joints" {
  good = arm()
  expect refusal(() => {
    _ = Figure.new(good.joints, [pose("", [motion.still])], good.points)
  }) == "pose 0: it needs one motion for each joint"

  expect refusal(() => {
    _ = Figure.new(good.joints, good.poses, [point(0.0, [(3, 10_000)])])
  }) == "point 0: it follows a joint that doesn't exist"
}

test "a figure with nothing to measure is refused" {
  good = arm()
  message = "a figure needs at least one joint, one pose and one point"
  expect refusal(() => { _ = Figure.new([], good.poses, good.points) }) == message
  expect refusal(() => { _ = Figure.new(good.joints, [], good.points) }) == message
  expect refusal(() => { _ = Figure.new(good.joints, good.poses, []) }) == message
}

test "a figure has no more joints than the format can number" {
  var parents: List<Size?> = List.filled_by(65_535, at => if at == 0 { none } else { 0 })
  expect refusal_of_parents(parents) == "accepted"
  parents.push(0)
  expect refusal_of_parents(parents) == "there are over 65535 joints"
}

test "a joint's heirs are its parent and children, unless it has a string or holds the tree together" {
  expect arm().all_heirs() == [[1], [0, 2], []]

  forked = Figure.new(
    [joint("hips", none), joint("left", 0), joint("right", 0)],
    [pose("", [motion.still, motion.still, motion.still])],
    [point(0.0, [(0, 10_000)])],
  )
  expect forked.all_heirs() == [[], [0], [0]]
}

test "the wrist takes over the elbow's parent and weights" {
  smaller = arm().without(1, 2) else panic("the arm is small")
  expect smaller.joints == [joint("shoulder", none), joint("wrist", 0, 200.0, true)]
  expect smaller.points == [
    point(50.0, [(0, 10_000)]),
    point(110.0, [(0, 2_500), (1, 7_500)]),
    point(190.0, [(1, 10_000)]),
    point(230.0, [(1, 10_000)]),
  ]
}

test "a removal moves no other joint, and only changes the heir's weights" (recipe: Recipe) {
  before = recipe.figure()
  probe = vec3(3.0, -40.0, 500.0)
  for removed, heirs in before.all_heirs() {
    for heir in heirs {
      after = before.without(removed, heir) else panic("these figures are small")
      expect after.poses.map(each_pose => each_pose.name)
        == before.poses.map(each_pose => each_pose.name)
      expect after.points.map(each_point => each_point.position)
        == before.points.map(each_point => each_point.position)
      expect after.joints.size == before.joints.size - 1

      for now, kept in after.joints {
        was = before.joints.find_where(other => other.name == kept.name) else panic("a new joint")
        expect was != removed
        for at in 0..before.poses.size {
          gap = model.place(after, at, now, probe) - model.place(before, at, was, probe)
          expect gap.length() < 1e-9
        }

        for at, old_point in before.points {
          gained = if was == heir { old_point.weight_on(removed) } else { 0 }
          expect after.points[at].weight_on(now) == old_point.weight_on(was) + gained
        }
      }
    }
  }
}

test "a removal whose folded motion wouldn't fit the format is refused" {
  far = motion.shifted(6e8, 0.0, 0.0)
  huge = Figure.new(
    [joint("a", none), joint("b", 0)],
    [pose("", [far, far])],
    [point(0.0, [(1, 10_000)])],
  )
  expect huge.without(0, 1) is none
}

fn trimmed_weights(weights: [(Int, Int)], limit: JointLimit) -> List<(Int, Int)> {
  point(0.0, weights).trimmed(limit).influences.map(kept => (Int(kept.joint), Int(kept.weight)))
}

test "a trimmed point shares its weight among its heaviest joints, in proportion" {
  expect trimmed_weights([(0, 5_000), (1, 3_000), (2, 2_000)], 2) == [(0, 6_250), (1, 3_750)]
  expect trimmed_weights([(1, 3_000), (4, 2_000), (7, 5_000)], 2) == [(1, 3_750), (7, 6_250)]
  expect trimmed_weights([(1, 3_000), (4, 2_000), (7, 5_000)], 1) == [(7, 10_000)]
  expect trimmed_weights([(0, 1), (1, 1), (2, 9_998)], 2) == [(0, 1), (2, 9_999)]
}

test "of joints with the same weight, the first in the file stays" {
  expect trimmed_weights([(2, 5_000), (3, 5_000)], 1) == [(2, 10_000)]
  expect trimmed_weights([(0, 2_000), (1, 2_000), (2, 6_000)], 2) == [(0, 2_500), (2, 7_500)]
}

test "what rounding leaves over goes to the joint that lost most, or the first of those" {
  expect trimmed_weights([(0, 3_000), (1, 6_000), (2, 1_000)], 2) == [(0, 3_333), (1, 6_667)]
  expect trimmed_weights([(0, 3_000), (1, 4_000), (2, 3_000)], 2) == [(0, 4_286), (1, 5_714)]
  expect trimmed_weights([(0, 2_500), (1, 2_500), (2, 2_500), (3, 2_500)], 3)
    == [(0, 3_334), (1, 3_333), (2, 3_333)]
}

test "a point may follow as many joints as it has units of weight" {
  thin = List.filled_by(10_000, at => (Int(at), 1))
  expect trimmed_weights(thin, 9_999) == [(0, 2)] + thin[1..9_999]
  expect trimmed_weights(thin, each(10_000, Int.max_value())) == thin
}

test "trimming leaves other points alone, and keeps a joint that nothing follows any more" {
  expect arm().trimmed(2) == arm()

  hinge = Figure.new(arm().joints, arm().poses, arm().points[..3])
  expect hinge.trimmed(1) == Figure.new(hinge.joints, hinge.poses, [
    point(50.0, [(0, 10_000)]),
    point(110.0, [(1, 10_000)]),
    point(190.0, [(1, 10_000)]),
  ])
}

test "trimming gives the plain model's weights" (sizes: [Few; 7], count: Few, limit: Few) {
  // The weights are multiples of one unit, so that ties are common. The last joint has what's left.
  unit = 9_999 / sizes[..count].sum()
  var weights = List.filled_by(count, at => (Int(at), sizes[at] * unit))
  weights.push((count, 10_000 - sizes[..count].sum() * unit))
  before = point(3.0, weights)
  after = before.trimmed(limit)
  expect after.position == before.position
  expect List.filled_by(8, at => after.weight_on(at)) == model.trimmed_weights(before, 8, limit)
}
