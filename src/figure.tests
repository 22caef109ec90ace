import vectors { vec3 }
import ./builders { Recipe, arm, joint, point, pose }
import ./model

fn refusal(build: fn() fails Invalid) -> Text {
  build() catch e { return e.message }
  "accepted"
}

test "a point's weights add up to the total, with each joint named once and in order" {
  expect point(0.0, [(0, 1), (4, 9_999)]).influences.size == 2
  expect refusal(() => { _ = point(0.0, []) }) == "its weights add up to 0, and not 10000"
  expect refusal(() => { _ = point(0.0, [(0, 2), (1, 9_999)]) })
    == "its weights add up to 10001, and not 10000"
  expect refusal(() => { _ = point(0.0, [(1, 1), (each(0, 1), 9_999)]) })
    == "its joints are repeated or out of order"
}

fn refusal_of_parents(parents: [Size?]) -> Text {
  joints = parents.map(parent => joint("", parent))
  rest = pose("rest", List.filled(parents.size, motion.still))
  refusal(() => { _ = Figure.new(joints, [rest], [point(0.0, [(0, 10_000)])]) })
}

test "the joints form one tree, with parents first" {
  expect refusal_of_parents([none, 0, 0, 1]) == "accepted"
  expect refusal_of_parents([0]) == "joint 0: its parent doesn't precede it"
  expect refusal_of_parents([none, each(1, 2, 9), 0]) == "joint 1: its parent doesn't precede it"
  expect refusal_of_parents([none, 0, none]) == "joint 2: only the first joint may have no parent"
}

test "poses and points have to fit the joints" {
  good = arm()
  expect refusal(() => {
    _ = Figure.new(good.joints, [pose("", [motion.still])], good.points)
  }) == "pose 0: it needs one motion for each joint"

  expect refusal(() => {
    _ = Figure.new(good.joints, good.poses, [point(0.0, [(3, 10_000)])])
  }) == "point 0: it follows a joint that doesn't exist"
}

test "a figure with nothing to measure is refused" {
  good = arm()
  message = "a figure needs at least one joint, one pose and one point"
  expect refusal(() => { _ = Figure.new([], good.poses, good.points) }) == message
  expect refusal(() => { _ = Figure.new(good.joints, [], good.points) }) == message
  expect refusal(() => { _ = Figure.new(good.joints, good.poses, []) }) == message
}

test "a figure has no more joints than the format can number" {
  var parents: List<Size?> = List.filled_by(65_535, at => if at == 0 { none } else { 0 })
  expect refusal_of_parents(parents) == "accepted"
  parents.push(0)
  expect refusal_of_parents(parents) == "there are over 65535 joints"
}

test "a joint's heirs are its parent and children, unless it has a string or holds the tree together" {
  expect arm().all_heirs() == [[1], [0, 2], []]

  forked = Figure.new(
    [joint("hips", none), joint("left", 0), joint("right", 0)],
    [pose("", [motion.still, motion.still, motion.still])],
    [point(0.0, [(0, 10_000)])],
  )
  expect forked.all_heirs() == [[], [0], [0]]
}

test "the wrist takes over the elbow's parent and weights" {
  smaller = arm().without(1, 2) else panic("the arm is small")
  expect smaller.joints == [joint("shoulder", none), joint("wrist", 0, 200.0, true)]
  expect smaller.points == [
    point(50.0, [(0, 10_000)]),
    point(110.0, [(0, 2_500), (1, 7_500)]),
    point(190.0, [(1, 10_000)]),
    point(230.0, [(1, 10_000)]),
  ]
}

test "a removal moves no other joint, and only changes the heir's weights" (recipe: Recipe) {
  before = recipe.figure()
  probe = vec3(3.0, -40.0, 500.0)
  for removed, heirs in before.all_heirs() {
    for heir in heirs {
      after = before.without(removed, heir) else panic("these figures are small")
      expect after.poses.map(each_pose => each_pose.name)
        == before.poses.map(each_pose => each_pose.name)
      expect after.points.map(each_point => each_point.position)
        == before.points.map(each_point => each_point.position)
      expect after.joints.size == before.joints.size - 1

      for now, kept in after.joints {
        was = before.joints.find_where(other => other.name == kept.name) else panic("a new joint")
        expect was != removed
        for at in 0..before.poses.size {
          gap = model.place(after, at, now, probe) - model.place(before, at, was, probe)
          expect gap.length() < 1e-9
        }

        for at, old_point in before.points {
          gained = if was == heir { old_point.weight_on(removed) } else { 0 }
          expect after.points[at].weight_on(now) == old_point.weight_on(was) + gained
        }
      }
    }
  }
}

test "a removal whose folded motion wouldn't fit the format is refused" {
  far = motion.shifted(6e8, 0.0, 0.0)
  huge = Figure.new(
    [joint("a", none), joint("b", 0)],
    [pose("", [far, far])],
    [point(0.0, [(1, 10_000)])],
  )
  expect huge.without(0, 1) is none
}
