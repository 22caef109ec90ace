import ./builders { arm, joint, point, pose }

fn refusal(build: fn() fails Invalid) -> Text {
  build() catch e { return e.message }
  "accepted"
}

test "a point's weights add up to the total, with each joint named once and in order" {
  expect point(0.0, [(0, 1), (4, 9_999)]).influences.size == 2
  expect refusal(() => { _ = point(0.0, []) }) == "its weights add up to 0, and not 10000"
  expect refusal(() => { _ = point(0.0, [(0, 2), (1, 9_999)]) })
    == "its weights add up to 10001, and not 10000"
  expect refusal(() => { _ = point(0.0, [(1, 1), (each(0, 1), 9_999)]) })
    == "its joints are repeated or out of order"
}

fn refusal_of_parents(parents: [Size?]) -> Text {
  joints = parents.map(parent => joint("", parent))
  rest = pose("rest", List.filled(parents.size, motion.still))
  refusal(() => { _ = Figure.new(joints, [rest], [point(0.0, [(0, 10_000)])]) })
}

test "the joints form one tree, with parents first" {
  expect refusal_of_parents([none, 0, 0, 1]) == "accepted"
  expect refusal_of_parents([0]) == "joint 0: its parent doesn't precede it"
  expect refusal_of_parents([none, each(1, 2, 9), 0]) == "joint 1: its parent doesn't precede it"
  expect refusal_of_parents([none, 0, none]) == "joint 2: only the first joint may have no parent"
}

test "poses and points have to fit the joints" {
  good = arm()
  expect refusal(() => {
    _ = Figure.new(good.joints, [pose("", [motion.still])], good.points)
  }) == "pose 0: it needs one motion for each joint"

  expect refusal(() => {
    _ = Figure.new(good.joints, good.poses, [point(0.0, [(3, 10_000)])])
  }) == "point 0: it follows a joint that doesn't exist"
}

test "a figure with nothing to measure is refused" {
  good = arm()
  message = "a figure needs at least one joint, one pose and one point"
  expect refusal(() => { _ = Figure.new([], good.poses, good.points) }) == message
  expect refusal(() => { _ = Figure.new(good.joints, [], good.points) }) == message
  expect refusal(() => { _ = Figure.new(good.joints, good.poses, []) }) == message
}
