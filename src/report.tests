import ./builders { Recipe, arm, joint, point, pose, talker }
import ./figure { Point }
import ./model
import ./motion
import ./parts { Line }

test "the report lists the removals, and the parts that differ, worst first" {
  demands = parts.uniform(100)
  expect simplification(arm(), simplifier.simplify(arm(), demands, 1), demands) == """
    Removed 2 of 3 joints, which leaves 1.

    removed   weights to      mm
    elbow     wrist        0.000
    shoulder  wrist       70.711

    differs most at  point  pose        mm
    shoulder             0  1 wave  70.711
    elbow                1  1 wave   3.536

    """
}

test "the report lists five parts at most, each by its worst point" {
  // Finger n is lifted by n mm. It has a point that follows it in full, and one that follows by
  // 60%.
  var joints = List.filled(1, joint("palm", none, 0.0, true))
  var motions = List.filled(1, motion.still)
  var points = List<Point>()
  for finger in 1..=7 {
    joints.push(joint("finger {finger}", 0))
    motions.push(motion.shifted(0.0, F64(finger), 0.0))
    points.push(point(0.0, [(0, 4_000), (finger, 6_000)]))
    points.push(point(0.0, [(finger, 10_000)]))
  }

  hand = Figure.new(joints, [pose("spread", motions)], points)
  worst = worst_parts(hand, simplifier.simplify(hand, parts.uniform(7), 1).figure)
  expect worst.map(each_one => (each_one.point, each_one.distance.units))
    == [(13, 7_000), (11, 6_000), (9, 5_000), (7, 4_000), (5, 3_000)]
}

test "by the plain player, each difference is real and the first is the largest" (
  recipe: Recipe,
  millimeters: u8,
) {
  original = recipe.figure()
  smaller = simplifier.simplify(
    original,
    parts.uniform(compare.Distance.units(Int(millimeters) * 1000)),
    1,
  ).figure
  worst = worst_parts(original, smaller)
  for difference in worst {
    gap = model.gap(original, smaller, difference.pose, difference.point)
    expect (gap - F64(difference.distance.units) / 1000.0).abs() <= model.rounding_error
  }

  reported = if worst.is_empty() { 0.0 } else { F64(worst[0].distance.units) / 1000.0 }
  expect (model.largest_gap(original, smaller) - reported).abs() <= model.rounding_error
}

fn why_over(kept: [Text], limit: Int) -> Text {
  demands = Parts { rest: 0, kept: Set.of(kept) }
  joints_shortfall(simplifier.simplify(arm(), demands, limit), demands, limit)
}

test "a missed limit is blamed on strings and kept joints only if they alone pass it" {
  expect why_over(["elbow"], 1)
    .ends_with("3 joints remain, over the limit of 1, as 2 have strings or are kept")
  expect why_over(["elbow"], 2).ends_with("as every further removal was rejected")

  // The wrist has a string too, and counts once.
  expect why_over(["wrist"], 1).ends_with("as every further removal was rejected")
}

test "with a list, the report gives the shares, and a row for each line and the rest" {
  demands = Parts {
    lines: [Line { name: "wrist", tolerance: 0 }, Line { name: "elbow", tolerance: 4 }],
    rest: 1_000,
    is_listed: true,
  }

  expect simplification(arm(), simplifier.simplify(arm(), demands, 1), demands) == """
    Removed 2 of 3 joints, which leaves 1.

    removed   weights to      mm  used
    elbow     wrist        0.000    0%
    shoulder  wrist       70.711   89%

    part         allowed      mm
    wrist          0.000   0.000
    elbow          4.000   3.536
    (the rest)  1000.000  70.711

    differs most at  point  pose        mm
    shoulder             0  1 wave  70.711
    elbow                1  1 wave   3.536

    """
}

test "by the plain player, each line has the worst distance of its own points" (
  recipe: Recipe,
  seed: u32,
) {
  (original, demands) = (recipe.figure(), recipe.parts(seed))
  smaller = simplifier.simplify(original, demands, 1).figure
  var expected = List.filled(demands.lines.size + 1, 0.0)
  for at in 0..original.points.size {
    line = model.source(original, demands, at) else demands.lines.size
    expected[line] = max(expected[line], model.point_gap(original, smaller, at))
  }

  for line, distance in worst_of_lines(original, smaller, demands) {
    expect (F64(distance) - expected[line]).abs() <= model.rounding_error
  }
}

test "after trimming, the report counts the points, and gives the trimmed figure's distances" {
  demands = Parts { lines: [Line { name: "elbow", tolerance: 20 }], rest: 1, is_listed: true }
  outcome = simplifier.simplify(arm(), demands, 1).after_trimming(1)
  expect simplification(arm(), outcome, demands) == """
    Removed 1 of 3 joints, which leaves 2.
    Trimmed 1 of 4 points.

    removed  weights to     mm  used
    elbow    wrist       0.000    0%

    rejected  weights to      mm   used
    shoulder  wrist       70.711  7072%

    part        allowed     mm
    elbow        20.000  3.536
    (the rest)    1.000  0.000

    differs most at  point  pose       mm
    elbow                1  1 wave  3.536

    """
}

test "the count of trimmed points may be 0, of one point, or in the thousands" {
  (count, limit, line) = each(
    (1, 2, "Trimmed 0 of 1 point."),
    (1, 1, "Trimmed 1 of 1 point."),
    (1_200, 1, "Trimmed 1,200 of 1,200 points."),
  )
  original = Figure.new(arm().joints, arm().poses, List.filled(count, arm().points[1]))
  outcome = simplifier.simplify(original, parts.uniform(0), 3).after_trimming(limit)
  expect headline(original, outcome) == "Removed 0 of 3 joints, which leaves 3.\n{line}\n"
}

type Thousandths = Int where 1 <= it <= 50_000
type Height = Int where -1_000_000 <= it <= 1_000_000

test "a distance has one number, in every table and against its tolerance, and a half goes up" (
  nod: i8,
  drop: Thousandths,
  height: Height,
) {
  // With these weights, many distances are on a half, and some are only 1e-7 mm from one.
  weight = each(5_000, 2_500, 1_275, 3_333, 4_999, 5_001)
  original = talker(F64(nod), F64(drop) / 1000.0, F64(height), weight)
  exact = compare.Distance.units((drop * weight + 5_000) / 10_000)

  demands = parts.uniform(exact)
  outcome = simplifier.simplify(original, demands, 1)
  expect outcome.removed.map(row => (row.distance, row.share.distance)) == [(exact, exact)]
  expect worst_of_lines(original, outcome.figure, demands) == [exact]
  if exact == 0 { return }

  expect worst_parts(original, outcome.figure).map(row => row.distance) == [exact]
  expect not compare.is_within(original, outcome.figure, [exact - 0.001])
  expect simplifier.simplify(original, parts.uniform(exact - 0.001), 1).rejected
      .map(row => row.distance)
    == [exact]
}
