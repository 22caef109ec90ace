import ./builders { Recipe, joint, point, pose }
import ./model
import ./motion

// Has one pose for each height. The second point is lifted by all of it, and the first by a
// quarter.
fn lifted(heights: [F64]) -> Figure {
  Figure.new(
    [joint("base", none), joint("lift", 0)],
    heights.map(height => pose("", [motion.still, motion.shifted(0.0, height, 0.0)])),
    [point(1.0, [(0, 7_500), (1, 2_500)]), point(2.0, [(1, 10_000)])],
  )
}

test "each point's worst pose is found, and it's the first of a tie" {
  expect largest_differences(lifted([0.0, 0.0, 0.0, 0.0]), lifted([1.0, -6.0, 6.0, 2.0])) == [
    Difference { point: 0, pose: 1, distance: 1.5 },
    Difference { point: 1, pose: 1, distance: 6 },
  ]
}

test "one pose past the tolerance is too many, but one that's right on it isn't" {
  var heights = [0.0, 0.0, 0.0]
  heights[each(0..3)] = 2.0
  expect is_within(lifted([0.0, 0.0, 0.0]), lifted(heights), [2, 2])
  expect not is_within(lifted([0.0, 0.0, 0.0]), lifted(heights), [1.999, 1.999])
}

test "each point is held to its own tolerance" {
  expect is_within(lifted([0.0]), lifted([2.0]), [0.5, 2])
  expect not is_within(lifted([0.0]), lifted([2.0]), [0.499, 100])
  expect not is_within(lifted([0.0]), lifted([2.0]), [100, 1.999])
}

expect to_distance(0.0004) == 0 and to_distance(0.0006) == 0.001

test "the largest difference agrees with a plain player" (recipe: Recipe, seed: u32) {
  (first, second) = (recipe.figure(), Recipe { ..recipe, seed }.figure())
  worst = largest_differences(first, second).max_by(each_point => each_point.distance)
    else panic("a figure has a point")
  expect (F64(worst.distance.units) / 1000.0 - model.largest_gap(first, second)).abs()
    <= model.rounding_error
}

// The longest chain that the format holds, with every joint shifted as far as it can be.
fn stretched(direction: F64) -> Figure {
  far = direction * 1e9
  Figure.new(
    List.filled_by(65_535, at => joint("", if at == 0 { none } else { at - 1 })),
    [pose("", List.filled(65_535, motion.shifted(far, far, far)))],
    [point(0.0, [(65_534, 10_000)])],
  )
}

test "the furthest figures that the format holds can be measured" {
  expect 220_000_000_000_000 < gaps(stretched(1.0), stretched(-1.0), 0)[0] < 230_000_000_000_000
}
