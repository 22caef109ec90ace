import ./builders { Recipe, joint, point, pose }
import ./model
import ./motion

// A body with a head, a cap and a bell in a chain, and two hands that share a name.
fn jester(take points: List<Point>) -> Figure {
  Figure.new(
    [
      joint("body", none),
      joint("head", 0),
      joint("cap", 1),
      joint("bell", 2),
      joint("hand", 0),
      joint("hand", 0),
    ],
    [pose("", List.filled(6, motion.still))],
    points,
  )
}

fn with_lines(lines: [(Text, Tolerance)]) -> Parts {
  Parts { lines: lines.map(((name, tolerance)) => Line { name, tolerance }), rest: 5 }
}

test "the nearest line above wins, whether it's tighter or looser, in any order" {
  puppet = jester(List.filled_by(6, at => point(0.0, [(at, 10_000)])))
  expect uniform(5).tolerances(puppet) == [5, 5, 5, 5, 5, 5]
  expect with_lines([("head", 3), ("cap", 40)]).tolerances(puppet) == [5, 3, 40, 40, 5, 5]
  expect with_lines([("cap", 0), ("head", 9)]).tolerances(puppet) == [5, 9, 0, 0, 5, 5]
  expect with_lines([("hand", 1), ("body", 7)]).tolerances(puppet) == [7, 7, 7, 7, 1, 1]
}

test "a point's part has most of its weight, and is the first in a tie" {
  puppet = jester([
    point(0.0, [(1, 4_999), (2, 5_001)]),
    point(0.0, [(1, 5_000), (2, 5_000)]),
    point(0.0, [(0, 4_000), (2, 3_000), (3, 3_000)]),  // Two joints of one line don't add up.
    point(0.0, [(0, 2_000), (2, 4_000), (4, 4_000)]),
  ])
  expect with_lines([("head", 3), ("cap", 40)]).tolerances(puppet) == [40, 3, 5, 40]
}

test "each point's tolerance agrees with climbing the tree from it" (recipe: Recipe, seed: u32) {
  original = recipe.figure()
  demands = recipe.parts(seed)
  for at, tolerance in demands.tolerances(original) {
    expect tolerance == model.tolerance(original, demands, at)
  }
}
