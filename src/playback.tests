import vectors { vec3 }
import ./builders { Recipe, arm }
import ./model

test "a bent elbow carries the hand, and pulls on a point that it shares" {
  bent = arm()
  placed = placements(bent, 1)
  expect (locate(bent.points[3], placed) - vec3(100.0, 130.0, 7.0)).length() < 1e-9
  expect (locate(bent.points[1], placed) - vec3(102.5, 7.5, 7.0)).length() < 1e-9
}

test "each point's position agrees with a plain player" (recipe: Recipe) {
  puppet = recipe.figure()
  for pose in 0..puppet.poses.size {
    for at, point in puppet.points {
      gap = locate(point, placements(puppet, pose)) - model.position(puppet, pose, at)
      expect gap.length() < 1e-9
    }
  }
}
