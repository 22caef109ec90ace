// Short ways to make figures in tests.
import vectors { vec3 }
import ./figure { Figure, Influence, Joint, Point, Pose }
import ./motion { Motion }

// These joints and points all lie on the x axis.
pub fn joint(name: Str, parent: Size?, x: F64 = 0.0, has_string: Bool = false) -> Joint {
  Joint { name, parent, has_string, pivot: vec3(x, 0.0, 0.0) }
}

// Each pair is a joint and its weight.
pub fn point(x: F64, weights: [(Int, Int)]) -> Point {
  Point.new(vec3(x, 0.0, 0.0), weights.map(((joint, weight)) => Influence { joint, weight }))
}

pub fn pose(name: Str, take motions: List<Motion>) -> Pose { Pose { name, motions } }

// An arm whose elbow bends by a right angle, and whose wrist, which has a string, never moves.
pub fn arm() -> Figure {
  Figure.new(
    [joint("shoulder", none), joint("elbow", 0, 100.0), joint("wrist", 1, 200.0, true)],
    [
      pose("rest", [motion.still, motion.still, motion.still]),
      pose("wave", [motion.shifted(0.0, 0.0, 7.0), motion.turned(0.0, 0.0, 90.0), motion.still]),
    ],
    [
      point(50.0, [(0, 10_000)]),
      point(110.0, [(0, 2_500), (1, 7_500)]),
      point(190.0, [(1, 6_000), (2, 4_000)]),
      point(230.0, [(2, 10_000)]),
    ],
  )
}
