// Short ways to make figures in tests.
import random
import vectors { vec3 }
import ./figure { Figure, Influence, Joint, Point, Pose }
import ./motion { Motion }
import ./parts { Line, Parts, Tolerance }

// These joints and points all lie on the x axis.
pub fn joint(name: Str, parent: Size?, x: F64 = 0.0, has_string: Bool = false) -> Joint {
  Joint { name, parent, has_string, pivot: vec3(x, 0.0, 0.0) }
}

// Each pair is a joint and its weight.
pub fn point(x: F64, weights: [(Int, Int)]) -> Point {
  Point.new(vec3(x, 0.0, 0.0), weights.map(((joint, weight)) => Influence { joint, weight }))
}

pub fn pose(name: Str, take motions: List<Motion>) -> Pose { Pose { name, motions } }

// An arm whose elbow bends by a right angle, and whose wrist, which has a string, never moves.
pub fn arm() -> Figure {
  Figure.new(
    [joint("shoulder", none), joint("elbow", 0, 100.0), joint("wrist", 1, 200.0, true)],
    [
      pose("rest", [motion.still, motion.still, motion.still]),
      pose("wave", [motion.shifted(0.0, 0.0, 7.0), motion.turned(0.0, 0.0, 90.0), motion.still]),
    ],
    [
      point(50.0, [(0, 10_000)]),
      point(110.0, [(0, 2_500), (1, 7_500)]),
      point(190.0, [(1, 6_000), (2, 4_000)]),
      point(230.0, [(2, 10_000)]),
    ],
  )
}

// A root that nothing follows, and two hands with strings.
pub fn two_hands() -> Figure {
  Figure.new(
    [joint("body", none), joint("left", 0, 0.0, true), joint("right", 0, 0.0, true)],
    [pose("", [motion.still, motion.still, motion.still])],
    [point(0.0, [(1, 10_000)])],
  )
}

// No point follows the crane, so removing it costs nothing, but that shifts the hook by 5e8 mm more
// than `reach`. Removing the bell costs 2 mm.
pub fn crane(reach: F64) -> Figure {
  Figure.new(
    [
      joint("base", none, 0.0, true),
      joint("crane", 0),
      joint("hook", 1, 0.0, true),
      joint("bell", 0),
    ],
    [
      pose("rest", List.filled(4, motion.still)),
      pose("far", [
        motion.still,
        motion.shifted(5e8, 0.0, 0.0),
        motion.shifted(reach, 0.0, 0.0),
        motion.shifted(0.0, 2.0, 0.0),
      ]),
    ],
    [point(0.0, [(2, 10_000)]), point(0.0, [(3, 10_000)])],
  )
}

// Joints a and b each lift the only point by 3 mm.
pub fn double_lift(b_has_string: Bool) -> Figure {
  Figure.new(
    [joint("base", none, 0.0, true), joint("a", 0), joint("b", 0, 0.0, b_has_string)],
    [pose("up", [motion.still, motion.shifted(0.0, 6.0, 0.0), motion.shifted(0.0, 6.0, 0.0)])],
    [point(0.0, [(1, 5_000), (2, 5_000)])],
  )
}

// A head, and an eyelid that the only point follows. There's a pose for each of the eyelid's lifts.
pub fn winker(lifts: [F64]) -> Figure {
  Figure.new(
    [joint("head", none, 0.0, true), joint("eyelid", 0)],
    lifts.map(lift => pose("", [motion.still, motion.shifted(0.0, lift, 0.0)])),
    [point(0.0, [(1, 10_000)])],
  )
}

// A head that nods by some degrees, a jaw that drops, and one point with `weight` on the jaw.
pub fn talker(nod: F64, drop: F64, height: F64, weight: Int) -> Figure {
  Figure.new(
    [joint("head", none, 0.0, true), joint("jaw", 0)],
    [pose("open", [motion.turned(nod, 0.0, 0.0), motion.shifted(0.0, -drop, 0.0)])],
    [
      Point.new(vec3(0.0, height, 0.0), [
        Influence { joint: 0, weight: 10_000 - weight },
        Influence { joint: 1, weight },
      ]),
    ],
  )
}

// Any value of this type makes a valid figure, so tests can generate them.
pub data Recipe { seed: u32, joint_count: Few, pose_count: PoseCount, point_count: Few }
pub type Few = Int where 1 <= it <= 7

// The ranking splits the poses into 16 batches, so this allows up to three in each.
pub type PoseCount = Int where 1 <= it <= 40

fn any_vector(edit rng: random.Rng, reach: F64) -> motion.Vector {
  vec3(rng.float() - 0.5, rng.float() - 0.5, rng.float() - 0.5) * (2.0 * reach)
}

// Some joints hardly move and some move a lot, so that a tolerance allows only some removals. A
// turn may have either sign, and be as far from unit length as the format allows.
fn any_motion(edit rng: random.Rng, liveliness: F64) -> Motion {
  angles = any_vector(edit rng, liveliness)
  scale = [1.0, -1.0, 0.995, 1.0049][rng.below(4)]
  var turn = motion.turned(angles.x, angles.y, angles.z).turn
  for edit part in turn.parts { part *= scale }
  Motion { turn, shift: any_vector(edit rng, liveliness) }
}

fn any_point(edit rng: random.Rng, joint_count: Int) -> Point {
  var weights = List.filled(joint_count, 0), left = 10_000
  for _ in 0..rng.below(4) {
    weight = rng.below(left)
    weights[rng.below(joint_count)] += weight
    left -= weight
  }

  weights[rng.below(joint_count)] += left
  var influences = List<Influence>()
  for joint, weight in weights {
    if weight > 0 { influences.push(Influence { joint, weight }) }
  }

  Point.new(any_vector(edit rng, 100.0), influences)
}

pub fn Recipe.figure(self) -> Figure {
  var rng = random.new(u64(@seed))
  joints = List.filled_by(@joint_count, at => Joint {
    name: "joint {at}",
    parent: if at == 0 { none } else { rng.below(at) },
    has_string: rng.below(5) == 0,
    pivot: any_vector(edit rng, 100.0),
  })

  liveliness = List.filled_by(@joint_count, _ => [0.0, 0.5, 3.0, 90.0][rng.below(4)])
  poses = List.filled_by(@pose_count, at => {
    pose("pose {at}", liveliness.map(amount => any_motion(edit rng, amount)))
  })

  Figure.new(joints, poses, List.filled_by(@point_count, _ => any_point(edit rng, @joint_count)))
}

// A figure with one or two joints that have many children, and enough points for a quick ranking to
// make estimates. If it's `blocky`, joints only shift by whole millimeters, so many costs tie.
pub fn Recipe.crowd(self, blocky: Bool) -> Figure {
  var rng = random.new(u64(@seed))

  // The root comes first, then the hubs, and then the leaves, which are dealt out among the hubs.
  (count, hubs) = (32 + @joint_count, 1 + rng.below(2))
  first_leaf = 1 + hubs
  joints = List.filled_by(count, at => Joint {
    name: "joint {at}",
    parent: if at == 0 {
      none
    } else {
      if at < first_leaf { rng.below(at) } else { 1 + at % hubs }
    },
    has_string: at >= first_leaf and rng.below(8) == 0,
    pivot: any_vector(edit rng, 100.0),
  })

  liveliness = List.filled_by(count, _ => [0.0, 0.5, 0.5, 3.0][rng.below(4)])
  poses = List.filled_by(1 + @pose_count % 3, _ => {
    pose("", liveliness.map(amount => {
      if blocky {
        motion.shifted(F64(rng.below(3)), 0.0, 0.0)
      } else {
        any_motion(edit rng, amount)
      }
    }))
  })

  // Estimates only pay off for a hub with about 45 points or more, or 130 if there are two hubs,
  // since each then has half as many heirs. These counts are safely above that.
  enough = if hubs == 1 { 100 } else { 400 }
  points = List.filled_by(enough + 10 * @point_count, _ => {
    weight = 1_000 + 2_000 * rng.below(5)
    Point.new(any_vector(edit rng, 100.0), [
      Influence { joint: 1 + rng.below(hubs), weight },
      Influence { joint: first_leaf + rng.below(count - first_leaf), weight: 10_000 - weight },
    ])
  })

  Figure.new(joints, poses, points)
}

// The tolerances suit the joints' liveliness, and are few, so that some are equal.
fn any_tolerance(edit rng: random.Rng) -> Tolerance {
  choices: [Tolerance; 7] = [0, 0.001, 1, 3, 10, 100, 1_000]
  choices[rng.below(7)]
}

// Gives some of the figure's joints their own tolerances, and keeps a few.
pub fn Recipe.parts(self, seed: u32) -> Parts {
  var rng = random.new(u64(seed)), lines = List<Line>(), kept = Set<Text>()
  for at in 0..@joint_count {
    if rng.below(6) == 0 { _ = kept.add("joint {at}") }
    if rng.below(2) == 0 {
      lines.push(Line { name: "joint {at}", tolerance: any_tolerance(edit rng) })
    }
  }

  rng.shuffle(edit lines)
  Parts { lines, rest: any_tolerance(edit rng), kept, is_listed: true }
}
