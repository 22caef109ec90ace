// An animated figure. Only this module can make or change one, so every figure keeps these rules.
import ./motion { Motion, Vector }

pub const total_weight = 10_000
pub const max_joints = 65_535

pub type Name = Text where it.size <= 255
pub type Position = Vector where motion.is_in_range(it)
pub type Weight = Int where 1 <= it <= total_weight

// Joints are known by their places in the figure's list. Positions are those of the figure at rest.
pub data Joint { name: Name, parent: Size?, has_string: Bool, pivot: Position }
pub data Pose { name: Name, motions: List<Motion> }
pub data Influence { joint: Size, weight: Weight }

pub data Invalid { message: Text }

pub type Point { pub readonly position: Position, pub readonly influences: List<Influence> }
  claim @influences.sum(influence => influence.weight) == total_weight
  claim is_ascending(@influences)

spec fn is_ascending(influences: [Influence]) -> Bool {
  every later in 0..influences.size {
    every earlier in 0..later { influences[earlier].joint < influences[later].joint }
  }
}

pub fn Point.new(position: Position, take influences: List<Influence>) -> Point {
  total = influences.sum(influence => influence.weight)
  if total != total_weight {
    fail Invalid { message: "its weights add up to {total}, and not {total_weight}" }
  }

  for at in 1..influences.size {
    invariant is_ascending(influences[..at])

    if influences[at - 1].joint >= influences[at].joint {
      fail Invalid { message: "its joints are repeated or out of order" }
    }
  }

  Point { position, influences }
}

pub type Figure {
  pub readonly joints: List<Joint>,
  pub readonly poses: List<Pose>,
  pub readonly points: List<Point>,
}
  claim 1 <= @joints.size <= max_joints and @poses.size >= 1 and @points.size >= 1
  // The first joint is the only root, and every other comes after its parent.
  claim every at, joint in @joints {
    if joint.parent is some(parent) { parent < at } else { at == 0 }
  }
  claim every pose in @poses { pose.motions.size == @joints.size }
  claim every point in @points {
    every influence in point.influences { influence.joint < @joints.size }
  }

pub fn Figure.new(
  take joints: List<Joint>,
  take poses: List<Pose>,
  take points: List<Point>,
) -> Figure {
  if joints.is_empty() or poses.is_empty() or points.is_empty() {
    fail Invalid { message: "a figure needs at least one joint, one pose and one point" }
  }

  if joints.size > max_joints {
    fail Invalid { message: "there are over {max_joints} joints" }
  }

  for at, joint in joints {
    if joint.parent is some(parent) {
      if parent >= at {
        fail Invalid { message: "joint {at}: its parent doesn't precede it" }
      }
    } else if at > 0 {
      fail Invalid { message: "joint {at}: only the first joint may have no parent" }
    }
  }

  if poses.find_where(pose => pose.motions.size != joints.size) is some(at) {
    fail Invalid { message: "pose {at}: it needs one motion for each joint" }
  }

  for at, point in points {
    if point.influences.any(influence => influence.joint >= joints.size) {
      fail Invalid { message: "point {at}: it follows a joint that doesn't exist" }
    }
  }

  Figure { joints, poses, points }
}
