// Plays a figure's poses, as FORMAT.md says that a player does.
import extra/space
import ./figure { Figure, Point }
import ./motion { Vector }

// Takes a position in the figure at rest to where one joint puts it in one pose.
pub type Placement = space.Affine<F64>

// Returns each joint's placement. Parents come first, so one pass is enough.
pub fn placements(figure: Figure, pose: Int) -> List<Placement> {
  require 0 <= pose < figure.poses.size

  claim result.size == figure.joints.size

  // Each joint makes its own motion in this pose, about its own pivot, and its parent carries it.
  claim every at, joint in figure.joints {
    own = figure.poses[pose].motions[at].about(joint.pivot).to_affine()
    identical(
      result[at],
      if joint.parent is some(parent) { result[parent].times(own) } else { own },
    )
  }

  var placed = List<Placement>()
  for at, joint in figure.joints {
    own = figure.poses[pose].motions[at].about(joint.pivot).to_affine()
    placed.push(if joint.parent is some(parent) { placed[parent].times(own) } else { own })
  }

  placed
}

// Returns how much of a point a weight stands for, from 0 to 1.
pub fn weight_fraction(weight: Int) -> F64 { F64(weight) * (1.0 / F64(figure.total_weight)) }

pub fn locate(point: Point, placed: [Placement]) -> Vector {
  var sum = Vector.zero()
  for influence in point.influences {
    sum += placed[influence.joint].transform_point(point.position)
      * weight_fraction(influence.weight)
  }

  sum
}

// Returns where one point of a figure is in one pose.
pub spec fn position(figure: Figure, pose: Int, point: Int) -> Vector {
  require 0 <= pose < figure.poses.size, 0 <= point < figure.points.size

  locate(figure.points[point], placements(figure, pose))
}
