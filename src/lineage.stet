// What a figure still has of the original, after any number of removals. Only claims use this.
// Names needn't be unique, so joints are matched by `origins`, their numbers in the original.
part proofs/lineage

import ./figure { Figure, Joint }

pub spec fn descends(original: Figure, smaller: Figure, origins: [Int]) -> Bool {
  opaque

  keeps_joints(original.joints, smaller.joints, origins)
    and keeps_strings(original.joints, origins)
    and keeps_ancestry(original.joints, smaller.joints, origins)
    and keeps_poses_and_points(original, smaller)
}

// The joints are some of the original's, in their order, with their names, strings and pivots.
spec fn keeps_joints(original: [Joint], smaller: [Joint], origins: [Int]) -> Bool {
  origins.size == smaller.size
    and every later in 0..origins.size {
      every earlier in 0..later { origins[earlier] < origins[later] }
    }
    and every at, origin in origins {
      0 <= origin < original.size and figure.is_same_joint(smaller[at], original[origin])
    }
}

spec fn keeps_strings(original: [Joint], origins: [Int]) -> Bool {
  every at, joint in original {
    if joint.has_string { origins.has(at) }
  }
}

// Each joint hangs from its nearest remaining ancestor, and is the root only if it has none.
spec fn keeps_ancestry(original: [Joint], smaller: [Joint], origins: [Int]) -> Bool {
  origins.size == smaller.size and every at, joint in smaller {
    ancestor = nearest_ancestor(original, origins, origins[at])
    if joint.parent is some(parent) {
      parent < at and ancestor == origins[parent]
    } else {
      ancestor is none
    }
  }
}

spec fn nearest_ancestor(joints: [Joint], remaining: [Int], joint: Int) -> Int? {
  claim if result is some(ancestor) { ancestor < joint }
  decreases max(joint, 0)

  parent = try (try joints.get(joint)).parent
  if parent >= joint { return none }  // No figure has such a joint.
  if remaining.has(parent) { parent } else { nearest_ancestor(joints, remaining, parent) }
}

spec fn keeps_poses_and_points(original: Figure, smaller: Figure) -> Bool {
  smaller.poses.size == original.poses.size
    and smaller.points.size == original.points.size
    and every at, pose in original.poses { smaller.poses[at].name == pose.name }
    and every at, point in original.points {
      identical(smaller.points[at].position, point.position)
    }
}
