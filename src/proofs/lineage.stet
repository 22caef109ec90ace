// Shows by induction that removals keep a figure's descent from the original.
part of lineage

pub proof fn descends_from_itself(original: Figure) {
  claim descends(original, original, range_list(0, original.joints.size))
}

pub proof fn descends_after_removal(
  original: Figure,
  before: Figure,
  after: Figure,
  origins: [Int],
  removed: Size,
  heir: Size,
) {
  require descends(original, before, origins)
  require before.allows(removed, heir), figure.is_removal(before, after, removed, heir)

  claim removed < origins.size and descends(original, after, origins.without(removed))

  fewer = origins.without(removed)
  ancestry_after_removal(original.joints, before.joints, after.joints, origins, fewer, removed)
}

proof fn ancestry_after_removal(
  original: [Joint],
  before: [Joint],
  after: [Joint],
  origins: [Int],
  fewer: [Int],
  removed: Size,
) {
  require keeps_joints(original, before, origins), keeps_ancestry(original, before, origins)
  require figure.drops_joint(before, after, removed), fewer.size == after.size
  require every at in 0..fewer.size { fewer[at] == origins[figure.old_place(at, removed)] }
  require every joint in 0..original.size {
    fewer.has(joint) == (origins.has(joint) and joint != origins[removed])
  }

  claim keeps_ancestry(original, after, fewer)

  prove every at, joint in after {
    ancestor = nearest_ancestor(original, fewer, fewer[at])
    if joint.parent is some(parent) {
      parent < at and ancestor == fewer[parent]
    } else {
      ancestor is none
    }
  } by {
    ancestor_after_removal(original, origins, fewer, origins[removed], fewer[at])
  }
}

// A joint's nearest ancestor only changes if it's the one that's gone, and then to that one's.
proof fn ancestor_after_removal(
  joints: [Joint],
  remaining: [Int],
  fewer: [Int],
  gone: Int,
  joint: Int,
) {
  require every other in 0..joints.size {
    fewer.has(other) == (remaining.has(other) and other != gone)
  }

  claim nearest_ancestor(joints, fewer, joint)
    == if nearest_ancestor(joints, remaining, joint) == gone {
      nearest_ancestor(joints, remaining, gone)
    } else {
      nearest_ancestor(joints, remaining, joint)
    }

  decreases max(joint, 0)

  if 0 <= joint < joints.size and joints[joint].parent is some(parent) and parent < joint {
    ancestor_after_removal(joints, remaining, fewer, gone, parent)
  }
}
