// An animated figure. Only this module can make or change one, so every figure keeps these rules.
part proofs/figure

import decimal
import ./motion { Motion, Vector }

pub const total_weight = 10_000
pub const max_joints = 65_535

pub type Name = Text where it.size <= 255
pub type Position = Vector where motion.is_in_range(it)
pub type Weight = Int where 1 <= it <= total_weight
pub type JointLimit = Int where it >= 1

// Joints are known by their places in the figure's list. Positions are those of the figure at rest.
pub data Joint { name: Name, parent: Size?, has_string: Bool, pivot: Position }
pub data Pose { name: Name, motions: List<Motion> }
pub data Influence { joint: Size, weight: Weight }

pub data Invalid { message: Text }

pub type Point { pub readonly position: Position, pub readonly influences: List<Influence> }
  claim @influences.sum(influence => influence.weight) == total_weight
  claim is_ascending(@influences)

spec fn is_ascending(influences: [Influence]) -> Bool {
  every later in 0..influences.size {
    every earlier in 0..later { influences[earlier].joint < influences[later].joint }
  }
}

pub fn Point.new(position: Position, take influences: List<Influence>) -> Point {
  total = influences.sum(influence => influence.weight)
  if total != total_weight {
    fail Invalid { message: "its weights add up to {total}, and not {total_weight}" }
  }

  for at in 1..influences.size {
    if influences[at - 1].joint >= influences[at].joint {
      fail Invalid { message: "its joints are repeated or out of order" }
    }
  }

  Point { position, influences }
}

pub type Figure {
  pub readonly joints: List<Joint>,
  pub readonly poses: List<Pose>,
  pub readonly points: List<Point>,
}
  claim 1 <= @joints.size <= max_joints and @poses.size >= 1 and @points.size >= 1
  // The first joint is the only root, and every other comes after its parent.
  claim every at, joint in @joints {
    if joint.parent is some(parent) { parent < at } else { at == 0 }
  }
  claim every pose in @poses { pose.motions.size == @joints.size }
  claim every point in @points {
    every influence in point.influences { influence.joint < @joints.size }
  }

pub fn Figure.new(
  take joints: List<Joint>,
  take poses: List<Pose>,
  take points: List<Point>,
) -> Figure {
  if joints.is_empty() or poses.is_empty() or points.is_empty() {
    fail Invalid { message: "a figure needs at least one joint, one pose and one point" }
  }

  if joints.size > max_joints {
    fail Invalid { message: "there are over {max_joints} joints" }
  }

  for at, joint in joints {
    if joint.parent is some(parent) {
      if parent >= at {
        fail Invalid { message: "joint {at}: its parent doesn't precede it" }
      }
    } else if at > 0 {
      fail Invalid { message: "joint {at}: only the first joint may have no parent" }
    }
  }

  if poses.find_where(pose => pose.motions.size != joints.size) is some(at) {
    fail Invalid { message: "pose {at}: it needs one motion for each joint" }
  }

  for at, point in points {
    if point.influences.any(influence => influence.joint >= joints.size) {
      fail Invalid { message: "point {at}: it follows a joint that doesn't exist" }
    }
  }

  Figure { joints, poses, points }
}

// Returns, for each joint, those that could inherit its weights: its parent first, and then its
// children. There are none if it has a string, or if it's the root and removing it would split the
// tree. This runs before every removal, so it can't afford a search for each joint.
pub fn Figure.all_heirs(self) -> List<List<Size>> {
  claim result.size == @joints.size
  claim every heirs in result { is_rising(heirs) }
  claim every joint, heirs in result {
    every heir in heirs { @allows(joint, heir) }
  }

  claim every joint, heirs in result {
    every heir in 0..@joints.size {
      if @allows(joint, heir) { heirs.has(heir) }
    }
  }

  prove if @joints.size > 1 { @joints[1].parent == 0 }
  can_remove_root = @can_remove(0)
  var all = List.filled_by(@joints.size, _ => List<Size>())
  for child, joint in @joints {
    // The lists hold just the allowed removals among the joints before this one.
    invariant every at, heirs in all {
      every heir in heirs { at < child and heir < child and @allows(at, heir) }
    }

    invariant every at in 0..child {
      every heir in 0..child {
        if @allows(at, heir) { all[at].has(heir) }
      }
    }

    parent = joint.parent else continue
    if not joint.has_string { all[child].push(parent) }
    if not @joints[parent].has_string and (parent > 0 or can_remove_root) {
      all[parent].push(child)
    }
  }

  all
}

pub spec fn is_rising(joints: [Size]) -> Bool {
  every later in 0..joints.size {
    every earlier in 0..later { joints[earlier] < joints[later] }
  }
}

// The joint has no string, and the heir is its parent or its child. A root's is its only child.
pub spec fn Figure.allows(self, removed: Size, heir: Size) -> Bool {
  removed < @joints.size
    and heir < @joints.size
    and not @joints[removed].has_string
    and if @joints[removed].parent is some(parent) {
      heir == parent or @joints[heir].parent == removed
    } else {
      every at, joint in @joints { (joint.parent == removed) == (at == heir) }
    }
}

fn Figure.can_remove(self, joint: Size) -> Bool {
  // The second joint is always a child of the root, so it has to be the only one.
  joint < @joints.size
    and not @joints[joint].has_string
    and (joint > 0
      or (@joints.size > 1 and every at in 2..@joints.size { @joints[at].parent != 0 }))
}

// Returns the place that a remaining joint moves to when another is removed.
fn new_place(joint: Size, removed: Size) -> Size {
  if joint > removed { joint - 1 } else { joint }
}

pub spec fn string_names(joints: [Joint]) -> [Name] {
  joints.filter(joint => joint.has_string).map(joint => joint.name)
}

// Returns the place that a remaining joint had before another was removed.
pub spec fn old_place(joint: Int, removed: Int) -> Int {
  if joint >= removed { joint + 1 } else { joint }
}

spec fn weight_in(influences: [Influence], joint: Int) -> Int {
  influences.sum(influence => if influence.joint == joint { influence.weight } else { 0 })
}

// The point is where it was. The heir gains the removed joint's weight, and no other weight
// changes.
pub spec fn passes_weight(before: Point, after: Point, removed: Int, heir: Int) -> Bool {
  identical(after.position, before.position) and every joint in 0..max_joints {
    was = old_place(joint, removed)
    gained = if was == heir { weight_in(before.influences, removed) } else { 0 }
    weight_in(after.influences, joint) == weight_in(before.influences, was) + gained
  }
}

// The other joints keep their order, names, strings and pivots. An orphan goes to its grandparent.
pub spec fn drops_joint(before: [Joint], after: [Joint], removed: Size) -> Bool {
  removed < before.size and after.size == before.size - 1 and every at, joint in after {
    was = before[old_place(at, removed)]
    wanted = if was.parent == removed { before[removed].parent } else { was.parent }
    is_same_joint(joint, was)
      and if joint.parent is some(parent) {
        wanted is some(above) and above == old_place(parent, removed)
      } else {
        wanted is none
      }
  }
}

pub spec fn is_same_joint(a: Joint, b: Joint) -> Bool {
  a.name == b.name and a.has_string == b.has_string and identical(a.pivot, b.pivot)
}

// Returns what a joint's motion has to become. Only the removed joint's children take on its
// motion.
spec fn motion_without(joints: [Joint], pose: Pose, joint: Int, removed: Int) -> Motion? {
  require pose.motions.size == joints.size, 0 <= joint < joints.size, 0 <= removed < joints.size

  if joints[joint].parent != removed { return pose.motions[joint] }
  motion.fold(
    pose.motions[removed],
    joints[removed].pivot,
    pose.motions[joint],
    joints[joint].pivot,
  )
}

spec fn folds_pose(joints: [Joint], before: Pose, after: Pose, removed: Size) -> Bool {
  require before.motions.size == joints.size, removed < joints.size

  after.name == before.name
    and after.motions.size == joints.size - 1
    and every at, move in after.motions {
      identical(motion_without(joints, before, old_place(at, removed), removed), some(move))
    }
}

// Says all that a removal does to a figure.
pub spec fn is_removal(before: Figure, after: Figure, removed: Size, heir: Size) -> Bool {
  drops_joint(before.joints, after.joints, removed)
    and after.poses.size == before.poses.size
    and after.points.size == before.points.size
    and every at, pose in before.poses { folds_pose(before.joints, pose, after.poses[at], removed) }
    and every at, point in before.points { passes_weight(point, after.points[at], removed, heir) }
}

// Removes a joint, folds its motion into its children, and gives its weights to `heir`. Returns
// none if a folded motion is too large for the format.
pub fn Figure.without(self, removed: Size, heir: Size) -> Figure? {
  proved require @allows(removed, heir)

  claim if result is some(smaller) { string_names(smaller.joints) == string_names(@joints) }
  claim if result is some(smaller) {
    smaller.joints.size == @joints.size - 1
      and smaller.poses.size == @poses.size
      and smaller.points.size == @points.size
  }

  claim if result is some(smaller) { is_removal(self, smaller, removed, heir) }
  claim (result is none) == any pose in @poses {
    any joint in 0..@joints.size { motion_without(@joints, pose, joint, removed) is none }
  }

  prove if @joints.size > 1 { @joints[1].parent == 0 }
  prove @can_remove(removed)
  var poses = List<Pose>()
  for pose in @poses { poses.push(try @pose_without(pose, removed)) }

  Figure {
    joints: @joints_without(removed),
    poses,
    points: @points.map(point => point.without(removed, heir)),
  }
}

fn Figure.joints_without(self, removed: Size) -> List<Joint> {
  proved require @can_remove(removed)

  claim string_names(result) == string_names(@joints)
  claim drops_joint(@joints, result, removed)

  others = @joints[..removed] + @joints[removed + 1..]
  proof strings_without(@joints, removed)
  joints = others.map(joint => {
    // An orphan goes to its grandparent.
    parent = if joint.parent == removed { @joints[removed].parent } else { joint.parent }
    Joint { ..joint, parent: parent.map(above => new_place(above, removed)) }
  })

  proof same_strings(joints, others)
  joints
}

fn Figure.pose_without(self, pose: Pose, removed: Size) -> Pose? {
  require pose.motions.size == @joints.size, removed < @joints.size

  claim if result is some(folded) { folds_pose(@joints, pose, folded, removed) }
  claim (result is none)
    == any joint in 0..@joints.size { motion_without(@joints, pose, joint, removed) is none }

  var motions = copy pose.motions
  for at, joint in @joints {
    if joint.parent == removed {
      motions[at] =
        try motion.fold(pose.motions[removed], @joints[removed].pivot, motions[at], joint.pivot)
    }
  }

  _ = motions.remove(removed)
  Pose { name: pose.name, motions }
}

pub fn Point.weight_on(self, joint: Int) -> Int {
  @influences.sum(influence => if influence.joint == joint { influence.weight } else { 0 })
}

fn Point.without(self, removed: Size, heir: Size) -> Point {
  require heir != removed

  claim passes_weight(self, result, removed, heir)

  proof weights_split(@influences, removed, heir)
  var influences = @influences.filter(other => other.joint < heir and other.joint != removed)
  inherited = @weight_on(heir) + @weight_on(removed)
  if inherited > 0 {
    influences.push(Influence { joint: heir, weight: inherited })
  }

  influences.append(@influences.filter(other => other.joint > heir and other.joint != removed))

  renumbered =
    influences.map(other => Influence { ..other, joint: new_place(other.joint, removed) })
  prove influences.sum(influence => influence.weight) == total_weight
  prove renumbered.sum(influence => influence.weight) == total_weight
  prove every joint in 0..max_joints {
    was = old_place(joint, removed)
    gained = if was == heir { weight_in(@influences, removed) } else { 0 }
    weight_in(renumbered, joint) == weight_in(@influences, was) + gained
  } by {
    weight_after_filters(@influences, removed, heir, old_place(joint, removed))
    weight_after_renumbering(influences, renumbered, removed, joint)
  }

  Point { position: @position, influences: renumbered }
}

spec fn Point.follows(self, joint: Int) -> Bool {
  any influence in @influences { influence.joint == joint }
}

spec fn outweighs(a: Influence, b: Influence) -> Bool {
  a.weight > b.weight or (a.weight == b.weight and a.joint < b.joint)
}

// The point gains no joint, and each that it keeps outweighs each that it loses.
spec fn keeps_heaviest(before: Point, after: Point) -> Bool {
  every kept in after.influences { before.follows(kept.joint) }
    and every kept in before.influences {
      every lost in before.influences {
        if after.follows(kept.joint) and not after.follows(lost.joint) { outweighs(kept, lost) }
      }
    }
}

// Each weight is less than 1 away from its exact proportion of the total.
spec fn keeps_proportions(before: Point, after: Point) -> Bool {
  whole = after.influences.sum(kept => weight_in(before.influences, kept.joint))
  every kept in after.influences {
    exact = weight_in(before.influences, kept.joint) * total_weight
    (kept.weight - 1) * whole < exact < (kept.weight + 1) * whole
  }
}

spec fn trims_point(before: Point, after: Point, limit: Int) -> Bool {
  if before.influences.size <= limit { return identical(after, before) }

  identical(after.position, before.position)
    and after.influences.size == limit
    and keeps_heaviest(before, after)
    and keeps_proportions(before, after)
}

// Says all that trimming does to a figure.
pub spec fn is_trim(before: Figure, after: Figure, limit: Int) -> Bool {
  identical(after.joints, before.joints)
    and identical(after.poses, before.poses)
    and after.points.size == before.points.size
    and every at, point in before.points { trims_point(point, after.points[at], limit) }
}

// Returns the figure with no point following more than `limit` joints.
pub fn Figure.trimmed(self, limit: JointLimit) -> Figure {
  claim is_trim(self, result, limit)
  claim every point in result.points { point.influences.size <= limit }

  Figure { joints: @joints, poses: @poses, points: @points.map(point => point.trimmed(limit)) }
}

fn Point.trimmed(self, limit: JointLimit) -> Point {
  claim trims_point(self, result, limit)

  if @influences.size <= limit { return self }

  kept = heaviest(@influences, limit)
  weights = decimal.split_by_weights(total_weight, kept.map(influence => influence.weight))
    else panic("at least one weight is kept")
  influences = List.filled_by(kept.size, at => Influence { ..kept[at], weight: weights[at] })
  proof same_weights(@influences, kept, influences)
  Point { position: @position, influences }
}

// Returns the `count` heaviest influences, in the file's order.
fn heaviest(influences: [Influence], count: Size) -> List<Influence> {
  proved require is_ascending(influences), count <= influences.size

  claim result.size == count and is_ascending(result)
  claim every kept in result { influences.has(kept) }
  claim every kept in result {
    every other in influences { result.has(other) or outweighs(kept, other) }
  }

  var kept = influences.sorted_by(influence => (-influence.weight, influence.joint))
  kept.truncate(count)
  kept.sort_by(influence => influence.joint)
  kept
}
