// Slow, plain models of how a pose is played, which tolerance a point has, and how a point is
// trimmed. They're written from the rules, and call none of the program's code for those jobs.
import vectors { vec3 }
import ./figure { Figure, Influence, Point }
import ./motion { Rotation, Vector }
import ./parts { Parts, Tolerance }
import ./shares { Share }

// How many millimeters the model's arithmetic and the program's may differ by.
pub const float_error = 1e-6

// The program rounds a distance to the nearest 0.001 mm, and the model doesn't. So the two may be
// this far apart, and a point that the program accepts may be this far past its tolerance.
pub const rounding_error = 0.0005 + float_error

// A point that the program rejects is more than this far past its tolerance.
pub const least_excess = 0.0005 - float_error

// Rodrigues' formula, from the quaternion's axis and angle.
fn rotated(p: Vector, turn: Rotation) -> Vector {
  [x, y, z, w] = turn.parts
  sine = vec3(x, y, z).length()
  if sine == 0.0 { return p }

  axis = vec3(x, y, z) / sine
  angle = 2.0 * sine.atan2(w)
  p * angle.cos() + axis.cross(p) * angle.sin() + axis * (axis.dot(p) * (1.0 - angle.cos()))
}

pub fn place(figure: Figure, pose: Int, joint: Int, p: Vector) -> Vector {
  pivot = figure.joints[joint].pivot
  own = figure.poses[pose].motions[joint]
  moved = pivot + own.shift + rotated(p - pivot, own.turn)
  if figure.joints[joint].parent is some(parent) {
    place(figure, pose, parent, moved)
  } else {
    moved
  }
}

pub fn position(figure: Figure, pose: Int, point: Int) -> Vector {
  var sum = vec3(0.0, 0.0, 0.0)
  for influence in figure.points[point].influences {
    sum += place(figure, pose, influence.joint, figure.points[point].position)
      * F64(influence.weight)
  }

  sum / 10_000.0
}

// Returns how far one point is from its place in the original in one pose, in millimeters.
pub fn gap(original: Figure, simplified: Figure, pose: Int, point: Int) -> F64 {
  (position(original, pose, point) - position(simplified, pose, point)).length()
}

// Returns the furthest that one point is from its place in the original, in any pose.
pub fn point_gap(original: Figure, simplified: Figure, point: Int) -> F64 {
  var largest = 0.0
  for pose in 0..original.poses.size {
    largest = max(largest, gap(original, simplified, pose, point))
  }

  largest
}

// Returns the furthest that any point is from its place in the original, in any pose.
pub fn largest_gap(original: Figure, simplified: Figure) -> F64 {
  var largest = 0.0
  for point in 0..original.points.size {
    largest = max(largest, point_gap(original, simplified, point))
  }

  largest
}

// Returns the line that a point takes its tolerance from, or none if it's one of the rest.
pub fn source(original: Figure, demands: Parts, point: Int) -> Size? {
  var joint = 0
  for other in 0..original.joints.size {
    if original.points[point].weight_on(other) > original.points[point].weight_on(joint) {
      joint = other
    }
  }

  loop {
    for at, line in demands.lines {
      if line.name == original.joints[joint].name { return at }
    }

    joint = try original.joints[joint].parent
  }
}

pub fn tolerance(original: Figure, demands: Parts, point: Int) -> Tolerance {
  if source(original, demands, point) is some(at) {
    demands.lines[at].tolerance
  } else {
    demands.rest
  }
}

// Returns the furthest that any point gets past its own tolerance, in millimeters.
pub fn largest_excess(original: Figure, simplified: Figure, demands: Parts) -> F64 {
  var largest = 0.0
  for point in 0..original.points.size {
    allowed = F64(tolerance(original, demands, point))
    largest = max(largest, point_gap(original, simplified, point) - allowed)
  }

  largest
}

// The tests' lengths are small enough for floats to order their shares exactly.
pub fn fraction(share: Share) -> F64 {
  if share.distance == 0 { 0.0 } else { F64(share.distance.units) / F64(share.tolerance.units) }
}

pub fn trimmed(figure: Figure, limit: Int) -> Figure {
  Figure.new(figure.joints, figure.poses, figure.points.map(point => {
    var influences = List<Influence>()
    for joint, weight in trimmed_weights(point, figure.joints.size, limit) {
      if weight > 0 { influences.push(Influence { joint, weight }) }
    }

    Point.new(point.position, influences)
  }))
}

// Returns the weight that a trimmed point has on each of a figure's joints.
pub fn trimmed_weights(point: Point, joint_count: Int, limit: Int) -> List<Int> {
  var left = List.filled_by(joint_count, joint => point.weight_on(joint))
  var kept = List.filled(joint_count, 0)
  for _ in 0..min(limit, point.influences.size) {
    joint = first_largest(left)
    kept[joint] = replace(edit left[joint], 0)
  }

  whole = kept.sum()
  var weights = kept.map(weight => weight * 10_000 / whole)
  var lost = kept.map(weight => weight * 10_000 % whole)
  while weights.sum() < 10_000 {
    joint = first_largest(lost)
    weights[joint] += 1
    lost[joint] = 0
  }

  weights
}

fn first_largest(numbers: [Int]) -> Int {
  var best = 0
  for at, number in numbers {
    if number > numbers[best] { best = at }
  }

  best
}
