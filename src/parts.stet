// What the theater asks of each part of the body.
import ./compare { Distance }
import ./figure { Figure, Joint, Name, Point }

pub type Tolerance = Distance where it >= 0, "can't be negative"

// A tolerance for every joint with this name, and for all that hangs below those.
pub data Line { name: Name, tolerance: Tolerance }

pub data Parts {
  lines: List<Line> = [],
  rest: Tolerance,          // the tolerance wherever no line gives one
  kept: Set<Text> = Set(),  // the names of the joints that are never removed
  is_listed: Bool = false,  // whether there was a list, even an empty one
}

pub fn uniform(tolerance: Tolerance) -> Parts { Parts { rest: tolerance } }

// Returns the joint that a point follows most, which names the part of the body that it's in.
pub fn part_of(point: Point) -> Size {
  claim any heaviest in point.influences {
    heaviest.joint == result and every other in point.influences {
      other.weight < heaviest.weight or (other.weight == heaviest.weight and other.joint >= result)
    }
  }

  heaviest = point.influences.max_by(influence => influence.weight)
    else panic("weights that add up to the total can't be empty")
  heaviest.joint
}

// Returns the nearest line at or above a joint. The rest count as one more line, after the last.
spec fn nearest_line(lines: [Line], joints: [Joint], at: Int) -> Int {
  claim 0 <= result <= lines.size
  decreases max(at, 0)

  joint = joints.get(at) else return lines.size
  if lines.find_where(line => line.name == joint.name) is some(own) { return own }

  parent = joint.parent else return lines.size
  if parent >= at { return lines.size }  // No figure has such a joint.
  nearest_line(lines, joints, parent)
}

// Returns the line that a point takes its tolerance from, or `lines.size` for the rest.
pub spec fn Parts.source(self, original: Figure, point: Point) -> Int {
  nearest_line(@lines, original.joints, part_of(point))
}

// Returns each point's source.
pub fn Parts.sources(self, original: Figure) -> List<Size> {
  claim result.size == original.points.size
  claim every at, point in original.points { result[at] == @source(original, point) }

  var named = Map<Text, Size>()
  for at, line in @lines {
    // The map has the first line for each name so far.
    invariant every done in 0..at { named.has(@lines[done].name) }
    invariant every name, first in named { @lines.find_where(other => other.name == name) == first }

    if not named.has(line.name) { named[line.name] = at }
  }

  // Parents come first, so one pass is enough.
  var nearest = List<Size>()
  for at, joint in original.joints {
    invariant nearest.size == at
    invariant every done, line in nearest { line == nearest_line(@lines, original.joints, done) }

    above = if joint.parent is some(parent) { nearest[parent] } else { @lines.size }
    nearest.push(named.get(joint.name) else above)
  }

  original.points.map(point => nearest[part_of(point)])
}

// Returns each point's own tolerance. Points keep their numbers, so it serves after removals too.
pub fn Parts.tolerances(self, original: Figure) -> List<Tolerance> {
  claim result.size == original.points.size
  claim every at, point in original.points {
    source = @source(original, point)
    result[at] == if source < @lines.size { @lines[source].tolerance } else { @rest }
  }

  @sources(original)
    .map(source => if source < @lines.size { @lines[source].tolerance } else { @rest })
}
