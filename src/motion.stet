// How one joint moves in one pose. All lengths are in millimeters.
import vectors { vec3 }
import extra/space

pub type Vector = vectors.Vec3<F64>
pub type Rotation = space.Quat<F64>

// The format's limit, which is 1,000 km. It keeps every sum along a chain of joints finite.
const max_coordinate = 1e9

// Returns false for a NaN too.
pub fn is_in_range(vector: Vector) -> Bool {
  vector.x.abs() <= max_coordinate
    and vector.y.abs() <= max_coordinate
    and vector.z.abs() <= max_coordinate
}

// This leaves room for an exporter that rounds its numbers.
pub fn is_unit(turn: Rotation) -> Bool {
  [x, y, z, w] = turn.parts
  0.99 <= x * x + y * y + z * z + w * w <= 1.01
}

// A joint turns about its own pivot and then shifts. Its parent's motion carries it from there.
pub data Motion { turn: Rotation, shift: Vector } where is_unit(turn) and is_in_range(shift)

pub const still = Motion {
  turn: Rotation { parts: [0.0, 0.0, 0.0, 1.0] },
  shift: vec3(0.0, 0.0, 0.0),
}

fn Motion.unit_turn(self) -> Rotation {
  @turn.normalize() else panic("a motion's turn is close to unit length")
}

// Returns what this motion does to the space around a joint with that pivot.
pub fn Motion.about(self, pivot: Vector) -> space.Pose<F64> {
  turn = @unit_turn()
  space.Pose { turn, at: pivot + @shift - turn.rotate(pivot) }
}

// Returns the one motion that takes a child where its own and its parent's took it together.
// Returns none if the shift would be too long for the format.
pub fn fold(parent: Motion, parent_pivot: Vector, child: Motion, child_pivot: Vector) -> Motion? {
  turn = parent.unit_turn().times(child.unit_turn())
  shift = parent.about(parent_pivot).transform_point(child_pivot + child.shift) - child_pivot
  if is_unit(turn) and is_in_range(shift) { Motion { turn, shift } } else { none }
}

// Returns a turn about the joint's own x, then y, then z, by angles in degrees.
pub fn turned(x: F64, y: F64, z: F64) -> Motion {
  turn = Rotation.from_euler(:xyz, x.to_radians(), y.to_radians(), z.to_radians())
  Motion { ..still, turn }
}

pub fn shifted(x: F64, y: F64, z: F64) -> Motion { Motion { ..still, shift: vec3(x, y, z) } }
