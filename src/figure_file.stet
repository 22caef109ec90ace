// Reads and writes the binary format that FORMAT.md describes.
import crc
import cursor { Cursor }
import vectors { vec3 }
import ./figure { Figure, Influence, Invalid, Joint, Name, Point, Pose, Weight }
import ./motion { Motion, Rotation, Vector }

const magic = "MRNT"
const version = 1
const no_parent = 0xffff
const checksum_size = 4

pub fn encode(figure: Figure) -> List<u8> {
  var out = copy magic.bytes
  out.put_le16(version)
  out.put_le16(u16(figure.joints.size))
  out.put_le32(u32(figure.poses.size))
  out.put_le32(u32(figure.points.size))
  for joint in figure.joints {
    put_name(edit out, joint.name)
    out.put_le16(u16(joint.parent else no_parent))
    out.push(u8(joint.has_string))
    put_vector(edit out, joint.pivot)
  }

  for pose in figure.poses {
    put_name(edit out, pose.name)
    for move in pose.motions {
      for part in move.turn.parts { out.put_le64(part.bits()) }
      put_vector(edit out, move.shift)
    }
  }

  for point in figure.points {
    put_vector(edit out, point.position)
    out.put_le16(u16(point.influences.size))
    for influence in point.influences {
      out.put_le16(u16(influence.joint))
      out.put_le16(u16(influence.weight))
    }
  }

  out.put_le32(crc.crc32(0, out))
  out
}

fn put_name(edit out: List<u8>, name: Name) {
  out.push(u8(name.size))
  out.extend(name)
}

fn put_vector(edit out: List<u8>, vector: Vector) {
  for part in [vector.x, vector.y, vector.z] { out.put_le64(part.bits()) }
}

pub fn decode(file: [u8]) -> Figure {
  if not file.starts_with(magic) { fail invalid("it isn't a figure file") }
  if file.le16(magic.size) is some(found) and found != version {
    fail invalid("it's in version {found} of the format, and only version {version} can be read")
  }

  end = file.size - checksum_size
  if file.le32(end) != crc.crc32(0, file[..end]) {
    fail invalid("it's damaged or cut short: its checksum is wrong")
  }

  var input = cursor.new(file[..end])
  read_figure(edit input) catch cursor.Error(_) { fail invalid("it ends in its header") }
}

fn invalid(take message: Text) -> Invalid { Invalid { message } }

fn read_figure(edit input: Cursor) -> Figure {
  _ = input.bytes(magic.size + 2)  // The magic and the version, which decode has checked.
  joint_count = input.le16()
  pose_count = input.le32()
  point_count = input.le32()

  joints = read_list("joint", joint_count, () => read_joint(edit input))
  poses = read_list("pose", pose_count, () => read_pose(edit input, joint_count))
  points = read_list("point", point_count, () => read_point(edit input))
  if not input.is_at_end() { fail invalid("there are extra bytes after its last point") }

  Figure.new(joints, poses, points)
}

// The list grows as items arrive, so a false count can't take more memory than the file does.
fn read_list<T>(
  noun: Str,
  count: Int,
  read_item: fn() -> T fails Invalid | cursor.Error,
) -> List<T> {
  var items = List<T>()
  for at in 0..count {
    item = read_item() catch e {
      fail match e {
        Invalid(problem) => invalid("{noun} {at}: {problem.message}")
        cursor.Error(_) => invalid("{noun} {at}: the file ends too soon")
      }
    }

    items.push(item)
  }

  items
}

fn read_joint(edit input: Cursor) -> Joint {
  name = read_name(edit input)
  parent = input.le16()
  flag = input.u8()
  if flag > 1 { fail invalid("its string flag isn't 0 or 1") }

  Joint {
    name,
    parent: if parent == no_parent { none } else { Int(parent) },
    has_string: flag == 1,
    pivot: read_vector(edit input, "pivot"),
  }
}

fn read_pose(edit input: Cursor, joint_count: Int) -> Pose {
  name = read_name(edit input)
  Pose { name, motions: read_list("joint", joint_count, () => read_motion(edit input)) }
}

fn read_motion(edit input: Cursor) -> Motion {
  var turn = Rotation.identity()
  for edit part in turn.parts { part = F64.from_bits(input.le64()) }
  if not motion.is_unit(turn) { fail invalid("its turn isn't a unit quaternion") }

  Motion { turn, shift: read_vector(edit input, "shift") }
}

fn read_point(edit input: Cursor) -> Point {
  position = read_vector(edit input, "position")
  var influences = List<Influence>()
  for _ in 0..input.le16() {
    joint = input.le16()
    weight =
      Weight.of(input.le16()) else fail invalid("a weight isn't from 1 to {figure.total_weight}")
    influences.push(Influence { joint, weight })
  }

  Point.new(position, influences)
}

fn read_name(edit input: Cursor) -> Name {
  size = input.u8()
  name = input.bytes(size).utf8() else fail invalid("its name isn't UTF-8")
  name
}

fn read_vector(edit input: Cursor, noun: Str) -> Vector {
  x = F64.from_bits(input.le64())
  y = F64.from_bits(input.le64())
  z = F64.from_bits(input.le64())
  vector = vec3(x, y, z)
  if not motion.is_in_range(vector) { fail invalid("its {noun} is out of range") }

  vector
}
