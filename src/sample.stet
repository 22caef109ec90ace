// A figure to try the tool on: Kašpárek, the jester, who is 640 mm tall and hangs from five
// strings. He faces along z, with y up and his left side at positive x.
import math { tau }
import vectors { vec3 }
import ./figure { Figure, Influence, Joint, Point, Pose }
import ./motion { Motion, Vector, turned }

// Each part runs from its pivot to its tip. Those with `is_paired` are given for the left side.
table Part | parent: Part? | pivot: [F64; 3] | tip: [F64; 3] | radius: F64 | is_paired: Bool {
  hips     | none          | [0, 280, 0]     | [0, 330, 0]   | 42          | false
  waist    | :hips         | [0, 330, 0]     | [0, 380, 0]   | 38          | false
  chest    | :waist        | [0, 380, 0]     | [0, 450, 0]   | 46          | false
  neck     | :chest        | [0, 450, 0]     | [0, 475, 0]   | 14          | false
  head     | :neck         | [0, 475, 0]     | [0, 560, 0]   | 38          | false
  jaw      | :head         | [0, 490, 15]    | [0, 480, 45]  | 12          | false
  cap      | :head         | [0, 560, 0]     | [0, 615, -15] | 20          | false
  bell     | :cap          | [0, 615, -15]   | [0, 635, -30] | 9           | false
  shoulder | :chest        | [60, 440, 0]    | [70, 350, 0]  | 14          | true
  elbow    | :shoulder     | [70, 350, 0]    | [75, 270, 0]  | 12          | true
  wrist    | :elbow        | [75, 270, 0]    | [76, 245, 0]  | 13          | true
  fingers  | :wrist        | [76, 245, 0]    | [76, 225, 0]  | 10          | true
  thigh    | :hips         | [25, 280, 0]    | [28, 155, 0]  | 19          | true
  knee     | :thigh        | [28, 155, 0]    | [28, 30, 0]   | 15          | true
  ankle    | :knee         | [28, 30, 0]     | [28, 12, 45]  | 13          | true
  toe      | :ankle        | [28, 12, 45]    | [28, 22, 75]  | 8           | true
}

table Side | sign: F64 | prefix: Str {
  middle   | 1         | ""
  left     | 1         | "left "
  right    | -1        | "right "
}

type Act = walk | bow | wave

const frames_per_act = 16
const rings_per_part = 8
const points_per_ring = 8

data Bone { part: Part, side: Side }

fn Bone.mirrored(self, at: [F64; 3]) -> Vector { vec3(at[0] * @side.sign, at[1], at[2]) }

pub fn kasparek() -> Figure {
  var bones = List<Bone>()
  for side in Side.all {
    for part in Part.all {
      if part.is_paired == (side != :middle) { bones.push(Bone { part, side }) }
    }
  }

  joints = bones.map(bone => Joint {
    name: "{bone.side.prefix}{bone.part.name}",
    parent: parent_of(bone, bones),
    has_string: bone.part is :head | :wrist | :knee,
    pivot: bone.mirrored(bone.part.pivot),
  })

  var poses = List<Pose>()
  for act in Act.all {
    for frame in 0..frames_per_act {
      phase = tau * F64(frame) / F64(frames_per_act)
      poses.push(Pose { name: act.name, motions: bones.map(bone => perform(act, bone, phase)) })
    }
  }

  {
    var points = List<Point>()
    for at, bone in bones { points.append(skin(bone, at, joints[at].parent)) }
    Figure.new(joints, poses, points)
  } catch e {
    panic("the sample is invalid: {e.message}")
  }
}

fn parent_of(bone: Bone, bones: [Bone]) -> Size? {
  part = try bone.part.parent
  bones.find(Bone { part, side: if part.is_paired { bone.side } else { :middle } })
}

// Returns rings of points around a bone. Those near its pivot partly follow its parent, like cloth.
fn skin(bone: Bone, joint: Size, parent: Size?) -> List<Point> {
  pivot = bone.mirrored(bone.part.pivot)
  length = bone.mirrored(bone.part.tip) - pivot
  forward = length.cross(vec3(1.0, 0.0, 0.0)).normalize() else panic("no bone lies along x")
  sideways = length.cross(forward).normalize() else panic("those are at right angles")

  var points = List<Point>()
  for ring in 0..rings_per_part {
    center = pivot + length * (F64(ring) / F64(rings_per_part - 1))
    pull = 5_000 - 2_000 * ring
    var influences = List<Influence>()
    if parent is some(above) and pull > 0 {
      influences.push(Influence { joint: above, weight: pull })
    }

    rest = figure.total_weight - influences.sum(influence => influence.weight)
    influences.push(Influence { joint, weight: rest })
    for step in 0..points_per_ring {
      angle = tau * F64(step) / F64(points_per_ring)
      outward = forward * angle.cos() + sideways * angle.sin()
      points.push(Point.new(center + outward * bone.part.radius, influences))
    }
  }

  points
}

fn perform(act: Act, bone: Bone, phase: F64) -> Motion {
  swing = phase.sin() * bone.side.sign  // From -1 to 1, with the two sides opposed.
  rise = (1.0 - phase.cos()) / 2.0      // From 0 up to 1, and back.
  is_right = bone.side == :right
  match (act, bone.part) {
    (:walk, :hips) => Motion {
      ..turned(0.0, 6.0 * swing, 0.0),
      shift: vec3(0.0, 8.0 * swing.abs(), 0.0),
    }
    (:walk, :thigh) => turned(-35.0 * swing, 0.0, 0.0)
    (:walk, :knee) => turned(25.0 + 25.0 * swing, 0.0, 0.0)
    (:walk, :ankle) => turned(4.0 * swing, 0.0, 0.0)
    (:walk, :shoulder) => turned(25.0 * swing, 0.0, 0.0)
    (:walk, :elbow) => turned(-20.0, 0.0, 0.0)
    (:bow, :waist) => turned(45.0 * rise, 0.0, 0.0)
    (:bow, :chest) => turned(3.0 * rise, 0.0, 0.0)
    (:bow, :head) => turned(20.0 * rise, 0.0, 0.0)
    (:bow, :shoulder) => turned(-30.0 * rise, 0.0, 0.0)
    (:wave, :shoulder) if is_right => turned(0.0, 0.0, -110.0)
    (:wave, :elbow) if is_right => turned(0.0, 0.0, -45.0 + 30.0 * swing)
    (:wave, :wrist) if is_right => turned(0.0, 0.0, 15.0 * swing)
    (:wave, :fingers) if is_right => turned(8.0 * rise, 0.0, 0.0)
    (:wave, :neck) => turned(0.0, 0.0, 4.0 * swing)
    (:wave, :jaw) => turned(18.0 * rise, 0.0, 0.0)
    (_, :cap) => turned(3.0 * swing, 0.0, 0.0)
    (_, :bell) => turned(25.0 * swing, 0.0, 0.0)
    else => motion.still
  }
}
