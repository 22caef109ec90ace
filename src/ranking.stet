// Works out what each possible removal would cost, without making any of them.
import parallel
import ./compare { Distance }
import ./figure { Figure }
import ./playback

// `distance` is how far from the original the removed joint's points would then get, at worst.
pub data Candidate { joint: Size, heir: Size, distance: Distance }

// How many parts the poses are split into, for the cores to share.
const part_count = 16

// Returns every removal that `current` allows, with the least disturbing first. In a tie, weights
// go to a parent before a child, which keeps the joint that really bends. Then the file's order
// decides.
pub fn rank(original: Figure, current: Figure) -> List<Candidate> {
  require compare.is_comparable(original, current)

  claim every candidate in result { current.allows(candidate.joint, candidate.heir) }

  heirs = List.filled_by(current.joints.size, joint => current.heirs(joint))
  worst = parallel.fold(
    current.poses.size,
    part_count,
    heirs.map(choices => List.filled(choices.size, 0.0)),
    (edit squares, pose) => try_pose(original, current, pose, heirs, edit squares),
    (edit squares, take later) => {
      for joint, row in later {
        for at, square in row { squares[joint][at] = max(squares[joint][at], square) }
      }
    },
  )

  var candidates = List<Candidate>()
  for joint, choices in heirs {
    for at, heir in choices {
      candidates.push(Candidate {
        joint,
        heir,
        distance: compare.to_distance(worst[joint][at].sqrt()),
      })
    }
  }

  candidates.sorted_by(candidate => (candidate.distance, candidate.heir > candidate.joint))
}

// Raises each candidate's worst squared distance to what it would be in this pose. Folding leaves
// the other joints where they were, so a removal only moves a point by the weight that changes
// hands.
fn try_pose(
  original: Figure,
  current: Figure,
  pose: Int,
  heirs: [List<Size>],
  edit squares: [List<F64>],
) {
  wanted = playback.placements(original, pose)
  placed = playback.placements(current, pose)
  for index, point in current.points {
    gap = playback.locate(point, placed) - playback.locate(original.points[index], wanted)
    for influence in point.influences {
      share = playback.share(influence.weight)
      before = placed[influence.joint].transform_point(point.position)
      edit row = squares[influence.joint]
      for at, heir in heirs[influence.joint] {
        after = placed[heir].transform_point(point.position)
        square = (gap + (after - before) * share).length_squared()
        if square > row[at] { row[at] = square }
      }
    }
  }
}
