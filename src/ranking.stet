// Works out what each possible removal would cost, without making any of them.
import parallel
import ./compare { Distance }
import ./figure { Figure }
import ./playback

// `distance` is how far from the original the removed joint's points would then get, at worst.
pub data Candidate { joint: Size, heir: Size, distance: Distance }

// How many parts the poses are split into, for the cores to share.
const part_count = 16

// The less disturbing goes first. In a tie, weights go to a parent before a child, which keeps the
// joint that really bends. Then the file's order decides.
pub spec fn goes_before(a: Candidate, b: Candidate) -> Bool {
  if a.distance != b.distance { return a.distance < b.distance }
  if (a.heir < a.joint) != (b.heir < b.joint) { return a.heir < a.joint }
  a.joint < b.joint or (a.joint == b.joint and a.heir < b.heir)
}

pub spec fn is_ranked(candidates: [Candidate]) -> Bool {
  every later in 0..candidates.size {
    every earlier in 0..later { goes_before(candidates[earlier], candidates[later]) }
  }
}

pub spec fn lists(candidates: [Candidate], joint: Int, heir: Int) -> Bool {
  any candidate in candidates { candidate.joint == joint and candidate.heir == heir }
}

// Returns every removal that `current` allows, with the best first.
pub fn rank(original: Figure, current: Figure) -> List<Candidate> {
  require compare.is_comparable(original, current)

  claim every candidate in result { current.allows(candidate.joint, candidate.heir) }
  claim every joint in 0..current.joints.size {
    every heir in 0..current.joints.size {
      if current.allows(joint, heir) { lists(result, joint, heir) }
    }
  }

  claim is_ranked(result)

  heirs = current.all_heirs()
  worst = parallel.fold(
    current.poses.size,
    part_count,
    heirs.map(choices => List.filled(choices.size, 0.0)),
    (edit squares, pose) => try_pose(original, current, pose, heirs, edit squares),
    (edit squares, take later) => {
      for joint, row in later {
        for at, square in row { squares[joint][at] = max(squares[joint][at], square) }
      }
    },
  )

  candidates = in_file_order(heirs, worst)
  candidates.sorted_by(candidate => (candidate.distance, candidate.heir > candidate.joint))
}

fn in_file_order(heirs: [List<Size>], squares: [List<F64>]) -> List<Candidate> {
  proved require every choices in heirs { figure.is_rising(choices) }

  claim every candidate in result {
    candidate.joint < heirs.size and heirs[candidate.joint].has(candidate.heir)
  }

  claim every joint, choices in heirs {
    every heir in choices { lists(result, joint, heir) }
  }

  claim is_in_file_order(result)

  var candidates = List<Candidate>()
  for joint, choices in heirs {
    for at, heir in choices {
      // The list holds just the pairs that come before this one, in order.
      invariant every candidate in candidates {
        candidate.joint <= joint and heirs[candidate.joint].has(candidate.heir)
      }

      invariant every candidate in candidates {
        candidate.joint < joint or (at > 0 and candidate.heir <= choices[at - 1])
      }

      invariant every done in 0..joint {
        every other in heirs[done] { lists(candidates, done, other) }
      }

      invariant every done in 0..at { lists(candidates, joint, choices[done]) }

      candidates.push(Candidate {
        joint,
        heir,
        distance: compare.to_distance(squares[joint][at].sqrt()),
      })
    }
  }

  candidates
}

spec fn is_in_file_order(candidates: [Candidate]) -> Bool {
  every later in 0..candidates.size {
    every earlier in 0..later {
      (a, b) = (candidates[earlier], candidates[later])
      a.joint < b.joint or (a.joint == b.joint and a.heir < b.heir)
    }
  }
}

// Raises each candidate's worst squared distance to what it would be in this pose. Folding leaves
// the other joints where they were, so a removal only moves a point by the weight that changes
// hands.
fn try_pose(
  original: Figure,
  current: Figure,
  pose: Int,
  heirs: [List<Size>],
  edit squares: [List<F64>],
) {
  wanted = playback.placements(original, pose)
  placed = playback.placements(current, pose)
  for index, point in current.points {
    gap = playback.locate(point, placed) - playback.locate(original.points[index], wanted)
    for influence in point.influences {
      share = playback.share(influence.weight)
      before = placed[influence.joint].transform_point(point.position)
      edit row = squares[influence.joint]
      for at, heir in heirs[influence.joint] {
        after = placed[heir].transform_point(point.position)
        square = (gap + (after - before) * share).length_squared()
        if square > row[at] { row[at] = square }
      }
    }
  }
}
