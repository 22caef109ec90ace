// Measures how far a simplified figure's performance is from the original's.
import parallel
import ./figure { Figure }
import ./motion { Vector }
import ./playback

// Millimeters, to the nearest thousandth. That's far coarser than a float's rounding, so a removal
// that changes nothing measures exactly 0.
pub type Distance = Decimal(3)

pub data Difference { point: Size, pose: Size, distance: Distance }

// Round numbers often put a distance on half a thousandth, and two ways of working it out then land
// a hair to either side. This many millimeters is more than that hair in a figure of up to 1 km,
// but less than the smallest weight makes of a shift of 0.001 mm.
const slack = 1e-8

pub fn to_distance(millimeters: F64) -> Distance {
  claim if not (millimeters < 0.0) { result >= 0 }
  claim if 0.0 <= millimeters <= 1e9 {
    (F64(result.units) / 1000.0 - millimeters).abs() <= 0.000502
  }

  // A half goes up even if arithmetic left it a little short, but what's plainly less doesn't.
  claim if 0.0 <= millimeters <= 1e6 {
    -0.499995 < F64(result.units) - millimeters * 1000.0 < 0.50002
  }

  thousandths = ((millimeters + slack) * 1000.0).round().to_int()
    else panic("the format's limits keep every distance under 1e15 mm")
  Distance.units(thousandths)
}

pub fn is_comparable(original: Figure, simplified: Figure) -> Bool {
  original.poses.size == simplified.poses.size and original.points.size == simplified.points.size
}

// That's the distance between the same point of the two figures, in the same pose.
pub spec fn is_gap(
  original: Figure,
  simplified: Figure,
  pose: Int,
  point: Int,
  distance: Distance,
) -> Bool {
  is_comparable(original, simplified)
    and 0 <= pose < original.poses.size
    and 0 <= point < original.points.size
    and distance == to_distance(
      (
        playback.position(simplified, pose, point) - playback.position(original, pose, point)
      ).length()
    )
}

// Returns how far each point is from where the original has it, in one pose.
pub fn gaps(original: Figure, simplified: Figure, pose: Int) -> List<Distance> {
  require is_comparable(original, simplified), 0 <= pose < original.poses.size

  claim result.size == original.points.size
  claim every distance in result { distance >= 0 }
  claim every point, distance in result { is_gap(original, simplified, pose, point, distance) }

  wanted = playback.placements(original, pose)
  placed = playback.placements(simplified, pose)
  List.filled_by(original.points.size, at => {
    gap = playback.locate(simplified.points[at], placed)
      - playback.locate(original.points[at], wanted)
    to_distance(gap.length())
  })
}

pub spec fn stays_within(original: Figure, simplified: Figure, tolerance: Distance) -> Bool {
  is_comparable(original, simplified) and every pose in 0..original.poses.size {
    every gap in gaps(original, simplified, pose) { gap <= tolerance }
  }
}

// The same, where each point has its own tolerance.
pub spec fn stays_within_each(
  original: Figure,
  simplified: Figure,
  tolerances: [Distance],
) -> Bool {
  is_comparable(original, simplified)
    and tolerances.size == original.points.size
    and every pose in 0..original.poses.size {
      every point, gap in gaps(original, simplified, pose) { gap <= tolerances[point] }
    }
}

pub fn is_within(original: Figure, simplified: Figure, tolerances: [Distance]) -> Bool {
  require is_comparable(original, simplified), tolerances.size == original.points.size

  claim result == stays_within_each(original, simplified, tolerances)

  verdicts = parallel.filled_by(original.poses.size, pose => {
    distances = gaps(original, simplified, pose)
    every point, gap in distances { gap <= tolerances[point] }
  })

  verdicts.all(is_close => is_close)
}

// Returns each point's largest difference, in the first pose that has it.
pub fn largest_differences(original: Figure, simplified: Figure) -> List<Difference> {
  require is_comparable(original, simplified)

  claim result.size == original.points.size
  claim every point, worst in result { worst.point == point and worst.pose < original.poses.size }
  claim every worst in result {
    worst.distance >= 0 and is_gap(original, simplified, worst.pose, worst.point, worst.distance)
  }

  claim every point, worst in result {
    if gaps(original, simplified, worst.pose) returns found { found[point] == worst.distance }
  }

  claim every pose in 0..original.poses.size {
    every point, worst in result { gaps(original, simplified, pose)[point] <= worst.distance }
  }

  first = gaps(original, simplified, 0)
  var largest =
    List.filled_by(first.size, point => Difference { point, pose: 0, distance: first[point] })
  for pose in 1..original.poses.size {
    distances = gaps(original, simplified, pose)
    largest = List.filled_by(largest.size, point => {
      distance = distances[point]
      if distance > largest[point].distance {
        Difference { point, pose, distance }
      } else {
        largest[point]
      }
    })
  }

  largest
}
