import ./builders { Recipe, arm, joint, point, pose, winker }
import ./compare { Distance }
import ./costs { pose_batch_count }
import ./model
import ./motion { shifted, still, turned }
import ./parts { Parts, uniform }
import ./shares { Share }

// Ranks a figure that has one tolerance, and returns each removal's joint, heir and distance.
fn ranked_costs(puppet: Figure) -> List<(Size, Size, Distance)> {
  rank(puppet, puppet, uniform(5).tolerances(puppet), Set(), :full)
    .map(found => (found.joint, found.heir, found.distance))
}

test "the elbow's weights are best given to the wrist, which moves with it" {
  expect ranked_costs(arm()) == [(1, 2, 0), (0, 1, 70.711), (1, 0, 76.368)]
}

test "of two joints that move as one, the one that never bends goes first" {
  leg = Figure.new(
    [joint("knee", none, 0.0, true), joint("ankle", 0, 10.0), joint("toe", 1, 20.0)],
    [pose("", [still, turned(0.0, 0.0, 30.0), still])],
    [point(15.0, [(1, 10_000)]), point(25.0, [(2, 10_000)])],
  )
  expect ranked_costs(leg)[..2] == [(2, 1, 0), (1, 2, 0)]
}

test "the worst pose sets the cost, wherever it falls among the batches" {
  count = each(
    1,
    pose_batch_count - 1,
    pose_batch_count,
    pose_batch_count + 1,
    2 * pose_batch_count + 1,
    100,
  )
  for worst in 0..count {
    // Every other pose lifts the eyelid too, so adding up poses or keeping the last would show.
    var lifts = List.filled(count, 1.0)
    lifts[worst] = 2.0
    expect ranked_costs(winker(lifts)) == [(1, 0, 2)]
  }
}

// Returns the order in which a bell that moves 8 mm and a jaw that moves 2 mm would go.
fn order(bell: Tolerance, jaw: Tolerance) -> List<Text> {
  face = Figure.new(
    [joint("head", none, 0.0, true), joint("bell", 0), joint("jaw", 0)],
    [pose("", [still, shifted(0.0, 8.0, 0.0), shifted(0.0, 2.0, 0.0)])],
    [point(0.0, [(1, 10_000)]), point(0.0, [(2, 10_000)])],
  )
  rank(face, face, [bell, jaw], Set(), :full).map(found => face.joints[found.joint].name)
}

test "the smaller share goes first, and the smaller distance in a tie" {
  expect order(bell: 4.001, jaw: 1) == ["bell", "jaw"]
  expect order(bell: 4, jaw: 1) == ["jaw", "bell"]
  expect order(bell: 0.001, jaw: 0) == ["bell", "jaw"]
  expect order(bell: 0, jaw: 0) == ["jaw", "bell"]
}

test "the largest share needn't be the furthest point's, or be in its pose" {
  // The lid lifts a point of its own by 8 mm, and one of the head's by 2 mm in another pose.
  var poses = List.filled(40, pose("", [still, still]))
  poses[each(0, 21)] = pose("", [still, shifted(0.0, 4.0, 0.0)])
  poses[each(1, 20, 39)] = pose("", [still, turned(0.0, 0.0, 180.0)])
  face = Figure.new([joint("head", none, 0.0, true), joint("lid", 0)], poses, [
    point(4.0, [(1, 10_000)]),
    point(0.0, [(0, 5_000), (1, 5_000)]),
  ])
  expect rank(face, face, [10, 1], Set(), :full) == [
    Candidate {
      joint: 1,
      heir: 0,
      column: 0,
      distance: 8,
      share: Share { distance: 2, tolerance: 1 },
    },
  ]
}

// Makes the removal, and plays the result with the plain player.
fn real_cost(original: Figure, current: Figure, candidate: Candidate) -> F64 {
  smaller = current.without(candidate.joint, candidate.heir) else panic("these figures are small")
  var largest = 0.0
  for at, point in current.points {
    if not point.influences.any(influence => influence.joint == candidate.joint) { continue }
    largest = max(largest, model.point_gap(original, smaller, at))
  }

  largest
}

// Returns the removal's share by the plain player, with each distance off by `error` before it's
// rounded.
fn real_share(
  original: Figure,
  current: Figure,
  candidate: Candidate,
  demands: Parts,
  error: F64,
) -> F64 {
  smaller = current.without(candidate.joint, candidate.heir) else panic("these figures are small")
  var largest = 0.0
  for at, point in current.points {
    thousandths = ((model.point_gap(original, smaller, at) + error) * 1000.0).round()
    if point.weight_on(candidate.joint) > 0 and thousandths > 0.0 {
      largest = max(largest, thousandths / F64(model.tolerance(original, demands, at).units))
    }
  }

  largest
}

test "each cost is what the removal really does, after earlier removals too" (
  recipe: Recipe,
  seed: u32,
) {
  (original, demands) = (recipe.figure(), recipe.parts(seed))
  var current = copy original
  loop {
    candidates = rank(original, current, demands.tolerances(original), Set(), :full)
    expect candidates
      .map(
        each_one => (
          model.fraction(each_one.share),
          each_one.distance,
          each_one.heir > each_one.joint,
          each_one.joint,
          each_one.heir,
        )
      )
      .is_sorted()
    expect candidates.size == current.all_heirs().sum(heirs => heirs.size)
    for candidate in candidates {
      expected = real_cost(original, current, candidate)
      expect (F64(candidate.distance.units) / 1000.0 - expected).abs() <= model.rounding_error
      expect real_share(original, current, candidate, demands, -model.float_error)
        <= model.fraction(candidate.share)
        <= real_share(original, current, candidate, demands, model.float_error)
    }

    worst = candidates.last() else break
    current = current.without(worst.joint, worst.heir) else panic("these figures are small")
  }
}

test "a quick ranking has true costs where they're needed, and its estimates are never too high" (
  recipe: Recipe,
  blocky: Bool,
  seed: u32,
) {
  (crowd, demands) = (recipe.crowd(blocky), recipe.parts(seed))
  full = rank(crowd, crowd, demands.tolerances(crowd), demands.kept, :full)
  quick = rank(crowd, crowd, demands.tolerances(crowd), demands.kept, :quick)
  expect quick.size == full.size and quick.first() == full.first()

  var seen = Set<Size>()
  for exact in full {
    found = quick.first_where(other => other.joint == exact.joint and other.heir == exact.heir)
      else panic("a removal is missing")
    expect not exact.is_estimate and (found.is_estimate or found == exact)
    expect found.distance <= exact.distance and not exact.share.is_below(found.share)
    if seen.add(exact.joint) and full[0].share.is_too_much() {
      expect quick.first_where(other => other.joint == exact.joint) == exact
    }
  }
}

test "a quick ranking of a crowd does make estimates, and leaves some unsettled" {
  crowd =
    Recipe { seed: u32(each(0..10)), joint_count: 1, pose_count: 2, point_count: 1 }.crowd(false)
  expect not estimates.choose_sample(crowd, crowd.all_heirs()).joints.is_empty()
  expect rank(crowd, crowd, uniform(100).tolerances(crowd), Set(), :quick)
    .any(found => found.is_estimate)
}
