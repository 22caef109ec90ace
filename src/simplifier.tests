import vectors { vec3 }
import ./builders { Recipe, arm, crane, double_lift, joint, point, pose, winker }
import ./model
import ./motion { shifted, still }
import ./parts { Line, uniform }

fn names(puppet: Figure) -> List<Name> { puppet.joints.map(each_joint => each_joint.name) }

// A removal whose furthest point also has its largest share.
fn removal(removed: Name, heir: Name, distance: Distance, tolerance: Tolerance) -> Removal {
  Removal { joint: removed, heir, distance, share: Share { distance, tolerance } }
}

test "a removal that changes nothing is made even with no tolerance" {
  outcome = simplify(arm(), uniform(0), 1)
  expect names(outcome.figure) == ["shoulder", "wrist"]
  expect outcome.removed == [removal("elbow", "wrist", 0, 0)]
  expect outcome.rejected == [removal("shoulder", "wrist", 70.711, 0)]
}

test "a removal may reach the tolerance, but not exceed it" {
  expect names(simplify(arm(), uniform(70.711), 1).figure) == ["wrist"]
  expect names(simplify(arm(), uniform(70.710), 1).figure) == ["shoulder", "wrist"]
}

test "removal stops at the limit, and leaves a figure that fits as it is" {
  expect simplify(arm(), uniform(1000), 2).removed.size == 1
  outcome = simplify(arm(), uniform(1000), each(3, 4))
  expect outcome.figure == arm() and outcome.removed == [] and outcome.rejected == []
}

test "small errors can't add up past the tolerance" {
  outcome = simplify(double_lift(b_has_string: false), uniform(5), 1)
  expect outcome.removed == [removal("a", "base", 3, 5)]
  expect outcome.rejected == [removal("b", "base", 6, 5)]
}

test "one pose among many saves a joint" {
  var lifts = List.filled(100, 0.0)
  lifts[each(0, 41, 99)] = 2.0
  expect names(simplify(winker(lifts), uniform(1), 1).figure) == ["head", "eyelid"]
}

test "a joint with a string stays, even if nothing follows it" {
  bare = Figure.new(
    [joint("body", none), joint("hook", 0, 0.0, true), joint("spare", 0)],
    [pose("", [still, shifted(9.0, 0.0, 0.0), still])],
    [point(0.0, [(0, 10_000)])],
  )
  expect names(simplify(bare, uniform(1), 1).figure) == ["body", "hook"]
}

test "a removal whose folded shift is out of range is passed over for a dearer one" {
  (free, dearer) = (removal("crane", "base", 0, 0), removal("bell", "base", 2, 5))
  expect simplify(crane(5e8), uniform(5), 1).removed == [free, dearer]

  outcome = simplify(crane(5e8 + 0.001), uniform(5), 1)
  expect outcome.removed == [dearer] and outcome.rejected == [free]
  expect names(outcome.figure) == ["base", "crane", "hook"]
}

test "of joints that share a name, the one with the string is the one that stays" {
  twins = Figure.new(
    [joint("x", none, 1.0), joint("x", 0, 2.0), joint("x", 1, 3.0, true), joint("x", 1, 4.0)],
    [pose("", [still, still, still, still])],
    [point(0.0, [(3, 10_000)])],
  )
  expect simplify(twins, uniform(0), 1).figure.joints == [joint("x", none, 3.0, true)]
}

test "a wrong ranking can't get a bad removal through" {
  bad = Candidate {
    joint: 1,
    heir: 0,
    column: 0,
    distance: 0,
    share: Share { distance: 0, tolerance: 1 },
  }

  good = Candidate { ..bad, heir: 2, column: 1 }
  expect first_accepted(arm(), arm(), [bad], [1, 1, 1, 1]) is none
  expect first_accepted(arm(), arm(), [bad, good], [1, 1, 1, 1]) is some((chosen, _))
    and chosen == good
}

test "by the plain player, the result is within the tolerance, and no further removal would be" (
  recipe: Recipe,
  millimeters: u8,
) {
  original = recipe.figure()
  smaller = simplify(original, uniform(Distance.units(Int(millimeters) * 1000)), 1).figure
  expect model.largest_gap(original, smaller) <= F64(millimeters) + model.rounding_error
  for kept in original.joints {
    if kept.has_string {
      expect smaller.joints.any(other => other.name == kept.name and other.has_string)
    }
  }

  for at, heirs in smaller.all_heirs() {
    for heir in heirs {
      further = smaller.without(at, heir) else panic("these figures are small")
      expect model.largest_gap(original, further) > F64(millimeters)
    }
  }
}

test "after all removals, the joints that remain move just as they did" (recipe: Recipe) {
  original = recipe.figure()
  smaller = simplify(original, uniform(each(5, 50, 1_000_000)), 1).figure
  for now, kept in smaller.joints {
    was = original.joints.find_where(other => other.name == kept.name) else panic("a new joint")
    for at in 0..original.poses.size {
      // Three points that aren't in a line fix a rigid motion.
      for probe in [vec3(500.0, 0.0, 0.0), vec3(0.0, 500.0, 0.0), vec3(0.0, 0.0, 500.0)] {
        gap = model.place(smaller, at, now, probe) - model.place(original, at, was, probe)
        expect gap.length() < 1e-9
      }
    }
  }
}

test "the rejected list has each removable joint once, with its best heir" (
  recipe: Recipe,
  millimeters: u8,
  seed: u32,
) {
  original = recipe.figure()
  demands = if each(false, true) {
    recipe.parts(seed)
  } else {
    uniform(Distance.units(Int(millimeters) * 100))
  }

  outcome = simplify(original, demands, 1)
  joints = outcome.figure.joints
  candidates =
    ranking.rank(original, outcome.figure, demands.tolerances(original), demands.kept, :full)
  expect outcome.rejected.map(row => (model.fraction(row.share), row.distance)).is_sorted()
  if demands.lines.is_empty() { expect outcome.rejected.map(row => row.distance).is_sorted() }
  for at, kept in joints {
    best = candidates
      .filter(candidate => candidate.joint == at)
      .first_items(1)
      .map(candidate => Removal {
        joint: kept.name,
        heir: joints[candidate.heir].name,
        distance: candidate.distance,
        share: candidate.share,
      })

    expect outcome.rejected.filter(row => row.joint == kept.name) == best
  }
}

test "a loose part is spent before a tight one, though it moves further" {
  face = Figure.new(
    [joint("head", none, 0.0, true), joint("jaw", 0), joint("bell", 0)],
    [pose("", [still, shifted(0.0, 2.0, 0.0), shifted(0.0, 9.0, 0.0)])],
    [point(0.0, [(1, 10_000)]), point(0.0, [(2, 10_000)])],
  )
  expect simplify(face, uniform(10), 2).removed == [removal("jaw", "head", 2, 10)]

  demands = Parts { lines: [Line { name: "jaw", tolerance: 2 }], rest: 10 }
  expect simplify(face, demands, 1).removed
    == [removal("bell", "head", 9, 10), removal("jaw", "head", 2, 2)]
}

test "a point keeps its tolerance after its joint is removed" {
  // The bell never moves by itself, so it goes first, and its point then follows the cap.
  hat = Figure.new(
    [joint("head", none, 0.0, true), joint("cap", 0), joint("bell", 1)],
    [pose("", [still, shifted(0.0, 4.0, 0.0), still])],
    [point(0.0, [(1, 10_000)]), point(0.0, [(2, 10_000)])],
  )
  outcome = simplify(hat, Parts { lines: [Line { name: "bell", tolerance: 3 }], rest: 10 }, 1)
  expect names(outcome.figure) == ["head", "cap"]
  expect outcome.rejected == [removal("cap", "head", 4, 3)]
}

test "by the plain player, each point is within its own tolerance, and no further removal would be" (
  recipe: Recipe,
  seed: u32,
) {
  (original, demands) = (recipe.figure(), recipe.parts(seed))
  smaller = simplify(original, demands, 1).figure
  expect model.largest_excess(original, smaller, demands) <= model.rounding_error
  expect demands.kept.all(name => names(smaller).has(name))
  for at, heirs in smaller.all_heirs() {
    if demands.kept.has(smaller.joints[at].name) { continue }
    for heir in heirs {
      further = smaller.without(at, heir) else panic("these figures are small")
      expect model.largest_excess(original, further, demands) > model.least_excess
    }
  }
}

test "a kept joint stays and may inherit, but gains no string and doesn't keep its children" {
  leg = Figure.new(
    [joint("knee", none, 0.0, true), joint("ankle", 0), joint("toe", 1)],
    [pose("", [still, still, still])],
    [point(0.0, [(2, 10_000)])],
  )
  outcome = simplify(leg, Parts { rest: 0, kept: Set.of(["ankle"]) }, 1)
  expect outcome.figure.joints == leg.joints[..2]
  expect outcome.removed == [removal("toe", "ankle", 0, 0)] and outcome.rejected == []
}

test "keeping a name keeps every joint that has it" {
  twins = Figure.new(
    [joint("x", none, 1.0), joint("y", 0, 2.0), joint("x", 1, 3.0)],
    [pose("", [still, still, still])],
    [point(0.0, [(2, 10_000)])],
  )
  expect simplify(twins, Parts { rest: 0, kept: Set.of(["x"]) }, 1).figure.joints
    == [joint("x", none, 1.0), joint("x", 0, 3.0)]
}

test "a point is trimmed by the weights that it has after the removals" {
  // The ankle and the toe each have less than the knee, but together they have more.
  leg = Figure.new(
    [joint("knee", none, 0.0, true), joint("ankle", 0, 0.0, true), joint("toe", 1)],
    [pose("", [still, still, still])],
    [point(0.0, [(0, 4_000), (1, 3_000), (2, 3_000)]), point(0.0, [(1, 5_000), (2, 5_000)])],
  )
  outcome = simplify(leg, uniform(0), 1)
  rigid = outcome.after_trimming(1)
  expect rigid.figure.points == [point(0.0, [(1, 10_000)]), point(0.0, [(1, 10_000)])]
  expect rigid.trimmed_count == 1 and rigid.removed == outcome.removed

  expect outcome.after_trimming(2).trimmed_count == 0
  expect outcome.after_trimming(none).trimmed_count is none
  expect outcome.after_trimming(each(2, none)).figure == outcome.figure
}

// Removes joints by a full ranking at every step, and expects `simplify` to do just the same.
fn check_against_full_ranking(original: Figure, demands: Parts) {
  tolerances = demands.tolerances(original)
  var current = copy original, removed = List<Removal>()
  loop {
    candidates = ranking.rank(original, current, tolerances, demands.kept, :full)
    (chosen, smaller) = first_accepted(original, current, candidates, tolerances) else {
      outcome = simplify(original, demands, 1)
      expect outcome.removed == removed and outcome.figure == current
      expect outcome.rejected == best_of_each_joint(candidates).map(best => named(current, best))
      return
    }

    removed.push(named(current, chosen))
    current = smaller
  }
}

test "estimates change no removal, rejection or cost" (recipe: Recipe, blocky: Bool, seed: u32) {
  check_against_full_ranking(recipe.crowd(blocky), recipe.parts(seed))
}

test "estimates change nothing after a removal that the format can't hold" {
  // The crane's removal comes first and is rejected. The head's is next, or is rejected too, and an
  // estimate of it would miss the one point that follows it in full.
  far = crane(5e8 + 1.0)
  joints = far.joints[..3] + [joint("head", 0)] + List.filled(20, joint("hair", 3, 0.0, true))
  lifts = List.filled_by(21, at => shifted(0.0, 2.0 + F64(at), 0.0))
  var points = List.filled(100, point(0.0, [(0, 9_000), (3, 1_000)]))
  points[each(0..21)] = point(0.0, [(3, 10_000)])
  original = Figure.new(joints, [pose("", far.poses[1].motions[..3] + lifts)], points)
  check_against_full_ranking(original, uniform(each(0.1, 1, 5)))
}
