// The text that the commands print. Names come from the file, so they only appear in tables, which
// replace any control characters.
import unicode
import ./compare { Difference, Distance }
import ./figure { Figure }
import ./fitting { Miss }
import ./parts { Parts, part_of }
import ./simplifier { Outcome, Removal }

const max_differences = 5

// Describes a figure's size, and lists its joints.
pub fn overview(figure: Figure) -> Text {
  var followers = List.filled(figure.joints.size, 0)
  for point in figure.points {
    for influence in point.influences { followers[influence.joint] += 1 }
  }

  var rows: List<List<Text>> = [["joint", "parent", "string", "points"]]
  for at, joint in figure.joints {
    parent: Text = if joint.parent is some(above) { figure.joints[above].name } else { "-" }
    rows.push([joint.name, parent, if joint.has_string { "yes" } else { "no" }, "{followers[at]}"])
  }

  "{sizes(figure)}\n\n" + unicode.format_table(rows, [:left, :left, :left, :right])
}

fn sizes(figure: Figure) -> Text {
  poses = figure.poses.size.with_noun("pose", "poses")
  "{joint_count(figure.joints.size)}, {poses}, {point_count(figure.points.size)}"
}

fn joint_count(count: Int) -> Text { count.with_noun("joint", "joints") }

fn point_count(count: Int) -> Text { count.with_noun("point", "points") }

// Says what was removed and trimmed, what was rejected, and where the result differs most.
pub fn simplification(original: Figure, outcome: Outcome, demands: Parts) -> Text {
  // These two claims tie the printed text to what's proved below. The report has every row of
  // `difference_rows` and `part_rows` unchanged, and those show what `worst_parts` and
  // `worst_of_lines` found.
  spec differences = worst_parts(original, outcome.figure)
  claim if differences.is_empty() {
    result.ends_with("No point differs in any pose.\n")
  } else {
    rows = difference_rows(original, differences)
    result.ends_with(unicode.format_table(rows, [:left, :right, :left, :right]))
  }

  claim if demands.is_listed {
    rows = part_rows(demands, worst_of_lines(original, outcome.figure, demands))
    result.contains(unicode.format_table(rows, [:left, :right, :right]))
  }

  var sections: List<Text> = [headline(original, outcome)]
  if not outcome.removed.is_empty() {
    sections.push(removal_table("removed", outcome.removed, demands))
  }

  if not outcome.rejected.is_empty() {
    sections.push(removal_table("rejected", outcome.rejected, demands))
  }

  if demands.is_listed {
    sections.push(part_table(demands, worst_of_lines(original, outcome.figure, demands)))
  }

  sections.push(difference_table(original, worst_parts(original, outcome.figure)))
  sections.join("\n")
}

fn headline(original: Figure, outcome: Outcome) -> Text {
  removed = outcome.removed.size.with_commas()
  remaining = outcome.figure.joints.size.with_commas()
  first = "Removed {removed} of {joint_count(original.joints.size)}, which leaves {remaining}.\n"
  count = outcome.trimmed_count else return first
  first + "Trimmed {count.with_commas()} of {point_count(original.points.size)}.\n"
}

// Says which limit wasn't met, and why.
pub fn explain_miss(miss: Miss, outcome: Outcome, demands: Parts) -> Text {
  match miss {
    :joints(limit) => joints_shortfall(outcome, demands, limit)
    :weights(limit) => weights_shortfall(limit)
  }
}

// Explains why more joints remain than --joints allows.
fn joints_shortfall(outcome: Outcome, demands: Parts, limit: Int) -> Text {
  fixed = outcome.figure.joints.count(joint => joint.has_string or demands.kept.has(joint.name))
  why_fixed = if demands.kept.is_empty() { "have strings" } else { "have strings or are kept" }
  reason: Text = if fixed > limit {
    "{fixed} {why_fixed}"
  } else if outcome.rejected.is_empty() {
    "the rest {why_fixed} or hold the tree together"
  } else {
    "every further removal was rejected"
  }

  "nothing was written: {outcome.figure.joints.size} joints remain, over the limit of {limit}, as {reason}"
}

// Explains why the points can't be trimmed to --weights.
fn weights_shortfall(limit: Int) -> Text {
  "nothing was written: trimming to --weights {limit} takes a point past its tolerance"
}

// Without a list there's one tolerance, so a `used` column would add nothing to the distances.
fn removal_table(heading: Str, removals: [Removal], demands: Parts) -> Text {
  var header: List<Text> = [heading, "weights to", "mm"]
  if demands.is_listed { header.push("used") }

  var rows: List<List<Text>> = [header]
  for removal in removals {
    var row: List<Text> = [removal.joint, removal.heir, "{removal.distance}"]
    if demands.is_listed { row.push("{removal.share}") }
    rows.push(row)
  }

  unicode.format_table(rows, [:left, :left, :right, :right])
}

// Returns the worst distance among the points that take their tolerance from each line, and then
// among the rest.
fn worst_of_lines(original: Figure, simplified: Figure, demands: Parts) -> List<Distance> {
  require compare.is_comparable(original, simplified)

  claim result.size == demands.lines.size + 1
  claim every pose in 0..original.poses.size {
    every at, point in original.points {
      compare.gaps(original, simplified, pose)[at] <= result[demands.source(original, point)]
    }
  }

  claim every line, distance in result {
    distance == 0 or is_reached(original, simplified, demands, line, distance)
  }

  sources = demands.sources(original)
  var worst = List.filled(demands.lines.size + 1, Distance(0))
  for point, difference in compare.largest_differences(original, simplified) {
    worst[sources[point]] = max(worst[sources[point]], difference.distance)
  }

  worst
}

// One of the line's points is that far from the original in some pose.
spec fn is_reached(
  original: Figure,
  simplified: Figure,
  demands: Parts,
  line: Int,
  distance: Distance,
) -> Bool {
  any at, point in original.points {
    demands.source(original, point) == line and any pose in 0..original.poses.size {
      compare.is_gap(original, simplified, pose, at, distance)
    }
  }
}

fn part_table(demands: Parts, worst: [Distance]) -> Text {
  unicode.format_table(part_rows(demands, worst), [:left, :right, :right])
}

fn part_rows(demands: Parts, worst: [Distance]) -> List<List<Text>> {
  require worst.size == demands.lines.size + 1

  claim result.size == demands.lines.size + 2
  claim every at, line in demands.lines {
    shows_part(result[at + 1], line.name, line.tolerance, worst[at])
  }

  claim shows_part(result[result.size - 1], "(the rest)", demands.rest, worst[worst.size - 1])

  var rows: List<List<Text>> = [["part", "allowed", "mm"]]
  for at, line in demands.lines { rows.push([line.name, "{line.tolerance}", "{worst[at]}"]) }
  rows.push(["(the rest)", "{demands.rest}", "{worst[demands.lines.size]}"])
  rows
}

spec fn shows_part(row: [Text], name: Str, tolerance: Distance, worst: Distance) -> Bool {
  row is [part, allowed, distance]
    and part == name
    and allowed == "{tolerance}"
    and distance == "{worst}"
}

// Returns the largest differences, worst first. Each is in another part of the body, since the
// neighbors of the worst point would otherwise fill the list.
fn worst_parts(original: Figure, simplified: Figure) -> List<Difference> {
  require compare.is_comparable(original, simplified)

  claim result.size <= 5
  claim every row in result {
    row.distance > 0 and compare.is_gap(original, simplified, row.pose, row.point, row.distance)
  }

  claim every later in 0..result.size {
    every earlier in 0..later {
      result[earlier].distance >= result[later].distance
        and part_of(original.points[result[earlier].point])
          != part_of(original.points[result[later].point])
    }
  }

  // Nothing differs by more than the first row says, or at all if there are no rows.
  claim compare.stays_within(
    original,
    simplified,
    if result.is_empty() { 0 } else { result[0].distance },
  )

  // A point that differs is only left out for a row of its own part, or five rows, that are as bad.
  claim every worst in compare.largest_differences(original, simplified) {
    is_covered(original, result, worst)
  }

  differences = compare.largest_differences(original, simplified)
  var worst = List<Difference>(), parts = Set<Size>()
  sorted = differences.sorted_by(each_one => -each_one.distance)
  prove every row in sorted {
    row.distance >= 0 and compare.is_gap(original, simplified, row.pose, row.point, row.distance)
  }

  for at, difference in sorted {
    invariant worst.size <= 5
    invariant if at == 0 { worst.is_empty() } else { worst.size > 0 and worst[0] == sorted[0] }
    invariant every row in worst {
      row.distance > 0 and compare.is_gap(original, simplified, row.pose, row.point, row.distance)
    }

    invariant every row in worst {
      every later in at..sorted.size { row.distance >= sorted[later].distance }
    }

    invariant every row in worst { parts.has(part_of(original.points[row.point])) }
    invariant every part in parts {
      any row in worst { part_of(original.points[row.point]) == part }
    }

    invariant every later in 0..worst.size {
      every earlier in 0..later {
        worst[earlier].distance >= worst[later].distance
          and part_of(original.points[worst[earlier].point])
            != part_of(original.points[worst[later].point])
      }
    }

    invariant every done in 0..at { has_row_for(original, worst, sorted[done]) }

    if difference.distance == 0 or worst.size == max_differences { break }
    if parts.add(part_of(original.points[difference.point])) { worst.push(difference) }
  }

  worst
}

spec fn is_covered(original: Figure, rows: [Difference], difference: Difference) -> Bool {
  difference.distance == 0
    or has_row_for(original, rows, difference)
    or (rows.size == 5 and rows[4].distance >= difference.distance)
}

spec fn has_row_for(original: Figure, rows: [Difference], difference: Difference) -> Bool {
  difference.point < original.points.size and any row in rows {
    row.point < original.points.size
      and row.distance >= difference.distance
      and part_of(original.points[row.point]) == part_of(original.points[difference.point])
  }
}

fn difference_table(original: Figure, differences: [Difference]) -> Text {
  if differences.is_empty() { return "No point differs in any pose.\n" }

  unicode.format_table(difference_rows(original, differences), [:left, :right, :left, :right])
}

fn difference_rows(original: Figure, differences: [Difference]) -> List<List<Text>> {
  claim result.size == differences.size + 1
  claim every at, difference in differences { shows(original, result[at + 1], difference) }

  var rows: List<List<Text>> = [["differs most at", "point", "pose", "mm"]]
  for at, difference in differences {
    invariant rows.size == at + 1

    rows.push([
      original.joints[part_of(original.points[difference.point])].name,
      "{difference.point}",
      "{difference.pose} {original.poses[difference.pose].name}",
      "{difference.distance}",
    ])
  }

  rows
}

spec fn shows(original: Figure, row: [Text], difference: Difference) -> Bool {
  row is [part, point, pose, distance]
    and original.points.get(difference.point) is some(place)
    and original.joints.get(part_of(place)) is some(joint)
    and original.poses.get(difference.pose) is some(moment)
    and part == joint.name
    and point == "{difference.point}"
    and pose == "{difference.pose} {moment.name}"
    and distance == "{difference.distance}"
}
