// The text that the commands print. Names come from the file, so they only appear in tables, which
// replace any control characters.
import unicode
import ./figure { Figure }

// Describes a figure's size, and lists its joints.
pub fn overview(figure: Figure) -> Text {
  var followers = List.filled(figure.joints.size, 0)
  for point in figure.points {
    for influence in point.influences { followers[influence.joint] += 1 }
  }

  var rows: List<List<Text>> = [["joint", "parent", "string", "points"]]
  for at, joint in figure.joints {
    parent: Text = if joint.parent is some(above) { figure.joints[above].name } else { "-" }
    rows.push([joint.name, parent, if joint.has_string { "yes" } else { "no" }, "{followers[at]}"])
  }

  "{sizes(figure)}\n\n" + unicode.format_table(rows, [:left, :left, :left, :right])
}

fn sizes(figure: Figure) -> Text {
  poses = figure.poses.size.with_noun("pose", "poses")
  points = figure.points.size.with_noun("point", "points")
  "{joint_count(figure.joints.size)}, {poses}, {points}"
}

fn joint_count(count: Int) -> Text { count.with_noun("joint", "joints") }
