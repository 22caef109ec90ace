import ./builders { joint, point, pose }
import ./motion

fn read(list: Str) -> Parts {
  names = ["head", "left hand", "rig:jaw", "#1", "", "Kašpárek", "keep"]
  puppet = Figure.new(
    List.filled_by(7, at => joint(names[at], if at == 0 { none } else { 0 })),
    [pose("", List.filled(7, motion.still))],
    [point(0.0, [(0, 10_000)])],
  )
  decode(list, puppet, 5)
}

fn tolerances(list: Str) -> List<(Text, Distance)> {
  read(list).lines.map(line => (line.name, line.tolerance))
}

test "lines keep their order, and a name may have one of each kind" {
  list = "left hand: 40\nhead: keep\nhead: 0.5\nkeep: keep"
  expect tolerances(list) == [("left hand", 40), ("head", 0.5)]
  expect read(list).kept == Set.of(["head", "keep"]) and read(list).rest == 5
}

test "blank lines, comments, spaces, tabs and the marks of Windows are ignored" {
  expect tolerances("") == [] and read("").kept.is_empty()
  expect tolerances("\u{feff}# head: 1\r\n \t\r\n\r\n\t head \t: \t3 \t\r\n#") == [("head", 3)]
}

test "a line splits at its last colon, and any name can be written" {
  expect tolerances("rig:jaw:1\n #1: 2\n#1: 9\n: 3\nKašpárek: 4")
    == [("rig:jaw", 1), ("#1", 2), ("", 3), ("Kašpárek", 4)]
}

test "a bad line is refused" {
  for (text, problem) in [
    ("head", Problem.malformed),
    (" # an indented comment", :malformed),
    ("\u{a0}", :malformed),
    ("head:", :bad_tolerance),
    ("head: Keep", :bad_tolerance),
    ("head: -0.001", :bad_tolerance),
    ("head: 0.0001", :bad_tolerance),
    ("head: 3 # mm", :bad_tolerance),
    ("rig:jaw", :bad_tolerance),
    ("Head: 3", :unknown_name),
    ("left  hand: keep", :unknown_name),
    ("head\u{a0}: 3", :unknown_name),
    ("x".repeat(256) + ": 3", Problem.unknown_name),
    ("keep: 1", :repeated),
    (" keep :keep", :repeated),
  ] {
    // Skipped lines are counted, and a later bad line isn't the one that's reported.
    _ = read("keep: 1\r\n\n# note\nkeep: keep\n{text}\r\nnobody\n") catch BadLine(bad) {
      expect bad == BadLine { number: 5, text, problem }
      continue
    }

    panic("a bad line was accepted")
  }
}

test "any text is read, or refused at one of its lines" (list: Text) {
  _ = read(list) catch BadLine(bad) { expect lines_of(list)[bad.number - 1] == bad.text }
}

table Ending | text: Str {
  lf         | "\n"
  cr         | "\r"
  cr_lf      | "\r\n"
}

table Sample  | text: Str {
  empty       | ""
  spaces      | " \t"
  comment     | "#head: keep"
  keeps_head  | "head: keep"
  keeps_hand  | "left hand: keep"
  limits_head | "head: 3"
  limits_jaw  | "rig:jaw: 1"
  unknown     | "nobody: 1"
}

// Returns what's read from a list, or the line that it's refused at.
fn verdict(list: Str) -> (Parts?, BadLine?) {
  demands = read(list) catch BadLine(bad) { return (none, bad) }
  (demands, none)
}

test "however its lines end, a list is read or refused as it is with LF" (
  rows: List<(Sample, Ending)>,
  last: Sample,
) {
  var list = "", plain = ""
  for (line, ending) in rows {
    list.add(line.text)

    // An LF that comes straight after a CR is part of the same line end.
    if not (list.ends_with("\r") and ending == :lf) { plain.add("{line.text}\n") }
    list.add(ending.text)
  }

  expect verdict(list + last.text) == verdict(plain + last.text)
}
