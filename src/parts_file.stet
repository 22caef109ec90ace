// Reads a list of parts, whose lines are `NAME: MM` or `NAME: keep`.
import ./compare { Distance }
import ./figure { Figure }
import ./parts { Line, Parts, Tolerance }

pub table Problem | message: Str {
  malformed       | "expected NAME: MM or NAME: keep"
  bad_tolerance   | "expected keep, or a number that isn't negative, with at most 3 decimal places"
  unknown_name    | "no joint has that name"
  repeated        | "that name already has a line of this kind"
}

pub data BadLine { number: Int, text: Text, problem: Problem }

fn bad_line(at: Size, text: Str, problem: Problem) -> BadLine {
  BadLine { number: at + 1, text, problem }
}

type Entry = skipped | keep(Text) | tolerance(Text, Tolerance) | invalid(Problem)

const blank = ascii_set(" \t")

fn parse(line: Str) -> Entry {
  if line.starts_with("#") or line.trim_chars(blank).is_empty() { return :skipped }

  (before, some(after)) = line.cut_last(':') else return :invalid(:malformed)
  (name, value) = (before.trim_chars(blank), after.trim_chars(blank))
  if value == "keep" { return :keep(name) }
  if Distance.read(value) is some(distance) and distance >= 0 { return :tolerance(name, distance) }
  :invalid(:bad_tolerance)
}

// A line ends with LF, CR or CR LF.
fn lines_of(list: Str) -> List<Text> {
  claim every line in result { not line.has('\n') and not line.has('\r') }

  // No line is lost or changed.
  spec wanted = list.replace("\r\n", "\n").replace("\r", "\n").lines()
  claim result.size == wanted.size and every at, line in result { line == wanted[at] }

  plain = list.replace("\r\n", "\n").replace("\r", "\n")
  plain.lines().map(line => "{line}")
}

// Fails at the first bad line. `rest` is the tolerance wherever the list gives none.
pub fn decode(list: Str, original: Figure, rest: Tolerance) -> Parts {
  claim if succeeds { result.rest == rest and result.is_listed }

  // No line is ignored.
  claim if succeeds {
    every text in lines_of(list) {
      match parse(text) {
        :skipped => true
        :keep(name) => result.kept.has(name)
        :tolerance(name, tolerance) => any line in result.lines {
          line.name == name and line.tolerance == tolerance
        }
        :invalid(_) => false
      }
    }
  }

  // None is made up, or hidden by another for the same name.
  claim if succeeds {
    every line in result.lines {
      any text in lines_of(list) {
        parse(text) is :tolerance(name, tolerance)
          and line.name == name
          and line.tolerance == tolerance
      }
    }
  }

  claim if succeeds {
    every later in 0..result.lines.size {
      every earlier in 0..later { result.lines[earlier].name != result.lines[later].name }
    }
  }

  var joints = Set<Text>()
  for joint in original.joints { _ = joints.add(joint.name) }

  var lines = List<Line>(), covered = Set<Text>(), kept = Set<Text>()
  for at, text in lines_of(list) {
    invariant every line in lines { covered.has(line.name) }

    match parse(text) {
      :skipped => {}
      :invalid(problem) => fail bad_line(at, text, problem)
      :keep(name) => {
        if not joints.has(name) { fail bad_line(at, text, :unknown_name) }
        if not kept.add(name) { fail bad_line(at, text, :repeated) }
      }
      :tolerance(name, tolerance) => {
        if not joints.has(name) { fail bad_line(at, text, :unknown_name) }
        if not covered.add(name) { fail bad_line(at, text, :repeated) }
        lines.push(Line { name, tolerance })
      }
    }
  }

  Parts { lines, rest, kept, is_listed: true }
}
