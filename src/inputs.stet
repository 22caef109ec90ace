// Reads the figure and the list of parts that the command line names.
import cli
import io
import ./failure { Failure }
import ./figure { Figure, Invalid }
import ./figure_file
import ./parts { Parts, Tolerance }
import ./parts_file

pub fn load_figure(path: Path) -> Figure {
  claim if succeeds {
    last io.read(path, _) returned file and identical(result, figure_file.decode(file))
  }

  file = io.read(path) catch e { fail Failure { trouble: :bad_input, message: "{e}" } }
  figure_file.decode(file) catch Invalid(e) {
    fail Failure { trouble: :bad_input, message: "\"{path}\": {e.message}" }
  }
}

// `rest` is the tolerance wherever the list gives none, or everywhere if there's no list.
pub fn load_parts(file: cli.File?, rest: Tolerance, original: Figure) -> Parts {
  claim if succeeds {
    if file is some(list) {
      last io.read_text(path, _) returned text
        and identical(path, list.path())
        and identical(result, parts_file.decode(text, original, rest))
    } else {
      identical(result, parts.uniform(rest))
    }
  }

  // Without a list, every point has the same tolerance.
  claim if succeeds and file is none {
    every tolerance in result.tolerances(original) { tolerance == rest }
  }

  list = file else return parts.uniform(rest)
  text = io.read_text(list.path()) catch e { fail Failure { trouble: :bad_input, message: "{e}" } }
  parts_file.decode(text, original, rest) catch bad {
    fail Failure {
      trouble: :bad_input,
      message: "\"{list.path()}\": line {bad.number}, \"{bad.text}\": {bad.problem.message}",
    }
  }
}
