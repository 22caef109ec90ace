// The command line and its three commands, with the claims that hold of every run.
import cli
import file_details
import io
import system
import ./failure { Failure }
import ./figure { Figure, JointLimit }
import ./file_guards {
  is_apart_from_report, refuse_report_into_input, refuse_save_over_input_or_report, save,
  version_at,
}
import ./fitting { fit }
import ./inputs { load_figure, load_parts }
import ./parts { Tolerance }
import ./report
import ./sample

// Removes joints from an animated figure, and measures how much its performance changes.
data Options { command: Command }

type Command =
  | simplify(file: cli.File, Simplify)  // write a figure with fewer joints
  | show(file: cli.File)                // list a figure's joints
  | sample(Sample)                      // write a figure to try this on

data Simplify {
  out: cli.File,         // where to write the smaller figure
  tolerance: Tolerance,  // how many millimeters a point may stray in any pose
  joints: JointLimit?,   // stop at N joints, and fail if more have to stay
  weights: JointLimit?,  // trim each point to N joints, and fail if that passes its tolerance
  parts: cli.File?,      // a file with lines of `NAME: MM` or `NAME: keep`, for parts that differ
}

data Sample { out: cli.File }

Options is cli.Cli { command as "COMMAND" }

Sample is cli.Cli { out as "-o --out" }

Simplify is cli.Cli {
  out as "-o --out",
  tolerance as "-t --tolerance MM",
  joints as "-j --joints N",
  weights as "--weights N",
  parts as "--parts LIST"
}

// The only change that the program makes to any file is one save, which is all or nothing.
claim never uses files except [
  io.read,
  io.read_text,
  io.stat,
  io.is_same_file,
  file_details.metadata,
  io.save,
  io.save_new,
]

claim never uses io.save except [save]
claim never uses io.save_new except [save]
claim never uses save except [simplify_file, save_sample]

claim before io.save(_, _, durable) {
  durable and io.save never called and io.save_new never called
}

claim before io.save_new(_, _, _) { io.save never called and io.save_new never called }

// It goes where --out says, and `show` never saves.
claim before save(out, _, _) {
  any cli.read<Options>(_, _, _, _, _) returned options {
    match options.command {
      :simplify(_, chosen) => identical(out, chosen.out.path())
      :sample(chosen) => identical(out, chosen.out.path())
      :show(_) => false
    }
  }
}

// Only `sample` saves the sample, and simplify_file is given just what the command line says. So
// its claims, which spare the original and the list, cover every save that `simplify` makes.
claim before simplify_file(path, chosen) {
  any cli.read<Options>(_, _, _, _, _) returned options {
    options.command is :simplify(file, given)
      and identical(path, file.path())
      and identical(chosen, given)
  }
}

claim before save_sample(_) {
  any cli.read<Options>(_, _, _, _, _) returned options { options.command is :sample(_) }
}

// No file that's read is where the report goes, unless it's a device such as a terminal.
claim before io.read(path, _) { is_apart_from_report(path) }
claim before io.read_text(path, _) { is_apart_from_report(path) }

// A run prints once at most, so nothing can be added to the report.
claim before io.write_stdout(_) { io.write_stdout never called }

// Any other way of printing ends the program at a closed pipe, before it can say how the run went.
claim never uses Stdout except [io.write_stdout, cli.read, cli.report]

fn print(text: Str) {
  claim if succeeds { io.printed() == text.bytes }

  io.write_stdout(text) catch e {
    fail Failure { trouble: :lost_output, message: "the report is incomplete: {e}" }
  }
}

// Prints the report on a figure that won't be written. If that's lost, the limit is still to blame.
fn report_missed_limit(summary: Str, take why: Text) -> Failure {
  claim result.trouble == :missed_limit

  print(summary) catch e { why.add("; {e.message}") }
  Failure { trouble: :missed_limit, message: why }
}

fn simplify_file(path: Path, options: Simplify) {
  // The figure that's fitted is the input, with these options, so the claims of `fit` hold of it.
  claim before load_figure(input) { identical(input, path) }
  claim before load_parts(list, rest, named) {
    identical(list, options.parts)
      and rest == options.tolerance
      and last load_figure returned original
      and identical(named, original)
  }

  claim before fit(original, demands, joints, weights) {
    last load_figure returned loaded
      and identical(original, loaded)
      and last load_parts returned listed
      and identical(demands, listed)
      and joints == options.joints
      and weights == options.weights
  }

  // It's saved once at most, at --out, and only if it meets the limits.
  claim save.calls.size <= 1
  claim before save(out, saved, _) {
    identical(out, options.out.path())
      and last fit returned verdict
      and verdict.miss is none
      and identical(saved, verdict.outcome.figure)
  }

  // That's not where the report goes, nor the original or the list. Fitting can take minutes, so
  // what was found out about those two before it doesn't count.
  claim before save(out, _, _) { is_apart_from_report(out) }
  claim before save(out, _, _) {
    after fit returned _ {
      last io.is_same_file(path, out) returned false
        and if options.parts is some(list) { last io.is_same_file(list.path(), out) returned false }
    }
  }

  // The only file that may be replaced is the one that --out led to before anything was read.
  claim before load_figure(_) { version_at called }
  claim before save(out, _, replaceable) {
    version_at.calls.size == 1
      and last version_at(asked) returned found
      and identical(asked, out)
      and found == replaceable
  }

  // The report is about the figure that was saved, and it's all that's printed.
  claim if succeeds {
    last load_figure returned original
      and last load_parts returned demands
      and last fit returned verdict
      and last save(_, saved, _) returned _
      and identical(saved, verdict.outcome.figure)
      and io.printed() == report.simplification(original, verdict.outcome, demands).bytes
  }

  // A missed limit is always reported as that, whatever else goes wrong, and nothing else is.
  claim every fit returned verdict {
    if verdict.miss is not none { fails Failure { trouble: :missed_limit, .. } }
  }

  claim before report_missed_limit(summary, _) {
    last load_figure returned original
      and last load_parts returned demands
      and last fit returned verdict
      and verdict.miss is not none
      and summary == report.simplification(original, verdict.outcome, demands)
  }

  out = options.out.path()
  replaceable = version_at(out)
  refuse_report_into_input(path, "the original")
  if options.parts is some(list) { refuse_report_into_input(list.path(), "the list of parts") }

  // This comes before reading too, in case an input is moved meanwhile.
  refuse_save_over_input_or_report(out, path, options.parts)

  original = load_figure(path)
  demands = load_parts(options.parts, options.tolerance, original)
  verdict = fit(original, demands, options.joints, options.weights)
  summary = report.simplification(original, verdict.outcome, demands)
  if verdict.miss is some(miss) {
    fail report_missed_limit(summary, report.explain_miss(miss, verdict.outcome, demands))
  }

  refuse_save_over_input_or_report(out, path, options.parts)
  save(out, verdict.outcome.figure, replaceable)
  print(summary)
}

fn show_file(path: Path) {
  refuse_report_into_input(path, "the original")
  print(report.overview(load_figure(path)))
}

fn save_sample(options: Sample) {
  out = options.out.path()
  replaceable = version_at(out)
  save(out, sample.kasparek(), replaceable)
}

fn run(command: Command) {
  match command {
    :simplify(file, options) => simplify_file(file.path(), options)
    :show(file) => show_file(file.path())
    :sample(options) => save_sample(options)
  }
}

fn main() -> u8 {
  // A script that sees 0 can rely on the output being the new figure, and one that sees 1 on its
  // being untouched.
  claim after cli.read<Options>(_, _, _, _, _) returned options {
    if result == 0 and options.command is not :show(_) {
      io.save returned _ or io.save_new returned _
    }
  }

  claim if result == 1 { io.save never called and io.save_new never called }
  claim every simplify_file failed failure {
    result != 0 and (result == 1) == (failure.trouble == :missed_limit)
  }

  options = cli.read<Options>("marionette", reject_repeats: true) catch e { return cli.report(e) }
  run(options.command) catch e {
    return io.report(e.trouble.exit_code, "marionette: {system.unquoted_line(e.message)}")
  }

  0
}
