// Keeps a run from harming a file. The report isn't printed into the original or the list of parts,
// and the figure isn't saved over them, over the report, or over a file that comes during the run.
import cli
import file_details
import io
import system
import ./failure { Failure }
import ./figure { Figure }
import ./figure_file

const standard_output: Path = "/dev/stdout"

// The run has found that the report doesn't go to this path, or that it's a device.
pub spec fn is_apart_from_report(path: Path) -> Bool {
  io.is_same_file(standard_output, path) returned false
    or any io.stat(asked) returned some(found) { asked == path and found.kind == :char_device }
}

// A device, such as a terminal or /dev/null, isn't harmed by taking the report as well.
fn clashes_with_report(path: Path) -> Bool {
  io.stat(path)?.kind != :char_device and io.is_same_file(standard_output, path)
}

// `what` names the input in the message.
pub fn refuse_report_into_input(input: Path, what: Str) {
  clashes = clashes_with_report(input) catch e {
    fail Failure { trouble: :bad_input, message: "{e}" }
  }

  if clashes {
    fail Failure { trouble: :bad_input, message: "the report would be printed into {what}" }
  }
}

pub fn refuse_save_over_input_or_report(out: Path, original: Path, list: cli.File?) {
  claim if succeeds { last io.is_same_file(original, out) returned false }
  claim if succeeds and list is some(file) { last io.is_same_file(file.path(), out) returned false }

  {
    if clashes_with_report(out) {
      fail Failure { trouble: :bad_input, message: "--out is where the report is printed" }
    }

    if io.is_same_file(original, out) {
      fail Failure { trouble: :bad_input, message: "--out would overwrite the original" }
    }

    if list is some(file) and io.is_same_file(file.path(), out) {
      fail Failure { trouble: :bad_input, message: "--out would overwrite the list of parts" }
    }
  } catch io.Error(e) {
    fail Failure { trouble: :lost_output, message: "{e}" }
  }
}

// Tells one ordinary file from another, and from itself after a change. Unlike `modified`,
// `changed` can't be put back, as it is by `cp -p` or a move between disks.
pub type Version {
  device: Int,
  inode: Int,
  size: Int,
  modified: system.FileTime,
  changed: system.FileTime,
}

// Returns none if the path doesn't lead to an ordinary file.
pub fn version_at(path: Path) -> Version? {
  claim if succeeds {
    last file_details.metadata(asked, true) returned found
      and identical(asked, path)
      and (result is none) == (found?.kind != :file)
  }

  metadata = file_details.metadata(path, follow: true) catch e {
    fail Failure { trouble: :lost_output, message: "{e}" }
  }

  found = try metadata
  if found.kind != :file { return none }
  Version {
    device: found.device,
    inode: found.inode,
    size: found.size,
    modified: found.modified,
    changed: found.changed,
  }
}

// A figure is only written if its bytes read back as the figure that was measured. The only file
// that it may replace is `replaceable`, the one that was there when the run began.
pub fn save(path: Path, figure: Figure, replaceable: Version?) {
  claim before io.save(out, file, _) { identical(out, path) and figure_file.decode(file) == figure }
  claim before io.save_new(out, file, _) {
    identical(out, path) and figure_file.decode(file) == figure
  }

  claim before io.save(out, _, _) {
    last version_at(asked) returned found
      and identical(asked, out)
      and (found is none or found == replaceable)
  }

  claim if succeeds { io.save returned _ or io.save_new returned _ }
  claim never fails Failure { trouble: :missed_limit, .. }

  file = figure_file.encode(figure)
  read_back = figure_file.decode(file) catch e { panic("the output can't be read: {e.message}") }
  if read_back != figure { panic("the output doesn't read back the same") }

  {
    // A save takes a while, and only one to a free name can refuse a file that comes meanwhile.
    if file_details.metadata(path, follow: false) is none { return io.save_new(path, file) }
    if version_at(path) is some(found) and found != replaceable { fail changed_output() }
    io.save(path, file)
  } catch io.Error(e) {
    if e.reason == :exists { fail changed_output() }
    fail Failure { trouble: :lost_output, message: "{e}" }
  }
}

fn changed_output() -> Failure {
  Failure {
    trouble: :bad_input,
    message: "--out has changed since the run began, so it was left alone",
  }
}
