// Runs the real main, to see that it harms no file: not the original, not the list of parts, and
// not whatever else is at --out. test/run.sh and test/meanwhile.py try what needs a real machine.
import file_details
import io
import sim
import system
import server/scenarios {
  CommandResult, check_all_or_nothing, check_concurrent, read_file_bytes, run_command, write_file,
}
import ./builders { arm, two_hands }
import ./figure_file
import ./main { joint_names, refused, with_list, with_tool }

test "--out can't be the original" with scenarios {
  with_tool(() => {
    expect run_command("simplify arm.fig -t 1 -o {each("arm.fig", "./arm.fig")}")
      == refused(2, "--out would overwrite the original")
    expect read_file_bytes("arm.fig") == figure_file.encode(arm())
  })
}

test "--out can't be a link to the original, or the file that a linked input leads to"
    with scenarios {
  with_tool(() => {
    file_details.make_symlink("arm.fig", "soft.fig")
    file_details.make_symlink("soft.fig", "softer.fig")
    file_details.make_symlink("/here", "folder")
    file_details.make_hard_link("arm.fig", "hard.fig")
    link = each("soft.fig", "softer.fig", "folder/arm.fig", "hard.fig")
    for files in ["arm.fig -o {link}", "{link} -o arm.fig", "soft.fig -o {link}"] {
      expect run_command("simplify {files} -t 1")
        == refused(2, "--out would overwrite the original")
      expect read_file_bytes("arm.fig") == figure_file.encode(arm())
    }
  })
}

test "an output that's a link to a copy of the original replaces the copy" with scenarios {
  with_tool(() => {
    write_file("copy.fig", figure_file.encode(arm()))
    file_details.make_symlink("copy.fig", "link.fig")
    expect run_command("simplify arm.fig -t 1 -o link.fig").exit_code == 0
    expect joint_names("copy.fig") == ["shoulder", "wrist"]
    expect read_file_bytes("arm.fig") == figure_file.encode(arm())
  })
}

test "--out can't be the list of parts, by any name" with scenarios {
  with_list("head: 3\n", () => {
    file_details.make_symlink("list.txt", "soft.txt")
    file_details.make_hard_link("list.txt", "hard.txt")
    name = each("./list.txt", "soft.txt", "hard.txt")
    for files in ["--out {name} --parts list.txt", "--out list.txt --parts {name}"] {
      // The limit would be missed too, so this is found before any simplifying.
      expect run_command("simplify k.fig -t 15 {files} {each("", "-j 1")}")
        == refused(2, "--out would overwrite the list of parts")
      expect read_file_bytes("list.txt") == "head: 3\n".bytes
    }
  })
}

test "an output that can't be written is an error, with no report" with scenarios {
  with_tool(() => {
    expect run_command("simplify arm.fig -t 1 -o no/out.fig")
      == refused(3, `"no/out.fig": no such file or folder`)
  })
}

test "whatever fails, the output is the old file or the new one" with scenarios {
  with_tool(() => {
    write_file("out.fig", figure_file.encode(two_hands()))
    check_all_or_nothing("simplify arm.fig -o out.fig -t 1", reads: ["show out.fig"])
  })
}

// What someone else may do to out.fig, which may or may not exist.
type Meddling =
  | moves_original
  | moves_touched_original
  | moves_list
  | writes_another_file
  | edits_keeping_size_and_time
  | links_to_an_older_file
  | runs_simplify

fn meddle(meddling: Meddling) {
  match meddling {
    :moves_original => io.rename("arm.fig", "out.fig")
    :moves_touched_original => {
      file_details.set_times("arm.fig", long_ago, long_ago)
      io.rename("arm.fig", "out.fig")
    }
    :moves_list => {
      io.copy_file("list.txt", "out.fig")
      io.remove("list.txt")
    }
    :writes_another_file => write_file("out.fig", "new")
    :edits_keeping_size_and_time => {
      io.open_to_write("out.fig").write_at(0, "new")
      file_details.set_times("out.fig", long_ago, long_ago)
    }
    :links_to_an_older_file => {
      io.remove("out.fig")
      file_details.make_symlink("older.fig", "out.fig")
    }
    :runs_simplify => expect run_command("simplify arm.fig -o out.fig -t 100").exit_code == 0
  }
}

const long_ago = system.FileTime.from_seconds(1_000_000_000)

// Runs simplify from a fresh start, and meddles just before one of its file operations. Returns how
// it ended, and whether out.fig is as the meddling left it, or none if it has fewer operations.
fn meddled_run(
  options: Str,
  has_old_output: Bool,
  operation: Int,
  meddling: Meddling,
) -> (CommandResult, Bool)? {
  io.remove("out.fig")
  io.save("arm.fig", figure_file.encode(arm()))
  io.save("list.txt", "elbow: 1")
  io.save("older.fig", "own")
  file_details.set_times("older.fig", long_ago, long_ago)
  if has_old_output {
    io.save("out.fig", "old")
    file_details.set_times("out.fig", long_ago, long_ago)
  }

  (result, left) = sim.pause_at_file_operation(
    operation,
    1m,
    () => run_command("simplify arm.fig -o out.fig -t 1 --parts list.txt {options}"),
    _ => {
      scenarios.wait(1s)
      meddle(meddling)
      io.read("out.fig")
    },
  )

  contents = try left
  (result, io.read("out.fig") == contents)
}

test "whatever comes to --out while a run reads or simplifies is left alone" with scenarios {
  has_old_output = each(false, true)
  with_tool(() => {
    // A run begins with its first operation, and one that misses its limit has none after it has
    // simplified.
    var operation = 2
    while meddled_run("-j 1", has_old_output, operation, :runs_simplify)
        is some((result, is_left)) {
      expect is_left and result.exit_code == 1 and result.stdout.starts_with("Removed")
      operation += 1
    }

    expect meddled_run("-j 1", has_old_output, operation - 1, :moves_original)
        is some((missed, true))
      and missed.exit_code == 1

    for earlier in 2..=operation {
      for meddling in Meddling.all {
        expect meddled_run("", has_old_output, earlier, meddling) is some((result, true))
          and result.exit_code == 2
          and result.stdout == ""
      }
    }
  })
}

test "if --out was a free name, a file that comes there during the save is left alone"
    with scenarios {
  meddling = each(Meddling.moves_touched_original, :writes_another_file)
  with_tool(() => {
    var operation = 2
    while meddled_run("", false, operation, meddling) is some((result, is_left)) {
      expect is_left and (result.exit_code == 0 or (result.exit_code == 2 and result.stdout == ""))
      operation += 1
    }
  })
}

test "an older output is replaced, even if it's read during the run" with scenarios {
  with_tool(() => {
    for operation in 1..100 {
      io.save("out.fig", figure_file.encode(two_hands()))
      (result, shown) = sim.pause_at_file_operation(
        operation,
        1m,
        () => run_command("simplify arm.fig -o out.fig -t 1"),
        _ => {
          scenarios.wait(1s)
          io.read("out.fig")
        },
      )

      expect result.exit_code == 0 and joint_names("out.fig") == ["shoulder", "wrist"]
      if shown is none { return }
    }

    panic("some operations were left out")
  })
}

table Concurrent | arguments: Str {
  strict         | "simplify arm.fig -o out.fig -t 1"
  loose          | "simplify arm.fig -o out.fig -t 100"
  show           | "show out.fig"
}

test "two commands at once act as if one ran after the other, or one gives way" (
  first: Concurrent,
  second: Concurrent,
) with scenarios {
  with_tool(() => check_concurrent(first.arguments, second.arguments, busy: ["has changed"]))
}
