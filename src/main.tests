// These tests run the real main on a simulated machine.
import server/scenarios { CommandResult, read_file_bytes, run_command, write_file }
import ./builders { arm, joint, point, pose }
import ./motion

// Runs a test's commands on a machine that has the arm in arm.fig.
fn with_tool(scene: fn()) {
  scenarios.run(main, autostart: false, () => {
    write_file("arm.fig", figure_file.encode(arm()))
    scene()
  })
}

fn refused(exit_code: u8, message: Str) -> CommandResult {
  CommandResult { exit_code, stderr: "marionette: {message}\n" }
}

test "show lists the joints" with scenarios {
  stdout = """
    3 joints, 2 poses, 4 points

    joint     parent    string  points
    shoulder  -         no           2
    elbow     shoulder  no           2
    wrist     elbow     yes          2

    """
  with_tool(() => {
    expect run_command("show arm.fig") == CommandResult { stdout }
  })
}

test "a name can't send control codes to the terminal" with scenarios {
  odd = Figure.new(
    [joint("a\u{1b}[2J", none)],
    [pose("", [motion.still])],
    [point(0.0, [(0, 10_000)])],
  )
  with_tool(() => {
    write_file("odd.fig", figure_file.encode(odd))
    expect run_command("show odd.fig").stdout.contains("a\u{fffd}[2J")
  })
}

test "a file that's missing or isn't a figure is refused" with scenarios {
  with_tool(() => {
    write_file("notes.txt", "hello")
    expect run_command("show x") == refused(2, `"x": no such file or folder`)
    expect run_command("show notes.txt") == refused(2, `"notes.txt": it isn't a figure file`)
  })
}
