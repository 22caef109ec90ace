// Runs the real main on a simulated machine. This file has the helpers for that, and tests each
// command. The rest are in options.tests, lists.tests, trimming.tests and file_safety.tests.
import server/scenarios { CommandResult, read_file_bytes, run_command, write_file }
import ./builders { Recipe, arm, crane, joint, point, pose, talker, two_hands }
import ./model
import ./motion
import ./figure_file

// Runs a test's commands on a machine that has the arm in arm.fig.
pub fn with_tool(scene: fn()) {
  scenarios.run(main, autostart: false, () => {
    write_file("arm.fig", figure_file.encode(arm()))
    scene()
  })
}

// Runs them on a machine that also has the sample in k.fig.
pub fn with_sample(scene: fn()) {
  with_tool(() => {
    expect run_command("sample --out k.fig") == CommandResult {}
    scene()
  })
}

// Runs them on a machine that has both figures, and this list of parts in list.txt.
pub fn with_list(list: [u8], scene: fn()) {
  with_sample(() => {
    write_file("list.txt", list)
    scene()
  })
}

pub fn refused(exit_code: u8, message: Str) -> CommandResult {
  CommandResult { exit_code, stderr: "marionette: {message}\n" }
}

pub fn saved_figure(file: Str) -> Figure {
  figure_file.decode(read_file_bytes(file) else panic("the file wasn't written"))
}

pub fn joint_names(file: Str) -> List<Text> {
  saved_figure(file).joints.map(each_joint => each_joint.name)
}

test "show lists the joints" with scenarios {
  stdout = """
    3 joints, 2 poses, 4 points

    joint     parent    string  points
    shoulder  -         no           2
    elbow     shoulder  no           2
    wrist     elbow     yes          2

    """
  with_tool(() => {
    expect run_command("show arm.fig") == CommandResult { stdout }
  })
}

test "a name can't send control codes to the terminal" with scenarios {
  odd = Figure.new(
    [joint("a\u{1b}[2J", none)],
    [pose("", [motion.still])],
    [point(0.0, [(0, 10_000)])],
  )
  with_tool(() => {
    write_file("odd.fig", figure_file.encode(odd))
    expect run_command("show odd.fig").stdout.contains("a\u{fffd}[2J")
  })
}

test "show refuses a file that's missing or isn't a figure" with scenarios {
  with_tool(() => {
    write_file("notes.txt", "hello")
    expect run_command("show x") == refused(2, `"x": no such file or folder`)
    expect run_command("show notes.txt") == refused(2, `"notes.txt": it isn't a figure file`)
  })
}

test "simplify writes the smaller figure, and says what it did" with scenarios {
  stdout = """
    Removed 1 of 3 joints, which leaves 2.

    removed  weights to     mm
    elbow    wrist       0.000

    rejected  weights to      mm
    shoulder  wrist       70.711

    No point differs in any pose.

    """
  with_tool(() => {
    expect run_command("simplify arm.fig -o small.fig --tolerance 0.5") == CommandResult { stdout }
    expect joint_names("small.fig") == ["shoulder", "wrist"]
    expect read_file_bytes("arm.fig") == figure_file.encode(arm())
  })
}

test "simplify removes no more joints than --joints calls for" with scenarios {
  with_tool(() => {
    expect run_command("simplify arm.fig -o 1.fig -t 100").exit_code == 0
    expect joint_names("1.fig") == ["wrist"]
    expect run_command("simplify arm.fig -o 2.fig -t 100 -j 2").exit_code == 0
    expect joint_names("2.fig") == ["shoulder", "wrist"]
    expect run_command("simplify arm.fig -o 3.fig -t 100 -j 3").exit_code == 0
    expect read_file_bytes("3.fig") == read_file_bytes("arm.fig")
  })
}

test "if --joints can't be met, simplify says why and leaves the output alone" with scenarios {
  with_tool(() => {
    write_file("hands.fig", figure_file.encode(two_hands()))
    write_file("out.fig", "old")
    for (arguments, why) in [
      (
        "arm.fig -j 1",
        "2 joints remain, over the limit of 1, as every further removal was rejected",
      ),
      ("hands.fig -j 1", "3 joints remain, over the limit of 1, as 2 have strings"),
      (
        "hands.fig -j 2",
        "3 joints remain, over the limit of 2, as the rest have strings or hold the tree together",
      ),
    ] {
      result = run_command("simplify {arguments} -o out.fig -t 1")
      expect result.exit_code == 1 and result.stdout.starts_with("Removed")
      expect result.stderr == "marionette: nothing was written: {why}\n"
      expect read_file_bytes("out.fig") == "old".bytes
    }
  })
}

test "a removal that the format can't hold is listed as rejected, however cheap" with scenarios {
  stdout = """
    Removed 1 of 4 joints, which leaves 3.

    removed  weights to     mm
    bell     base        2.000

    rejected  weights to     mm
    crane     base        0.000

    differs most at  point  pose      mm
    bell                 1  1 far  2.000

    """
  with_tool(() => {
    write_file("crane.fig", figure_file.encode(crane(5e8 + 1.0)))
    expect run_command("simplify crane.fig -o out.fig -t 5 -j 2") == CommandResult {
      exit_code: 1,
      stdout,
      stderr: "marionette: nothing was written: 3 joints remain, over the limit of 2, as every further removal was rejected\n",
    }

    expect read_file_bytes("out.fig") is none

    expect run_command("simplify crane.fig -o out.fig -t 5") == CommandResult { stdout }
    expect joint_names("out.fig") == ["base", "crane", "hook"]
  })
}

test "a distance of 1.6665 mm is 1.667 in both tables" with scenarios {
  stdout = """
    Removed 1 of 2 joints, which leaves 1.

    removed  weights to     mm
    jaw      head        1.667

    differs most at  point  pose       mm
    head                 0  0 open  1.667

    """
  with_tool(() => {
    write_file("a.fig", figure_file.encode(talker(0.0, 5.0, 100.0, 3_333)))
    expect run_command("simplify a.fig -o x.fig -t 5 -j 1") == CommandResult { stdout }
  })
}

test "a distance of 0.6375 mm is rejected at 0.638, and that tolerance allows it" with scenarios {
  with_tool(() => {
    write_file("b.fig", figure_file.encode(talker(10.0, 5.0, 500.0, 1_275)))
    strict = run_command("simplify b.fig -o x.fig -t 0.637 -j 1")
    expect strict.exit_code == 1
    expect strict.stdout.contains("rejected  weights to     mm\njaw       head        0.638\n")

    loose = run_command("simplify b.fig -o x.fig -t 0.638 -j 1")
    expect loose.exit_code == 0 and loose.stdout.split_text("0.638\n").size == 3
  })
}

test "the sample fits in 16 joints within 5 mm, and keeps its strings" with scenarios {
  with_tool(() => {
    expect run_command("sample -o k.fig") == CommandResult {}
    expect run_command("show k.fig").stdout.starts_with("24 joints, 48 poses, 1,536 points\n")
    expect run_command("simplify k.fig -o small.fig -t 5 -j 16").exit_code == 0
    kept = joint_names("small.fig")
    expect kept.size == 16
    expect ["head", "left wrist", "left knee", "right wrist", "right knee"].all(
      name => kept.has(name)
    )
  })
}

test "the sample loses four joints at no cost, and a figure that fits is saved as it is"
    with scenarios {
  stdout = """
    Removed 4 of 24 joints, which leaves 20.

    removed       weights to      mm
    left fingers  left wrist   0.000
    left toe      left ankle   0.000
    right toe     right ankle  0.000
    left elbow    left wrist   0.000

    rejected        weights to       mm
    neck            chest         2.000
    waist           chest         2.489
    right fingers   right wrist   3.120
    cap             head          3.163
    chest           neck          4.268
    left ankle      left knee     5.520
    right ankle     right knee    5.520
    jaw             head         10.582
    bell            cap          11.502
    right elbow     right wrist  13.744
    left shoulder   left wrist   20.668
    left thigh      left knee    69.442
    right thigh     right knee   69.442
    right shoulder  right elbow  72.517

    No point differs in any pose.

    """
  with_sample(() => {
    expect run_command("simplify k.fig --out exact.fig --tolerance 0") == CommandResult { stdout }
    expect run_command("simplify exact.fig --out again.fig --tolerance 5 --joints 99")
      == CommandResult {
        stdout: "Removed 0 of 20 joints, which leaves 20.\n\nNo point differs in any pose.\n",
      }

    expect saved_figure("again.fig").joints.size == 20
    expect read_file_bytes("again.fig") == read_file_bytes("exact.fig")
    expect saved_figure("k.fig") == sample.kasparek()
  })
}

// Returns the words of each row in the report's table of differences.
fn difference_words(stdout: Str) -> List<List<Text>> {
  (_, some(rows)) = stdout.cut_text("differs most at") else return []
  rows.lines()[1..].map(line => line.words().map(word => "{word}"))
}

test "by the plain player, the saved file is within the tolerance and differs as printed" (
  recipe: Recipe,
  millimeters: u8,
) with scenarios {
  with_tool(() => {
    original = recipe.figure()
    write_file("in.fig", figure_file.encode(original))
    result = run_command("simplify in.fig -o out.fig -t {millimeters}")
    expect result.exit_code == 0
    saved = saved_figure("out.fig")
    (total, left) = (original.joints.size, saved.joints.size)
    expect result.stdout.starts_with("Removed {total - left} of {total} joint")
    expect result.stdout.contains(", which leaves {left}.\n")

    // A row reads "joint 2  5  17 pose 17  0.250".
    printed = difference_words(result.stdout).map(words => {
      [_, _, at, moment, _, pose_name, distance] = words else panic("a row has seven words")
      (some(at_point), some(at_pose), some(size)) =
        (at.to_int(), moment.to_int(), distance.to_float()) else panic("those are numbers")
      gap = model.gap(original, saved, at_pose, at_point)
      expect pose_name == moment and (gap - size).abs() <= model.rounding_error
      size
    })

    largest = model.largest_gap(original, saved)
    expect largest <= F64(millimeters) + model.rounding_error
    expect (largest - (printed.first() else 0.0)).abs() <= model.rounding_error
  })
}
