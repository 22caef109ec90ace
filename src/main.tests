// These tests run the real main on a simulated machine.
import server/scenarios { CommandResult, read_file_bytes, run_command, write_file }
import ./builders { Recipe, arm, crane, joint, point, pose, talker, two_hands }
import ./model
import ./motion

// Runs a test's commands on a machine that has the arm in arm.fig.
pub fn with_tool(scene: fn()) {
  scenarios.run(main, autostart: false, () => {
    write_file("arm.fig", figure_file.encode(arm()))
    scene()
  })
}

// Runs them on a machine that also has the sample in k.fig.
pub fn with_sample(scene: fn()) {
  with_tool(() => {
    expect run_command("sample --out k.fig") == CommandResult {}
    scene()
  })
}

// Runs them on a machine that has both figures, and this list of parts in list.txt.
pub fn with_list(list: [u8], scene: fn()) {
  with_sample(() => {
    write_file("list.txt", list)
    scene()
  })
}

pub fn refused(exit_code: u8, message: Str) -> CommandResult {
  CommandResult { exit_code, stderr: "marionette: {message}\n" }
}

pub fn saved_figure(file: Str) -> Figure {
  figure_file.decode(read_file_bytes(file) else panic("the file wasn't written"))
}

pub fn joint_names(file: Str) -> List<Text> {
  saved_figure(file).joints.map(each_joint => each_joint.name)
}

test "show lists the joints" with scenarios {
  stdout = """
    3 joints, 2 poses, 4 points

    joint     parent    string  points
    shoulder  -         no           2
    elbow     shoulder  no           2
    wrist     elbow     yes          2

    """
  with_tool(() => {
    expect run_command("show arm.fig") == CommandResult { stdout }
  })
}

test "a name can't send control codes to the terminal" with scenarios {
  odd = Figure.new(
    [joint("a\u{1b}[2J", none)],
    [pose("", [motion.still])],
    [point(0.0, [(0, 10_000)])],
  )
  with_tool(() => {
    write_file("odd.fig", figure_file.encode(odd))
    expect run_command("show odd.fig").stdout.contains("a\u{fffd}[2J")
  })
}

test "show refuses a file that's missing or isn't a figure" with scenarios {
  with_tool(() => {
    write_file("notes.txt", "hello")
    expect run_command("show x") == refused(2, `"x": no such file or folder`)
    expect run_command("show notes.txt") == refused(2, `"notes.txt": it isn't a figure file`)
  })
}

test "simplify writes the smaller figure, and says what it did" with scenarios {
  stdout = """
    Removed 1 of 3 joints, which leaves 2.

    removed  weights to     mm
    elbow    wrist       0.000

    rejected  weights to      mm
    shoulder  wrist       70.711

    No point differs in any pose.

    """
  with_tool(() => {
    expect run_command("simplify arm.fig -o small.fig --tolerance 0.5") == CommandResult { stdout }
    expect joint_names("small.fig") == ["shoulder", "wrist"]
    expect read_file_bytes("arm.fig") == figure_file.encode(arm())
  })
}

test "simplify removes no more joints than --joints calls for" with scenarios {
  with_tool(() => {
    expect run_command("simplify arm.fig -o 1.fig -t 100").exit_code == 0
    expect joint_names("1.fig") == ["wrist"]
    expect run_command("simplify arm.fig -o 2.fig -t 100 -j 2").exit_code == 0
    expect joint_names("2.fig") == ["shoulder", "wrist"]
    expect run_command("simplify arm.fig -o 3.fig -t 100 -j 3").exit_code == 0
    expect read_file_bytes("3.fig") == read_file_bytes("arm.fig")
  })
}

test "if --joints can't be met, simplify says why and leaves the output alone" with scenarios {
  with_tool(() => {
    write_file("hands.fig", figure_file.encode(two_hands()))
    write_file("out.fig", "old")
    for (arguments, why) in [
      (
        "arm.fig -j 1",
        "2 joints remain, over the limit of 1, as every further removal was rejected",
      ),
      ("hands.fig -j 1", "3 joints remain, over the limit of 1, as 2 have strings"),
      (
        "hands.fig -j 2",
        "3 joints remain, over the limit of 2, as the rest have strings or hold the tree together",
      ),
    ] {
      result = run_command("simplify {arguments} -o out.fig -t 1")
      expect result.exit_code == 1 and result.stdout.starts_with("Removed")
      expect result.stderr == "marionette: nothing was written: {why}\n"
      expect read_file_bytes("out.fig") == "old".bytes
    }
  })
}

test "a removal that the format can't hold is listed as rejected, however cheap" with scenarios {
  stdout = """
    Removed 1 of 4 joints, which leaves 3.

    removed  weights to     mm
    bell     base        2.000

    rejected  weights to     mm
    crane     base        0.000

    differs most at  point  pose      mm
    bell                 1  1 far  2.000

    """
  with_tool(() => {
    write_file("crane.fig", figure_file.encode(crane(5e8 + 1.0)))
    expect run_command("simplify crane.fig -o out.fig -t 5 -j 2") == CommandResult {
      exit_code: 1,
      stdout,
      stderr: "marionette: nothing was written: 3 joints remain, over the limit of 2, as every further removal was rejected\n",
    }

    expect read_file_bytes("out.fig") is none

    expect run_command("simplify crane.fig -o out.fig -t 5") == CommandResult { stdout }
    expect joint_names("out.fig") == ["base", "crane", "hook"]
  })
}

test "a distance of 1.6665 mm is 1.667 in both tables" with scenarios {
  stdout = """
    Removed 1 of 2 joints, which leaves 1.

    removed  weights to     mm
    jaw      head        1.667

    differs most at  point  pose       mm
    head                 0  0 open  1.667

    """
  with_tool(() => {
    write_file("a.fig", figure_file.encode(talker(0.0, 5.0, 100.0, 3_333)))
    expect run_command("simplify a.fig -o x.fig -t 5 -j 1") == CommandResult { stdout }
  })
}

test "a distance of 0.6375 mm is rejected at 0.638, and that tolerance allows it" with scenarios {
  with_tool(() => {
    write_file("b.fig", figure_file.encode(talker(10.0, 5.0, 500.0, 1_275)))
    strict = run_command("simplify b.fig -o x.fig -t 0.637 -j 1")
    expect strict.exit_code == 1
    expect strict.stdout.contains("rejected  weights to     mm\njaw       head        0.638\n")

    loose = run_command("simplify b.fig -o x.fig -t 0.638 -j 1")
    expect loose.exit_code == 0 and loose.stdout.split_text("0.638\n").size == 3
  })
}

test "the sample fits in 16 joints within 5 mm, and keeps its strings" with scenarios {
  with_tool(() => {
    expect run_command("sample -o k.fig") == CommandResult {}
    expect run_command("show k.fig").stdout.starts_with("24 joints, 48 poses, 1,536 points\n")
    expect run_command("simplify k.fig -o small.fig -t 5 -j 16").exit_code == 0
    kept = joint_names("small.fig")
    expect kept.size == 16
    expect ["head", "left wrist", "left knee", "right wrist", "right knee"].all(
      name => kept.has(name)
    )
  })
}

// Returns the words of each row in the report's table of differences.
fn difference_words(stdout: Str) -> List<List<Text>> {
  (_, some(rows)) = stdout.cut_text("differs most at") else return []
  rows.lines()[1..].map(line => line.words().map(word => "{word}"))
}

test "by the plain player, the saved file is within the tolerance and differs as printed" (
  recipe: Recipe,
  millimeters: u8,
) with scenarios {
  with_tool(() => {
    original = recipe.figure()
    write_file("in.fig", figure_file.encode(original))
    result = run_command("simplify in.fig -o out.fig -t {millimeters}")
    expect result.exit_code == 0
    saved = saved_figure("out.fig")
    (total, left) = (original.joints.size, saved.joints.size)
    expect result.stdout.starts_with("Removed {total - left} of {total} joint")
    expect result.stdout.contains(", which leaves {left}.\n")

    // A row reads "joint 2  5  17 pose 17  0.250".
    printed = difference_words(result.stdout).map(words => {
      [_, _, at, moment, _, pose_name, distance] = words else panic("a row has seven words")
      (some(at_point), some(at_pose), some(size)) =
        (at.to_int(), moment.to_int(), distance.to_float()) else panic("those are numbers")
      gap = model.position(original, at_pose, at_point) - model.position(saved, at_pose, at_point)
      expect pose_name == moment and (gap.length() - size).abs() <= 0.000501
      size
    })

    largest = model.largest_gap(original, saved)
    expect largest <= F64(millimeters) + 0.000501
    expect (largest - (printed.first() else 0.0)).abs() <= 0.000501
  })
}

test "with --weights 1, each point of the sample follows one joint" with scenarios {
  stdout = """
    Removed 6 of 24 joints, which leaves 18.
    Trimmed 408 of 1,536 points.

    removed       weights to      mm
    left fingers  left wrist   0.000
    left toe      left ankle   0.000
    right toe     right ankle  0.000
    left elbow    left wrist   0.000
    neck          chest        2.000
    waist         chest        2.489

    differs most at  point  pose         mm
    hips                64  24 bow   14.542
    chest             1026  32 wave  11.468
    waist               72  24 bow   11.462
    right shoulder    1034  32 wave   9.369
    neck               256  24 bow    6.599

    """
  joints = """
    18 joints, 48 poses, 1,536 points

    joint           parent          string  points
    hips            -               no          88
    chest           hips            no         208
    head            chest           yes         72
    jaw             head            no          56
    cap             head            no          64
    bell            cap             no          56
    left shoulder   chest           no          64
    left wrist      left shoulder   yes        184
    left thigh      hips            no          64
    left knee       left thigh      yes         64
    left ankle      left knee       no         120
    right shoulder  chest           no          64
    right elbow     right shoulder  no          64
    right wrist     right elbow     yes         64
    right fingers   right wrist     no          56
    right thigh     hips            no          64
    right knee      right thigh     yes         64
    right ankle     right knee      no         120

    """
  with_sample(() => {
    expect run_command("simplify k.fig --out rigid.fig --tolerance 15 --joints 18 --weights 1")
      == CommandResult { stdout }
    expect run_command("show rigid.fig") == CommandResult { stdout: joints }
  })
}

test "a --weights that no point is over adds a line to the report, and no more" with scenarios {
  stdout = """
    Removed 8 of 24 joints, which leaves 16.
    Trimmed 0 of 1,536 points.

    removed        weights to      mm
    left fingers   left wrist   0.000
    left toe       left ankle   0.000
    right toe      right ankle  0.000
    left elbow     left wrist   0.000
    neck           chest        2.000
    waist          chest        2.489
    right fingers  right wrist  3.120
    cap            head         3.163

    rejected        weights to       mm
    left ankle      left knee     5.520
    right ankle     right knee    5.520
    jaw             head         10.582
    right elbow     right wrist  13.744
    bell            head         15.799
    left shoulder   left wrist   20.668
    chest           head         47.176
    left thigh      left knee    69.442
    right thigh     right knee   69.442
    right shoulder  right elbow  72.517

    differs most at  point  pose        mm
    cap                440  4 walk   3.163
    right fingers     1272  40 wave  3.120
    waist               88  24 bow   2.489
    neck               250  36 wave  2.000
    hips                64  24 bow   1.644

    """
  with_sample(() => {
    expect run_command("simplify k.fig --out two.fig --tolerance 5 --weights 2")
      == CommandResult { stdout }
    expect run_command("simplify k.fig --out plain.fig --tolerance 5").exit_code == 0
    expect read_file_bytes("two.fig") == read_file_bytes("plain.fig")
  })
}

test "the table of parts describes the trimmed figure" with scenarios {
  stdout = """
    Removed 12 of 24 joints, which leaves 12.
    Trimmed 264 of 1,536 points.

    removed        weights to       mm  used
    left fingers   left wrist    0.000    0%
    left toe       left ankle    0.000    0%
    right toe      right ankle   0.000    0%
    left elbow     left wrist    0.000    0%
    cap            head          3.163    8%
    waist          chest         2.489   10%
    right fingers  right wrist   3.120   13%
    neck           chest         2.000   14%
    left ankle     left knee     5.520   23%
    right ankle    right knee    5.520   23%
    bell           head         15.799   40%
    right elbow    right wrist  13.744   55%

    part        allowed      mm
    head          8.000   4.156
    cap          40.000  15.799
    (the rest)   25.000  20.279

    differs most at  point  pose         mm
    right elbow       1102  36 wave  20.279
    bell               508  4 walk   15.799
    hips                64  24 bow   14.542
    chest             1026  32 wave  11.468
    waist               72  24 bow   11.462

    """
  with_list("head: 8\njaw: keep\ncap: 40\n", () => {
    expect run_command(
      "simplify k.fig --out touring.fig --tolerance 25 --joints 12 --weights 1 --parts list.txt"
    ) == CommandResult { stdout }
  })
}

test "points are trimmed even if no joint is removed" with scenarios {
  stdout = """
    Removed 0 of 24 joints, which leaves 24.
    Trimmed 552 of 1,536 points.

    differs most at  point  pose         mm
    hips                64  24 bow   14.542
    chest             1026  32 wave  11.468
    right shoulder    1034  32 wave   9.369
    waist               72  24 bow    8.878
    neck               256  24 bow    6.599

    """
  with_sample(() => {
    expect run_command("simplify k.fig --out whole.fig --tolerance 15 --joints 24 --weights 1")
      == CommandResult { stdout }
  })
}

test "if --joints is missed, --weights changes nothing" with scenarios {
  stdout = """
    Removed 13 of 24 joints, which leaves 11.

    removed        weights to       mm
    left fingers   left wrist    0.000
    left toe       left ankle    0.000
    right toe      right ankle   0.000
    left elbow     left wrist    0.000
    neck           chest         2.000
    waist          chest         2.489
    right fingers  right wrist   3.120
    cap            head          3.163
    left ankle     left knee     5.520
    right ankle    right knee    5.520
    jaw            head         10.582
    right elbow    right wrist  13.744
    bell           head         15.799

    rejected        weights to        mm
    left shoulder   left wrist    20.668
    chest           head          47.176
    left thigh      left knee     69.442
    right thigh     right knee    69.442
    right shoulder  right wrist  101.884

    differs most at  point  pose         mm
    bell               508  4 walk   15.799
    right elbow       1106  36 wave  13.744
    jaw                376  40 wave  10.582
    right shoulder    1090  36 wave  10.579
    left toe          1020  4 walk    5.520

    """
  with_sample(() => {
    result = run_command("simplify k.fig --out x.fig --tolerance 20 --joints 9 --weights 1")
    expect result.exit_code == 1 and result.stdout == stdout
    expect result == run_command("simplify k.fig --out x.fig --tolerance 20 --joints 9")
    expect read_file_bytes("x.fig") is none
  })
}

test "trimming may reach the tolerance, but past it nothing is written" with scenarios {
  stdout = """
    Removed 0 of 3 joints, which leaves 3.
    Trimmed 2 of 4 points.

    differs most at  point  pose       mm
    elbow                1  1 wave  3.536

    """
  with_tool(() => {
    write_file("out.fig", "old")
    expect run_command("simplify arm.fig -o out.fig -t 3.535 -j 3 --weights 1") == CommandResult {
      exit_code: 1,
      stdout,
      stderr: "marionette: nothing was written: trimming to --weights 1 takes a point past its tolerance\n",
    }

    expect read_file_bytes("out.fig") == "old".bytes

    expect run_command("simplify arm.fig -o out.fig -t 3.536 -j 3 --weights 1")
      == CommandResult { stdout }
    expect read_file_bytes("out.fig") == figure_file.encode(arm().trimmed(1))
  })
}

test "the sample isn't written if trimming takes it past its tolerance" with scenarios {
  stdout = """
    Removed 6 of 24 joints, which leaves 18.
    Trimmed 408 of 1,536 points.

    removed       weights to      mm
    left fingers  left wrist   0.000
    left toe      left ankle   0.000
    right toe     right ankle  0.000
    left elbow    left wrist   0.000
    neck          chest        2.000
    waist         chest        2.489

    differs most at  point  pose         mm
    hips                64  24 bow   14.542
    chest             1026  32 wave  11.468
    waist               72  24 bow   11.462
    right shoulder    1034  32 wave   9.369
    neck               256  24 bow    6.599

    """
  with_sample(() => {
    result = run_command("simplify k.fig --out rigid.fig --tolerance 5 --joints 18 --weights 1")
    expect result.exit_code == 1 and result.stdout == stdout and result.stderr.contains("tolerance")
    expect read_file_bytes("rigid.fig") is none
  })
}

test "a trimmed point is held to its own part's tolerance" with scenarios {
  (list, rest, exit_code) = each(("elbow: 3.535", 50, u8(1)), ("elbow: 3.536", 0, u8(0)))
  with_tool(() => {
    write_file("list.txt", list)
    expect run_command(
      "simplify arm.fig -o out.fig -t {rest} --weights 1 --parts list.txt"
    ).exit_code == exit_code
    expect (read_file_bytes("out.fig") is none) == (exit_code == 1)
  })
}

test "a removal and a trim can't add up past the tolerance" with scenarios {
  // Each of the two joints lifts the point by 3 mm. One is removed, and the other is trimmed away.
  lifted = Figure.new(
    [joint("base", none, 0.0, true), joint("a", 0), joint("b", 0, 0.0, true)],
    [pose("up", [motion.still, motion.shifted(0.0, 6.0, 0.0), motion.shifted(0.0, 6.0, 0.0)])],
    [point(0.0, [(1, 5_000), (2, 5_000)])],
  )
  with_tool(() => {
    write_file("in.fig", figure_file.encode(lifted))
    expect run_command("simplify in.fig -o out.fig -t 5 -j 2 --weights 1").exit_code == 1
    expect run_command("simplify in.fig -o out.fig -t 6 -j 2 --weights 1").exit_code == 0
  })
}

test "by the plain model, the trimmed figure is saved just when it's within the tolerance" (
  recipe: Recipe,
  millimeters: u8,
) with scenarios {
  limit = each(1, 2, 3)
  with_tool(() => {
    original = recipe.figure()
    write_file("in.fig", figure_file.encode(original))
    plain = run_command("simplify in.fig -o plain.fig -t {millimeters}")
    smaller = saved_figure("plain.fig")
    expected = model.trimmed(smaller, limit)
    largest = model.largest_gap(original, expected)

    result = run_command("simplify in.fig -o out.fig -t {millimeters} --weights {limit}")
    if result.exit_code == 0 {
      expect largest <= F64(millimeters) + 0.000501
      expect read_file_bytes("out.fig") == figure_file.encode(expected)
    } else {
      expect result.exit_code == 1 and largest > F64(millimeters) + 0.000499
      expect read_file_bytes("out.fig") is none
    }

    // The tables of removals are between the first section and the last.
    (sections, plain_sections) =
      (result.stdout.split_text("\n\n").list(), plain.stdout.split_text("\n\n").list())
    expect sections[1..sections.size - 1] == plain_sections[1..plain_sections.size - 1]
    count = smaller.points.count(each_point => each_point.influences.size > limit)
    expect sections[0].starts_with(
      "{plain_sections[0]}\nTrimmed {count} of {original.points.size} point"
    )
  })
}
