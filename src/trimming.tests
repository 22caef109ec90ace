// Runs the real main with --weights.
import server/scenarios { CommandResult, read_file_bytes, run_command, write_file }
import ./builders { Recipe, arm, double_lift }
import ./figure_file
import ./main { saved_figure, with_list, with_sample, with_tool }
import ./model

// The report on the sample at 18 joints with --weights 1, whether or not that fits the tolerance.
const rigid_report = """
  Removed 6 of 24 joints, which leaves 18.
  Trimmed 408 of 1,536 points.

  removed       weights to      mm
  left fingers  left wrist   0.000
  left toe      left ankle   0.000
  right toe     right ankle  0.000
  left elbow    left wrist   0.000
  neck          chest        2.000
  waist         chest        2.489

  differs most at  point  pose         mm
  hips                64  24 bow   14.542
  chest             1026  32 wave  11.468
  waist               72  24 bow   11.462
  right shoulder    1034  32 wave   9.369
  neck               256  24 bow    6.599

  """

test "with --weights 1, each point of the sample follows one joint" with scenarios {
  joints = """
    18 joints, 48 poses, 1,536 points

    joint           parent          string  points
    hips            -               no          88
    chest           hips            no         208
    head            chest           yes         72
    jaw             head            no          56
    cap             head            no          64
    bell            cap             no          56
    left shoulder   chest           no          64
    left wrist      left shoulder   yes        184
    left thigh      hips            no          64
    left knee       left thigh      yes         64
    left ankle      left knee       no         120
    right shoulder  chest           no          64
    right elbow     right shoulder  no          64
    right wrist     right elbow     yes         64
    right fingers   right wrist     no          56
    right thigh     hips            no          64
    right knee      right thigh     yes         64
    right ankle     right knee      no         120

    """
  with_sample(() => {
    expect run_command("simplify k.fig --out rigid.fig --tolerance 15 --joints 18 --weights 1")
      == CommandResult { stdout: rigid_report }
    expect run_command("show rigid.fig") == CommandResult { stdout: joints }
  })
}

test "the sample isn't written if trimming takes it past its tolerance" with scenarios {
  with_sample(() => {
    result = run_command("simplify k.fig --out rigid.fig --tolerance 5 --joints 18 --weights 1")
    expect result.exit_code == 1
      and result.stdout == rigid_report
      and result.stderr.contains("tolerance")
    expect read_file_bytes("rigid.fig") is none
  })
}

test "a --weights that no point is over adds a line to the report, and no more" with scenarios {
  stdout = """
    Removed 8 of 24 joints, which leaves 16.
    Trimmed 0 of 1,536 points.

    removed        weights to      mm
    left fingers   left wrist   0.000
    left toe       left ankle   0.000
    right toe      right ankle  0.000
    left elbow     left wrist   0.000
    neck           chest        2.000
    waist          chest        2.489
    right fingers  right wrist  3.120
    cap            head         3.163

    rejected        weights to       mm
    left ankle      left knee     5.520
    right ankle     right knee    5.520
    jaw             head         10.582
    right elbow     right wrist  13.744
    bell            head         15.799
    left shoulder   left wrist   20.668
    chest           head         47.176
    left thigh      left knee    69.442
    right thigh     right knee   69.442
    right shoulder  right elbow  72.517

    differs most at  point  pose        mm
    cap                440  4 walk   3.163
    right fingers     1272  40 wave  3.120
    waist               88  24 bow   2.489
    neck               250  36 wave  2.000
    hips                64  24 bow   1.644

    """
  with_sample(() => {
    expect run_command("simplify k.fig --out two.fig --tolerance 5 --weights 2")
      == CommandResult { stdout }
    expect run_command("simplify k.fig --out plain.fig --tolerance 5").exit_code == 0
    expect read_file_bytes("two.fig") == read_file_bytes("plain.fig")
  })
}

test "the table of parts describes the trimmed figure" with scenarios {
  stdout = """
    Removed 12 of 24 joints, which leaves 12.
    Trimmed 264 of 1,536 points.

    removed        weights to       mm  used
    left fingers   left wrist    0.000    0%
    left toe       left ankle    0.000    0%
    right toe      right ankle   0.000    0%
    left elbow     left wrist    0.000    0%
    cap            head          3.163    8%
    waist          chest         2.489   10%
    right fingers  right wrist   3.120   13%
    neck           chest         2.000   14%
    left ankle     left knee     5.520   23%
    right ankle    right knee    5.520   23%
    bell           head         15.799   40%
    right elbow    right wrist  13.744   55%

    part        allowed      mm
    head          8.000   4.156
    cap          40.000  15.799
    (the rest)   25.000  20.279

    differs most at  point  pose         mm
    right elbow       1102  36 wave  20.279
    bell               508  4 walk   15.799
    hips                64  24 bow   14.542
    chest             1026  32 wave  11.468
    waist               72  24 bow   11.462

    """
  with_list("head: 8\njaw: keep\ncap: 40\n", () => {
    expect run_command(
      "simplify k.fig --out touring.fig --tolerance 25 --joints 12 --weights 1 --parts list.txt"
    ) == CommandResult { stdout }
  })
}

test "points are trimmed even if no joint is removed" with scenarios {
  stdout = """
    Removed 0 of 24 joints, which leaves 24.
    Trimmed 552 of 1,536 points.

    differs most at  point  pose         mm
    hips                64  24 bow   14.542
    chest             1026  32 wave  11.468
    right shoulder    1034  32 wave   9.369
    waist               72  24 bow    8.878
    neck               256  24 bow    6.599

    """
  with_sample(() => {
    expect run_command("simplify k.fig --out whole.fig --tolerance 15 --joints 24 --weights 1")
      == CommandResult { stdout }
  })
}

test "if --joints is missed, --weights changes nothing" with scenarios {
  stdout = """
    Removed 13 of 24 joints, which leaves 11.

    removed        weights to       mm
    left fingers   left wrist    0.000
    left toe       left ankle    0.000
    right toe      right ankle   0.000
    left elbow     left wrist    0.000
    neck           chest         2.000
    waist          chest         2.489
    right fingers  right wrist   3.120
    cap            head          3.163
    left ankle     left knee     5.520
    right ankle    right knee    5.520
    jaw            head         10.582
    right elbow    right wrist  13.744
    bell           head         15.799

    rejected        weights to        mm
    left shoulder   left wrist    20.668
    chest           head          47.176
    left thigh      left knee     69.442
    right thigh     right knee    69.442
    right shoulder  right wrist  101.884

    differs most at  point  pose         mm
    bell               508  4 walk   15.799
    right elbow       1106  36 wave  13.744
    jaw                376  40 wave  10.582
    right shoulder    1090  36 wave  10.579
    left toe          1020  4 walk    5.520

    """
  with_sample(() => {
    result = run_command("simplify k.fig --out x.fig --tolerance 20 --joints 9 --weights 1")
    expect result.exit_code == 1 and result.stdout == stdout
    expect result == run_command("simplify k.fig --out x.fig --tolerance 20 --joints 9")
    expect read_file_bytes("x.fig") is none
  })
}

test "trimming may reach the tolerance, but past it nothing is written" with scenarios {
  stdout = """
    Removed 0 of 3 joints, which leaves 3.
    Trimmed 2 of 4 points.

    differs most at  point  pose       mm
    elbow                1  1 wave  3.536

    """
  with_tool(() => {
    write_file("out.fig", "old")
    expect run_command("simplify arm.fig -o out.fig -t 3.535 -j 3 --weights 1") == CommandResult {
      exit_code: 1,
      stdout,
      stderr: "marionette: nothing was written: trimming to --weights 1 takes a point past its tolerance\n",
    }

    expect read_file_bytes("out.fig") == "old".bytes

    expect run_command("simplify arm.fig -o out.fig -t 3.536 -j 3 --weights 1")
      == CommandResult { stdout }
    expect read_file_bytes("out.fig") == figure_file.encode(arm().trimmed(1))
  })
}

test "a trimmed point is held to its own part's tolerance" with scenarios {
  (list, rest, exit_code) = each(("elbow: 3.535", 50, u8(1)), ("elbow: 3.536", 0, u8(0)))
  with_tool(() => {
    write_file("list.txt", list)
    expect run_command(
      "simplify arm.fig -o out.fig -t {rest} --weights 1 --parts list.txt"
    ).exit_code == exit_code
    expect (read_file_bytes("out.fig") is none) == (exit_code == 1)
  })
}

test "a removal and a trim can't add up past the tolerance" with scenarios {
  // One joint is removed, and the other, which has a string, is trimmed away.
  with_tool(() => {
    write_file("in.fig", figure_file.encode(double_lift(b_has_string: true)))
    expect run_command("simplify in.fig -o out.fig -t 5 -j 2 --weights 1").exit_code == 1
    expect run_command("simplify in.fig -o out.fig -t 6 -j 2 --weights 1").exit_code == 0
  })
}

test "by the plain model, the trimmed figure is saved just when it's within the tolerance" (
  recipe: Recipe,
  millimeters: u8,
) with scenarios {
  limit = each(1, 2, 3)
  with_tool(() => {
    original = recipe.figure()
    write_file("in.fig", figure_file.encode(original))
    plain = run_command("simplify in.fig -o plain.fig -t {millimeters}")
    smaller = saved_figure("plain.fig")
    expected = model.trimmed(smaller, limit)
    largest = model.largest_gap(original, expected)

    result = run_command("simplify in.fig -o out.fig -t {millimeters} --weights {limit}")
    if result.exit_code == 0 {
      expect largest <= F64(millimeters) + model.rounding_error
      expect read_file_bytes("out.fig") == figure_file.encode(expected)
    } else {
      expect result.exit_code == 1 and largest > F64(millimeters) + model.least_excess
      expect read_file_bytes("out.fig") is none
    }

    // The tables of removals are between the first section and the last.
    (sections, plain_sections) =
      (result.stdout.split_text("\n\n").list(), plain.stdout.split_text("\n\n").list())
    expect sections[1..sections.size - 1] == plain_sections[1..plain_sections.size - 1]
    count = smaller.points.count(each_point => each_point.influences.size > limit)
    expect sections[0].starts_with(
      "{plain_sections[0]}\nTrimmed {count} of {original.points.size} point"
    )
  })
}
