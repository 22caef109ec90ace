// Runs the real main with a list of parts.
import server/scenarios { CommandResult, read_file_bytes, run_command, write_file }
import ./builders { two_hands }
import ./figure_file
import ./main { refused, with_list, with_tool }

test "with a list, the sample keeps its jaw and loses its bell" with scenarios {
  stdout = """
    Removed 12 of 24 joints, which leaves 12.

    removed        weights to       mm  used
    left fingers   left wrist    0.000    0%
    left toe       left ankle    0.000    0%
    right toe      right ankle   0.000    0%
    left elbow     left wrist    0.000    0%
    waist          chest         2.489   17%
    cap            head          3.163   18%
    right fingers  right wrist   3.120   21%
    left ankle     left knee     5.520   37%
    right ankle    right knee    5.520   37%
    neck           chest         2.000   38%
    bell           head         15.799   40%
    right elbow    right wrist  13.744   92%

    part        allowed      mm
    head          3.000   1.113
    cap          40.000  15.799
    (the rest)   15.000  13.744

    differs most at  point  pose         mm
    bell               508  4 walk   15.799
    right elbow       1106  36 wave  13.744
    right shoulder    1090  36 wave  10.579
    left toe          1020  4 walk    5.520
    right toe         1532  4 walk    5.520

    """
  joints = """
    12 joints, 48 poses, 1,536 points

    joint           parent          string  points
    hips            -               no         136
    chest           hips            no         264
    head            chest           yes        216
    jaw             head            no          64
    left shoulder   chest           no          88
    left wrist      left shoulder   yes        192
    left thigh      hips            no          88
    left knee       left thigh      yes        192
    right shoulder  chest           no          88
    right wrist     right shoulder  yes        192
    right thigh     hips            no          88
    right knee      right thigh     yes        192

    """
  with_list("# The face must read from the stalls.\nhead: 3\njaw: keep\n\ncap: 40\n", () => {
    expect run_command("simplify k.fig --out out.fig --tolerance 15 --joints 12 --parts list.txt")
      == CommandResult { stdout }
    expect run_command("show out.fig") == CommandResult { stdout: joints }
  })
}

test "a strict list misses --joints, and the rejected removals go by their shares" with scenarios {
  stdout = """
    Removed 5 of 24 joints, which leaves 19.

    removed       weights to      mm  used
    left fingers  left wrist   0.000    0%
    right toe     right ankle  0.000    0%
    left elbow    left wrist   0.000    0%
    left ankle    left toe     0.000    0%
    waist         chest        2.489   50%

    rejected        weights to       mm   used
    right ankle     right knee    5.520   111%
    chest           neck          7.374   148%
    bell            cap          11.502   195%
    neck            chest         2.000   200%
    cap             head          3.163   317%
    left shoulder   left wrist   20.668   414%
    jaw             head         10.582  1059%
    left thigh      left knee    69.442  1389%
    right thigh     right knee   69.442  1389%
    right shoulder  right elbow  72.517  1451%
    right fingers   right wrist   3.120   over
    right elbow     right wrist  13.744   over

    part         allowed     mm
    neck           1.000  0.000
    bell          20.000  0.000
    right wrist    0.000  0.000
    (the rest)     5.000  2.489

    differs most at  point  pose       mm
    waist               88  24 bow  2.489
    hips                64  24 bow  1.644
    chest              136  24 bow  0.739

    """
  with_list("neck:1\r\n\tbell : 20\r\nright wrist: 0\r\nleft toe: keep", () => {
    expect run_command("simplify k.fig --out out.fig --tolerance 5 --joints 12 --parts list.txt")
      == CommandResult {
        exit_code: 1,
        stdout,
        stderr: "marionette: nothing was written: 19 joints remain, over the limit of 12, as every further removal was rejected\n",
      }

    expect read_file_bytes("out.fig") is none
  })
}

test "a part may use all of its tolerance, which outlasts its joint" with scenarios {
  stdout = """
    Removed 7 of 24 joints, which leaves 17.

    removed       weights to      mm  used
    left fingers  left wrist   0.000    0%
    left toe      left ankle   0.000    0%
    right toe     right ankle  0.000    0%
    left elbow    left wrist   0.000    0%
    right ankle   right knee   5.520   69%
    neck          chest        2.000  100%
    left ankle    left knee    5.520  100%

    rejected        weights to       mm   used
    right fingers   right wrist   3.120   156%
    cap             head          3.163   159%
    chest           waist         5.027   252%
    jaw             head         10.582   530%
    bell            cap          11.502   576%
    right elbow     right wrist  13.744   688%
    left shoulder   left wrist   20.668  1034%
    left thigh      left knee    69.442  3473%
    right thigh     right knee   69.442  3473%
    right shoulder  right elbow  72.517  3626%

    part        allowed     mm
    right toe    50.000  5.520
    left knee     5.520  5.520
    right knee    5.519  3.768
    waist         2.000  2.000
    (the rest)    2.000  0.000

    differs most at  point  pose        mm
    left toe          1020  4 walk   5.520
    right toe         1532  4 walk   5.520
    left ankle         964  4 walk   3.768
    right ankle       1476  4 walk   3.768
    neck               250  36 wave  2.000

    """
  with_list("right toe: 50\nleft knee: 5.52\nright knee: 5.519\nwaist: keep\nwaist: 2\n", () => {
    expect run_command("simplify k.fig --out out.fig --tolerance 2 --parts list.txt")
      == CommandResult { stdout }
  })
}

test "a list's lines may end in CR alone, after a comment too" with scenarios {
  stdout = """
    Removed 10 of 24 joints, which leaves 14.

    removed        weights to       mm  used
    left fingers   left wrist    0.000    0%
    left toe       left ankle    0.000    0%
    right toe      right ankle   0.000    0%
    left elbow     left wrist    0.000    0%
    waist          chest         2.489   17%
    right fingers  right wrist   3.120   21%
    left ankle     left knee     5.520   37%
    right ankle    right knee    5.520   37%
    neck           chest         2.000   38%
    right elbow    right wrist  13.744   92%

    part        allowed      mm
    head          3.000   1.113
    (the rest)   15.000  13.744

    differs most at  point  pose         mm
    right elbow       1106  36 wave  13.744
    right shoulder    1090  36 wave  10.579
    left toe          1020  4 walk    5.520
    right toe         1532  4 walk    5.520
    left ankle         964  4 walk    3.768

    """
  with_list("# The face must read from the stalls.\rjaw: keep\rhead: 3\r", () => {
    expect run_command("simplify k.fig --out out.fig --tolerance 15 --joints 14 --parts list.txt")
      == CommandResult { stdout }
  })
}

test "a list may mix the three line ends, and a comment may name a joint" with scenarios {
  stdout = """
    Removed 10 of 24 joints, which leaves 14.

    removed        weights to       mm  used
    left fingers   left wrist    0.000    0%
    left toe       left ankle    0.000    0%
    right toe      right ankle   0.000    0%
    left elbow     left wrist    0.000    0%
    cap            head          3.163    8%
    neck           chest         2.000   14%
    waist          chest         2.489   17%
    right fingers  right wrist   3.120   21%
    bell           head         15.799   40%
    jaw            head         10.582   71%

    part        allowed      mm
    cap          40.000  15.799
    right knee    6.000   0.000
    (the rest)   15.000  10.582

    differs most at  point  pose         mm
    bell               508  4 walk   15.799
    jaw                376  40 wave  10.582
    cap                452  12 walk   4.745
    right fingers     1272  40 wave   3.120
    waist               88  24 bow    2.489

    """
  with_list("# Legs.\rleft ankle: keep\r\n#jaw: keep\n\rcap: 40\rright knee: 6", () => {
    expect run_command("simplify k.fig --out out.fig --tolerance 15 --joints 14 --parts list.txt")
      == CommandResult { stdout }
  })
}

test "a bad list is refused, with no report and no output" with scenarios {
  (list, why) = each(
    ("# Capitals matter.\nhead: 3\nJaw: keep\n", `line 3, "Jaw: keep": no joint has that name`),
    (
      "bell: 20\nbell: keep\nhead: 3\nbell: 20\n",
      `line 4, "bell: 20": that name already has a line of this kind`,
    ),
    ("# Capitals matter.\rhead: 3\r\n\rJaw: keep\r", `line 4, "Jaw: keep": no joint has that name`),
    ("\nhead 3\r\n", `line 2, "head 3": expected NAME: MM or NAME: keep`),
    ("\u{1b}[2J: 3", `line 1, "\x1b[2J: 3": no joint has that name`),
  )
  with_list(list, () => {
    expect run_command("simplify k.fig --out x.fig --tolerance 15 --parts list.txt")
      == refused(2, "\"list.txt\": {why}")
    expect read_file_bytes("x.fig") is none
  })
}

test "a list that's missing, is a folder or isn't UTF-8 is refused" with scenarios {
  with_list(['#', 0xe1, '\n'], () => {
    list = each("missing.txt", ".", "list.txt")
    result = run_command("simplify arm.fig -o x.fig -t 1 --parts {list}")
    expect result.exit_code == 2 and result.stdout == ""
    expect result.stderr.starts_with("marionette: \"{list}\": ")
    expect read_file_bytes("x.fig") is none
  })
}

test "an empty list changes the report, and not the figure" with scenarios {
  stdout = """
    Removed 1 of 3 joints, which leaves 2.

    removed  weights to     mm  used
    elbow    wrist       0.000    0%

    rejected  weights to      mm    used
    shoulder  wrist       70.711  14143%

    part        allowed     mm
    (the rest)    0.500  0.000

    No point differs in any pose.

    """
  with_tool(() => {
    write_file("empty.txt", "")
    expect run_command("simplify arm.fig -o a.fig -t 0.5 --parts empty.txt")
      == CommandResult { stdout }
    expect run_command("simplify arm.fig -o b.fig -t 0.5").exit_code == 0
    expect read_file_bytes("a.fig") == read_file_bytes("b.fig")
    expect run_command("simplify arm.fig -o c.fig --parts empty.txt").exit_code == 2
  })
}

test "with an empty list, the sample may use all of --tolerance" with scenarios {
  stdout = """
    Removed 6 of 24 joints, which leaves 18.

    removed       weights to      mm  used
    left fingers  left wrist   0.000    0%
    left toe      left ankle   0.000    0%
    right toe     right ankle  0.000    0%
    left elbow    left wrist   0.000    0%
    neck          chest        2.000   81%
    waist         chest        2.489  100%

    part        allowed     mm
    (the rest)    2.489  2.489

    differs most at  point  pose        mm
    waist               88  24 bow   2.489
    neck               250  36 wave  2.000
    hips                64  24 bow   1.644
    head               266  36 wave  1.113
    chest              136  24 bow   0.739

    """
  with_list("", () => {
    expect run_command(
      "simplify k.fig --out out.fig --tolerance 2.489 --joints 18 --parts list.txt"
    ) == CommandResult { stdout }
  })
}

test "a list takes just the lengths that --tolerance does" with scenarios {
  length =
    each("+1", "1.", ".5", "-0", "1e2", "1.0000", "1.0001", "-1", "nan", "1e99", "1,000", "1mm")
  with_tool(() => {
    write_file("list.txt", "shoulder: {length}")
    expect run_command("simplify arm.fig -o a.fig -t 0 --parts list.txt").exit_code
      == run_command("simplify arm.fig -o b.fig -t {length}").exit_code
    expect read_file_bytes("a.fig") == read_file_bytes("b.fig")
  })
}

test "if kept joints stand in the way of --joints, the message says so" with scenarios {
  with_tool(() => {
    write_file("hands.fig", figure_file.encode(two_hands()))
    write_file("list.txt", each("body: keep", "body: keep\nleft: keep"))
    result = run_command("simplify hands.fig -o out.fig -t 1 -j 2 --parts list.txt")
    expect result.exit_code == 1 and read_file_bytes("out.fig") is none
    expect result.stderr
      == "marionette: nothing was written: 3 joints remain, over the limit of 2, as 3 have strings or are kept\n"
  })
}

test "a list from Windows keeps the sample's jaw and bell, though --joints is then missed"
    with scenarios {
  stdout = """
    Removed 16 of 24 joints, which leaves 8.

    removed         weights to        mm  used
    left fingers    left wrist     0.000    0%
    left toe        left ankle     0.000    0%
    right toe       right ankle    0.000    0%
    left elbow      left wrist     0.000    0%
    neck            chest          2.000    1%
    waist           chest          2.489    2%
    right fingers   right wrist    3.120    2%
    cap             head           3.163    2%
    left ankle      left knee      5.520    3%
    right ankle     right knee     5.520    3%
    right elbow     right wrist   13.744    7%
    left shoulder   left wrist    20.668   11%
    chest           head          47.176   24%
    left thigh      left knee     69.442   35%
    right thigh     right knee    69.442   35%
    right shoulder  right wrist  101.627   51%

    part        allowed       mm
    (the rest)  200.000  101.627

    differs most at  point  pose          mm
    right shoulder    1046  36 wave  101.627
    chest             1030  36 wave   74.079
    left thigh         784  4 walk    69.442
    right thigh       1296  12 walk   69.442
    hips               768  4 walk    53.434

    """
  with_list("\u{feff}jaw: keep\r\nbell: keep\r\n", () => {
    expect run_command("simplify k.fig --out x.fig --tolerance 200 --joints 6 --parts list.txt")
      == CommandResult {
        exit_code: 1,
        stdout,
        stderr: "marionette: nothing was written: 8 joints remain, over the limit of 6, as 7 have strings or are kept\n",
      }

    expect read_file_bytes("x.fig") is none
  })
}
