// Runs the real main with options that it has to refuse.
import server/scenarios { read_file_bytes, run_command, write_file }
import ./main { with_list, with_sample, with_tool }

test "a bad option is refused" with scenarios {
  with_tool(() => {
    options = each("", "-t -1", "-t nan", "-t 0.0001", "-t 1e99", "-t 1 -j 0", "-t 1 -j 1.5")
    expect run_command("simplify arm.fig -o out.fig {options}").exit_code == 2
    expect read_file_bytes("out.fig") is none
  })
}

test "a second --parts or --tolerance is refused" with scenarios {
  (options, name) = each(
    ("--tolerance 15 --joints 12 --parts list.txt --parts cap.txt", "--parts"),
    ("-t 15 --tolerance 15", "--tolerance"),
  )
  with_list("jaw: keep\n", () => {
    write_file("cap.txt", "cap: 40\n")
    result = run_command("simplify k.fig --out x.fig {options}")
    expect result.exit_code == 2 and result.stdout == "" and result.stderr.contains(name)
    expect read_file_bytes("x.fig") is none
  })
}

test "any option that's given twice is refused by its long name, however it's spelled"
    with scenarios {
  (command, short, long, value) = each(
    ("sample", "-o", "--out", "x.fig"),
    ("simplify arm.fig -t 9", "-o", "--out", "x.fig"),
    ("simplify arm.fig -o x.fig", "-t", "--tolerance", "9"),
    ("simplify arm.fig -o x.fig -t 9", "-j", "--joints", "2"),
    ("simplify arm.fig -o x.fig -t 9", "--weights", "--weights", "2"),
    ("simplify arm.fig -o x.fig -t 9", "--parts", "--parts", "list.txt"),
  )
  spellings = ["{short} {value}", "{long} {value}", "{long}={value}"]
  with_tool(() => {
    write_file("list.txt", "elbow: keep")
    for first in spellings {
      for second in spellings {
        result = run_command("{command} {first} {second}")
        expect result.exit_code == 2 and result.stdout == ""
        expect result.stderr.contains("{long} was given twice")
      }
    }

    expect read_file_bytes("x.fig") is none
  })
}

test "a bad --weights is refused as a bad --joints is" with scenarios {
  value = each("0", "-1", "1.5", "two", "99999999999999999999", "")
  with_sample(() => {
    result = run_command("simplify k.fig --out x.fig --tolerance 15 --weights {value}")
    expect result.exit_code == 2 and result.stdout == "" and result.stderr.contains("--weights")
    expect result.stderr.replace("--weights", "--joints")
      == run_command("simplify k.fig --out x.fig --tolerance 15 --joints {value}").stderr
    expect read_file_bytes("x.fig") is none
  })
}
