#!/bin/sh
# Tests the output and exit codes of the built program, $PROGRAM. It runs in an empty folder.
set -eu

# Runs a command, saves what it prints in the files out and err, and checks its exit code.
expect_exit() {
  expected_code=$1
  shift
  code=0
  "$@" > out 2> err || code=$?
  if [ "$code" != "$expected_code" ]; then
    echo "$*: expected exit code $expected_code, but got $code: $(cat err)"
    exit 1
  fi
}

expect_text() {
  grep -qF -- "$2" "$1" || { echo "expected '$2' in $1, but got: $(cat "$1")"; exit 1; }
}

echo hello > notes.txt
expect_exit 2 "$PROGRAM" show notes.txt
expect_text err "isn't a figure file"

expect_exit 2 "$PROGRAM" show missing
expect_text err 'no such file or folder'

# A real disk's links can't get the original overwritten, whichever of the two names is the input.
expect_exit 0 "$PROGRAM" sample -o original.fig
cp original.fig backup.fig
ln -s original.fig soft.fig
ln original.fig hard.fig
ln -s . folder
for link in soft.fig hard.fig folder/original.fig; do
  expect_exit 2 "$PROGRAM" simplify original.fig -t 5 -o "$link"
  expect_text err 'would overwrite the original'
  expect_exit 2 "$PROGRAM" simplify "$link" -t 5 -o original.fig
  expect_text err 'would overwrite the original'
  cmp original.fig backup.fig
done

# The figure is saved before the report is printed, so a lost report is an error that leaves it.
if [ -w /dev/full ]; then
  expect_exit 0 "$PROGRAM" simplify original.fig -t 5 -o reported.fig
  expect_exit 3 sh -c '"$PROGRAM" simplify original.fig -t 5 -o unreported.fig > /dev/full'
  expect_text err 'the report is incomplete'
  cmp reported.fig unreported.fig
fi

# Runs a command whose output goes to a pipe that nobody reads any more, as after `| head`.
unread() {
  python3 -c '
import os, subprocess, sys
reader, writer = os.pipe()
os.close(reader)
sys.exit(subprocess.call(sys.argv[1:], stdout=writer))' "$@"
}

closed() { "$@" >&-; }
full() { "$@" > /dev/full; }

# However the report is lost, the exit code and the message say whether the figure was written.
for lose in unread closed full; do
  if [ $lose = full ] && [ ! -w /dev/full ]; then continue; fi
  expect_exit 1 $lose "$PROGRAM" simplify original.fig -t 5 -j 6 -o $lose.fig
  expect_text err 'nothing was written: 16 joints remain'
  expect_text err 'the report is incomplete'
  [ ! -e $lose.fig ]

  expect_exit 1 $lose "$PROGRAM" simplify original.fig -t 5 --weights 1 -o $lose.fig
  expect_text err 'nothing was written: trimming to --weights 1'
  expect_text err 'the report is incomplete'
  [ ! -e $lose.fig ]

  expect_exit 3 $lose "$PROGRAM" simplify original.fig -t 5 -j 16 -o $lose.fig
  expect_text err 'the report is incomplete'
  expect_exit 0 "$PROGRAM" show $lose.fig
done

# The figure and the report can't share a file or a pipe, where one would spoil the other.
for name in /dev/stdout /dev/fd/1 out; do
  expect_exit 2 "$PROGRAM" simplify original.fig -t 5 -o $name
  expect_text err '--out is where the report is printed'
  [ ! -s out ]
done

"$PROGRAM" simplify original.fig -t 5 -o /dev/stdout 2> err | cat > out
expect_text err '--out is where the report is printed'
[ ! -s out ]

# But both may be thrown away, and the sample has no report.
expect_exit 0 sh -c '"$PROGRAM" simplify original.fig -t 5 -o /dev/null > /dev/null'
"$PROGRAM" sample -o /dev/stdout | cmp - original.fig

# Runs a command whose output is added to a file.
appended() {
  target=$1
  shift
  "$@" >> "$target"
}

# The report can't go into the figure or the list, whichever of their names is used for what.
echo 'jaw: keep' | tee list.txt > backup.txt
ln -s list.txt soft.txt
ln list.txt hard.txt
for read in original soft hard; do
  for printed in original soft hard; do
    for command in show 'simplify -t 5 -o x.fig' 'simplify -t 5 -o x.fig -j 1'; do
      expect_exit 2 appended $printed.fig "$PROGRAM" $command $read.fig
      expect_text err 'the report would be printed into the original'
    done
  done
done

for read in list soft hard; do
  for printed in list soft hard; do
    expect_exit 2 appended $printed.txt \
      "$PROGRAM" simplify original.fig -t 5 -o x.fig --parts $read.txt
    expect_text err 'the report would be printed into the list of parts'
  done
done

expect_exit 2 appended original.fig "$PROGRAM" show /dev/stdin < original.fig
cmp original.fig backup.fig
cmp list.txt backup.txt
[ ! -e x.fig ]

# But a terminal or /dev/null may give the list and take the report.
expect_exit 0 appended /dev/null "$PROGRAM" simplify original.fig -t 5 -o x.fig --parts /dev/null
expect_exit 0 python3 -c '
import os, subprocess, sys
keyboard, terminal = os.openpty()
os.write(keyboard, b"jaw: keep\n\4")
sys.exit(subprocess.call(sys.argv[1:], stdin=terminal, stdout=terminal, timeout=60))' \
  "$PROGRAM" simplify original.fig -t 5 -o x.fig --parts /dev/stdin

expect_exit 0 "$PROGRAM" --help
expect_text out usage
