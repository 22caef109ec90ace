#!/usr/bin/env python3
"""Simplifies the sample with the built program, and plays every point of every pose elsewhere."""
import os
import subprocess
import sys

sys.dont_write_bytecode = True
import player

program = os.environ["PROGRAM"]
subprocess.run([program, "sample", "-o", "k.fig"], check=True)
report = subprocess.check_output([program, "simplify", "k.fig", "-o", "s.fig", "-t", "20"], text=True)

original, smaller = player.read("k.fig"), player.read("s.fig")
worst = max(
    player.gap(original, smaller, pose, point)
    for pose in range(len(original[1]))
    for point in range(len(original[2]))
)
assert len(smaller[0]) == 11, report
assert player.strings(smaller) == player.strings(original)
assert worst <= 20, (worst, report)
assert abs(worst - player.reported_worst(report)) <= player.ROUNDING_ERROR, (worst, report)

# With a list, which may come through a pipe, each part is within its tolerance and as reported.
allowed = {"cap": 40, "head": 3, "right wrist": 0.5, "left knee": 6, "(the rest)": 20}
lines = "jaw: keep\nleft toe: keep\ncap: 40\nhead: 3\nright wrist: 0.5\nleft knee: 6\n"
command = [program, "simplify", "k.fig", "-o", "p.fig", "-t", "20", "--parts", "/dev/stdin"]
report = subprocess.check_output(command, input=lines, text=True)

smaller = player.read("p.fig")
assert {"jaw", "left toe"} <= {joint[0] for joint in smaller[0]}
assert player.strings(smaller) == player.strings(original)
worst = dict.fromkeys(allowed, 0)
for point in range(len(original[2])):
    name = player.source(original, allowed, point)
    for pose in range(len(original[1])):
        worst[name] = max(worst[name], player.gap(original, smaller, pose, point))

rows = [row.rsplit(maxsplit=2) for row in report.split("\n\n")[-2].splitlines()[1:]]
assert [(name, float(tolerance)) for name, tolerance, _ in rows] == list(allowed.items()), report
for name, _, distance in rows:
    assert worst[name] <= allowed[name] + player.ROUNDING_ERROR, (worst, report)
    assert abs(worst[name] - float(distance)) <= player.ROUNDING_ERROR, (worst, report)
