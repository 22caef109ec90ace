#!/usr/bin/env python3
"""Simplifies the sample with the built program, and plays every point of every pose elsewhere."""
import os
import subprocess
import sys

sys.dont_write_bytecode = True
import player

program = os.environ["PROGRAM"]
subprocess.run([program, "sample", "-o", "k.fig"], check=True)
report = subprocess.check_output([program, "simplify", "k.fig", "-o", "s.fig", "-t", "20"], text=True)

original, smaller = player.read("k.fig"), player.read("s.fig")
worst = max(
    player.gap(original, smaller, pose, point)
    for pose in range(len(original[1]))
    for point in range(len(original[2]))
)
assert len(smaller[0]) == 11, report
assert player.strings(smaller) == player.strings(original)
assert worst <= 20 and abs(worst - player.reported_worst(report)) <= 0.000501, (worst, report)
