#!/usr/bin/env python3
"""Checks that a joint with many children costs a run little, if it isn't removed anyway.

Each figure is timed against the same run with that joint kept, which writes the same bytes.
To try another size: face.py POSES POINTS"""
import os
import random
import subprocess
import sys
from pathlib import Path

sys.dont_write_bytecode = True
import player

program = os.environ["PROGRAM"]
pose_count, point_count = map(int, sys.argv[1:] or [32, 10_000])
rng = random.Random(2)


def vector(reach):
    return [rng.uniform(-reach, reach) for _ in range(3)]


def turn(liveliness):
    axis = vector(liveliness)
    return [*axis, (1 - sum(part * part for part in axis)) ** 0.5, 0, 0, 0]


def face():
    joints = [("body", player.NO_PARENT, True, vector(0)), ("head", 0, False, vector(0))]
    joints += [(f"f{i}", 1, False, vector(50)) for i in range(200)]
    poses = [
        ("", [turn(0), turn(0.5)] + [turn(0.01) for _ in range(200)]) for _ in range(pose_count)
    ]
    points = [(vector(60), [(1, 6000), (2 + rng.randrange(200), 4000)]) for _ in range(point_count)]
    return joints, poses, points


def cpu_seconds(*options):
    """Other scripts run beside this one, so the time on the clock would say little."""
    before = os.times().children_user
    subprocess.run([program, "simplify", "in.fig", *options], check=True, capture_output=True)
    return os.times().children_user - before


def check(title, figure, *options):
    player.write("in.fig", *figure)
    Path("list.txt").write_text("head: keep\n")
    kept = cpu_seconds("-o", "kept.fig", "--parts", "list.txt", *options)
    free = cpu_seconds("-o", "free.fig", *options)
    print(f"{title}: {free:.1f} s, or {kept:.1f} s with the head kept", flush=True)
    assert Path("free.fig").read_bytes() == Path("kept.fig").read_bytes(), title
    assert free <= 2 * kept, title


check("a face", face(), "-t", "5", "-j", "20")
