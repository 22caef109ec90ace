#!/usr/bin/env python3
"""Checks that a joint with many children costs a run little, if it isn't removed anyway.

Each figure is timed against the same run with that joint kept, which writes the same bytes.
To try another size: face.py POSES POINTS"""
import os
import subprocess
import sys
from pathlib import Path

sys.dont_write_bytecode = True
import player
from draws import Draws

program = os.environ["PROGRAM"]
pose_count, point_count = map(int, sys.argv[1:] or [32, 10_000])
rng = Draws(2)


def face(heads=1, moves=lambda pose, joint: True, head_weight=lambda: 6000):
    joints = [("body", player.NO_PARENT, True, rng.vector(0))]
    joints += [("head", 0, False, rng.vector(0))] * heads
    joints += [(f"f{i}", 1 + i % heads, False, rng.vector(50)) for i in range(200)]
    poses = []
    for pose in range(pose_count):
        small = [rng.turn(0.01 if moves(pose, joint) else 0) for joint in range(200)]
        poses.append(("", [rng.turn(0)] + [rng.turn(0.5) for _ in range(heads)] + small))
    points = []
    for point in range(point_count):
        joint, weight = 1 + heads + point % 200, head_weight()
        points.append((rng.vector(60), [(joints[joint][1], weight), (joint, 10_000 - weight)]))
    return joints, poses, points


def has_own_pose(pose, joint):
    """The first half of the poses are at rest, and each joint moves in just one of the others."""
    return pose == pose_count - 1 - joint % (pose_count // 2)


def cpu_seconds(*options):
    """Other scripts run beside this one, so the time on the clock would say little."""
    before = os.times().children_user
    subprocess.run([program, "simplify", "in.fig", *options], check=True, capture_output=True)
    return os.times().children_user - before


def check(title, figure, *options):
    player.write("in.fig", *figure)
    Path("list.txt").write_text("head: keep\n")
    kept = cpu_seconds("-o", "kept.fig", "--parts", "list.txt", *options)
    free = cpu_seconds("-o", "free.fig", *options)
    print(f"{title}: {free:.1f} s, or {kept:.1f} s with the head kept", flush=True)
    assert Path("free.fig").read_bytes() == Path("kept.fig").read_bytes(), title
    return free <= 2 * kept


limit = ["-t", "5", "-j", "20"]
assert all([
    check("a face", face(), *limit),
    check("a face, hair, a beard and a skirt", face(heads=4), *limit),
    check("a pose for each expression", face(moves=has_own_pose), "-t", "5", "-j", "120"),
    check("uneven weights", face(head_weight=lambda: rng.randrange(6000, 10_000)), *limit),
    check("a run that ends in rejections", face(), "-t", "1.3"),
])
