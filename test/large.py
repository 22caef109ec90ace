#!/usr/bin/env python3
"""Runs a large figure through the built program, and one with as many joints as the format holds.

Each is run again with a list that gives every joint but the root a tolerance of its own.
Two more are trimmed, one of them with as many joints to a point as the format holds.
To try another size: large.py JOINTS POSES POINTS"""
import os
import subprocess
import sys
import time

sys.dont_write_bytecode = True
import player
from draws import Draws

program = os.environ["PROGRAM"]
rng = Draws(1)


def make(joint_count, pose_count, point_count):
    joints = [("root", player.NO_PARENT, True, [0, 0, 0])]
    for i in range(1, joint_count):
        joints.append((f"j{i}", rng.randrange(max(0, i - 8), i), i % 20 == 0, rng.vector(200)))
    liveliness = [rng.choice([0, 0.001, 0.01, 0.1]) for _ in joints]
    poses = [("take", [rng.turn(amount) for amount in liveliness]) for _ in range(pose_count)]
    points = []
    for _ in range(point_count):
        first = rng.randrange(joint_count - 3)
        points.append((rng.vector(200), [(first + i, 1000 * (i + 1)) for i in range(4)]))
    return joints, poses, points


def check(size, tolerance, limit, seconds=None):
    original = make(*size)
    player.write("in.fig", *original)
    shown = subprocess.check_output([program, "show", "in.fig"], text=True)
    assert len(shown.splitlines()) == size[0] + 3

    simplify(original, size, tolerance, limit, seconds, {})
    own = {f"j{i}": tolerance + i / 1000 * rng.randrange(1000) for i in range(1, size[0])}
    simplify(original, size, tolerance, limit, seconds, own)


def simplify(original, size, tolerance, limit, seconds, own):
    options = ["-o", "out.fig", "-t", str(tolerance), "-j", str(limit)]
    kept = list(own)[::50]
    if own:
        with open("list.txt", "w") as file:
            file.writelines(f"{name}: {allowed:.3f}\n" for name, allowed in own.items())
            file.writelines(f"{name}: keep\n" for name in kept)
        options += ["--parts", "list.txt"]

    start = time.time()
    command = [program, "simplify", "in.fig", *options]
    report = subprocess.check_output(command, text=True, timeout=seconds)
    print(size, f"{len(own)} parts:", report.splitlines()[0], f"{time.time() - start:.1f} s")

    smaller = player.read("out.fig")
    assert len(smaller[0]) == limit and player.strings(smaller) == player.strings(original)
    assert set(kept) <= {joint[0] for joint in smaller[0]}
    for _ in range(min(500, size[1] * size[2])):
        pose, point = rng.randrange(size[1]), rng.randrange(size[2])
        allowed = own.get(player.source(original, own, point), tolerance)
        assert player.gap(original, smaller, pose, point) <= allowed + player.ROUNDING_ERROR


def check_trimming(original, limit):
    joints, poses, points = original
    player.write("in.fig", *original)
    options = ["-o", "out.fig", "-t", "10000", "-j", str(len(joints)), "--weights", str(limit)]
    start = time.time()
    command = [program, "simplify", "in.fig", *options]
    report = subprocess.check_output(command, text=True, timeout=60)
    print(f"--weights {limit}:", report.splitlines()[1], f"{time.time() - start:.1f} s")

    assert report.splitlines()[1] == f"Trimmed {len(points):,} of {len(points):,} points."
    expected = [(position, player.trimmed(weights, limit)) for position, weights in points]
    player.write("expected.fig", joints, poses, expected)
    assert player.read("out.fig") == player.read("expected.fig")


def spread(joint_count, count):
    """Returns a point that follows `count` joints, by uneven weights."""
    cuts = [0, *sorted(rng.sample(range(1, 10_000), count - 1)), 10_000]
    joints = sorted(rng.sample(range(joint_count), count))
    return rng.vector(200), [(joint, cuts[i + 1] - cuts[i]) for i, joint in enumerate(joints)]


if len(sys.argv) == 4:
    size = [int(argument) for argument in sys.argv[1:]]
    check(size, 1000, size[0] // 5)
else:
    check((80, 200, 10_000), 100, 30)
    # This takes a few seconds, but many minutes if each removal compares every pair of joints.
    check((65_535, 2, 3), 0, 65_435, seconds=60)
    check_trimming(make(80, 200, 10_000), 3)
    joints, poses, _ = make(12_000, 2, 0)
    points = [spread(12_000, count) for count in [5_001, 7_000, 10_000] * 10]
    check_trimming((joints, poses, points), 5_000)
