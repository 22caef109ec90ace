#!/usr/bin/env python3
"""Puts the original or the list of parts at --out, or links it there, while the program simplifies.

A simulated machine can't show this, since computing takes no time there."""
import os
import signal
import subprocess
import sys
import tempfile
import time
from pathlib import Path

sys.dont_write_bytecode = True
import player

program = os.environ["PROGRAM"]

# It's read in a moment, but takes about a second to simplify. With one pose, more cores don't help.
still = [0, 0, 0, 1, 0, 0, 0]
joints = [("", at - 1 if at else player.NO_PARENT, False, [0, 0, 0]) for at in range(1000)]
points = [([0, 0, 0], [(at % 1000, 10_000)]) for at in range(10_000)]
player.write("slow.fig", joints, [("", [still] * 1000)], points)
original = Path("slow.fig").read_bytes()


def cpu_seconds(process):
    fields = Path(f"/proc/{process.pid}/stat").read_text().rpartition(")")[2].split()
    return int(fields[11]) / os.sysconf("SC_CLK_TCK")


def check(change, kept_as="in.fig", parts=None, why=None):
    os.chdir(tempfile.mkdtemp(dir=top))
    Path("in.fig").write_bytes(original)
    os.mkdir("tour")
    command = [program, "simplify", "in.fig", "-o", "tour/in.fig", "-t", "0"]
    victim, contents = "the original", original
    if parts:
        victim, contents = "the list of parts", parts
        Path("list.txt").write_bytes(parts)
        command += ["--parts", "list.txt"]
    run = subprocess.Popen(command, stdout=subprocess.PIPE, stderr=subprocess.PIPE, text=True)
    while cpu_seconds(run) < 0.1:
        assert run.poll() is None, "the run is too quick for this test"
        time.sleep(0.005)

    run.send_signal(signal.SIGSTOP)
    try:
        subprocess.run(change, shell=True, check=True)
    finally:
        run.send_signal(signal.SIGCONT)
    printed = run.communicate()

    assert Path(kept_as).read_bytes() == contents, f"{change}: {victim} was overwritten"
    assert run.returncode == 2, change
    why = why or f"--out would overwrite {victim}"
    assert printed == ("", f"marionette: {why}\n"), (change, printed)


top = os.getcwd()
if os.path.exists("/proc/self/stat"):
    check("ln -s ../in.fig tour/in.fig")
    check("ln in.fig tour/in.fig")
    check("rmdir tour && ln -s . tour")
    check("cp in.fig new.fig && mv new.fig in.fig && ln -s ../in.fig tour/in.fig")
    check("ln -s ../list.txt tour/in.fig", kept_as="list.txt", parts=b": 1\n")

    # A run can't tell whose file these are. The last is what `mv` does between two disks.
    changed = "--out has changed since the run began, so it was left alone"
    for move in [
        "mv {0} tour/in.fig",
        "touch {0} && mv {0} tour/in.fig",
        "cp -p {0} tour/in.fig && rm {0}",
    ]:
        check(move.format("in.fig"), kept_as="tour/in.fig", why=changed)
        check(move.format("list.txt"), kept_as="tour/in.fig", parts=b": 1\n", why=changed)
