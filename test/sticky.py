#!/usr/bin/env python3
"""Approves corrections among another user's files, in folders that have the sticky bit.

It needs root, to give the files away. Without its capabilities, root is like any other user.
"""
import os
import pathlib
import shutil
import subprocess
import sys

PROGRAM = os.environ["PROGRAM"]
EXAMPLE = pathlib.Path(__file__).resolve().parent.parent / "example"
PLAN = str(EXAMPLE / "plan.csv")
OTHER = 12345
UNPRIVILEGED = ["setpriv", "--bounding-set=-all", "--inh-caps=-all"]
run = pathlib.Path("run")


def execute(*command):
    return subprocess.run(command, capture_output=True, text=True)


def can_play_another_user():
    pathlib.Path("probe").touch(0o600)
    return (
        os.geteuid() == 0
        and shutil.which("setpriv")
        and execute("chown", str(OTHER), "probe").returncode == 0
        and execute("chmod", "600", "probe").returncode == 0
        and execute(*UNPRIVILEGED, "true").returncode == 0
        and execute(*UNPRIVILEGED, "chmod", "600", "probe").returncode != 0
    )


def measure():
    """Writes the example's run, in folders that everyone may write in."""
    shutil.rmtree(run, ignore_errors=True)
    subprocess.run(["sh", EXAMPLE / "instrument.sh", run], check=True)
    for path in [run, *run.rglob("*")]:
        path.chmod(0o777 if path.is_dir() else 0o644)


def contents():
    return {path: path.is_file() and path.read_text() for path in run.rglob("*")}


def expect_refusal(command, sticky):
    before = contents()
    result = execute(*command)
    message = f"plate: can't rename another user's files in {sticky}, as it has the sticky bit\n"
    assert (result.returncode, result.stdout, result.stderr) == (2, "", message), result
    assert contents() == before


if not can_play_another_user():
    pathlib.Path(os.environ["SKIP_FILE"]).write_text("it needs setpriv, and root's capabilities")
    sys.exit()

for sticky in [run, run / "T1-B2"]:
    measure()
    for path in [run, *run.rglob("*")]:
        os.chown(path, OTHER, OTHER)
    sticky.chmod(0o1777)
    expect_refusal([*UNPRIVILEGED, PROGRAM, "apply", PLAN, "run", "be3d44ceb088"], sticky)
