#!/usr/bin/env python3
"""Corrects a skipped row in a real 1536-well tray, killing the program again and again.

The kernel's own record of the renames, from inotify, shows that none was repeated.
"""
import collections
import ctypes
import os
import pathlib
import select
import struct
import subprocess

PROGRAM = os.environ["PROGRAM"]
ROWS = [chr(65 + n) for n in range(26)] + ["A" + chr(65 + n) for n in range(6)]
COLUMNS = range(1, 49)
SKIPPED = 2
IN_MOVED_FROM = 0x40
run = pathlib.Path("run")


def name(row, column):
    return f"P-{ROWS[row]}{column:02}"


def measure():
    """Writes the plan and the run. Each row but the last has a control that reads its number."""
    plan = ["tray,well,sample,low,high"]
    for row in range(len(ROWS)):
        loaded_row = row if row < SKIPPED else -1 if row == SKIPPED else row - 1
        for column in COLUMNS:
            folder = name(row, column)
            limits = f"{row},{row}" if column == 1 and row < len(ROWS) - 1 else ","
            plan.append(f"P,{folder[2:]},for {folder},{limits}")
            (run / folder).mkdir(parents=True)
            (run / folder / f"{folder}.label").write_text(f"for {folder}\n")
            (run / folder / "reading.txt").write_text(f"{loaded_row}\n")
    pathlib.Path("plan.csv").write_text("\n".join(plan))


def moved_names(watcher):
    """Returns the old names of the folders that were renamed since the last call."""
    names = []
    while select.select([watcher], [], [], 0)[0]:
        events = os.read(watcher, 1 << 16)
        while events:
            size = struct.unpack_from("iIII", events)[3]
            names.append(events[16:16 + size].rstrip(b"\0").decode())
            events = events[16 + size:]
    return names


measure()
inodes = {folder.name: folder.stat().st_ino for folder in run.iterdir()}
check = subprocess.run([PROGRAM, "check", "plan.csv", "run"], capture_output=True, text=True)
assert "Proposed correction: row C of tray P was skipped." in check.stdout, check

libc = ctypes.CDLL(None)
watcher = libc.inotify_init()
assert libc.inotify_add_watch(watcher, b"run", IN_MOVED_FROM) >= 0

# Each try is killed once it has made 40 more moves, however fast this machine is.
moves, kills = [], 0
while True:
    process = subprocess.Popen([PROGRAM, "apply", "plan.csv", "run", check.stdout.split()[-1]])
    goal = len(moves) + 40
    while len(moves) < goal and process.poll() is None:
        select.select([watcher], [], [], 0.05)
        moves += moved_names(watcher)
    if not (run / "corrections/1.done").exists():
        process.kill()
    exit_code = process.wait()
    moves += moved_names(watcher)
    if exit_code == 0:
        break
    assert exit_code == -9, exit_code
    kills += 1

assert kills > 0
expected_moves = [name(row, column) for row in range(SKIPPED, len(ROWS)) for column in COLUMNS]
expected_moves += [f"{name(SKIPPED, column)}.parked" for column in COLUMNS]
assert collections.Counter(moves) == collections.Counter(expected_moves)

for row in range(len(ROWS)):
    is_lost = row == len(ROWS) - 1
    for column in COLUMNS:
        folder = name(row, column)
        origin = name(row if row < SKIPPED else SKIPPED if is_lost else row + 1, column)
        expected = {
            f"{folder}.label": "\n" if is_lost else f"for {folder}\n",
            "reading.txt": f"{-1 if is_lost else row}\n",
        }
        if origin != folder:
            expected[f"{origin}.label.before-1"] = f"for {origin}\n"
        assert {file.name: file.read_text() for file in (run / folder).iterdir()} == expected
        assert (run / folder).stat().st_ino == inodes[origin]

print(f"{len(moves)} renames, through {kills} kills")
