#!/usr/bin/env python3
"""Approves corrections among another user's files, in folders that have the sticky bit.

It needs root, to give the files away. Without its capabilities, root is like any other user.
"""
import itertools
import os
import pathlib
import shutil
import subprocess
import sys

PROGRAM = os.environ["PROGRAM"]
EXAMPLE = pathlib.Path(__file__).resolve().parent.parent / "example"
PLAN = str(EXAMPLE / "plan.csv")
OTHER = 12345
UNPRIVILEGED = ["setpriv", "--bounding-set=-all", "--inh-caps=-all"]
run = pathlib.Path("run")


def execute(*command):
    return subprocess.run(command, capture_output=True, text=True)


def can_play_another_user():
    pathlib.Path("probe").touch(0o600)
    return (
        os.geteuid() == 0
        and shutil.which("setpriv")
        and execute("chown", str(OTHER), "probe").returncode == 0
        and execute("chmod", "600", "probe").returncode == 0
        and execute(*UNPRIVILEGED, "true").returncode == 0
        and execute(*UNPRIVILEGED, "chmod", "600", "probe").returncode != 0
    )


def measure():
    """Writes the example's run, in folders that everyone may write in."""
    shutil.rmtree(run, ignore_errors=True)
    subprocess.run(["sh", EXAMPLE / "instrument.sh", run], check=True)
    for path in [run, *run.rglob("*")]:
        path.chmod(0o777 if path.is_dir() else 0o644)


def contents():
    return {path: path.is_file() and path.read_text() for path in run.rglob("*")}


def expect_refusal(command, sticky):
    before = contents()
    result = execute(*command)
    message = f"plate: can't rename another user's files in {sticky}, as it has the sticky bit\n"
    assert (result.returncode, result.stdout, result.stderr) == (2, "", message), result
    assert contents() == before


if not can_play_another_user():
    pathlib.Path(os.environ["SKIP_FILE"]).write_text("it needs setpriv, and root's capabilities")
    sys.exit()

for sticky in [run, run / "T1-B2"]:
    measure()
    for path in [run, *run.rglob("*")]:
        os.chown(path, OTHER, OTHER)
    sticky.chmod(0o1777)
    expect_refusal([*UNPRIVILEGED, PROGRAM, "apply", PLAN, "run", "be3d44ceb088"], sticky)


def is_any_rename_denied(prefix, paths):
    """Asks the kernel, by making each rename and taking it back."""
    script = 'for path; do mv -T "$path" "$path~" && mv -T "$path~" "$path" || exit; done'
    return execute(*prefix, "sh", "-c", script, "sh", *paths).returncode != 0


# Wherever the bit is and whoever owns what, an approval is refused just if the kernel would deny one
# of its renames. Otherwise it's carried out.
outcomes = set()
for is_last_row, prefix, sticky, is_theirs, their_entries in itertools.product(
    [False, True],
    [[], UNPRIVILEGED, ["setpriv", "--bounding-set=-fowner", "--inh-caps=-fowner"]],
    [run, run / "T1-C2", run / "T2-A1", run / "corrections"],
    [False, True],
    ["*", "T1-C2*", "[!T]*", "T2*"],
):
    measure()
    (run / "corrections").mkdir()
    (run / "corrections").chmod(0o777)
    (run / "corrections/notes.txt").touch()
    if is_last_row:
        for well, reading in [("A1", 90), ("B1", 50), ("C1", 0), ("C2", 0)]:
            (run / f"T1-{well}/reading.txt").write_text(str(reading))
    operands = ["--empty=-0.2:0.2", PLAN, "run"]
    code = execute(PROGRAM, "check", *operands).stdout.split()[-1]

    for path in [*sticky.glob(their_entries), *[sticky] * is_theirs]:
        os.chown(path, OTHER, OTHER)
    sticky.chmod(0o1777)

    folders = list(run.glob("T1-C*" if is_last_row else "T1-*"))
    renamed = [folder / f"{folder.name}.label" for folder in folders] + folders * (not is_last_row)
    command = [*prefix, PROGRAM, "apply", *operands, code]
    is_denied = is_any_rename_denied(prefix, renamed)
    outcomes.add(is_denied)
    if is_denied:
        expect_refusal(command, sticky)
    else:
        result = execute(*command)
        assert result.returncode == 0 and (run / "corrections/1.done").exists(), result

assert outcomes == {False, True}
