#!/usr/bin/env python3
"""Fails the built program's flushes, by strace, and checks what it prints.

The simulated disk can't show this, since the runtime's own warnings aren't printed there.
"""
import itertools
import os
import re
import shutil
import subprocess
import sys

PROGRAM = os.environ["PROGRAM"]

if not shutil.which("strace") or subprocess.run(["strace", "-o", "trace", "true"]).returncode != 0:
    with open(os.environ["SKIP_FILE"], "w") as reason:
        reason.write("strace can't be run here")
    sys.exit(0)


def run_injected(path, injection, operations):
    strace = ["strace", "-f", "-o", "trace", "-P", os.path.realpath(path), "-e", f"inject={injection}"]
    return subprocess.run(strace + [PROGRAM, "db"], input=operations, capture_output=True, text=True)


# A development build, which scripts get without --thorough, logs each kind of disk call that has
# failed. It's known by doing so for a write. From any other build, no line is let off.
MERGE = "add a true x\ncommit\nmerge begin m 1\nmerge end m\nsegments\n"
DEVELOPMENT_LOG = re.compile(r"^Disk\.\w+ failed: .*\n", re.MULTILINE)
IS_DEVELOPMENT = DEVELOPMENT_LOG.match(run_injected("db/merge-m.tmp", "pwrite64:error=EIO", MERGE).stderr)
shutil.rmtree("db")


def run_failing(path, fault, operations):
    """Runs the driver on db, with that fault in the flushes of that file or folder."""
    run = run_injected(path, f"fsync,fdatasync:{fault}", operations)
    return run.returncode, run.stdout, DEVELOPMENT_LOG.sub("", run.stderr) if IS_DEVELOPMENT else run.stderr


ended = run_failing("db/commit.tmp", "error=EIO", "add a true x\ncommit\n")
assert ended == (4, "pending\n", "storage\n"), ended


def was_injected():
    with open("trace") as trace:
        return "(INJECTED)" in trace.read()


# strace counts each thread's calls apart, so one of opening's flushes can hide a later one on
# another thread. So every kind of change is made three times.
ROUND = "revise a true x\ncommit\nadd b true y\ncommit\nmerge begin m\nmerge end m\nretract b\ncommit\ncheckpoint\n"
SESSION = "add a true x\ncommit\n" + ROUND * 3


def start_afresh(is_used):
    shutil.rmtree("db", ignore_errors=True)
    if is_used:
        subprocess.run([PROGRAM, "db"], input=b"checkpoint\n", capture_output=True, check=True)


start_afresh(is_used=False)
sound = subprocess.run([PROGRAM, "db"], input=SESSION, capture_output=True, text=True, check=True).stdout
assert "error" not in sound

# Each flush fails in turn, either alone or with all that follow it, as on a disk that stays bad.
wrong = []
for path in [".", "db", "db/journal", "db/journal.tmp", "db/commit.tmp"]:
    for is_used, onward in itertools.product([False, True], ["", "+"]):
        for nth in itertools.count(1):
            start_afresh(is_used)
            code, replies, message = run_failing(path, f"error=EIO:when={nth}{onward}", SESSION)
            if not was_injected():
                assert nth > 1 and (code, replies, message) == (0, sound, ""), path
                break
            if (code, message) != (4, "storage\n") or not sound.startswith(replies):
                wrong.append((path, nth, code, message))

# Neither a worker's flush stops the driver, nor a lack of room for opening's copy of the journal.
for error in ["EIO", "ENOSPC", "EDQUOT"]:
    start_afresh(is_used=True)
    ended = run_failing("db/merge-m.tmp", f"error={error}", MERGE)
    if ended != (0, "pending\ncommitted 1\nmerging m 1\nerror storage\nsegments 1:1/1\n", ""):
        wrong.append(("db/merge-m.tmp", error, ended))
    assert sorted(os.listdir("db")) == ["journal", "seg-1"]

    ended = run_failing("db/journal.tmp", f"error={error}", "search x\n")
    if ended != ((4, "", "storage\n") if error == "EIO" else (0, "hits 1 a\n", "")):
        wrong.append(("db/journal.tmp", error, ended))

assert not wrong, "\n".join(map(str, wrong))
