#!/usr/bin/env python3
"""Fails the built program's flushes, by strace, and checks what it prints.

The simulated disk can't show this, since the runtime's own warnings aren't printed there.
"""
import os
import shutil
import subprocess
import sys

PROGRAM = os.environ["PROGRAM"]

if not shutil.which("strace") or subprocess.run(["strace", "-o", "trace", "true"]).returncode != 0:
    with open(os.environ["SKIP_FILE"], "w") as reason:
        reason.write("strace can't be run here")
    sys.exit(0)


def run_failing(path, fault, operations):
    """Runs the driver on db, with that fault in the flushes of that file or folder."""
    strace = ["strace", "-f", "-o", "trace", "-P", os.path.realpath(path)]
    strace += ["-e", f"inject=fsync,fdatasync:{fault}"]
    run = subprocess.run(strace + [PROGRAM, "db"], input=operations, capture_output=True, text=True)
    return run.returncode, run.stdout, run.stderr


ended = run_failing("db/commit.tmp", "error=EIO", "add a true x\ncommit\n")
assert ended == (4, "pending\n", "storage\n"), ended
