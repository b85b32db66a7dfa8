#!/usr/bin/env python3
"""Checks that a small change costs about as much in a large index as in a small one."""
import os
import subprocess
import zlib

ROUNDS = 1_000
MAX_RATIO = 4
KEPT = 100  # visible claims beside the dead ones, so that no merge chooses their segment


def write_segment(folder, number, documents):
    text = "segment 1\n" + "".join(f"D {n} c{n} true ?\n" for n in documents)
    with open(f"{folder}/seg-{number}", "w") as file:
        file.write(f"{text}E {zlib.crc32(text.encode()):08x}\n")


def write_index(folder, segments, dead):
    """Makes that many segments of one claim, and one more that has all the dead documents."""
    os.mkdir(folder)
    for number in range(1, segments + 1):
        write_segment(folder, number, [number])
    last = range(segments + 1, segments + 1 + KEPT + dead)
    write_segment(folder, segments + 1, last)
    live = ",".join(map(str, range(1, segments + 2)))
    state = f"S 1 {last.stop} {segments + 2} {live} {','.join(map(str, last[KEPT:])) or '-'}"
    with open(f"{folder}/journal", "w") as file:
        file.write(f"{zlib.crc32(state.encode()):08x} {state}\n")


def seconds_used(driver):
    """Processor time outside the kernel, which depends little on the disk or the machine's load."""
    with open(f"/proc/{driver.pid}/stat") as file:
        return int(file.read().rsplit(")", 1)[1].split()[11]) / os.sysconf("SC_CLK_TCK")


def perform(driver, operations):
    for at in range(0, len(operations), 50):
        some = operations[at:at + 50]
        driver.stdin.write("".join(f"{operation}\n" for operation in some))
        driver.stdin.flush()
        for operation in some:
            reply = driver.stdout.readline()
            assert reply and not reply.startswith("error"), f"{operation}: {reply}"


def costs(folder, segments=2 * ROUNDS, dead=0, busy=0):
    write_index(folder, segments + busy, dead)
    pipe = subprocess.PIPE
    driver = subprocess.Popen([os.environ["PROGRAM"], folder], stdin=pipe, stdout=pipe, text=True)
    perform(driver, ["rollback"] + [
        f"merge begin open-{first} " + " ".join(map(str, range(first, first + 100)))
        for first in range(segments + 1, segments + busy, 100)
    ])
    used = {}
    for name, operations in KINDS.items():
        before = seconds_used(driver)
        perform(driver, [line.format(n=n) for n in range(1, ROUNDS + 1) for line in operations])
        used[name] = seconds_used(driver) - before
    driver.kill()
    driver.wait()
    return used


KINDS = {
    "a listed merge": ["merge begin m {n}", "merge end m"],
    "a chosen merge": ["merge begin m", "merge end m"],
    "a dropped merge": ["merge begin m", "merge drop m"],
    "a commit": ["revise c{n} false new", "show c{n}", "commit"],
}
LARGE = {
    "dead documents": dict(dead=1_000_000),
    "segments": dict(segments=100_000),
    "segments in open merges": dict(busy=100_000),
}

if not os.path.exists("/proc/self/stat"):
    with open(os.environ["SKIP_FILE"], "w") as reason:
        reason.write("it reads /proc")
    raise SystemExit

small = costs("small")
too_slow = [
    f"{kind} with many {what}: {seconds:.2f} s, against {small[kind]:.2f} s"
    for what, sizes in LARGE.items()
    for kind, seconds in costs(what, **sizes).items()
    if seconds > MAX_RATIO * max(small[kind], 0.1)
]
assert not too_slow, "\n".join(too_slow)
