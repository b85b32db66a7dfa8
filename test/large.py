#!/usr/bin/env python3
"""Runs the largest lines that the spec allows, and many claims and merges, on the built program."""
import os
import subprocess


def expect_session(folder, steps):
    """Each step is an operation and its reply."""
    operations = "".join(f"{operation}\n" for operation, _ in steps)
    run = subprocess.run([os.environ["PROGRAM"], folder], input=operations, capture_output=True, encoding="utf-8")
    assert run.returncode == 0, run.stderr
    replies = run.stdout.splitlines()
    assert len(replies) == len(steps)
    for (operation, expected), reply in zip(steps, replies):
        assert reply == expected, f"{operation[:60]}: expected {expected[:60]}, got {reply[:60]}"


def hits(numbers):
    return " ".join([f"hits {len(numbers)}"] + [f"c{number}" for number in numbers])


longest = "a " * 32767 + "zz"
expect_session("lines", [
    (f"add c1 true {longest}", "pending"),
    (f"add c2 true {longest}z", "error long"),
    ("x" * 20_000_000, "error long"),
    ("commit", "committed 1"),
])
expect_session("lines", [
    ("show c1", f"claim c1 true {longest}"),
    (f"search {longest}", hits([1])),
    (f"search {longest.replace(' ', '-')}", hits([1])),
    ("search a BEFORE/1000 zz", hits([1])),
    ("search " + "NOT " * 16383 + "b", hits([1])),
    ("search " + "NOT (b OR a " * 100 + "zz" + ")" * 100, hits([1])),
    ("search " + "(" * 65536, "error query"),
])

most_words = "a°" * 21845 + "z"
marks = "\u05b9" * 16384 + "\u05b0" * 16384
expect_session("unicode", [
    (f"add c1 true {most_words}", "pending"),
    (f"add c2 true {'한' * 21845}", "pending"),  # It's three times as long once it's decomposed.
    (f"add c3 true {marks}", "pending"),
    ("commit", "committed 1"),
])
expect_session("unicode", [
    (f"words {most_words}", f"words 43691 {' '.join(most_words)}"),
    (f"words {most_words}z", "error long"),
    (f"words {marks}", f"words 1 {marks[::-1]}"),
    (f"search {most_words}", hits([1])),
    ("search " + "a*°*" * 13107 + "z", hits([1])),
    ("search " + "한" * 21844 + "하*", hits([2])),
    (f"search {marks[::-1]}", hits([3])),
    ("search " + "“" * 21845 + "z", hits([1])),
    ("search " + "a“z”" * 8192, hits([1])),
    (f"suggest {most_words}", "suggestions 1 z:1"),
    (f"suggest {most_words}z", "error long"),
    (f"suggest {marks}", f"suggestions 1 {marks[::-1]}:1"),
])

CLAIMS, PER_SEGMENT = 200_000, 1_000
SEGMENTS = CLAIMS // PER_SEGMENT
steps = []
for n in range(CLAIMS):
    steps.append((f"add c{n} mixed Claim {n} is in group g{n % 1000} of the index", "pending"))
    if (n + 1) % PER_SEGMENT == 0:
        steps.append(("commit", f"committed {(n + 1) // PER_SEGMENT}"))

# Every segment is in an open merge when half of the claims are retracted.
numbers = range(1, SEGMENTS + 1)
steps += [(f"merge begin m{s} {s}", f"merging m{s} {s}") for s in numbers]
steps += [(f"retract c{n}", "pending") for n in range(0, CLAIMS, 2)]
steps.append(("commit", f"committed {SEGMENTS + 1}"))
steps += [(f"merge end m{s}", f"merged {SEGMENTS + s} claims {PER_SEGMENT} purged 0") for s in numbers]
steps.append(("checkpoint", "checkpointed"))
expect_session("many", steps)

inputs = " ".join(str(SEGMENTS + s) for s in numbers)
suggestions = [
    ("suggest i", "suggestions 3 " + " ".join(f"{word}:{CLAIMS // 2}" for word in ["in", "index", "is"])),
    ("suggest 1", "suggestions 10 " + " ".join(f"{word}:1" for word in sorted(map(str, range(1, CLAIMS, 2)))[:10])),
    ("suggest g998", "suggestions 0"),
]
expect_session("many", [
    ('search "of the index"', hits(range(1, CLAIMS, 2))),
    ('search "claim 1* i*"', hits([n for n in range(1, CLAIMS, 2) if str(n)[0] == "1"])),
    ("search " + "1*" * 32768, hits([])),
    *suggestions,
    (f"merge begin all {inputs}", f"merging all {inputs}"),
    ("search g7 NEAR/2 index OR g8", hits(range(7, CLAIMS, 1000))),
    ("merge end all", f"merged {2 * SEGMENTS + 1} claims {CLAIMS // 2} purged {CLAIMS // 2}"),
    ("search NOT nothing", hits(range(1, CLAIMS, 2))),
    *suggestions,
])
