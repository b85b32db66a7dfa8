#!/usr/bin/env python3
"""P6 on the built program: kills it again and again while it retracts claims during merges."""
import os
import random
import subprocess
import time

COMMAND = [os.environ["PROGRAM"], "db"]
BATCH = 20
KILLS = 40


def batch_ids(number):
    return [f"c{number}-{i}" for i in range(BATCH)]


def operations_of_commit(number):
    """Each commit adds a batch, and retracts half of the one before while that's being merged."""
    retracted = batch_ids(number - 1)[::2] if number > 1 else []
    return (
        ["merge begin m"]
        + [f"retract {id}" for id in retracted]
        + [f"add {id} false the moon is {id}" for id in batch_ids(number)]
        + ["commit", "merge end m"]
        + ["checkpoint"] * (number % 3 == 0)
    )


def search_reply_after(commits):
    ids = [id for number in range(1, commits) for id in batch_ids(number)[1::2]]
    ids += batch_ids(commits) if commits else []
    return " ".join([f"hits {len(ids)}"] + ids) + "\n"


chance = random.Random(1)
commits = 0
for _ in range(KILLS):
    with open("input", "w") as script:
        for number in range(commits + 1, commits + 50):
            script.write("\n".join(operations_of_commit(number)) + "\n")

    with open("input") as script:
        driver = subprocess.Popen(COMMAND, stdin=script, stdout=subprocess.PIPE, text=True)
    replies = [driver.stdout.readline() for _ in range(chance.randrange(100))]
    time.sleep(chance.random() / 200)
    driver.kill()
    replies += driver.stdout.readlines()
    driver.wait()

    acknowledged = commits + sum(reply.startswith("committed") for reply in replies)
    reopened = subprocess.run(COMMAND, input="search moon\n", capture_output=True, text=True)
    assert reopened.returncode == 0, reopened.stderr
    commits = acknowledged + (reopened.stdout != search_reply_after(acknowledged))
    assert reopened.stdout == search_reply_after(commits), f"after commit {acknowledged}"
    assert not any(name.endswith(".tmp") for name in os.listdir("db"))

assert commits >= KILLS // 2, "the driver was mostly killed before it had done anything"
