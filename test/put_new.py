#!/usr/bin/env python3
"""Tries put-new on the built program: a million lines, workers that race, and a killed session."""
import random
import subprocess
import threading
import time
from concurrent.futures import ThreadPoolExecutor

from program import PROGRAM, counted_lookups, tiered


def check_million_lines():
    """Compares them with a dict, and their counts with those of the gets and puts that they mean."""
    rng = random.Random(1)
    values, lines, answers, spelled_out = {}, [], [], []
    for number in range(1_000_000):
        key = f"id{rng.randrange(700_000)}"
        lines.append(f"put-new {key} {number}\n")
        answers.append("exists\n" if key in values else "stored\n")
        spelled_out.append(f"get {key}\n" + ("" if key in values else f"put {key} {number}\n"))
        values.setdefault(key, number)
        if number % 10 == 0:
            key = f"id{rng.randrange(700_000)}"
            lines.append(f"get {key}\ndelete {key}\n")
            answers.append(f"found {values.pop(key)}\n" if key in values else "missing\n")
            spelled_out.append(lines[-1])

    # There are over 2,000 sections, so it would take half a minute to visit each for every line.
    for store in ["ids", "spelled-out"]:
        tiered(store, "init", "--buffer", "1M", "--section", "200")
    start = time.monotonic()
    output = tiered("ids", "run", script="".join(lines))
    seconds = time.monotonic() - start
    assert output == "".join(answers), "an answer is wrong"
    assert seconds < 20, f"a million lines took {seconds:.0f} s"

    tiered("spelled-out", "run", script="".join(spelled_out))
    for command in ["stats", "sections"]:
        assert tiered("ids", command) == tiered("spelled-out", command), f"{command} differs"


def claim_jobs(worker):
    taken = []
    for job in range(200):
        # A worker that has waited five seconds for the store is refused, and tries again.
        command = [PROGRAM, "jobs", "put-new", f"job{job}", worker]
        while b"in use" in (done := subprocess.run(command, capture_output=True)).stderr:
            pass
        assert done.returncode in (0, 1) and not done.stdout and not done.stderr, done
        if done.returncode == 0:
            taken.append((job, worker))
    return taken


def check_workers():
    tiered("jobs", "init", "--buffer", "200")
    with ThreadPoolExecutor(3) as pool:
        taken = sorted(sum(pool.map(claim_jobs, ["ann", "bob", "cy"]), []))
    assert [job for job, _ in taken] == list(range(200)), "a job was taken twice, or not at all"
    owners = tiered("jobs", "run", script="".join(f"get job{job}\n" for job in range(200)))
    assert owners == "".join(f"found {worker}\n" for _, worker in taken)


def check_killed_session():
    """It never runs out of lines, and still has to answer them and save its counts as it goes."""
    tiered("killed", "init", "--period", "1", "--section", "1000")
    lines = ["seq", "-f", "put-new id%.0f x", "1000000000"]
    writer = subprocess.Popen(lines, stdout=subprocess.PIPE)
    session = subprocess.Popen([PROGRAM, "killed", "run"], stdin=writer.stdout, stdout=subprocess.PIPE)
    writer.stdout.close()
    answers = [session.stdout.readline()]
    reader = threading.Thread(target=lambda: answers.extend(session.stdout))
    reader.start()
    time.sleep(1)
    owed = len(answers)
    time.sleep(2)
    session.kill()
    reader.join()
    session.wait()
    writer.wait()

    counted = counted_lookups("killed")
    assert owed <= counted, f"{owed} lines were answered, and {counted} counted"
    stored = answers.count(b"stored\n")
    assert stored > 0 and stored >= len(answers) - 1, "only the last answer may be cut short"
    last = range(max(stored - 5000, 0) + 1, stored + 1)
    again = tiered("killed", "run", script="".join(f"put-new id{number} y\n" for number in last))
    assert again == "exists\n" * len(last), "a stored value was lost"


check_million_lines()
check_workers()
check_killed_session()
