#!/usr/bin/env python3
"""Kills sessions that never run out of lookups, and checks that they kept saving their counts."""
import subprocess
import threading
import time

from program import PROGRAM, counted_lookups, tiered


def check(store, period, key, pause=0):
    """Asks for one key again and again, and pauses after each read of the answers."""
    tiered(store, "init", "--period", period, "--memory", "2K")
    files = ("".join(f"put {n} {file}\n" for n in range(file, 999)) for file in range(3))
    tiered(store, "run", script="flush\n".join([f"put large {'x' * 2_000_000}\n", *files, ""]))

    asker = subprocess.Popen(["yes", f"get {key}"], stdout=subprocess.PIPE)
    session = subprocess.Popen([PROGRAM, store, "run"], stdin=asker.stdout, stdout=subprocess.PIPE)
    asker.stdout.close()
    answered = 0

    def read_answers():
        nonlocal answered
        while answers := session.stdout.read1(1 << 16):
            answered += answers.count(b"\n")
            time.sleep(pause)

    reader = threading.Thread(target=read_answers)
    reader.start()
    time.sleep(1.5)
    owed = answered
    time.sleep(2)
    session.kill()
    reader.join()
    asker.wait()

    counted = counted_lookups(store)
    assert 0 < owed <= counted, f"{store}: {owed} lookups were answered, and {counted} counted"


check("short-periods", "1", "5?")
check("one-period", "1000000000000", "5?")
check("large-answers", "10000", "large")
check("slow-reader", "10000", "5?", pause=0.1)
