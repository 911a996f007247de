#!/usr/bin/env python3
"""Checks the peak memory of sessions that merge large values."""
import os
import random
import shutil
import subprocess
import sys

PROGRAM = os.environ["PROGRAM"]
MB = 1_000_000


def fresh_store(*options):
    shutil.rmtree("db", ignore_errors=True)
    subprocess.run([PROGRAM, "db", "init", *options], check=True)


def peak_of_puts(puts, cores=4):
    """Returns the bytes of memory that a session took to put these keys and values."""
    environment = {**os.environ, "STET_CORES": str(cores)}
    pipes = {"stdin": subprocess.PIPE, "stdout": subprocess.PIPE}
    with subprocess.Popen([PROGRAM, "db", "run"], env=environment, **pipes) as session:
        for key, value in puts:
            session.stdin.writelines([f"put {key} ".encode(), value, b"\n"])
        session.stdin.write(b"sync\n")
        session.stdin.flush()
        assert session.stdout.readline() == b"synced\n"

        # The peak that's reported when a child ends would include this script's own.
        with open(f"/proc/{session.pid}/status") as status:
            peak = next(int(line.split()[1]) for line in status if line.startswith("VmHWM"))
    assert session.returncode == 0
    return peak * 1024


def check_values(keys, value):
    for key in keys:
        found = subprocess.run([PROGRAM, "db", "get", str(key)], capture_output=True, check=True)
        assert found.stdout[:-1] == value, f"the value of {key} is wrong"


def check_huge_values(count):
    """With a power of four, the last put merges all of the values into one file."""
    fresh_store()
    value = b"x" * (50 * MB)
    for keys in [range(1, count), [count]]:
        peak = peak_of_puts((key, value) for key in keys)
        assert peak < 600 * MB, f"the puts up to {keys[-1]} took {peak // MB} MB"
    check_values([1, count // 2, count], value)


def check_any_shape(rng):
    """However the values lie, a session needs room for ten of the largest, and 80 MB more."""
    for size, count, cores in [(MB // 5, 1500, 32), (MB, 300, 32), (10 * MB, 70, 32), (10 * MB, 70, 1)]:
        value = rng.randbytes(size // 2).hex().encode()
        shapes = {
            "in order": [(f"{number:04}", value) for number in range(count)],
            "rewritten": [(number % (count // 16), value) for number in range(count)],
            "among small ones": [
                (rng.random(), b"small" if number % 50 else value) for number in range(50 * count)
            ],
        }
        for shape, puts in shapes.items():
            fresh_store()
            peak = peak_of_puts(puts, cores)
            assert peak < 10 * size + 80 * MB, f"{shape}, {size} bytes, {cores} cores: {peak // MB} MB"
            check_values([puts[0][0]], value)


check_any_shape(random.Random(1))
check_huge_values(int(sys.argv[1]) if len(sys.argv) > 1 else 16)
shutil.rmtree("db")
