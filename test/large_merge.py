#!/usr/bin/env python3
"""Checks the peak memory of sessions that merge large values."""
import os
import shutil
import subprocess

PROGRAM = os.environ["PROGRAM"]
MB = 1_000_000


def fresh_store(*options):
    shutil.rmtree("db", ignore_errors=True)
    subprocess.run([PROGRAM, "db", "init", *options], check=True)


def peak_of_puts(keys, value, cores=4):
    """Returns the bytes of memory that a session of these puts took."""
    # A child's peak starts at this script's own, which only makes the check stricter.
    environment = {**os.environ, "STET_CORES": str(cores)}
    session = subprocess.Popen([PROGRAM, "db", "run"], stdin=subprocess.PIPE, env=environment)
    with session.stdin as script:
        for key in keys:
            script.writelines([f"put {key} ".encode(), value, b"\n"])
    _, status, usage = os.wait4(session.pid, 0)
    assert status == 0, status
    return usage.ru_maxrss * 1024


def check_values(keys, value):
    for key in keys:
        found = subprocess.run([PROGRAM, "db", "get", str(key)], capture_output=True, check=True)
        assert found.stdout[:-1] == value, f"the value of {key} is wrong"


def check_64_values():
    """The last put makes three merges, of which the last has all 3.2 GB."""
    fresh_store()
    value = b"x" * (50 * MB)
    for keys in [range(1, 64), [64]]:
        peak = peak_of_puts(keys, value)
        assert peak < 600 * MB, f"the puts up to {keys[-1]} took {peak // MB} MB"
    check_values([1, 37, 64], value)


check_64_values()
shutil.rmtree("db")
