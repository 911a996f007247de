#!/usr/bin/env python3
"""Checks that ids which were chosen to be slow take about as long as ordinary ids of their size."""
import os
import resource
import shutil
import subprocess

PROGRAM = os.environ["PROGRAM"]
M, A, B = 2**64, 0x9E3779B185EBCA87, 0xC2B2AE3D27D4EB4F


def rotate(word, bits):
    return (word % M << bits | word % M >> 64 - bits) % M


def absorb(state, word):
    """The filters' hash, XXH64, takes a short key in words of eight bytes."""
    return (rotate(rotate(word * B, 31) * A ^ state, 27) * A + 0x85EBCA77C2B2AE63) % M


def first_state(size):
    return 0x27D4EB2F165667C5 + size


def digits_with_close_hashes():
    """A quarter as many as the review's 344,315, which take half a minute to find."""
    for number in range(10**7, 10**7 + 5_500_000):
        h = absorb(first_state(8), int.from_bytes(b"%d" % number, "little"))
        h = (h ^ h >> 33) * B % M
        h = (h ^ h >> 29) * 0x165667B19E3779F9 % M
        if (h ^ h >> 32) % 2**18 < 2**12:
            yield b"%d" % number


def seconds_for(*arguments, script=b"", output=b""):
    """Returns the processor's time, which other scripts that are running don't change much."""
    before = resource.getrusage(resource.RUSAGE_CHILDREN).ru_utime
    done = subprocess.run([PROGRAM, "db", *arguments], input=script, capture_output=True, timeout=60)
    assert (done.returncode, done.stdout, done.stderr) == (0, output, b""), done.stderr
    return resource.getrusage(resource.RUSAGE_CHILDREN).ru_utime - before


def time_commands(ids):
    def lines(form):
        return b"".join(form % key for key in ids)

    shutil.rmtree("db", ignore_errors=True)
    seconds_for("init", "--buffer", "64M")
    count = len(ids)
    times = {
        "put lines": seconds_for("run", script=lines(b"put %s x\n")),
        "get": seconds_for("get", "--", ids[0], output=b"x\n"),
        "put-new": seconds_for("put-new", "a", "1"),
        "get lines": seconds_for("run", script=lines(b"get %s\n"), output=b"found x\n" * count),
        "flush": seconds_for("flush"),
        "delete lines": seconds_for("run", script=lines(b"delete %s\n") + b"flush\n"),
        "put-new lines": seconds_for("run", script=lines(b"put-new %s y\n"), output=b"stored\n" * count),
        "merge": seconds_for("run", script=b"flush\n" + lines(b"put %s z\n") + b"flush\n"),
    }
    return times


def check(kind, chosen, ordinary):
    usual = time_commands(ordinary)
    for command, seconds in time_commands(chosen).items():
        limit = 4 * usual[command] + 0.3
        assert seconds < limit, f"{kind}: {command} took {seconds:.1f} s, not {usual[command]:.2f}"


close = list(digits_with_close_hashes())
check("close hashes", close, [b"9" + key[1:] for key in close])
