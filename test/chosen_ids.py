#!/usr/bin/env python3
"""Checks that ids which were chosen to be slow take about as long as ordinary ids of their size."""
import os
import random
import resource
import shutil
import subprocess

PROGRAM = os.environ["PROGRAM"]
M, A, B = 2**64, 0x9E3779B185EBCA87, 0xC2B2AE3D27D4EB4F


def rotate(word, bits):
    return (word % M << bits | word % M >> 64 - bits) % M


def absorb(state, word):
    """The filters' hash, XXH64, takes a short key in words of eight bytes."""
    return (rotate(rotate(word * B, 31) * A ^ state, 27) * A + 0x85EBCA77C2B2AE63) % M


def first_state(size):
    return 0x27D4EB2F165667C5 + size


def digits_with_close_hashes():
    """Their hashes fall in one eighth of a table. Closer ones would take minutes to find."""
    for number in range(10**7, 10**7 + 700_000):
        h = absorb(first_state(8), int.from_bytes(b"%d" % number, "little"))
        h = (h ^ h >> 33) * B % M
        h = (h ^ h >> 29) * 0x165667B19E3779F9 % M
        if (h ^ h >> 32) % 2**18 < 2**15:
            yield b"%d" % number


def keys_with_one_hash(count):
    """The second word undoes the first, so mixing a secret into the hash afterward can't help."""
    over_a, over_b = pow(A, -1, M), pow(B, -1, M)
    for number in range(count):
        first = b"%08d" % number
        state = absorb(first_state(16), int.from_bytes(first, "little"))
        yield first + (rotate(state * over_a, 33) * over_b % M).to_bytes(8, "little")


def keys_that_tie(count):
    """They part from each other a little at a time, so no eight bytes in a row can sort them."""
    for number in range(count):
        yield b"".join(b"%08d" % (number >> bit & 1) for bit in range(count.bit_length()))


def escaped(key):
    for plain, written in [(b"\\", b"\\\\"), (b" ", b"\\s"), (b"\n", b"\\n"), (b"\r", b"\\r")]:
        key = key.replace(plain, written)
    return key


def seconds_for(*arguments, script=b"", output=b""):
    """Returns the processor's time, which other scripts that are running don't change much."""
    before = resource.getrusage(resource.RUSAGE_CHILDREN).ru_utime
    done = subprocess.run([PROGRAM, "db", *arguments], input=script, capture_output=True, timeout=60)
    assert (done.returncode, done.stdout, done.stderr) == (0, output, b""), done.stderr
    return resource.getrusage(resource.RUSAGE_CHILDREN).ru_utime - before


def time_commands(ids):
    written = [escaped(key) for key in ids]

    def lines(form):
        return b"".join(form % key for key in written)

    shutil.rmtree("db", ignore_errors=True)
    seconds_for("init", "--buffer", "64M")
    count = len(ids)
    return {
        "put lines": seconds_for("run", script=lines(b"put %s x\n")),
        "put-new": seconds_for("put-new", "a", "1"),
        "get": seconds_for("get", "a", output=b"1\n"),
        "get lines": seconds_for("run", script=lines(b"get %s\n"), output=b"found x\n" * count),
        "flush": seconds_for("flush"),
        "delete lines": seconds_for("run", script=lines(b"delete %s\n") + b"flush\n"),
        "put-new lines": seconds_for("run", script=lines(b"put-new %s y\n"), output=b"stored\n" * count),
        "merge": seconds_for("run", script=b"flush\n" + lines(b"put %s z\n") + b"flush\n"),
    }


def check(kind, chosen, ordinary):
    usual = time_commands(ordinary)
    for command, seconds in time_commands(chosen).items():
        limit = 4 * usual[command] + 0.3
        assert seconds < limit, f"{kind}: {command} took {seconds:.1f} s, not {usual[command]:.2f}"


close = list(digits_with_close_hashes())
check("close hashes", close, [b"9" + key[1:] for key in close])

rng = random.Random(1)
check("one hash", list(keys_with_one_hash(350_000)), [rng.randbytes(16) for _ in range(350_000)])
tied = list(keys_that_tie(100_000))
rng.shuffle(tied)
check("ties", tied, [rng.randbytes(len(key) // 2).hex().encode() for key in tied])
