#!/usr/bin/env python3
"""Fills one large file with 20 tenants' keys, and checks that the memory follows their misses."""
import os
import random
import subprocess

PROGRAM = os.environ["PROGRAM"]
TENANTS = range(20)
rng = random.Random(1)


def run(*arguments, script=""):
    done = subprocess.run([PROGRAM, "db", *arguments], input=script.encode(), capture_output=True)
    assert done.returncode == 0 and not done.stderr, done.stderr
    return done.stdout.decode()


def any_key(tenant):
    return f"t{tenant:02}:{rng.getrandbits(32):08x}"


def total_waste():
    return [int(number) for number in run("stats").replace(",", "").split()[-2:]]


def settled_waste(pick_tenant):
    """Makes 500,000 misses twice, and returns the second time's predicted and observed waste."""
    script = "".join(f"get {any_key(pick_tenant())}-\n" for _ in range(500_000))
    run("run", script=script)
    before = total_waste()
    assert run("run", script=script) == "missing\n" * 500_000
    return [after - earlier for after, earlier in zip(total_waste(), before)]


run("init")
keys = [any_key(tenant) for tenant in TENANTS for _ in range(150_000)]
run("run", script="".join(f"put {key} {'v' * 76}\n" for key in keys) + "flush\n")
sections = [line.split() for line in run("sections").splitlines()[:-1]]
assert [fields[:2] for fields in sections[:45]] == [[sections[0][0], "65536"]] * 45, sections

_, observed = settled_waste(lambda: rng.choice([3, 11] if rng.random() < 0.9 else TENANTS))
assert observed < 50_000, f"two busy tenants wasted {observed} reads"
assert run("run", script="".join(f"get {key}\n" for key in keys)).count("found") == len(keys)

run("set-memory", "6M")
predicted, observed = settled_waste(lambda: rng.choice(TENANTS))
assert observed < 300, f"an even load wasted {observed} reads"
assert abs(predicted - observed) <= observed / 4, f"{predicted} predicted, {observed} observed"
