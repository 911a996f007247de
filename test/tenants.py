#!/usr/bin/env python3
"""Fills one large file with 20 tenants' keys, and checks the reads that their misses waste."""
import random
import shutil

from program import tiered

TENANTS = range(20)
rng = random.Random(1)


def any_key(tenant):
    return f"t{tenant:02}:{rng.getrandbits(32):08x}"


def total_waste():
    return [int(number) for number in tiered("db", "stats").replace(",", "").split()[-2:]]


def fill(keys, *options):
    shutil.rmtree("db", ignore_errors=True)
    tiered("db", "init", *options)
    tiered("db", "run", script="".join(f"put {key} {'v' * 76}\n" for key in keys) + "flush\n")


def misses(count, pick_tenant):
    return [f"get {any_key(pick_tenant(number))}-\n" for number in range(count)]


def settled_waste(lines):
    """Makes the misses twice, and returns the second time's predicted and observed waste."""
    script = "".join(lines)
    tiered("db", "run", script=script)
    before = total_waste()
    assert tiered("db", "run", script=script) == "missing\n" * len(lines)
    return [after - earlier for after, earlier in zip(total_waste(), before)]


keys = [any_key(tenant) for tenant in TENANTS for _ in range(150_000)]
fill(keys)
sections = [line.split() for line in tiered("db", "sections").splitlines()[:-1]]
assert [fields[:2] for fields in sections[:45]] == [[sections[0][0], "65536"]] * 45, sections

lopsided = misses(500_000, lambda _: rng.choice([3, 11] if rng.random() < 0.9 else TENANTS))
_, observed = settled_waste(lopsided)
assert observed < 50_000, f"two busy tenants wasted {observed} reads"
assert tiered("db", "run", script="".join(f"get {key}\n" for key in keys)).count("found") == len(keys)

tiered("db", "set-memory", "6M")
predicted, observed = settled_waste(misses(500_000, lambda _: rng.choice(TENANTS)))
assert observed < 300, f"an even load wasted {observed} reads"
assert abs(predicted - observed) <= observed / 4, f"{predicted} predicted, {observed} observed"

# The keys are written in random order, so every file has some of each tenant's.
rng.shuffle(keys)
fill(keys, "--memory", "4M")
_, in_turn = settled_waste(misses(1_000_000, lambda number: number // 10_000 % len(TENANTS)))
batches = [sorted(misses(250_000, lambda _: rng.choice(TENANTS))) for _ in range(4)]
_, in_order = settled_waste([line for batch in batches for line in batch])
assert max(in_turn, in_order) < 10_000, f"turns wasted {in_turn} reads, sorted batches {in_order}"
