#!/usr/bin/env python3
"""Times a built program on a service's load: bench/load.py PROGRAM FOLDER

The first call writes three scripts, of 1 GB in all, to FOLDER. Later calls use them again. Two
programs gave the same answers and stats if the digests that they print are the same.
"""
import bisect
import hashlib
import itertools
import random
import shutil
import subprocess
import sys
from pathlib import Path

KEYS = 5_000_000
SESSIONS = ["puts", "lookups", "mixed"]


def write_scripts(folder):
    rng = random.Random(7)
    kinds = "user order cart session invoice event device token item price stock ship".split()
    prefixes = [f"{kind}:{region}:" for kind in kinds for region in ["eu", "us-east", "ap"]]
    rng.shuffle(prefixes)
    held = [[] for _ in prefixes]
    weights = list(itertools.accumulate(1 / (n + 1) ** 1.2 for n in range(len(prefixes))))

    def digits(count):
        return "%0*x" % (count, rng.getrandbits(4 * count))

    def new_key(group):
        prefix = prefixes[group]
        held[group].append(prefix + digits(rng.randint(max(15, len(prefix) + 8), 40) - len(prefix)))
        return held[group][-1]

    def put(key):
        return f"put {key} {digits(rng.randint(20, 100))}\n"

    def busy_group():
        return bisect.bisect(weights, rng.random() * weights[-1])

    def any_key():
        keys = held[busy_group()]
        if rng.random() < 0.1:
            return rng.choice(keys)
        return rng.choice(keys)[:-1] + rng.choice("ghijklmn")

    def get():
        key = popular[int(len(popular) * rng.random() ** 2)] if rng.random() < 0.2 else any_key()
        return f"get {key}\n"

    def change():
        group, kind = busy_group(), rng.random()
        if kind < 0.8:
            return put(new_key(group) if kind < 0.4 else rng.choice(held[group]))
        return f"delete {rng.choice(held[group])}\n"

    with open(folder / "puts", "w") as out:
        out.writelines(put(new_key(rng.randrange(len(prefixes)))) for _ in range(KEYS))
    popular = [any_key() for _ in range(5000)]
    with open(folder / "lookups", "w") as out:
        out.writelines(get() for _ in range(2 * KEYS))
    with open(folder / "mixed", "w") as out:
        for line in range(1, KEYS + KEYS // 10 + 1):
            out.write(get() if rng.randrange(11) else change())
            if line % 10_000 == 0:
                out.write("sync\n")
        out.write("stats\n")


def main(program, folder):
    folder.mkdir(exist_ok=True)
    if not (folder / "mixed").exists():
        write_scripts(folder)
    store, answers = folder / "db", folder / "answers"
    shutil.rmtree(store, ignore_errors=True)
    subprocess.run([program, store, "init", "--memory", str(KEYS)], check=True)
    for session in SESSIONS:
        timed = ["time", "-f", f"{session:8} %e s (user %U, system %S), %M KB", program]
        with open(folder / session) as script, open(answers, "w") as out:
            subprocess.run([*timed, store, "run"], stdin=script, stdout=out, check=True)
        print(f"{'':8} digest {hashlib.md5(answers.read_bytes()).hexdigest()[:8]}", flush=True)
        answers.unlink()


main(sys.argv[1], Path(sys.argv[2]))
