"""Runs the built program, for the scripts in this folder."""
import os
import subprocess

PROGRAM = os.environ["PROGRAM"]


def tiered(*arguments, script=""):
    """Returns what a command prints. It has to exit with 0, and say nothing on standard error."""
    done = subprocess.run([PROGRAM, *arguments], input=script.encode(), capture_output=True)
    assert done.returncode == 0 and not done.stderr, (arguments, done.returncode, done.stderr)
    return done.stdout.decode()


def counted_lookups(store):
    return int(tiered(store, "stats").splitlines()[-1].split()[1].replace(",", ""))
