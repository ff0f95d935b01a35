#!/usr/bin/env python3
"""Kills the built program at random moments while it moves a large branch between two trees."""
import os
import random
import subprocess
import time

FAMTREE = [os.environ["PROGRAM"], "store"]


def famtree(*arguments, text=""):
    done = subprocess.run([*FAMTREE, *arguments], input=text, text=True, capture_output=True)
    assert done.returncode == 0, done.stderr
    return done.stdout


def leaves(prefix):
    return ",".join(f"{prefix}{number}" for number in range(20_000))


branch = f"({leaves('b')})Branch"
forests = [
    f"({branch},{leaves('x')})First;\n({leaves('y')})Second;\n",
    f"({leaves('x')})First;\n({branch},{leaves('y')})Second;\n",
]
moves = ["change move 1:20001 before 2:1".split(), "change move 2:20001 before 1:1".split()]

famtree("init")
famtree("add", "-", text=forests[0])
state = 0
delay = 0.002
for _ in range(300):
    mover = subprocess.Popen([*FAMTREE, *moves[state]], stdout=subprocess.DEVNULL)
    time.sleep(delay * random.uniform(0.5, 1.5))
    mover.kill()
    assert mover.wait() in (0, -9)

    survivor = famtree("print")
    has_moved = survivor == forests[1 - state]
    assert has_moved or (survivor == forests[state] and mover.returncode != 0)
    famtree("check")

    # This keeps the kills near the commit, however fast the machine is.
    delay *= 0.9 if has_moved else 1.1
    state ^= has_moved
