#!/usr/bin/env python3
"""Kills the built program at random moments while it moves or swaps large branches."""
import os
import random
import subprocess
import time

FAMTREE = [os.environ["PROGRAM"], "store"]


def famtree(*arguments, text=""):
    done = subprocess.run([*FAMTREE, *arguments], input=text, text=True, capture_output=True)
    assert done.returncode == 0, done.stderr
    return done.stdout


def leaves(prefix):
    return ",".join(f"{prefix}{number}" for number in range(20_000))


def kill_repeatedly(forests, changes):
    """Each change leads from its forest to the other. The store is left empty."""
    famtree("add", "-", text=forests[0])
    state = 0
    delay = 0.002
    for _ in range(300):
        changer = subprocess.Popen([*FAMTREE, *changes[state].split()], stdout=subprocess.DEVNULL)
        time.sleep(delay * random.uniform(0.5, 1.5))
        changer.kill()
        assert changer.wait() in (0, -9)

        survivor = famtree("print")
        has_changed = survivor == forests[1 - state]
        assert has_changed or (survivor == forests[state] and changer.returncode != 0)
        famtree("check")

        # This keeps the kills near the commit, however fast the machine is.
        delay *= 0.9 if has_changed else 1.1
        state ^= has_changed

    famtree("batch", "-", text="delete 2\ndelete 1\n")


branch = f"({leaves('b')})Branch"
other = f"({leaves('other')})Other"

famtree("init")
kill_repeatedly(
    [
        f"({branch},{leaves('x')})First;\n({leaves('y')})Second;\n",
        f"({leaves('x')})First;\n({branch},{leaves('y')})Second;\n",
    ],
    ["change move 1:20001 before 2:1", "change move 2:20001 before 1:1"],
)
kill_repeatedly(
    [
        f"({branch},{leaves('x')})First;\n({leaves('y')},{other})Second;\n",
        f"({other},{leaves('x')})First;\n({leaves('y')},{branch})Second;\n",
    ],
    ["change swap 1:20001 2:40001"] * 2,
)
