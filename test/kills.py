#!/usr/bin/env python3
"""Kills the built program at random moments while it moves or swaps large branches."""
import random
import time

from harness import famtree, start, trees_in


def leaves(prefix):
    return ",".join(f"{prefix}{number}" for number in range(20_000))


def kill_repeatedly(forests, changes):
    """Each change leads from its forest to the other. The store is left empty."""
    famtree("store add -", forests[0])
    state = 0
    delay = 0.002
    for _ in range(300):
        changer = start(f"store {changes[state]}")
        time.sleep(delay * random.uniform(0.5, 1.5))
        changer.kill()
        changer.communicate()
        assert changer.returncode in (0, -9)

        survivor = trees_in("store")
        has_changed = survivor == forests[1 - state]
        assert has_changed or (survivor == forests[state] and changer.returncode != 0)

        # This keeps the kills near the commit, however fast the machine is.
        delay *= 0.9 if has_changed else 1.1
        state ^= has_changed

    famtree("store batch -", "delete 2\ndelete 1\n")


branch = f"({leaves('b')})Branch"
other = f"({leaves('other')})Other"

famtree("store init")
kill_repeatedly(
    [
        f"({branch},{leaves('x')})First;\n({leaves('y')})Second;\n",
        f"({leaves('x')})First;\n({branch},{leaves('y')})Second;\n",
    ],
    ["change move 1:20001 before 2:1", "change move 2:20001 before 1:1"],
)
kill_repeatedly(
    [
        f"({branch},{leaves('x')})First;\n({leaves('y')},{other})Second;\n",
        f"({other},{leaves('x')})First;\n({leaves('y')},{branch})Second;\n",
    ],
    ["change swap 1:20001 2:40001"] * 2,
)
