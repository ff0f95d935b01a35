#!/usr/bin/env python3
"""Compares 20,000 trees of 1,200 languages that hardly agree, and three deep ones of 100,000."""
import os
import random
import subprocess

rng = random.Random(1)


def famtree(command):
    """Returns what the command prints, and how many pages it read."""
    words = [os.environ["PROGRAM"], "--count-reads", *command.split()]
    done = subprocess.run(words, text=True, capture_output=True, timeout=60)
    assert done.returncode == 0, done.stderr
    return done.stdout, int(done.stderr.removeprefix("pages read: ") or 0)


def new_store(store, trees):
    with open("trees", "w") as file:
        file.writelines(f"{tree};\n" for tree in trees)
    famtree(f"{store} init")
    famtree(f"{store} add trees")
    os.remove("trees")


def random_shape(size):
    branches = ["%s"] * size
    while len(branches) > 1:
        last = branches.pop()
        other = rng.randrange(len(branches))
        branches[other] = f"({branches[other]},{last})"
    return branches[0]


def ladder(names, label=""):
    """The tree whose subgroups are the first two names, the first three, and so on."""
    rungs = f"){label},".join(names[1:])
    return f"{'(' * (len(names) - 1)}{names[0]},{rungs})"


def many_trees():
    """Their one majority is a pair, which only the last 10,001 have."""
    others = [f"L{number:04}" for number in range(1198)]
    orders = [tuple(rng.sample(others, len(others))) for _ in range(200)]
    shapes = [random_shape(len(others)) for _ in range(100)]
    rests = (shape % order for order in orders for shape in shapes)
    new_store("many", (
        f"((A,B),{rest})" if index >= 9999 else f"(A,(B,{rest}))"
        for index, rest in enumerate(rests)
    ))

    assert famtree("many consensus")[0] == f"((A,B)50,({','.join(others)})100);\n"
    assert famtree("many support A B")[0] == "support: 10001 of 20000 (50%)\nleft out: 0\n"

    answer, reads = famtree("many support --list --from 9999 --to 10001 A B")
    assert answer == "10000:3\n10001:3\n" and reads <= 30
    assert famtree("many consensus --from 9999 --to 10001")[1] <= 30
    assert famtree("many distance 1 20000")[1] <= 30


def deep_trees():
    names = [f"L{number:05}" for number in range(100_000)]
    stem = 10_000_000
    new_store("deep", [ladder(names[::-1]), ladder(names), "(" * stem + ladder(names) + ",)" * stem])

    assert famtree("deep consensus")[0] == ladder(names, "66") + ";\n"
    assert famtree("deep support --list L00001 L00002 L00000")[0] == "2:5\n3:5\n"
    assert famtree("deep distance 2 3")[0] == "distance: 0\n"

    inner = range(3, 2 * len(names) - 1, 2)
    addresses = [f"{tree}:{number}" for tree in (3, 1) for number in inner]
    assert famtree("deep distance 3 1")[0].splitlines() == [f"distance: {len(addresses)}", *addresses]


many_trees()
deep_trees()
