#!/usr/bin/env python3
"""Compares 20,000 trees of 1,200 languages that hardly agree, and three deep ones of 100,000."""
import os
import random

from harness import count_reads, famtree, new_store, random_tree

rng = random.Random(1)


def add_file_of(store, trees):
    """Adds the trees without holding all their text at once."""
    with open("trees", "w") as file:
        file.writelines(f"{tree};\n" for tree in trees)
    famtree(f"{store} add trees")
    os.remove("trees")


def ladder(names, label=""):
    """The tree whose subgroups are the first two names, the first three, and so on."""
    rungs = f"){label},".join(names[1:])
    return f"{'(' * (len(names) - 1)}{names[0]},{rungs})"


def many_trees():
    """Their one majority is a pair, which only the last 10,001 have."""
    others = [f"L{number:04}" for number in range(1198)]
    orders = [tuple(rng.sample(others, len(others))) for _ in range(200)]
    shapes = [random_tree(rng, ["%s"] * len(others)) for _ in range(100)]
    rests = (shape % order for order in orders for shape in shapes)
    new_store("many")
    add_file_of("many", (
        f"((A,B),{rest})" if index >= 9999 else f"(A,(B,{rest}))"
        for index, rest in enumerate(rests)
    ))

    assert famtree("many consensus") == f"((A,B)50,({','.join(others)})100);\n"
    assert famtree("many support A B") == "support: 10001 of 20000 (50%)\nleft out: 0\n"

    answer, reads = count_reads("many support --list --from 9999 --to 10001 A B")
    assert answer == "10000:3\n10001:3\n" and reads <= 30
    assert count_reads("many consensus --from 9999 --to 10001")[1] <= 30
    assert count_reads("many distance 1 20000")[1] <= 30


def deep_trees():
    names = [f"L{number:05}" for number in range(100_000)]
    stem = 10_000_000
    deepest = "(" * stem + ladder(names) + ",)" * stem
    new_store("deep")
    add_file_of("deep", [ladder(names[::-1]), ladder(names), deepest])

    assert famtree("deep consensus") == ladder(names, "66") + ";\n"
    assert famtree("deep support --list L00001 L00002 L00000") == "2:5\n3:5\n"
    assert famtree("deep distance 2 3") == "distance: 0\n"

    inner = range(3, 2 * len(names) - 1, 2)
    addresses = [f"{tree}:{number}" for tree in (3, 1) for number in inner]
    assert famtree("deep distance 3 1").splitlines() == [f"distance: {len(addresses)}", *addresses]


many_trees()
deep_trees()
