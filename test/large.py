#!/usr/bin/env python3
"""Runs the built program on many thousands of trees, and on one tree of 50 million nodes."""
import random

from harness import count_reads, famtree, new_store, random_tree

# A node's parentheses take two bits, and the rest is for the pages' headers and the branch pages.
MAX_BITS_WHEN_FULL = 2.05

# Scattered edits can leave each page only four fifths full, which makes those two bits 2.5.
MAX_BITS_WHEN_SCATTERED = 2.55

rng = random.Random(1)


def bits_per_node(store):
    return float(famtree(f"{store} check").split()[-1])


def expect_stored(store, text, max_bits):
    assert famtree(f"{store} print") == text
    assert bits_per_node(store) < max_bits


def new_checked_store(store, text):
    new_store(store, text)
    expect_stored(store, text, MAX_BITS_WHEN_FULL)


def shuffle_many_trees():
    languages = [f"Language{number}" for number in range(200)]
    shapes = [random_tree(rng, languages) for _ in range(100)]
    trees = [f"{rng.choice(shapes)}Candidate{number};\n" for number in range(20_000)]
    new_checked_store("many", "".join(trees))

    script = ""
    for _ in range(5000):
        target, source = sorted(rng.sample(range(len(trees)), 2))
        trees.insert(target, trees.pop(source))
        script += f"move {source + 1} before {target + 1}\n"
    famtree("many batch -", script)

    assert famtree("many print") == "".join(trees)
    assert famtree("many find Language7").count("\n") == len(trees)
    assert bits_per_node("many") < MAX_BITS_WHEN_SCATTERED


def swap_among_many_trees():
    """Swaps whole trees, and the branches that are their roots' only children."""
    shapes = [random_tree(rng, [""] * 100) for _ in range(100)]
    branches = [f"{rng.choice(shapes)}Branch{number}" for number in range(20_000)]
    roots = [f"Root{number}" for number in range(len(branches))]

    def text():
        return "".join(f"({branch}){root};\n" for branch, root in zip(branches, roots))

    new_checked_store("swapped", text())
    script = ""
    for _ in range(5000):
        a, b = rng.sample(range(len(roots)), 2)
        branches[a], branches[b] = branches[b], branches[a]
        if rng.random() < 0.5:
            script += f"swap {a + 1}:199 {b + 1}:199\n"
        else:
            roots[a], roots[b] = roots[b], roots[a]
            script += f"swap {a + 1} {b + 1}\n"
    famtree("swapped batch -", script)

    expect_stored("swapped", text(), MAX_BITS_WHEN_SCATTERED)


def thin_out_and_regroup():
    """Scatters each kind of edit over every page, and measures the shape after each."""
    shapes = [random_tree(rng, [""] * 100) for _ in range(100)]
    trees = [f"({rng.choice(shapes)})Candidate{number}" for number in range(20_000)]
    new_checked_store("thinned", "".join(f"{tree};\n" for tree in trees))

    def edit_trees(command, indexes, edited):
        # Going backward, a deletion renumbers none of the trees that are still to come.
        indexes = sorted(indexes, reverse=True)
        famtree("thinned batch -", "".join(f"{command} {index + 1}\n" for index in indexes))
        for index in indexes:
            trees[index:index + 1] = edited(trees[index])
        expect_stored("thinned", "".join(f"{tree};\n" for tree in trees), MAX_BITS_WHEN_SCATTERED)

    def some_trees(count):
        return rng.sample(range(len(trees)), count)

    edit_trees("group", some_trees(5000), lambda tree: [f"({tree})"])
    edit_trees("ungroup", some_trees(5000), lambda tree: [tree[1:tree.rindex(")")]])
    for _ in range(3):
        edit_trees("delete", some_trees(len(trees) // 3), lambda tree: [])


def regraft_a_huge_tree():
    half = "(" + ",".join([random_tree(rng, [""] * 50_000)] * 250) + ")"
    size = 250 * 99_999 + 1
    new_checked_store("huge", f"({half}West,{half}East)Oceanic;\n")

    answer, reads = count_reads(f"huge ancestor 1:1000 1:{size + size // 2}")
    assert "name: Oceanic" in answer and reads <= 12

    _, reads = count_reads(f"huge change move 1:{size} under 1:{2 * size}")
    assert reads <= 40
    expect_stored("huge", f"({half[:-1]},{half}West)East)Oceanic;\n", MAX_BITS_WHEN_FULL)


def stored_pages(store):
    with open(f"{store}/pages", "rb") as file:
        return set(enumerate(iter(lambda: file.read(4096), b"")))


def swap_huge_branches():
    """Both the shape and the names of each branch fill over a thousand pages."""
    def branch(name, copies):
        leaves = [f"{name}{number}" if number % 10 == 0 else "" for number in range(50_000)]
        twig = random_tree(rng, leaves)
        return f"({','.join([twig] * copies)}){name}", copies * 99_999 + 1

    (west, west_size), (east, east_size) = branch("West", 200), branch("East", 300)
    new_checked_store("traded", f"(a,{west},b,{east},c)Oceanic;\nFijian;\n")

    def swap(nodes, new_addresses, new_text):
        before = stored_pages("traded")
        answer, reads = count_reads(f"traded change swap {nodes}")
        writes = len(stored_pages("traded") - before)
        assert answer == f"swapped to {new_addresses}\n"
        assert reads <= 50 and writes <= 50
        assert famtree("traded print") == new_text

    last = west_size + east_size + 2
    swap(
        f"1:{west_size + 1} 1:{last}",
        f"1:{last} and 1:{east_size + 1}",
        f"(a,{east},b,{west},c)Oceanic;\nFijian;\n",
    )
    swap(
        f"2 1:{east_size + 1}",
        f"1:2 and 2:{east_size}",
        f"(a,Fijian,b,{west},c)Oceanic;\n{east};\n",
    )
    assert bits_per_node("traded") < MAX_BITS_WHEN_FULL


shuffle_many_trees()
swap_among_many_trees()
thin_out_and_regroup()
regraft_a_huge_tree()
swap_huge_branches()
