#!/usr/bin/env python3
"""Backs up and restores a store that's being changed, by the very commands that README.md gives."""
import contextlib
import os
import pathlib
import re
import resource
import signal
import threading

from harness import famtree, finish, new_store, shell, start, trees_in

README = (pathlib.Path(__file__).resolve().parent.parent / "README.md").read_text()
SECTION = README.partition("\n## Backing up and restoring\n")[2].partition("\n## ")[0]
BACK_UP, RESTORE = re.findall(r"(?:^    .*\n)+", SECTION, re.MULTILINE)

TREES = [f"({','.join(str(number) for number in range(1, 1201))})Tree{n};\n" for n in range(4000)]
STATES = ["".join(TREES), "".join([TREES[-1], *TREES[1:-1], TREES[0]])]


@contextlib.contextmanager
def swaps_running():
    """Swaps the first tree with the last, over and over."""
    is_over = threading.Event()

    def swap():
        while not is_over.is_set():
            start(f"live change swap 1 {len(TREES)}").communicate()

    swapper = threading.Thread(target=swap)
    swapper.start()
    try:
        yield
    finally:
        is_over.set()
        swapper.join()


def limit_file_size():
    """A small journal still fits, but it can't be copied to the end of the page file."""
    signal.signal(signal.SIGXFSZ, signal.SIG_IGN)
    resource.setrlimit(resource.RLIMIT_FSIZE, (1 << 20, 1 << 20))


def leave_journal():
    famtree("live batch -")  # This copies in any journal that's already waiting.
    finish(start("live add -", preexec_fn=limit_file_size), "Rotuman;")
    assert os.path.exists("live/journal")


# README.md's commands find the program by its name.
os.mkdir("bin")
os.symlink(os.environ["PROGRAM"], "bin/famtree")
os.environ["PATH"] = f"{os.path.abspath('bin')}:{os.environ['PATH']}"

# The store starts out behind a link, which a careless copy would copy in place of it.
new_store("first", STATES[0])
shell("ln -s first live")
for _ in range(5):
    with swaps_running():
        shell(BACK_UP)
        assert trees_in("backup") in STATES and not os.path.islink("backup")
        shell(RESTORE)
    assert trees_in("live") in STATES and trees_in("old") in STATES
    shell("rm -r backup old")

# A journal that's waiting goes into a backup, and a later one stays out of the restored store.
leave_journal()
saved = trees_in("live")
shell(BACK_UP)
leave_journal()
shell(RESTORE)
assert saved.endswith("Rotuman;\n") and trees_in("live") == trees_in("backup") == saved
assert trees_in("old") == f"{saved}Rotuman;\n"

# Neither overwrites what an earlier one kept.
famtree("live change delete 1")
shell(BACK_UP, succeeds=False)
assert trees_in("backup") == saved
shell(RESTORE, succeeds=False)
assert trees_in("old") == f"{saved}Rotuman;\n"
