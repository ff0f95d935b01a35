#!/usr/bin/env python3
"""Backs up and restores a store that's being changed, by the very commands that README.md gives."""
import contextlib
import os
import pathlib
import re
import resource
import signal
import subprocess
import threading

README = (pathlib.Path(__file__).resolve().parent.parent / "README.md").read_text()
SECTION = README.partition("\n## Backing up and restoring\n")[2].partition("\n## ")[0]
BACK_UP, RESTORE = re.findall(r"(?:^    .*\n)+", SECTION, re.MULTILINE)

TREES = [f"({','.join(str(number) for number in range(1, 1201))})Tree{n};\n" for n in range(4000)]
STATES = ["".join(TREES), "".join([TREES[-1], *TREES[1:-1], TREES[0]])]


def run(line, text="", **options):
    return subprocess.run(line, shell=True, input=text, text=True, capture_output=True, **options)


def shell(line, text="", **options):
    done = run(line, text, **options)
    assert done.returncode == 0, (line, done.stderr)
    return done.stdout


def trees_in(store):
    shell(f"famtree {store} check")
    return shell(f"famtree {store} print")


@contextlib.contextmanager
def swaps_running():
    """Swaps the first tree with the last, over and over."""
    is_over = threading.Event()

    def swap():
        while not is_over.is_set():
            run(f"famtree live change swap 1 {len(TREES)}")

    swapper = threading.Thread(target=swap)
    swapper.start()
    try:
        yield
    finally:
        is_over.set()
        swapper.join()


def limit_file_size():
    """A small journal still fits, but it can't be copied to the end of the page file."""
    signal.signal(signal.SIGXFSZ, signal.SIG_IGN)
    resource.setrlimit(resource.RLIMIT_FSIZE, (1 << 20, 1 << 20))


def leave_journal():
    shell("famtree live batch -")  # This copies in any journal that's already waiting.
    shell("famtree live add -", "Rotuman;", preexec_fn=limit_file_size)
    assert os.path.exists("live/journal")


os.mkdir("bin")
os.symlink(os.environ["PROGRAM"], "bin/famtree")
os.environ["PATH"] = f"{os.path.abspath('bin')}:{os.environ['PATH']}"

# The store starts out behind a link, which a careless copy would copy in place of it.
shell("famtree first init && famtree first add - && ln -s first live", STATES[0])
for _ in range(5):
    with swaps_running():
        shell(BACK_UP)
        assert trees_in("backup") in STATES and not os.path.islink("backup")
        shell(RESTORE)
    assert trees_in("live") in STATES and trees_in("old") in STATES
    shell("rm -r backup old")

# A journal that's waiting goes into a backup, and a later one stays out of the restored store.
leave_journal()
saved = trees_in("live")
shell(BACK_UP)
leave_journal()
shell(RESTORE)
assert saved.endswith("Rotuman;\n") and trees_in("live") == trees_in("backup") == saved
assert trees_in("old") == f"{saved}Rotuman;\n"

# Neither overwrites what an earlier one kept.
shell("famtree live change delete 1")
assert run(BACK_UP).returncode != 0 and trees_in("backup") == saved
assert run(RESTORE).returncode != 0 and trees_in("old") == f"{saved}Rotuman;\n"
