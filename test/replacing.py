#!/usr/bin/env python3
"""Replaces stores under the built program, as it waits for them and as it changes them."""
import os
import signal
import tempfile
import time

from harness import famtree, finish, new_store, shell, start, trees_in

OLD = "(A,B)Old;\n"
NEW = "(Samoan,Tongan)New;\n"
BIG = f"({','.join(str(number) for number in range(1, 1201))});\n" * 4000
TOP = os.getcwd()
BIG_FILE = "../big.nwk"  # Each case runs in a folder below TOP.


def run_until(process, *paths):
    """Returns as soon as one of these files exists, or the command has ended."""
    while process.poll() is None and not any(map(os.path.exists, paths)):
        pass


def start_waiting(store, command):
    """Starts a change behind a slow reader, and returns both."""
    reader = start(f"{store} print")
    reader.stdout.read(1)
    change = start(f"{store} {command}")
    time.sleep(1)
    return reader, change


def replace_under_a_waiting_change(replacement):
    new_store("s", OLD + BIG)
    new_store("new", NEW)
    reader, swap = start_waiting("s", "change swap 1/A 1/B")
    shell(replacement)
    finish(reader)
    swap.communicate()
    assert swap.returncode != 0 and trees_in("s") == NEW


def repoint_a_link_under_a_waiting_add():
    new_store("v1", BIG)
    new_store("v2", NEW)
    shell("ln -s v1 live")
    reader, add = start_waiting("live", f"add {BIG_FILE}")
    shell("ln -sfn v2 live")
    finish(reader)
    run_until(add, "v1/journal", "v2/journal")
    assert famtree("live change rename 1 Better") == "renamed 1:3\n"
    finish(add)

    # On a slow machine, the add may have started only after the link was repointed.
    better = NEW.replace("New", "Better")
    assert (trees_in("v1"), trees_in("v2")) in [(BIG + BIG, better), (BIG, better + BIG)]


def rename_aside_under_a_running_add(kills):
    new_store("live", OLD)
    first = start(f"live add {BIG_FILE}")
    run_until(first, "live/journal.draft")
    first.send_signal(signal.SIGSTOP)
    shell("mv live old")
    famtree("live init")
    second = start(f"live add {BIG_FILE}")
    run_until(second, "live/journal.draft")
    second.send_signal(signal.SIGSTOP)

    first.send_signal(signal.SIGCONT)
    if kills:
        run_until(first, "old/journal", "live/journal")
        first.kill()
    first.wait()
    second.send_signal(signal.SIGCONT)
    assert finish(second)[0] == "added trees 1 to 4000\n"
    assert first.returncode == 0 or kills
    assert trees_in("live") == BIG and trees_in("old") == OLD + BIG


def in_new_folder(case, *arguments):
    with tempfile.TemporaryDirectory(dir=TOP) as folder:
        os.chdir(folder)
        case(*arguments)


with open("big.nwk", "w") as file:
    file.write(BIG)

in_new_folder(replace_under_a_waiting_change, "rm -r s; mv new s")
in_new_folder(replace_under_a_waiting_change, "mv new/pages s/pages")
in_new_folder(repoint_a_link_under_a_waiting_add)
in_new_folder(rename_aside_under_a_running_add, False)
in_new_folder(rename_aside_under_a_running_add, True)
