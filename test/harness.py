"""What the Python scripts here share: one way to run the built program, and random trees."""
import os
import shlex
import subprocess

# NOTES.md gives the largest comparisons a minute, and no other command here is as slow.
TIME_LIMIT = 60


def start(command, **options):
    """Starts a command line such as `store print`, with a pipe for each standard stream."""
    pipes = dict.fromkeys(["stdin", "stdout", "stderr"], subprocess.PIPE)
    words = [os.environ["PROGRAM"], *shlex.split(command)]
    return subprocess.Popen(words, text=True, **pipes, **options)


def finish(process, text=""):
    """Gives a command its input, and returns its output and its messages. It has to succeed."""
    try:
        output, messages = process.communicate(text, timeout=TIME_LIMIT)
    finally:
        process.kill()
    assert process.returncode == 0, (process.args, process.returncode, messages)
    return output, messages


def famtree(command, text=""):
    """Returns what a command prints. It has to succeed, with no warning."""
    output, messages = finish(start(command), text)
    assert messages == "", (command, messages)
    return output


def count_reads(command):
    """Returns what a command prints, and how many pages it read."""
    output, messages = finish(start(f"--count-reads {command}"))
    return output, int(messages.removeprefix("pages read: "))


def shell(line, succeeds=True):
    done = subprocess.run(line, shell=True, input="", text=True, capture_output=True)
    assert (done.returncode == 0) == succeeds, (line, done.returncode, done.stderr)


def new_store(store, text=""):
    famtree(f"{store} init")
    famtree(f"{store} add -", text)


def trees_in(store):
    """The store also has to pass its check."""
    famtree(f"{store} check")
    return famtree(f"{store} print")


def random_tree(rng, leaves):
    """A binary tree of these leaves, with no semicolon."""
    branches = rng.sample(leaves, len(leaves))
    while len(branches) > 1:
        last = branches.pop()
        other = rng.randrange(len(branches))
        branches[other] = f"({branches[other]},{last})"
    return branches[0]
