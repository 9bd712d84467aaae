#!/usr/bin/env python3
"""Takes a top folder away, in the ways that only a real system shows."""
import contextlib
import os
import shutil
import subprocess
import time

from harness import APPROVED, DRIFTED, Watcher, stopped, wait_until_reading, write

PROGRAM = os.environ["PROGRAM"]

# A folder that's removed and made again is often given its old inode number. Here that happens
# while the other folder's large image is being read, so no open file is holding on to the number.
for busy, remade in [("approved", "pub"), ("pub", "approved")]:
    for top in [busy, remade]:
        write(f"{busy}-case/{top}/a", APPROVED)
    large = f"{busy}-case/{busy}/a"
    os.truncate(large, 4 << 30)
    command = [PROGRAM, "--once", f"{busy}-case/approved", f"{busy}-case/pub"]
    with subprocess.Popen(command, stdout=subprocess.PIPE) as process:
        wait_until_reading(process, large)
        shutil.rmtree(f"{busy}-case/{remade}")
        write(f"{busy}-case/{remade}/a", APPROVED)
        assert process.communicate(timeout=60) == (b"", None) and process.returncode == 1

# No event tells of the removal of a folder that a process is in, once it has been empty for a while.
# Each of these paths goes on leading to the removed folder, or comes to lead to its successor.
SPELLINGS = [("", "."), ("", "./"), ("", "../{top}"), ("eu", ".."), ("eu", "./../."), ("", "{whole}")]
NAMES = {"approved": "approved", "pub": "published"}


def start(stack, case, top, inside, spelling, *options):
    """Starts the program inside one top folder, which it's given by that spelling."""
    paths = {each: os.path.abspath(f"{case}/{each}") for each in NAMES}
    os.makedirs(f"{paths[top]}/{inside}", exist_ok=True)
    paths[top] = spelling.format(top=top, whole=paths[top])
    process = subprocess.Popen(
        [PROGRAM, *options, *paths.values()],
        cwd=f"{case}/{top}/{inside}",
        stdout=subprocess.PIPE,
        stderr=subprocess.PIPE,
    )
    stack.callback(process.kill)
    return process


def remake_slowly(folders):
    for folder in folders:
        os.remove(f"{folder}/a")
        with contextlib.suppress(FileNotFoundError):
            os.rmdir(f"{folder}/eu")
    time.sleep(1)
    for folder in folders:
        os.rmdir(folder)
        write(f"{folder}/a", DRIFTED)


def expect_exit(process, top, deadline):
    assert process.wait(timeout=deadline - time.monotonic()) == 1, process.args
    message = f"digest-watcher: the {NAMES[top]} folder was removed or moved\n"
    assert process.stderr.read().decode().endswith(message), process.args


with contextlib.ExitStack() as stack:
    watchers = {}
    for number, (inside, spelling) in enumerate(SPELLINGS):
        for top in NAMES:
            case = f"{top}-{number}"
            for each in NAMES:
                write(f"{case}/{each}/a", APPROVED)
            watchers[case, top] = start(stack, case, top, inside, spelling)
            Watcher(watchers[case, top]).expect("a", "ok", baseline="a")

    remake_slowly([f"{case}/{top}" for case, top in watchers])
    by_the_next_sweep = time.monotonic() + 40

    # Meanwhile --once is tried, while it reads the other folder.
    for top, other in [("approved", "pub"), ("pub", "approved")]:
        case = f"{top}-once"
        for each in NAMES:
            write(f"{case}/{each}/a", APPROVED)
        os.truncate(f"{case}/{other}/a", 4 << 30)
        process = start(stack, case, top, "", ".", "--once")
        wait_until_reading(process, f"{case}/{other}/a")
        with stopped(process):
            remake_slowly([f"{case}/{top}"])
        expect_exit(process, top, time.monotonic() + 60)
        assert process.stdout.read() == b""

    for (_, top), process in watchers.items():
        expect_exit(process, top, by_the_next_sweep)
