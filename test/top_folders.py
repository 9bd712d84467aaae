#!/usr/bin/env python3
"""Takes a top folder away, in the ways that only a real system shows."""
import contextlib
import os
import shutil
import subprocess
import time

from harness import APPROVED, DRIFTED, Watcher, check_once, running, stopped, wait_until_reading, write

# A folder that's removed and made again is often given its old inode number. Here that happens
# while the other folder's large image is being read, so no open file is holding on to the number.
for busy, remade in [("approved", "pub"), ("pub", "approved")]:
    for top in [busy, remade]:
        write(f"{busy}-case/{top}/a", APPROVED)
    large = f"{busy}-case/{busy}/a"
    os.truncate(large, 4 << 30)

    def remake(process):
        wait_until_reading(process, large)
        shutil.rmtree(f"{busy}-case/{remade}")
        write(f"{busy}-case/{remade}/a", APPROVED)

    run = check_once(f"{busy}-case/approved", f"{busy}-case/pub", meanwhile=remake)
    assert (run.returncode, run.stdout) == (1, ""), run

# No event tells of the removal of a folder that a process is in, once it has been empty for a while.
# Each of these paths goes on leading to the removed folder, or comes to lead to its successor.
SPELLINGS = [("", "."), ("", "./"), ("", "../{top}"), ("eu", ".."), ("eu", "./../."), ("", "{whole}")]
NAMES = {"approved": "approved", "pub": "published"}


def spell(case, top, spelling):
    """Returns the paths of both top folders, with that spelling for one."""
    paths = {each: os.path.abspath(f"{case}/{each}") for each in NAMES}
    paths[top] = spelling.format(top=top, whole=paths[top])
    return paths.values()


def remake_slowly(folders):
    for folder in folders:
        os.remove(f"{folder}/a")
        with contextlib.suppress(FileNotFoundError):
            os.rmdir(f"{folder}/eu")
    time.sleep(1)
    for folder in folders:
        os.rmdir(folder)
        write(f"{folder}/a", DRIFTED)


def gone(top):
    return f"digest-watcher: the {NAMES[top]} folder was removed or moved\n"


with contextlib.ExitStack() as stack:
    watchers = {}
    for number, (inside, spelling) in enumerate(SPELLINGS):
        for top in NAMES:
            case = f"{top}-{number}"
            for each in NAMES:
                write(f"{case}/{each}/a", APPROVED)
            cwd = f"{case}/{top}/{inside}"
            os.makedirs(cwd, exist_ok=True)
            watchers[case, top] = stack.enter_context(
                running(*spell(case, top, spelling), cwd=cwd, stderr=subprocess.PIPE)
            )
            Watcher(watchers[case, top]).expect("a", "ok", baseline="a")

    remake_slowly([f"{case}/{top}" for case, top in watchers])
    by_the_next_sweep = time.monotonic() + 40

    # Meanwhile --once is tried, while it reads the other folder.
    for top, other in [("approved", "pub"), ("pub", "approved")]:
        case = f"{top}-once"
        for each in NAMES:
            write(f"{case}/{each}/a", APPROVED)
        os.truncate(f"{case}/{other}/a", 4 << 30)

        def remove(process):
            wait_until_reading(process, f"{case}/{other}/a")
            with stopped(process):
                remake_slowly([f"{case}/{top}"])

        run = check_once(*spell(case, top, "."), cwd=f"{case}/{top}", meanwhile=remove)
        assert (run.returncode, run.stdout) == (1, "") and run.stderr.endswith(gone(top)), run

    for (_, top), process in watchers.items():
        assert process.wait(timeout=by_the_next_sweep - time.monotonic()) == 1, process.args
        assert process.stderr.read().decode().endswith(gone(top)), process.args
