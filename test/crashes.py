#!/usr/bin/env python3
"""Crashes the real parser, which the tests in src/ can't do."""
import contextlib
import os
import signal
import subprocess
from pathlib import Path

from harness import APPROVED, CRASHER, PROGRAM, watching, write


def children(pid):
    found = []
    for stat in Path("/proc").glob("[0-9]*/stat"):
        with contextlib.suppress(OSError):  # That process has just ended.
            if int(stat.read_bytes().rpartition(b")")[2].split()[1]) == pid:
                found.append(int(stat.parent.name))
    return found


# A crash costs only the file that caused it, even when there are many in a row.
crashers = [f"b{number:02}" for number in range(30)]
write("pub/a", APPROVED)
for name in crashers:
    write(f"pub/{name}", CRASHER)
write("pub/c", APPROVED)

with watching() as watcher:
    watcher.expect("a", "ok")
    for name in crashers:
        watcher.expect(name, "unchecked", reason="the parser crashed")
    watcher.expect("c", "ok")

    write("pub/b00", APPROVED)
    watcher.expect("b00", "ok")

    # If the parser dies between files, the next one isn't blamed.
    [launcher] = children(watcher.process.pid)
    [parser] = children(launcher)
    os.kill(parser, signal.SIGKILL)
    write("pub/d", APPROVED)
    watcher.expect("d", "ok")

# A baseline that crashes the parser is refused.
run = subprocess.run([PROGRAM, "pub/b01", "pub"], capture_output=True, timeout=60)
assert (run.returncode, run.stdout) == (2, b""), run
assert run.stderr.endswith(b"digest-watcher: can't use the baseline: the parser crashed\n"), run
