#!/usr/bin/env python3
"""Crashes the real parser, which the tests in src/ can't do."""
import os
import subprocess

from harness import APPROVED, CRASHER, watching, write

# A crash costs only the file that caused it, even when there are many in a row.
crashers = [f"b{number:02}" for number in range(30)]
write("pub/a", APPROVED)
for name in crashers:
    write(f"pub/{name}", CRASHER)
write("pub/c", APPROVED)

with watching() as watcher:
    watcher.expect("a", "ok")
    for name in crashers:
        watcher.expect(name, "unchecked", reason="the parser crashed")
    watcher.expect("c", "ok")

# A baseline that crashes the parser is refused.
run = subprocess.run([os.environ["PROGRAM"], "pub/b00", "pub"], capture_output=True, timeout=60)
assert (run.returncode, run.stdout) == (2, b""), run
assert run.stderr.endswith(b"digest-watcher: can't use the baseline: the parser crashed\n"), run
