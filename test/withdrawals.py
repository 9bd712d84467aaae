#!/usr/bin/env python3
"""Clears out many approvals, and expects the withdrawal that follows to tell within seconds."""
import os
import subprocess
import time

from harness import APPROVED, DRIFT, DRIFTED, watching, write

write("base/web/40", DRIFTED)
write("base/web/41", APPROVED)
write("pub/web/a", APPROVED)
for host in range(20_000):
    for number in range(5):
        write(f"base/hosts/{host}/{number}", APPROVED)

with watching(None) as watcher:
    watcher.expect("web/a", "ok", baseline="web/41")
    subprocess.run(["rm", "-r", "base/hosts"], check=True)
    os.remove("base/web/41")
    start = time.monotonic()
    watcher.expect("web/a", "drift", baseline="web/40", **DRIFT)
    assert time.monotonic() - start < 15
