#!/usr/bin/env python3
"""Clears out many approvals, and expects the withdrawal that follows to tell within seconds."""
import os
import subprocess
import time

from harness import APPROVED, DRIFT, DRIFTED, watching, write

HOSTS = range(20_000)


def swap_in_successors(_):
    os.rename("base/hosts", "old")
    os.rename("new", "base/hosts")


def remove_while_events_are_lost(watcher):
    with watcher.busy():
        subprocess.run(["rm", "-r", "base/hosts"], check=True)
    os.rename("old", "base/old")


def rename_each_folder(_):
    for host in HOSTS:
        os.rename(f"base/old/{host}", f"base/old/{host}-retired")


def remove(_):
    subprocess.run(["rm", "-r", "base/old"], check=True)


write("base/web/40", DRIFTED)
write("pub/web/a", APPROVED)
for host in HOSTS:
    for number in range(5):
        write(f"base/hosts/{host}/{number}", APPROVED)
    write(f"new/{host}/5", APPROVED)

for clear_out in [swap_in_successors, remove_while_events_are_lost, rename_each_folder, remove]:
    write("base/web/41", APPROVED)
    with watching(None) as watcher:
        watcher.expect("web/a", "ok", baseline="web/41")
        clear_out(watcher)
        os.remove("base/web/41")
        start = time.monotonic()
        watcher.expect("web/a", "drift", baseline="web/40", **DRIFT)
        assert time.monotonic() - start < 15, clear_out.__name__
