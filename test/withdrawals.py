#!/usr/bin/env python3
"""Clears out many approvals, and expects the withdrawal that follows to tell within seconds."""
import os
import subprocess
import time

from harness import APPROVED, DRIFT, DRIFTED, watching, write

HOSTS = range(20_000)


def move_each_folder_away(_):
    for host in HOSTS:
        os.rename(f"base/hosts/{host}", f"away/{host}")


def swap_in_successors(_):
    os.rename("base/hosts", "old")
    os.rename("new", "base/hosts")


def remove_while_events_are_lost(watcher):
    with watcher.busy():
        remove(watcher)


def remove(_):
    subprocess.run(["rm", "-r", "base/hosts"], check=True)


def expect_a_prompt_withdrawal(clear_out):
    write("base/web/41", APPROVED)
    start = time.monotonic()
    with watching(None) as watcher:
        watcher.expect("web/a", "ok", baseline="web/41")
        reading_time = time.monotonic() - start  # The limit below goes by the machine's speed.

        clear_out(watcher)
        os.remove("base/web/41")
        start = time.monotonic()
        watcher.expect("web/a", "drift", baseline="web/40", **DRIFT)
        assert time.monotonic() - start < 8 + 2 * reading_time, clear_out.__name__


write("base/web/40", DRIFTED)
write("pub/web/a", APPROVED)
for host in HOSTS:
    for number in range(5):
        write(f"base/hosts/{host}/{number}", APPROVED)
    write(f"new/{host}/5", APPROVED)

os.mkdir("away")
expect_a_prompt_withdrawal(move_each_folder_away)
os.rename("away", "base/hosts")
expect_a_prompt_withdrawal(swap_in_successors)
expect_a_prompt_withdrawal(remove_while_events_are_lost)
os.rename("old", "base/hosts")
expect_a_prompt_withdrawal(remove)
