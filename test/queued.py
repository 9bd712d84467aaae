#!/usr/bin/env python3
"""Overwrites an image while many new ones wait, among more events than the system will keep."""
import os
import time

from harness import APPROVED, DRIFT, DRIFTED, watching, write


def expect_soon(watcher, status, **details):
    start = time.monotonic()
    while (report := watcher.next_report())["image"].startswith("new/"):
        assert report["status"] == "ok" and time.monotonic() - start < 15, report
    assert report == {"image": "old/a", "status": status, **details}, report


write("pub/old/a", APPROVED)
for number in range(1_000):  # These would take minutes in all.
    write(f"staged/{number}", APPROVED)
    os.truncate(f"staged/{number}", 256 << 20)

with watching() as watcher:
    watcher.expect("old/a", "ok")
    os.rename("staged", "pub/new")
    watcher.expect("new/0", "ok")

    with open("pub/old/a", "wb", buffering=0) as file:
        file.write(DRIFTED[:100])
        expect_soon(watcher, "unchecked", reason="it's still being written")
        file.write(DRIFTED[100:])
    expect_soon(watcher, "drift", **DRIFT)

    with watcher.losing_events("pub"):
        write("pub/old/a", APPROVED)
    expect_soon(watcher, "ok")
