#!/usr/bin/env python3
"""Renames an approved folder's one file as fast as the disk allows, while --once runs."""
import json
import os
import threading

from harness import APPROVED, DRIFTED, check_once, write

write("base/any", APPROVED)
write("base/web/0", DRIFTED)
write("pub/web/a", APPROVED)

# With this many names a listing takes several calls, and can miss a file under both of its names.
for number in range(3_000):
    os.mkdir(f"base/web/host-{number}")

stop = threading.Event()


def rename():
    number = 0
    while not stop.is_set():
        os.rename(f"base/web/{number}", f"base/web/{number + 1}")
        number += 1


threading.Thread(target=rename).start()
try:
    for _ in range(3):
        run = check_once("base", "pub")
        report = json.loads(run.stdout)
        assert run.returncode == 3, run
        if report["status"] == "drift":
            assert report["baseline"].startswith("web/"), report
        else:
            assert report["reason"] == "no usable baseline applies", report
finally:
    stop.set()
