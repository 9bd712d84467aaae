#!/usr/bin/env python3
"""Alters published images in ways that raise no event for their names."""
import mmap
import os

from harness import APPROVED, DRIFT, DRIFTED, watching, write

# A release is copied by hard links and then patched, before its new folder can be watched.
write("pub/v1/image", APPROVED)
with watching() as watcher:
    watcher.expect("v1/image", "ok")
    with watcher.busy():
        os.mkdir("pub/v2")
        os.link("pub/v1/image", "pub/v2/image")
        write("pub/v2/image", DRIFTED)
    watcher.expect("v2/image", "drift", **DRIFT)
    watcher.expect("v1/image", "drift", **DRIFT)
os.rename("pub", "earlier")

for path in ["built", "pub/mapped", "pub/patched"]:
    write(path, APPROVED)
os.link("built", "pub/linked")
names = ["linked", "mapped", "patched"]

with watching() as watcher:
    for name in names:
        watcher.expect(name, "ok")

    # A build overwrites its output, which is a link to the image, and keeps the size and the time.
    before = os.stat("built")
    write("built", DRIFTED)
    os.utime("built", ns=(before.st_atime_ns, before.st_mtime_ns))

    # The name that's written has gone by the time of its check.
    with watcher.busy():
        os.link("pub/patched", "pub/passing")
        write("pub/passing", DRIFTED)
        os.remove("pub/passing")

    # The mapping stays open.
    with open("pub/mapped", "r+b") as file, mmap.mmap(file.fileno(), 0) as mapping:
        mapping[:] = DRIFTED
        reports = sorted((watcher.next_report() for _ in names), key=lambda report: report["image"])
    assert reports == [{"image": name, "status": "drift", **DRIFT} for name in names], reports
