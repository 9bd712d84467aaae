#!/usr/bin/env python3
"""Keeps writing to several images at once, and expects no old report to stand meanwhile."""
import os
import shutil
import threading
import time
from concurrent.futures import ThreadPoolExecutor

from harness import APPROVED, DRIFT, DRIFTED, watching, write

UNFINISHED = {"status": "unchecked", "reason": "it's still being written"}
stop = threading.Event()


def upload_slowly(path):
    with open(path, "wb", buffering=0) as file:
        while file.write(DRIFTED[file.tell() :][:1]) and not stop.wait(1):
            pass
        file.write(DRIFTED[file.tell() :])


def pad_while_open(path):
    with open(path, "wb", buffering=0) as file:
        file.write(DRIFTED)
        while not stop.wait(1):
            file.write(b"\0")


def pad_by_reopening(path):
    """The file is sparse, and takes longer to check than the time between two writes."""
    with open(path, "wb") as file:
        file.write(DRIFTED)
        file.truncate(2 << 30)
    while not stop.wait(0.1):
        with open(path, "ab") as file:
            file.write(b"\0")


def upload_in_3_seconds(path):
    with open(path, "wb", buffering=0) as file:
        for byte in APPROVED[:6]:
            file.write(bytes([byte]))
            time.sleep(0.5)
        file.write(APPROVED[6:])


def next_reports(watcher, count):
    reports = [watcher.next_report() for _ in range(count)]
    return {report.pop("image"): report for report in reports}


published = ["padded.img", "reopened.img", "upload.img"]
for name in published:
    write(f"pub/{name}", APPROVED)
os.link("pub/reopened.img", "pub/alias.img")  # No event tells of a write to this name.
writers = {
    "new.img": upload_slowly,
    "padded.img": pad_while_open,
    "reopened.img": pad_by_reopening,
    "upload.img": upload_slowly,
}

with watching() as watcher, ThreadPoolExecutor(len(writers)) as pool:
    for name in ["alias.img", *published]:
        watcher.expect(name, "ok")

    upload_in_3_seconds("pub/short.img")
    watcher.expect("short.img", "ok")

    try:
        start = time.monotonic()
        uploads = [pool.submit(writer, f"pub/{name}") for name, writer in writers.items()]
        reports = next_reports(watcher, 1)
        assert time.monotonic() - start >= 5, reports
        reports |= next_reports(watcher, len(writers) - 1)
        assert reports == {name: UNFINISHED for name in writers}, reports
        assert time.monotonic() - start < 15  # The tests in src/ have the exact times.

        watcher.expect("alias.img", **UNFINISHED)
        assert 10 <= time.monotonic() - start < 25  # Its 5 s start at the sweep.

        time.sleep(7)
        assert watcher.lines.empty(), watcher.next_report()
    finally:
        stop.set()

    for upload in uploads:
        upload.result()

    # The reopened file's last write may fall between the reading of events and a check that's due.
    # Its event then leads to one more check.
    waiting = {*writers, "alias.img"}
    while waiting:
        report = watcher.next_report()
        name = report.pop("image")
        assert report == {"status": "drift", **DRIFT}, (name, report)
        assert name in waiting or name == "reopened.img", name
        waiting.discard(name)
shutil.rmtree("pub")

# This one would take minutes to read to its end, and is closed nearly all the time.
write("pub/huge.img", APPROVED)
with watching() as watcher:
    watcher.expect("huge.img", "ok")
    with open("pub/huge.img", "r+b") as file:
        file.truncate(1 << 39)

    start = time.monotonic()
    while watcher.lines.empty():
        assert time.monotonic() - start < 15, "its old report still stands"
        with open("pub/huge.img", "ab") as file:
            file.write(b"\0")
        time.sleep(0.9)
    watcher.expect("huge.img", **UNFINISHED)

    os.truncate("pub/huge.img", len(APPROVED))
    watcher.expect("huge.img", "ok")
