#!/usr/bin/env python3
"""Sends the reports to a file in the published folder, as nohup does if it's run there."""
import time
from pathlib import Path

from harness import APPROVED, running, write

write("base", APPROVED)
write("pub/image", APPROVED)
log = Path("pub/log")

with log.open("wb") as output, running("base", "pub", stdout=output):
    deadline = time.monotonic() + 60
    while b'"log"' not in log.read_bytes() and time.monotonic() < deadline:
        time.sleep(0.1)
    time.sleep(5)  # A write is checked after 2 s.

assert log.read_text().splitlines() == [
    '{"status":"ok","image":"image"}',
    '{"status":"unchecked","image":"log","reason":"it\'s still being written"}',
], log.read_text()
