#!/usr/bin/env python3
"""Tries the longest table, a file of over 4 GiB, many files at once, and damaged copies."""
import hashlib
import json
import os
import random

import pack
from harness import APPROVED, check_once, watching, write

# Every one of the 65,535 sections that a table can hold has drifted.
names = [f"{number:031}" for number in range(65_535 + 30_000)]
with watching(pack.image([(name, "old") for name in names[:65_535]])) as watcher:
    write("staged", pack.image([(name, "new") for name in reversed(names[30_000:])]))
    os.rename("staged", "pub/longest")
    watcher.expect(
        "longest", "drift", added=names[65_535:], removed=names[:30_000], changed=names[30_000:65_535]
    )
os.remove("pub/longest")

# The file is sparse, and its last section lies beyond 32 bits.
far = (1 << 32) + 1
with open("pub/huge", "wb") as file:
    boot, kernel = (hashlib.sha256(contents).digest() for contents in [b"1", b"2"])
    file.write(pack.head([(b"kernel", far, 1, kernel), (b"boot", 172, 1, boot)]) + b"1")
    file.seek(far)
    file.write(b"2")

with watching() as watcher:
    watcher.expect("huge", "ok")
    os.remove("pub/huge")

    # A tree arrives whole. Each file has one bit flipped, and none may pass as the approved image.
    flips = random.Random(1).choices(range(len(APPROVED) * 8), k=10_000)
    for number, bit in enumerate(flips):
        damaged = bytearray(APPROVED)
        damaged[bit // 8] ^= 1 << bit % 8
        write(f"tree/{number % 500}/{number}", damaged)
    os.rename("tree", "pub/tree")

    reports = [watcher.next_report() for _ in flips]
    assert len({report["image"] for report in reports}) == len(flips)
    assert {report["status"] for report in reports} == {"malformed", "drift"}

# An approval reaches every image of that tree, and one with the longest table.
os.remove("base")
write("base/longest/old", pack.image([(name, "old") for name in names[:65_535]]))
write("pub/longest/image", pack.image([(name, "new") for name in names[30_000:]]))
sound = sorted(report["image"] for report in reports if report["status"] == "drift")
with watching(None) as watcher:
    for _ in range(len(flips) + 1):
        watcher.next_report()

    write("base/longest/new", pack.image([(name, "new") for name in names[30_000:]]))
    watcher.expect("longest/image", "ok", baseline="longest/new")
    write("base/any", APPROVED)
    assert sorted(watcher.next_report()["image"] for _ in sound) == sound

run = check_once("base", "pub")
images = [json.loads(line)["image"] for line in run.stdout.splitlines()]
assert run.returncode == 3
assert images == sorted(["longest/image", *(report["image"] for report in reports)])

# Half of the longest table is renamed, which takes about half of the longest command line.
old_names = [f"{number:x}" for number in range(65_535)]
renames = [f"--rename={name}=-{name}" for name in old_names[::2]]
new_names = [f"-{name}" if at % 2 == 0 else name for at, name in enumerate(old_names)]
write("renamed/base", pack.image([(name, "old") for name in new_names]))
write("renamed/pub/same", pack.image([(name, "old") for name in reversed(old_names)]))
write("renamed/pub/tampered", pack.image([(name, "new") for name in old_names]))
run = check_once(*renames, "renamed/base", "renamed/pub")
assert run.returncode == 3
assert [json.loads(line) for line in run.stdout.splitlines()] == [
    {"status": "ok", "image": "same"},
    {"status": "drift", "image": "tampered", "added": [], "removed": [], "changed": sorted(new_names)},
]
