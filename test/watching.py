#!/usr/bin/env python3
"""Publishes files in the ways that a real system allows."""
import mmap
import os
import shutil

from harness import APPROVED, DRIFT, DRIFTED, watching, write

write("pub/first", APPROVED)
with watching() as watcher:
    watcher.expect("first", "ok")

    # A rewrite is noticed even if it keeps the size and the time.
    before = os.stat("pub/first")
    with open("pub/first", "r+b", buffering=0) as file:
        file.write(DRIFTED)
        os.utime("pub/first", ns=(before.st_atime_ns, before.st_mtime_ns))
    watcher.expect("first", "drift", **DRIFT)

    write("staging/eu/west/image", APPROVED + bytes(4096))
    os.rename("staging/eu", "pub/eu")
    watcher.expect("eu/west/image", "ok")

    # No close follows a hard link, or a truncation by name.
    write("staging/linked", DRIFTED)
    os.link("staging/linked", "pub/linked")
    watcher.expect("linked", "drift", **DRIFT)
    os.truncate("pub/linked", len(DRIFTED) - 1)
    watcher.expect("linked", "malformed", reason="a section reaches outside the file")

    # A write through one name is a write to them all.
    os.link("pub/first", "pub/eu/latest")
    watcher.expect("eu/latest", "drift", **DRIFT)
    watcher.expect("first", "drift", **DRIFT)
    write("pub/eu/latest", APPROVED)
    watcher.expect("eu/latest", "ok")
    watcher.expect("first", "ok")

    # A write through a mapping raises no event but the close.
    with open("pub/first", "r+b") as file, mmap.mmap(file.fileno(), 0) as mapping:
        mapping[:] = DRIFTED
    watcher.expect("first", "drift", **DRIFT)
    watcher.expect("eu/latest", "drift", **DRIFT)
    os.remove("pub/eu/latest")
    os.remove("pub/first")

    with open("pub/stalled", "wb", buffering=0) as file:
        file.write(APPROVED[:100])
        watcher.expect("stalled", "unchecked", reason="it's still being written")
        file.write(APPROVED[100:])
    watcher.expect("stalled", "ok")

    os.symlink("../base", "pub/link")
    watcher.expect("link", "unchecked", reason="it isn't a regular file")
    os.mkfifo("pub/pipe")
    watcher.expect("pipe", "unchecked", reason="it isn't a regular file")

    write(os.fsdecode(b"pub/caf\xe9"), APPROVED)
    watcher.expect("caf\U0010fee9", "ok")

    # The kernel drops events once its queue is full. Then every file is looked at again.
    for name in ["linked", "stalled", "link", "pipe", os.fsdecode(b"caf\xe9")]:
        os.remove(f"pub/{name}")
    with watcher.losing_events("pub"):
        write("pub/missed", DRIFTED)
    watcher.expect("missed", "drift", **DRIFT)
    watcher.expect("eu/west/image", "ok")

    # A folder that's too deep to watch can't hide a file.
    deep = "/".join(["d" * 200] * 20)
    write(f"staging/{deep}/image", APPROVED)
    os.rename("staging/" + "d" * 200, "pub/" + "d" * 200)
    watcher.expect(deep, "unchecked", reason="its path is too long to watch")
    watcher.expect(f"{deep}/image", "ok")

    shutil.rmtree("pub")
    assert watcher.process.wait(timeout=60) == 1

# If the folder is a link that's pointed elsewhere, the watcher doesn't go on with the old one.
write("monday/image", APPROVED)
write("tuesday/image", DRIFTED)
os.symlink("monday", "pub")
with watching() as watcher:
    watcher.expect("image", "ok")
    os.symlink("tuesday", "next")
    os.rename("next", "pub")
    write("monday/nudge", b"")  # Any event makes it look, which saves waiting for 30 s.
    assert watcher.process.wait(timeout=60) == 1
