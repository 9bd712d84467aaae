#!/usr/bin/env python3
"""Approves and withdraws images on a real disk, while large ones are published."""
import contextlib
import os
import shutil
import time

from harness import APPROVED, DRIFT, DRIFTED, check_once, watching, write

NO_BASELINE = "no usable baseline applies"


@contextlib.contextmanager
def in_seconds():
    start = time.monotonic()
    yield
    assert time.monotonic() - start < 15  # The tests in src/ have the exact times.


write("base/web/41", APPROVED)
write("pub/web/a", DRIFTED)
with watching(None) as watcher:
    watcher.expect("web/a", "drift", baseline="web/41", **DRIFT)

    # A hard link changes the published file's times too, with no event for it.
    with in_seconds():
        os.link("pub/web/a", "base/web/42")
        watcher.expect("web/a", "ok", baseline="web/42")
        os.remove("base/web/42")
        watcher.expect("web/a", "drift", baseline="web/41", **DRIFT)

with watching(None) as watcher:
    watcher.expect("web/a", "drift", baseline="web/41", **DRIFT)

    # This one would take minutes to read to its end, and nothing below waits for it.
    write("staged", APPROVED)
    os.truncate("staged", 1 << 40)
    os.rename("staged", "pub/web/huge")
    time.sleep(1)

    with in_seconds():
        write("base/web/42", DRIFTED)
        watcher.expect("web/a", "ok", baseline="web/42")
        os.rename("base/web", "aside")
        watcher.expect("web/a", "unchecked", reason=NO_BASELINE)
        os.rename("aside", "base/web")
        watcher.expect("web/a", "ok", baseline="web/42")

    # A withdrawal is among the events that the kernel drops.
    with watcher.losing_events("base"):
        os.remove("base/web/42")
    with in_seconds():
        watcher.expect("web/a", "drift", baseline="web/41", **DRIFT)

    with in_seconds():
        shutil.rmtree("base")
        assert watcher.process.wait(timeout=60) == 1
shutil.rmtree("pub")

# An approved folder that's too deep to watch approves nothing. Its top has the longer name.
deep = "/".join(["d" * 198] * 20)
approved = "approved" * 8
for path in [f"{approved}/any", f"{approved}/{deep}/1", f"pub/{deep}/a"]:
    write(path, APPROVED)
run = check_once(approved, "pub")
assert run.returncode == 3 and run.stderr.endswith("its path is too long to watch\n"), run
assert run.stdout == f'{{"status":"unchecked","image":"{deep}/a","reason":"{NO_BASELINE}"}}\n', run
