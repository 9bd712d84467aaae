#!/usr/bin/env python3
"""Crashes the real parser under --once, and while both folders are being read."""
import os

import pack
from harness import APPROVED, CRASHER, check_once, watching, write

write("one/base", pack.image([("boot", "a"), ("root", "b")]))
write("one/pub/a/b.img", pack.image([("root", "b"), ("boot", "a")]) + bytes(5))
write("one/pub/a.img", pack.image([("boot", "c"), ("debug", "a")]))
write("one/pub/Z.img", CRASHER)
write("one/pub/b.img", pack.image([("boot", "a"), ("boot", "a")]))
run = check_once("one/base", "one/pub")
assert run.returncode == 3, run
assert run.stdout.splitlines() == [
    '{"status":"unchecked","image":"Z.img","reason":"the parser crashed"}',
    '{"status":"drift","image":"a.img","added":["debug"],"removed":["root"],"changed":["boot"]}',
    '{"status":"ok","image":"a/b.img"}',
    '{"status":"malformed","image":"b.img","reason":"the section boot is named twice"}',
], run

write("two/approved/web/40.img", CRASHER)
write("two/approved/web/41.img", APPROVED)
write("two/approved/web/README", b"Approved web images, by version.\n")
write("two/pub/web/a.img", APPROVED)
run = check_once("two/approved", "two/pub")
assert run.returncode == 0, run
assert run.stdout == '{"status":"ok","image":"web/a.img","baseline":"web/41.img"}\n', run
assert "can't use the baseline web/40.img: the parser crashed\n" in run.stderr, run
assert "can't use the baseline web/README: it isn't a fleet image\n" in run.stderr, run

# Both folders use one parser. A published file isn't blamed for a crash that an approved one causes
# at the same time. Long tables keep the parser busy.
sections = [(f"section{number}", "") for number in range(2_000)]
names = [f"image{number:03}" for number in range(100)]
write("base/any", pack.image(sections))
write("pub/first", pack.image(sections))
for name in names:
    write(f"crashers/{name}", CRASHER)
    write(f"images/{name}", pack.image(sections))

with watching(None) as watcher:
    watcher.expect("first", "ok", baseline="any")
    with watcher.busy():
        os.rename("crashers", "base/old")
        os.rename("images", "pub/new")

    for name in names:
        watcher.expect(f"new/{name}", "ok", baseline="any")
