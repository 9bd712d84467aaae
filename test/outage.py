#!/usr/bin/env python3
"""Keeps a fresh parser from starting for a while, as an upgrade of the program's files does."""
import os
import shutil

from harness import APPROVED, CRASHER, PROGRAM, watching, write

shutil.copy(PROGRAM, "main")
shutil.copytree(PROGRAM + ".foreign", "main.foreign")

write("pub/a", APPROVED)
with watching(program="./main") as watcher:
    watcher.expect("a", "ok")

    os.rename("main.foreign", "aside")
    for name, contents in [("b", CRASHER), ("c", APPROVED)]:
        write(f"pub/{name}", contents)
        watcher.expect(name, "unchecked", reason="the parser didn't answer")

    # Once it can start, both are tried again, and only the one that crashes it is blamed.
    os.rename("aside", "main.foreign")
    watcher.expect("b", "unchecked", reason="the parser crashed")
    watcher.expect("c", "ok")
