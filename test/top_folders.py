#!/usr/bin/env python3
"""Takes a top folder away, in the ways that only a real system shows."""
import os
import shutil
import subprocess
import time

from harness import APPROVED, DRIFTED, Watcher, wait_until_reading, write

PROGRAM = os.environ["PROGRAM"]

# A folder that's removed and made again is often given its old inode number. Here that happens
# while the other folder's large image is being read, so no open file is holding on to the number.
for busy, remade in [("approved", "pub"), ("pub", "approved")]:
    for top in [busy, remade]:
        write(f"{busy}-case/{top}/a", APPROVED)
    large = f"{busy}-case/{busy}/a"
    os.truncate(large, 4 << 30)
    command = [PROGRAM, "--once", f"{busy}-case/approved", f"{busy}-case/pub"]
    with subprocess.Popen(command, stdout=subprocess.PIPE) as process:
        wait_until_reading(process, large)
        shutil.rmtree(f"{busy}-case/{remade}")
        write(f"{busy}-case/{remade}/a", APPROVED)
        assert process.communicate(timeout=60) == (b"", None) and process.returncode == 1

# No event tells of the removal of a folder that a process is in, once it has been empty for a while.
write("base", APPROVED)
write("pub/a", APPROVED)
process = subprocess.Popen([PROGRAM, "../base", "."], cwd="pub", stdout=subprocess.PIPE)
try:
    Watcher(process).expect("a", "ok")
    os.remove("pub/a")
    time.sleep(1)
    os.rmdir("pub")
    write("pub/a", DRIFTED)
    assert process.wait(timeout=40) == 1
finally:
    process.kill()
