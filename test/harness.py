"""Runs the built program for the scripts beside this file."""
import contextlib
import json
import os
import queue
import signal
import subprocess
import threading
import time
from pathlib import Path

import pack

APPROVED = pack.image([("boot", "1"), ("kernel", "2")])
DRIFTED = pack.image([("kernel", "3"), ("boot", "1")])
DRIFT = {"added": [], "removed": [], "changed": ["kernel"]}
CRASHER = pack.image([("x" * 32, "")])  # Its name has no terminator.


def write(path, contents):
    Path(path).parent.mkdir(parents=True, exist_ok=True)
    Path(path).write_bytes(contents)


def wait_until_reading(process, path):
    """Waits until the program has the file open."""
    deadline = time.monotonic() + 60
    while time.monotonic() < deadline:
        with contextlib.suppress(FileNotFoundError):  # One was closed meanwhile.
            if any(opened.samefile(path) for opened in Path(f"/proc/{process.pid}/fd").iterdir()):
                return
        time.sleep(0.01)
    raise TimeoutError(f"{path} wasn't opened")


@contextlib.contextmanager
def stopped(process):
    process.send_signal(signal.SIGSTOP)
    os.waitpid(process.pid, os.WUNTRACED)
    yield
    process.send_signal(signal.SIGCONT)


class Watcher:
    def __init__(self, process):
        self.process = process
        self.lines = queue.Queue()
        threading.Thread(target=self.collect, daemon=True).start()

    def collect(self):
        for line in self.process.stdout:
            self.lines.put(line)

    def next_report(self):
        return json.loads(self.lines.get(timeout=60))

    def expect(self, image, status, **details):
        report = self.next_report()
        assert report == {"image": image, "status": status, **details}, report

    def busy(self):
        """Keeps it from reading events, as the check of a large image does."""
        return stopped(self.process)


@contextlib.contextmanager
def watching(baseline=APPROVED, program=os.environ["PROGRAM"]):
    """Watches the folder pub, and stops the program afterward. With no baseline, base is a folder."""
    if baseline is not None:
        write("base", baseline)
    os.makedirs("pub", exist_ok=True)
    process = subprocess.Popen([program, "base", "pub"], stdout=subprocess.PIPE)
    try:
        yield Watcher(process)
    finally:
        process.kill()
        process.wait()
