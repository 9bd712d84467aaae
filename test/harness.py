"""Runs the built program for the scripts beside this file."""
import contextlib
import json
import os
import queue
import signal
import subprocess
import threading
import time
from pathlib import Path

import pack

PROGRAM = os.environ["PROGRAM"]
APPROVED = pack.image([("boot", "1"), ("kernel", "2")])
DRIFTED = pack.image([("kernel", "3"), ("boot", "1")])
DRIFT = {"added": [], "removed": [], "changed": ["kernel"]}
CRASHER = pack.image([("x" * 32, "")])  # Its name has no terminator.


def write(path, contents):
    Path(path).parent.mkdir(parents=True, exist_ok=True)
    Path(path).write_bytes(contents)


@contextlib.contextmanager
def running(*arguments, program=PROGRAM, **options):
    """Starts the program with its output in a pipe, and stops it afterward."""
    process = subprocess.Popen([program, *arguments], **{"stdout": subprocess.PIPE, **options})
    try:
        yield process
    finally:
        process.kill()
        process.wait()


def check_once(*arguments, meanwhile=lambda process: None, cwd=None):
    """Runs --once to its end. `meanwhile` is called as soon as it has started."""
    with running("--once", *arguments, cwd=cwd, stderr=subprocess.PIPE, text=True) as process:
        meanwhile(process)
        stdout, stderr = process.communicate(timeout=60)
    return subprocess.CompletedProcess(process.args, process.returncode, stdout, stderr)


def wait_until_reading(process, path):
    """Waits until the program has the file open."""
    deadline = time.monotonic() + 60
    while time.monotonic() < deadline:
        with contextlib.suppress(FileNotFoundError):  # One was closed meanwhile.
            if any(opened.samefile(path) for opened in Path(f"/proc/{process.pid}/fd").iterdir()):
                return
        time.sleep(0.01)
    raise TimeoutError(f"{path} wasn't opened")


@contextlib.contextmanager
def stopped(process):
    process.send_signal(signal.SIGSTOP)
    os.waitpid(process.pid, os.WUNTRACED)
    yield
    process.send_signal(signal.SIGCONT)


class Watcher:
    def __init__(self, process):
        self.process = process
        self.lines = queue.Queue()
        threading.Thread(target=self.collect, daemon=True).start()

    def collect(self):
        for line in self.process.stdout:
            self.lines.put(line)

    def next_report(self):
        return json.loads(self.lines.get(timeout=60))

    def expect(self, image, status, **details):
        report = self.next_report()
        assert report == {"image": image, "status": status, **details}, report

    def busy(self):
        """Keeps it from reading events, as the check of a large image does."""
        return stopped(self.process)

    @contextlib.contextmanager
    def losing_events(self, folder):
        """Fills the kernel's queue of events for a top folder, so that it drops the block's own."""
        with self.busy():
            for _ in range(int(Path("/proc/sys/fs/inotify/max_queued_events").read_text()) // 2):
                Path(folder, "noise").write_bytes(b"")
                Path(folder, "noise").unlink()
            yield


@contextlib.contextmanager
def watching(baseline=APPROVED, program=PROGRAM):
    """Watches the folder pub, and stops the program afterward. With no baseline, base is a folder."""
    if baseline is not None:
        write("base", baseline)
    os.makedirs("pub", exist_ok=True)
    with running("base", "pub", program=program) as process:
        yield Watcher(process)
