"""Drives a real server and its workers. See server.c."""
import os
import pathlib
import select
import signal
import subprocess
import time
from helpers import Process, build, check_whole, start_corefit


def wait_until(condition):
    deadline = time.monotonic() + 30
    while not condition():
        assert time.monotonic() < deadline, "waited for 30 s"
        time.sleep(0.01)


def read_until(pipe, word):
    """Returns the lines up to the first that has the word."""
    text = ""
    while word not in text:
        assert select.select([pipe], [], [], 30)[0], text
        line = pipe.readline().decode()
        assert line, text
        text += line
    return text


def start_watch(*arguments, output=subprocess.PIPE):
    """Starts `watch` with a round each second. Its pipes are unbuffered, so select can be used."""
    return start_corefit(
        "watch", "--every", 1, *arguments, stdout=output, stderr=subprocess.PIPE, bufsize=0)


def is_quiet(watch, seconds=2.5):
    """Whether it goes on for two rounds or more, and prints nothing."""
    return not select.select([watch.stdout, watch.stderr], [], [], seconds)[0]


def rows(table):
    """Returns the process of each row."""
    return [int(line.split()[0]) for line in table.splitlines()[1:-1]]


def stat(pid):
    """Returns the state and the parent, or nothing if the process has been reaped."""
    try:
        state, parent, *_ = pathlib.Path(f"/proc/{pid}/stat").read_bytes().rpartition(b")")[2].split()
    except (FileNotFoundError, ProcessLookupError):
        return None, None
    return state.decode(), int(parent)


def children_of(parent):
    pids = [int(name) for name in os.listdir("/proc") if name.isdigit()]
    return [pid for pid in pids if stat(pid)[1] == parent]


def end(pid, number=signal.SIGKILL):
    """A server doesn't reap its workers, so this leaves a zombie."""
    os.kill(pid, number)
    wait_until(lambda: stat(pid)[0] in ("Z", None))


class Server(Process):
    def __init__(self, cache_mib=0, heap_mib=0, sparse_mib=0):
        super().__init__(build("server"), cache_mib, heap_mib, sparse_mib)
        self.configure(0x33, 0)

    def order(self, pid, number):
        os.kill(pid, number)
        return self.process.stdout.readline()

    def fork(self, parent=None):
        return int(self.order(parent or self.pid, signal.SIGUSR1))

    def toggle_rush(self):
        self.order(self.pid, signal.SIGUSR2)

    def grow(self, pid, mib):
        self.order(pid, signal.SIGRTMIN + mib // 10)

    def crash_worker(self, pid):
        """Checks that its dump is whole, and returns the length."""
        end(pid, signal.SIGABRT)
        [path] = (self.folder / str(pid)).iterdir()
        check_whole(path)
        length = path.stat().st_size
        path.unlink()
        return length

    def stop(self):
        self.process.communicate()
