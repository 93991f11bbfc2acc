"""Drives a real server and its workers. See server.c."""
import os
import pathlib
import resource
import select
import signal
import time
from helpers import Process, build, check_whole


def wait_until(condition):
    deadline = time.monotonic() + 30
    while not condition():
        assert time.monotonic() < deadline, "waited for 30 s"
        time.sleep(0.01)


def read_until(pipe, word):
    """Returns the lines up to the first that has the word."""
    text = ""
    while word not in text:
        assert select.select([pipe], [], [], 30)[0], text
        line = pipe.readline().decode()
        assert line, text
        text += line
    return text


def is_quiet(watch):
    """Whether it goes on for two rounds, and prints nothing."""
    return not select.select([watch.stdout, watch.stderr], [], [], 2.5)[0]


def settings(pid):
    """Returns the filter and the soft limit."""
    bits = int(pathlib.Path(f"/proc/{pid}/coredump_filter").read_text(), 16)
    return bits, resource.prlimit(pid, resource.RLIMIT_CORE)[0]


def rows(table):
    """Returns the process of each row."""
    return [int(line.split()[0]) for line in table.splitlines()[1:-1]]


def stat(pid):
    """Returns the state and the parent, or nothing if the process has been reaped."""
    try:
        state, parent, *_ = pathlib.Path(f"/proc/{pid}/stat").read_bytes().rpartition(b")")[2].split()
    except (FileNotFoundError, ProcessLookupError):
        return None, None
    return state.decode(), int(parent)


def end(pid, number=signal.SIGKILL):
    """A server doesn't reap its workers, so this leaves a zombie."""
    os.kill(pid, number)
    wait_until(lambda: stat(pid)[0] in ("Z", None))


class Server(Process):
    def __init__(self, cache_mib=0, heap_mib=0):
        super().__init__(build("server"), cache_mib, heap_mib)
        self.configure(0x33, 0)

    def order(self, pid, number):
        os.kill(pid, number)
        return self.process.stdout.readline()

    def fork(self, parent=None):
        return int(self.order(parent or self.pid, signal.SIGUSR1))

    def toggle_rush(self):
        self.order(self.pid, signal.SIGUSR2)

    def grow(self, pid, mib):
        self.order(pid, signal.SIGRTMIN + mib // 10)

    def workers(self):
        pids = [int(name) for name in os.listdir("/proc") if name.isdigit()]
        return [pid for pid in pids if stat(pid)[1] == self.pid]

    def crash_worker(self, pid):
        """Checks that its dump is whole, and returns the length."""
        end(pid, signal.SIGABRT)
        [path] = (self.folder / str(pid)).iterdir()
        check_whole(path)
        length = path.stat().st_size
        path.unlink()
        return length

    def stop(self):
        self.process.communicate()
