"""Runs corefit, and starts real processes for it to measure and for the scripts to crash."""
import functools
import mmap
import os
import pathlib
import resource
import shutil
import signal
import subprocess
import sys
import tempfile

MIB = 1 << 20
MAP_NORESERVE = 0x4000


def corefit(*arguments, exit_code=0, env=None):
    command = [os.environ["PROGRAM"], *map(str, arguments)]
    result = subprocess.run(command, capture_output=True, text=True, env=env)
    assert result.returncode == exit_code, result
    return result


def start_corefit(*arguments, **options):
    """Leaves it running. The options are Popen's."""
    return subprocess.Popen([os.environ["PROGRAM"], *map(str, arguments)], **options)


def settings(pid):
    """Returns the filter and the soft core limit."""
    bits = int(pathlib.Path(f"/proc/{pid}/coredump_filter").read_text(), 16)
    return bits, resource.prlimit(pid, resource.RLIMIT_CORE)[0]


def hard_limit(pid):
    return resource.prlimit(pid, resource.RLIMIT_CORE)[1]


def skip(reason):
    pathlib.Path(os.environ["SKIP_FILE"]).write_text(reason)
    sys.exit(0)


def skip_if_dumps_are_capped():
    if hard_limit(os.getpid()) != resource.RLIM_INFINITY:
        skip("this machine has a hard limit on the size of a dump")


def skip_unless_dumps_are_local():
    skip_if_dumps_are_capped()
    pattern = pathlib.Path("/proc/sys/kernel/core_pattern").read_text()
    if "/" in pattern or not pattern.strip():
        skip("this machine doesn't write whole dumps to a process's working folder")


def check_whole(path):
    with path.open("rb") as file:
        dump = mmap.mmap(file.fileno(), 0, prot=mmap.PROT_READ)

    def number(at, size=8):
        return int.from_bytes(dump[at:at + size], sys.byteorder)

    last_header = number(32) + 56 * (number(56, 2) - 1)  # from e_phoff and e_phnum
    end = number(last_header + 8) + number(last_header + 32)  # p_offset + p_filesz
    assert len(dump) == end, f"the dump stops at {len(dump)} of {end} bytes"


class Process:
    """A process with a folder of its own. It ends when the script does."""

    def __init__(self, *command):
        self.folder = pathlib.Path(tempfile.mkdtemp(dir="."))
        self.process = subprocess.Popen(
            list(map(str, command)), cwd=self.folder, stdin=subprocess.PIPE, stdout=subprocess.PIPE)
        self.pid = self.process.pid
        assert self.process.stdout.readline() == b"ready\n"

    def configure(self, bits, soft, hard=resource.RLIM_INFINITY):
        pathlib.Path(f"/proc/{self.pid}/coredump_filter").write_text(hex(bits))
        resource.prlimit(self.pid, resource.RLIMIT_CORE, (soft, hard))

    def estimate(self, bits):
        rows = corefit("estimate", "--all-filters", self.pid).stdout.splitlines()[1:]
        return int(rows[bits].split("\t")[2])

    def crash(self):
        self.process.send_signal(signal.SIGABRT)

    def wait_for_dump(self):
        """Checks that the dump wasn't cut short, and returns its path."""
        assert self.process.wait() == -signal.SIGABRT
        [path] = self.folder.iterdir()
        check_whole(path)
        return path

    def take_dump(self):
        path = self.wait_for_dump()
        dump = path.read_bytes()
        path.unlink()
        return dump

    def measure_dump(self):
        """Returns the dump's length, and the disk space that it takes."""
        path = self.wait_for_dump()
        stat = path.stat()
        path.unlink()
        return stat.st_size, stat.st_blocks * 512

    def measure_cut_dump(self):
        """Returns the disk space that a dump's data takes, even if it was cut short.

        This leaves out the blocks in which the file system keeps track of the data.
        """
        assert self.process.wait() == -signal.SIGABRT
        [path] = self.folder.iterdir()
        with path.open("rb") as file:
            length, disk, end = path.stat().st_size, 0, 0
            while end < length:
                start = file.seek(end, os.SEEK_DATA)
                end = file.seek(start, os.SEEK_HOLE)
                disk += end - start
        path.unlink()
        return disk


class Worker(Process):
    """A process with every kind of memory. See python_worker.py."""

    def __init__(self, cache_mib=8, threads=0, extra_regions=0):
        program = pathlib.Path(__file__).with_name("python_worker.py")
        super().__init__(sys.executable, program, cache_mib, threads, extra_regions)


class Mapper(Process):
    """A process with under 1 MiB of stacks and heap, and one mapping. See mapper.c."""

    def __init__(self, size, flags, steps, file="", protection=mmap.PROT_READ | mmap.PROT_WRITE):
        super().__init__(build("mapper"), size, protection, flags, file, *steps)

    def resume(self):
        """Takes the steps after a "wait"."""
        self.process.stdin.write(b"\n")
        self.process.stdin.flush()
        assert self.process.stdout.readline() == b"ready\n"


class Threaded(Process):
    """A small process whose oldest threads have exited, the main thread first. See threads.c."""

    def __init__(self, exited, running):
        super().__init__(build("threads"), exited, running)


@functools.cache
def build(name):
    if not shutil.which("cc"):
        skip("this machine has no C compiler")
    source = pathlib.Path(__file__).with_name(f"{name}.c")
    subprocess.run(["cc", "-pthread", "-o", name, source], check=True)
    return os.path.abspath(name)


def empty_file(size):
    with tempfile.NamedTemporaryFile(dir=".", delete=False) as file:
        file.truncate(size)
    return os.path.abspath(file.name)
