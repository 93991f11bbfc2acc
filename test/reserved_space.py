#!/usr/bin/env python3
"""Checks what's said of reserved space that the kernel dumps as holes."""
import mmap
import resource
from helpers import MAP_NORESERVE, MIB, Mapper, corefit, settings, skip_unless_dumps_are_local

skip_unless_dumps_are_local()
GIB = 1 << 30


def start_server():
    return Mapper(GIB, mmap.MAP_PRIVATE | MAP_NORESERVE, ["write", "discard", "no-access"])


def hole_warnings(*arguments):
    return [line for line in corefit(*arguments).stderr.splitlines() if "holes" in line]


def warning(size):
    return (f"corefit: warning: the dumps could be {size} long in all, "
            "so they may fit only on a disk that keeps holes")


server = start_server()
estimate = server.estimate(0x11)
last_line = corefit("estimate", server.pid).stdout.splitlines()[-1]
assert last_line == "Reserved space may add up to 1.0 GiB of holes to a dump's length.", last_line
assert hole_warnings("apply", "--budget", "10M", server.pid) == [warning("1.0 GiB")]
assert settings(server.pid) == (0x11, 10 * MIB)
server.crash()
length, disk = server.measure_dump()
assert disk <= estimate < length <= estimate + GIB, (disk, estimate, length)

servers = [start_server() for _ in range(3)]
pids = [server.pid for server in servers]
exact = 2 * GIB + sum(sorted(server.estimate(0x11) for server in servers)[1:])
for budget, crashes, expected in [
    ("1536M", 1, []),
    ("1536M", 2, [warning("2.0 GiB")]),
    (exact, 2, []),
    (exact - 1, 2, [warning("2.0 GiB")]),
]:
    assert hole_warnings("plan", "--budget", budget, "--crashes", crashes, *pids) == expected

plain = Mapper(4096, mmap.MAP_PRIVATE, ["write"])
assert "Reserved" not in corefit("estimate", plain.pid).stdout
assert hole_warnings("plan", "--budget", plain.estimate(0x11), plain.pid) == []

# Holes do count toward a limit on the size of any file.
capped = start_server()
resource.prlimit(capped.pid, resource.RLIMIT_FSIZE, (100 * MIB, 100 * MIB))
assert "cut short" in corefit("apply", "--budget", "4G", capped.pid).stderr
