#!/usr/bin/env python3
"""Passes over real descendants that are too large for their limits, and looks after the rest."""
import re
import resource
from helpers import MIB, corefit, settings, skip_unless_dumps_are_local
from servers import Server, is_quiet, read_until, rows, start_watch

skip_unless_dumps_are_local()


def shortfall(pid, warnings):
    """Returns the bytes in the one warning that names the process."""
    [amount] = re.findall(rf"process {pid} keeps its settings.*\(([\d,]+) bytes\)", warnings)
    return int(amount.replace(",", ""))


# A helper that can't dump stops the run only if it's listed.
server = Server()
worker, helper = server.fork(), server.fork()
resource.prlimit(helper, resource.RLIMIT_CORE, (0, 0))
command = ["apply", "--children", "--budget=1G", "--rank=", server.pid]
corefit(*command, helper, exit_code=1)
assert list(map(settings, [server.pid, worker, helper])) == [(0x33, 0)] * 3
result = corefit(*command)
assert list(map(settings, [server.pid, worker, helper])) == [(0x1, 1024 * MIB)] * 2 + [(0x33, 0)]
assert rows(result.stdout) == [server.pid, worker]
assert f"warning: process {helper} keeps its settings" in result.stderr
server.stop()

# A large one isn't passed over with a limit above --max-limit, and otherwise counts as its limit.
server = Server()
helper = server.fork()
server.grow(helper, 150)
command = ["apply", "--children", "--crashes=2", "--rank=", server.pid]
resource.prlimit(helper, resource.RLIMIT_CORE, (resource.RLIM_INFINITY,) * 2)
corefit(*command, "--budget=1G", "--max-limit=100M", exit_code=1)
resource.prlimit(helper, resource.RLIMIT_CORE, (120 * MIB,) * 2)
refusal = corefit(*command, "--budget=120M", exit_code=1).stderr
assert refusal.endswith(f"({server.estimate(0x1):,} bytes)\n"), refusal
corefit(*command, "--budget=200M")
assert 0 < settings(server.pid)[1] <= 80 * MIB and settings(helper) == (0x33, 120 * MIB)
server.stop()

# While one worker is over --max-limit, another that grows still gets a whole dump.
server = Server(cache_mib=64)
first, second = server.fork(), server.fork()
goal = ["--budget=1G", "--crashes=2", "--rank=shared-anon", "--max-limit=100M", server.pid]
warnings = corefit("plan", "--children", *goal).stderr
watch = start_watch(*goal)
read_until(watch.stdout, "Worst case")
assert read_until(watch.stderr, warnings) == warnings
server.grow(first, 110)
assert f"warning: process {first} keeps its settings" in read_until(watch.stderr, "short by")
assert is_quiet(watch)
server.grow(second, 50)
assert rows(read_until(watch.stdout, "Worst case")) == [server.pid, second]
assert is_quiet(watch) and [settings(first), settings(second)] == [(0x3, 100 * MIB), (0x1, 100 * MIB)]
assert 50 * MIB < server.crash_worker(second) < 51 * MIB
server.stop()
assert watch.wait(30) == 0

# watch warns of a helper again only when its shortfall changes, and that needs no new table.
server = Server()
helper = server.fork()
resource.prlimit(helper, resource.RLIMIT_CORE, (0, 0))
goal = ["--budget", "1G", "--rank", "", server.pid]
warnings = corefit("plan", "--children", *goal).stderr
watch = start_watch(*goal)
assert rows(read_until(watch.stdout, "Worst case")) == [server.pid]
assert read_until(watch.stderr, warnings) == warnings and is_quiet(watch, seconds=3)
server.grow(helper, 10)
warning = read_until(watch.stderr, "short by")
assert warning.count("\n") == 1 and is_quiet(watch) and settings(helper) == (0x33, 0)
assert shortfall(helper, warning) - shortfall(helper, warnings) == 10_485_760
server.stop()
assert watch.wait(30) == 0
