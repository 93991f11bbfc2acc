#!/usr/bin/env python3
"""Puts a top on real processes' limits with --max-limit, and crashes them."""
import resource
import time
from helpers import MIB, corefit, hard_limit, settings, skip_unless_dumps_are_local
from servers import Server, children_of, is_quiet, read_until, rows, start_watch

skip_unless_dumps_are_local()

# The size is rounded down to whole pages, and a lower hard limit wins and stays.
server = Server()
for hard, limits in [(resource.RLIM_INFINITY, [64, 64, 1024]), (32 * MIB, [32, 32, 32])]:
    for most, limit in zip(["64M", 67112959, "2G"], limits):
        server.configure(0x33, 0, hard)
        table = corefit("apply", "--budget", "1G", "--rank", "", "--max-limit", most, server.pid).stdout
        assert settings(server.pid) == (0x1, limit * MIB) and hard_limit(server.pid) == hard
        shown = "1.0 GiB" if limit == 1024 else f"{limit}.0 MiB"
        assert " ".join(table.splitlines()[1].split()[5:7]) == shown
server.stop()

# It goes for workers too.
server = Server(cache_mib=64)
family = [server.pid, server.fork(), server.fork()]
goal = ["--children", "--crashes=2", "--rank=shared-anon", server.pid]
for options, limit in [([], 512), (["--max-limit", "100M"], 100)]:
    corefit("apply", "--budget", "1G", *options, *goal)
    assert list(map(settings, family)) == [(0x3, limit * MIB)] * 3

# watch puts back a limit that was raised by hand, though it fits the budget.
watch = start_watch("--budget=1G", "--max-limit=100M", *goal)
table = read_until(watch.stdout, "Worst case")
warnings = corefit("plan", "--budget", "1G", *goal).stderr
assert read_until(watch.stderr, warnings) == warnings and is_quiet(watch)
resource.prlimit(family[1], resource.RLIMIT_CORE, (200 * MIB, resource.RLIM_INFINITY))
assert sorted(rows(read_until(watch.stdout, "Worst case"))) == sorted(rows(table)) == sorted(family)
assert is_quiet(watch) and list(map(settings, family)) == [(0x3, 100 * MIB)] * 3
watch.terminate()
assert watch.wait(30) == 0

# What it frees isn't shared out again.
server.grow(family[1], 60)
corefit("apply", "--budget", "200M", *goal)
without = list(map(settings, family))
assert [(bits, round(limit / MIB)) for bits, limit in without] == [(0x3, 70), (0x3, 130), (0x3, 70)]
corefit("apply", "--budget", "200M", "--max-limit", "128M", *goal)
capped = [without[0], (0x3, 128 * MIB), without[2]]
assert list(map(settings, family)) == capped

# A heap that's over it changes nothing, and a cache that's over it gives way to a whole dump.
refusal = corefit("apply", "--budget", "1G", "--max-limit", "60M", *goal, exit_code=1).stderr
assert "--max-limit is 60.0 MiB: short by" in refusal and list(map(settings, family)) == capped
corefit("apply", "--budget", "1G", "--max-limit", "100M", *goal)
assert list(map(settings, family)) == [(0x3, 100 * MIB), (0x1, 100 * MIB), (0x3, 100 * MIB)]
assert 60 * MIB < server.crash_worker(family[1]) < 61 * MIB
server.stop()

# No worker that's born during apply stays above it.
server = Server()
server.configure(0x33, resource.RLIM_INFINITY)
server.toggle_rush()
time.sleep(0.05)
corefit("apply", "--children", "--budget", "1G", "--rank", "", "--max-limit", "64M", server.pid)
server.toggle_rush()
assert set(map(settings, children_of(server.pid))) == {(0x1, 64 * MIB)}
server.stop()
