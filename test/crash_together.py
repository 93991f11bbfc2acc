#!/usr/bin/env python3
"""Applies plans to real processes, and then crashes them all at once."""
import os
import shutil
from helpers import MIB, Worker, corefit, hard_limit, settings, skip_unless_dumps_are_local

skip_unless_dumps_are_local()


def all_settings():
    return [(*settings(pid), hard_limit(pid)) for pid in pids]


workers = [Worker(cache_mib) for cache_mib in (8, 1024, 1024)]
pids = [worker.pid for worker in workers]
for worker in workers:
    worker.configure(0x33, 0, hard=1 << 40)
before = all_settings()
goal = ["--crashes", 3, "--rank", "elf-headers,shared-anon,shared-file", *pids]

corefit("plan", "--budget", "200M", *goal)
assert "short by" in corefit("apply", "--budget", "5M", *goal, exit_code=1).stderr
assert all_settings() == before

# With tee but no prlimit, the first filter is changed and has to be changed back.
os.mkdir("only_tee")
os.symlink(shutil.which("tee"), "only_tee/tee")
only_tee = {"PATH": os.path.abspath("only_tee")}
assert "prlimit" in corefit("apply", "--budget", "200M", *goal, exit_code=3, env=only_tee).stderr
assert all_settings() == before

print(corefit("apply", "--budget", "200M", *goal).stdout)
filters, limits, hard_limits = zip(*all_settings())
assert filters == (0x1b, 0x19, 0x19), filters
assert sum(limits) <= 200 * MIB and set(hard_limits) == {1 << 40}

for worker in workers:
    worker.crash()
dumps = [worker.take_dump() for worker in workers]
assert sum(map(len, dumps)) <= 200 * MIB
assert all(b"heap of %d" % pid in dump for pid, dump in zip(pids, dumps))
assert "isn't running" in corefit("estimate", pids[0], exit_code=2).stderr
