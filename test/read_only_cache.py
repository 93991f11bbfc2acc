#!/usr/bin/env python3
"""A shared cache that I ranked has to be in the kernel's dump, or else I'm told why it won't be.

This tries each way to share one, however it's opened. There's no warning when nothing is wrong.
"""
import itertools
from helpers import MIB, Process, build, corefit, empty_file, skip_unless_dumps_are_local

skip_unless_dumps_are_local()

# The kinds that `corefit kinds` and README.md would lead me to rank for each.
RANKED_AS = {
    "system-v": {"shared-anon"},
    "memfd": {"shared-anon"},
    "file": {"shared-file"},
    "deleted-file": {"shared-anon", "shared-file"},
}
KINDS = ["shared-anon", "shared-file", "private-file"]
rankings = [kinds for count in range(4) for kinds in itertools.combinations(KINDS, count)]

broken = []
for backing, access, ranking in itertools.product(RANKED_AS, ("read-write", "read-only"), rankings):
    server = Process(build("cache_user"), backing, access, empty_file(0))
    result = corefit("apply", "--budget", "1G", f"--rank={','.join(ranking)}", server.pid)
    server.crash()
    is_dumped = b"c" * 4 * MIB in server.take_dump()
    is_warned = "read-only" in result.stderr
    is_named = bool(set(ranking) & RANKED_AS[backing])
    is_ranked = RANKED_AS[backing] <= set(ranking)
    if (is_ranked and not is_dumped and not is_warned) or (is_warned and (is_dumped or not is_named)):
        broken.append(f"{backing} {access} {ranking}: dumped {is_dumped}, warned {is_warned}")

assert not broken, "\n".join(["", *broken])
