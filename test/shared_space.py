#!/usr/bin/env python3
"""A parent and its CLONE_VM child have one filter between them, and a size limit each."""
import resource
from helpers import MIB, Process, build, corefit, settings, skip_if_dumps_are_capped

skip_if_dumps_are_capped()
UNLIMITED = resource.RLIM_INFINITY

for budget, hard, exit_code in [("1G", 10 * MIB, 3), ("100M", UNLIMITED, 3), ("1G", UNLIMITED, 0)]:
    parent = Process(build("shared_space"))
    child = int(parent.process.stdout.readline())
    parent.configure(0x33, 0, hard)
    resource.prlimit(child, resource.RLIMIT_CORE, (0, UNLIMITED))
    goal = ["--budget", budget, "--crashes", 2, "--rank", "shared-anon", parent.pid, child]

    corefit("plan", *goal)
    result = corefit("apply", *goal, exit_code=exit_code)
    found = [settings(pid) for pid in (parent.pid, child)]
    if exit_code == 0:
        assert found == [(0x03, 512 * MIB)] * 2, found
    else:
        assert result.stdout == "" and f"can't change process {parent.pid}:" in result.stderr, result
        assert found == [(0x33, 0)] * 2, found
