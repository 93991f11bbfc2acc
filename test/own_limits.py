#!/usr/bin/env python3
"""Runs apply --children on a server whose new workers set their own hard core limits."""
import resource
import time
from helpers import MIB, Process, build, corefit, hard_limit, settings, skip_unless_dumps_are_local
from servers import children_of

skip_unless_dumps_are_local()


def limits_of_workers(server):
    found = set()
    for pid in children_of(server.pid):
        try:
            found.add(resource.prlimit(pid, resource.RLIMIT_CORE))
        except ProcessLookupError:
            pass
    return found


# With a delay, some workers do so after they've been measured, or changed.
for limit, delay in [(32 * MIB, 0), (0, 0), (32 * MIB, 30), (0, 30)]:
    server = Process(build("restless"), "workers", limit, delay)
    time.sleep(0.5)
    for _ in range(20):
        server.configure(0x33, 0)
        corefit("apply", "--children", "--budget", "1G", "--max-limit", "64M", server.pid)
        assert settings(server.pid) == (0x11, 64 * MIB)
        assert hard_limit(server.pid) == resource.RLIM_INFINITY

        # The youngest may not have set theirs yet.
        assert limits_of_workers(server) - {(64 * MIB, resource.RLIM_INFINITY)} == {(limit, limit)}
    server.process.communicate()
