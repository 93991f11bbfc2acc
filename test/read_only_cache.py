#!/usr/bin/env python3
"""A shared cache that I ranked has to be in the kernel's dump, or else I'm told why it won't be."""
from workers import MIB, Process, build, corefit, skip_unless_dumps_are_local

skip_unless_dumps_are_local()

server = Process(build("cache_user"), "system-v", "read-only", "")
result = corefit("apply", "--budget", "1G", "--rank", "shared-anon,shared-file", server.pid)
server.crash()
assert b"c" * 4 * MIB in server.take_dump() or "read-only" in result.stderr, result
