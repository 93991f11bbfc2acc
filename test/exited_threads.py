#!/usr/bin/env python3
"""A process goes on running, and can leave a dump, after its main thread has exited."""
from workers import MIB, Threaded, corefit, skip_unless_dumps_are_local

skip_unless_dumps_are_local()

server = Threaded(exited=1, running=1)
corefit("apply", "--budget", "10M", server.pid)
server.crash()
assert len(server.take_dump()) <= 10 * MIB
