#!/usr/bin/env python3
"""If `apply` can't write its table, it exits with 101, and its changes stay."""
from helpers import MIB, settings, skip_if_dumps_are_capped, start_corefit
from servers import Server

skip_if_dumps_are_capped()

server = Server()
with open("/dev/full", "w") as full:
    run = start_corefit("apply", "--budget", "1G", "--rank", "", server.pid, stdout=full)
assert run.wait() == 101 and settings(server.pid) == (0x1, 1024 * MIB)
server.stop()
