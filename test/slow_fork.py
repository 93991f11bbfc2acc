#!/usr/bin/env python3
"""A worker gets its server's settings even if its fork takes longer than the server's change."""
import subprocess
from helpers import MIB, settings, skip_if_dumps_are_capped, start_corefit
from servers import Server, end

skip_if_dumps_are_capped()


def fork_during_apply(server, budget, runs):
    for _ in range(runs):
        server.configure(0x33, 0)
        run = start_corefit(
            "apply", "--children", "--budget", budget, "--rank", "", server.pid,
            stdout=subprocess.DEVNULL)
        while run.poll() is None and settings(server.pid)[0] == 0x33:
            pass
        worker = server.fork()
        assert run.wait() == 0 and settings(worker) == (0x1, budget)
        end(worker)
    server.stop()


fork_during_apply(Server(heap_mib=900), budget=1024 * MIB, runs=30)

# This fork outlasts corefit's pause of 20 ms too, so it's seen only by waiting for the server's map.
fork_during_apply(Server(sparse_mib=64 << 10), budget=1 << 40, runs=10)
