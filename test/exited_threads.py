#!/usr/bin/env python3
"""A process goes on running, and can leave a dump, as long as any of its threads does."""
import itertools
import os
from helpers import MIB, Threaded, corefit, settings, skip_unless_dumps_are_local

skip_unless_dumps_are_local()

for exited, running in itertools.product((0, 1, 3), (1, 20)):
    server = Threaded(exited, running)
    assert "[stack]" in corefit("regions", server.pid).stdout
    estimate = server.estimate(0x01)
    assert "dumpable" not in corefit("apply", "--budget", estimate, server.pid).stderr

    youngest = int(os.listdir(f"/proc/{server.pid}/task")[-1])
    assert settings(youngest) == (0x01, estimate)
    server.crash()
    assert estimate - MIB - running * (12 << 10) <= len(server.take_dump()) <= estimate

zombie = Threaded(exited=1, running=20)
zombie.process.kill()
os.waitid(os.P_PID, zombie.pid, os.WEXITED | os.WNOWAIT)
assert "isn't running" in corefit("estimate", zombie.pid, exit_code=2).stderr
