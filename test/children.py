#!/usr/bin/env python3
"""Runs --children on real servers, with workers that are born before, during and after it."""
import os
import subprocess
import time
from helpers import MIB, corefit, settings, skip_unless_dumps_are_local
from servers import Server, children_of, end, rows

skip_unless_dumps_are_local()

# Workers that start afterwards inherit settings that leave room for three of them.
server = Server(cache_mib=256)
family = [server.pid, *sorted([server.fork(), server.fork()])]
goal = ["--children", "--crashes", 3, "--rank", "shared-anon", server.pid]
assert rows(corefit("apply", "--budget", "400M", *goal).stdout) == family
assert list(map(settings, family)) == [(0x1, 48 * MIB), (0x3, 304 * MIB), (0x1, 48 * MIB)]
for worker in [server.fork() for _ in range(3)]:
    assert server.crash_worker(worker) < MIB
assert rows(corefit("apply", "--budget", "1G", *goal).stdout) == family
assert list(map(settings, family)) == [(0x3, 357_912_576)] * 3
server.stop()

# A server with no workers counts once for each crash.
server = Server()
estimate = server.estimate(0x1)
goal = ["--children", "--crashes", 4, "--rank", "", server.pid]
assert corefit("plan", "--budget", 4 * estimate - 1, *goal, exit_code=1).stderr.endswith("(1 byte)\n")
result = corefit("plan", "--budget", 4 * estimate, *goal)
assert rows(result.stdout) == [server.pid] and "for 4 crashes" in result.stdout.splitlines()[-1]
assert "shared only" not in result.stderr
assert corefit("apply", "--budget", 4 * estimate, *goal).stdout == result.stdout
assert settings(server.pid) == (0x1, estimate)
corefit("plan", "--children", "--crashes", 10**9, "--budget", "1G", server.pid, exit_code=1)

# A zombie has no row.
worker = server.fork()
running = server.fork(worker)
end(server.fork(worker))
result = corefit("plan", "--children", "--budget", "1G", worker, server.pid)
assert rows(result.stdout) == [worker, server.pid, running]
server.stop()

# Nor has corefit, even if it's listed.
command = '"$PROGRAM" plan --children --budget 1G $$'
shell = subprocess.Popen(["sh", "-c", f"{command}; exit $?"], stdout=subprocess.PIPE, text=True)
assert rows(shell.communicate()[0]) == [shell.pid]
result = subprocess.run(["sh", "-c", f"exec {command} {os.getpid()}"], capture_output=True, text=True)
assert rows(result.stdout) == [os.getpid()], result
result = subprocess.run(["sh", "-c", f"exec {command}"], capture_output=True, text=True)
assert result.returncode == 2 and "is corefit itself" in result.stderr, result

# No worker that's born during apply keeps the old settings.
for _ in range(10):
    server = Server()
    server.toggle_rush()
    time.sleep(0.05)
    corefit("apply", "--children", "--budget", "1G", "--rank", "", server.pid)
    server.toggle_rush()
    assert set(map(settings, children_of(server.pid))) == {(0x1, 1024 * MIB)}
    server.stop()
