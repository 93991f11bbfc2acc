#!/usr/bin/env python3
"""A process is running even while it replaces its program, or one thread takes over from another."""
import time
from helpers import Process, build, corefit
from servers import rows, start_watch

for habit in ("exec", "relay"):
    process = Process(build("restless"), habit)
    for _ in range(1000):
        assert rows(corefit("plan", "--budget", "1G", process.pid).stdout) == [process.pid]
    process.process.communicate()

# The filter is set through a thread, which often ends first.
process = Process(build("restless"), "relay")
for _ in range(20):
    for ranking in ("", "elf-headers"):
        corefit("apply", "--budget", "1G", "--rank", ranking, process.pid)

# Each watch goes on until the process ends.
watches = [start_watch("--budget=1G", process.pid) for _ in range(20)]
for watch in watches:
    assert watch.stdout.readline()
time.sleep(5)
assert [watch.poll() for watch in watches] == [None] * 20
process.process.communicate()
assert [watch.wait(30) for watch in watches] == [0] * 20
