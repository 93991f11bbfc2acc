#!/usr/bin/env python3
"""Watches a real server as its workers come, grow and go."""
import fcntl
import os
import signal
import time
from helpers import MIB, corefit, settings, skip_unless_dumps_are_local
from servers import Server, end, is_quiet, read_until, rows, start_watch, wait_until

skip_unless_dumps_are_local()

# These depend on the machine's kernel.core_pattern.
server = Server()
warnings = corefit("plan", "--children", "--budget=200M", "--crashes=2", server.pid).stderr
server.stop()

goal = "--budget 200M --crashes 2 --rank shared-anon".split()


def watch_until_second_table():
    server = Server(cache_mib=64)
    family = [server.pid, server.fork(), server.fork()]
    watch = start_watch(*goal, server.pid)
    assert len(rows(read_until(watch.stdout, "Worst case"))) == 3
    assert read_until(watch.stderr, warnings) == warnings

    family.append(server.fork())
    server.grow(family[1], 10)
    assert is_quiet(watch) and list(map(settings, family)) == [(0x3, 100 * MIB)] * 4

    server.grow(family[1], 50)
    assert rows(read_until(watch.stdout, "Worst case")) == [server.pid, *sorted(family[1:])]
    assert [(bits, round(limit / MIB)) for bits, limit in map(settings, family)] == [
        (0x3, 70), (0x3, 130), (0x3, 70), (0x3, 70)]
    return server, family, watch


# A worker that has grown leaves a whole dump, and the settings outlast watch.
server, family, watch = watch_until_second_table()
assert server.crash_worker(family.pop(1)) > 124 * MIB
kept = list(map(settings, family))
assert is_quiet(watch)
watch.terminate()
assert watch.wait(30) == 0 and list(map(settings, family)) == kept
server.stop()

# A shortfall is printed once, and watch ends with the last worker.
server, family, watch = watch_until_second_table()
kept = list(map(settings, family))
server.grow(family[1], 200)
read_until(watch.stderr, "short by")
assert is_quiet(watch) and list(map(settings, family)) == kept
end(family[1])
end(server.pid)
assert read_until(watch.stderr, warnings) == warnings  # A refusal doesn't have them.
assert is_quiet(watch)
server.stop()
assert watch.wait(30) == 0

# Each signal ends it, even while it's waiting for its turn.
server = Server()
for number in (signal.SIGINT, signal.SIGQUIT, signal.SIGTERM, signal.SIGHUP):
    signal.signal(number, signal.SIG_DFL)  # In the background, it may be ignored from the start.
    watch = start_watch(*goal, server.pid)
    read_until(watch.stdout, "Worst case")
    turn = os.open("/run/lock", os.O_RDONLY)
    if number == signal.SIGTERM:
        fcntl.flock(turn, fcntl.LOCK_EX)
        time.sleep(1.2)
    watch.send_signal(number)
    assert watch.wait(30) == 0
    os.close(turn)

# It goes on if its output is closed, and can be stopped while its output is full.
for is_closed in (True, False):
    reader, writer = os.pipe()
    os.write(writer, bytes(fcntl.fcntl(writer, fcntl.F_GETPIPE_SZ)))
    server.configure(0x33, 0)
    watch = start_watch(*goal, server.pid, output=writer)
    wait_until(lambda: settings(server.pid) == (0x1, 100 * MIB))
    if is_closed:
        os.close(reader)
        read_until(watch.stderr, "can't print the table")
        server.configure(0x33, 0)
        wait_until(lambda: settings(server.pid) == (0x1, 100 * MIB))
    watch.terminate()
    assert watch.wait(30) == 0, watch.stderr.read()
server.stop()
