#!/usr/bin/env python3
"""Processes that outgrow their limits after `apply` still have to fit in the budget.

The kernel pads a dump's headers to a whole page, and doesn't count the padding toward the limit.
"""
import mmap
from helpers import MIB, Mapper, corefit, hard_limit, settings, skip_unless_dumps_are_local

skip_unless_dumps_are_local()


def growing_server():
    return Mapper(8 * MIB, mmap.MAP_PRIVATE, ["wait", "writable", "fill"], protection=0)


def outgrow(server):
    """Returns the disk space that the dump takes."""
    server.resume()
    server.crash()
    return server.measure_cut_dump()


for crashes in (1, 3):
    for spare in range(0, mmap.PAGESIZE, mmap.PAGESIZE // 8):
        budget = crashes * (2 * MIB + spare)
        servers = [growing_server() for _ in range(crashes)]
        corefit("apply", "--budget", budget, "--crashes", crashes, *(each.pid for each in servers))

        disk = sum(map(outgrow, servers))
        assert budget - crashes * 2 * mmap.PAGESIZE < disk <= budget, (disk, budget)

# Headroom counts in whole pages, so the least budget that's accepted holds the padding too.
page = mmap.PAGESIZE
for headroom, rounded in [(page - 1024, page), (1, page), (page, page), (page + 1, 2 * page)]:
    server = growing_server()
    needed = server.estimate(0x01) + rounded
    before = settings(server.pid), hard_limit(server.pid)
    command = ["apply", "--rank", "", "--headroom", headroom, server.pid, "--budget"]
    assert "(1,024 bytes)" in corefit(*command, needed - 1024, exit_code=1).stderr
    assert (settings(server.pid), hard_limit(server.pid)) == before
    corefit(*command, needed)
    assert settings(server.pid) == (0x01, needed)
    assert outgrow(server) <= needed
