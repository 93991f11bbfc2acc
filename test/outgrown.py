#!/usr/bin/env python3
"""Processes that outgrow their limits after `apply` still have to fit in the budget.

The kernel pads a dump's headers to a whole page, and doesn't count the padding toward the limit.
"""
import mmap
from workers import MIB, Mapper, corefit, skip_unless_dumps_are_local

skip_unless_dumps_are_local()

for crashes in (1, 3):
    for spare in range(0, mmap.PAGESIZE, mmap.PAGESIZE // 8):
        budget = crashes * (2 * MIB + spare)
        servers = [
            Mapper(8 * MIB, mmap.MAP_PRIVATE, ["wait", "writable", "fill"], protection=0)
            for _ in range(crashes)]
        corefit("apply", "--budget", budget, "--crashes", crashes, *(each.pid for each in servers))

        disk = 0
        for server in servers:
            server.resume()
            server.crash()
            disk += server.measure_cut_dump()
        assert budget - crashes * 2 * mmap.PAGESIZE < disk <= budget, (disk, budget)
