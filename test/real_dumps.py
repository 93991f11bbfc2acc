#!/usr/bin/env python3
"""Crashes real processes, and compares the kernel's dumps with the estimates."""
from helpers import MIB, Worker, skip_unless_dumps_are_local

skip_unless_dumps_are_local()


def check(bits, threads=0, extra_regions=0):
    worker = Worker(threads=threads, extra_regions=extra_regions)
    estimate = worker.estimate(bits)

    # A limit of exactly the estimate has to leave the dump whole.
    worker.configure(bits, estimate)
    worker.crash()
    actual = len(worker.take_dump())
    print(f"{bits:#05x}: estimated {estimate}, which is {estimate - actual} over")

    # The worker's test mappings are 2 MiB or more, so one in the wrong class would show. How much
    # of its 12 KiB a thread needs depends on the processor.
    assert actual <= estimate <= actual + MIB + threads * (12 << 10)


for bits in [0, *(1 << bit for bit in range(9)), 0x33, 0x1ff]:
    check(bits)
check(0, threads=300)
check(0x33, threads=300)
check(0, extra_regions=60_000)  # nearly the kernel's usual vm.max_map_count
