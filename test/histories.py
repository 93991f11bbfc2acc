#!/usr/bin/env python3
"""A map doesn't show all that a process did to a region, so this crashes one for each history.

Each dump has to take no more disk than predicted, and be no longer than the prediction plus the
reserved space that `estimate` told of. Under a limit on the size of any file, it has to be whole
unless `apply` warned that it might not be.
"""
import itertools
import mmap
import re
import resource
from helpers import MAP_NORESERVE, MIB, Mapper, corefit, empty_file, skip_unless_dumps_are_local

skip_unless_dumps_are_local()
SIZE = 2 * MIB

uses = [[], *(["writable", *steps] for steps in ([], ["write"], ["fill"], ["write", "discard"]))]
endings = [[], ["read-only"], ["no-access"]]
broken = []
for file, sharing, reserving, use, ending, bits in itertools.product(
        ("", empty_file(SIZE)), (mmap.MAP_PRIVATE, mmap.MAP_SHARED), (0, MAP_NORESERVE),
        uses, endings, (0x001, 0x1ff)):
    flags = sharing | reserving
    process = Mapper(SIZE, flags, use + ending, file, protection=mmap.PROT_READ)
    estimate = process.estimate(bits)
    told = re.search(r"may add up to (\S+) MiB of holes", corefit("estimate", process.pid).stdout)
    reserved = float(told[1]) * MIB if told else 0

    process.configure(bits, 1 << 40)
    process.crash()
    length, disk = process.measure_dump()
    if disk > estimate or length > estimate + reserved:
        broken.append(
            f"{'file' if file else 'anonymous'} {flags:#x} {' '.join(use + ending)}, {bits:#05x}: "
            f"{length} long, {disk} on disk, {estimate} predicted, {reserved:.0f} reserved")

for file, reserving, use, ending in itertools.product(
        ("", empty_file(SIZE)), (0, MAP_NORESERVE), uses, endings):
    flags = mmap.MAP_PRIVATE | reserving
    process = Mapper(SIZE, flags, use + ending, file, protection=mmap.PROT_READ)
    estimate = process.estimate(0x001)
    has_reserved = "Reserved" in corefit("estimate", process.pid).stdout
    resource.prlimit(process.pid, resource.RLIMIT_FSIZE, (estimate, estimate))
    is_warned = "cut short" in corefit("apply", "--budget", "1G", "--rank=", process.pid).stderr
    assert has_reserved or not is_warned
    if not is_warned:
        process.crash()
        process.measure_dump()

assert not broken, "\n".join(["", *broken])
