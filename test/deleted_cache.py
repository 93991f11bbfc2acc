#!/usr/bin/env python3
"""Ranks a shared cache whose file was deleted, and looks for it in the kernel's dump."""
import mmap
import os
from helpers import MIB, Mapper, corefit, empty_file, skip_unless_dumps_are_local

skip_unless_dumps_are_local()


def start_server(has_second_name):
    cache = empty_file(64 * MIB)
    server = Mapper(64 * MIB, mmap.MAP_SHARED, ["fill"], cache)
    if has_second_name:
        os.link(cache, cache + ".link")
    os.unlink(cache)
    return server


def choose(command, budget, ranking, server):
    """Returns the filter, the dump's size in MiB if that's its unit, and what's left out."""
    table = corefit(command, "--budget", budget, "--rank", ranking, server.pid).stdout
    _, _, bits, size, unit, *_, left_out = table.splitlines()[1].split()
    return bits, float(size) if unit == "MiB" else None, set(left_out.split(","))


for has_second_name in (False, True):
    for ranking in ("shared-file,shared-anon", "shared-anon,shared-file"):
        server = start_server(has_second_name)
        bits, mib, left_out = choose("apply", "1G", ranking, server)
        server.crash()
        assert server.take_dump().count(b"c" * MIB) == 64, f"no cache under {bits} for {ranking}"
        assert (bits, left_out) == ("0x00b", {"private-file", "elf-headers"}) and 64 <= mib <= 66

server = start_server(has_second_name=False)
for budget, ranking, expected_bits, shared_left_out in [
    ("1G", "shared-file", "0x009", {"shared-anon"}),
    ("1G", "shared-anon", "0x003", {"shared-file"}),
    ("32M", "shared-file,shared-anon", "0x001", {"shared-anon", "shared-file"}),
]:
    bits, _, left_out = choose("plan", budget, ranking, server)
    assert (bits, left_out) == (expected_bits, shared_left_out | {"private-file", "elf-headers"})
