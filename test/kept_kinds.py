#!/usr/bin/env python3
"""Applies each choice of kinds to a real process, and looks for its regions in the kernel's dump.

KEEPS and LEAVES OUT have to describe that dump. DAX needs hardware, so it isn't tried. The hugetlb
regions have no pages, so only their place in the dump is checked.
"""
import itertools
import os
import struct
import tempfile
from helpers import Process, build, corefit, skip_unless_dumps_are_local

skip_unless_dumps_are_local()

# The kinds that put each region of every_kind.c in a dump, from core(5).
KEPT_BY = {
    **dict.fromkeys(["stack", "heap", "variables", "arena", "written-file"], {"private-anon"}),
    **dict.fromkeys(["anonymous-cache", "memfd", "system-v"], {"shared-anon"}),
    **dict.fromkeys(["constants", "opened-read-only"], {"private-file"}),
    "table": {"shared-file"},
    "elf-magic": {"elf-headers", "private-file"},
    "huge-heap": {"private-huge"},
    "huge-cache": {"shared-huge"},
    "secrets": set(),
}
BITS = {"shared-anon": 0x02, "private-file": 0x04, "shared-file": 0x08, "elf-headers": 0x10,
        "private-huge": 0x20, "shared-huge": 0x40}


class Server(Process):
    def __init__(self):
        super().__init__(build("every_kind"), os.path.abspath(tempfile.mkdtemp(dir=".")))
        self.regions = {}
        while words := self.process.stdout.readline().decode().split():
            self.regions[words[0]] = [int(word, 0) for word in words[1:]]
        assert set(KEPT_BY) - set(self.regions) <= {"huge-heap", "huge-cache"}

    def regions_kept_by(self, kinds):
        return {name for name in self.regions if KEPT_BY[name] & kinds}


def read_memory(dump, start, size):
    """Returns as much of this memory as the dump has."""
    [first_header] = struct.unpack_from("Q", dump, 32)  # e_phoff
    [header_count] = struct.unpack_from("H", dump, 56)  # e_phnum
    found = b""
    for header in range(first_header, first_header + 56 * header_count, 56):
        kind, _, offset, address, _, length = struct.unpack_from("IIQQQQ", dump, header)
        low, high = max(start, address), min(start + size, address + length)
        if kind == 1 and low < high:  # PT_LOAD
            found += dump[offset + low - address:offset + high - address]
    return found


def check(server, budget, options, wanted):
    """Of the regions, the dump has to have just those of private-anon and the wanted kinds."""
    table = corefit("apply", "--budget", budget, *options, server.pid).stdout
    row = table.splitlines()[1].split()
    keeps, leaves_out = (set(cell.split(",")) - {"-"} for cell in row[-2:])
    server.crash()
    dump = server.take_dump()
    assert len(dump) <= budget, table

    dumped = set()
    for name, (start, size, byte) in server.regions.items():
        if memory := read_memory(dump, start, size):
            assert memory == bytes([byte]) * size, f"{name} is damaged\n{table}"
            dumped.add(name)

    assert dumped == server.regions_kept_by({"private-anon", *wanted}), (dumped, table)
    assert dumped == server.regions_kept_by(keeps), (dumped, table)
    missing = {kind for name in server.regions if name not in dumped for kind in KEPT_BY[name]}
    assert leaves_out == missing, (missing, table)


check(Server(), 1 << 30, [], wanted=["elf-headers", "private-huge", "shared-anon"])

for count in range(len(BITS) + 1):
    for wanted in itertools.combinations(BITS, count):
        check(Server(), 1 << 30, [f"--rank={','.join(wanted)}"], wanted)

        # Now every kind is ranked, and there isn't a byte to spare for the lower ones.
        server = Server()
        budget = server.estimate(1 + sum(BITS[kind] for kind in wanted))
        ranking = [*wanted, *(kind for kind in BITS if kind not in wanted)]
        check(server, budget, ["--rank", ",".join(ranking)], wanted)
