"""A process with every kind of memory, for the scripts to measure and crash.

Usage: python_worker.py CACHE_MIB THREADS EXTRA_REGIONS. It prints "ready", and ends when its input
does.
"""
import mmap
import os
import sys
import tempfile
import threading

MIB = 1 << 20
MAP_NORESERVE = 0x4000
MAP_HUGETLB = 0x40000


def map_every_kind(cache_mib):
    def map_file(size, flags, prot=mmap.PROT_READ | mmap.PROT_WRITE):
        descriptor, _ = tempfile.mkstemp(dir=b"..", prefix=b"odd \xff\n name")
        os.ftruncate(descriptor, size)
        return mmap.mmap(descriptor, size, flags, prot)

    heap = mmap.mmap(-1, 3 * MIB, mmap.MAP_PRIVATE)
    heap.write(b"heap of %d" % os.getpid())
    cache = mmap.mmap(-1, cache_mib * MIB, mmap.MAP_SHARED)
    cache.write(b"cached")
    secrets = mmap.mmap(-1, 7 * MIB, mmap.MAP_PRIVATE)
    secrets.write(b"secret")
    secrets.madvise(mmap.MADV_DONTDUMP)
    written = map_file(2 * MIB, mmap.MAP_PRIVATE)
    written.write(b"written")
    maps = [
        heap, cache, secrets, written,
        map_file(5 * MIB, mmap.MAP_SHARED),
        map_file(6 * MIB, mmap.MAP_PRIVATE, mmap.PROT_READ),
        mmap.mmap(-1, 1 << 36, mmap.MAP_PRIVATE, 0),
    ]
    if os.path.exists("/proc/sys/vm/nr_hugepages"):
        # With no reservation, these need no pool of huge pages.
        huge = MAP_HUGETLB | MAP_NORESERVE
        maps.append(mmap.mmap(-1, 4 * MIB, mmap.MAP_PRIVATE | huge))
        maps.append(mmap.mmap(-1, 10 * MIB, mmap.MAP_SHARED | huge))
    return maps


cache_mib, threads, extra_regions = map(int, sys.argv[1:])
kept = map_every_kind(cache_mib)
kept += [mmap.mmap(-1, mmap.PAGESIZE, mmap.MAP_SHARED) for _ in range(extra_regions)]
threading.stack_size(128 << 10)
for _ in range(threads):
    threading.Thread(target=threading.Event().wait, daemon=True).start()
print("ready", flush=True)
os.read(0, 1)
