# Reviews

## 2027-01-09, of c9e2af4

Tried on the built program, as root, on x86-64 Linux 7.3:
- 6,000 real dumps after random ways of mapping, protecting, advising, moving and forking a region. Only bug 2 showed.
- Dumps under the tightest budget, with 65,000 regions or 5,000 threads, which were whole. A plan for 10,000 unlike workers took 3 s.
- 600 runs of `apply --children` on servers that keep spawning commands, and 384 signals to the process group during `apply` and `watch`.
- Odd sizes and options, `--disk` through a link, full or closed output, `nohup`, a deleted working folder, and the gaps that README.md and NOTES.md name.

Not tried: other users, `hidepid`, DAX, hugetlb, swap, named regions, another `kernel.core_pattern`, the file system's own blocks, and a fork that's held up.

### Bugs, worst first

**1. A process that was once traced can lose its stack, with no warning.**
- Input: build and start the program below. Attach a uprobe to `query` in that process with `perf_event_open`, as tracers such as bpftrace do, and close it again. Then run `apply --budget 4M --rank= PID`, and send the process SIGABRT.

      #include <stdio.h>
      void query(void) {}
      __asm__(".text\n.fill 8388608,1,0x90\n");  // 8 MiB of code, as in a database server
      int main() { query(); getchar(); }

- Right answer: an estimate that covers the dump, and so a shortfall, or at least a warning (rules 2 and 5). Rule 5's exception is close, but README.md gives it as a debugger's write that the process then discards. Here there's no debugger, and the process does nothing.
- What it did: it exited with 0, and showed a DUMP of 440.0 KiB. The dump was cut at 4,194,304 bytes, and the stack belongs at 8,691,712. With `--budget 1G` it was whole, and took 8,540,160 bytes of disk, 19 times the estimate. `regions` calls the code written-file while the probe is attached, and private-file afterwards.

**2. Space that's reserved through /dev/zero can lengthen a dump, or cut it short, with no warning.**
- Input: a process calls `p = mmap(0, 64 << 20, PROT_NONE, MAP_PRIVATE, open("/dev/zero", O_RDONLY), 0)`, and then `madvise(p, 4096, MADV_GUARD_INSTALL)`, which is advice 102. Run `estimate PID` and `apply --budget 1G --rank= PID`, and send it SIGABRT. Do the same with a file size limit of 32 MiB.
- Right answer: the dump is no longer than the estimate plus the reserved space that I was told of, and I'm warned if the file size limit could cut it short (rule 5).
- What it did: it estimated 450,560 bytes, and told of no reserved space. The whole dump is 67,547,136 bytes long, mostly holes. Under the file size limit, `apply` exited with 0 and no warning, and the dump ended after 28,672 bytes, without its stack.

**3. A listed process that's calling `exec` may be said not to be running.**
- Input: start `sh -c 'exec env A=1 nice sleep 5'`, as a wrapper script starts a server, and at once run `plan --budget 1G PID`. That failed in 1 run of 3,000. To see it often, list a process that calls `execv` on itself from a second thread every 2 ms.
- Right answer: a plan, since the process is running throughout, and it fits (rule 3).
- What it did: it exited with 2, saying "isn't running, or has no memory of its own". The second process failed in 35 runs of 1,500, some with "can't understand /proc/PID/coredump_filter" or "/proc/PID/mountinfo: the path or the operation is invalid". So did the first round of `watch`, in 2 runs of 20, which ends it.

**4. Vast mappings that no dump would hold can get a plan refused.** This takes an unusual server.
- Input: a server maps 64 TiB of a file with `MAP_SHARED`, and forks 1,100 workers, each with under 100 MiB of heap. Run `plan --children --budget 1G SERVER`.
- Right answer: a plan that leaves the file out, since it isn't ranked and the rest fits (rule 3).
- What it did: it exited with 2, saying "the dumps and their headroom add up to over 64 PiB".

### Gaps for the owner to decide

Each was seen, and could hurt a user. These are named in README.md or NOTES.md:
- **One descendant that doesn't fit stops every change for the whole family.** A helper with a hard core limit of 0 can't dump at all, yet `apply --children` exits with 1. Under `watch`, a worker that grew to 120 MiB meanwhile kept its limit of 100 MiB until the helper exited. Likewise, while one worker was over `--max-limit`, another whose limit was raised to unlimited stayed so. The failure is printed once.
- **A worker's own children aren't budgeted.** With `--budget 200M --crashes 2`, a worker got 175 MiB, and so did the child that it then forked. With `--max-limit 64M`, four children that a worker forked during `apply` kept an unlimited limit, and the exit code was 0.
- **A descendant whose parent has exited is missed.** It kept its limit of 0, so it would leave no dump, and nothing was said.
- **Any lock on /run/lock stops `watch`, with no message,** even a shared one. A limit that was raised to unlimited meanwhile stayed so.
- **A root process that isn't dumpable** got a plan and no warning, and left no dump.
- **A debugger's discarded write** gave a dump that was cut short, with no warning.
- **An unlisted process that shares an address space** got the listed one's filter, with a 64 MiB cache, under its own limit of 1 MiB.
- **SIGTERM to the whole process group** undid the plan, with exit code 3, in 4 runs of 126. Only NOTES.md says that it can, and README.md says that SIGTERM doesn't stop `apply` halfway.

These aren't named:
- **`watch` stops watching while its output is full,** as in a pipe that nobody reads. A limit that was raised to unlimited meanwhile stayed so.
- **If `apply` can't write its table, as on a full disk, it exits with 101,** though the settings were changed. README.md doesn't list that code.
