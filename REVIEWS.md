# Reviews

## 2027-01-09, of c9e2af4

Tried on the built program, as root, on x86-64 Linux 7.3:
- 6,000 real dumps after random ways of mapping, protecting, advising, moving and forking a region. Only bug 2 showed.
- Dumps under the tightest budget, with 65,000 regions or 5,000 threads, which were whole. A plan for 10,000 unlike workers took 3 s.
- 600 runs of `apply --children` on servers that keep spawning commands, and 384 signals to the process group during `apply` and `watch`.
- Odd sizes and options, `--disk` through a link, full or closed output, `nohup`, a deleted working folder, and the gaps that README.md and NOTES.md name.

Not tried: other users, `hidepid`, DAX, hugetlb, swap, named regions, another `kernel.core_pattern`, the file system's own blocks, and a fork that's held up.

### Bugs, worst first

**1. A process that was once traced can lose its stack, with no warning.**
- Input: build and start the program below. Attach a uprobe to `query` in that process with `perf_event_open`, as tracers such as bpftrace do, and close it again. Then run `apply --budget 4M --rank= PID`, and send the process SIGABRT.

      #include <stdio.h>
      void query(void) {}
      __asm__(".text\n.fill 8388608,1,0x90\n");  // 8 MiB of code, as in a database server
      int main() { query(); getchar(); }

- Right answer: an estimate that covers the dump, and so a shortfall, or at least a warning (rules 2 and 5). Rule 5's exception is close, but README.md gives it as a debugger's write that the process then discards. Here there's no debugger, and the process does nothing.
- What it did: it exited with 0, and showed a DUMP of 440.0 KiB. The dump was cut at 4,194,304 bytes, and the stack belongs at 8,691,712. With `--budget 1G` it was whole, and took 8,540,160 bytes of disk, 19 times the estimate. `regions` calls the code written-file while the probe is attached, and private-file afterwards.

**2. Space that's reserved through /dev/zero can lengthen a dump, or cut it short, with no warning.**
- Input: a process calls `p = mmap(0, 64 << 20, PROT_NONE, MAP_PRIVATE, open("/dev/zero", O_RDONLY), 0)`, and then `madvise(p, 4096, MADV_GUARD_INSTALL)`, which is advice 102. Run `estimate PID` and `apply --budget 1G --rank= PID`, and send it SIGABRT. Do the same with a file size limit of 32 MiB.
- Right answer: the dump is no longer than the estimate plus the reserved space that I was told of, and I'm warned if the file size limit could cut it short (rule 5).
- What it did: it estimated 450,560 bytes, and told of no reserved space. The whole dump is 67,547,136 bytes long, mostly holes. Under the file size limit, `apply` exited with 0 and no warning, and the dump ended after 28,672 bytes, without its stack.

**3. A listed process that's calling `exec` may be said not to be running.**
- Input: start `sh -c 'exec env A=1 nice sleep 5'`, as a wrapper script starts a server, and at once run `plan --budget 1G PID`. That failed in 1 run of 3,000. To see it often, list a process that calls `execv` on itself from a second thread every 2 ms.
- Right answer: a plan, since the process is running throughout, and it fits (rule 3).
- What it did: it exited with 2, saying "isn't running, or has no memory of its own". The second process failed in 35 runs of 1,500, some with "can't understand /proc/PID/coredump_filter" or "/proc/PID/mountinfo: the path or the operation is invalid". So did the first round of `watch`, in 2 runs of 20, which ends it.

**4. Vast mappings that no dump would hold can get a plan refused.** This takes an unusual server.
- Input: a server maps 64 TiB of a file with `MAP_SHARED`, and forks 1,100 workers, each with under 100 MiB of heap. Run `plan --children --budget 1G SERVER`.
- Right answer: a plan that leaves the file out, since it isn't ranked and the rest fits (rule 3).
- What it did: it exited with 2, saying "the dumps and their headroom add up to over 64 PiB".

### Gaps for the owner to decide

Each was seen, and could hurt a user. These are named in README.md or NOTES.md:
- **One descendant that doesn't fit stops every change for the whole family.** A helper with a hard core limit of 0 can't dump at all, yet `apply --children` exits with 1. Under `watch`, a worker that grew to 120 MiB meanwhile kept its limit of 100 MiB until the helper exited. Likewise, while one worker was over `--max-limit`, another whose limit was raised to unlimited stayed so. The failure is printed once.
- **A worker's own children aren't budgeted.** With `--budget 200M --crashes 2`, a worker got 175 MiB, and so did the child that it then forked. With `--max-limit 64M`, four children that a worker forked during `apply` kept an unlimited limit, and the exit code was 0.
- **A descendant whose parent has exited is missed.** It kept its limit of 0, so it would leave no dump, and nothing was said.
- **Any lock on /run/lock stops `watch`, with no message,** even a shared one. A limit that was raised to unlimited meanwhile stayed so.
- **A root process that isn't dumpable** got a plan and no warning, and left no dump.
- **A debugger's discarded write** gave a dump that was cut short, with no warning.
- **An unlisted process that shares an address space** got the listed one's filter, with a 64 MiB cache, under its own limit of 1 MiB.
- **SIGTERM to the whole process group** undid the plan, with exit code 3, in 4 runs of 126. Only NOTES.md says that it can, and README.md says that SIGTERM doesn't stop `apply` halfway.

These aren't named:
- **`watch` stops watching while its output is full,** as in a pipe that nobody reads. A limit that was raised to unlimited meanwhile stayed so.
- **If `apply` can't write its table, as on a full disk, it exits with 101,** though the settings were changed. README.md doesn't list that code.

## 2027-01-09, a second review, of c8c8fe8

The code is the same as above, so those four bugs stand. Tried on the built program, as root, on x86-64 Linux 7.3 and ext4:
- Processes that change as they're measured: heaps that grow and shrink, regions that move, threads that come and go, and workers that set their own limits.
- Real dumps under the tightest budget, with io_uring, AIO and perf rings, secret and sealed memory, a linked `O_TMPFILE` and a file that was cut short. All were whole and within their estimates.
- Odd names of processes and files, including some that look like fields of `/proc`. Only bug 5 showed.
- An ignored SIGCHLD, blocked signals, an empty or non-UTF-8 environment, missing tools, few descriptors and a full standard error. Nothing went wrong.
- `apply --children` on 3,000 workers, which took 3 s, and a minute of `watch` with a limit to put back every second, which leaked no descriptors or memory.

Not tried: other users, `hidepid`, DAX, hugetlb with real pages, swap, named regions, another `kernel.core_pattern`, and a fork that's held up.

### Bugs, worst first

**1. A worker that's born during `apply` and has a lower hard limit gets the whole plan undone.**
- Input: start this server with a soft core limit of 0, and run `apply --children --budget 1G --max-limit 64M SERVER`, or `watch` with those options. Each worker is under 1 MiB, and sets its own core limit as it starts.

      #include <signal.h>
      #include <sys/resource.h>
      #include <unistd.h>
      int main() {
        signal(SIGCHLD, SIG_IGN);
        for (;; usleep(20000)) if (!fork()) {
          setrlimit(RLIMIT_CORE, &(struct rlimit){32 << 20, 32 << 20});
          usleep(500000);
          _exit(0);
        }
      }

- Right answer: exit code 0, with 64 MiB for the server and 32 MiB for each worker, as `plan` shows. The ticket says that `--max-limit` goes for a child that's born during `apply`, and that a process's own hard limit still wins where it's lower. See rule 3 too.
- What it did: it exited with 3, saying "prlimit: the soft limit CORE cannot exceed the hard limit", and put the server back to a limit of 0, so it would leave no dump. `watch` ended with 3. Each failed in 20 runs of 20. With ten workers a second, `apply` failed in 13 runs of 50, and with one a second, in 1 of 50.

**2. A region that changes while it's measured can be counted twice, or not at all.** It's rare in any one run, but `watch` measures 17,280 times a day.
- Input A: a process fills 512 MiB of heap with `malloc`s of 64 KiB. Then it keeps taking four blocks of 100,000 bytes and freeing them, with 1 ms between. Run `plan --budget 768M PID` many times. Then give it a 64 MiB `MAP_SHARED` cache too, and run `apply --budget 1050M --rank shared-anon PID` many times.
- Input B: a process has 256 MiB of written private memory, and 100 one-page regions just below it. Every 10 ms it moves the large one past the others, or back, with `mremap`. Run `apply --budget 100M PID` until it succeeds, and send SIGABRT.
- Right answer: A never has much over 512 MiB of heap, so it gets a plan, and keeps its cache (rule 3). B always has its 256 MiB, so it gets a shortfall (rules 2 and 3).
- What it did: for A, 4 plans of 3,000 exited with 1, saying "1 crash could take 1.0 GiB". And 3 applies of 6,000 exited with 0 and switched the cache off, with a DUMP of 1.0 GiB. A heap that only grows was doubled too, in 1 estimate of 1,000. For B, 34 estimates of 1,000 were doubled and 7 missed the region. The 129th `apply` exited with 0 and no warning, and showed a DUMP of 856.0 KiB. The dump was cut at 100 MiB, without its stack.

**3. `watch` can end with 0, and say nothing, while its server is still running.** This takes an unusual server.
- Input: a process waits 3 s, and then its main thread starts a thread and calls `pthread_exit`. Each thread sleeps 20 ms, starts the next and returns, so there's always one running. Run `watch --budget 4G --every 1 PID` from the start.
- Right answer: it goes on watching. NOTES.md says that a process is running for as long as any of its threads is, and README.md that `watch` ends with 0 when none is left.
- What it did: within two minutes, 2 watches of 10 had ended with 0 and no message, though their processes ran on. With threads of 1 ms, 9 of 10 had. If the main thread has gone before `watch` starts, the first round can end it with 3 instead, saying "tee: /proc/TID/coredump_filter: No such file or directory".

**4. Over 16 TiB of reserved space can cost a dump its stack on ext4.** This takes an unusual server too.
- Input: a process maps 17 TiB with `MAP_PRIVATE | MAP_ANONYMOUS | MAP_NORESERVE`, writes one byte, discards it with `MADV_DONTNEED`, and makes it all `PROT_NONE`. It has no file size limit. Run `apply --budget 1G --rank= PID`, and send SIGABRT.
- Right answer: a whole dump, since ext4 keeps holes, or a warning that it may be cut short (rule 5). A file on ext4 can't be over 16 TiB long.
- What it did: it exited with 0, and warned only that the dumps "may fit only on a disk that keeps holes". The dump took 107 s, and was 24,576 bytes long, with no stack.

**5. A dump is longer than its estimate if many mappings are of a file whose name ends in a carriage return.** This is slight.
- Input: a process maps one page of the file `db\r` 60,000 times with `MAP_SHARED`. Run `estimate --all-filters PID`, apply that budget with `--rank=`, and send SIGABRT.
- Right answer: an estimate of at least the dump's length, since there's no reserved space (rule 5). With the name `dbx` it's 5,967,872 bytes.
- What it did: it estimated 5,910,528 bytes, and the dump was 5,959,680 long. It was still whole, since it had holes.

### More ways to the first review's bugs
A fix for those should be tried on these too.
- **Its bug 1, with no probe and nothing discarded.** A process maps 8 MiB of a file as private and read-only, writes one byte of it through `/proc/self/mem`, as a debugger or a live patch would, and calls `mlock` on that page. The estimate was 454,656 bytes of a dump of 8,826,880. Under that budget the dump lost its stack, with no warning.
- **Its bug 2, with no guard page.** A process maps 64 MiB of /dev/zero as private and read-only, advises `MADV_HUGEPAGE`, and reads one byte. The estimate was 450,560 bytes, and the dump was 67,547,136 long.

### Gaps for the owner to decide
- **One descendant that can't be read stops `apply --children` for the whole family,** with 2, as README.md's table allows. A helper only has to mark itself as not dumpable. It was seen as root without the capabilities that let it read any process, which stands in for the processes' owner.
- **`watch --disk` applies a new plan whenever the free space falls,** if that's below `--budget`. With a log growing by 64 KiB a second, it changed the limit and printed the same table in every round.
