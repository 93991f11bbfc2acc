# Notes

## Open questions
- **Should a late child's file size limit count as its hard limit does?** The ticket names only the hard limit, so a worker that's born during `apply` and lowers its file size limit still gets its server's settings. The budget holds, but its dump may be cut short with no warning, until the next `apply` or round.

## Rules that must always hold
1. Whichever of my processes crash together, up to the number that I stated, their dumps fit in my budget, even those of processes that were passed over. There are two exceptions, for which nothing is set aside: the file system's own blocks for keeping track of a dump, and one more page for a dump that just reaches its limit.
2. My stacks and heap are never dropped to make room, either by a filter or by a size limit below the estimate.
3. If nothing fits, no setting changes, and I'm told how much is missing. If something fits beside the processes that are passed over, I get a plan.
4. Memory that I ranked higher is never left out for memory that I ranked lower, or didn't rank.
5. If a process crashes with the memory map that was measured, its dump is whole, takes no more disk than predicted, and is no longer than the prediction plus the reserved space that I was told of. If its file size limit could cut it short, I'm warned. The exception is a debugger's discarded writes to a read-only private file, which the map doesn't show.
6. If a setting can't be changed, the earlier changes are put back, and I'm told of any that couldn't be.
7. If I rank both shared kinds and both fit, my shared cache is in the dump, whichever I named first. If it's left out because it was opened read-only, I'm warned.
8. If `apply` exits with 0, each running process had the settings shown for it when the changes were over.
9. An option that I typed is never silently discarded.
10. Every planned limit is whole pages, and at least the estimate plus the headroom that I gave.
11. After `apply --children` or a round of `watch` succeeds, the dumps of any crashes up to my stated number fit my budget, even if a listed process started those workers afterwards.
12. After its first round, which is `apply --children`, `watch` changes no setting while the current ones still serve. It never touches a process outside my server's family.
13. When `apply` or a round of `watch` succeeds with `--max-limit`, no process in its plan has a limit above that size.
14. `watch` doesn't end by itself after its first round while a process that it covers is running.
15. A process that's passed over keeps its settings, and I'm told of it. The rules about whole dumps and planned limits don't cover it.

## Other rules
- The budget is disk space, on a disk that keeps holes. An estimate still counts the whole length of each region that it includes, touched or not. So a process with a vast untouched writable mapping, as under AddressSanitizer, is reported not to fit.
- Each process gets its own filter. Where a kind fits only some of them, those listed first get it.
- A ranked kind that's too large is skipped, and the next is tried.
- A hard limit is never raised. We plan within it, and set only the soft limit.
- Private hugetlb pages aren't private anonymous memory. A process with its heap on them should rank `private-huge` first.
- `--headroom` is 0 unless given, so a tight plan leaves little room to grow. It's rounded up to whole pages before anything uses it, including DUMP, the warnings and the shortfall.
- `plan`, `apply` and `watch` refuse an option that's given twice, even `--children` or one with the same value, before they look at any process. A kind may appear twice in one ranking.
- Sizes count in 1,024s, so `1G` and `1GB` are both 1 GiB.
- Without `--rank`, the ranking is the kernel's default kinds: elf-headers, private-huge, shared-anon. An empty ranking keeps only stacks and heap.
- A kind that isn't ranked stays off, apart from private-anon. So does a ranked kind that couldn't add to a process's dump, since no room is set aside for it.
- A ranked kind that could add to the real dump is switched on in its turn if it fits, even if the estimate already counts its memory. LEAVES OUT names each such kind that's off.
- A cache that was opened read-only doesn't switch on private-file, even if its shared kind is ranked. It gets the warning.
- A read-only private file with `MAP_NORESERVE` is written-file, since a discarded write wouldn't show. So a vast one is reported not to fit, even if it was never written.
- An address that a changing map shows twice counts once, as it was last shown.
- A region of class unlinked-file is memory of both shared-anon and shared-file. Its size counts once.
- `estimate` ends a process's table with its total of reserved space, if it has any. `--all-filters` doesn't.
- The warning of holes adds each process's reserved total to its DUMP, headroom included, and takes the worst case of those sums. It's given once, if that's more than the budget after `--disk`. A refusal never has it.
- The warning of read-only shared memory is given once, and names the largest such region. With shared-file ranked, that may be just a small file of the C library's, such as gconv-modules.cache.
- A small process's limit is raised to that of the smallest dump in the worst case, which costs no budget.
- A limit is rounded down to whole pages, since the kernel doesn't count the padding after a dump's headers toward it. That goes for one that's capped by a hard limit or a file size limit too.
- A process's limit on the size of any file caps its dump, as its hard core limit does. If its stacks and heap are over either, nothing fits, unless it's passed over. Reserved space that's over the file size limit gets the warning, and no refusal.
- `--max-limit` brings limits down after the spare budget is shared out, and what that frees isn't shared again. A kind that it leaves out takes no budget, so other kinds and processes may get that room.
- `--max-limit` is rounded down to whole pages, in the shortfall too. One that's under a page, even 0, is a size that nothing fits, and not a bad size. A process that's over both it and a limit of its own gets a line for each.
- A process that's listed twice counts once. A thread's ID, a zombie and a kernel thread are refused. A process is running for as long as any of its threads is, even if its main thread has exited or it's calling `exec`.
- A read of a running process is tried 1,000 times. If none works, as when its map takes longer to read than any of its threads lives, it "replaces its threads or its program too fast to be read". That's exit code 2, or a failed round of `watch`.
- If `--crashes` is more than the number of processes, all of them are taken to crash, with a warning. With unborn workers counted, that happens only in `watch`, once every listed process has exited, and there the warning counts those that are "still running".
- A listed process that's gone before it's measured stops the run, except in a later round of `watch`. A descendant that's gone is left out silently. A planned process that exits after it's measured is skipped, with a warning. If a change fails and the main thread is gone, the other threads get two seconds to exit before it counts as a failure.
- A change that fails as its process calls `exec`, or as the thread that it went through ends, is tried up to 100 times.
- After a failed change, every process in the plan is put back to the settings that were measured, even one whose turn hadn't come, since it may share a filter with one whose turn had.
- If one of a process's two settings can't be put back, its other one may stay as planned too, since the old filter under the new limit, or the reverse, could fill the disk or cut a dump short. The process is named.
- Runs of `apply` take turns, and ignore SIGINT, SIGQUIT, SIGTERM and SIGHUP while they change settings. A SIGTERM to the whole process group can still kill `tee` or `prlimit`, which counts as a failed change. The budget holds once the last process is set.

### With `--children`, and in `watch`
- "corefit or what it starts" means this run. It's left out even if it's listed, as after a shell's `exec`, and is refused if nothing else is. Another run of corefit is a process like any other.
- A process that's listed counts as listed, even if it descends from another that is.
- A child that a listed process starts during `apply` gets that process's planned settings, and so do any children that it started before it got them. A lower hard limit wins, as README.md says, going by the listed process's estimates and headroom. If it exits first, nothing is said. The late children of a process that was measured but isn't listed keep what they inherited.
- A descendant that was measured, and then lowers its hard limit below its planned limit, has no row. It gets as much of its own plan as a late child would, unless it had already been changed. If its stacks and heap no longer fit, it's passed over from then on, with the warning. A listed process that does so is a failed change.
- After a failed change, a child that was born meanwhile gets its parent's old filter or limit in place of a planned one that it inherited, as far as its hard limit allows.
- `--max-limit` reaches only the late children that get planned settings. Any other keeps what it inherited, which may be more. In `watch`, the next round covers it.
- The warning of a process that's passed over gives its shortfall under the lowest of its limits, and comes with a refusal too. `watch` prints it again when that shortfall changes. Its soft limit is compared with `--max-limit` in whole pages.
- A process that's passed over counts in the worst case, the shortfall and the number "still running", and with its reserved space in the warning of holes, unless its limit is 0. It gets no other warning. As with a hard limit, the share of the spare budget that it can't use isn't shared again.
- The shortfall is exact however large `--crashes` is.
- A process is covered from the first round that sees it, even a round that fails, and so are its descendants. A descendant that gets the ID of a listed process that has exited isn't listed.
- Settings don't serve if any limit is above `--max-limit`. One that's only above the process's file size limit still may.
- A round whose settings still serve prints any new warnings. A warning or failure that goes away for a round is printed again when it comes back. So may a standing warning be, after a round in which nothing fits.
- A signal ends `watch` at once if it's waiting for its turn. If the first round's changes are under way and then fail, it still ends with 3.
- If a table can't be written, `watch` says so and goes on.
