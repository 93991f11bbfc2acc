# Notes

## Open questions
There are none.

## Rules that must always hold
1. Whichever of my processes crash together, up to the number that I stated, their dumps fit in my budget. That counts those that were passed over and, after `apply --children` or a round of `watch`, the workers that a listed process starts later. Nothing is set aside for the file system's own blocks, or for one more page in a dump that just reaches its limit.
2. My stacks and heap are never dropped to make room. Every planned filter keeps them, and every planned limit is whole pages, at least the estimate plus my headroom.
3. If nothing fits, no setting changes, and I'm told how much is missing. If something fits beside the processes that are passed over, I get a plan.
4. Memory that I ranked higher is never left out for memory that I ranked lower, or didn't rank.
5. If a process crashes with the memory map that was measured, its dump is whole, takes no more disk than predicted, and is no longer than the prediction plus the reserved space that I was told of. If its file size limit could cut it short, I'm warned. The exceptions are the limits that README.md lists under "A dump can differ from its estimate".
6. If a setting can't be changed, the earlier changes are put back, and I'm told of any that couldn't be.
7. If I rank both shared kinds and both fit, my shared cache is in the dump, whichever I named first. If it's left out because it was opened read-only, I'm warned.
8. If `apply` exits with 0, each running process had the settings shown for it when the changes were over.
9. An option that I typed is never silently discarded.
10. When `apply` or a round of `watch` succeeds with `--max-limit`, no process in its plan has a limit above that size.
11. After its first round, `watch` changes no setting while the current ones still serve, and doesn't end by itself while a process that it covers is running. It never touches a process outside my server's family.
12. A process that's passed over keeps its settings, and I'm told of it. The rules about whole dumps and planned limits don't cover it.

## Other rules

### Measuring
- An estimate counts the whole length of each region that it includes, touched or not. So a process with a vast untouched writable mapping, as under AddressSanitizer, is reported not to fit. So is one with a vast read-only private file that's mapped with `MAP_NORESERVE`.
- An address that a changing map shows twice counts as it was last shown.
- `estimate` ends a process's table with its total of reserved space, if it has any.
- A process that's listed twice counts once. A thread's ID, a zombie and a kernel thread are refused. A process is running for as long as any of its threads is, even if its main thread has exited or it's calling `exec`.
- A read of a running process is tried 1,000 times. If none works, it "replaces its threads or its program too fast to be read". That's exit code 2, or a failed round of `watch`.
- A listed process that's gone before it's measured stops the run, except in a later round of `watch`. A descendant that's gone is left out silently.

### Planning
- An option that's given twice is refused before any process is looked at, even `--children` or one with the same value.
- A ranked kind that's too large is skipped, and the next is tried. One that couldn't add to a process's dump stays off. One that could is switched on if it fits, even if the estimate already counts its memory.
- Private hugetlb pages aren't private anonymous memory. A process with its heap on them should rank `private-huge` first.
- A small process's limit is raised to that of the smallest dump in the worst case, which costs no budget.
- Only the soft limit is set. Once the spare budget is shared out, each limit comes down to the process's hard limit, its file size limit or `--max-limit`, and then to whole pages. What that frees isn't shared again, nor is the share of a process that's passed over.
- A kind that one of those limits leaves out takes no budget, so other kinds and processes may get that room.
- `--headroom` is rounded up to whole pages, and `--max-limit` down, before anything uses them, including the warnings and the shortfall. A `--max-limit` under a page, even 0, is a size that nothing fits, and not a bad size.
- The shortfall is exact however large `--crashes` is. A process that's over both `--max-limit` and a limit of its own gets a line for each.

### Warnings
- If `--crashes` is more than the number of processes, all of them are taken to crash, with a warning. With unborn workers counted, that happens only in `watch`, once every listed process has exited, and there the warning counts those that are "still running".
- The warning of holes adds each process's reserved total to its DUMP, and takes the worst case of those sums. It's given once, if that's more than the budget after `--disk`, and never with a refusal. Reserved space that's over a file size limit gets a warning too, and no refusal.
- The warning of read-only shared memory is given once, and names the largest such region. With shared-file ranked, that may be just a small file of the C library's, such as gconv-modules.cache.

### Changing settings
- A planned process that exits after it's measured is skipped, with a warning. If a change fails and the main thread is gone, the other threads get two seconds to exit before it counts as a failure.
- A change that fails as its process calls `exec`, or as the thread that it went through ends, is tried up to 100 times.
- After a failed change, every process in the plan is put back to the settings that were measured, even one whose turn hadn't come, since it may share a filter with one whose turn had.
- If one of a process's two settings can't be put back, its other one may stay as planned too, since the old filter under the new limit, or the reverse, could fill the disk or cut a dump short.
- The budget holds once the last process is set.

### With `--children`, and in `watch`
- This run of corefit, and all that it starts, is left out even if it's listed, as after a shell's `exec`. It's refused if nothing else is listed. Another run of corefit is a process like any other.
- A process that's listed counts as listed, even if it descends from another that is. A descendant that gets the ID of a listed process that has exited isn't listed.
- A late child is one that's born while settings are being changed, and it has no row. A listed process's late child gets that process's planned settings, and so do any children that it started before it got them. If it exits first, nothing is said. Any other late child keeps what it inherited, even above `--max-limit`, until the next `apply` or round.
- If a late child's hard limit is below its planned limit, it gets the hard limit, in whole pages. It keeps only stacks and heap if the planned kinds don't fit under that, going by the listed process's estimates and headroom. If those don't fit either, it keeps its settings, with a warning.
- A descendant that was measured, and then lowers its hard limit below its planned limit, has no row. It gets as much of its own plan as a late child would, unless it had already been changed. If its stacks and heap no longer fit, it's passed over from then on, with the warning. A listed process that does so is a failed change.
- After a failed change, a late child gets its parent's old filter or limit in place of a planned one that it inherited, as far as its hard limit allows.
- A process that's passed over is planned again once it fits, and its descendants stay covered. Its soft limit is compared with `--max-limit` in whole pages.
- Its warning gives its shortfall under the lowest of its limits, and comes with a refusal too. `watch` prints it again when that shortfall changes. It gets no other warning.
- It counts as one dump of its soft limit or its file size limit, whichever is lower, rounded up to whole pages. It does so in the worst case, the shortfall and the number "still running". Its reserved space counts in the warning of holes, unless its limit is 0.
- A process is covered from the first round that sees it, even a round that fails, and so are its descendants.
- A round whose settings still serve prints any new warnings. A warning or failure that goes away for a round is printed again when it comes back. So may a standing warning be, after a round in which nothing fits.
- Other runs can take their turn between rounds. A signal ends `watch` at once if it's waiting for its turn. If the first round's changes are under way and then fail, it still ends with 3.
- If a table can't be written, `watch` says so and goes on.
